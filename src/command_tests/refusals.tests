// `run` refuses a wrong image or a bad plan before any erase.
import server/scenarios { read_file_bytes, run_command }
import ../plan_file
import ../plans { Plan }
import ./scenes { contents_of, error, new_image, plan_swap, with_patch, with_swap }

test "run refuses a wrong image or a damaged plan, and writes nothing" with scenarios {
  with_patch(() => {
    refused = "refused before any erase"
    for option in ["", " --no-resets"] {
      expect run_command("run new patch -o out{option}")
        == error(1, "{refused}: the starting image isn't the one that the plan was made for")
    }

    expect run_command("run old new -o out") == error(1, "{refused}: it isn't a plan")

    patch = contents_of("patch")
    scenarios.write_file("patch", patch[..patch.size - 1])
    expect run_command("run old patch -o out")
      == error(1, "{refused}: the plan is damaged or incomplete: its checksum is wrong")
    expect read_file_bytes("out") is none
  })
}

test "run refuses an image that's already swapped, and a file that only begins like a plan"
    with scenarios {
  with_swap(() => {
    refused = "refused before any erase"
    expect run_command(plan_swap).exit_code == 0
    expect run_command("run new patch")
      == error(1, "{refused}: the starting image isn't the one that the plan was made for")

    scenarios.write_file("cut", "SLP1 and not the rest of a plan")
    expect run_command("run old cut")
      == error(1, "{refused}: the plan is damaged or incomplete: its checksum is wrong")
  })
}

test "run says why it refuses a plan that would erase what it needs" with scenarios {
  with_patch(() => {
    plan = plan_file.decode(contents_of("patch"))
    scenarios.write_file("patch", plan_file.write(plan.header, plan.steps[1..]))
    reason = "the plan is unsafe: it would erase old sector 3 while it's still needed"
    expect run_command("run old patch -o out") == error(1, "refused before any erase: {reason}")
    expect read_file_bytes("out") is none
  })
}

test "run refuses a plan whose size was cut down, although its checksum is right" with scenarios {
  with_patch(() => {
    plan = plan_file.decode(contents_of("patch"))
    header = plans.Header { ..plan.header, new_size: each(0, 100, new_image().size - 1) }
    scenarios.write_file("patch", plan_file.encode(Plan.of(header, plan.steps)))
    reason = "the plan's steps wouldn't make the image that it names"
    for option in ["", " --no-resets"] {
      expect run_command("run old patch -o out{option}")
        == error(1, "refused before any erase: {reason}")
    }

    expect read_file_bytes("out") is none
  })
}
