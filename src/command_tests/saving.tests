// A command saves its whole output or nothing, and never writes over an input.
import server/scenarios { check_all_or_nothing, read_file_bytes, run_command }
import ./scenes {
  error, exact_map, make_patch, new_image, old_image, plan_swap, with_images, with_patch, with_swap,
}

test "plan writes nothing if its arguments are wrong" with scenarios {
  with_images(() => {
    expect run_command("plan old gone patch") == error(2, "\"gone\": no such file or folder")
    expect run_command("plan old new old") == error(2, "the output would overwrite an input")
    expect run_command("plan old new new") == error(2, "the output would overwrite an input")
    for option in ["--sector-size 0", "--page-size 0", "--spares -1"] {
      expect run_command("plan old new patch {option}").exit_code == 2
    }

    expect read_file_bytes("patch") is none
    expect read_file_bytes("old") == old_image() and read_file_bytes("new") == new_image()
  })
}

test "plan doesn't take a map with the options that it replaces, or write over it" with scenarios {
  with_images(() => {
    scenarios.write_file("map", exact_map)
    for option in ["--sector-size 4096", "--spares 1"] {
      refused = run_command("plan old new patch --chip map {option}")
      expect refused.exit_code == 2 and refused.stderr.contains("--chip can't be given with")
    }

    expect run_command("plan old new map --chip map")
      == error(2, "the output would overwrite an input")
    expect read_file_bytes("patch") is none and read_file_bytes("map") == exact_map.bytes
  })
}

test "run doesn't write over its starting image by another name" with scenarios {
  with_swap(() => {
    expect run_command(plan_swap).exit_code == 0
    expect run_command("run old patch -o ./old") == error(2, "the output would overwrite an input")
  })
}

test "run refuses a map that's wrong or missing, and doesn't write over it" with scenarios {
  with_patch(() => {
    expect run_command("run old patch --chip map") == error(2, "\"map\": no such file or folder")
    scenarios.write_file("map", "image 4 256\n")
    expect run_command("run old patch --chip map") == error(2, "the map has no journal sector")
    scenarios.write_file("map", exact_map)
    expect run_command("run old patch --chip map -o ./map")
      == error(2, "the output would overwrite an input")
  })
}

test "whatever fails, a plan is saved whole or not at all" with scenarios {
  with_images(() => check_all_or_nothing("{make_patch} --no-resets"))
}

test "whatever fails, an image is saved whole or not at all" with scenarios {
  with_patch(() => check_all_or_nothing("run old patch -o out --no-resets"))
}

test "run gives no verdict if it can't save the image" with scenarios {
  with_patch(() => {
    failed = run_command("run old patch -o gone/out")
    expect failed.exit_code == 2 and failed.stdout == ""
  })
}
