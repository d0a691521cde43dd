// These tests run the real main on a simulated machine.
import codec
import random
import sha256
import server/scenarios { CommandResult, check_all_or_nothing, read_file_bytes, run_command }

fn old_image() -> List<u8> {
  var rng = random.new(1)
  rng.bytes(1000)
}

fn new_image() -> List<u8> {
  concat([old_image()[..300], "ten bytes!", old_image()[300..]])
}

fn with_images(scene: fn()) {
  scenarios.run(main, autostart: false, () => {
    scenarios.write_file("old", old_image())
    scenarios.write_file("new", new_image())
    scene()
  })
}

const make_patch = "plan old new patch --sector-size 256"

const summary = """
  upload     108 bytes, 10.7% of the new image
  flash      4 sectors of 256 bytes, 1 spare, and a journal of 38 bytes
  steps      3 rewrites and 3 stashes
  bytes      758 reused, 10 literal, 0 filled

  """

fn error(exit_code: Int, message: Str) -> CommandResult {
  CommandResult { exit_code, stderr: "slotless: {message}\n" }
}

test "plan saves a plan that survived its resets" with scenarios {
  with_images(() => {
    // Four runs tear all 20 operations. A step whose mark is lost costs one more reset.
    verdict = "simulated  the image matches the target after 91 resets\n"
    expect run_command(make_patch) == CommandResult { stdout: summary + verdict }
    plan = plan_file.decode(read_file_bytes("patch") else panic("there's no plan"))
    expect simulation.run_once(plan, old_image(), 256).image == new_image()

    expect run_command("{make_patch} --no-resets").stdout.ends_with("after no resets\n")
    expect run_command("{make_patch} --spares 0").stdout.contains("3 rewrites and 0 stashes")
  })
}

fn upload_for(target: [u8]) -> List<u8> {
  plan_file.encode(planner.make(old_image(), target, sector_size: 256, spare_count: 1))
}

test "a new plan's trial notices an image that's wrong by one byte, or by its length" {
  options = PlanOptions { no_resets: each(false, true) }
  expect try_upload(upload_for(new_image()), old_image(), new_image(), options).image == new_image()

  // The plan is sound and matches its own digests, so only the comparison can refuse it.
  var other = new_image()
  match each(0..4) {
    0 => other[0] ^= 1
    1 => other[other.size - 1] ^= 1
    2 => other.truncate(other.size - 1)
    else => other.push(0xff)
  }

  expect try_upload(upload_for(other), old_image(), new_image(), options) fails :wrong_image
}

test "a new plan's trial notices one that can't be read, or that starts from another image" {
  options = PlanOptions { no_resets: each(false, true) }
  upload = upload_for(new_image())
  expect try_upload(upload[..upload.size - 1], old_image(), new_image(), options) fails :unreadable(
    :bad_checksum
  )
  expect try_upload(upload, new_image(), new_image(), options) fails :refused(:wrong_image)
}

test "plan writes nothing if its arguments are wrong" with scenarios {
  with_images(() => {
    expect run_command("plan old gone patch") == error(2, "\"gone\": no such file or folder")
    expect run_command("plan old new old") == error(2, "the output would overwrite an input")
    expect run_command("plan old new new") == error(2, "the output would overwrite an input")
    for option in ["--sector-size 0", "--page-size 0", "--spares -1"] {
      expect run_command("plan old new patch {option}").exit_code == 2
    }

    expect read_file_bytes("patch") is none
    expect read_file_bytes("old") == old_image() and read_file_bytes("new") == new_image()
  })
}

const blank_image = "the new image is empty or blank"

test "plan refuses the empty or blank image that a failed build leaves" with scenarios {
  with_images(() => {
    scenarios.write_file("new", List.filled(each(0, 5000), u8(0xff)))
    expect run_command("plan old new patch") == error(2, blank_image)
    expect run_command("show patch") == error(2, "\"patch\": no such file or folder")

    scenarios.write_file("old", "")
    expect run_command("plan old new patch --no-resets --spares 0") == error(2, blank_image)
  })
}

test "a blank image is refused as blank, even if it has too many sectors" with scenarios {
  with_images(() => {
    scenarios.write_file("new", List.filled(plans.max_sector_count + 1, u8(0xff)))
    expect run_command("plan old new patch --sector-size 1") == error(2, blank_image)
  })
}

test "one byte that isn't blank is enough, and the old image may have none" with scenarios {
  with_images(() => {
    var image = List.filled(1000, u8(0xff))
    scenarios.write_file("old", image[..each(0, 1000)])
    image[each(0, 500, 999)] = 0xfe
    scenarios.write_file("new", image)
    expect run_command(make_patch).exit_code == 0
    expect run_command("run old patch -o out").exit_code == 0
    expect read_file_bytes("out") == image
  })
}

test "a first load can be a single byte" with scenarios {
  with_images(() => {
    scenarios.write_file("old", "")
    scenarios.write_file("new", "x")
    report = """
      upload     82 bytes, 8200.0% of the new image
      flash      1 sector of 16 bytes, 0 spares, and a journal of 33 bytes
      steps      1 rewrite and 0 stashes
      bytes      0 reused, 1 literal, 15 filled
      simulated  the image matches the target after no resets

      """

    expect run_command("plan old new patch --sector-size 16 --no-resets")
      == CommandResult { stdout: report }
  })
}

test "run and show still take a saved plan whose image is empty" with scenarios {
  with_images(() => {
    scenarios.write_file("patch", upload_for([]))
    expect run_command("show patch").exit_code == 0
    expect run_command("run old patch -o out").exit_code == 0
    expect read_file_bytes("out") == List<u8>()
  })
}

// What `seq first last` prints.
fn numbers(first: Int, last: Int) -> Text {
  var text = ""
  for number in first..=last { text.add("{number}\n") }
  text
}

test "a failed build leaves the last good plan as it was" with scenarios {
  scenarios.run(main, autostart: false, () => {
    scenarios.write_file("old", numbers(1, 200))
    scenarios.write_file("new", numbers(1, 50) + "a new line\n" + numbers(51, 200))
    scenarios.write_file("failed", "")
    options = "--sector-size 128 --page-size 8"
    report = """
      upload     117 bytes, 16.6% of the new image
      flash      6 sectors of 128 bytes, 1 spare, and a journal of 42 bytes
      steps      5 rewrites and 5 stashes
      bytes      630 reused, 10 literal, 0 filled
      simulated  the image matches the target after 755 resets

      """

    expect run_command("plan old new patch {options}") == CommandResult { stdout: report }
    good = read_file_bytes("patch")
    expect run_command("plan old failed patch {options}") == error(2, blank_image)
    expect read_file_bytes("patch") == good
    expect run_command("run old patch --page-size 1")
      == CommandResult { stdout: "simulated  the image matches the target after 5,349 resets\n" }
  })
}

test "whatever fails, a plan is saved whole or not at all" with scenarios {
  with_images(() => check_all_or_nothing("{make_patch} --no-resets"))
}

fn with_patch(scene: fn()) {
  with_images(() => {
    expect run_command("{make_patch} --no-resets").exit_code == 0
    scene()
  })
}

test "run makes the new image from the old one and the plan" with scenarios {
  with_patch(() => {
    expect run_command("run old patch -o out")
      == CommandResult { stdout: "simulated  the image matches the target after 91 resets\n" }
    expect read_file_bytes("out") == new_image()
    expect run_command("run old patch -o quick --no-resets")
      == CommandResult { stdout: "simulated  the image matches the target after no resets\n" }
    expect read_file_bytes("quick") == new_image()

    for input in ["old", "patch", "./patch"] {
      expect run_command("run old patch -o {input}")
        == error(2, "the output would overwrite an input")
    }
  })
}

test "run takes a dump of flash that's blank past the image" with scenarios {
  with_patch(() => {
    scenarios.write_file("dump", old_image() + List.filled(3096, u8(0xff)))
    expect run_command("run dump patch -o out")
      == CommandResult { stdout: "simulated  the image matches the target after 91 resets\n" }
    expect read_file_bytes("out") == new_image()
  })
}

test "run gives no verdict if it can't save the image" with scenarios {
  with_patch(() => {
    failed = run_command("run old patch -o gone/out")
    expect failed.exit_code == 2 and failed.stdout == ""
  })
}

test "whatever fails, an image is saved whole or not at all" with scenarios {
  with_patch(() => check_all_or_nothing("run old patch -o out --no-resets"))
}

test "run refuses a wrong image or a damaged plan, and writes nothing" with scenarios {
  with_patch(() => {
    refused = "refused before any erase"
    for option in ["", " --no-resets"] {
      expect run_command("run new patch -o out{option}")
        == error(1, "{refused}: the starting image isn't the one that the plan was made for")
    }

    expect run_command("run old new -o out") == error(1, "{refused}: it isn't a plan")

    patch = read_file_bytes("patch") else panic("there's no plan")
    scenarios.write_file("patch", patch[..patch.size - 1])
    expect run_command("run old patch -o out")
      == error(1, "{refused}: the plan is damaged or incomplete: its checksum is wrong")
    expect read_file_bytes("out") is none
  })
}

test "run says why it refuses a plan that would erase what it needs" with scenarios {
  with_patch(() => {
    plan = plan_file.decode(read_file_bytes("patch") else panic("there's no plan"))
    scenarios.write_file("patch", plan_file.write(plan.header, plan.steps[1..]))
    reason = "the plan is unsafe: it would erase old sector 3 while it's still needed"
    expect run_command("run old patch -o out") == error(1, "refused before any erase: {reason}")
    expect read_file_bytes("out") is none
  })
}

test "run refuses a plan whose size was cut down, although its checksum is right" with scenarios {
  with_patch(() => {
    plan = plan_file.decode(read_file_bytes("patch") else panic("there's no plan"))
    header = plans.Header { ..plan.header, new_size: each(0, 100, new_image().size - 1) }
    scenarios.write_file("patch", plan_file.encode(Plan.of(header, plan.steps)))
    reason = "the plan's steps wouldn't make the image that it names"
    for option in ["", " --no-resets"] {
      expect run_command("run old patch -o out{option}")
        == error(1, "refused before any erase: {reason}")
    }

    expect read_file_bytes("out") is none
  })
}

test "show lists the steps" with scenarios {
  with_patch(() => {
    old_slot = sha256.sha256(old_image() + List.filled(24, u8(0xff)))
    new_slot = sha256.sha256(new_image() + List.filled(14, u8(0xff)))
    listing = """
      old slot   {codec.hex(old_slot)}
      new slot   {codec.hex(new_slot)}
      step 0     stash sector 3 in spare 0
      step 1     rewrite sector 3: 256 reused, 0 literal, 0 filled; reads 2, 3 (in spare 0)
      step 2     stash sector 2 in spare 0
      step 3     rewrite sector 2: 256 reused, 0 literal, 0 filled; reads 1, 2 (in spare 0)
      step 4     stash sector 1 in spare 0
      step 5     rewrite sector 1: 246 reused, 10 literal, 0 filled; reads 1 (in spare 0)

      """

    expect run_command("show patch") == CommandResult { stdout: summary + listing }
  })
}

// A chip that has just the room for `patch`.
const exact_map = "keep 1 256\nimage 4 256\nspare 1 256\njournal 1 38\nupload 2 54\n"

const misfit = "refused before any erase: the plan doesn't fit this flash"

test "run takes a plan that was made with no map, if it fits" with scenarios {
  with_patch(() => {
    roomy = "image 5 256\nimage 1 9\nspare 3 300\njournal 1 99"
    scenarios.write_file("map", each(exact_map, roomy))
    expect run_command("run old patch --chip map -o out").exit_code == 0
    expect read_file_bytes("out") == new_image()
    expect run_command("run new patch --chip map").stderr.contains("the starting image isn't")
  })
}

test "run refuses a misfit after a damaged plan, and before a wrong image" with scenarios {
  with_patch(() => {
    (line, changed): (Text, Text) = each(
      ("image 4 256", "image 3 256"),
      ("image 4 256", "image 8 128"),
      ("spare 1 256", "keep 1 256"),
      ("spare 1 256", "upload 1 256"),
      ("spare 1 256", "spare 2 255"),
      ("journal 1 38", "journal 1 37"),
      ("upload 2 54", "upload 1 107"),
    )

    scenarios.write_file("map", exact_map.replace(line, changed))
    for image in ["old", "new", "gone"] {
      expect run_command("run {image} patch --chip map -o out") == error(1, misfit)
    }

    expect run_command("run old new --chip map -o out")
      == error(1, "refused before any erase: it isn't a plan")
    expect read_file_bytes("out") is none
  })
}

test "run refuses a map that's wrong or missing, and doesn't write over it" with scenarios {
  with_patch(() => {
    expect run_command("run old patch --chip map") == error(2, "\"map\": no such file or folder")
    scenarios.write_file("map", "image 4 256\n")
    expect run_command("run old patch --chip map") == error(2, "the map has no journal sector")
    scenarios.write_file("map", exact_map)
    expect run_command("run old patch --chip map -o ./map")
      == error(2, "the output would overwrite an input")
  })
}
