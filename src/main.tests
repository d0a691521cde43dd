// These tests run the real main on a simulated machine.
import codec
import sha256
import server/scenarios { CommandResult, check_all_or_nothing, read_file_bytes, run_command }
import ./samples { noise }

fn old_image() -> List<u8> { noise(1000) }

fn new_image() -> List<u8> {
  concat([old_image()[..300], "ten bytes!", old_image()[300..]])
}

// Runs the scene on a machine whose files `old` and `new` hold these images.
fn with_files(old_bytes: [u8], new_bytes: [u8], scene: fn()) {
  scenarios.run(main, autostart: false, () => {
    scenarios.write_file("old", old_bytes)
    scenarios.write_file("new", new_bytes)
    scene()
  })
}

fn with_images(scene: fn()) { with_files(old_image(), new_image(), scene) }

// Runs a command with this map, and with no resets.
fn on_chip(map: Str, command: Str = "plan old new patch") -> CommandResult {
  scenarios.write_file("map", map)
  run_command("{command} --chip map --no-resets")
}

fn contents_of(path: Str) -> List<u8> { read_file_bytes(path) else panic("there's no file {path}") }

const plan_spill = "plan old new patch --spill"
const run_spill = "run old patch --spill"

const make_patch = "plan old new patch --sector-size 256"

const summary = """
  upload     108 bytes, 10.7% of the new image
  flash      4 sectors of 256 bytes, 1 spare, and a journal of 38 bytes
  steps      3 rewrites and 3 stashes
  bytes      758 reused, 10 literal, 0 filled

  """

fn error(exit_code: Int, message: Str) -> CommandResult {
  CommandResult { exit_code, stderr: "slotless: {message}\n" }
}

test "plan saves a plan that survived its resets" with scenarios {
  with_images(() => {
    // Four runs tear all 20 operations. A step whose mark is lost costs one more reset.
    verdict = "simulated  the image matches the target after 91 resets\n"
    expect run_command(make_patch) == CommandResult { stdout: summary + verdict }
    plan = plan_file.decode(contents_of("patch"))
    expect simulation.run_once(plan, old_image(), 256).image == new_image()

    expect run_command("{make_patch} --no-resets").stdout.ends_with("after no resets\n")
    expect run_command("{make_patch} --spares 0").stdout.contains("3 rewrites and 0 stashes")
  })
}

fn upload_for(target: [u8]) -> List<u8> {
  plan_file.encode(planner.make(old_image(), target, sector_size: 256, spare_count: 1))
}

fn trial_options(no_resets: Bool) -> PlanOptions {
  PlanOptions { chip: none, spill: false, sector_size: none, spares: none, no_resets }
}

test "a new plan's trial notices an image that's wrong by one byte, or by its length" {
  options = trial_options(no_resets: each(false, true))
  expect try_upload(upload_for(new_image()), old_image(), new_image(), options).image == new_image()

  // The plan is sound and matches its own digests, so only the comparison can refuse it.
  var other = new_image()
  match each(0..4) {
    0 => other[0] ^= 1
    1 => other[other.size - 1] ^= 1
    2 => other.truncate(other.size - 1)
    else => other.push(0xff)
  }

  expect try_upload(upload_for(other), old_image(), new_image(), options) fails :wrong_image
}

test "a new plan's trial notices one that can't be read, or that starts from another image" {
  options = trial_options(no_resets: each(false, true))
  upload = upload_for(new_image())
  expect try_upload(upload[..upload.size - 1], old_image(), new_image(), options) fails :unreadable(
    :bad_checksum
  )
  expect try_upload(upload, new_image(), new_image(), options) fails :refused(:wrong_image)
}

test "plan writes nothing if its arguments are wrong" with scenarios {
  with_images(() => {
    expect run_command("plan old gone patch") == error(2, "\"gone\": no such file or folder")
    expect run_command("plan old new old") == error(2, "the output would overwrite an input")
    expect run_command("plan old new new") == error(2, "the output would overwrite an input")
    for option in ["--sector-size 0", "--page-size 0", "--spares -1"] {
      expect run_command("plan old new patch {option}").exit_code == 2
    }

    expect read_file_bytes("patch") is none
    expect read_file_bytes("old") == old_image() and read_file_bytes("new") == new_image()
  })
}

const blank_image = "the new image is empty or blank"

test "plan refuses the empty or blank image that a failed build leaves" with scenarios {
  with_files(old_image(), List.filled(each(0, 5000), u8(0xff)), () => {
    expect run_command("plan old new patch") == error(2, blank_image)
    expect run_command("show patch") == error(2, "\"patch\": no such file or folder")

    scenarios.write_file("old", "")
    expect run_command("plan old new patch --no-resets --spares 0") == error(2, blank_image)
  })
}

test "a blank image is refused as blank, even if it has too many sectors" with scenarios {
  with_files(old_image(), List.filled(plans.max_sector_count + 1, u8(0xff)), () => {
    expect run_command("plan old new patch --sector-size 1") == error(2, blank_image)
  })
}

test "one byte that isn't blank is enough, and the old image may have none" with scenarios {
  blank = List.filled(each(0, 1000), u8(0xff))
  var image = List.filled(1000, u8(0xff))
  image[each(0, 500, 999)] = 0xfe
  with_files(blank, image, () => {
    expect run_command(make_patch).exit_code == 0
    expect run_command("run old patch -o out").exit_code == 0
    expect read_file_bytes("out") == image
  })
}

test "a first load can be a single byte" with scenarios {
  with_files("", "x", () => {
    report = """
      upload     82 bytes, 8200.0% of the new image
      flash      1 sector of 16 bytes, 0 spares, and a journal of 33 bytes
      steps      1 rewrite and 0 stashes
      bytes      0 reused, 1 literal, 15 filled
      simulated  the image matches the target after no resets

      """

    expect run_command("plan old new patch --sector-size 16 --no-resets")
      == CommandResult { stdout: report }
  })
}

test "run and show still take a saved plan whose image is empty" with scenarios {
  with_images(() => {
    scenarios.write_file("patch", upload_for([]))
    expect run_command("show patch").exit_code == 0
    expect run_command("run old patch -o out").exit_code == 0
    expect read_file_bytes("out") == List<u8>()
  })
}

// What `seq first last` prints.
fn numbers(first: Int, last: Int) -> Text {
  var text = ""
  for number in first..=last { text.add("{number}\n") }
  text
}

test "a failed build leaves the last good plan as it was" with scenarios {
  with_files(numbers(1, 200), numbers(1, 50) + "a new line\n" + numbers(51, 200), () => {
    scenarios.write_file("failed", "")
    options = "--sector-size 128 --page-size 8"
    report = """
      upload     117 bytes, 16.6% of the new image
      flash      6 sectors of 128 bytes, 1 spare, and a journal of 42 bytes
      steps      5 rewrites and 5 stashes
      bytes      630 reused, 10 literal, 0 filled
      simulated  the image matches the target after 755 resets

      """

    expect run_command("plan old new patch {options}") == CommandResult { stdout: report }
    good = read_file_bytes("patch")
    expect run_command("plan old failed patch {options}") == error(2, blank_image)
    expect read_file_bytes("patch") == good
    expect run_command("run old patch --page-size 1")
      == CommandResult { stdout: "simulated  the image matches the target after 5,349 resets\n" }
  })
}

test "whatever fails, a plan is saved whole or not at all" with scenarios {
  with_images(() => check_all_or_nothing("{make_patch} --no-resets"))
}

fn with_patch(scene: fn()) {
  with_images(() => {
    expect run_command("{make_patch} --no-resets").exit_code == 0
    scene()
  })
}

test "run makes the new image from the old one and the plan" with scenarios {
  with_patch(() => {
    expect run_command("run old patch -o out")
      == CommandResult { stdout: "simulated  the image matches the target after 91 resets\n" }
    expect read_file_bytes("out") == new_image()
    expect run_command("run old patch -o quick --no-resets")
      == CommandResult { stdout: "simulated  the image matches the target after no resets\n" }
    expect read_file_bytes("quick") == new_image()

    for input in ["old", "patch", "./patch"] {
      expect run_command("run old patch -o {input}")
        == error(2, "the output would overwrite an input")
    }
  })
}

test "run takes a dump of flash that's blank past the image" with scenarios {
  with_patch(() => {
    scenarios.write_file("dump", old_image() + List.filled(3096, u8(0xff)))
    expect run_command("run dump patch -o out")
      == CommandResult { stdout: "simulated  the image matches the target after 91 resets\n" }
    expect read_file_bytes("out") == new_image()
  })
}

test "run gives no verdict if it can't save the image" with scenarios {
  with_patch(() => {
    failed = run_command("run old patch -o gone/out")
    expect failed.exit_code == 2 and failed.stdout == ""
  })
}

test "whatever fails, an image is saved whole or not at all" with scenarios {
  with_patch(() => check_all_or_nothing("run old patch -o out --no-resets"))
}

test "run refuses a wrong image or a damaged plan, and writes nothing" with scenarios {
  with_patch(() => {
    refused = "refused before any erase"
    for option in ["", " --no-resets"] {
      expect run_command("run new patch -o out{option}")
        == error(1, "{refused}: the starting image isn't the one that the plan was made for")
    }

    expect run_command("run old new -o out") == error(1, "{refused}: it isn't a plan")

    patch = contents_of("patch")
    scenarios.write_file("patch", patch[..patch.size - 1])
    expect run_command("run old patch -o out")
      == error(1, "{refused}: the plan is damaged or incomplete: its checksum is wrong")
    expect read_file_bytes("out") is none
  })
}

test "run says why it refuses a plan that would erase what it needs" with scenarios {
  with_patch(() => {
    plan = plan_file.decode(contents_of("patch"))
    scenarios.write_file("patch", plan_file.write(plan.header, plan.steps[1..]))
    reason = "the plan is unsafe: it would erase old sector 3 while it's still needed"
    expect run_command("run old patch -o out") == error(1, "refused before any erase: {reason}")
    expect read_file_bytes("out") is none
  })
}

test "run refuses a plan whose size was cut down, although its checksum is right" with scenarios {
  with_patch(() => {
    plan = plan_file.decode(contents_of("patch"))
    header = plans.Header { ..plan.header, new_size: each(0, 100, new_image().size - 1) }
    scenarios.write_file("patch", plan_file.encode(Plan.of(header, plan.steps)))
    reason = "the plan's steps wouldn't make the image that it names"
    for option in ["", " --no-resets"] {
      expect run_command("run old patch -o out{option}")
        == error(1, "refused before any erase: {reason}")
    }

    expect read_file_bytes("out") is none
  })
}

test "show lists the steps" with scenarios {
  with_patch(() => {
    old_slot = sha256.sha256(old_image() + List.filled(24, u8(0xff)))
    new_slot = sha256.sha256(new_image() + List.filled(14, u8(0xff)))
    listing = """
      old slot   {codec.hex(old_slot)}
      new slot   {codec.hex(new_slot)}
      step 0     stash sector 3 in spare 0
      step 1     rewrite sector 3: 256 reused, 0 literal, 0 filled; reads 2, 3 (in spare 0)
      step 2     stash sector 2 in spare 0
      step 3     rewrite sector 2: 256 reused, 0 literal, 0 filled; reads 1, 2 (in spare 0)
      step 4     stash sector 1 in spare 0
      step 5     rewrite sector 1: 246 reused, 10 literal, 0 filled; reads 1 (in spare 0)

      """

    expect run_command("show patch") == CommandResult { stdout: summary + listing }
  })
}

// A chip that has just the room for `patch`.
const exact_map = "keep 1 256\nimage 4 256\nspare 1 256\njournal 1 38\nupload 2 54\n"

const misfit = "refused before any erase: the plan doesn't fit this flash"

test "run takes a plan that was made with no map, if it fits" with scenarios {
  with_patch(() => {
    roomy = "image 5 256\nimage 1 9\nspare 3 300\njournal 1 99"
    scenarios.write_file("map", each(exact_map, roomy))
    expect run_command("run old patch --chip map -o out").exit_code == 0
    expect read_file_bytes("out") == new_image()
    expect run_command("run new patch --chip map").stderr.contains("the starting image isn't")
  })
}

test "run refuses a misfit after a damaged plan, and before a wrong image" with scenarios {
  with_patch(() => {
    (line, changed): (Text, Text) = each(
      ("image 4 256", "image 3 256"),
      ("image 4 256", "image 8 128"),
      ("spare 1 256", "keep 1 256"),
      ("spare 1 256", "upload 1 256"),
      ("spare 1 256", "spare 2 255"),
      ("journal 1 38", "journal 1 37"),
      ("upload 2 54", "upload 1 107"),
    )

    scenarios.write_file("map", exact_map.replace(line, changed))
    for image in ["old", "new", "gone"] {
      expect run_command("run {image} patch --chip map -o out") == error(1, misfit)
    }

    expect run_command("run old new --chip map -o out")
      == error(1, "refused before any erase: it isn't a plan")
    expect read_file_bytes("out") is none
  })
}

test "run refuses a map that's wrong or missing, and doesn't write over it" with scenarios {
  with_patch(() => {
    expect run_command("run old patch --chip map") == error(2, "\"map\": no such file or folder")
    scenarios.write_file("map", "image 4 256\n")
    expect run_command("run old patch --chip map") == error(2, "the map has no journal sector")
    scenarios.write_file("map", exact_map)
    expect run_command("run old patch --chip map -o ./map")
      == error(2, "the output would overwrite an input")
  })
}

test "a new plan's trial notices one that doesn't fit the map" {
  map = chip_map.parse(exact_map.replace("spare", "keep"))
  upload = upload_for(new_image())
  expect try_upload(upload, old_image(), new_image(), trial_options(true), map) fails :refused(
    :wrong_chip
  )
}

test "a slot of one size gives the very file that the options give" with scenarios {
  with_images(() => {
    (spares, count): (Text, Int) =
      each(("", 0), ("spare 2 255", 0), ("spare 1 256", 1), ("spare 1 999\nspare 1 999", 2))

    scenarios.write_file("map", "image 1 256\nimage 3 256\nimage 1 512\njournal 1 38\n{spares}")
    expect run_command("plan old new mapped --chip map --no-resets")
      == run_command("{make_patch} --spares {count} --no-resets")
    expect read_file_bytes("mapped") is some(mapped) and read_file_bytes("patch") == mapped
  })
}

test "plan names the first of the image, the journal and the upload to lack room" with scenarios {
  with_images(() => {
    (map, lack): (Text, Text) = each(
      ("image 1 1009\njournal 1 1\nupload 1 1", "image needs 1,010 bytes and has 1,009"),
      ("image 4 256\nspare 1 256\njournal 1 37\nupload 1 1", "journal needs 38 bytes and has 37"),
      (exact_map.replace("2 54", "1 107"), "upload needs 108 bytes and has 107"),
    )

    scenarios.write_file("map", map)
    expect run_command("plan old new patch --chip map") == error(1, "no room: {lack}")
    expect read_file_bytes("patch") is none
  })
}

test "an exact fit is enough, and the old image needs room too" with scenarios {
  with_images(() => {
    scenarios.write_file("map", each(exact_map, "image 1 1000\nimage 1 10\njournal 1 34"))
    expect run_command("plan old new patch --chip map").exit_code == 0

    scenarios.write_file("map", "image 1 1000\njournal 1 99")
    expect run_command("plan new old patch --chip map")
      == error(1, "no room: image needs 1,010 bytes and has 1,000")
  })
}

test "plan doesn't take a map with the options that it replaces, or write over it" with scenarios {
  with_images(() => {
    scenarios.write_file("map", exact_map)
    for option in ["--sector-size 4096", "--spares 1"] {
      refused = run_command("plan old new patch --chip map {option}")
      expect refused.exit_code == 2 and refused.stderr.contains("--chip can't be given with")
    }

    expect run_command("plan old new map --chip map")
      == error(2, "the output would overwrite an input")
    expect read_file_bytes("patch") is none and read_file_bytes("map") == exact_map.bytes
  })
}

const small_image = "NqVwYS81VP7Hb1DX8pPd5khxE3pyIgKpaUnArl63XykWZeiN"
  + "NCiia3anXn9k3ksu9mI4ROnl89Sm995ytbxAk7jqevt0MLaM"

// Two images of 96 bytes, which differ in their first 16 and in their last 64.
fn with_small_images(scene: fn()) {
  with_files(small_image, small_image.replace("YS8", "Y*8").replace("iia", "ii!"), scene)
}

const steady_verdict = "simulated  the image matches the target after no resets\n"

test "a plan for sectors of several sizes is shown, and runs on a chip that has them"
    with scenarios {
  with_small_images(() => {
    map = """
      # a small chip
      keep 2 16   # the bootloader
      journal 1 64

      image 1 16
      image\t1 16
      image 3 64
      spare 1 64
      keep 1 32
      upload 2 64

      """

    report = """
      upload     92 bytes, 95.8% of the new image
      flash      2 sectors of 16 bytes, 1 sector of 64 bytes, 1 spare, and a journal of 36 bytes
      steps      2 rewrites and 2 stashes
      bytes      78 reused, 2 literal, 0 filled

      """

    expect on_chip(map) == CommandResult { stdout: report + steady_verdict }
    expect run_command("show patch").stdout.starts_with(report)
    expect run_command("run old patch --chip map --no-resets")
      == CommandResult { stdout: steady_verdict }
    expect run_command("run old patch -o out").exit_code == 0
    expect read_file_bytes("out") == read_file_bytes("new")

    scenarios.write_file("other", "keep 2 16\njournal 1 64\nimage 1 32\nimage 3 64\nspare 1 64\n")
    expect run_command("run new patch --chip other") == error(1, misfit)

    good = read_file_bytes("patch")
    expect on_chip("keep 2 16\njournal 1 64\nimage 2 16\nimage 3 64\nspare 1 64\nupload 1 91\n")
      == error(1, "no room: upload needs 92 bytes and has 91")
    expect read_file_bytes("patch") == good
  })
}

test "a sector that's larger than the spare is uploaded" with scenarios {
  with_small_images(() => {
    report = """
      upload     153 bytes, 159.4% of the new image
      flash      2 sectors of 16 bytes, 1 sector of 64 bytes, 1 spare, and a journal of 35 bytes
      steps      2 rewrites and 1 stash
      bytes      15 reused, 65 literal, 0 filled

      """

    map = "keep 2 16\nspare 1 16\nimage 2 16\nimage 1 64\njournal 1 35\nupload 1 100\nupload 1 53\n"
    expect on_chip(map) == CommandResult { stdout: report + steady_verdict }
  })
}

test "sectors past the slot don't count among its groups" with scenarios {
  with_small_images(() => {
    report = """
      upload     88 bytes, 91.7% of the new image
      flash      3 sectors of 32 bytes, 1 spare, and a journal of 36 bytes
      steps      2 rewrites and 2 stashes
      bytes      62 reused, 2 literal, 0 filled

      """

    expect on_chip("keep 1 16\nimage 3 32\nimage 1 128\nspare 1 128\njournal 1 64\n")
      == CommandResult { stdout: report + steady_verdict }
  })
}

test "plan refuses a wrong map, and one that's too small for a grown image" with scenarios {
  with_small_images(() => {
    expect on_chip("keep 1 16\nimage 2 16\n\n# the settings\nkeep 1 16\nimage 1 64\njournal 1 64\n")
      == error(2, "the map is wrong at line 6: the image's sectors have to be adjacent")

    image = contents_of("new")
    scenarios.write_file("new", concat([image, "x".repeat(1000)]))
    expect on_chip("journal 1 16\nimage 1 64\nimage 1 1024\nupload 1 16\n")
      == error(1, "no room: image needs 1,096 bytes and has 1,088")
    expect read_file_bytes("patch") is none
  })
}

test "a deletion before the same content twice fits where random bytes would" with scenarios {
  image = concat([old_image()[..288], old_image()[128..352]])
  with_files(image, image[128..], () => {
    report = """
      upload     113 bytes, 29.4% of the new image
      flash      8 sectors of 64 bytes, 0 spares, and a journal of 40 bytes
      steps      8 rewrites and 0 stashes
      bytes      384 reused, 0 literal, 128 filled

      """

    expect on_chip("journal 1 64\nimage 8 64\nspare 1 64\nupload 1 113\n")
      == CommandResult { stdout: report + steady_verdict }
  })
}

test "a deletion before a mask fits where random bytes would" with scenarios {
  var image = noise(8192)
  for edit byte in image[2048..] { byte = '0' + (byte & 1) }
  with_files(image, image[2048..], () => {
    report = """
      upload     114 bytes, 1.9% of the new image
      flash      8 sectors of 1,024 bytes, 0 spares, and a journal of 40 bytes
      steps      8 rewrites and 0 stashes
      bytes      6,144 reused, 0 literal, 2,048 filled

      """

    expect on_chip("journal 1 64\nimage 8 1024\nspare 1 1024\nupload 1 114\n")
      == CommandResult { stdout: report + steady_verdict }
  })
}

test "run --spill gives the upload the spares that the plan doesn't stash in" with scenarios {
  with_patch(() => {
    // The plan has 108 bytes, and stashes in one spare.
    scenarios.write_file("map", "image 4 256\nspare 2 256\njournal 1 38\nupload 1 {each(1, 107)}")
    expect run_command("run old patch --chip map -o out") == error(1, misfit)
    expect run_command("run old patch --chip map --spill -o out")
      == CommandResult { stdout: "simulated  the image matches the target after 91 resets\n" }
    expect read_file_bytes("out") == new_image()
  })
}

test "run --spill refuses a plan that would stash over its own upload" with scenarios {
  with_patch(() => {
    scenarios.write_file("map", exact_map)
    expect run_command("run old patch --chip map --spill").exit_code == 0

    scenarios.write_file("map", exact_map.replace("2 54", "1 107"))
    for image in ["old", "new", "gone"] {
      expect run_command("run {image} patch --chip map --spill -o out") == error(1, misfit)
    }

    expect read_file_bytes("out") is none
  })
}

test "--spill needs a map" with scenarios {
  with_patch(() => {
    refused = run_command(each("run old patch --spill -o out", "plan old new out --spill"))
    expect refused.exit_code == 2 and refused.stderr.contains("--spill needs --chip")
    expect read_file_bytes("out") is none
  })
}

const small_chip = "keep 1 16\njournal 1 64\nimage 2 16\nimage 1 64\n"

// Its plan has 185 bytes.
fn with_first_load(scene: fn()) { with_files("", small_image, scene) }

test "a first load runs on into as few spares as will hold it" with scenarios {
  with_first_load(() => {
    (lines, spill): (Text, Text) = each(
      ("spare 1 64\nupload 2 50\nspare 2 64\n", "85 bytes in 2 spares"),
      ("upload 1 184\nspare 1 1\n", "1 byte in 1 spare"),
    )

    report = """
      upload     185 bytes, 192.7% of the new image
      flash      2 sectors of 16 bytes, 1 sector of 64 bytes, 0 spares, and a journal of 35 bytes
      spill      {spill}
      steps      3 rewrites and 0 stashes
      bytes      0 reused, 96 literal, 0 filled

      """

    expect on_chip(small_chip + lines, plan_spill)
      == CommandResult { stdout: report + steady_verdict }
    expect on_chip(small_chip + lines, run_spill) == CommandResult { stdout: steady_verdict }
    expect run_command("run old patch --chip map --no-resets") == error(1, misfit)
    expect on_chip(small_chip + "upload 1 104\nspare 2 40\n", run_spill) == error(1, misfit)
    expect run_command("show patch").stdout
      .starts_with(report.replace("spill      {spill}\n", "") + "old slot")
  })
}

test "the room that an upload lacks counts the spares only with --spill" with scenarios {
  with_first_load(() => {
    expect on_chip(small_chip + each("upload 1 104\nspare 2 40\n", "upload 1 184\n"), plan_spill)
      == error(1, "no room: upload needs 185 bytes and has 184")
    expect on_chip(small_chip + "upload 1 104\nspare 3 40\n")
      == error(1, "no room: upload needs 185 bytes and has 104")
    expect read_file_bytes("patch") is none
  })
}

test "--spill changes nothing if the upload fits, or has no limit" with scenarios {
  with_small_images(() => {
    report = """
      upload     92 bytes, 95.8% of the new image
      flash      2 sectors of 16 bytes, 1 sector of 64 bytes, 1 spare, and a journal of 36 bytes
      steps      2 rewrites and 2 stashes
      bytes      78 reused, 2 literal, 0 filled

      """

    lines = each("spare 1 64\nupload 1 92\n", "spare 1 64\n")
    expect on_chip(small_chip + lines, plan_spill)
      == CommandResult { stdout: report + steady_verdict }
    saved = read_file_bytes("patch")
    expect on_chip(small_chip + lines).exit_code == 0 and read_file_bytes("patch") == saved
  })
}

test "plan gives up its stashes if the upload needs the only spare" with scenarios {
  with_small_images(() => {
    // With its stashes, the plan would have 92 bytes, and need the spare's 64 too.
    expect on_chip(small_chip + "spare 1 64\nupload 1 91\n", plan_spill)
      == error(1, "no room: upload needs 156 bytes and has 155")
    expect read_file_bytes("patch") is none

    report = """
      upload     166 bytes, 172.9% of the new image
      flash      2 sectors of 16 bytes, 1 sector of 64 bytes, 0 spares, and a journal of 34 bytes
      spill      75 bytes in 1 spare
      steps      2 rewrites and 0 stashes
      bytes      0 reused, 80 literal, 0 filled

      """

    lines = "spare 1 75\nupload 1 91\n"
    expect on_chip(small_chip + lines, plan_spill)
      == CommandResult { stdout: report + steady_verdict }
    expect on_chip(small_chip + lines, "{run_spill} -o out")
      == CommandResult { stdout: steady_verdict }
    expect read_file_bytes("out") == read_file_bytes("new")
  })
}

test "plan --spill tries a plan with no stashes before it gives up" with scenarios {
  with_files("ABCDE", "ADE", () => {
    report = """
      upload     84 bytes, 2800.0% of the new image
      flash      1 sector of 16 bytes, 0 spares, and a journal of 33 bytes
      spill      16 bytes in 1 spare
      steps      1 rewrite and 0 stashes
      bytes      0 reused, 3 literal, 13 filled

      """

    expect on_chip("journal 1 64\nimage 1 16\nspare 1 16\nupload 1 68\n", plan_spill)
      == CommandResult { stdout: report + steady_verdict }
    expect run_command("run old patch --chip map --spill -o out").exit_code == 0
    expect read_file_bytes("out") == "ADE".bytes
  })
}

test "--spill checks the journal for the last plan, and drops no stash just for it" with scenarios {
  with_images(() => {
    // The plan has 3 stashes and 3 rewrites, or else just the rewrites.
    (lines, lack): (Text, Text) = each(
      ("journal 1 37\nupload 1 9999", "journal needs 38 bytes and has 37"),
      ("journal 1 34\nupload 1 1", "journal needs 35 bytes and has 34"),
    )

    expect on_chip("image 4 256\nspare 1 256\n{lines}", plan_spill) == error(1, "no room: {lack}")
  })
}

test "with --spill, the room that an upload needs counts the spares that it stashes in"
    with scenarios {
  // The first needs less with its stashes, and the second without.
  (size, added, upload_room, needed): (Size, Size, Size, Size) =
    each((200, 0, 60, 172), (40, 150, 130, 295))

  image = old_image()[..size]
  target = concat(["ten bytes!", image, old_image()[size..size + added]])
  with_files(image, target, () => {
    chip = "journal 1 64\nimage 4 64\nspare 1 64\n"
    expect on_chip("{chip}upload 1 {upload_room}", plan_spill)
      == error(1, "no room: upload needs {needed} bytes and has {upload_room + 64}")
    expect on_chip("{chip}upload 1 {needed - 65}", plan_spill).exit_code == 1
    expect on_chip("{chip}upload 1 {needed - 64}", plan_spill).exit_code == 0
  })
}

type SpareCount = Int where 1 <= it <= 5
type Extent = Int where 1 <= it <= 200

test "what plan --spill saves leaves its spares to the upload, and run --spill carries it out" (
  spare_count: SpareCount,
  spare_size: Extent,
  upload_room: Extent,
  rotation: Extent,
  added: Extent,
) with scenarios {
  image = old_image()[..200]
  target = concat([image[rotation..], image[..rotation], old_image()[200..200 + added]])
  with_files(image, target, () => {
    lines = "image 10 32\nspare {spare_count} {spare_size}\nupload 1 {upload_room}\n"
    made = on_chip(small_chip + lines, plan_spill)
    upload = read_file_bytes("patch") else {
      room = upload_room + spare_count * spare_size
      expect made.exit_code == 1 and made.stderr.ends_with(" and has {room.with_commas()}\n")

      // Not even a plan with no stashes would have fitted.
      _ = on_chip(small_chip + "image 10 32\n")
      expect read_file_bytes("patch") is some(plain) and plain.size > room
      return
    }

    var taken = 0
    while upload_room + taken * spare_size < upload.size { taken += 1 }
    expect taken + plan_file.decode(upload).header.spare_count <= spare_count
    expect made.stdout.contains("\nspill ") == (taken > 0)
    expect made.stdout.contains(" in {taken} spare") == (taken > 0)

    expect run_command("run old patch --chip map --spill -o out").exit_code == 0
    expect read_file_bytes("out") == target
  })
}

// A saved plan's size, plus the spares that it stashes in.
fn saved_need(spare_size: Int) -> Int {
  upload = contents_of("patch")
  var spares = Set<Int>()
  for step in plan_file.decode(upload).steps {
    if step is :stash(_, spare) { spares.add(spare) }
  }

  upload.size + spares.size * spare_size
}

type NearSector = Int where 31 <= it <= 48
type Insertion = Int where 1 <= it <= 16

test "plan --spill asks for the lesser need of two plans, and that much room is enough" (
  spare_count: SpareCount,
  spare_size: NearSector,
  upload_room: Extent,
  inserted: Insertion,
  added: Extent,
) with scenarios {
  image = old_image()[..200]
  target = concat([old_image()[500..500 + inserted], image, old_image()[200..200 + added]])
  with_files(image, target, () => {
    bare = small_chip + "image 10 32\n"
    chip = "{bare}spare {spare_count} {spare_size}\n"
    made = on_chip("{chip}upload 1 {upload_room}\n", plan_spill)
    if made.exit_code == 0 { return }

    expect on_chip(chip).exit_code == 0
    with_all = saved_need(spare_size)
    expect on_chip(bare).exit_code == 0
    needed = min(with_all, saved_need(spare_size))
    room = upload_room + spare_count * spare_size
    lack = "needs {needed.with_commas()} bytes and has {room.with_commas()}"
    expect made == error(1, "no room: upload {lack}")

    roomier = "{chip}upload 1 {upload_room}\nupload 1 {needed - room}\n"
    expect on_chip(roomier, plan_spill).exit_code == 0
  })
}
