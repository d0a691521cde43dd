// With --spill, an upload may run on into the spares that its plan doesn't stash in.
import server/scenarios { CommandResult, read_file_bytes, run_command }
import ../plan_file
import ./scenes {
  contents_of, error, exact_map, misfit, new_image, old_image, on_chip, small_image, steady_verdict,
  with_files, with_images, with_patch, with_small_images,
}

const plan_spill = "plan old new patch --spill"
const run_spill = "run old patch --spill"

const small_chip = "keep 1 16\njournal 1 64\nimage 2 16\nimage 1 64\n"

// Its plan has 185 bytes.
fn with_first_load(scene: fn()) { with_files("", small_image, scene) }

type SpareCount = Int where 1 <= it <= 5
type Extent = Int where 1 <= it <= 200

test "--spill needs a map" with scenarios {
  with_patch(() => {
    refused = run_command(each("run old patch --spill -o out", "plan old new out --spill"))
    expect refused.exit_code == 2 and refused.stderr.contains("--spill needs --chip")
    expect read_file_bytes("out") is none
  })
}

test "--spill changes nothing if the upload fits, or has no limit" with scenarios {
  with_small_images(() => {
    report = """
      upload     92 bytes, 95.8% of the new image
      flash      2 sectors of 16 bytes, 1 sector of 64 bytes, 1 spare, and a journal of 36 bytes
      steps      2 rewrites and 2 stashes
      bytes      78 reused, 2 literal, 0 filled

      """

    lines = each("spare 1 64\nupload 1 92\n", "spare 1 64\n")
    expect on_chip(small_chip + lines, plan_spill)
      == CommandResult { stdout: report + steady_verdict }
    saved = read_file_bytes("patch")
    expect on_chip(small_chip + lines).exit_code == 0 and read_file_bytes("patch") == saved
  })
}

test "a first load runs on into as few spares as will hold it" with scenarios {
  with_first_load(() => {
    (lines, spill): (Text, Text) = each(
      ("spare 1 64\nupload 2 50\nspare 2 64\n", "85 bytes in 2 spares"),
      ("upload 1 184\nspare 1 1\n", "1 byte in 1 spare"),
    )

    report = """
      upload     185 bytes, 192.7% of the new image
      flash      2 sectors of 16 bytes, 1 sector of 64 bytes, 0 spares, and a journal of 35 bytes
      spill      {spill}
      steps      3 rewrites and 0 stashes
      bytes      0 reused, 96 literal, 0 filled

      """

    expect on_chip(small_chip + lines, plan_spill)
      == CommandResult { stdout: report + steady_verdict }
    expect on_chip(small_chip + lines, run_spill) == CommandResult { stdout: steady_verdict }
    expect run_command("run old patch --chip map --no-resets") == error(1, misfit)
    expect on_chip(small_chip + "upload 1 104\nspare 2 40\n", run_spill) == error(1, misfit)
    expect run_command("show patch").stdout
      .starts_with(report.replace("spill      {spill}\n", "") + "old slot")
  })
}

test "run --spill gives the upload the spares that the plan doesn't stash in" with scenarios {
  with_patch(() => {
    // The plan has 108 bytes, and stashes in one spare.
    scenarios.write_file("map", "image 4 256\nspare 2 256\njournal 1 38\nupload 1 {each(1, 107)}")
    expect run_command("run old patch --chip map -o out") == error(1, misfit)
    expect run_command("run old patch --chip map --spill -o out")
      == CommandResult { stdout: "simulated  the image matches the target after 91 resets\n" }
    expect read_file_bytes("out") == new_image()
  })
}

test "run --spill refuses a plan that would stash over its own upload" with scenarios {
  with_patch(() => {
    scenarios.write_file("map", exact_map)
    expect run_command("run old patch --chip map --spill").exit_code == 0

    scenarios.write_file("map", exact_map.replace("2 54", "1 107"))
    for image in ["old", "new", "gone"] {
      expect run_command("run {image} patch --chip map --spill -o out") == error(1, misfit)
    }

    expect read_file_bytes("out") is none
  })
}

test "what plan --spill saves leaves its spares to the upload, and run --spill carries it out" (
  spare_count: SpareCount,
  spare_size: Extent,
  upload_room: Extent,
  rotation: Extent,
  added: Extent,
) with scenarios {
  image = old_image()[..200]
  target = concat([image[rotation..], image[..rotation], old_image()[200..200 + added]])
  with_files(image, target, () => {
    lines = "image 10 32\nspare {spare_count} {spare_size}\nupload 1 {upload_room}\n"
    made = on_chip(small_chip + lines, plan_spill)
    upload = read_file_bytes("patch") else {
      room = upload_room + spare_count * spare_size
      expect made.exit_code == 1 and made.stderr.ends_with(" and has {room.with_commas()}\n")

      // Not even a plan with no stashes would have fitted.
      _ = on_chip(small_chip + "image 10 32\n")
      expect read_file_bytes("patch") is some(plain) and plain.size > room
      return
    }

    var taken = 0
    while upload_room + taken * spare_size < upload.size { taken += 1 }
    expect taken + plan_file.decode(upload).header.spare_count <= spare_count
    expect made.stdout.contains("\nspill ") == (taken > 0)
    expect made.stdout.contains(" in {taken} spare") == (taken > 0)

    expect run_command("run old patch --chip map --spill -o out").exit_code == 0
    expect read_file_bytes("out") == target
  })
}

test "plan gives up its stashes if the upload needs the only spare" with scenarios {
  with_small_images(() => {
    // With its stashes, the plan would have 92 bytes, and need the spare's 64 too.
    expect on_chip(small_chip + "spare 1 64\nupload 1 91\n", plan_spill)
      == error(1, "no room: upload needs 156 bytes and has 155")
    expect read_file_bytes("patch") is none

    report = """
      upload     166 bytes, 172.9% of the new image
      flash      2 sectors of 16 bytes, 1 sector of 64 bytes, 0 spares, and a journal of 34 bytes
      spill      75 bytes in 1 spare
      steps      2 rewrites and 0 stashes
      bytes      0 reused, 80 literal, 0 filled

      """

    lines = "spare 1 75\nupload 1 91\n"
    expect on_chip(small_chip + lines, plan_spill)
      == CommandResult { stdout: report + steady_verdict }
    expect on_chip(small_chip + lines, "{run_spill} -o out")
      == CommandResult { stdout: steady_verdict }
    expect read_file_bytes("out") == read_file_bytes("new")
  })
}

test "plan --spill tries a plan with no stashes before it gives up" with scenarios {
  with_files("ABCDE", "ADE", () => {
    report = """
      upload     84 bytes, 2800.0% of the new image
      flash      1 sector of 16 bytes, 0 spares, and a journal of 33 bytes
      spill      16 bytes in 1 spare
      steps      1 rewrite and 0 stashes
      bytes      0 reused, 3 literal, 13 filled

      """

    expect on_chip("journal 1 64\nimage 1 16\nspare 1 16\nupload 1 68\n", plan_spill)
      == CommandResult { stdout: report + steady_verdict }
    expect run_command("run old patch --chip map --spill -o out").exit_code == 0
    expect read_file_bytes("out") == "ADE".bytes
  })
}

test "--spill checks the journal for the last plan, and drops no stash just for it" with scenarios {
  with_images(() => {
    // The plan has 3 stashes and 3 rewrites, or else just the rewrites.
    (lines, lack): (Text, Text) = each(
      ("journal 1 37\nupload 1 9999", "journal needs 38 bytes and has 37"),
      ("journal 1 34\nupload 1 1", "journal needs 35 bytes and has 34"),
    )

    expect on_chip("image 4 256\nspare 1 256\n{lines}", plan_spill) == error(1, "no room: {lack}")
  })
}

test "the room that an upload lacks counts the spares only with --spill" with scenarios {
  with_first_load(() => {
    expect on_chip(small_chip + each("upload 1 104\nspare 2 40\n", "upload 1 184\n"), plan_spill)
      == error(1, "no room: upload needs 185 bytes and has 184")
    expect on_chip(small_chip + "upload 1 104\nspare 3 40\n")
      == error(1, "no room: upload needs 185 bytes and has 104")
    expect read_file_bytes("patch") is none
  })
}

test "with --spill, the room that an upload needs counts the spares that it stashes in"
    with scenarios {
  // The first needs less with its stashes, and the second without.
  (size, added, upload_room, needed): (Size, Size, Size, Size) =
    each((200, 0, 60, 172), (40, 150, 130, 295))

  image = old_image()[..size]
  target = concat(["ten bytes!", image, old_image()[size..size + added]])
  with_files(image, target, () => {
    chip = "journal 1 64\nimage 4 64\nspare 1 64\n"
    expect on_chip("{chip}upload 1 {upload_room}", plan_spill)
      == error(1, "no room: upload needs {needed} bytes and has {upload_room + 64}")
    expect on_chip("{chip}upload 1 {needed - 65}", plan_spill).exit_code == 1
    expect on_chip("{chip}upload 1 {needed - 64}", plan_spill).exit_code == 0
  })
}

// A saved plan's size, plus the spares that it stashes in.
fn saved_need(spare_size: Int) -> Int {
  upload = contents_of("patch")
  var spares = Set<Int>()
  for step in plan_file.decode(upload).steps {
    if step is :stash(_, spare) { spares.add(spare) }
  }

  upload.size + spares.size * spare_size
}

type NearSector = Int where 31 <= it <= 48
type Insertion = Int where 1 <= it <= 16

test "plan --spill asks for the lesser need of two plans, and that much room is enough" (
  spare_count: SpareCount,
  spare_size: NearSector,
  upload_room: Extent,
  inserted: Insertion,
  added: Extent,
) with scenarios {
  image = old_image()[..200]
  target = concat([old_image()[500..500 + inserted], image, old_image()[200..200 + added]])
  with_files(image, target, () => {
    bare = small_chip + "image 10 32\n"
    chip = "{bare}spare {spare_count} {spare_size}\n"
    made = on_chip("{chip}upload 1 {upload_room}\n", plan_spill)
    if made.exit_code == 0 { return }

    expect on_chip(chip).exit_code == 0
    with_all = saved_need(spare_size)
    expect on_chip(bare).exit_code == 0
    needed = min(with_all, saved_need(spare_size))
    room = upload_room + spare_count * spare_size
    lack = "needs {needed.with_commas()} bytes and has {room.with_commas()}"
    expect made == error(1, "no room: upload {lack}")

    roomier = "{chip}upload 1 {upload_room}\nupload 1 {needed - room}\n"
    expect on_chip(roomier, plan_spill).exit_code == 0
  })
}
