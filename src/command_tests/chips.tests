// With --chip, a plan is made for the map's sectors, and has to fit them.
import server/scenarios { CommandResult, read_file_bytes, run_command }
import ../samples { noise }
import ./scenes {
  contents_of, error, exact_map, make_patch, misfit, new_image, old_image, on_chip, steady_verdict,
  with_files, with_images, with_patch, with_small_images, with_swap,
}

test "a slot of one size gives the very file that the options give" with scenarios {
  with_images(() => {
    (spares, count): (Text, Int) =
      each(("", 0), ("spare 2 255", 0), ("spare 1 256", 1), ("spare 1 999\nspare 1 999", 2))

    scenarios.write_file("map", "image 1 256\nimage 3 256\nimage 1 512\njournal 1 38\n{spares}")
    expect run_command("plan old new mapped --chip map --no-resets")
      == run_command("{make_patch} --spares {count} --no-resets")
    expect read_file_bytes("mapped") is some(mapped) and read_file_bytes("patch") == mapped
  })
}

test "a plan for sectors of several sizes is shown, and runs on a chip that has them"
    with scenarios {
  with_small_images(() => {
    map = """
      # a small chip
      keep 2 16   # the bootloader
      journal 1 64

      image 1 16
      image\t1 16
      image 3 64
      spare 1 64
      keep 1 32
      upload 2 64

      """

    report = """
      upload     92 bytes, 95.8% of the new image
      flash      2 sectors of 16 bytes, 1 sector of 64 bytes, 1 spare, and a journal of 36 bytes
      steps      2 rewrites and 2 stashes
      bytes      78 reused, 2 literal, 0 filled

      """

    expect on_chip(map) == CommandResult { stdout: report + steady_verdict }
    expect run_command("show patch").stdout.starts_with(report)
    expect run_command("run old patch --chip map --no-resets")
      == CommandResult { stdout: steady_verdict }
    expect run_command("run old patch -o out").exit_code == 0
    expect read_file_bytes("out") == read_file_bytes("new")

    scenarios.write_file("other", "keep 2 16\njournal 1 64\nimage 1 32\nimage 3 64\nspare 1 64\n")
    expect run_command("run new patch --chip other") == error(1, misfit)

    good = read_file_bytes("patch")
    expect on_chip("keep 2 16\njournal 1 64\nimage 2 16\nimage 3 64\nspare 1 64\nupload 1 91\n")
      == error(1, "no room: upload needs 92 bytes and has 91")
    expect read_file_bytes("patch") == good
  })
}

test "a sector that's larger than the spare is uploaded" with scenarios {
  with_small_images(() => {
    report = """
      upload     153 bytes, 159.4% of the new image
      flash      2 sectors of 16 bytes, 1 sector of 64 bytes, 1 spare, and a journal of 35 bytes
      steps      2 rewrites and 1 stash
      bytes      15 reused, 65 literal, 0 filled

      """

    map = "keep 2 16\nspare 1 16\nimage 2 16\nimage 1 64\njournal 1 35\nupload 1 100\nupload 1 53\n"
    expect on_chip(map) == CommandResult { stdout: report + steady_verdict }
  })
}

test "sectors past the slot don't count among its groups" with scenarios {
  with_small_images(() => {
    report = """
      upload     88 bytes, 91.7% of the new image
      flash      3 sectors of 32 bytes, 1 spare, and a journal of 36 bytes
      steps      2 rewrites and 2 stashes
      bytes      62 reused, 2 literal, 0 filled

      """

    expect on_chip("keep 1 16\nimage 3 32\nimage 1 128\nspare 1 128\njournal 1 64\n")
      == CommandResult { stdout: report + steady_verdict }
  })
}

test "plan names the first of the image, the journal and the upload to lack room" with scenarios {
  with_images(() => {
    (map, lack): (Text, Text) = each(
      ("image 1 1009\njournal 1 1\nupload 1 1", "image needs 1,010 bytes and has 1,009"),
      ("image 4 256\nspare 1 256\njournal 1 37\nupload 1 1", "journal needs 38 bytes and has 37"),
      (exact_map.replace("2 54", "1 107"), "upload needs 108 bytes and has 107"),
    )

    scenarios.write_file("map", map)
    expect run_command("plan old new patch --chip map") == error(1, "no room: {lack}")
    expect read_file_bytes("patch") is none
  })
}

test "plan doesn't drop a stash to fit a journal that's one byte short" with scenarios {
  with_swap(() => {
    expect on_chip("journal 1 34\nimage 4 16\nspare 1 16\n")
      == error(1, "no room: journal needs 35 bytes and has 34")
  })
}

test "an exact fit is enough, and the old image needs room too" with scenarios {
  with_images(() => {
    scenarios.write_file("map", each(exact_map, "image 1 1000\nimage 1 10\njournal 1 34"))
    expect run_command("plan old new patch --chip map").exit_code == 0

    scenarios.write_file("map", "image 1 1000\njournal 1 99")
    expect run_command("plan new old patch --chip map")
      == error(1, "no room: image needs 1,010 bytes and has 1,000")
  })
}

test "plan refuses a wrong map, and one that's too small for a grown image" with scenarios {
  with_small_images(() => {
    expect on_chip("keep 1 16\nimage 2 16\n\n# the settings\nkeep 1 16\nimage 1 64\njournal 1 64\n")
      == error(2, "the map is wrong at line 6: the image's sectors have to be adjacent")

    image = contents_of("new")
    scenarios.write_file("new", concat([image, "x".repeat(1000)]))
    expect on_chip("journal 1 16\nimage 1 64\nimage 1 1024\nupload 1 16\n")
      == error(1, "no room: image needs 1,096 bytes and has 1,088")
    expect read_file_bytes("patch") is none
  })
}

test "a deletion before the same content twice fits where random bytes would" with scenarios {
  image = concat([old_image()[..288], old_image()[128..352]])
  with_files(image, image[128..], () => {
    report = """
      upload     113 bytes, 29.4% of the new image
      flash      8 sectors of 64 bytes, 0 spares, and a journal of 40 bytes
      steps      8 rewrites and 0 stashes
      bytes      384 reused, 0 literal, 128 filled

      """

    expect on_chip("journal 1 64\nimage 8 64\nspare 1 64\nupload 1 113\n")
      == CommandResult { stdout: report + steady_verdict }
  })
}

test "a deletion before a mask fits where random bytes would" with scenarios {
  var image = noise(8192)
  for edit byte in image[2048..] { byte = '0' + (byte & 1) }
  with_files(image, image[2048..], () => {
    report = """
      upload     114 bytes, 1.9% of the new image
      flash      8 sectors of 1,024 bytes, 0 spares, and a journal of 40 bytes
      steps      8 rewrites and 0 stashes
      bytes      6,144 reused, 0 literal, 2,048 filled

      """

    expect on_chip("journal 1 64\nimage 8 1024\nspare 1 1024\nupload 1 114\n")
      == CommandResult { stdout: report + steady_verdict }
  })
}

test "run takes a plan that was made with no map, if it fits" with scenarios {
  with_patch(() => {
    roomy = "image 5 256\nimage 1 9\nspare 3 300\njournal 1 99"
    scenarios.write_file("map", each(exact_map, roomy))
    expect run_command("run old patch --chip map -o out").exit_code == 0
    expect read_file_bytes("out") == new_image()
    expect run_command("run new patch --chip map").stderr.contains("the starting image isn't")
  })
}

test "run refuses a misfit after a damaged plan, and before a wrong image" with scenarios {
  with_patch(() => {
    (line, changed): (Text, Text) = each(
      ("image 4 256", "image 3 256"),
      ("image 4 256", "image 8 128"),
      ("spare 1 256", "keep 1 256"),
      ("spare 1 256", "upload 1 256"),
      ("spare 1 256", "spare 2 255"),
      ("journal 1 38", "journal 1 37"),
      ("upload 2 54", "upload 1 107"),
    )

    scenarios.write_file("map", exact_map.replace(line, changed))
    for image in ["old", "new", "gone"] {
      expect run_command("run {image} patch --chip map -o out") == error(1, misfit)
    }

    expect run_command("run old new --chip map -o out")
      == error(1, "refused before any erase: it isn't a plan")
    expect read_file_bytes("out") is none
  })
}
