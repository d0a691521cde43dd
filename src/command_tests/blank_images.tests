// `plan` never saves a plan that would wipe the firmware, and other blank bytes are harmless.
import server/scenarios { CommandResult, read_file_bytes, run_command }
import ../plans
import ./scenes {
  error, make_patch, new_image, old_image, upload_for, with_files, with_images, with_patch,
}

const blank_image = "the new image is empty or blank"

test "plan refuses the empty or blank image that a failed build leaves" with scenarios {
  with_files(old_image(), List.filled(each(0, 5000), u8(0xff)), () => {
    expect run_command("plan old new patch") == error(2, blank_image)
    expect run_command("show patch") == error(2, "\"patch\": no such file or folder")

    scenarios.write_file("old", "")
    expect run_command("plan old new patch --no-resets --spares 0") == error(2, blank_image)
  })
}

test "a blank image is refused as blank, even if it has too many sectors" with scenarios {
  with_files(old_image(), List.filled(plans.max_sector_count + 1, u8(0xff)), () => {
    expect run_command("plan old new patch --sector-size 1") == error(2, blank_image)
  })
}

// What `seq first last` prints.
fn numbers(first: Int, last: Int) -> Text {
  var text = ""
  for number in first..=last { text.add("{number}\n") }
  text
}

test "a failed build leaves the last good plan as it was" with scenarios {
  with_files(numbers(1, 200), numbers(1, 50) + "a new line\n" + numbers(51, 200), () => {
    scenarios.write_file("failed", "")
    options = "--sector-size 128 --page-size 8"
    report = """
      upload     117 bytes, 16.6% of the new image
      flash      6 sectors of 128 bytes, 1 spare, and a journal of 42 bytes
      steps      5 rewrites and 5 stashes
      bytes      630 reused, 10 literal, 0 filled
      simulated  the image matches the target after 755 resets

      """

    expect run_command("plan old new patch {options}") == CommandResult { stdout: report }
    good = read_file_bytes("patch")
    expect run_command("plan old failed patch {options}") == error(2, blank_image)
    expect read_file_bytes("patch") == good
    expect run_command("run old patch --page-size 1")
      == CommandResult { stdout: "simulated  the image matches the target after 5,349 resets\n" }
  })
}

test "one byte that isn't blank is enough, and the old image may have none" with scenarios {
  blank = List.filled(each(0, 1000), u8(0xff))
  var image = List.filled(1000, u8(0xff))
  image[each(0, 500, 999)] = 0xfe
  with_files(blank, image, () => {
    expect run_command(make_patch).exit_code == 0
    expect run_command("run old patch -o out").exit_code == 0
    expect read_file_bytes("out") == image
  })
}

test "run and show still take a saved plan whose image is empty" with scenarios {
  with_images(() => {
    scenarios.write_file("patch", upload_for([]))
    expect run_command("show patch").exit_code == 0
    expect run_command("run old patch -o out").exit_code == 0
    expect read_file_bytes("out") == List<u8>()
  })
}

test "run takes a dump of flash that's blank past the image" with scenarios {
  with_patch(() => {
    scenarios.write_file("dump", old_image() + List.filled(3096, u8(0xff)))
    expect run_command("run dump patch -o out")
      == CommandResult { stdout: "simulated  the image matches the target after 91 resets\n" }
    expect read_file_bytes("out") == new_image()
  })
}
