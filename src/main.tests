// The commands' main job, and what they print. The tests of each other rule are in command_tests/.
import codec
import sha256
import server/scenarios { CommandResult, read_file_bytes, run_command }
import ./command_tests/scenes {
  contents_of, error, make_patch, new_image, old_image, plan_swap, steady_verdict, with_files,
  with_images, with_patch, with_swap,
}

const summary = """
  upload     108 bytes, 10.7% of the new image
  flash      4 sectors of 256 bytes, 1 spare, and a journal of 38 bytes
  steps      3 rewrites and 3 stashes
  bytes      758 reused, 10 literal, 0 filled

  """

test "plan saves a plan that survived its resets" with scenarios {
  with_images(() => {
    // Four runs tear all 20 operations. A step whose mark is lost costs one more reset.
    verdict = "simulated  the image matches the target after 91 resets\n"
    expect run_command(make_patch) == CommandResult { stdout: summary + verdict }
    plan = plan_file.decode(contents_of("patch"))
    expect simulation.run_once(plan, old_image(), 256, map: none).image == new_image()

    expect run_command("{make_patch} --no-resets").stdout.ends_with("after no resets\n")
    expect run_command("{make_patch} --spares 0").stdout.contains("3 rewrites and 0 stashes")
  })
}

test "run makes the new image from the old one and the plan" with scenarios {
  with_patch(() => {
    expect run_command("run old patch -o out")
      == CommandResult { stdout: "simulated  the image matches the target after 91 resets\n" }
    expect read_file_bytes("out") == new_image()
    expect run_command("run old patch -o quick --no-resets")
      == CommandResult { stdout: "simulated  the image matches the target after no resets\n" }
    expect read_file_bytes("quick") == new_image()

    for input in ["old", "patch", "./patch"] {
      expect run_command("run old patch -o {input}")
        == error(2, "the output would overwrite an input")
    }
  })
}

test "show lists the steps" with scenarios {
  with_patch(() => {
    old_slot = sha256.sha256(old_image() + List.filled(24, u8(0xff)))
    new_slot = sha256.sha256(new_image() + List.filled(14, u8(0xff)))
    listing = """
      old slot   {codec.hex(old_slot)}
      new slot   {codec.hex(new_slot)}
      step 0     stash sector 3 in spare 0
      step 1     rewrite sector 3: 256 reused, 0 literal, 0 filled; reads 2, 3 (in spare 0)
      step 2     stash sector 2 in spare 0
      step 3     rewrite sector 2: 256 reused, 0 literal, 0 filled; reads 1, 2 (in spare 0)
      step 4     stash sector 1 in spare 0
      step 5     rewrite sector 1: 246 reused, 10 literal, 0 filled; reads 1 (in spare 0)

      """

    expect run_command("show patch") == CommandResult { stdout: summary + listing }
  })
}

test "a swap takes one stash, or with no spares a literal sector" with scenarios {
  with_swap(() => {
    stashed = """
      upload     84 bytes, 140.0% of the new image
      flash      4 sectors of 16 bytes, 1 spare, and a journal of 35 bytes
      steps      2 rewrites and 1 stash
      bytes      32 reused, 0 literal, 0 filled

      """

    listing = """
      old slot   fd564a840fc17816b6144f36ed2b8c57d0274a131369257d6e7b4f49b67e097f
      new slot   3da513bdbe4cddcfb6e686ea608e2ff693f25d581789eaed52a03cfe05d12599
      step 0     stash sector 0 in spare 0
      step 1     rewrite sector 0: 16 reused, 0 literal, 0 filled; reads 1
      step 2     rewrite sector 1: 16 reused, 0 literal, 0 filled; reads 0 (in spare 0)

      """

    expect run_command(plan_swap) == CommandResult { stdout: stashed + steady_verdict }
    expect run_command("show patch") == CommandResult { stdout: stashed + listing }

    plain = """
      upload     99 bytes, 165.0% of the new image
      flash      4 sectors of 16 bytes, 0 spares, and a journal of 34 bytes
      steps      2 rewrites and 0 stashes
      bytes      16 reused, 16 literal, 0 filled

      """

    expect run_command("{plan_swap} --spares 0") == CommandResult { stdout: plain + steady_verdict }
  })
}

test "the same image twice gives a plan with no steps" with scenarios {
  with_swap(() => {
    report = """
      upload     76 bytes, 126.7% of the new image
      flash      4 sectors of 16 bytes, 0 spares, and a journal of 32 bytes
      steps      0 rewrites and 0 stashes
      bytes      0 reused, 0 literal, 0 filled

      """

    expect run_command("plan old old patch --sector-size 16 --no-resets")
      == CommandResult { stdout: report + steady_verdict }
  })
}

test "a first load can be a single byte" with scenarios {
  with_files("", "x", () => {
    report = """
      upload     82 bytes, 8200.0% of the new image
      flash      1 sector of 16 bytes, 0 spares, and a journal of 33 bytes
      steps      1 rewrite and 0 stashes
      bytes      0 reused, 1 literal, 15 filled
      simulated  the image matches the target after no resets

      """

    expect run_command("plan old new patch --sector-size 16 --no-resets")
      == CommandResult { stdout: report }
  })
}
