// What the tests of the commands share. They run the real main on a simulated machine.
import server/scenarios { CommandResult, read_file_bytes, run_command }
import ../main
import ../plan_file
import ../planner
import ../samples { noise }

pub fn old_image() -> List<u8> { noise(1000) }

pub fn new_image() -> List<u8> {
  concat([old_image()[..300], "ten bytes!", old_image()[300..]])
}

// Runs the scene on a machine whose files `old` and `new` hold these images.
pub fn with_files(old_bytes: [u8], new_bytes: [u8], scene: fn()) {
  scenarios.run(main.main, autostart: false, () => {
    scenarios.write_file("old", old_bytes)
    scenarios.write_file("new", new_bytes)
    scene()
  })
}

pub fn with_images(scene: fn()) { with_files(old_image(), new_image(), scene) }

pub const make_patch = "plan old new patch --sector-size 256"

pub fn with_patch(scene: fn()) {
  with_images(() => {
    expect run_command("{make_patch} --no-resets").exit_code == 0
    scene()
  })
}

pub fn upload_for(target: [u8]) -> List<u8> {
  plan_file.encode(
    planner.plan_for_sector_size(old_image(), target, sector_size: 256, spare_count: 1)
  )
}

pub const small_image = "NqVwYS81VP7Hb1DX8pPd5khxE3pyIgKpaUnArl63XykWZeiN"
  + "NCiia3anXn9k3ksu9mI4ROnl89Sm995ytbxAk7jqevt0MLaM"

// Two images of 96 bytes, which differ in their first 16 and in their last 64.
pub fn with_small_images(scene: fn()) {
  with_files(small_image, small_image.replace("YS8", "Y*8").replace("iia", "ii!"), scene)
}

// The first two sectors of 16 bytes change places, and the other two stay.
pub fn with_swap(scene: fn()) {
  rest = "0123456789+-*/=%qrstuvwxyz!?"
  with_files(
    "ABCDEFGHIJKLMNOPabcdefghijklmnop{rest}",
    "abcdefghijklmnopABCDEFGHIJKLMNOP{rest}",
    scene,
  )
}

pub const plan_swap = "plan old new patch --sector-size 16 --no-resets"

// A chip that has just the room for `patch`.
pub const exact_map = "keep 1 256\nimage 4 256\nspare 1 256\njournal 1 38\nupload 2 54\n"

// Runs a command with this map, and with no resets.
pub fn on_chip(map: Str, command: Str = "plan old new patch") -> CommandResult {
  scenarios.write_file("map", map)
  run_command("{command} --chip map --no-resets")
}

pub fn contents_of(path: Str) -> List<u8> {
  read_file_bytes(path) else panic("there's no file {path}")
}

pub fn error(exit_code: Int, message: Str) -> CommandResult {
  CommandResult { exit_code, stderr: "slotless: {message}\n" }
}

pub const steady_verdict = "simulated  the image matches the target after no resets\n"

pub const misfit = "refused before any erase: the plan doesn't fit this flash"
