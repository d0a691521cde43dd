// The checks on where a command may save. They're a part of main, which alone may use files.
part of main

data OutputIsInput {}
data OutputIsStdout {}

fn check_output(output: Path, inputs: [Path], map: cli.File?) {
  if is_standard_output(output) and not io.is_same_file(output, null_device()) {
    fail OutputIsStdout {}
  }

  if map is some(file) and io.is_same_file(output, file.path()) { fail OutputIsInput {} }
  for input in inputs {
    if io.is_same_file(output, input) { fail OutputIsInput {} }
  }
}

// /dev/tty is a device of its own, which stands for whatever terminal the command runs in.
fn is_standard_output(path: Path) -> Bool {
  io.is_same_file(path, standard_output())
    or (Terminal.is_terminal(:output) and io.is_same_file(path, "/dev/tty"))
}

fn standard_output() -> Path { "/dev/stdout" }

fn null_device() -> Path { "/dev/null" }

spec fn is_apart(output: Path, input: Path) -> Bool {
  io.is_same_file(output, input) returned false
}

spec fn is_apart_from_map(output: Path, map: cli.File?) -> Bool {
  if map is some(file) { is_apart(output, file.path()) } else { true }
}

// Nothing is saved where the report is printed, unless both are thrown away.
spec fn is_apart_from_report(output: Path) -> Bool {
  is_apart(output, standard_output()) or io.is_same_file(output, null_device()) returned true
}
