// Refuses to send the chart or the table to a place where it would do harm.
import cli
import io
import ./units { BadInput }

// The chart goes to `out`, or else to standard output. Either may lead to an input or a terminal.
pub fn check_for_chart(out: cli.File?, inputs: [cli.File]) {
  target: Path = out?.path() else "/dev/stdout"

  // A terminal that's named can't be told from other devices, so all but /dev/null count as one.
  is_terminal = if out is none {
    Terminal.is_terminal(:output)
  } else {
    io.stat(target)?.kind == :char_device and not io.is_same_file(target, "/dev/null")
  }

  if is_terminal {
    fail BadInput { message: "a PPM can't be shown on a terminal, so name a file with -o" }
  }

  for input in inputs {
    if io.is_same_file(target, input.path()) {
      name = (out else input).text()
      fail BadInput { message: "{name} is an input, and the chart would replace it" }
    }
  }
}

// The table goes to standard output. A terminal loses nothing, even if an input was typed there.
pub fn check_for_table(chart_file: cli.File?, inputs: [cli.File]) {
  if Terminal.is_terminal(:output) { return }
  for input in inputs {
    if io.is_same_file("/dev/stdout", input.path()) {
      fail BadInput { message: "{input.text()} is an input, and the table would be written to it" }
    }
  }

  if chart_file is some(file) and io.is_same_file("/dev/stdout", file.path()) {
    fail BadInput { message: "the table and the chart would go to the same file" }
  }
}
