// What a run prints, and the ways in which it can fail.
import io
import printf
import system

// Each one holds the message for the user.
pub type Failure =
  | unfinished(Text)  // Some of the work wasn't done, and the rest may have been.
  | bad_input(Text)
  | mistakes(List<Text>)
  | lost_output(Text)

// Prints the message, and returns the exit code.
pub fn Failure.report(self) -> u8 {
  match self {
    :unfinished(message) => report_error(1, message)
    :bad_input(message) => report_error(2, message)
    :mistakes(lines) => report_mistakes(lines)
    :lost_output(message) => report_error(3, message)
  }
}

pub fn print(text: Str) {
  io.write_stdout(text) catch e {
    fail Failure.lost_output("the output is incomplete: {e.text()}")
  }
}

// Says what went wrong with a part of the work, while the run goes on with the rest.
pub fn print_problem(message: Str) { _ = report_error(1, message) }

// Prints the message on standard error, with any control characters escaped, and returns the code.
fn report_error(exit_code: u8, message: Str) -> u8 {
  io.report(exit_code, "stepstone: {system.unquoted_line(message)}")
}

// These have to name everything that's at fault, and `report_error` stops at 1,000 bytes.
fn report_mistakes(lines: [Text]) -> u8 {
  for line in lines {
    io.print_error("stepstone: {printf.replace_control_chars(line)}")
  }

  2
}
