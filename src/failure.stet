// Why the program gives no sizes, and the exit code for each reason.
import io
import system

// Each case holds the message for the user.
pub type Failure = bad_scales(Text) | bad_argument(Text) | lost_output(Text)

// Prints the message, and returns the exit code.
pub fn Failure.report(self) -> u8 {
  (exit_code, message): (u8, Text) = match self {
    :bad_scales(text) => (1, text)
    :bad_argument(text) => (2, text)
    :lost_output(text) => (3, text)
  }

  io.report(exit_code, "lasts: {system.unquoted_line(message)}")
}
