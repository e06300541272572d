// The exit codes other than 0.
import io
import system

pub const left_behind: u8 = 1
const trouble: u8 = 2

// Says why the command couldn't be carried out, and returns the exit code for that.
pub fn complain(message: Str) -> u8 {
  io.report(trouble, "evening-copy: {system.unquoted_line(message)}")
}
