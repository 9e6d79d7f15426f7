// Reads the lines that clients send. README.md describes the protocol.
import ./broker { Allowance }

pub const max_line_size = 256

pub type Command = subscribe(allowance: Allowance)

pub fn parse_command(line: [u8]) -> Command? {
  match (try line.utf8()).words().list() {
    ["subscribe", pages] => :subscribe(try Allowance.of(try pages.parse_digits(10)))
    else => none
  }
}
