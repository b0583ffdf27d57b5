// Parses the lines that clients send. README.md lists them.
import ./login { Position }
import ./messages { NextNumber }

pub data Login { token: Text, position: Position }

pub fn parse_login(line: [u8]) -> Login? {
  ["LOGIN", token, next_out, next_in] = (try line.utf8()).split(' ').list()[..] else return none
  position = Position { next_out: try parse_next(next_out), next_in: try parse_next(next_in) }
  Login { token, position }
}

fn parse_next(word: Str) -> NextNumber? { NextNumber.of(try word.parse_digits(10)) }
