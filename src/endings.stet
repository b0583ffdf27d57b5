// Why the server ends a connection, and the line that tells the client.
import ./messages { NextNumber, Number }

pub type Ending =
  | logout
  | malformed
  | denied
  | too_low(expected: NextNumber)  // The wholesaler has gone back to a number that it has used.
  | too_high(next: NextNumber)     // It speaks of a message that the server hasn't sent.
  | jumped(unused: NextNumber)     // One line would use up too many of its numbers.
  | replaced                       // It has logged in on another connection.
  | conflict(number: Number)       // Its repeat isn't what came under that number before.
  | too_far_ahead                  // There's no room for more early arrivals.
  | too_long
  | silent
  | busy
  | shutdown
  | down  // The journal couldn't be read or written.

pub fn Ending.line(self) -> Text {
  match self {
    :logout => "BYE logout\n"
    :malformed => "BYE malformed\n"
    :denied => "BYE denied\n"
    :too_low(expected) => "BYE too-low {expected}\n"
    :too_high(next) => "BYE too-high {next}\n"
    :jumped(unused) => "BYE jumped {unused}\n"
    :replaced => "BYE replaced\n"
    :conflict(number) => "BYE conflict {number}\n"
    :too_far_ahead => "BYE too-far-ahead\n"
    :too_long => "BYE too-long\n"
    :silent => "BYE silent\n"
    :busy => "BYE busy\n"
    :shutdown => "BYE shutdown\n"
    :down => "BYE down\n"
  }
}
