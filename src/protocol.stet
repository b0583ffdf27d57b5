// Parses the lines that clients send. README.md lists them. Each parser returns none for a line
// that's malformed.
import time
import ./login { Position }
import ./messages { Details, Frame, Message, NextNumber, Number, Span }
import ./office_queue { Scope }
import ./outgoing { SendKey }

// ## From a wholesaler

pub data Login { token: Text, position: Position }

pub fn parse_login(line: [u8]) -> Login? {
  ["LOGIN", token, next_out, next_in] = (try split(line))[..] else return none
  Login { token, position: try parse_position(next_out, next_in) }
}

pub type Request = frame(Frame) | resend(Span) | heartbeat(Position) | logout

pub fn parse_request(line: [u8]) -> Request? {
  words = try split(line)
  match words[..] {
    ["NEW", number, ..] =>
      :frame(:message(:new, try parse_number(number), try parse_message(words[2..])))
    ["REPEAT", number, ..] =>
      :frame(:message(:repeat, try parse_number(number), try parse_message(words[2..])))
    ["GAP", first, last] => :frame(:gap(try parse_span(first, last)))
    ["RESEND", first, last] => :resend(try parse_span(first, last))
    ["HEARTBEAT", next_out, next_in] => :heartbeat(try parse_position(next_out, next_in))
    ["LOGOUT"] => :logout
    else => none
  }
}

// ## From the office

pub type WaitSeconds = Int where 0 <= it <= 60
pub type Cursor = Int where 0 <= it <= messages.max_number

pub type Command =
  | send(wholesaler: Text, key: SendKey, message: Message)
  | fetch(wait: WaitSeconds, scope: Scope)
  | acknowledge(id: Size)
  | open(wholesaler: Text, after: Cursor)
  | sessions
  | logout

// The wholesaler that the command names, if any.
pub fn Command.wholesaler(self) -> Str? {
  match self {
    :send(name, _, _) | :fetch(_, :only(name)) | :open(name, _) => name
    :fetch(_, :everyone) | :acknowledge(_) | :sessions | :logout => none
  }
}

// Returns the token.
pub fn parse_office_login(line: [u8]) -> Text? {
  ["LOGIN", token] = (try split(line))[..] else return none
  token
}

pub fn parse_command(line: [u8]) -> Command? {
  words = try split(line)
  match words[..] {
    ["SEND", wholesaler, key, ..] =>
      :send(wholesaler, try SendKey.of(key), try parse_message(words[3..]))
    ["FETCH", wait] => :fetch(try parse_wait(wait), :everyone)
    ["FETCH", wait, name] if not name.is_empty() => :fetch(try parse_wait(wait), :only(name))
    ["ACK", id] => :acknowledge(try Size.of(try id.parse_digits(10)))
    ["OPEN", wholesaler, after] => :open(wholesaler, try Cursor.of(try after.parse_digits(10)))
    ["SESSIONS"] => :sessions
    ["LOGOUT"] => :logout
    else => none
  }
}

// ## Parts of a line

pub fn is_word(text: Text) -> Bool {
  not text.is_empty() and not text.chars.any(char => char == ' ' or char.is_unsafe_to_print())
}

// Empty words are kept, so joining the words of a message's details gives them back exactly.
fn split(line: [u8]) -> List<Str>? { (try line.utf8()).split(' ').list() }

fn parse_message(words: [Str]) -> Message? {
  match words {
    ["OFFER", expires, ..] => :offer(try time.parse(expires), try parse_details(words[2..]))
    ["ORDER", ..] => :order(try parse_details(words[1..]))
    ["CONFIRM", order, ..] => :confirmation(try parse_number(order), try parse_details(words[2..]))
    ["DECLINE", order, ..] => :decline(try parse_number(order), try parse_details(words[2..]))
    else => none
  }
}

fn parse_position(next_out: Str, next_in: Str) -> Position? {
  Position { next_out: try parse_next(next_out), next_in: try parse_next(next_in) }
}

fn parse_span(first_word: Str, last_word: Str) -> Span? {
  first = try parse_number(first_word)
  last = try parse_number(last_word)
  if first <= last { Span { first, last } } else { none }
}

fn parse_details(words: [Str]) -> Details? { Details.of(words.join(" ")) }
fn parse_wait(word: Str) -> WaitSeconds? { WaitSeconds.of(try word.parse_digits(10)) }
fn parse_number(word: Str) -> Number? { Number.of(try word.parse_digits(10)) }
fn parse_next(word: Str) -> NextNumber? { NextNumber.of(try word.parse_digits(10)) }
