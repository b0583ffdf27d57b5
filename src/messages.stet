// What the two sides of a session send each other. Each limit is part of a type, so it's checked
// once, where a value is read from a connection or from the disk.
import time

pub const max_number = 1_000_000_000_000_000
pub const max_details_size = 1_000

// Each side of a session numbers its own messages from 1.
pub type Number = Int where 1 <= it <= max_number

// The number that comes next, which is past the end once they've all been used.
pub type NextNumber = Int where 1 <= it <= max_number + 1

// A range of numbers, which includes both ends.
pub data Span { first: Number, last: Number } where first <= last

// What's being traded, which the server passes on without interpreting it.
pub type Details = Text where is_details(it)

fn is_details(text: Str) -> Bool {
  1 <= text.size <= max_details_size and not text.chars.any(char => char.is_unsafe_to_print())
}

pub type Message =
  | offer(expires: Moment, details: Details)
  | order(details: Details)
  | confirmation(order: Number, details: Details)  // `order` is the other side's number for it.
  | decline(order: Number, details: Details)

// The order that this confirms or declines.
pub fn Message.answered_order(self) -> Number? {
  match self {
    :confirmation(order, _) | :decline(order, _) => order
    :offer(_, _) | :order(_) => none
  }
}

pub fn Message.words(self) -> Text {
  match self {
    :offer(expires, details) => "OFFER {time.format(expires)} {details}"
    :order(details) => "ORDER {details}"
    :confirmation(order, details) => "CONFIRM {order} {details}"
    :decline(order, details) => "DECLINE {order} {details}"
  }
}

pub table Mark | word: Str {
  new          | "NEW"
  repeat       | "REPEAT"
}

// A line that uses up numbers. A gap stands for offers that have expired.
pub type Frame = message(mark: Mark, number: Number, message: Message) | gap(span: Span)

pub fn Frame.span(self) -> Span {
  claim if self is :message(_, number, _) { result.first == number and result.last == number }
  claim if self is :gap(skipped) { result == skipped }

  match self {
    :message(_, number, _) => Span { first: number, last: number }
    :gap(span) => span
  }
}

pub fn Frame.line(self) -> Text {
  match self {
    :message(mark, number, message) => "{mark.word} {number} {message.words()}\n"
    :gap(span) => "GAP {span.first} {span.last}\n"
  }
}
