test "a message reads back as it was written" {
  words = each(
    "ORDER  40 × Rosa 'Red Naomi'  ",
    "ORDER {"x".repeat(1_000)}",
    "OFFER 2027-03-01T09:05:00.250Z tulips",
    "CONFIRM 1000000000000000 ok",
    "DECLINE 1000000000000000 sold out",
  )
  expect parse_message(words.split(' ').list())?.words() == some(words)
}

test "a malformed message is refused" {
  words = each(
    "",
    "ORDER",
    "ORDER ",
    "order roses",
    "ORDER {"x".repeat(1_001)}",
    "ORDER roses\rORDER lilies",
    "ORDER \u{202e}004 roses",
    "ORDER \u{200e}400 roses",
    "ORDER roses\u{2028}ORDER lilies",
    "ORDER \u{10fe80}",
    "OFFER soon tulips",
    "OFFER 2027-03-01T09:05:00Z",
    "OFFER 9999-12-31T23:59:59-01:00 tulips",
    "CONFIRM 0 ok",
    "CONFIRM +1 ok",
    "CONFIRM 1000000000000001 ok",
    "CONFIRM 99999999999999999999 ok",
    "DECLINE 0 sold out",
    "DECLINE 1",
    "DECLINE sold out",
  )
  expect parse_command("SEND ann k {words}") is none
}
