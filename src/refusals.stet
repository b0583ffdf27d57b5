// Why a command from the office is refused. It changes nothing, and the connection stays open.
pub table Refusal    | word: Str {
  unknown_wholesaler | "unknown-wholesaler"
  key_reused         | "key-reused"
  no_such_order      | "no-such-order"
  out_of_numbers     | "out-of-numbers"
  not_fetched        | "not-fetched"
}
