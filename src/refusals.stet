// Why a command from the office is refused. It changes nothing, and the connection stays open.
import ./messages { Number }

pub type Refusal =
  | unknown_wholesaler
  | key_reused
  | no_such_order
  | already_answered(answer: Number)
  | out_of_numbers
  | not_fetched

pub fn Refusal.line(self) -> Text {
  match self {
    :unknown_wholesaler => "REFUSED unknown-wholesaler\n"
    :key_reused => "REFUSED key-reused\n"
    :no_such_order => "REFUSED no-such-order\n"
    :already_answered(answer) => "REFUSED already-answered {answer}\n"
    :out_of_numbers => "REFUSED out-of-numbers\n"
    :not_fetched => "REFUSED not-fetched\n"
  }
}
