// Which tokens the server starts with.
import json
import server/scenarios { connect_to, main_host, start, start_command }
import ./main
import ./scenes { addresses, office_port, send, token }

with scenarios

// The scene has to start the server itself.
fn with_settings(wholesalers: Str, office_token: Str, scene: fn()) {
  settings = ["WHOLESALERS={wholesalers}", "OFFICE_TOKEN={office_token}", "DATA=data"]
  scenarios.run(main.main, autostart: false, settings: settings, scene)
}

// All of standard error is compared, so it can't show any of the setting's value.
fn expect_refusal(setting: Str) {
  server = start_command(addresses)
  expect server.wait_for_exit(5s) == 2
  expect server.stdout() == ""
  expect server.stderr()
    == "error: {setting}: every token has to be 16 to 1,024 bytes, with no space\n"
  expect main_host().edit_disk(disk => disk.files.is_empty())
}

fn expect_logins(anns_token: Str, office_token: Str) {
  start(addresses.words().map(word => "{word}"))
  expect send("ann", ["LOGIN {anns_token} 1 1"]) == ["WELCOME 1 1"]
  connect_to("office", office_port)
  expect send("office", ["LOGIN {office_token}"]) == ["WELCOME"]
}

test "the server doesn't start with a token that's too short, too long or has a space" {
  bad = each("x".repeat(15), "x".repeat(1_025), "ann 0123456789abcdef")
  if each(true, false) {
    with_settings("ann:{bad}", token("office"), () => expect_refusal("WHOLESALERS"))
  } else {
    with_settings("ann:{token("ann")}", bad, () => expect_refusal("OFFICE_TOKEN"))
  }
}

test "the shortest and the longest tokens can log in" {
  size = each(16, 1_024)
  (anns, offices) = ("a".repeat(size), "o".repeat(size))
  with_settings("ann:{anns}", offices, () => expect_logins(anns, offices))
}

type Place = office | first_pair | last_pair | second_of_anns | json_object
type OddPart = nothing | space | colon | backslash | brace | two_bytes
type Edge = start | middle | end

// A token of this many bytes. Its odd part could mislead whatever splits or measures a setting.
fn token_with(size: Int, odd_part: OddPart, edge: Edge) -> Text {
  odd = match odd_part {
    :nothing => ""
    :space => " "
    :colon => ":"
    :backslash => `\`
    :brace => "\{"
    :two_bytes => "é"
  }

  rest = "x".repeat(size - odd.size)
  at = match edge {
    :start => 0
    :middle => rest.size / 2
    :end => rest.size
  }

  "{rest[..at]}{odd}{rest[at..]}"
}

type SizeChoice = Int where 0 <= it <= 7
const sizes = [4, 15, 16, 17, 1_024, 1_025, 3_000, 20_000]

test "wherever a token is given, the server starts just if it's within the rule, and it logs in" (
  choice: SizeChoice,
  odd_part: OddPart,
  edge: Edge,
  place: Place,
) {
  drawn = token_with(sizes[choice], odd_part, edge)
  wholesalers = match place {
    :office => "ann:{token("ann")}"
    :first_pair => "ann:{drawn},bo:{token("bo")}"
    :last_pair => "bo:{token("bo")},ann:{drawn}"
    :second_of_anns => "ann:{token("ann")},ann:{drawn},bo:{token("bo")}"
    :json_object => " {json.object().put(token("bo"), "bo").put(drawn, "ann").finish()}"
  }

  (setting, anns, offices) = if place is :office {
    ("OFFICE_TOKEN", token("ann"), drawn)
  } else {
    ("WHOLESALERS", drawn, token("office"))
  }

  with_settings(wholesalers, offices, () => {
    if 16 <= sizes[choice] <= 1_024 and odd_part is not :space {
      expect_logins(anns, offices)
    } else {
      expect_refusal(setting)
    }
  })
}

test "a list that can't be read, or a token that would break its line, stops the server" {
  good = token("ann")
  wholesalers =
    each(good, "ann:{good},", "\{\"{good}\"", "ann:{good}\r", "\{\"a\\n{good}\":\"ann\"}")
  with_settings(wholesalers, token("office"), () => {
    server = start_command(addresses)
    expect server.wait_for_exit(5s) == 2
    expect server.stderr().starts_with("error: WHOLESALERS: ")
    expect not server.stderr().contains(good)
  })
}
