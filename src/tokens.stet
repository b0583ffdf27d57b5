// Reads the tokens from the settings, and refuses any that's easy to guess or could never log in.
// The library's table only keeps hashes, so each setting's text is checked before it's loaded. The
// library then refuses the rest, such as a setting that's missing or has a control character.
import json
import settings
import server/config

pub fn for_wholesalers() -> config.Tokens {
  if settings.secret("WHOLESALERS") is some(setting) {
    listed = parse_list(setting.expose()) else fail config.invalid(
      "WHOLESALERS",
      "it has to be name:token pairs, or a JSON object of them",
    )

    for token in listed { check("WHOLESALERS", token) }
  }

  config.tokens_from_env("WHOLESALERS")
}

pub fn for_office() -> config.Tokens {
  if settings.secret("OFFICE_TOKEN") is some(setting) { check("OFFICE_TOKEN", setting.expose()) }
  config.token_from_env("OFFICE_TOKEN", "office")
}

// The library reads either `name:token` pairs, or a JSON object from each token to its name.
fn parse_list(list: Str) -> List<Text>? {
  if list.trim_start().starts_with("\{") {
    return (json.decode_strict<Map<Text, Text>>(list) catch _ { return none }).keys()
  }

  var tokens = List<Text>()
  for pair in list.split(',') { tokens.push(try pair.cut(':').1) }
  tokens
}

// A token is one word of a login's line, which has room for the longest.
fn check(setting: Literal, token: Str) {
  if not (16 <= token.size <= 1_024) or token.has(' ') {
    fail config.invalid(setting, "every token has to be 16 to 1,024 bytes, with no space")
  }
}
