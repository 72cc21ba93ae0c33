// Reads TOKENS, and refuses a token that LOGIN couldn't carry.
import json
import settings
import server/config

// With "LOGIN " before it, this fits on a line.
const max_token_size = 2_000

pub fn read() -> config.Tokens {
  // This comes first, since `config` refuses some of the same tokens without saying whose they are.
  if settings.secret("TOKENS") is some(setting) { check(setting.expose()) }
  config.tokens_from_env("TOKENS")
}

fn check(setting: Str) {
  for (name, token) in entries(setting) {
    if token.contains(" ") or token.size > max_token_size {
      fail config.exit_error(2, "the token of {name} in TOKENS has a space or is over 2,000 bytes")
    }
  }
}

// Returns each name and its token, since `config` keeps only their hashes. The setting is
// name:token pairs, or a JSON object from tokens to names. What's malformed is left for `config` to
// refuse.
fn entries(setting: Str) -> List<(Text, Text)> {
  if setting.trim_start().starts_with("\{") {
    names = json.try_decode<Map<Text, Text>>(setting) else return []
    return names.map((token, name) => (name, token))
  }

  setting.split(',').filter_map(pair => {
    (name, token) = pair.cut(':')
    (name, try token)
  })
}
