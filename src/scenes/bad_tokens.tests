// Starts with a token that couldn't sign in.
import json
import server/scenarios { checkpoint, close, program_is_running, send_sigterm, start, stored_rows }
import ./steps { restart_without, send, token_of, with_oak, with_server }

with scenarios

// Starts the server with this TOKENS, and returns its log if it exits as for a bad setting.
fn refusal_of(setting: Str) -> Text? {
  if program_is_running() { send_sigterm() }
  since = checkpoint()
  start(["TOKENS={setting}"])
  if since.exit_codes().is_empty() { return none }
  expect since.exit_codes() == [2]
  since.log_lines().join("\n")
}

fn with_grans_token(token: Str) -> Text { "olga:{token_of("olga")},gran:{token}" }

// Every printable ASCII character, some others, and sizes around the limits of a token and a line.
fn odd_tokens() -> List<Text> {
  printable = List.filled_by(95, i => "{Char(u8(32 + i))}")
  others: List<Text> = ["\t", "\r", "\n", "\u{c}", "\u{1}", "é", "\u{a0}", "\u{2028}"]
  (printable + others).map(middle => "purple{middle}0123456789")
    + [
      " purple-0123456789",
      "purple-0123456789 ",
      "purple: 0123456789",
      "purple{"é".repeat(1_000)}",
    ]
    + [2_000, 2_001, 2_042, 2_043, 3_000, 20_000].map(size => "purple".pad_end(size, 'x'))
}

test "a start with a token that has a space or is over 2,000 bytes names its owner, and saves nothing" {
  with_oak(() => {
    expect send("ann", "POST mia 2027-03-04 Cello") == "OK 1 driver=gran"
    rows = stored_rows()
    for token in ["purple cello garden gate", "purple".pad_end(2_001, 'x')] {
      log = refusal_of(with_grans_token(token)) else panic("it started")
      expect log.contains("gran") and not log.contains("purple")
    }

    restart_without([])
    expect stored_rows() == rows

    longest = "purple".pad_end(2_000, 'x')
    expect refusal_of(with_grans_token(longest)) is none
    close("gran")
    expect send("gran", "LOGIN {longest}") == "OK gran"
    expect send("gran", "LISTEN 0") == "OK\nMAIL 1 oak 2027-03-04 NOTE 1 mia ann Cello"
  })
}

test "whatever her token is, a driver can sign in with it or the broker doesn't start" {
  is_json = each(false, true)
  with_server(() => {
    for token in odd_tokens() {
      setting = if is_json {
        "\{\"{token_of("olga")}\":\"olga\",{json.quote(token).replace("}", `\u007d`)}:\"gran\"}"
      } else {
        with_grans_token(token)
      }

      is_ruled_out = token.contains(" ") or token.size > 2_000
      if refusal_of(setting) is some(log) {
        expect not log.contains("purple")
        if is_ruled_out {
          expect log.contains("gran")
        } else {
          // TOKENS itself can't hold these.
          expect token.char_list()
            .any(c => c.is_unsafe_to_print() or (c is ',' | '"' and not is_json))
        }
      } else {
        expect (token, send("gran", "LOGIN {token}")) == (token, "OK gran")
        close("gran")
        expect not is_ruled_out
      }
    }
  })
}
