// Control characters, separators of lines and paragraphs, embeddings and overrides, isolates, and
// the code points that stand for bytes that aren't UTF-8.
fn is_refused(code: u32) -> Bool {
  code is 0..=0x1f | 0x7f..=0x9f | 0x2028..=0x202e | 0x2066..=0x2069 | 0x10fe80..=0x10feff
}

// Returns the note that a POST of this text would leave, or its refusal.
fn posted(text: Str) -> Text {
  request = parse("POST mia 2027-03-04 {text}") catch reason { return "ERR {reason.name}" }
  :command(:post(_, _, note)) = request else panic("not a POST")
  note
}

test "a note may have any character but those that could break or disguise its line" {
  for code in u32(0)..0x110000 {
    char = Char.of(code) else continue
    text = "a{char}b"
    expect posted(text) == if is_refused(code) { "ERR text" } else { text }
  }
}

// One of each command in README.md.
const requests: [Str] = [
  "POST mia 2027-03-04 Cello",
  "RIDE mia 2027-03-04",
  "CAR oak 2027-03-04",
  "NOTES oak 2027-03-04",
  "LISTEN 0",
  "ABSENT mia 2027-03-04",
  "PRESENT mia 2027-03-04",
  "AWAY 2027-03-04",
  "BACK 2027-03-04",
  "SWAP oak 2027-03-04 pat",
  "ACCEPT 1",
  "DECLINE 1",
  "ASK oak 2027-03-04",
  "UNASK oak 2027-03-04",
  "VOLUNTEER oak 2027-03-04",
  "RIDES 2027-03-04",
  "UNCOVERED 2027-03-04",
  "HOUSEHOLD lee ann",
  "TURN oak 2027-03-04 ann",
  "CHILD mia oak lee",
  "LEAVE mia",
  "HOLIDAY 2027-03-04",
  "SCHOOLDAY 2027-03-04",
]

fn refusal(line: [u8]) -> Str? {
  _ = parse(line) catch reason { return reason.name }
  none
}

// Only an unknown command closes the connection.
test "a line is an unknown command just if its first word is, whatever bytes follow" (
  rest: List<u8>,
) {
  for request in requests {
    for start in ["{request.cut(' ').0} ", " \t{request}"] {
      line = concat([start, rest])
      expect (line, refusal(line) == "encoding") == (line, line.utf8() is none)
      expect refusal(line) != "unknown"
    }
  }

  for start in ["GET ", "LOGIN ", "post ", "POSTS "] {
    expect refusal(concat([start, rest])) == "unknown"
  }

  expect refusal(concat(["POST", [0xe9], rest])) == "unknown"
}
