// Control characters, separators of lines and paragraphs, embeddings and overrides, isolates, and
// the code points that stand for bytes that aren't UTF-8.
fn is_refused(code: u32) -> Bool {
  code is 0..=0x1f | 0x7f..=0x9f | 0x2028..=0x202e | 0x2066..=0x2069 | 0x10fe80..=0x10feff
}

// Returns the note that a POST of this text would leave, or its refusal.
fn posted(text: Str) -> Text {
  request = parse("POST mia 2027-03-04 {text}") catch reason { return "ERR {reason.name}" }
  :command(:post(_, _, note)) = request else panic("not a POST")
  note
}

test "a note may have any character but those that could break or disguise its line" {
  for code in u32(0)..0x110000 {
    char = Char.of(code) else continue
    text = "a{char}b"
    expect posted(text) == if is_refused(code) { "ERR text" } else { text }
  }
}
