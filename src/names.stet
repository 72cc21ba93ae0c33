// The words that requests are made of. Each one's form is part of its type, so it's checked once,
// where it's read.

// A person, a household, a child or a pool. Each kind has names of its own.
pub type Name = Text where is_name(it)

// "-" can't be a name, since replies use it for an empty list.
fn is_name(text: Str) -> Bool {
  1 <= text.size <= 32 and text[0] != '-' and text.bytes.all(c => c is 'a'..='z' | '0'..='9' | '-')
}

pub type NoteText = Text where is_note_text(it)

// With a control character, such as CR, a note could pass for a line from someone else.
fn is_note_text(text: Str) -> Bool {
  1 <= text.size <= 1_000
    and not text.char_list().any(c => c.is_unsafe_to_print() and not is_direction_mark(c))
}

// Hebrew and Arabic text often has these. Unlike an override, each acts only as an unseen letter.
fn is_direction_mark(c: Char) -> Bool { c is '\u{200e}' | '\u{200f}' | '\u{61c}' }
