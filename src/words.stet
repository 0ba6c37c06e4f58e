// The names and texts that clients send. Their rules are part of their types, so they're checked
// once, where they're read from a request or from the disk.

pub const max_prose_size = 16_000
const max_title_size = 200
const max_name_size = 32

// The name of a party, a role or a person. It has one spelling, so "Ann" can't pass for someone
// other than "ann".
pub type Name = Text where is_name(it)

// These would make a rule or the record ambiguous.
const reserved_words: List<Text> = ["and", "or", "notary"]

fn is_name(text: Str) -> Bool {
  text.get(0) is some('a'..='z')
    and text.size <= max_name_size
    and text.bytes.all(c => c is 'a'..='z' | '0'..='9' | '-')
    and not reserved_words.has(text)
}

// Prose is a clause, a question, an answer, a reason or a ruling. It's relayed to other people's
// screens, so it has no character that could start a line of its own or reorder the words.
pub type Prose = Text where is_prose(it)
pub type Title = Text where is_prose(it) and it.size <= max_title_size

fn is_prose(text: Str) -> Bool {
  text.size <= max_prose_size
    and not text.is_blank()
    and not text.chars.any(c => c.is_unsafe_to_print())
}

// A new text also has none of the characters that can hide words. A saved one may, so the saved
// types can't have this rule.
pub type NewProse = Prose where hides_nothing(it)
pub type NewTitle = Title where hides_nothing(it)

fn hides_nothing(text: Str) -> Bool { not text.chars.any(c => is_hidden(c)) }

// This leaves out the joiners U+200C and U+200D, which some scripts need.
fn is_hidden(c: Char) -> Bool {
  c is '\u{200b}' | '\u{2060}'..='\u{2064}' | '\u{feff}' | '\u{e0000}'..='\u{e007f}'
}
