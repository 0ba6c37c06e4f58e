// The forms that lines take on a connection.
import server/listener { Connection }
import ./deed { ClauseNumber }
import ./refusal { Refusal }
import ./words { Prose }

pub const max_line_size = words.max_prose_size + 100

pub fn listing(take lines: List<Text>) -> List<Text> {
  lines.insert(0, "OK {lines.size}")
  lines
}

pub fn send_lines(edit connection: Connection, lines: [Text]) {
  for line in lines { connection.send("{line}\n") }
}

pub fn send_refusal(edit connection: Connection, refusal: Refusal) {
  names = if refusal is :waiting(callers) { " {word_list(callers)}" } else { "" }
  connection.send("ERR {refusal.word} {refusal.explanation}{names}\n")
}

pub fn with_reason(line: Str, reason: Prose?) -> Text {
  if reason is some(text) { "{line} {text}" } else { line }
}

// A list is one word, such as "1,2,5", or "-" if it's empty.
pub fn word_list(words: [Text]) -> Text {
  if words.is_empty() { "-" } else { words.join(",") }
}

pub fn number_list(numbers: [ClauseNumber]) -> Text {
  word_list(numbers.sorted().map(number => "{number}"))
}
