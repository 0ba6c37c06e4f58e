test "a title is text that's safe to show" {
  expect parse_desk_request("NEW  Vente à Genève ") == :new("Vente à Genève")
  title = each("", " ", "a\rb", "a\u{1b}[2J", "a\u{202e}b", "x".repeat(201))
  expect parse_desk_request("NEW {title}") fails :bad
}

test "no line makes a parser panic" (line: List<u8>) {
  _ = parse_greeting(line) catch _ {}
  _ = parse_desk_request(line) catch _ {}
  _ = parse_request(line) catch _ {}
}

fn refusal_of(line: Str) -> Refusal? {
  {
    if line.starts_with("NEW") { _ = parse_desk_request(line) } else { _ = parse_request(line) }
  } catch refusal {
    return refusal
  }

  none
}

// ## Unclear references

// Follows README.md's words, and tries every stretch of the text.
fn is_unclear(text: Str) -> Bool {
  chars = text.char_list()
  for from in 0..chars.size {
    for to in from + 2..=chars.size {
      if is_mixed_brackets(chars[from..to]) or is_clause_and_digit(chars[from..to]) { return true }
    }
  }

  false
}

fn is_mixed_brackets(stretch: [Char]) -> Bool {
  inside = stretch[1..stretch.size - 1]
  stretch.first() == '['
    and stretch.last() == ']'
    and not inside.any(c => c is '[' | ']')
    and 0 < inside.count(c => c is '0'..='9') < inside.size
}

fn is_clause_and_digit(stretch: [Char]) -> Bool {
  ["clause", "clauses"].any(word => {
    stretch.size >= word.size + 2
      and stretch[..word.size].map(c => c.lower_ascii()) == word.char_list()
      and stretch[word.size..stretch.size - 1].all(c => " \u{a0}\u{2007}\u{202f}".chars.has(c))
      and stretch.last() is some('0'..='9')
  })
}

fn expect_refused_only_if_unclear(text: Str) {
  refusal: Refusal? = if is_unclear(text) { :unclear } else { none }
  for verb in ["CLAUSE 1", "AMEND 1"] { expect refusal_of("{verb} {text}") == refusal }
  for verb in ["ASK", "ANSWER", "OBJECT 1", "OVERRULE 1"] {
    expect refusal_of("{verb} {text}") is none
  }
}

test "of all short texts, just those with an unclear reference are refused" {
  set_time_limit(120s)
  var texts: List<Text> = [""]
  for _ in 0..5 {
    texts = texts.flat_map(text => ["[", "]", "1", " ", "clause", "s"].map(it => "{text}{it}"))
    for text in texts.filter(it => not it.is_blank()) { expect_refused_only_if_unclear(text) }
  }
}

table Piece    | text: Str {
  open         | "["
  close        | "]"
  reference    | "[12]"
  zero         | "0"
  nine         | "9"
  huge_number  | "99999999999999999999"
  arabic_digit | "\u{663}"
  clause       | "clause"
  clauses      | "cLAUSES"
  subclause    | "Subclause "
  letter       | "s"
  accented     | "é"
  dot          | "."
  joiner       | "\u{200d}"
  space        | " "
  no_break     | "\u{a0}"
  figure_space | "\u{2007}"
  narrow_space | "\u{202f}"
  em_space     | "\u{2003}"
}

type Pieces = List<Piece> where it.size <= 16

test "a clause or an amendment is refused just if it has an unclear reference" (pieces: Pieces) {
  expect_refused_only_if_unclear("{pieces.map(it => it.text).join("")}.")
}

test "only plain and no-break spaces join the word clause to a number" {
  expect_refused_only_if_unclear("Clause{each(Piece.all).text}{each(Piece.all).text}0")
}

// ## Hidden characters

// The ranges that README.md lists.
const hidden_ranges: List<(Int, Int)> = [
  (0x200b, 0x200b),
  (0x2060, 0x2064),
  (0xfeff, 0xfeff),
  (0xe0000, 0xe007f),
]

fn refusal_for(c: Char) -> Refusal? {
  is_hidden = hidden_ranges.any(((first, last)) => first <= Int(c) <= last)
  if is_hidden or c.is_unsafe_to_print() { :bad } else { none }
}

test "of all characters, just the hidden and the unsafe ones are refused" {
  set_time_limit(120s)
  for point in 0..=0x10ffff {
    c = Char.of(u32(point)) else continue
    expect refusal_of("CLAUSE 1 a{c}b") == refusal_for(c)
  }
}

test "a hidden character is refused anywhere in any kind of text, and its neighbors aren't" {
  verb = each("NEW", "CLAUSE 1", "AMEND 1", "ASK", "ANSWER", "OBJECT 1", "OVERRULE 1")
  (before, after) = each(("", "é"), ("é", "é"), ("é", ""))
  for (first, last) in hidden_ranges {
    for point in first - 2..=last + 2 {
      c = Char.of(u32(point)) else panic("it's no surrogate")
      expect refusal_of("{verb} {before}{c}{after}") == refusal_for(c)
    }
  }
}
