test "a title is text that's safe to show" {
  expect parse_desk_request("NEW  Vente à Genève ") == :new("Vente à Genève")
  title = each("", " ", "a\rb", "a\u{1b}[2J", "a\u{202e}b", "x".repeat(201))
  expect parse_desk_request("NEW {title}") fails :bad
}

test "no line makes a parser panic" (line: List<u8>) {
  _ = parse_greeting(line) catch _ {}
  _ = parse_desk_request(line) catch _ {}
  _ = parse_request(line) catch _ {}
}
