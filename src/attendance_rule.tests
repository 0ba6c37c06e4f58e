fn read_back(text: Str) -> Text? { describe(try parse(text)) }

test "a rule has alternatives, each with one or more needs" {
  expect read_back("self") == "1 self"
  expect read_back("director  or 2 deputy") == "1 director or 2 deputy"
  expect parse("director or 2 deputy and secretary")?.map(it => it.size) == [1, 2]
}

test "a rule that nobody is needed for, or that's malformed, is refused" {
  text =
    each("", "0 deputy", "director or", "or director", "a and or b", "a b", "2", "-1 a", "Boss")
  expect parse(text) is none
}

test "one person can't fill two needs of an alternative" {
  expect parse("deputy and deputy") is none
}

test "a rule reads back as it's described" (rule: Rule) { expect parse(describe(rule)) == rule }
