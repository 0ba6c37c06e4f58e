fn deed_of(texts: [Str]) -> Deed {
  var deed = Deed()
  for at, text in texts { deed.add(at + 1, references_in(text)) }
  deed
}

fn Deed.versions(self) -> List<Version> { @clauses.map((_, clause) => clause.version) }

test "a reference is a clause's number in brackets" {
  expect references_in("[1] and [12], [[3]] and [12] again").keys() == [1, 12, 3]
  expect references_in("4] [2019] UKSC 4, [0], [sic], [], [-1], [7").is_empty()
  expect references_in("").is_empty()
}

type Token = open | close | space | letter | number(ClauseNumber) | reference(ClauseNumber)

test "a text refers to just the clauses whose numbers it has in brackets" (tokens: List<Token>) {
  text = tokens.first_items(100)
    .map(token => match token {
      :open => "["
      :close => "]"
      :space => " "
      :letter => "é"
      :number(number) => "{number}"
      :reference(number) => "[{number}]"
    })
    .join("")

  found = references_in(text)
  for number in 1..=max_clauses { expect found.has(number) == text.contains("[{number}]") }
}

test "a text with too many references is refused, and none is dropped to make it fit" {
  text = List.filled_by(100, at => "[{at + 1}]").join(" ")
  expect references_in("{text} [100]").size == 100
  expect references_in("{text} [101]") fails :full
}

test "an amendment reaches along references, and not against them" {
  var deed = deed_of(["Terms.", "See [1].", "See [4].", "See [2].", "Alone."])
  expect deed.amend(2, references_in("See [1] again.")) == [2, 4, 3]
  expect deed.versions() == [1, 2, 2, 2, 1]
}

test "clauses that refer to each other, or to themselves, each get one new version" {
  var deed = deed_of(["[2] [1]", "[1]"])
  _ = deed.amend(1, references_in("[2]"))
  expect deed.versions() == [2, 2]
}

test "an amendment replaces the clause's own references" {
  var deed = deed_of(["One.", "Two.", "See [1]."])
  _ = deed.amend(3, references_in("See [2]."))
  expect deed.amend(1, Set()) == [1]
  expect deed.amend(2, Set()) == [2, 3]
}

test "clauses are added in order, and only one that exists can be amended" {
  var deed = deed_of(["One."])
  expect deed.add(each(1, 3), Set()) fails :not_next
  expect deed.amend(2, Set()) fails :no_clause
}
