// A deed's clauses: which version each is at, and which others it refers to. Their texts are large
// and seldom change, so they're saved apart.
import server/store
import ./refusal { Refusal }
import ./words { NewProse }

pub const max_clauses = 500
const max_references = 100

pub type ClauseNumber = Int where 1 <= it <= max_clauses

// A clause gets a new version when it's amended, and also when one that it depends on is. So an
// acknowledgment that was on its way during an amendment can't count for the new meaning.
pub type Version = Int

pub type References = Set<ClauseNumber> where it.size <= max_references

pub data Clause { version: Version, refers_to: References }

pub type Deed { pub readonly clauses: Map<ClauseNumber, Clause> = Map() }

pub Deed is store.Row

pub fn Deed.new() -> Deed { Deed {} }

// A reference is a clause's number in square brackets, as in "subject to [3]". A number that no
// clause could have, as in "[2019] UKSC 4", is just text.
pub fn references_in(text: Str) -> References {
  claim if succeeds { are_references_in(text, result) }

  var found = Set<ClauseNumber>()
  pieces = text.split('[').list()[1..]
  for done, piece in pieces {
    invariant every number: ClauseNumber {
      found.has(number) == any at in 0..done { begins_with_reference(pieces[at], number) }
    }

    (inside, rest) = piece.cut(']')
    if rest is not none
        and inside.parse_digits(10) is some(digits)
        and ClauseNumber.of(digits) is some(number) {
      found.add(number)
    }
  }

  References.of(found) else fail Refusal.full
}

// The text of a new clause or an amendment. It has nothing that `references_in` would pass over
// though it looks like a reference. A saved text may, so it's only Prose.
pub type ClauseText = NewProse where not has_unclear_brackets(it) and not has_bare_clause_number(it)

// As in "[1(a)]" or "[1, 2]".
fn has_unclear_brackets(text: Str) -> Bool {
  text.split('[').list()[1..].any(piece => {
    piece.bytes.cut(']') is (inside, some(_))
      and inside.any(c => c.is_digit())
      and inside.any(c => not c.is_digit())
  })
}

// As in "clause 1" or "Subclauses 2 and 3".
fn has_bare_clause_number(text: Str) -> Bool {
  text.lower_ascii().split_text("clause")[1..].any(piece => {
    rest = piece.trim_prefix("s").char_list()
    rest.find_where(c => not is_word_space(c)) is some(at) and at > 0 and rest[at].is_digit()
  })
}

// A plain space, or one of Unicode's three no-break spaces.
fn is_word_space(c: Char) -> Bool { c is ' ' | '\u{a0}' | '\u{2007}' | '\u{202f}' }

pub fn Deed.version_of(self, number: ClauseNumber) -> Version? { @clauses.get(number)?.version }

pub fn Deed.has_dangling_reference(self) -> Bool {
  @clauses.any((_, clause) => clause.refers_to.any(target => not @clauses.has(target)))
}

// The caller gives the number, so that a repeated request doesn't add the clause twice.
pub fn Deed.add(edit self, number: ClauseNumber, refers_to: References) {
  claim succeeds == (not (old @clauses).has(number) and number == (old @clauses).size + 1)
  claim if succeeds {
    has_added(old self, self, number, refers_to)
  } else {
    identical(self, old self)
  }

  if @clauses.has(number) or number != @clauses.size + 1 { fail Refusal.not_next }
  @clauses[number] = Clause { version: 1, refers_to }
}

// Returns the clauses that have a new version.
pub fn Deed.amend(edit self, number: ClauseNumber, refers_to: References) -> List<ClauseNumber> {
  claim succeeds == (old @clauses).has(number)
  claim if succeeds { are_dependents(old self, number, result) }
  claim if succeeds {
    every each, clause in old @clauses {
      @version_of(each) == clause.version + if result.has(each) { 1 } else { 0 }
    }
  }

  claim if succeeds {
    has_changed_references(old self, self, number, refers_to)
  } else {
    identical(self, old self)
  }

  if not @clauses.has(number) { fail Refusal.no_clause }
  affected = @dependents(number)
  @clauses[number].refers_to = refers_to
  for each, edit clause in @clauses {
    if affected.has(each) { clause.version += 1 }
  }

  affected
}

// Returns a clause and all that refer to it, directly or through others.
fn Deed.dependents(self, number: ClauseNumber) -> List<ClauseNumber> {
  claim are_dependents(self, number, result)

  var found: List<ClauseNumber> = [number], done: Size = 0
  while done < found.size {
    target = found[done]
    for each, clause in @clauses {
      if clause.refers_to.has(target) { found.push_unique(each) }
    }

    done += 1
  }

  found
}

// The deed has one more clause, with the given references, and the others are as they were.
pub spec fn has_added(
  before: Deed,
  after: Deed,
  number: ClauseNumber,
  refers_to: References,
) -> Bool {
  not before.clauses.has(number)
    and after.clauses.get(number) is some(clause)
    and identical(clause.refers_to, refers_to)
    and every other: ClauseNumber {
      other == number or identical(after.clauses.get(other), before.clauses.get(other))
    }
}

// The deed has the same clauses. One now has the given references, and the others keep theirs.
pub spec fn has_changed_references(
  before: Deed,
  after: Deed,
  number: ClauseNumber,
  refers_to: References,
) -> Bool {
  before.clauses.has(number)
    and after.clauses.get(number) is some(clause)
    and identical(clause.refers_to, refers_to)
    and every other: ClauseNumber {
      other == number
        or identical(after.clauses.get(other)?.refers_to, before.clauses.get(other)?.refers_to)
    }
}

pub spec fn refers(deed: Deed, from: ClauseNumber, to: ClauseNumber) -> Bool {
  deed.clauses.get(from) is some(clause) and clause.refers_to.has(to)
}

// The list begins with `number`, leaves out no clause that refers to one in it, and has no clause
// without a chain of references back to `number`.
pub spec fn are_dependents(deed: Deed, number: ClauseNumber, list: [ClauseNumber]) -> Bool {
  list.first() == number
    and (every from, _ in deed.clauses {
      every to in list {
        if refers(deed, from, to) { list.has(from) }
      }
    })
    and (every i in 1..list.size {
      any j in 0..i { refers(deed, list[i], list[j]) }
    })
}

// The set has just the numbers that stand between a `[` and the next `]` in the text.
pub spec fn are_references_in(text: [u8], references: References) -> Bool {
  opaque
  every number: ClauseNumber {
    references.has(number)
      == any piece in text.parts('[')[1..] { begins_with_reference(piece, number) }
  }
}

spec fn begins_with_reference(piece: [u8], number: ClauseNumber) -> Bool {
  piece.cut(']') is (inside, some(_)) and inside.parse_digits(10) == number
}
