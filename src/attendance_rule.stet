// Who is enough to act for a party, such as one director or two deputies together.
import ./words { Name }

const max_alternatives = 8
const max_needs = 8

pub type Headcount = Int where 1 <= it <= 100

pub data Need { role: Name, headcount: Headcount }

// An alternative takes all of its needs. Each names a different role, so nobody counts twice.
pub type Alternative = List<Need> where 1 <= it.size <= max_needs and roles_differ(it)

// Any one of the alternatives is enough.
pub type Rule = List<Alternative> where 1 <= it.size <= max_alternatives

fn roles_differ(needs: [Need]) -> Bool {
  needs.all(need => needs.count(other => other.role == need.role) == 1)
}

// Reads a rule such as "director or 2 deputy and secretary", where `and` binds tighter than `or`.
pub fn parse(text: Str) -> Rule? {
  var alternatives = List<Alternative>()
  for words in text.words().list().split_where(word => word == "or") {
    var needs = List<Need>()
    for need in words.split_where(word => word == "and") { needs.push(try parse_need(need)) }
    alternatives.push(try Alternative.of(needs))
  }

  Rule.of(alternatives)
}

fn parse_need(words: [Str]) -> Need? {
  match words {
    [role] => Need { role: try Name.of(role), headcount: 1 }
    [number, role] => Need {
      role: try Name.of(role),
      headcount: try Headcount.of(try number.parse_digits(10)),
    }
    else => none
  }
}

pub fn describe(rule: Rule) -> Text {
  rule
    .map(alternative => alternative.map(need => "{need.headcount} {need.role}").join(" and "))
    .join(" or ")
}

pub fn mentions(rule: Rule, role: Str) -> Bool {
  rule.any(alternative => alternative.any(need => need.role == role))
}
