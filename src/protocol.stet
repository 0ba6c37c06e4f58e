// Parses a line from a client. README.md lists the commands.
import ./refusal { Refusal }
import ./words { Title }

// The first line of a connection.
pub type Greeting = notary(token: Text)

// What a notary may send before she takes the chair of a reading.
pub type DeskRequest = new(title: Title) | list

pub fn parse_greeting(line: [u8]) -> Greeting {
  match split_verb(line) {
    ("NOTARY", token) => :notary(token)
    else => fail Refusal.unknown
  }
}

pub fn parse_desk_request(line: [u8]) -> DeskRequest {
  match split_verb(line) {
    ("NEW", title) => :new(Title.of(title) else fail Refusal.bad)
    ("LIST", "") => :list
    else => fail Refusal.unknown
  }
}

fn split_verb(line: [u8]) -> (Str, Str) { split_word(line.utf8() else fail Refusal.bad) }

// Returns the first word, and what follows it.
fn split_word(text: Str) -> (Str, Str) {
  (word, rest) = text.trim().cut(' ')
  (word, (rest else "").trim())
}
