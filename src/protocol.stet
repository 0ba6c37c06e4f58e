// Parses a line from a client. README.md lists the commands.
import ./attendance_rule { Rule }
import ./deed { ClauseNumber, ClauseText, Version }
import ./objection { ObjectionNumber }
import ./party { Side }
import ./refusal { Refusal }
import ./words { Name, NewProse, NewTitle }

// The first line of a connection.
pub type Greeting = notary(token: Text) | join(code: Text)

// What a notary may send before she takes the chair of a reading.
pub type DeskRequest = ping | new(title: NewTitle) | list | chair(number: Int)

// What may be sent during a reading, or after its end.
pub type Request =
  | ping
  | record
  | objections
  | deed
  | query(Query)
  | command(Command)
  | revoke(person: Name)

// A query asks how the reading stands.
pub type Query = status | plan | show(ClauseNumber)

// A command changes the reading.
pub type Command = notary(NotaryCommand) | caller(CallerCommand)

pub type CallerCommand =
  | acknowledge(ClauseNumber, Version)
  | ask(NewProse)
  | object(clause: ClauseNumber, reason: NewProse?)

pub type NotaryCommand =
  | party(name: Name, side: Side, rule: Rule)
  | invite(person: Name, party: Name, role: Name)
  | dismiss(person: Name)
  | substitute(leaver: Name, newcomer: Name)
  | clause(ClauseNumber, ClauseText)
  | amend(ClauseNumber, ClauseText)
  | start
  | read_out(ClauseNumber)
  | answer(NewProse)
  | overrule(number: ObjectionNumber, ruling: NewProse)
  | close
  | cancel

pub fn parse_greeting(line: [u8]) -> Greeting {
  match split_verb(line) {
    ("NOTARY", token) => :notary(token)
    ("JOIN", code) => :join(code)
    else => fail Refusal.unknown
  }
}

pub fn parse_desk_request(line: [u8]) -> DeskRequest {
  match split_verb(line) {
    ("PING", "") => :ping
    ("NEW", title) => :new(NewTitle.of(title) else fail Refusal.bad)
    ("LIST", "") => :list
    ("CHAIR", number) => :chair(parse_number(number))
    else => fail Refusal.unknown
  }
}

pub fn parse_request(line: [u8]) -> Request {
  match split_verb(line) {
    ("PING", "") => :ping
    ("STATUS", "") => :query(:status)
    ("PLAN", "") => :query(:plan)
    ("RECORD", "") => :record
    ("OBJECTIONS", "") => :objections
    ("DEED", "") => :deed
    ("SHOW", number) => :query(:show(parse_clause_number(number)))
    ("ACK", arguments) => {
      (number, version) = split_word(arguments)
      :command(:caller(:acknowledge(parse_clause_number(number), parse_number(version))))
    }
    ("ASK", question) => :command(:caller(:ask(parse_prose(question))))
    ("OBJECT", arguments) => {
      (number, rest) = split_word(arguments)
      reason: NewProse? = if rest.is_empty() { none } else { parse_prose(rest) }
      :command(:caller(:object(parse_clause_number(number), reason)))
    }
    ("REVOKE", person) => :revoke(parse_name(person))
    (verb, arguments) => :command(:notary(parse_notary_command(verb, arguments)))
  }
}

// Whether the line's verb is `OBJECT`, whatever follows that.
pub fn is_objection(line: [u8]) -> Bool { line.trim().cut(' ').0 == "OBJECT" }

fn parse_notary_command(verb: Str, arguments: Str) -> NotaryCommand {
  match (verb, arguments) {
    ("PARTY", _) => parse_party(arguments)
    ("INVITE", _) => {
      [person, party, role] = parse_names(arguments) else fail Refusal.bad
      :invite(person, party, role)
    }
    ("DISMISS", person) => :dismiss(parse_name(person))
    ("SUBSTITUTE", _) => {
      [leaver, newcomer] = parse_names(arguments) else fail Refusal.bad
      :substitute(leaver, newcomer)
    }
    ("CLAUSE", _) => {
      (number, text) = split_word(arguments)
      :clause(parse_clause_number(number), parse_clause_text(text))
    }
    ("AMEND", _) => {
      (number, text) = split_word(arguments)
      :amend(parse_clause_number(number), parse_clause_text(text))
    }
    ("START", "") => :start
    ("READ", number) => :read_out(parse_clause_number(number))
    ("ANSWER", answer) => :answer(parse_prose(answer))
    ("OVERRULE", _) => {
      (number, ruling) = split_word(arguments)
      :overrule(parse_number(number), parse_prose(ruling))
    }
    ("CLOSE", "") => :close
    ("CANCEL", "") => :cancel
    else => fail Refusal.unknown
  }
}

fn parse_party(arguments: Str) -> NotaryCommand {
  (name, rest) = split_word(arguments)
  (side, rule) = split_word(rest)
  :party(
    parse_name(name),
    Side.from_name(side) else fail Refusal.bad,
    attendance_rule.parse(rule) else fail Refusal.bad,
  )
}

fn split_verb(line: [u8]) -> (Str, Str) { split_word(line.utf8() else fail Refusal.bad) }

// Returns the first word, and what follows it.
fn split_word(text: Str) -> (Str, Str) {
  (word, rest) = text.trim().cut(' ')
  (word, (rest else "").trim())
}

fn parse_number(text: Str) -> Int { text.parse_digits(10) else fail Refusal.bad }

fn parse_name(text: Str) -> Name { Name.of(text) else fail Refusal.bad }

fn parse_names(text: Str) -> List<Name> { text.words().list().map(word => parse_name(word)) }

fn parse_clause_number(text: Str) -> ClauseNumber {
  ClauseNumber.of(parse_number(text)) else fail Refusal.bad
}

fn parse_prose(text: Str) -> NewProse { NewProse.of(text) else fail Refusal.bad }

fn parse_clause_text(text: Str) -> ClauseText {
  ClauseText.of(parse_prose(text)) else fail Refusal.unclear
}
