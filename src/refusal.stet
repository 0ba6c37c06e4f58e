// Why a request was refused. The client gets "ERR", the word, the explanation and any names.
pub table Refusal     | explanation: Str | word: Str = name {
  unknown             | "there's no such command here"
  bad                 | "an argument is missing, malformed or too long"
  denied              | "that token or code isn't valid"
  full                | "that would go over one of the relay's limits"
  no_reading          | "you have no reading with that number"
  gone                | "this connection no longer attends the reading"
  exists              | "a party already has that name"
  no_party            | "there's no party with that name"
  no_role             | "the party's rule doesn't mention that role"
  both_sides          | "that person stands, or has stood, for the other side"
  forbidden           | "that command isn't yours to give"
  no_clause           | "there's no clause with that number"
  not_next            | "a new clause has to have the next number"
  started             | "the reading has already started"
  not_started         | "the reading hasn't started"
  one_sided           | "a reading needs a buyer and a seller"
  no_clauses          | "a reading needs a clause"
  dangling            | "a clause would refer to one that doesn't exist"
  unclear             | "write a reference as [1], [1](a) or clause [1], or to another document as clause no. 4"
  paused              | "the reading is paused until the notary and every party are there"
  stale               | "that isn't the clause's current version"
  unheard             | "that version hasn't been read to you on this connection"
  unfinished          | "a party has yet to acknowledge the whole deed"
  objected            | "an objection still stands"
  waiting(List<Text>) | "there may be an objection from"
  no_objection        | "no objection stands with that number"
  absent              | "the objector has to be present to hear the ruling"
  ended               | "the reading has ended"
  not_ended           | "the reading hasn't ended, so use DISMISS"
  no_person           | "nobody with that name has a seat"
  seated              | "the substitute already has a seat for one of those parties"
}
