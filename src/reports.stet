// The replies to requests that change nothing.
import ./deed { ClauseNumber }
import ./state { ReadingId, State }
import ./wire

pub fn readings(state: State, notary: Str) -> List<Text> {
  state.readings_of(notary).map(row => "{row.key().1} {row.value().stage.name} {row.value().title}")
}

// A clause as it stands, with the references that were found in it.
pub fn clause(state: State, id: ReadingId, number: ClauseNumber) -> Text {
  text = state.text(id, number)
  found = state.reading(id).deed.clauses[number]
  "{number} version {found.version} refers {wire.number_list(found.refers_to.keys())} {text}"
}
