// A caller's way to say no to a clause.
import ./deed { ClauseNumber }
import ./words { Name }

// Each reading numbers its objections from 1.
pub type ObjectionNumber = Int

// It goes by a name and a clause's number, so it outlasts any seat, connection or version.
pub data Objection { person: Name, clause: ClauseNumber }
