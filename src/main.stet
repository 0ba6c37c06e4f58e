// reading-relay --listen HOST:PORT [--silence 60s]
//
// A relay for remote readings of deeds. README.md describes its protocol. NOTARIES has the
// notaries' names and tokens, and DATA names the folder where the readings are saved.
import cli
import net
import system
import tasks
import server/config
import server/listener
import server/saved_state
import ./attendance
import ./awaited { Awaited }
import ./commands
import ./deed_listing
import ./dropouts { Dropouts }
import ./listings
import ./privacy
import ./reading
import ./relay
import ./replacements { Replacements }
import ./reports
import ./requests
import ./state { database }
import ./talk

// **Only the notary and those she has invited get in.** These are the only ways to the functions
// that decide it, each of which has claims about what it passes on.
claim never uses relay.attend except [talk.handle_connection]
claim never uses relay.serve except [relay.attend]
claim never uses attendance.arrive except [relay.attend]
claim never uses commands.run except [requests.respond]
claim never uses commands.revoke except [requests.respond]
claim never uses requests.respond except [relay.attend]
claim never uses state.State.add_reading except [talk.handle_connection]
claim never uses state.State.add_invitation except [commands.run]
claim never uses state.State.revoke_invitation except [commands.run, commands.revoke]
claim never uses reading.Reading.join except [attendance.arrive]
claim never uses state.State.save except [commands.run, attendance.arrive, attendance.depart]

// Every entry but a record's first has to be part of a true account.
claim never uses state.State.record except [state.State.save, state.State.add_reading]

// Nothing else looks at the text of a clause, or at an entry.
claim never uses state.State.text except [
  reports.answer,
  deed_listing.outline,
  state.State.read_out,
]

claim never uses state.State.entry except [relay.serve, dropouts.time_for_record]
claim never uses state.State.entries_about except [listings.send_objections]
claim never uses state.State.entry_with_text except [deed_listing.outline]
claim never uses deed_listing.outline except [listings.send_deed]

// An entry's time is only used to date a dropout, by a function that returns nothing.
claim never uses dropouts.time_for_record except [dropouts.apply]

// Nothing else counts a record's entries.
claim never uses state.State.record_size except [
  listings.send_record,
  listings.send_objections,
  attendance.arrive,
  state.State.record,
  dropouts.time_for_record,
]

type Silence = Duration where it >= 1s

data Options is cli.Cli {
  listen: net.Address,     // where notaries and callers connect
  silence: Silence = 60s,  // how long a client may send nothing before it counts as a dropout
}

fn run_listener(options: Options, notaries: config.Tokens) {
  has_listened = listener.serve(
    options.listen.host,
    options.listen.port,
    talk.options(options.silence),
    port => Console.line("listening on {options.listen.line_with_port(port)}"),
    connection => talk.handle_connection(edit connection, notaries),
    talk.send_goodbye,
    background: dropouts.save_until_canceled,
  )
  if not has_listened { tasks.quit(1) }
}

fn main() {
  system.private_file_modes()  // so that this machine's other users can't read the deeds
  options = cli.read<Options>("reading-relay")
  notaries = config.tokens_from_env("NOTARIES")
  with saved_state.Store = database.open(),
      Dropouts = dropouts.new(),
      Awaited = awaited.new(),
      Replacements = replacements.new() {
    dropouts.note_restart()
    database.upkeep().run(() => run_listener(options, notaries))
  }
}
