// What a request entitles the relay to put on record. `commands.run` is proved to save nothing
// else.
import ./protocol { CallerCommand, Command, NotaryCommand }
import ./reading { Attendee }
import ./record { Event }
import ./words { Name }

pub spec fn covers(sender: Attendee, command: Command, event: Event) -> Bool {
  match command {
    :notary(order) => sender is :notary and notary_asked_for(order, event)
    :caller(request) => sender is :person(person) and caller_asked_for(person, request, event)
  }
}

// A caller speaks only for themselves. account.stet says whose objection an `ACK` may end.
spec fn caller_asked_for(caller: Name, command: CallerCommand, event: Event) -> Bool {
  match command {
    :acknowledge(number, version) =>
      event == :acknowledged(caller, number, version) or event is :withdrawn(_)
    :ask(question) => event == :asked(caller, question)
    :object(clause, reason) => event is :objected(_, who, which, _, why)
      and who == caller
      and which == clause
      and why == reason
  }
}

// No event here can carry a code, and only `READ` puts a clause's text in one.
spec fn notary_asked_for(command: NotaryCommand, event: Event) -> Bool {
  match command {
    :party(name, side, rule) => event == :party(name, side, rule)
    :invite(person, party, role) => event == :appointed(person, party, role)
    :dismiss(person) => is_dismissal(event, person)
    :substitute(leaver, newcomer) =>
      is_dismissal(event, leaver) or (event is :appointed(person, _, _) and person == newcomer)
    :clause(number, _) => event == :drafted(number)
    :amend(number, _) => event is :amended(clause, _) and clause == number
    :start => event is :started
    :read_out(number) => event is :read_out(clause, _, _, _) and clause == number
    :answer(answer) => event == :answered(answer)
    :overrule(number, ruling) => event == :overruled(number, ruling)
    :close => event is :attested(_, _) | :closed
    :cancel => event is :canceled
  }
}

pub spec fn is_dismissal(event: Event, person: Name) -> Bool {
  event == :dismissed(person) or event == :left(:person(person), :dismissed)
}

pub spec fn invites(command: Command, person: Name) -> Bool {
  command is :notary(:invite(invited, _, _) | :substitute(_, invited)) and invited == person
}
