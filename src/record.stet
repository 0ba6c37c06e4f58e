// The attendance record's entries. The record is also the relay: each connection is sent the
// entries that are added while it attends, so what people were told is what's on record.
import ./attendance_rule { Rule }
import ./deed { ClauseNumber, Version }
import ./objection { ObjectionNumber }
import ./party { Side }
import ./reading { Attendee }
import ./wire
import ./words { Name, Prose, Title }

pub type LeaveReason =
  | disconnected  // The connection ended, or was silent for too long.
  | replaced      // The same attendee joined on another connection.
  | dismissed     // The notary ended this person's mandates.
  | restart       // The relay stopped, at some time between the previous entry and this one.

pub type Event =
  | created(notary: Text, title: Title)
  | party(name: Name, side: Side, rule: Rule)
  | appointed(person: Name, party: Name, role: Name)
  | dismissed(person: Name)
  | drafted(clause: ClauseNumber)
  | amended(clause: ClauseNumber, voided: List<ClauseNumber>)
  | joined(Attendee)
  | left(Attendee, LeaveReason)
  | started
  | paused(missing: List<Text>)
  | resumed
  | read_out(clause: ClauseNumber, version: Version, listeners: List<Text>, text: Prose)
  | acknowledged(person: Name, clause: ClauseNumber, version: Version)
  | asked(person: Name, question: Prose)
  | answered(Prose)
  | objected(
    number: ObjectionNumber,
    person: Name,
    clause: ClauseNumber,
    version: Version,
    reason: Prose?,
  )
  | withdrawn(ObjectionNumber)
  | overruled(number: ObjectionNumber, ruling: Prose)
  | attested(party: Name, through: List<Text>)
  | closed
  | canceled

// Whether this is something that's said or done in the reading itself, so that it has to wait
// during a pause. A bare objection can't wait, since the reading can close then.
pub fn Event.needs_everyone(self) -> Bool {
  self is :read_out(_, _, _, _) | :acknowledged(_, _, _) | :asked(_, _) | :answered(_)
    or self is :objected(_, _, _, _, some(_)) | :withdrawn(_) | :overruled(_, _)
}

pub data Entry { at: Moment, event: Event }

pub fn Entry.line(self, number: Int) -> Text { "{number} {@at} {describe(@event)}" }

fn describe(event: Event) -> Text {
  match event {
    :created(notary, title) => "created {notary} {title}"
    :party(name, side, rule) => "party {name} {side.name} {attendance_rule.describe(rule)}"
    :appointed(person, party, role) => "appointed {person} {party} {role}"
    :dismissed(person) => "dismissed {person}"
    :drafted(clause) => "drafted {clause}"
    :amended(clause, voided) => "amended {clause} voids {wire.number_list(voided)}"
    :joined(attendee) => "joined {attendee.label()}"
    :left(attendee, reason) => "left {attendee.label()} {reason.name}"
    :started => "started"
    :paused(missing) => "paused for {wire.word_list(missing)}"
    :resumed => "resumed"
    :read_out(clause, version, listeners, text) =>
      "read {clause} {version} to {wire.word_list(listeners)} {text}"
    :acknowledged(person, clause, version) => "acknowledged {person} {clause} {version}"
    :asked(person, question) => "asked {person} {question}"
    :answered(answer) => "answered {answer}"
    :objected(number, person, clause, version, reason) =>
      wire.with_reason("objected {number} {person} {clause} {version}", reason)
    :withdrawn(number) => "withdrawn {number}"
    :overruled(number, ruling) => "overruled {number} {ruling}"
    :attested(party, through) => "attested {party} through {wire.word_list(through)}"
    :closed => "closed"
    :canceled => "canceled"
  }
}
