// Scenes in which clients sign in, come and go.
import time
import server/scenarios { checkpoint, close, power_loss, send_sigterm, start, wait, write_bytes }
import /src/main { nora_token, olga_token, with_server }
import ./helpers/client { lines_of, receive, send }
import ./helpers/sale { answer_at_length, chair, join, new_reading, record_afterward, start_sale }

with scenarios

// ## Signing in

test "each notary has readings of her own, which survive a power failure" {
  with_server(() => {
    expect send("nora", "NOTARY {nora_token}") == ["OK nora"]
    expect send("nora", "NEW Sale of 12 Mill Lane") == ["OK 1"]
    expect send("nora", "NEW Lease") == ["OK 2"]
    expect send("olga", "NOTARY {olga_token}") == ["OK olga"]
    expect send("olga", "NEW Gift") == ["OK 1"]

    power_loss()
    start([])
    expect send("again", "NOTARY {nora_token}\nLIST")
      == ["OK nora", "OK 2", "1 draft Sale of 12 Mill Lane", "2 draft Lease"]
  })
}

test "a wrong greeting closes the connection, and the lines after it aren't run" {
  with_server(() => {
    (greeting, refusal) =
      each(("NOTARY guess", "ERR denied"), ("JOIN guess", "ERR denied"), ("HELLO", "ERR unknown"))
    reply = write_bytes("stranger", "{greeting}\nNOTARY {nora_token}\nNEW Forgery\n", 1s)
    expect lines_of(reply) is [only] and only.starts_with(refusal)
    expect reply.is_closed()
    expect send("nora", "NOTARY {nora_token}\nLIST") == ["OK nora", "OK 0"]
  })
}

test "a shutdown doesn't wait for an idle client" {
  with_server(() => {
    expect send("nora", "NOTARY {nora_token}") == ["OK nora"]
    since = checkpoint()
    send_sigterm()
    expect since.exit_codes() == [0]
    expect checkpoint().at - since.at < 1000
  })
}

// ## Coming and going

test "a notary can't chair another's reading" {
  with_server(() => {
    new_reading()
    expect send("olga", "NOTARY {olga_token}\nCHAIR 1\nRECORD")
      == ["OK olga", "ERR no_reading", "ERR unknown"]
  })
}

test "a second connection replaces the first, and the record shows it" {
  with_server(() => {
    new_reading()
    expect chair("laptop") == ["OK notary Sale", "* joined notary"]
    expect receive("nora") == ["* left notary replaced", "BYE replaced"]
    expect send("laptop", "RECORD")
      == ["OK 4", "created nora Sale", "joined notary", "left notary replaced", "joined notary"]
  })
}

test "a dropout is on record, whether the connection closed, went silent or died with the relay" {
  with_server(() => {
    new_reading()
    close("nora")
    _ = chair("quiet")
    wait(50s)
    expect send("quiet", "PING") == ["OK"]
    wait(50s)
    expect receive("quiet") == []
    wait(15s)
    expect receive("quiet") == ["BYE silent"]
    _ = chair("unlucky")
    power_loss()
    start([])
    _ = chair("last")
    expect send("last", "RECORD").filter(line => line.starts_with("left"))
      == ["left notary disconnected", "left notary disconnected", "left notary restart"]
  })
}

test "a shutdown is on record as a restart" {
  with_server(() => {
    join(start_sale(), ["di"])
    send_sigterm()
    start([])
    expect record_afterward().has("left di restart")
  })
}

type Stop = shutdown | kill | power_loss
type Activity = idle | typing | not_reading | gone

test "however the relay stops, the record only blames it for those who were still there" {
  set_time_limit(120s)
  with_server(() => {
    join(start_sale(), ["bea", "di"])
    activity = each(Activity.all)
    match activity {
      :idle => {}
      :typing => _ = write_bytes("di", "ASK Wh", 0s)
      :not_reading => answer_at_length()
      :gone => close("di")
    }

    wait(1s)
    match each(Stop.all) {
      :shutdown => send_sigterm()
      :kill => scenarios.kill()
      :power_loss => power_loss()
    }

    start([])
    reason = if activity is :gone { "disconnected" } else { "restart" }
    expect record_afterward().filter(line => line.starts_with("left")).sorted()
      == ["left bea restart", "left di {reason}", "left notary restart"]
  })
}

fn times_on_record(connection: Str) -> List<Moment> {
  _ = receive(connection)
  record = write_bytes(connection, "RECORD\n", 5s).bytes().utf8_lossy()
  record.lines()[1..].map(line => time.parse(line.words().list()[1]) else panic("it has no time"))
}

test "a dropout isn't dated before its join when the clock is set back a little" {
  with_server(() => {
    join(start_sale(), ["di"])
    scenarios.move_clock(-10s)
    close("di")
    expect times_on_record("nora").is_sorted()
  })
}

type Happening = di_joins | di_leaves | nora_amends | time_passes | clock_slips | disk_slows
type Happenings = List<Happening> where it.size <= 12

// Nobody waits for a reply. The store follows a clock that slips by over a minute, as README.md
// says.
test "the record's times never run backward" (happenings: Happenings) {
  set_time_limit(120s)
  with_server(() => {
    codes = start_sale()
    join(codes, ["di"])
    for happening in happenings {
      match happening {
        :di_joins => _ = write_bytes("di", "JOIN {codes["di"]}\n", 0s)
        :di_leaves => {
          _ = write_bytes("di", "", 0s)  // A scene can only close a connection that's open.
          close("di")
        }
        :nora_amends => _ = write_bytes("nora", "AMEND 3 No cats.\n", 0s)
        :time_passes => wait(700ms)
        :clock_slips => scenarios.move_clock(-3s)
        :disk_slows => scenarios.set_disk_fault(:slow(500ms), optional: true)
      }
    }

    wait(15s)
    expect times_on_record("nora").is_sorted()
  })
}
