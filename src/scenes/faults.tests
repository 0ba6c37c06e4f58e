// Scenes that run many times, each with a crash, a power loss or a bad disk at a different moment.
import server/scenarios { checkpoint, close, wait }
import /src/main { with_server }
import ./helpers/client { reply_to, send }
import ./helpers/sale {
  chair, end_sale, go_through, join, ready_with_deputies_listening, record_afterward, start_sale,
  whole_deed,
}

with scenarios

test "whatever fails, a confirmed acknowledgment is kept, and it counts only if it's on record" {
  with_server(() => {
    join(start_sale(), ["bea", "di"])
    go_through(whole_deed, ["bea"])
    go_through([(1, 1), (2, 1)], ["di"])
    reply = simulate(() => reply_to("di", "ACK 3 1"))

    is_on_record = record_afterward().has("acknowledged di 3 1")
    expect is_on_record or reply != ["OK"]
    expect reply_to("afterward", "CLOSE") == [if is_on_record { "OK" } else { "ERR unfinished" }]
  })
}

test "whatever fails, a confirmed objection is kept, and a lost one is awaited until a restart" {
  set_time_limit(120s)
  with_server(() => {
    _ = ready_with_deputies_listening()
    since = checkpoint()
    reply = simulate(() => reply_to("bea", "OBJECT 1 Too dear."))

    is_on_record = record_afterward().has("objected 1 bea 1 1 Too dear.")
    expect is_on_record or reply != ["OK 1"]
    outcome = reply_to("afterward", "OBJECTIONS\nCLOSE")
    if is_on_record {
      expect outcome == ["OK 1", "1 bea 1 1 standing Too dear.", "ERR unfinished"]
    } else {
      has_restarted = since.output().contains("listening")
      expect outcome == ["OK 0", if has_restarted { "OK" } else { "ERR waiting" }]
    }
  })
}

test "whatever fails, an objection ends exactly when that's on record" {
  with_server(() => {
    _ = ready_with_deputies_listening()
    expect reply_to("dan", "OBJECT 1") == ["OK 1"]
    (sender, request, entry) =
      each(("dan", "ACK 1 1", "withdrawn 1"), ("nora", "OVERRULE 1 No.", "overruled 1 No."))
    reply = simulate(() => reply_to(sender, request))

    is_on_record = record_afterward().has(entry)
    expect is_on_record or reply != ["OK"]
    expect reply_to("afterward", "CLOSE") == [if is_on_record { "OK" } else { "ERR objected" }]
  })
}

test "whatever fails, a clause's text changes only if its acknowledgments are voided" {
  with_server(() => {
    join(start_sale(), ["bea", "di"])
    go_through(whole_deed, ["bea", "di"])
    reply = simulate(() => reply_to("nora", "AMEND 3 No cats."))

    _ = chair("afterward")
    outcome = reply_to("afterward", "SHOW 3\nCLOSE")
    was_saved = outcome == ["OK 3 version 2 refers - No cats.", "ERR unfinished"]
    was_dropped = outcome == ["OK 3 version 1 refers - No pets.", "OK"]
    expect was_saved or (was_dropped and reply != ["OK"])
  })
}

test "whatever fails, a caller whose connection has ended isn't left present" {
  with_server(() => {
    codes = start_sale()
    simulate(() => {
      _ = send("di", "JOIN {codes["di"]}")
      close("di")
      wait(1s)
    })

    wait(3s)
    _ = chair("afterward")
    expect reply_to("afterward", "STATUS").has("seat acme di director absent")
  })
}

test "whatever fails, a reading is closed with all of its attestations, or not at all" {
  with_server(() => {
    join(start_sale(), ["bea", "di"])
    go_through(whole_deed, ["bea", "di"])
    reply = simulate(() => reply_to("nora", "CLOSE"))

    ending = record_afterward().filter(line => line.starts_with("attested") or line == "closed")
    is_closed = reply_to("afterward", "STATUS").has("stage closed")
    expect is_closed or reply != ["OK"]
    if is_closed {
      expect ending == ["attested acme through di", "attested bea through bea", "closed"]
    } else {
      expect ending == []
    }
  })
}

test "whatever fails, a code stops working exactly when its holder's dismissal is on record" {
  with_server(() => {
    codes = start_sale()
    reply = simulate(() => reply_to("nora", "DISMISS di"))

    is_on_record = record_afterward().has("dismissed di")
    expect is_on_record or reply != ["OK"]
    expect reply_to("di", "JOIN {codes["di"]}")
      == [if is_on_record { "ERR denied" } else { "OK di Sale" }]
  })
}

test "whatever fails, a confirmed revocation is kept, and no connection outlasts its code" {
  with_server(() => {
    codes = end_sale("CANCEL")
    record = send("nora", "RECORD")
    reply = simulate(() => reply_to("nora", "REVOKE bea"))

    is_connected = send("bea", "PING") == ["OK"]
    arrival = send("thief", "JOIN {codes["bea"]}")
    was_saved = arrival == ["ERR denied"] and not is_connected
    expect was_saved or (arrival == ["OK bea Sale"] and reply != ["OK"])
    expect send("dan", "JOIN {codes["dan"]}") == ["OK dan Sale"]
    expect record_afterward() == record
  })
}
