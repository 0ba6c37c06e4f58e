// Scenes that take a reading from its start to its end.
import server/scenarios { close, power_loss, start, wait, write_bytes }
import /src/main { nora_token, with_server }
import ./helpers/client { order, receive, reply_to, send }
import ./helpers/sale {
  chair, go_through, join, new_reading, ready_to_close, start_sale, whole_deed,
}

with scenarios

// ## Reading

test "a reading starts only with both sides and a whole deed, and then its parties are fixed" {
  with_server(() => {
    new_reading()
    order("nora", "PARTY bea buyer self")
    expect send("nora", "START") == ["ERR one_sided"]
    order("nora", "PARTY sam seller self")
    expect send("nora", "START") == ["ERR no_clauses"]
    order("nora", "CLAUSE 1 See [2].")
    expect send("nora", "START") == ["ERR dangling"]
    order("nora", "CLAUSE 2 Sold.")
    expect send("nora", "READ 1") == ["ERR not_started"]
    order("nora", "START")
    expect send("nora", "PARTY ben buyer self") == ["ERR started"]
    expect send("nora", each("CLAUSE 3 See [4].", "AMEND 1 See [3].")) == ["ERR dangling"]
  })
}

test "the reading pauses when the director drops out, until both deputies are there" {
  with_server(() => {
    codes = start_sale()
    join(codes, ["bea", "di"])
    expect send("nora", "READ 1") == ["OK", "* read 1 1 to bea,di The price is 100."]
    expect receive("di") == ["* read 1 1 to bea,di The price is 100."]

    close("di")
    expect receive("nora") == ["* left di disconnected", "* paused for acme"]
    join(codes, ["dan"])
    expect send("nora", "READ 3") == ["ERR paused"]
    expect send("dee", "JOIN {codes["dee"]}") == ["OK dee Sale", "* joined dee", "* resumed"]
    order("nora", "READ 3")
    expect receive("dee") == ["* read 3 1 to bea,dan,dee No pets."]
  })
}

test "one deputy on two connections isn't two deputies" {
  with_server(() => {
    codes = start_sale()
    join(codes, ["bea", "dan"])
    _ = send("dan's phone", "JOIN {codes["dan"]}")
    expect reply_to("nora", "READ 1") == ["ERR paused"]
  })
}

test "a dropout that can't be saved at first still pauses the reading" {
  with_server(() => {
    join(start_sale(), ["bea", "di"])
    scenarios.set_disk_fault(:full)
    close("di")
    wait(5s)
    scenarios.set_disk_fault(:ok)
    expect reply_to("nora", "READ 1") == ["ERR paused"]
    wait(2s)
    expect receive("bea") == ["* left di disconnected", "* paused for acme"]
  })
}

// ## Acknowledging

test "a caller can acknowledge only what was read to them, and a repeat adds nothing" {
  with_server(() => {
    codes = start_sale()
    join(codes, ["bea", "di"])
    expect reply_to("bea", "ACK 1 1") == ["ERR unheard"]
    order("nora", "READ 1")
    join(codes, ["dan", "dee"])
    expect reply_to("dan", "ACK 1 1") == ["ERR unheard"]
    expect reply_to("nora", "ACK 1 1") == ["ERR forbidden"]
    _ = receive("bea")
    expect send("bea", "ACK 1 1") == ["OK", "* acknowledged bea 1 1"]
    expect send("bea", "ACK 1 1") == ["OK"]
  })
}

test "whoever drops out before acknowledging hears the clause again, and the others needn't" {
  with_server(() => {
    codes = start_sale()
    join(codes, ["bea", "di"])
    order("nora", "READ 1")
    close("di")
    _ = receive("bea")
    expect reply_to("bea", "ACK 1 1") == ["ERR paused"]
    join(codes, ["di"])
    expect reply_to("di", "ACK 1 1") == ["ERR unheard"]
    expect reply_to("bea", "ACK 1 1") == ["OK"]
  })
}

test "an acknowledgment that an amendment overtakes doesn't count, even after a rereading" {
  with_server(() => {
    join(start_sale(), ["bea", "di"])
    order("nora", "READ 2")
    order("nora", "AMEND 1 The price is 900.")
    expect reply_to("bea", "ACK 2 2") == ["ERR unheard"]
    order("nora", "READ 2")
    expect reply_to("bea", "ACK 2 1") == ["ERR stale"]
    expect reply_to("bea", "ACK 2 2") == ["OK"]
  })
}

test "an acknowledgment doesn't count while its clause is still being saved" {
  with_server(() => {
    join(start_sale(), ["bea", "di"])
    scenarios.set_disk_fault(:slow(1s))
    _ = write_bytes("nora", "READ 1\n", 200ms)
    expect reply_to("di", "ACK 1 1") == ["ERR unheard"]
  })
}

// ## Questions

test "questions and answers reach everyone, and wait during a pause" {
  with_server(() => {
    join(start_sale(), ["bea", "di"])
    order("bea", "ASK Is a goldfish a pet?")
    expect reply_to("di", "ANSWER No.") == ["ERR forbidden"]
    expect send("nora", "ANSWER Yes.")
      == ["* asked bea Is a goldfish a pet?", "OK", "* answered Yes."]
    expect receive("bea") == ["* answered Yes."]

    close("di")
    _ = receive("bea")
    expect reply_to("bea", "ASK And a snail?") == ["ERR paused"]
    expect reply_to("nora", "ANSWER Between us, no.") == ["ERR paused"]
  })
}

test "the reading pauses without its notary" {
  with_server(() => {
    join(start_sale(), ["bea", "di"])
    close("nora")
    expect receive("bea") == ["* left notary disconnected", "* paused for notary"]
    expect reply_to("bea", "ASK Hello?") == ["ERR paused"]
    expect chair("nora") == ["OK notary Sale", "* joined notary", "* resumed"]
  })
}

test "a question can't pass for a notice" {
  with_server(() => {
    join(start_sale(), ["bea", "di"])
    expect send("bea", "ASK Why?\r* 99 2027-01-01T00:00:00Z closed") == ["ERR bad"]
    expect receive("di") == []
  })
}

test "no new text may have a hidden character, though it may have a joiner" {
  with_server(() => {
    join(start_sale(), ["bea", "di"])
    _ = send("desk", "NOTARY {nora_token}")
    (connection, request, success) = each(
      ("nora", "CLAUSE 4", "OK"),
      ("nora", "AMEND 3", "OK"),
      ("bea", "ASK", "OK"),
      ("nora", "ANSWER", "OK"),
      ("desk", "NEW", "OK 2"),
    )

    for hidden in ["\u{200b}", "\u{e0041}"] {
      expect send(connection, "{request} No{hidden} cats") == ["ERR bad"]
    }

    expect reply_to(connection, "{request} No\u{200c} cats") == [success]
  })
}

// ## Ending

test "a reading closes once every party has acknowledged every clause, and is then only read" {
  with_server(() => {
    codes = start_sale()
    join(codes, ["bea", "di"])
    go_through(whole_deed, ["bea"])
    go_through([(1, 1), (2, 1)], ["di"])
    expect send("nora", "CLOSE") == ["ERR unfinished"]
    go_through([(3, 1)], ["di"])
    expect send("nora", "CLOSE")
      == ["OK", "* attested acme through di", "* attested bea through bea", "* closed"]
    expect send("nora", "AMEND 1 The price is 900.") == ["ERR ended"]

    record = send("nora", "RECORD")
    power_loss()
    start([])
    expect send("later", "JOIN {codes["dee"]}") == ["OK dee Sale"]
    expect send("later", "RECORD") == record
  })
}

test "an amendment holds up the closing until its clause and those that refer to it are reread" {
  with_server(() => {
    join(start_sale(), ["bea", "di"])
    go_through(whole_deed, ["bea", "di"])
    order("nora", "AMEND 1 The price is 90.")
    go_through([(1, 2)], ["bea", "di"])
    expect send("nora", "CLOSE") == ["ERR unfinished"]
    go_through([(2, 2)], ["bea", "di"])
    order("nora", "CLOSE")
  })
}

test "deputies who take over from the director both acknowledge the whole deed" {
  with_server(() => {
    codes = start_sale()
    join(codes, ["bea", "di"])
    go_through([(1, 1), (2, 1)], ["bea", "di"])
    close("di")
    join(codes, ["dan", "dee"])
    go_through([(3, 1)], ["bea", "dan", "dee"])
    expect send("nora", "CLOSE") == ["ERR unfinished"]
    go_through([(1, 1), (2, 1)], ["dan"])
    expect send("nora", "CLOSE") == ["ERR unfinished"]
    go_through([(1, 1), (2, 1)], ["dee"])
    expect send("nora", "CLOSE").has("* attested acme through dan,dee")
  })
}

test "a paused reading is listed as open, and once it has closed, nobody counts as present" {
  with_server(() => {
    _ = ready_to_close(["Sold."], deputies: [])
    close("di")
    _ = receive("nora")
    expect send("nora", "STATUS").has("stage paused")
    expect send("desk", "NOTARY {nora_token}\nLIST") == ["OK nora", "OK 1", "1 open Sale"]

    order("nora", "CLOSE")
    expect send("desk", "LIST") == ["OK 1", "1 closed Sale"]
    for viewer in ["nora", "bea"] {
      expect reply_to(viewer, "STATUS") == [
        "OK 7",
        "stage closed",
        "clauses 1",
        "notary absent",
        "party acme seller absent 1 director or 2 deputy",
        "seat acme di director absent",
        "party bea buyer absent 1 self",
        "seat bea bea self absent",
      ]
    }
  })
}

test "a canceled reading can't go on" {
  with_server(() => {
    join(start_sale(), ["bea", "di"])
    expect send("nora", "CANCEL") == ["OK", "* canceled"]
    expect send("nora", each("READ 1", "CLOSE", "START")) == ["ERR ended"]
    expect send("desk", "NOTARY {nora_token}\nLIST") == ["OK nora", "OK 1", "1 canceled Sale"]
  })
}

test "after the end, a second connection replaces the first, but that isn't on record" {
  with_server(() => {
    codes = start_sale()
    order("nora", "CANCEL")
    record = send("nora", "RECORD")
    for connection in ["first", "second"] {
      expect send(connection, "JOIN {codes["di"]}") == ["OK di Sale"]
    }

    expect receive("first") == ["BYE replaced"]
    expect send("second", "RECORD") == record
  })
}
