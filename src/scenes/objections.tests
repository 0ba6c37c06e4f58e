// Scenes in which objections are made, withdrawn and overruled.
import server/scenarios { close, start, wait, write_bytes }
import /src/main { nora_token, with_server }
import ./helpers/client { lines_to_stall, longest_text, order, receive, reply_to, send }
import ./helpers/sale { chair, code_from, go_through, join, plan, ready_with_deputies_listening }

with scenarios

test "an objection takes back an acknowledgment, until that's given again" {
  with_server(() => {
    _ = ready_with_deputies_listening()
    notice = "* objected 1 bea 1 1 Too dear."
    expect send("bea", "OBJECT 1 Too dear.") == ["OK 1", notice]
    for other in ["nora", "di", "dan", "dee"] { expect receive(other) == [notice] }
    expect send("bea", "OBJECT 1") == ["ERR objected"]
    expect plan() == [
      "read -",
      "done acme",
      "owes bea bea present hear - ack 1",
      "objection 1 bea present clause 1",
    ]
    expect send("nora", "CLOSE") == ["ERR unfinished"]

    expect send("bea", "ACK 1 1") == ["OK", "* acknowledged bea 1 1", "* withdrawn 1"]
    order("nora", "CLOSE")
    expect reply_to("dee", "OBJECTIONS") == ["OK 1", "1 bea 1 1 withdrawn Too dear."]
  })
}

test "an objection holds up the closing, though its party has acknowledged through others" {
  with_server(() => {
    codes = ready_with_deputies_listening()
    expect reply_to("dan", "OBJECT 2 Too soon.") == ["OK 1"]
    expect reply_to("nora", "CLOSE") == ["ERR objected"]

    close("dan")
    _ = receive("nora")
    expect plan() == ["read -", "done acme", "done bea", "objection 1 dan absent clause 2"]
    expect send("nora", "OVERRULE 1 Di decides.") == ["ERR absent"]

    join(codes, ["dan"])
    expect send("dan", "ACK 2 1") == ["ERR unheard"]
    order("nora", "OVERRULE 1 Di decides.")
    expect receive("dan") == ["* overruled 1 Di decides."]
    expect send("nora", "CLOSE").has("* attested acme through di")
  })
}

test "a bare objection works during a pause, and outlasts a restart and a cancellation" {
  with_server(() => {
    codes = ready_with_deputies_listening()
    for person in ["di", "dan"] { close(person) }
    expect receive("bea").has("* paused for acme")
    for clause in [1, 3] {
      expect send("bea", "OBJECT {clause} Too dear.") == ["ERR paused"]
    }

    expect send("bea", "OBJECT 1") == ["OK 1", "* objected 1 bea 1 1"]
    for number in [1, 2] {
      expect reply_to("nora", "OVERRULE {number} No.") == ["ERR paused"]
    }

    scenarios.kill()
    start([])
    _ = chair("afterward")
    expect reply_to("afterward", "CLOSE") == ["ERR unfinished"]
    order("afterward", "CANCEL")
    expect send("afterward", "OBJECTIONS") == ["OK 1", "1 bea 1 1 standing"]
    expect send("bea again", "JOIN {codes["bea"]}\nOBJECT 2") == ["OK bea Sale", "ERR ended"]
    expect send("afterward", "OBJECT 2") == ["ERR ended"]
    for sender in ["afterward", "bea again"] {
      expect send(sender, "OVERRULE 1 No.") == ["ERR ended"]
    }
  })
}

test "an objection or a ruling needs the right sender, proper arguments and a reading under way" {
  with_server(() => {
    _ = ready_with_deputies_listening()
    expect send("nora", "OBJECT 1") == ["ERR forbidden"]
    expect send("di", "OVERRULE 1 No.") == ["ERR forbidden"]
    expect send("nora", "OVERRULE 1") == ["ERR bad"]
    for number in [0, 1, 501] {
      expect send("nora", "OVERRULE {number} No.") == ["ERR no_objection"]
    }

    expect send("bea", "OBJECT 3") == ["ERR no_clause"]
    for rest in ["", "0", "501", "Too dear.", "1 Too\u{200b} dear.", "1 {"x".repeat(16_001)}"] {
      expect send("bea", "OBJECT {rest}") == ["ERR bad"]
    }

    order("nora", "CLOSE")

    _ = send("other", "NOTARY {nora_token}\nNEW Gift\nCHAIR 2\nPARTY al buyer self")
    _ = send("al", "JOIN {code_from("INVITE al al self", connection: "other")}")
    for rest in ["1", "1 Too dear."] { expect send("al", "OBJECT {rest}") == ["ERR not_started"] }
    expect reply_to("other", "OBJECT 1") == ["ERR forbidden"]
    expect send("other", "OVERRULE 1 No.") == ["ERR not_started"]
    expect send("al", "OBJECTIONS") == ["OK 0"]
  })
}

test "an objection outlasts an amendment, until its objector acknowledges the new version" {
  with_server(() => {
    _ = ready_with_deputies_listening()
    expect reply_to("dan", "OBJECT 1") == ["OK 1"]
    order("nora", "AMEND 1 The price is 90.")
    go_through([(1, 2), (2, 2)], ["di", "bea"])
    order("dan", "ACK 2 2")
    expect reply_to("nora", "CLOSE") == ["ERR objected"]
    expect reply_to("dan", "ACK 1 1") == ["ERR stale"]
    order("dan", "ACK 1 2")
    expect send("dan", "OBJECTIONS") == ["OK 1", "1 dan 1 1 withdrawn"]
    expect send("nora", "CLOSE").has("* attested acme through dan,di")
  })
}

test "a ruling ends an objection once, and gives no acknowledgment back" {
  with_server(() => {
    _ = ready_with_deputies_listening()
    expect reply_to("bea", "OBJECT 1") == ["OK 1"]
    _ = receive("nora")
    expect send("nora", "OVERRULE 1 It was agreed.") == ["OK", "* overruled 1 It was agreed."]
    expect send("nora", "OVERRULE 1 It was agreed.") == ["ERR no_objection"]
    expect send("nora", "CLOSE") == ["ERR unfinished"]
    expect reply_to("bea", "OBJECT 1") == ["OK 2"]
    expect send("bea", "OBJECTIONS") == ["OK 2", "1 bea 1 1 overruled", "2 bea 1 1 standing"]
  })
}

test "an objection outlasts a substitution, and the substitute can't withdraw it" {
  with_server(() => {
    var codes = ready_with_deputies_listening()
    expect reply_to("di", "OBJECT 1") == ["OK 1"]
    go_through([(1, 1), (2, 1)], ["dan", "dee"])
    codes["eve"] = code_from("SUBSTITUTE di eve")
    join(codes, ["eve"])
    go_through([(1, 1)], ["eve"])
    expect plan().last() == "objection 1 di dismissed clause 1"
    expect send("nora", "CLOSE") == ["ERR objected"]
    order("nora", "OVERRULE 1 Her mandate has ended.")
    expect send("nora", "CLOSE").has("* attested acme through dan,dee")
  })
}

test "an objector who is invited again has to hear a ruling, and can withdraw" {
  with_server(() => {
    _ = ready_with_deputies_listening()
    expect reply_to("dan", "OBJECT 1") == ["OK 1"]
    order("nora", "DISMISS dan")
    code = code_from("INVITE dan acme director")
    expect send("nora", "OVERRULE 1 No.") == ["ERR absent"]
    _ = send("dan again", "JOIN {code}")
    order("nora", "READ 1")
    expect send("dan again", "ACK 1 1").has("* withdrawn 1")
    order("nora", "CLOSE")
  })
}

test "the plan lists objections by number, after earlier ones have ended" {
  with_server(() => {
    _ = ready_with_deputies_listening()
    for person in ["dee", "dan"] { _ = send(person, "OBJECT 2\nOBJECT 1") }
    order("dee", "ACK 2 1")
    expect plan()[3..] == [
      "objection 2 dee present clause 1",
      "objection 3 dan present clause 2",
      "objection 4 dan present clause 1",
    ]
  })
}

test "a code is good for 100 objections, and one more takes nothing back" {
  with_server(() => {
    _ = ready_with_deputies_listening()
    for number in 1..=100 {
      expect reply_to("bea", "OBJECT 1") == ["OK {number}"]
      expect reply_to("bea", "OBJECT 1") == ["ERR objected"]
      order("bea", "ACK 1 1")
    }

    expect send("bea", "OBJECT 3") == ["ERR no_clause"]
    expect send("bea", "OBJECT 1") == ["ERR full"]
    expect plan() == ["read -", "done acme", "done bea"]
    order("bea", "ASK Why?")
    expect reply_to("di", "OBJECT 1") == ["OK 101"]
  })
}

test "a list of objections doesn't change while a slow client takes it" {
  with_server(() => {
    _ = ready_with_deputies_listening()
    for number in 1..=lines_to_stall {
      expect reply_to("bea", "OBJECT 1 {longest_text}\nACK 1 1") == ["OK {number}", "OK"]
      _ = receive("nora")
    }

    last = lines_to_stall + 1
    expect reply_to("bea", "OBJECT 2") == ["OK {last}"]
    _ = write_bytes("bea", "OBJECTIONS\n", 0s)
    wait(100ms)
    order("nora", "OVERRULE {last} No.")
    expect receive("bea").last_items(2) == ["{last} bea 2 1 standing", "* overruled {last} No."]
  })
}
