// Scenes in which several clients act at the same time.
import tasks
import server/scenarios { wait, write_bytes }
import /src/main { with_server }
import ./helpers/client { lines_of, order, receive, reply_to, send }
import ./helpers/sale {
  answer_at_length, chair, end_sale, go_through, join, ready_with_deputies_listening,
  record_afterward, start_sale, whole_deed,
}

with scenarios

test "when an amendment, the last acknowledgment and the closing race, no changed deed is closed" {
  with_server(() => {
    join(start_sale(), ["bea", "di"])
    go_through(whole_deed, ["bea"])
    go_through([(1, 1), (3, 1)], ["di"])
    is_amended_first = each(true, false)
    (acknowledgment, _) = simulate(
      only: [],
      () => tasks.all(
        () => reply_to("di", "ACK 2 1"),
        () => send(
          "nora",
          if is_amended_first { "AMEND 1 Free.\nCLOSE" } else { "CLOSE\nAMEND 1 Free." },
        ),
      ),
    )

    record = record_afterward()
    expect record.has("closed") != record.has("amended 1 voids 1,2")
    expect record.has("acknowledged di 2 1") == (acknowledgment == ["OK"])
    expect not record.has("closed") or acknowledgment == ["OK"]
  })
}

fn object_after(delay: Duration, person: Str) -> List<Text> {
  if delay > 0s { _ = tasks.sleep(delay) }
  reply_to(person, "OBJECT 1")
}

test "when objections race with each other and the closing, none is lost or closed over" {
  with_server(() => {
    _ = ready_with_deputies_listening()

    // CLOSE lets the others go first, so it needs a head start to win.
    delay = each(0ms, 10ms, 30ms)
    (bea, dan, closing) = simulate(
      only: [],
      () => tasks.all(
        () => object_after(delay, "bea"),
        () => object_after(delay, "dan"),
        () => reply_to("nora", "CLOSE"),
      ),
    )

    record = record_afterward()
    expect record.has("closed") == (closing == ["OK"])
    if closing == ["OK"] {
      expect bea + dan == ["ERR ended", "ERR ended"]
    } else {
      expect (bea + dan).sorted() == ["OK 1", "OK 2"]
      expect record.has("objected {bea[0].trim_prefix("OK ")} bea 1 1")
      expect record.has("objected {dan[0].trim_prefix("OK ")} dan 1 1")
    }
  })
}

test "when a withdrawal races with a ruling, the objection ends once" {
  with_server(() => {
    _ = ready_with_deputies_listening()
    expect reply_to("bea", "OBJECT 1") == ["OK 1"]
    (_, ruling) = simulate(
      only: [],
      () => tasks.all(() => order("bea", "ACK 1 1"), () => reply_to("nora", "OVERRULE 1 No.")),
    )

    endings = record_afterward().filter(line => line == "withdrawn 1" or line == "overruled 1 No.")
    expect ruling + endings is ["OK", "overruled 1 No."] | ["ERR no_objection", "withdrawn 1"]
  })
}

test "when listings race with an amendment and its reading, each shows the deed at one moment" {
  with_server(() => {
    _ = ready_with_deputies_listening()
    (listings, _) = simulate(
      only: [],
      () => tasks.all(
        () => tasks.map(["bea", "di"], person => reply_to(person, "ASK Why?\nDEED")),
        () => order("nora", "AMEND 1 Free.\nREAD 1"),
      ),
    )

    moments = [("1 1 The price is 100.", 1), ("1 2", 2), ("1 2 Free.", 2)]
    for listing in listings {
      expect moments.any(((price, version)) => {
        listing == ["OK", "OK 2", price, "2 {version} A tenth of [1] is due now."]
      })
    }
  })
}

test "a join that races with a dismissal doesn't leave the person in the reading" {
  with_server(() => {
    codes = start_sale()
    (arrival, _) = simulate(
      only: [],
      () => tasks.all(() => send("di", "JOIN {codes["di"]}"), () => order("nora", "DISMISS di")),
    )

    expect arrival == ["ERR denied"] or (arrival + receive("di")).last() == "BYE dismissed"
    record = record_afterward()
    expect record.has("joined di") == record.has("left di dismissed")
  })
}

test "a join that races with a revocation is refused or put out" {
  with_server(() => {
    codes = end_sale("CANCEL")
    (arrival, _) = simulate(
      only: [],
      () => tasks.all(() => send("dan", "JOIN {codes["dan"]}"), () => order("nora", "REVOKE dan")),
    )

    expect arrival == ["ERR denied"] or arrival + receive("dan") == ["OK dan Sale", "BYE revoked"]
  })
}

test "when two connections use one code at once, one is left" {
  with_server(() => {
    codes = start_sale()
    heard = simulate(only: [], () => tasks.map_index(2, i => {
      send("dan-{i}", "JOIN {codes["dan"]}") + receive("dan-{i}")
    }))

    expect heard.count(lines => lines.has("BYE replaced")) == 1
    expect reply_to("nora", "STATUS").has("seat acme dan deputy present")
  })
}

type OneOrTwo = Int where 1 <= it <= 2
type Move = read_out(OneOrTwo) | amend(OneOrTwo) | acknowledge(OneOrTwo, version: OneOrTwo)
type Moves = List<Move> where it.size <= 8

// Nobody waits for a reply, and a save takes as long as several moves.
test "a caller is sent each text before their acknowledgment of it is accepted" (moves: Moves) {
  set_time_limit(120s)
  with_server(() => {
    join(start_sale(), ["bea", "di"])
    scenarios.set_disk_fault(:slow(500ms), optional: true)
    var unanswered = List<(Int, Int)>(), lines = List<Text>()
    for move in moves {
      (connection, request) = match move {
        :read_out(number) => ("nora", "READ {number}")
        :amend(number) => ("nora", "AMEND {number} Changed.")
        :acknowledge(number, version) => {
          unanswered.push((number, version))
          ("di", "ACK {number} {version}")
        }
      }

      arrived = lines_of(write_bytes(connection, "{request}\n", 0s))
      if connection == "di" { lines += arrived }
      wait(200ms)
    }

    wait(10s)
    lines += receive("di")
    for at, line in lines {
      if line.starts_with("* ") { continue }
      (number, version) = unanswered.remove(0)
      if line == "OK" {
        expect lines[..at].any(it => it.starts_with("* read {number} {version} "))
      }
    }

    expect unanswered.is_empty()
  })
}

type Guest = nora | bea | di

// A connection that stalls asks for the record, and doesn't read it.
type Visit { guest: Guest, stalls: Bool }
type Visits = List<Visit> where it.size <= 4

test "nobody holds more than their newest connection" (during: Visits, afterward: Visits) {
  set_time_limit(120s)
  with_server(() => {
    codes = start_sale()
    join(codes, ["bea", "di"])
    answer_at_length()
    order("nora", "ANSWER Done.")

    var newest = Map.of(Guest.all, guest => (guest, "{guest.name}")), replaced = List<Text>()
    var stalled = List<Text>()
    for at, visit in during + afterward {
      if at == during.size {
        _ = chair("closer")
        order("closer", "CANCEL")
        replaced.push(replace(edit newest[:nora], "closer"))
      }

      name = "visit {at}"
      _ = if visit.guest is :nora {
        chair(name)
      } else {
        send(name, "JOIN {codes[visit.guest.name]}")
      }

      replaced.push(replace(edit newest[visit.guest], name))
      if visit.stalls {
        _ = write_bytes(name, "RECORD\n", 0s)
        wait(100ms)
        stalled.push(name)
      }
    }

    wait(5s)
    for name in replaced {
      rest = write_bytes(name, "", 1s)
      expect rest.is_closed()

      // It was closed before we began to read.
      if stalled.has(name) { expect not lines_of(rest).has("answered Done.") }
    }

    for _, name in newest { order(name, "PING") }
  })
}

test "callers who speak at once are heard by everyone in the same order" {
  with_server(() => {
    people = ["bea", "dan", "dee"]
    join(start_sale(), people)
    heard = simulate(only: [], () => tasks.map(people, person => {
      (send(person, "ASK Why?") + receive(person)).filter(line => line != "OK")
    }))

    order_for_nora = receive("nora")
    expect order_for_nora.sorted() == people.map(person => "* asked {person} Why?")
    expect heard.all(lines => lines == order_for_nora)
  })
}
