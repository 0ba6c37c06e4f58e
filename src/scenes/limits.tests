// Scenes at the edge of a limit. test/largest.py has those that need the built relay.
import server/scenarios { write_bytes }
import /src/main { with_server }
import ./helpers/client { lines_of, order, receive, reply_to, send }
import ./helpers/sale { code_from, new_reading, ready_to_close }

with scenarios

test "a name has up to 32 lower-case letters, digits and hyphens, and isn't a word of a rule" {
  with_server(() => {
    new_reading()
    for name in ["a".repeat(32), "mill-2"] { order("nora", "PARTY {name} buyer self") }
    for name in ["a".repeat(33), "Acme", "2nd", "müller", "and", "or"] {
      expect send("nora", "PARTY {name} buyer self") == ["ERR bad"]
    }
  })
}

// As in "r1 or r2 or r3".
fn roles(count: Size, joiner: Str) -> Text {
  List.filled_by(count, at => "r{at + 1}").join(" {joiner} ")
}

test "a rule has up to 8 alternatives, 8 roles in each, and 100 people in a role" {
  with_server(() => {
    new_reading()
    for at, rule in [roles(8, "or"), roles(8, "and"), "100 deputy"] {
      order("nora", "PARTY p{at} seller {rule}")
    }

    for rule in [roles(9, "or"), roles(9, "and"), "101 deputy"] {
      expect send("nora", "PARTY acme seller {rule}") == ["ERR bad"]
    }
  })
}

test "a reading takes 1,000 people in all, and then only those who have had a seat" {
  set_time_limit(120s)
  with_server(silence: 1h, () => {
    new_reading()
    order("nora", "PARTY acme seller director")
    for number in 1..=1_000 {
      _ = code_from("INVITE p{number} acme director")
      order("nora", "DISMISS p{number}")
    }

    expect send("nora", "INVITE late acme director") == ["ERR full"]
    code = code_from("INVITE p1 acme director")
    expect send("nora", "SUBSTITUTE p1 late") == ["ERR full"]
    expect reply_to("p1", "JOIN {code}") == ["OK p1 Sale"]
  })
}

test "a first line may have 1,024 bytes" {
  with_server(() => {
    (size, answer) = each((1_024, "ERR denied"), (1_025, "BYE too_long"))
    reply = write_bytes("stranger", "{"JOIN ".pad_end(size, 'a')}\n", 1s)
    expect lines_of(reply) == [answer] and reply.is_closed()
  })
}

test "a line that's too long gets its goodbye, even right behind another request" {
  with_server(() => {
    new_reading()
    reply = write_bytes("nora", "PING\n{"x".repeat(16_101)}\n", 1s)
    expect lines_of(reply) == ["OK", "BYE too_long"] and reply.is_closed()
  })
}

test "the quota of objections outlasts a new connection, and a new code has its own" {
  with_server(silence: 1h, () => {
    codes = ready_to_close(["Sold."], deputies: [])
    for number in 1..=100 {
      expect reply_to("bea", "OBJECT 1\nACK 1 1") == ["OK {number}", "OK"]
    }

    expect reply_to("bea again", "JOIN {codes["bea"]}") == ["OK bea Sale"]
    expect reply_to("bea again", "OBJECT 1") == ["ERR full"]

    _ = receive("nora")
    order("nora", "DISMISS bea")
    expect reply_to("bea anew", "JOIN {code_from("INVITE bea bea self")}") == ["OK bea Sale"]
    expect reply_to("bea anew", "OBJECT 1") == ["OK 101"]
  })
}
