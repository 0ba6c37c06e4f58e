// Scenes in which the notary revokes a code, once a reading has ended.
import server/scenarios { power_loss, start, wait, write_bytes }
import /src/main { nora_token, olga_token, with_server }
import ./helpers/client { lines_of, order, receive, reply_to, send }
import ./helpers/sale {
  answer_at_length, chair, end_sale, go_through, join, start_sale, whole_deed,
}

with scenarios

test "only the notary can revoke a code, after the end, and for someone with a seat" {
  with_server(() => {
    join(start_sale(), ["bea", "di"])
    order("nora", "DISMISS dan")
    go_through(whole_deed, ["bea", "di"])
    for person in ["bea", "zed"] {
      expect send("nora", "REVOKE {person}") == ["ERR not_ended"]
      expect reply_to("di", "REVOKE {person}") == ["ERR forbidden"]
    }

    order("nora", "CLOSE")
    for person in ["bea", "di", "zed"] {
      expect reply_to("di", "REVOKE {person}") == ["ERR forbidden"]
    }

    for person in ["zed", "dan"] { expect send("nora", "REVOKE {person}") == ["ERR no_person"] }
    expect send("nora", "REVOKE") == ["ERR bad"]
    order("bea", "PING")
  })
}

test "a revoked code never gets in again, the others do, and nothing else changes" {
  with_server(() => {
    codes = end_sale(each("CLOSE", "CANCEL"))
    queries = "RECORD\nSTATUS\nPLAN\n"
    at_the_end = write_bytes("nora", queries, 5s).bytes()
    for _ in 0..2 { expect send("nora", "REVOKE bea") == ["OK"] }
    goodbye = write_bytes("bea", "", 200ms)
    expect lines_of(goodbye) == ["BYE revoked"] and goodbye.is_closed()
    expect send("thief", "JOIN {codes["bea"]}\nRECORD") == ["ERR denied"]
    expect write_bytes("di", queries, 5s).bytes() == at_the_end

    scenarios.kill()
    start([])
    expect send("thief again", "JOIN {codes["bea"]}\nRECORD") == ["ERR denied"]
    expect send("di again", "JOIN {codes["di"]}") == ["OK di Sale"]
    _ = chair("afterward")
    expect send("afterward", "REVOKE bea") == ["OK"]
    expect send("afterward", "INVITE bea bea self") == ["ERR ended"]
    expect write_bytes("afterward", queries, 5s).bytes() == at_the_end
  })
}

test "a revocation leaves the same name's code for another reading alone" {
  with_server(() => {
    codes = end_sale("CANCEL")
    (token, number) = each((nora_token, 2), (olga_token, 1))
    _ = send("other", "NOTARY {token}\nNEW Gift\nCHAIR {number}\nPARTY bea buyer self")
    _ = send("other", "INVITE bea bea self\nCANCEL")
    expect send("other", "REVOKE bea") == ["OK"]
    expect send("bea", "PING") == ["OK"]
    expect send("bea again", "JOIN {codes["bea"]}") == ["OK bea Sale"]
  })
}

test "someone who joined after the end gets no answer once their code is revoked" {
  with_server(() => {
    codes = end_sale("CANCEL")
    (sent_before, sent_after) = each(("", ""), ("", "RECORD\n"), ("REC", "ORD\n"))
    expect lines_of(write_bytes("thief", "JOIN {codes["dan"]}\n{sent_before}", 1s))
      == ["OK dan Sale"]
    order("nora", "REVOKE dan")
    rest = write_bytes("thief", sent_after, 200ms)
    expect lines_of(rest) == ["BYE revoked"] and rest.is_closed()
  })
}

test "a revoked connection that has stopped reading gets no more answers, and is soon cut" {
  with_server(() => {
    codes = start_sale()
    join(codes, ["bea", "di"])
    answer_at_length()
    order("nora", "CANCEL")
    _ = send("thief", "JOIN {codes["dan"]}")
    _ = write_bytes("thief", "RECORD\nPING\n", 0s)
    wait(100ms)
    order("nora", "REVOKE dan")

    is_late = each(false, true)
    if is_late { wait(3s) }
    rest = write_bytes("thief", "", 1s)
    expect rest.is_closed()
    if is_late {
      expect not lines_of(rest).has("canceled")
    } else {
      expect lines_of(rest).last_items(2) == ["canceled", "BYE revoked"]
    }
  })
}

type Holder = bea | di | dan
type Aftermath = join(Holder) | revoke(Holder) | restart
type Aftermaths = List<Aftermath> where it.size <= 8

test "after the end, a code works just until it's revoked" (steps: Aftermaths) {
  set_time_limit(120s)
  with_server(() => {
    codes = end_sale("CANCEL")
    record = send("nora", "RECORD")
    var revoked = Set<Holder>()
    var connections = Map.of([Holder.bea, :di], holder => (holder, "{holder.name}"))
    for at, step in steps {
      name = "step {at}"
      match step {
        :join(holder) => {
          reply = send(name, "JOIN {codes[holder.name]}")
          expect reply == [if revoked.has(holder) { "ERR denied" } else { "OK {holder.name} Sale" }]
          if not revoked.has(holder) { connections[holder] = name }
        }
        :revoke(holder) => {
          _ = chair(name)
          expect send(name, "REVOKE {holder.name}") == ["OK"]
          revoked.add(holder)
          if connections.swap_remove(holder) is some(theirs) {
            expect receive(theirs) == ["BYE revoked"]
          }
        }
        :restart => {
          power_loss()
          start([])
          connections.clear()
        }
      }
    }

    wait(3s)
    for _, name in connections { expect send(name, "RECORD") == record }
  })
}
