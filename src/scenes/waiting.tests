// Scenes in which CLOSE has to wait for an objection that isn't on record.
import net
import server/scenarios { close, wait, write_bytes }
import /src/main { nora_token, olga_token, with_server }
import ./helpers/client {
  catch_up, join_slowly, lines_to_stall, longest_text, order, receive, reply_to, send,
}
import ./helpers/sale { code_from, go_through, join, plan, ready_to_close }

with scenarios

// ## Objections that the relay has yet to answer

const stalling_deed: List<Text> = List.filled(lines_to_stall, longest_text)

fn first_reply(arrived: scenarios.Reply) -> Text? {
  arrived.bytes().utf8_lossy().lines().first_where(line => not line.starts_with("* "))
}

// This keeps the explanation, and waits through any notices that come first.
fn reply_to_close() -> Text {
  arrived = scenarios.write_bytes_until("nora", "CLOSE\n", 10s, it => first_reply(it) is not none)
  first_reply(arrived) else panic("CLOSE got no reply")
}

// Has Nora send a CLOSE that has to get `ERR waiting`, and returns the callers that it names.
fn close_waits_for() -> Text {
  reply = reply_to_close()
  (start, callers) = reply.cut_last(' ')
  expect start == "ERR waiting there may be an objection from"
  callers else ""
}

// test/slow-callers.py has these two at their full size.
test "a reading doesn't close over an objection that waits behind a long deed" {
  with_server(silence: 1h, () => {
    bea = join_slowly(ready_to_close(stalling_deed)["bea"])
    listing =
      ["OK {lines_to_stall}"] + List.filled_by(lines_to_stall, at => "{at + 1} 1 {longest_text}")
    bea.add("DEED\n")
    wait(100ms)
    objects = each(true, false)
    bea.add(if objects { "OBJECT 1\n" } else { "PING\n" })
    wait(1s)
    if not objects { return order("nora", "CLOSE") }

    expect close_waits_for() == "bea"
    expect catch_up(bea) == listing + ["OK 1", "* objected 1 bea 1 1"]
    expect reply_to("nora", "CLOSE\nOBJECTIONS") == ["ERR unfinished", "OK 1", "1 bea 1 1 standing"]
  })
}

test "a reading doesn't close over an objection that waits behind the other side's questions" {
  with_server(silence: 1h, () => {
    bea = join_slowly(ready_to_close(["Sold."])["bea"])
    questions = List.filled_by(lines_to_stall, at => "{at}".pad_end(16_000, '?'))
    for question in questions {
      order("di", "ASK {question}")
      _ = receive("nora")
    }

    bea.add("PING\nOBJECT 1\nPING\n")
    wait(1s)
    expect close_waits_for() == "bea"
    expect catch_up(bea)
      == questions.map(it => "* asked di {it}") + ["OK", "OK 1", "* objected 1 bea 1 1", "OK"]
  })
}

// What keeps the relay from answering Bea.
type Holdup = deed | record | notices | saving

// The sale has to have `stalling_deed`.
fn hold_up(bea: net.Conn, holdup: Holdup) {
  match holdup {
    :deed => bea.add("DEED\n")
    :record => bea.add("RECORD\n")
    :notices => for _ in 0..lines_to_stall { order("nora", "READ 1") }
    :saving => {
      scenarios.set_disk_fault(:slow(1s))
      bea.add("ASK Why?\n")
    }
  }

  wait(100ms)
}

table Remark  | text: Str                | objects: Bool {
  ping        | "PING\n"                 | false
  question    | "ASK OBJECT 1\n"         | false
  listing     | "OBJECTIONS\n"           | false
  blank       | "\n"                     | false
  objection   | "OBJECT 1\n"             | true
  with_reason | "OBJECT 2 Trop élevé.\n" | true
  untidy      | " \t OBJECT  3 \r\n"     | true
}

type Remarks = List<Remark> where it.size <= 4

// Her remarks arrive in two parts, which may split a line anywhere.
test "whatever holds up a caller's requests, the reading closes just if none is an objection" (
  holdup: Holdup,
  remarks: Remarks,
  split: u8,
) {
  set_time_limit(120s)
  with_server(silence: 1h, () => {
    bea = join_slowly(ready_to_close(stalling_deed)["bea"])
    hold_up(bea, holdup)
    sent = remarks.map(it => it.text).join("")
    at = split % (sent.size + 1)
    for part in [sent.bytes[..at], sent.bytes[at..]] {
      bea.add(part)
      wait(10ms)
    }

    if remarks.any(it => it.objects) {
      expect close_waits_for() == "bea"
      _ = catch_up(bea)
      wait(10s)
      _ = receive("nora")
      expect reply_to("nora", "CLOSE") == ["ERR unfinished"]
    } else {
      expect reply_to_close() == "OK"
    }
  })
}

test "the closing waits for each caller who has sent too much to tell, until they catch up" {
  with_server(silence: 1h, () => {
    codes = ready_to_close(stalling_deed)
    callers = ["di", "bea"].map(person => join_slowly(codes[person]))
    pings = 14_000  // These take more than the 65,536 bytes that the relay reads ahead.
    for caller in callers { caller.add("DEED\n{"PING\n".repeat(pings)}") }
    wait(1s)
    expect close_waits_for() == "bea,di"
    for caller in callers { expect catch_up(caller).count(line => line == "OK") == pings }

    order("nora", "CLOSE")
  })
}

test "CLOSE's other refusals come before the wait" {
  with_server(silence: 1h, () => {
    codes = ready_to_close(stalling_deed)
    join(codes, ["dan"])
    bea = join_slowly(codes["bea"])
    bea.add("DEED\nOBJECT 1\n")
    (objector, refusal) = each(("di", "ERR unfinished"), ("dan", "ERR objected"))
    expect reply_to(objector, "OBJECT 1") == ["OK 1"]
    expect reply_to("nora", "CLOSE") == [refusal]
    expect reply_to("di", "CLOSE") == ["ERR forbidden"]
    expect reply_to("nora", "CANCEL\nCLOSE") == ["OK", "ERR ended"]
  })
}

test "the closing doesn't wait for the notary's own OBJECT" {
  with_server(() => {
    _ = ready_to_close(["Sold."])
    expect reply_to("nora", "CLOSE\nOBJECT 1") == ["OK", "ERR ended"]
  })
}

test "the closing waits for an objection behind a JOIN that's still being saved" {
  with_server(() => {
    codes = ready_to_close(["Sold."])
    scenarios.set_disk_fault(:slow(1s))
    (at_once, later) = each(("OBJECT 1\n", ""), ("", "OBJECT 1\n"))
    _ = write_bytes("dan", "JOIN {codes["dan"]}\n{at_once}", 100ms)
    _ = write_bytes("dan", later, 100ms)
    expect close_waits_for() == "dan"
  })
}

// ## Objections that the relay lost

// Sends lines while nothing can be saved, which ends the connection.
fn send_in_vain(connection: Str, lines: Str) {
  _ = receive(connection)
  scenarios.set_disk_fault(:full)
  expect reply_to(connection, lines) == ["ERR down"]
  scenarios.set_disk_fault(:ok)
  close(connection)
  wait(5s)
}

test "after an OBJECT or a JOIN that couldn't be saved, the closing waits for its sender's return" {
  with_server(silence: 1h, () => {
    codes = ready_to_close(["Sold."])
    request = each("OBJECT 1", "JOIN {codes["bea"]}")
    if request.starts_with("JOIN") { close("bea") }
    send_in_vain("bea", request)
    expect close_waits_for() == "bea"
    expect reply_to("nora", "RECORD").last_items(2) == ["left bea disconnected", "paused for bea"]
    expect plan() == ["read -", "done acme", "done bea"]

    join(codes, ["bea"])
    order("nora", "CLOSE")
  })
}

test "a substitution ends the wait for a lost objection, and the substitute starts afresh" {
  with_server(silence: 1h, () => {
    var codes = ready_to_close(["Sold."], deputies: [])
    send_in_vain("bea", "OBJECT 1")
    expect close_waits_for() == "bea"

    codes["al"] = code_from("SUBSTITUTE bea al")
    join(codes, ["al"])
    expect send("nora", "CLOSE") == ["ERR unfinished"]
    go_through([(1, 1)], ["al"])
    expect send("nora", "CLOSE")
      == ["OK", "* attested acme through di", "* attested bea through al", "* closed"]
    expect send("nora", "OBJECTIONS") == ["OK 0"]
  })
}

test "a caller who stops sending gets her replies, and an unfinished line is no objection" {
  with_server(() => {
    bea = join_slowly(ready_to_close(["Sold."], deputies: [])["bea"])
    bea.add("PING\nDEED\nOBJECT 1")
    Net.shutdown(bea)
    expect catch_up(bea) == ["OK", "OK 1", "1 1 Sold."]
    var rest = List<u8>()
    expect Net.read_some(bea, edit rest, 1) is :closed

    expect receive("nora") == ["* left bea disconnected", "* paused for bea"]
    expect send("nora", "RECORD").has("left bea disconnected")
    expect send("nora", "OBJECTIONS") == ["OK 0"]
    order("nora", "CLOSE")
  })
}

test "a lost objection holds up neither CANCEL, nor another reading with a caller of that name" {
  with_server(silence: 1h, () => {
    _ = ready_to_close(["Sold."])
    send_in_vain("bea", "OBJECT 1")
    (token, number) = each((nora_token, 2), (olga_token, 1))
    _ = send("other", "NOTARY {token}\nNEW Gift\nCHAIR {number}\nCLAUSE 1 A gift.")
    for (person, side) in [("bea", "buyer"), ("sam", "seller")] {
      order("other", "PARTY {person} {side} self")
      code = code_from("INVITE {person} {person} self", connection: "other")
      _ = send(side, "JOIN {code}")
    }

    order("other", "START\nREAD 1")
    for side in ["buyer", "seller"] { order(side, "ACK 1 1") }
    order("other", "CLOSE")
    expect close_waits_for() == "bea"
    order("nora", "CANCEL")
  })
}

test "the closing waits for a caller who froze, and was dropped with her objection unanswered" {
  with_server(silence: 5s, () => {
    codes = ready_to_close([longest_text])
    bea = join_slowly(codes["bea"])
    bea.add("{"DEED\n".repeat(lines_to_stall)}OBJECT 1\n")
    for _ in 0..8 {
      for other in ["nora", "di"] { order(other, "PING") }
      wait(800ms)
    }

    expect reply_to("nora", "STATUS").has("seat bea bea self absent")
    expect close_waits_for() == "bea"
    _ = send("bea again", "JOIN {codes["bea"]}")
    order("nora", "CLOSE")
  })
}

type Deputy = dan | dee

// How a connection ends with its last remark unanswered.
type Mishap = saving_fails | line_is_too_long | hangs_up_while_behind

type Turn =
  | joins(Deputy)
  | joins_in_vain(Deputy)
  | falls_behind(Deputy, Remark)
  | is_cut_off(Deputy, Remark, Mishap)
  | is_dismissed_and_invited(Deputy)
  | changes_role(Deputy)

type Turns = List<Turn> where it.size <= 4

// The sale has to have a clause of the longest kind.
fn fall_behind(code: Str, remark: Remark) -> net.Conn {
  socket = join_slowly(code)
  socket.add("{"DEED\n".repeat(lines_to_stall)}{remark.text}")
  wait(100ms)
  socket
}

fn cut_off(code: Str, remark: Remark, mishap: Mishap) {
  match mishap {
    :saving_fails => {
      _ = send("unlucky", "JOIN {code}")
      send_in_vain("unlucky", "ASK Why?\n{remark.text}")
    }
    :line_is_too_long => {
      socket = join_slowly(code)
      socket.add("ASK {"?".repeat(40_000)}\n{remark.text}")
      expect catch_up(socket) == ["BYE too_long"]
    }
    :hangs_up_while_behind => _ = fall_behind(code, remark)
  }
}

test "the closing waits for just those who may be objecting, until they're back or lose their seats" (
  turns: Turns,
) {
  set_time_limit(120s)
  with_server(silence: 1h, () => {
    var codes = ready_to_close([longest_text])
    var is_awaited = Map<Deputy, Bool>(), kept_open = List<net.Conn>()
    for turn in turns {
      match turn {
        :joins(who) => {
          kept_open.push(join_slowly(codes[who.name]))
          is_awaited[who] = false
        }
        :joins_in_vain(who) => {
          send_in_vain("unlucky", "JOIN {codes[who.name]}")
          is_awaited[who] = true
        }
        :falls_behind(who, remark) => {
          kept_open.push(fall_behind(codes[who.name], remark))
          is_awaited[who] = remark.objects
        }
        :is_cut_off(who, remark, mishap) => {
          cut_off(codes[who.name], remark, mishap)
          is_awaited[who] = remark.objects
        }
        :is_dismissed_and_invited(who) => {
          order("nora", "DISMISS {who.name}")
          codes[who.name] = code_from("INVITE {who.name} acme deputy")
          is_awaited[who] = false
        }
        :changes_role(who) => order("nora", "INVITE {who.name} acme director")
      }
    }

    wait(1s)
    awaited = Deputy.all.filter(who => is_awaited.get(who) == true).map(who => who.name).join(",")
    if awaited.is_empty() { order("nora", "CLOSE") } else { expect close_waits_for() == awaited }
  })
}
