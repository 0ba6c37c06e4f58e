// Scenes in which a client stays silent, or sends PING so as not to be.
import net
import tasks
import server/scenarios { wait, write_bytes }
import /src/main { nora_token, olga_token, with_server }
import ./helpers/client {
  catch_up, join_slowly, lines_of, lines_to_stall, longest_text, order, receive, reply_to, send,
}
import ./helpers/sale { new_reading, ready_to_close }

with scenarios

// ## PING

test "a notary can PING once she has signed in, but not before" {
  with_server(() => {
    expect send("nora", "NOTARY {nora_token}\nPING\nLIST") == ["OK nora", "OK", "OK 0"]
    reply = write_bytes("stranger", "PING\n", 1s)
    expect lines_of(reply) == ["ERR unknown"] and reply.is_closed()
  })
}

const career: List<Text> = [
  "NOTARY {nora_token}",
  "LIST",
  "CHAIR 1",
  "NEW Sale",
  "CHAIR 1",
  "PARTY bea buyer self",
  "PARTY sam seller self",
  "CLAUSE 1 Sold.",
  "START",
  "CANCEL",
]

test "wherever a signed-in client has got to, PING gets OK and keeps it connected" {
  with_server(() => {
    for request in career {
      _ = send("nora", request)
      for _ in 0..2 {
        wait(40s)
        expect send("nora", "PING") == ["OK"]
      }
    }
  })
}

test "PING gets a bare OK in each of two notaries' readings" {
  with_server(() => {
    new_reading()
    expect send("olga", "NOTARY {olga_token}\nNEW Gift\nCHAIR 1").has("OK notary Gift")
    expect write_bytes(each("nora", "olga"), "PING\n", 5s).bytes() == "OK\n"
  })
}

// ## Silence

test "a frozen caller drops out, though the notary keeps reading to her" {
  with_server(silence: 5s, () => {
    bea = join_slowly(ready_to_close([longest_text])["bea"])
    bea.add("OBJECT 1\n")
    deadline = Clock.monotonic() + 7s
    expect catch_up(bea)[0] == "OK 1"
    while Clock.monotonic() + 1200ms < deadline {
      order("di", "PING")
      _ = send("nora", "READ 1")
      wait(900ms)
    }

    _ = receive("nora")
    expect reply_to("nora", "READ 1\nOVERRULE 1 No.") == ["ERR paused", "ERR paused"]
    expect reply_to("nora", "RECORD").last_items(2) == ["left bea disconnected", "paused for bea"]
  })
}

// What a client is being sent. It takes 64 KB a second, which keeps it behind with the long ones.
type Traffic = nothing | short_notices | long_notices | listings
type Utterance = nothing | ping | part_of_a_line
type Utterances = List<Utterance> where it.size <= 8

// There's an utterance each second, and then none.
test "whatever someone is being sent, they drop out just when they've been silent" (
  is_notary: Bool,
  traffic: Traffic,
  utterances: Utterances,
) {
  set_time_limit(120s)
  with_server(silence: 3500ms, () => {
    codes = ready_to_close([longest_text])
    name = if is_notary { "notary" } else { "bea" }
    client = net.connect("127.0.0.1", scenarios.port)
    client.add(if is_notary { "NOTARY {nora_token}\nCHAIR 1\n" } else { "JOIN {codes["bea"]}\n" })
    if traffic is :listings { client.add("DEED\n".repeat(100)) }
    var tick = Clock.monotonic(), seconds_silent = 0
    for utterance in utterances + List.filled(4, Utterance.nothing) {
      order(if is_notary { "bea" } else { "nora" }, "PING")
      request = match traffic {
        :nothing | :listings => "PING"
        :short_notices => "ASK Why?"
        :long_notices => "{"ASK {"?".repeat(16_000)}\n".repeat(lines_to_stall)}PING"
      }

      expect not send("di", request).has("* left {name} disconnected")
      var taken = List<u8>()
      _ = tasks.limit_waits(10ms, () => Net.read(client, edit taken, 64 << 10))
      tick += 1s
      wait(tick - Clock.monotonic())
      seconds_silent += 1
      if utterance is not :nothing {
        client.add(if utterance is :ping { "PING\n" } else { " " })
        seconds_silent = 0
      }

      if seconds_silent == 3 { break }
    }

    wait(2300ms)
    expect receive("di").has("* left {name} disconnected")
  })
}

test "a silent caller drops out even while her request is being saved" {
  with_server(silence: 5s, () => {
    _ = ready_to_close(["Sold."])
    scenarios.set_disk_fault(:slow(9s))
    _ = write_bytes("bea", "ASK Why?\n", 0s)
    var lines = List<Text>()
    for second in 1..=30 {
      wait(1s)
      _ = write_bytes("di", "PING\n", 0s)
      lines += lines_of(write_bytes("nora", if second == 7 { "READ 1\n" } else { "PING\n" }, 0s))
      if second == 7 { scenarios.set_disk_fault(:ok) }
    }

    expect lines.has("ERR paused") and lines.has("* paused for bea")
  })
}

test "once a reading has ended, a silent client may take as long as it needs over a reply" {
  with_server(silence: 5s, () => {
    bea = join_slowly(ready_to_close([longest_text])["bea"])
    deeds = 40  // At 64 KB a second, these take twice as long as she may be silent.
    bea.add("DEED\n".repeat(deeds))
    order("nora", "CLOSE")
    var taken = List<u8>()
    while taken.size < deeds * longest_text.size {
      wait(1s)
      expect Net.read(bea, edit taken, 64 << 10) is :ok(_)
    }

    _ = catch_up(bea)
    bea.add("PING\n")
    expect catch_up(bea) == ["OK"]
    wait(5s)
    expect catch_up(bea) == ["BYE silent"]
  })
}
