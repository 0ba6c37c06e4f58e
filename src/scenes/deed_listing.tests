// Scenes in which someone lists the deed in one piece, with DEED.
import server/scenarios { close, start, wait, write_bytes }
import /src/main { nora_token, with_server }
import ./helpers/client { lines_of, lines_to_stall, order, receive, reply_to, send }
import ./helpers/sale { chair, code_from, go_through, join, new_reading, plan, ready_to_close }

with scenarios

const mill_lane: List<Text> = [
  "The price is 300,000 euros.",
  "A tenth of the price in [1] is due today.",
  "The keys pass on 1 May.",
]

const mill_lane_listing: List<Text> = [
  "OK 3",
  "1 1 The price is 300,000 euros.",
  "2 1 A tenth of the price in [1] is due today.",
  "3 1 The keys pass on 1 May.",
]

test "the notary can list a deed as she drafts it" {
  with_server(() => {
    new_reading()
    expect send("nora", "DEED") == ["OK 0"]
    order("nora", "CLAUSE 1 The café is sold as seen.")
    expect send("nora", "DEED") == ["OK 1", "1 1 The café is sold as seen."]
    expect send("nora", "DEED 1") == ["ERR unknown"]
    expect send("desk", "NOTARY {nora_token}\nDEED") == ["OK nora", "ERR unknown"]
  })
}

test "anyone in a reading can list its deed, which tells nobody and saves nothing" {
  with_server(() => {
    _ = ready_to_close(mill_lane)
    record = send("nora", "RECORD")
    saved = scenarios.stored_rows()
    for viewer in ["bea", "nora"] { expect send(viewer, "DEED") == mill_lane_listing }
    for person in ["bea", "di", "nora"] { expect receive(person) == [] }
    expect send("nora", "RECORD") == record
    expect scenarios.stored_rows() == saved
    expect send("bea", "SHOW 1") == ["ERR forbidden"]
  })
}

test "a closed deed is listed as it was acknowledged, even after a restart" {
  with_server(() => {
    codes = ready_to_close(mill_lane)
    order("nora", "AMEND 1 The price is 290,000 euros.")
    go_through([(1, 2), (2, 2)], ["bea", "di"])
    order("nora", "CLOSE")
    scenarios.kill()
    start([])
    expect send("later", "JOIN {codes["bea"]}") == ["OK bea Sale"]
    expect send("later", "DEED") == [
      "OK 3",
      "1 2 The price is 290,000 euros.",
      "2 2 A tenth of the price in [1] is due today.",
      "3 1 The keys pass on 1 May.",
    ]
  })
}

test "seeing a clause in the deed isn't hearing it" {
  with_server(() => {
    join(ready_to_close(mill_lane), ["dan"])
    before = plan()
    expect send("dan", "DEED") == mill_lane_listing
    expect send("dan", "ACK 1 1") == ["ERR unheard"]
    expect plan() == before
  })
}

test "the deed can be listed during a pause, and after a cancellation" {
  with_server(() => {
    _ = ready_to_close(mill_lane)
    close("di")
    expect receive("bea").has("* paused for acme")
    expect send("bea", "DEED") == mill_lane_listing
    order("nora", "CANCEL")
    expect reply_to("bea", "DEED") == mill_lane_listing
  })
}

test "a caller's deed leaves out each new or amended text until it's read, and no other" {
  with_server(() => {
    codes = ready_to_close(mill_lane)
    order("nora", "AMEND 1 The price is 290,000 euros.")
    order("nora", "CLAUSE 4 No pets.")
    price = "1 2 The price is 290,000 euros."
    deposit = "2 2 A tenth of the price in [1] is due today."
    keys = "3 1 The keys pass on 1 May."
    expect send("nora", "DEED") == ["OK 4", price, deposit, keys, "4 1 No pets."]
    expect reply_to("bea", "DEED") == ["OK 4", "1 2", deposit, keys, "4 1"]

    order("nora", "READ 1")
    expect reply_to("bea", "DEED") == ["OK 4", price, deposit, keys, "4 1"]

    order("nora", "CANCEL")
    scenarios.kill()
    start([])
    expect send("later", "JOIN {codes["dan"]}\nDEED")
      == ["OK dan Sale", "OK 4", price, deposit, keys, "4 1"]
  })
}

test "a caller sees no text of a draft" {
  with_server(() => {
    new_reading()
    order("nora", "PARTY bea buyer self")
    _ = send("bea", "JOIN {code_from("INVITE bea bea self")}")
    expect send("bea", "DEED") == ["OK 0"]
    order("nora", "CLAUSE 1 No pets.")
    expect reply_to("bea", "DEED") == ["OK 1", "1 1"]
  })
}

// Gives the sale this many clauses of the longest kind, and reads them out. Returns their listing.
fn read_long_deed(size: Int) -> List<Text> {
  var listing: List<Text> = ["OK {size}"]
  for number in 1..=size {
    text = "{number}".pad_end(16_000, 'x')
    (verb, version) = match number {
      1 | 3 => ("AMEND", 2)
      2 => ("AMEND", 3)
      else => ("CLAUSE", 1)
    }

    expect reply_to("nora", "{verb} {number} {text}\nREAD {number}") == ["OK", "OK"]
    for person in ["bea", "di"] { order(person, "PING") }
    listing.push("{number} {version} {text}")
  }

  listing
}

test "nobody waits while a slow caller takes the largest deed, and notices come after it" {
  set_time_limit(120s)
  with_server(() => {
    _ = ready_to_close(mill_lane)
    listing = read_long_deed(500)
    _ = write_bytes("bea", "DEED\n", 0s)
    wait(500ms)
    expect lines_of(write_bytes("nora", "ANSWER One moment.\n", 200ms))
      == ["OK", "* answered One moment."]
    wait(500ms)
    expect receive("bea") == listing + ["* answered One moment."]
  })
}

test "a deed doesn't change while a slow caller takes it" {
  with_server(() => {
    _ = ready_to_close(mill_lane)

    // The relay stalls before it gets to these three clauses.
    (reread, amended, unread) = (lines_to_stall + 1, lines_to_stall + 2, lines_to_stall + 3)
    var listing = read_long_deed(unread)
    order("nora", "AMEND {unread} Unread.")
    listing[unread] = "{unread} 2"
    _ = receive("bea")
    _ = write_bytes("bea", "DEED\n", 0s)
    wait(100ms)
    for command in [
      "AMEND {reread} No.",
      "READ {reread}",
      "AMEND {amended} No.",
      "READ {unread}",
      "CLAUSE {unread + 1} More.",
    ] {
      order("nora", command)
    }

    expect receive("bea").first_items(listing.size + 1)
      == listing + ["* amended {reread} voids {reread}"]
  })
}

test "an unread text doesn't change while the notary takes the deed, though she amends it" {
  with_server(() => {
    _ = ready_to_close(mill_lane)
    last = lines_to_stall + 1
    var listing = read_long_deed(last)
    order("nora", "AMEND {last} Unread.")
    listing[last] = "{last} 2 Unread."
    _ = write_bytes("nora", "DEED\n", 0s)
    wait(100ms)
    _ = chair("laptop")
    order("laptop", "AMEND {last} No.")
    expect receive("nora") == listing + ["* left notary replaced", "BYE replaced"]
  })
}
