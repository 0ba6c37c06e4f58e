// Scenes that start from what an earlier build saved, which is in the folders beside this file.
import server/scenarios
import /src/main { with_server }
import ./helpers/client { order, receive, reply_to, send }
import ./helpers/sale { chair, go_through, plan, record_afterward }

with scenarios

// This was saved by a relay that still accepted unclear references and hidden characters.
const old_sale = embed "old_sale/"

test "texts that would now be refused can still be read, acknowledged and closed" {
  with_server(old_sale, () => {
    expect chair("nora") == ["OK notary Sa\u{200b}le", "* joined notary"]
    expect send("nora", "RECORD") == [
      "OK 12",
      "created nora Sa\u{200b}le",
      "joined notary",
      "party bea buyer 1 self",
      "party sam seller 1 self",
      "appointed bea bea self",
      "appointed sam sam self",
      "drafted 1",
      "drafted 2",
      "started",
      "paused for bea,sam",
      "left notary restart",
      "joined notary",
    ]

    _ = send("bea", "JOIN 8736e8335821c68abf1c119a58a85041")
    _ = send("sam", "JOIN d91ca192b156795ee2812221f74cf450")
    for (number, text) in [(1, "The price\u{200b} is 100."), (2, "See [1.2].")] {
      order("nora", "READ {number}")
      for person in ["bea", "sam"] {
        expect receive(person).has("* read {number} 1 to bea,sam {text}")
        order(person, "ACK {number} 1")
      }
    }

    order("nora", "CLOSE")
  })
}

// This was saved by a relay that had no objections, and was killed with everyone present. Di and
// Bea had acknowledged both clauses.
const old_agreed_sale = embed "old_agreed_sale/"

test "a reading that was saved before there were objections opens as it was" {
  with_server(old_agreed_sale, () => {
    expect record_afterward() == [
      "OK 30",
      "created nora Sale",
      "joined notary",
      "party acme seller 1 director or 2 deputy",
      "party bea buyer 1 self",
      "appointed bea bea self",
      "appointed di acme director",
      "appointed dan acme deputy",
      "appointed dot acme deputy",
      "drafted 1",
      "drafted 2",
      "started",
      "paused for acme,bea",
      "joined bea",
      "joined di",
      "resumed",
      "joined dan",
      "joined dot",
      "read 1 1 to bea,dan,di,dot The price is 100.",
      "acknowledged bea 1 1",
      "acknowledged di 1 1",
      "read 2 1 to bea,dan,di,dot A tenth of [1] is due now.",
      "acknowledged bea 2 1",
      "acknowledged di 2 1",
      "left notary restart",
      "paused for notary",
      "left bea restart",
      "left di restart",
      "left dan restart",
      "left dot restart",
      "joined notary",
    ]

    order("afterward", "CLOSE")
  })
}

test "a reading that was saved before there were objections has none, and can take some" {
  with_server(old_agreed_sale, () => {
    _ = chair("nora")
    expect send("nora", "OBJECTIONS") == ["OK 0"]
    _ = send("bea", "JOIN 84c4d6da264a7788169080fb5e389662")
    expect reply_to("bea", "OBJECT 2") == ["OK 1"]
    expect plan() == [
      "read 2",
      "done acme",
      "owes bea bea present hear 2 ack -",
      "objection 1 bea present clause 2",
    ]
  })
}

test "a deed that an earlier build read out can be listed" {
  with_server(old_agreed_sale, () => {
    _ = send("bea", "JOIN 84c4d6da264a7788169080fb5e389662")
    expect reply_to("bea", "DEED")
      == ["OK 2", "1 1 The price is 100.", "2 1 A tenth of [1] is due now."]
  })
}

test "a deed that an earlier build only drafted is listed as it was saved, and only to the notary" {
  with_server(old_sale, () => {
    _ = chair("nora")
    expect send("nora", "DEED") == ["OK 2", "1 1 The price\u{200b} is 100.", "2 1 See [1.2]."]
    _ = send("bea", "JOIN 8736e8335821c68abf1c119a58a85041")
    expect send("bea", "DEED") == ["OK 2", "1 1", "2 1"]
  })
}

// This was saved by a relay that let Bea, the buyer's namesake, sit for the seller Acme.
const old_namesake_sale = embed "old_namesake_sale/"

test "a saved seat against a namesake stays and can close, but can't be given anew" {
  with_server(old_namesake_sale, () => {
    _ = chair("nora")
    _ = send("bea", "JOIN 3dce19ca36438fa3c995c8ddfb4a90f8")
    _ = send("al", "JOIN 7c679e111afc1d95f8b4064e430389b5")
    expect reply_to("nora", "INVITE bea acme director") == ["OK"]
    expect send("nora", "INVITE bea acme deputy") == ["ERR both_sides"]
    go_through([(1, 1)], ["bea", "al"])
    expect send("nora", "CLOSE")
      == ["OK", "* attested acme through bea", "* attested bea through al", "* closed"]
  })
}
