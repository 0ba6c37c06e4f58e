// Scenes in which the notary lists the parties and drafts the clauses.
import server/scenarios { close }
import /src/main { with_server }
import ./helpers/client { order, receive, reply_to, send }
import ./helpers/sale { code_from, go_through, join, new_reading, whole_deed }

with scenarios

// ## Parties

test "the notary lists the parties, each with its side and who may act for it" {
  with_server(() => {
    new_reading()
    expect send("nora", "PARTY acme seller director or 2 deputy")
      == ["OK", "* party acme seller 1 director or 2 deputy"]
    expect send("nora", "PARTY acme buyer self") == ["ERR exists"]
    expect send("nora", "PARTY bea lender self") == ["ERR bad"]
    expect send("nora", "PARTY bea buyer") == ["ERR bad"]
  })
}

test "a caller joins with a code, and can't do the notary's work" {
  with_server(() => {
    new_reading()
    order("nora", "PARTY bea buyer self")
    code = code_from("INVITE bea bea self")
    expect send("bea", "JOIN {code}") == ["OK bea Sale", "* joined bea"]
    expect receive("nora") == ["* joined bea"]
    expect send("bea", "INVITE mal bea self") == ["ERR forbidden"]
    close("bea")
    expect receive("nora") == ["* left bea disconnected"]
  })
}

test "one person can stand for two buyers with one code, but not for a seller too" {
  with_server(() => {
    new_reading()
    for party in ["bea buyer agent", "ben buyer agent", "sam seller agent"] {
      order("nora", "PARTY {party}")
    }

    _ = code_from("INVITE al bea agent")
    expect send("nora", "INVITE al ben agent") == ["OK", "* appointed al ben agent"]
    expect send("nora", "INVITE al sam agent") == ["ERR both_sides"]
    expect send("nora", "INVITE cy sam boss") == ["ERR no_role"]
    expect send("nora", "INVITE cy zed agent") == ["ERR no_party"]
    expect send("nora", "INVITE notary sam agent") == ["ERR bad"]
  })
}

test "nobody is seated against a party of their own name" {
  with_server(() => {
    new_reading()
    order("nora", "PARTY acme seller director")
    order("nora", "PARTY bea buyer self or attorney")
    expect send("nora", "INVITE bea acme director") == ["ERR both_sides"]
    expect send("nora", "INVITE acme bea attorney") == ["ERR both_sides"]
    expect send("nora", "INVITE bea acme deputy") == ["ERR no_role"]

    code = code_from("INVITE di acme director")
    expect send("nora", "SUBSTITUTE di bea") == ["ERR both_sides"]
    expect reply_to("di", "JOIN {code}") == ["OK di Sale"]
    expect reply_to("nora", "STATUS").has("seat acme di director present")

    expect send("nora", "PARTY di buyer self") == ["ERR both_sides"]
    order("nora", "DISMISS di")
    expect send("nora", "PARTY di buyer self") == ["ERR both_sides"]
    order("nora", "PARTY di seller self")
    expect send("nora", "PARTY di buyer self") == ["ERR exists"]
    expect code_from("INVITE bea bea self").size == 32
  })
}

// ## Clauses

test "the notary drafts and amends clauses, whose texts aren't relayed until they're read" {
  with_server(() => {
    new_reading()
    expect send("nora", "CLAUSE 1 The price is 100.") == ["OK", "* drafted 1"]
    expect send("nora", "CLAUSE 2 A tenth of [1] is due now.") == ["OK", "* drafted 2"]
    expect send("nora", "AMEND 1 The price is 90.") == ["OK", "* amended 1 voids 1,2"]
    expect send("nora", "SHOW 1") == ["OK 1 version 2 refers - The price is 90."]
    expect send("nora", "SHOW 2") == ["OK 2 version 2 refers 1 A tenth of [1] is due now."]
    expect send("nora", "SHOW 3") == ["ERR no_clause"]

    order("nora", "PARTY bea buyer self")
    _ = send("bea", "JOIN {code_from("INVITE bea bea self")}")
    expect send("bea", "SHOW 1") == ["ERR forbidden"]
  })
}

const unclear_texts: List<Text> = [
  "See [1.2].",
  "See [1(a)].",
  "See [1, 2].",
  "See [ 1 ].",
  "Pay [300,000].",
  "As in clause 1.",
  "CLAUSES 1 and 2 apply.",
  "See subclause 2.",
  "Clause\u{a0}1",
  "[1\u{200d}]",
]

test "a clause or an amendment with an unclear reference is refused, and changes nothing" {
  with_server(() => {
    new_reading()
    var codes = Map<Text, Text>()
    for (person, side) in [("bea", "buyer"), ("sam", "seller")] {
      order("nora", "PARTY {person} {side} self")
      codes[person] = code_from("INVITE {person} {person} self")
    }

    order("nora", "CLAUSE 1 The price is 100.")
    order("nora", "CLAUSE 2 No pets.")
    record = send("nora", "RECORD")
    for text in unclear_texts { expect send("nora", "CLAUSE 3 {text}") == ["ERR unclear"] }
    expect send("nora", "STATUS").has("clauses 2")
    expect send("nora", "RECORD") == record

    clear = "Under clause [1](a), clause no. 2 of the lease [sic] and [2019] UKSC 4."
    order("nora", "CLAUSE 3 {clear}")
    expect send("nora", "SHOW 3") == ["OK 3 version 1 refers 1 {clear}"]

    order("nora", "START")
    join(codes, ["bea", "sam"])
    go_through(whole_deed, ["bea", "sam"])
    expect send("nora", "AMEND 2 As in [1.2].") == ["ERR unclear"]
    expect send("nora", "SHOW 2") == ["OK 2 version 1 refers - No pets."]
    order("nora", "CLOSE")
  })
}
