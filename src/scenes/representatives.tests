// Scenes in which those who act for a party change, and what STATUS and PLAN then say.
import server/scenarios { close }
import /src/main { with_server }
import ./helpers/client { order, receive, reply_to, send }
import ./helpers/sale { code_from, go_through, join, plan, start_sale, whole_deed }

with scenarios

// ## Substitutions

test "a substitute takes the seat, but none of its acknowledgments" {
  with_server(() => {
    var codes = start_sale()
    join(codes, ["bea", "di"])
    go_through(whole_deed, ["bea", "di"])
    codes["sue"] = code_from("SUBSTITUTE di sue")
    expect receive("di") == ["* dismissed di", "* left di dismissed", "BYE dismissed"]
    expect send("di again", "JOIN {codes["di"]}") == ["ERR denied"]

    join(codes, ["sue"])
    expect send("nora", "CLOSE") == ["ERR unfinished"]
    go_through(whole_deed, ["sue"])
    expect send("nora", "CLOSE").has("* attested acme through sue")
  })
}

test "a substitution that's refused leaves the seat as it was" {
  with_server(() => {
    join(start_sale(), ["bea", "di"])
    expect send("nora", "SUBSTITUTE di bea") == ["ERR both_sides"]
    expect send("nora", "SUBSTITUTE di dan") == ["ERR seated"]
    expect send("nora", "SUBSTITUTE di di") == ["ERR seated"]
    expect send("nora", "SUBSTITUTE zed sue") == ["ERR no_person"]
    go_through([(1, 1)], ["di"])
  })
}

test "someone who was dismissed can come back with a new code, but not for the other side" {
  with_server(() => {
    codes = start_sale()
    expect send("nora", "DISMISS dan") == ["OK", "* dismissed dan"]
    expect send("nora", "INVITE dan bea self") == ["ERR both_sides"]
    new_code = code_from("INVITE dan acme deputy")
    expect send("thief", "JOIN {codes["dan"]}") == ["ERR denied"]
    expect reply_to("dan", "JOIN {new_code}") == ["OK dan Sale"]
  })
}

test "what was acknowledged in one role doesn't count for another" {
  with_server(() => {
    join(start_sale(), ["bea", "dan", "dee"])
    go_through(whole_deed, ["bea", "dan"])
    order("nora", "INVITE dan acme director")
    expect send("nora", "CLOSE") == ["ERR unfinished"]
    go_through(whole_deed, ["dan"])
    order("nora", "CLOSE")
  })
}

// ## Who must hear what

test "the status shows who is there" {
  with_server(() => {
    join(start_sale(), ["bea", "dan"])
    expect send("bea", "STATUS") == [
      "OK 9",
      "stage paused",
      "clauses 3",
      "notary present",
      "party acme seller absent 1 director or 2 deputy",
      "seat acme di director absent",
      "seat acme dan deputy present",
      "seat acme dee deputy absent",
      "party bea buyer present 1 self",
      "seat bea bea self present",
    ]
  })
}

test "the plan follows a dropout, a return and an amendment" {
  with_server(() => {
    codes = start_sale()
    join(codes, ["bea", "di"])
    go_through([(1, 1), (2, 1)], ["bea", "di"])
    go_through([(3, 1)], ["bea"])
    expect plan() == ["read -", "owes acme di present hear - ack 3", "done bea"]

    close("di")
    _ = receive("nora")
    expect plan() == ["read 3", "owes acme di absent hear 3 ack -", "done bea"]

    join(codes, ["dan", "dee"])
    expect plan() == [
      "read 1,2,3",
      "owes acme dan present hear 1,2,3 ack -",
      "owes acme dee present hear 1,2,3 ack -",
      "done bea",
    ]

    join(codes, ["di"])
    go_through([(3, 1)], ["di"])
    expect plan() == ["read -", "done acme", "done bea"]

    order("nora", "AMEND 1 The price is 90.")
    expect plan()
      == ["read 1,2", "owes acme di present hear 1,2 ack -", "owes bea bea present hear 1,2 ack -"]
  })
}

test "the plan follows a substitution, and says when a party has too few seats" {
  with_server(() => {
    join(start_sale(), ["bea", "di"])
    go_through(whole_deed, ["bea", "di"])
    _ = code_from("SUBSTITUTE bea al")
    expect plan() == ["read 1,2,3", "done acme", "owes bea al absent hear 1,2,3 ack -"]
    for person in ["di", "dan"] { order("nora", "DISMISS {person}") }
    expect plan()[1] == "short acme"
  })
}

test "the plan doesn't replace someone who left after acknowledging everything" {
  with_server(() => {
    join(start_sale(deputies: ["dan", "dee", "dev"]), ["bea", "dan", "dee", "dev"])
    go_through(whole_deed, ["bea", "dan"])
    go_through([(1, 1)], ["dee"])
    close("dan")
    _ = receive("nora")
    expect plan() == ["read -", "owes acme dee present hear - ack 2,3", "done bea"]
  })
}
