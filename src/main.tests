// These tests run the real main on a simulated network, disk and clock.
import server/scenarios { checkpoint, power_loss, send_sigterm, start, write_bytes }

with scenarios

const nora_token = "nora-0123456789abcdef"
const olga_token = "olga-0123456789abcdef"

fn with_server(scenario: fn()) {
  scenarios.run(
    main,
    settings: ["--listen", "127.0.0.1:8090", "NOTARIES=nora:{nora_token},olga:{olga_token}"],
    scenario,
  )
}

// Sends a request on the named connection, which stays open, and returns the lines that arrive.
fn send(connection: Str, request: Str) -> List<Text> {
  lines_of(write_bytes(connection, "{request}\n", 5s))
}

fn lines_of(reply: scenarios.Reply) -> List<Text> {
  reply.bytes().utf8_lossy().lines().map(line => "{line}")
}

// ## Signing in

test "each notary has readings of her own, which survive a power failure" {
  with_server(() => {
    expect send("nora", "NOTARY {nora_token}") == ["OK nora"]
    expect send("nora", "NEW Sale of 12 Mill Lane") == ["OK 1"]
    expect send("nora", "NEW Lease") == ["OK 2"]
    expect send("olga", "NOTARY {olga_token}") == ["OK olga"]
    expect send("olga", "NEW Gift") == ["OK 1"]

    power_loss()
    start([])
    expect send("again", "NOTARY {nora_token}\nLIST")
      == ["OK nora", "OK 2", "1 Sale of 12 Mill Lane", "2 Lease"]
  })
}

test "a wrong greeting closes the connection, and the lines after it aren't run" {
  with_server(() => {
    (greeting, refusal) = each(("NOTARY guess", "ERR denied"), ("HELLO", "ERR unknown"))
    reply = write_bytes("stranger", "{greeting}\nNOTARY {nora_token}\nNEW Forgery\n", 1s)
    expect lines_of(reply) is [only] and only.starts_with(refusal)
    expect reply.is_closed()
    expect send("nora", "NOTARY {nora_token}\nLIST") == ["OK nora", "OK 0"]
  })
}

test "a shutdown doesn't wait for an idle client" {
  with_server(() => {
    expect send("nora", "NOTARY {nora_token}") == ["OK nora"]
    since = checkpoint()
    send_sigterm()
    expect since.exit_codes() == [0]
    expect checkpoint().at - since.at < 1000
  })
}
