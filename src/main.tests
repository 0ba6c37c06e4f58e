// Runs the real main on a simulated network, disk and clock, for the tests in scenes/.
import server/scenarios

pub const nora_token = "nora-0123456789abcdef"
pub const olga_token = "olga-0123456789abcdef"

// `saved` has the name and the bytes of each file that's already in the relay's folder.
pub fn with_server(saved: [(Str, [u8])] = [], silence: Duration? = none, scenario: fn()) {
  paths = saved.map(((name, _)) => "data/{name}")
  flags = "--listen 127.0.0.1:8090 {silence.map(it => "--silence {it}") else ""}"
  scenarios.run(
    main,
    settings: flags.words().list() + ["NOTARIES=nora:{nora_token},olga:{olga_token}"],
    files: List.filled_by(saved.size, at => (paths[at][..], saved[at].1)),
    scenario,
  )
}
