// Helpers for every test that runs the real main, with a simulated disk, network and clock.
import json
import server/scenarios { HostProcess, peer_address, power_loss, read_file, write_file }
import /src/main
import /src/status { Status }

pub const arguments = "--config c.json --state state"

// Runs the story on a new machine that has this config. The worker isn't started yet.
pub fn with_config(text: Str, story: fn()) {
  scenarios.run(main.main, autostart: false, files: [("c.json", text)], story)
}

// Puts each fake service's URL in place of its name in angle brackets, such as <dns>.
pub fn with_urls_of(peers: [Str], template: Str) -> Text {
  var text: Text = template
  for peer in peers { text = text.replace("<{peer}>", peer_address(peer)) }
  text
}

pub fn reconfigure(from: Str, to: Str) {
  text = read_file("c.json") else panic("there's no config")
  expect text.contains(from)
  write_file("c.json", text.replace(from, to))
}

pub fn set_timing(fields: Str) { add_setting("timing", "\{{fields}}") }
pub fn set_grace(rounds: Int) { add_setting("grace_rounds", "{rounds}") }

fn add_setting(key: Str, value: Str) { reconfigure(`"owner":`, "\"{key}\": {value}, \"owner\":") }

pub type Ending = stopped | killed | power_cut

pub fn end_run(worker: HostProcess, ending: Ending) {
  match ending {
    :stopped => worker.signal(:term)
    :killed => worker.signal(:kill)
    :power_cut => power_loss()
  }

  expect worker.wait_for_exit(1s) is not none
}

pub fn saved_status() -> Status {
  json.decode<Status>(read_file("state/status.json") else panic("there's no status file"))
}

// The state of each name, in the config's order.
pub fn states() -> Text { saved_status().names.map(each => each.state).join(" ") }

// For IPv4, and then for IPv6.
pub fn bad_rounds() -> List<Int> { saved_status().addresses.map(each => each.bad_rounds) }
