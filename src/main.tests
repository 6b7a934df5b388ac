// These tests run the real main against fake services, with a simulated disk, network and clock.
import json
import server/scenarios {
  FakeResponse, HostProcess, PeerRequest, Peers, peer_address, read_file, run_command,
  set_disk_fault, set_peer, start_command, wait,
}

with scenarios

// ## The fake services

shared type Internet {
  // What each witness answers.
  sights: Map<Text, Text> =
    Map.of_pairs([("w1", "8.8.8.8\n"), ("w2", "008.8.8.8"), ("w3", "8.8.8.8"), ("w6", "2A00::1")]),
}

Internet is Peers {
  fn respond(edit self, request: PeerRequest) -> FakeResponse {
    sight = @sights.get(request.peer) else panic("an unknown service was called")
    if request.peer != "w3" { return FakeResponse { body: sight } }

    expect request.route == ["GET", "ip"] and request.query.get("format") == "json"
    FakeResponse { body: json.object().put("ip", sight).finish() }
  }
}

with Peers = Internet {}

// ## Running the worker

const arguments = "--config c.json --state state"

fn config_text() -> Text {
  var text: Text = `
    {
      "owner": "office",
      "witnesses": [
        {"url": "<w1>"}, {"url": "<w2>"}, {"url": "<w3>/ip?format=json", "field": "ip"},
        {"url": "<w6>", "family": "ipv6"}
      ],
      "providers": [
        {
          "name": "acme", "url": "<acme>/v4", "token": "acme-placeholder",
          "limit": {"requests": 100, "per": 60},
          "zones": [{"id": "z", "ipv4": ["vpn.example.com"], "ipv6": ["vpn.example.com"]}]
        },
        {
          "name": "bolt", "url": "<bolt>/v4", "token": "bolt-placeholder",
          "limit": {"requests": 200, "per": 60},
          "zones": [{"id": "z", "ipv4": ["mail.example.net"]}]
        }
      ]
    }
    `
  for peer in ["w1", "w2", "w3", "w6", "acme", "bolt"] {
    text = text.replace("<{peer}>", peer_address(peer))
  }

  text
}

fn in_office(story: fn()) {
  scenarios.run(main, autostart: false, files: [("c.json", config_text())], story)
}

// Starts the worker, and gives it time to publish.
fn start_worker() -> HostProcess {
  worker = start_command(arguments)
  wait(30s)
  worker
}

fn move_to(text: Str) {
  for peer in ["w1", "w2", "w3"] { Peers.sights[peer] = text }
}

fn saved_status() -> status.Status {
  json.decode<status.Status>(read_file("state/status.json") else panic("there's no status file"))
}

// ## Witnesses

test "the status follows the majority" {
  in_office(() => {
    Peers.sights["w1"] = "9.9.9.9"
    _ = start_worker()
    expect saved_status().addresses.map(each => each.verdict)
      == ["a majority sees 8.8.8.8", "a majority sees 2a00::1"]

    set_peer("w2", each(:down, :stall, :status(500)))
    wait(1m)
    expect saved_status().addresses[0].address is none
    expect saved_status().witnesses[1].problem is not none
  })
}

// ## Starting and stopping

test "a second worker is refused until the first has stopped" {
  in_office(() => {
    first = start_worker()
    second = run_command(arguments)
    expect second.exit_code == 2 and second.stderr.contains("another worker")

    first.signal(:term)
    expect first.wait_for_exit(1s) == 143
    expect start_worker().exit_code() is none
  })
}

test "the status is saved once a full disk has room again" {
  in_office(() => {
    worker = start_worker()
    set_disk_fault(:full)
    move_to("9.9.9.9")
    wait(1m)
    expect worker.stderr().contains("can't save the status")

    set_disk_fault(:ok)
    wait(11s)
    expect saved_status().addresses[0].verdict == "a majority sees 9.9.9.9"
  })
}
