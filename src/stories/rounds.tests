// What the witnesses' rounds lead to, with and without a grace.
import server/scenarios { Peers, set_peer, start_command, wait }
import /src/address
import /src/plan { Record }
import ./office {
  Internet, acmes_zone, all_current, contents, in_office, let_acmes_edits_wait, limit_acme, mark,
  move_to, new_edits, start_throttled_worker, start_worker, vpn_record,
}
import ./worker {
  Ending, arguments, bad_rounds, end_run, reconfigure, saved_status, set_grace, set_timing, states,
}

with scenarios
with Peers = Internet {}

test "the status follows the majority" {
  in_office(() => {
    Peers.sights["w1"] = "9.9.9.9"
    _ = start_worker()
    expect saved_status().addresses.map(each => each.verdict)
      == ["a majority sees 8.8.8.8", "a majority sees 2a00::1"]

    set_peer("w2", each(:down, :stall, :status(500)))
    wait(1m)
    expect saved_status().addresses[0].address is none
    expect saved_status().witnesses[1].problem is not none
  })
}

// Returns half way between this round and the next, as `start_worker` does after the first.
fn next_round(first: Str, others: Str) {
  move_to(others)
  Peers.sights["w1"] = first
  wait(1m)
}

fn agreeing_round(sight: Str) { next_round(sight, sight) }
fn bad_round() { next_round("8.8.8.8", "unknown") }

test "with no grace, one bad round leaves no address, and bad rounds are counted" {
  in_office(() => {
    _ = start_worker()
    expect bad_rounds() == [0, 0]
    for count in 1..=2 {
      bad_round()
      expect states() == "no_address current no_address" and bad_rounds() == [count, 0]
      expect saved_status().addresses[0].address is none
    }

    agreeing_round(each("8.8.8.8", "100.64.0.9"))
    expect bad_rounds() == [0, 0]
  })
}

test "a grace rides out its bad rounds and no more, and still tells what they saw" {
  in_office(() => {
    set_grace(2)
    worker = start_worker()
    for peer in ["w2", "w3"] { set_peer(peer, :stall) }
    wait(15s)
    for count in 1..=3 {
      wait(70s)  // Each round waits 10 s for the two that time out.
      saved = saved_status()
      expect bad_rounds() == [count, 0]
        and saved.addresses[0].verdict == "no address has a majority"
      expect saved.witnesses.map(each => each.seen is none) == [false, true, true, false]
      expect worker.stderr().contains("ipv4: no address has a majority")
      if count <= 2 {
        expect states() == all_current and saved.lagging == []
        expect saved.addresses[0].address == address.parse("8.8.8.8")
      } else {
        expect states() == "no_address current no_address" and saved.addresses[0].address is none
        expect saved.lagging == ["vpn.example.com", "mail.example.net"]
      }
    }
  })
}

test "each agreement starts the grace anew" {
  in_office(() => {
    set_grace(2)
    _ = start_worker()
    _ = new_edits()
    for count in [1, 2, 0, 1, 2] {
      if count == 0 { agreeing_round("8.8.8.8") } else { bad_round() }
      expect states() == all_current and bad_rounds() == [count, 0]
    }

    agreeing_round("9.9.9.9")
    expect new_edits() == ["acme sets 9.9.9.9", "bolt sets 9.9.9.9"] and states() == all_current
    bad_round()
    expect saved_status().addresses[0].address == address.parse("9.9.9.9")
  })
}

test "a majority for an address that isn't public leaves nothing to ride on" {
  in_office(() => {
    set_grace(2)
    _ = start_worker()
    bad_round()
    agreeing_round("100.64.0.9")
    expect states() == "no_address current no_address" and bad_rounds() == [0, 0]
    bad_round()
    expect states() == "no_address current no_address" and bad_rounds() == [1, 0]
  })
}

test "a new run starts with nothing to ride on" {
  ending = each(Ending.all)
  in_office(() => {
    set_grace(2)
    worker = start_worker()
    bad_round()
    end_run(worker, ending)
    _ = start_worker()
    expect states() == "no_address current no_address" and bad_rounds() == [1, 0]
  })
}

test "each family has its own grace, and a name that lagged still does" {
  in_office(() => {
    set_grace(2)
    reconfigure(`"ipv4": ["vpn.example.com"`, `"ipv4": ["vpn.example.com", "www.example.com"`)
    Peers.zones["acme"] = [
      Record { ..vpn_record("1", "A", "4.4.4.4", none), name: "www.example.com" },
    ]
    Peers.sights["w6"] = "2a00:1450::ab"
    _ = start_worker()
    Peers.sights["w6"] = "unknown"
    wait(2m)
    expect states() == "current blocked current current" and bad_rounds() == [0, 2]

    bad_round()
    expect states() == "current blocked no_address current" and bad_rounds() == [1, 3]
    expect saved_status().lagging == ["www.example.com", "vpn.example.com"]
  })
}

test "an edit that's owed waits out a grace, and its name lags meanwhile" {
  in_office(() => {
    set_grace(100)
    _ = start_throttled_worker()
    calls = Peers.calls.size
    for _ in 0..6 { bad_round() }
    expect Peers.calls.size == calls and states() == "queued current current"

    agreeing_round("9.9.9.9")
    expect new_edits() == ["acme sets 9.9.9.9"] and states() == all_current
  })
}

test "an edit that was turned away is queued in a grace, once the pause is over" {
  in_office(() => {
    set_grace(100)
    set_timing(`"ask_every": 1, "poll_every": 0.2`)
    _ = start_worker()
    Peers.throttles_next = "PATCH"
    Peers.retry_after = 5s
    move_to("9.9.9.9")
    wait(1500ms)
    for peer in ["w2", "w3"] { set_peer(peer, :down) }
    wait(3s)
    expect states() == "throttled current current" and new_edits().has("bolt sets 9.9.9.9")

    wait(5s)
    expect states() == "queued current current" and saved_status().lagging == ["vpn.example.com"]

    for peer in ["w2", "w3"] { set_peer(peer, :ok) }
    wait(15s)
    expect new_edits() == ["acme sets 9.9.9.9"] and states() == all_current
  })
}

test "an edit that isn't taken never shows as sent, whatever is agreed meanwhile" {
  set_time_limit(120s)
  (refusal, state) = each((429, "queued"), (403, "failed"), (200, "unconfirmed"))
  meanwhile = each("9.9.9.9", "1.1.1.1", "10.0.0.1")
  in_office(() => {
    set_timing(`"ask_every": 1`)
    reconfigure(acmes_zone, `{"id": "z", "ipv4": ["vpn.example.com"]}`)
    limit_acme(2, 100)  // So the name gets no second visit.
    Peers.edit_refusal = refusal
    Peers.edit_delay = 5s
    move_to("9.9.9.9")
    _ = start_command(arguments)
    wait(2s)
    move_to(meanwhile)
    wait(10s)
    move_to("9.9.9.9")
    wait(5s)

    // A failure is shown for the address that's agreed as it comes.
    expect saved_status().names[0].state
      == if refusal == 403 and meanwhile == "1.1.1.1" { "queued" } else { state }
  })
}

test "in a grace, no name is listed or rechecked until there's a majority" {
  in_office(() => {
    set_grace(5)
    set_timing(`"recheck_every": 100`)
    _ = start_worker()
    Peers.zones["bolt"] = []
    for _ in 0..4 { bad_round() }
    expect states() == all_current and contents("bolt") == []

    agreeing_round("8.8.8.8")
    expect contents("bolt") == ["8.8.8.8"]
  })
}

test "a recheck that's under way as a grace begins still counts, but its edit waits" {
  (content, comment, fails_listings, state) = each(
    ("8.8.8.8", mark, false, "current"),
    ("5.5.5.5", mark, false, "queued"),
    ("5.5.5.5", "Ann's", false, "blocked"),
    ("8.8.8.8", mark, true, "failed"),
  )
  edits_may_wait = each(false, true)
  in_office(() => {
    set_grace(2)
    set_timing(`"recheck_every": 55`)
    if edits_may_wait { let_acmes_edits_wait() }
    Peers.zones["acme"] = [vpn_record("1", "A", "8.8.8.8"), vpn_record("2", "AAAA", "2a00::1")]
    _ = start_worker()
    _ = new_edits()
    Peers.zones.get_or_insert("acme", [])[0] = vpn_record("1", "A", content, comment)
    Peers.fails_listings = fails_listings
    Peers.listing_delay = 10s
    bad_round()
    expect saved_status().names[0].state == state and new_edits() == []

    Peers.fails_listings = false
    Peers.listing_delay = 0s
    agreeing_round("8.8.8.8")
    expect new_edits() == if state == "queued" { ["acme sets 8.8.8.8"] } else { [] }
    expect saved_status().names[0].state == if state == "blocked" { state } else { "current" }
  })
}

test "an edit that has waited for the limit isn't sent in a grace" {
  in_office(() => {
    set_grace(5)
    limit_acme(1, 100)
    let_acmes_edits_wait()
    Peers.zones["acme"] = [vpn_record("1", "A", "5.5.5.5")]
    _ = start_worker()
    for _ in 0..2 { bad_round() }
    expect contents("acme") == ["5.5.5.5"] and saved_status().names[0].state == "queued"
  })
}
