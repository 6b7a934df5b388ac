// A name lags until its edit shows in the listing, and in DNS if it uses a resolver.
import server/scenarios { Peers, set_peer, start_command, wait }
import /src/plan { Record }
import ./office {
  Internet, acmes_zone, add_resolver, all_current, contents, in_office, move_to, new_edits,
  start_worker, vpn_record,
}
import ./worker { arguments, reconfigure, saved_status, set_timing, states }

with scenarios
with Peers = Internet {}

test "an edit is sent once, and its name lags until the provider lists it" {
  in_office(() => {
    Peers.stale_listing = []
    _ = start_worker()
    wait(1m)
    expect saved_status().lagging == ["mail.example.net"]
    expect states() == "current current unconfirmed"

    Peers.stale_listing = none
    wait(12s)
    expect states() == all_current and contents("bolt") == ["8.8.8.8"]
  })
}

// Gives bolt's name the records r1 and r2, and leaves its edits unlisted until `stale_listing` is
// cleared.
fn start_with_two_records(first: Str, second: Str) {
  set_timing(`"ask_every": 1, "poll_every": 1`)
  Peers.zones["bolt"] = [("r1", first), ("r2", second)].map(((id, content)) => Record {
    ..vpn_record(id, "A", content),
    name: "mail.example.net",
  })

  Peers.stale_listing = Peers.zones.get("bolt")
  Peers.reorders = each(false, true)
  _ = start_command(arguments)
  wait(2s)
}

fn bolts_edits() -> List<Text> { Peers.edits.filter(change => change.starts_with("bolt")) }

test "a name isn't current while an edit has yet to show, whichever record is listed first" {
  in_office(() => {
    start_with_two_records("8.8.8.8", "8.8.8.8")
    move_to("9.9.9.9")
    wait(2s)
    move_to("8.8.8.8")
    wait(2s)
    for _ in 0..2 {
      wait(1s)
      expect states() == "current current unconfirmed"
    }

    Peers.stale_listing = none
    wait(5s)
    expect contents("bolt") == ["8.8.8.8"] and states() == all_current
  })
}

test "a name gets no other edit while one has yet to show, whichever record is listed first" {
  in_office(() => {
    start_with_two_records("5.5.5.5", "6.6.6.6")
    for _ in 0..4 {
      wait(1s)
      expect bolts_edits() == ["bolt sets 8.8.8.8"] and states() == "current current unconfirmed"
    }

    Peers.stale_listing = none
    wait(5s)
    expect bolts_edits() == ["bolt sets 8.8.8.8", "bolt deletes r2"] and states() == all_current
  })
}

test "an edit that's unanswered as the majority is lost is undone when the old address is back" {
  in_office(() => {
    set_timing(`"ask_every": 5`)
    _ = start_worker()
    Peers.edit_delay = 1m
    move_to("9.9.9.9")
    wait(6s)
    Peers.edit_delay = 0s
    move_to("unknown")
    wait(30s)
    expect contents("bolt") == ["9.9.9.9"]

    move_to("8.8.8.8")
    wait(30s)
    expect contents("bolt") == ["8.8.8.8"] and states() == all_current
  })
}

test "an edit that's refused as the majority is lost doesn't leave the old address lagging" {
  in_office(() => {
    set_timing(`"ask_every": 5`)
    _ = start_worker()
    Peers.edit_delay = 15s
    Peers.edit_refusal = 403
    move_to("9.9.9.9")
    wait(6s)
    move_to("unknown")
    wait(30s)

    move_to("8.8.8.8")
    wait(30s)
    expect contents("bolt") == ["8.8.8.8"] and states() == all_current
  })
}

test "however an edit ends, and whatever is agreed meanwhile, the names settle soon after" {
  set_time_limit(120s)
  refusal: Int? = each(none, 403, 429, 500)
  delay = each(15s, 1m)
  meanwhile = each("unknown", "8.8.8.8", "1.1.1.1")
  final = each("8.8.8.8", "9.9.9.9")
  in_office(() => {
    set_timing(`"ask_every": 5, "resend_after": 30`)
    _ = start_worker()
    Peers.edit_delay = delay
    Peers.edit_refusal = refusal
    move_to("9.9.9.9")
    wait(6s)
    Peers.edit_delay = 0s
    Peers.edit_refusal = none
    move_to(meanwhile)
    wait(25s)

    move_to(final)
    wait(50s)
    expect contents("bolt") == [final] and states() == all_current
  })
}

test "with a resolver, a name lags until DNS has the newest address" {
  in_office(() => {
    add_resolver("bolt")
    _ = start_worker()
    expect states() == "current current propagating"

    Peers.dns_answer = "8.8.8.8"
    wait(12s)
    expect states() == all_current

    // A recheck at the provider doesn't make it lag again.
    set_peer("dns", :down)
    wait(16m)
    expect states() == all_current

    move_to("9.9.9.9")
    wait(2m)
    expect saved_status().names[2].problem is not none

    set_peer("dns", :ok)
    wait(1m)
    expect states() == "current current propagating" and saved_status().names[2].problem is none

    Peers.dns_answer = "9.9.9.9"
    wait(12s)
    expect states() == all_current and Peers.edits.size == 5
  })
}

test "a poll that gets a truncated answer leaves a name propagating" {
  in_office(() => {
    add_resolver("bolt")
    Peers.dns_answer = "8.8.8.8"
    Peers.dns_is_truncated = true
    _ = start_worker()
    expect states() == "current current propagating"

    Peers.dns_is_truncated = false
    wait(12s)
    expect states() == all_current
  })
}

test "a name whose zone entry doesn't use the resolver is current on the listing alone" {
  in_office(() => {
    add_resolver("acme")
    reconfigure(acmes_zone, `
      {"id": "z", "ipv4": ["vpn.example.com"]},
      {"id": "z", "ipv4": ["www.example.com"], "use_resolver": false}
      `)
    www = Record { ..vpn_record("2", "A", "5.5.5.5"), name: "www.example.com" }
    Peers.zones["acme"] = [vpn_record("1", "A", "5.5.5.5"), www]
    Peers.dns_answer = "5.5.5.5"
    Peers.expected_lookups = ["vpn.example.com A"]
    _ = start_worker()
    wait(16m)
    expect new_edits() == ["acme sets 8.8.8.8", "acme sets 8.8.8.8", "bolt creates 8.8.8.8"]
    expect states() == "propagating current current"
    expect saved_status().lagging == ["vpn.example.com"]

    Peers.dns_answer = "8.8.8.8"
    wait(12s)
    expect states() == all_current and saved_status().lagging == [] and new_edits() == []
  })
}

table Choice | field: Str                | uses_resolver: Bool {
  unsaid     | ""                        | true
  yes        | `, "use_resolver": true`  | true
  no         | `, "use_resolver": false` | false
}

test "a name is looked up, and waits for DNS, just if its provider and its zone entry say so" {
  has_resolver = each(true, false)
  for_ipv4 = each(Choice.all)
  for_ipv6 = each(Choice.all)
  in_office(() => {
    if has_resolver { add_resolver("acme") }
    zones =
      `{"id": "z", "ipv4": ["vpn.example.com"]<4>}, {"id": "z", "ipv6": ["vpn.example.com"]<6>}`
    reconfigure(acmes_zone, zones.replace("<4>", for_ipv4.field).replace("<6>", for_ipv6.field))
    Peers.expected_lookups = ["vpn.example.com A", "vpn.example.com AAAA"]
    _ = start_worker()
    for at, choice in [for_ipv4, for_ipv6] {
      waits = has_resolver and choice.uses_resolver
      expect saved_status().names[at].state == if waits { "propagating" } else { "current" }
      expect Peers.lookups.has(Peers.expected_lookups[at]) == waits
    }
  })
}
