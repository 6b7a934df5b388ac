// Which records the worker creates, edits and leaves alone.
import server/scenarios { Peers, peer_address, set_peer, start_command, wait }
import /src/plan { Record }
import ./office {
  Internet, acmes_zone, add_raw_record, all_current, contents, in_office, move_to, new_edits,
  start_worker, vpn_record,
}
import ./worker { arguments, reconfigure, saved_status, states }

with scenarios
with Peers = Internet {}

test "names are created, left alone, and then follow the address" {
  in_office(() => {
    _ = start_worker()
    expect new_edits() == ["acme creates 2a00::1", "acme creates 8.8.8.8", "bolt creates 8.8.8.8"]
    expect states() == all_current and saved_status().lagging == []

    move_to("::ffff:8.8.8.8")
    Peers.sights["w6"] = "[2a00:0:0::0001]"
    wait(20m)
    expect new_edits() == []

    move_to("9.9.9.9")
    wait(1m)
    expect new_edits() == ["acme sets 9.9.9.9", "bolt sets 9.9.9.9"] and states() == all_current
  })
}

test "a private or disputed address isn't published, and the old records stay" {
  in_office(() => {
    _ = start_worker()
    _ = new_edits()
    move_to(each("192.168.1.20", "100.64.3.4", "<html>Please sign in</html>", "2a00::2"))
    Peers.sights["w1"] = "9.9.9.9"
    wait(5m)
    expect new_edits() == [] and states() == "no_address current no_address"
  })
}

test "a translator's stand-in for an IPv4 address isn't published" {
  in_office(() => {
    reconfigure(acmes_zone, `{"id": "z", "ipv6": ["a.example.com"]}`)
    for peer in ["w7", "w8"] {
      witness = "\{\"url\": \"{peer_address(peer)}\", \"family\": \"ipv6\"},"
      reconfigure(`"witnesses": [`, `"witnesses": [` + witness)
    }

    for peer in ["w6", "w7", "w8"] { Peers.sights[peer] = "64:ff9b::808:808" }
    _ = start_worker()
    expect contents("acme") == [] and states() == "no_address current"
    expect saved_status().addresses[1].verdict.ends_with("which isn't public")

    for peer in ["w6", "w7", "w8"] { Peers.sights[peer] = "2a00:1450::808:808" }
    wait(1m)
    expect contents("acme") == ["2a00:1450::808:808"] and states() == "current current"
  })
}

test "only the worker's own stale records are edited" {
  in_office(() => {
    kept: List<Record> = [
      vpn_record("1", "A", "4.4.4.4", "address-publisher:branch"),
      vpn_record("2", "TXT", "4.4.4.4"),
      vpn_record("3", "AAAA", "2A00:0000::1"),
    ]
    Peers.zones["acme"] = kept + [vpn_record("4", "A", "5.5.5.5"), vpn_record("5", "A", "6.6.6.6")]
    _ = start_worker()
    expect new_edits() == ["acme deletes 5", "acme sets 8.8.8.8", "bolt creates 8.8.8.8"]
    expect Peers.zones.get("acme") == kept + [vpn_record("4", "A", "8.8.8.8")]
    expect states() == "blocked current current" and saved_status().lagging == ["vpn.example.com"]
  })
}

test "records of other types that have no content don't hold a name up" {
  in_office(() => {
    reconfigure(acmes_zone, `{"id": "z", "ipv4": ["a.example.com"]}`)
    Peers.zones["acme"] = [Record { ..vpn_record("1", "A", "5.5.5.5"), name: "a.example.com" }]
    add_raw_record("a.example.com", `"type":"SRV"`)
    add_raw_record("a.example.com", `"type":"CAA","content":null`)
    add_raw_record("a.example.com", `"type":"AAAA"`)
    _ = start_worker()
    expect new_edits() == ["acme sets 8.8.8.8", "bolt creates 8.8.8.8"]
    expect states() == "current current"
  })
}

test "with no content, a CNAME still blocks its name, and an address record fails it" {
  in_office(() => {
    reconfigure(acmes_zone, `{"id": "z", "ipv4": ["b.example.com", "c.example.com"]}`)
    Peers.zones["acme"] = [Record { ..vpn_record("1", "A", "5.5.5.5"), name: "c.example.com" }]
    add_raw_record("b.example.com", `"type":"CNAME","content":null`)
    add_raw_record("c.example.com", `"type":"A"`)
    _ = start_worker()
    expect new_edits() == ["bolt creates 8.8.8.8"] and states() == "blocked failed current"
  })
}

test "nothing is created on the word of a listing that failed" {
  in_office(() => {
    Peers.zones["acme"] = [vpn_record("1", "A", "4.4.4.4", none)]
    Peers.fails_listings = true
    _ = start_worker()
    expect new_edits() == [] and states() == "failed failed failed"

    Peers.fails_listings = false
    wait(2m)
    expect contents("acme") == ["2a00::1", "4.4.4.4"] and states() == "blocked current current"
  })
}

test "a listing that failed is no less failed if its body repeats a key" {
  in_office(() => {
    reconfigure(acmes_zone, `{"id": "z", "ipv4": ["a.example.com"]}`)
    Peers.zones["acme"] = [
      Record { ..vpn_record("1", "A", "4.4.4.4", none), name: "a.example.com" },
    ]
    Peers.throttles_next = "GET"
    Peers.throttle_status = 200
    Peers.throttle_body = `{"success":false,"errors":[{"code":10000,"message":"try later"}],"result":[],"messages":[],"messages":[]}`
    Peers.retry_after = 600s
    _ = start_worker()
    expect states() == "throttled current"
    expect saved_status().throttled_until.get("acme") is some(until)
      and 600s <= until - Peers.calls[0] < 601s

    wait(565s)
    expect Peers.calls.size == 1
    wait(10s)
    expect contents("acme") == ["4.4.4.4"] and states() == "blocked current"
  })
}

test "a record that someone removes is put back at the next recheck" {
  in_office(() => {
    _ = start_worker()
    Peers.zones["bolt"] = []
    wait(16m)
    expect contents("bolt") == ["8.8.8.8"]
  })
}

test "a failing provider holds up no other, and catches up later" {
  in_office(() => {
    set_peer("acme", each(:stall, :down, :status(403), :status(500)))
    worker = start_worker()
    wait(20s)
    expect states() == "failed failed current"
    expect not "{worker.stderr()} {saved_status()}".contains("placeholder")

    set_peer("acme", :ok)
    wait(2m)
    expect states() == all_current
  })
}

test "a call that stalls holds up its entry's other names until it times out" {
  in_office(() => {
    Peers.listing_delay = 1m
    _ = start_command(arguments)
    wait(19s)
    expect Peers.calls.size == 1

    Peers.listing_delay = 0s
    wait(2s)
    expect contents("acme") == ["2a00::1"]
  })
}
