// A provider's limit and its pauses, within one run.
import server/scenarios { Peers, run_command, wait }
import ./office {
  Internet, all_current, contents, expect_calls_within, in_office, let_acmes_edits_wait, limit_acme,
  move_to, new_edits, start_throttled_worker, start_worker, vpn_record,
}
import ./worker { arguments, saved_status, states }

with scenarios
with Peers = Internet {}

test "a throttled edit is retried later, with the newest address" {
  in_office(() => {
    _ = start_throttled_worker()
    move_to("1.1.1.1")
    wait(4m)
    expect new_edits() == ["bolt sets 1.1.1.1"]
    wait(1m)
    expect new_edits() == ["acme sets 1.1.1.1"] and states() == all_current
    expect saved_status().throttled_until.is_empty()
  })
}

test "Retry-After is obeyed whatever failure it comes with" {
  in_office(() => {
    Peers.throttle_status = each(403, 502, 503)
    _ = start_throttled_worker()
    wait(6m)
    expect new_edits() == ["acme sets 9.9.9.9"] and states() == all_current
  })
}

test "a throttled edit is dropped if the address comes back or loses its majority" {
  in_office(() => {
    _ = start_throttled_worker()
    move_to(each("8.8.8.8", "unknown"))
    wait(8m)
    expect contents("acme") == ["2a00::1", "8.8.8.8"]
    expect not new_edits().any(change => change.starts_with("acme"))
  })
}

test "an edit that waits for the limit has the address that's agreed when the wait ends" {
  (sight, expected) = each(("9.9.9.9", "9.9.9.9"), ("unknown", "5.5.5.5"))
  in_office(() => {
    limit_acme(1, 100)
    let_acmes_edits_wait()
    Peers.zones["acme"] = [vpn_record("1", "A", "5.5.5.5")]
    _ = start_worker()
    move_to(sight)
    wait(80s)
    expect contents("acme") == [expected] and not new_edits().has("acme sets 8.8.8.8")
  })
}

test "a name lags from the moment that a recheck finds it wrong" {
  in_office(() => {
    limit_acme(1, 100)
    let_acmes_edits_wait()
    Peers.zones["acme"] = [vpn_record("1", "A", "8.8.8.8"), vpn_record("2", "AAAA", "2a00::1")]
    _ = start_worker()
    wait(14m)
    expect states() == all_current and Peers.calls.size == 2

    Peers.zones["acme"] = [vpn_record("1", "A", "5.5.5.5")]
    wait(33s)
    expect Peers.calls.size > 2 and saved_status().lagging == ["vpn.example.com"]
  })
}

test "a record that someone takes over during a pause is left to them" {
  in_office(() => {
    _ = start_throttled_worker()
    for edit record in Peers.zones.get_or_insert("acme", []) { record.comment = "Ann's" }
    wait(6m)
    expect new_edits() == [] and states() == "blocked current current"
  })
}

// In the next two tests, the fake provider fails the test if it gets an edit to a record of Ann's.
test "an edit doesn't wait for the limit once its record has been listed" {
  limit = each(2, 3)
  in_office(() => {
    limit_acme(limit, 3)
    Peers.zones["acme"] = [vpn_record("1", "A", "5.5.5.5"), vpn_record("2", "AAAA", "2a00::5")]
    Peers.ann_is_watching = true
    _ = start_worker()
    expect contents("acme") == ["2a00::5", "8.8.8.8"] and states() == "current blocked current"
  })
}

test "an edit that was throttled doesn't wait once its record has been listed again" {
  in_office(() => {
    _ = start_throttled_worker()
    Peers.ann_is_watching = true
    wait(6m)
    expect new_edits() == ["acme sets 9.9.9.9"] and states() == all_current
  })
}

test "a limit that would hold up every edit is refused, unless edits may wait" {
  in_office(() => {
    limit_acme(1, 3)
    run = run_command(arguments)
    expect run.exit_code == 2 and run.stderr.contains("edits_may_wait") and Peers.calls == []
  })
}

test "a provider that throttles every edit that follows a listing is sent no later one" {
  in_office(() => {
    Peers.min_gap = 2s
    Peers.zones["acme"] = [vpn_record("1", "A", "5.5.5.5")]
    Peers.ann_is_watching = true
    _ = start_worker()
    wait(9m)
    expect contents("acme") == ["5.5.5.5"] and states() == "blocked throttled current"
  })
}

test "a provider is called no faster than its limit" {
  (limit, edits_may_wait) = each((1, true), (2, true), (2, false), (3, false))
  in_office(() => {
    limit_acme(limit, 60)
    if edits_may_wait { let_acmes_edits_wait() }
    _ = start_worker()
    wait(6m)
    expect states() == all_current and Peers.calls.size == 6
    expect_calls_within(limit, 1m)
  })
}

test "a provider that's stricter than its configured limit gets edits that may wait" {
  in_office(() => {
    let_acmes_edits_wait()
    Peers.min_gap = each(1s, 15s)
    _ = start_worker()
    wait(9m)
    expect states() == all_current
  })
}

test "a stricter provider that takes two calls together gets its edits with no wait" {
  in_office(() => {
    Peers.burst = each(2, 3)
    Peers.min_gap = each(15s, 1m)
    _ = start_worker()
    wait(9m)
    expect states() == all_current
  })
}
