// The worker under simulated faults of its disk, its network and its power.
import server/scenarios { Peers, set_peer, set_peer_deadline, start_command, wait }
import ./office {
  Internet, all_current, contents, expect_calls_within, in_office, limit_acme, move_to,
  start_worker, vpn_record,
}
import ./worker { arguments, states }

with scenarios
with Peers = Internet {}

test "whatever fails, the names catch up and other records survive" {
  set_time_limit(120s)
  in_office(() => {
    foreign = vpn_record("1", "A", "4.4.4.4", none)
    Peers.zones["acme"] = [foreign, vpn_record("2", "A", "5.5.5.5")]
    worker = simulate(() => start_worker())
    if worker.exit_code() is not none { _ = start_worker() }

    wait(5m)
    expect states() == "blocked current current"
    expect Set.of(contents("acme")) == Set.of(["2a00::1", "4.4.4.4", "8.8.8.8"])
    expect Set.of(contents("bolt")) == Set.of(["8.8.8.8"])
    expect Peers.zones.get("acme")?.first() == foreign
  })
}

test "the limit holds wherever the disk fails, the worker is killed or the power is cut" {
  set_time_limit(120s)
  in_office(() => {
    // A limit counts calls as they arrive, but the fake sees each when its work is done.
    set_peer_deadline("acme", 0s)
    limit_acme(3, 20)
    worker = simulate(only: [:error, :crash, :power_loss], () => {
      first = start_command(arguments)
      _ = first.wait_for_exit(25s)
      first
    })

    if worker.exit_code() is not none { _ = start_worker() }
    wait(4m)  // An edit that's in doubt has two minutes to show before it's sent again.
    expect states() == all_current
    expect_calls_within(3, 20s)
  })
}

test "lost replies and late work leave no spare record, while the address moves" {
  in_office(() => {
    for peer in ["acme", "bolt"] { set_peer(peer, :flaky(40), optional: true) }
    simulate(only: [], () => {
      _ = start_worker()
      for text in ["9.9.9.9", "8.8.8.8"] {
        move_to(text)
        wait(1m)
      }
    })

    for peer in ["acme", "bolt"] { set_peer(peer, :ok) }
    wait(5m)
    expect states() == all_current
    expect contents("acme") == ["2a00::1", "8.8.8.8"] and contents("bolt") == ["8.8.8.8"]
  })
}
