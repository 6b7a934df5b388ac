// The runs on one state folder share each provider's limit.
import server/scenarios { Peers, set_disk_fault, start_command, wait, write_file }
import ./office {
  Internet, all_current, contents, expect_calls_within, in_office, limit_acme, move_to,
  start_worker,
}
import ./worker { Ending, arguments, end_run, reconfigure, states }

with scenarios
with Peers = Internet {}

// Gives acme 14 more names, so that a run has more to do than its limit allows.
fn add_names_at_acme() {
  names = List.filled_by(14, n => "\"host{n}.example.com\"").join(",")
  reconfigure(`"ipv4": ["vpn.example.com"`, "\"ipv4\": [\"vpn.example.com\", {names}")
}

test "runs in quick succession share one limit" {
  ending = each(Ending.all)
  in_office(() => {
    limit_acme(3, 60)
    for _ in 0..4 {
      worker = start_command(arguments)
      wait(1s)
      end_run(worker, ending)
    }

    expect Peers.calls.size == 2
    _ = start_worker()
    wait(4m)
    expect states() == all_current
    expect_calls_within(3, 1m)
  })
}

table Lifetime | length: Duration {
  brief        | 1s
  short        | 25s
  long         | 70s
}

data Run { lifetime: Lifetime, fills_disk: Bool, ending: Ending, downtime: Lifetime? }
type Runs = List<Run> where it.size <= 5

test "no period holds more calls than the limit, however runs end" (is_tight: Bool, runs: Runs) {
  set_time_limit(120s)
  limit = if is_tight { 5 } else { 40 }
  in_office(() => {
    limit_acme(limit, 60)
    add_names_at_acme()
    for run in runs {
      worker = start_command(arguments)
      wait(1s)
      if run.fills_disk { set_disk_fault(:full, optional: true) }
      wait(run.lifetime.length)
      end_run(worker, run.ending)
      set_disk_fault(:ok)
      if run.downtime is some(downtime) { wait(downtime.length) }
    }

    // It never takes more than a period for the calls to start again.
    earlier = Peers.calls.size
    _ = start_worker()
    wait(31s)
    expect Peers.calls.size > earlier
    expect_calls_within(limit, 1m)
  })
}

test "a restart with room to spare publishes at once" {
  ending = each(Ending.all)
  in_office(() => {
    end_run(start_worker(), ending)
    move_to("9.9.9.9")
    _ = start_command(arguments)
    wait(1s)
    expect contents("acme") == ["2a00::1", "9.9.9.9"]
  })
}

test "a worker that's restarted twice a period doesn't run out of calls that it never made" {
  set_time_limit(120s)
  in_office(() => {
    limit_acme(20, 120)
    for _ in 0..8 {
      worker = start_worker()
      wait(30s)
      end_run(worker, :stopped)
    }

    move_to("9.9.9.9")
    _ = start_worker()
    expect contents("acme") == ["2a00::1", "9.9.9.9"]
  })
}

test "a worker that's stopped gives back the calls that it had reserved" {
  in_office(() => {
    limit_acme(2, 60)
    worker = start_worker()
    wait(5m)
    end_run(worker, :stopped)
    earlier = Peers.calls.size
    _ = start_worker()
    expect Peers.calls.size == earlier + 1
  })
}

test "a worker that's killed again and again still publishes" {
  in_office(() => {
    limit_acme(2, 60)
    for _ in 0..8 { end_run(start_worker(), :killed) }
    expect Peers.calls.size >= 4
    expect_calls_within(2, 1m)
  })
}

test "while the disk is full, only the reserved calls are made" {
  in_office(() => {
    add_names_at_acme()
    worker = start_worker()
    wait(1m)
    set_disk_fault(:full)
    earlier = Peers.calls.size
    move_to("9.9.9.9")
    wait(1m)
    expect Peers.calls.size == earlier + 10 and worker.stderr().contains("can't reserve calls")

    wait(3m)
    expect contents("acme").count(content => content == "9.9.9.9") == 15
  })
}

test "a count that's damaged, or dated in the future, holds calls up for one period" {
  saved = each("junk", `{"calls":999,"last_call_at":"2999-01-01T00:00:00Z","reserved":0}`)
  in_office(() => {
    write_file("state/calls-acme.json", saved)
    _ = start_worker()
    wait(29s)
    expect Peers.calls == [] and states() == "queued queued current"
    wait(15s)
    expect states() == all_current
  })
}
