// Starting and stopping the worker. The longer stories of its work are in stories/.
import json
import server/scenarios { Peers, peer_address, run_command, set_disk_fault, start_command, wait }
import ./stories/office {
  Internet, acmes_zone, all_current, contents, expect_calls_within, in_office, limit_acme, move_to,
  start_worker, vpn_record,
}
import ./stories/worker { arguments, end_run, reconfigure, saved_status, states }

with scenarios
with Peers = Internet {}

// ## Starting and stopping

test "a second worker is refused until the first has stopped" {
  in_office(() => {
    first = start_worker()
    second = run_command(arguments)
    expect second.exit_code == 2 and second.stderr.contains("another worker")

    first.signal(:term)
    expect first.wait_for_exit(1s) == 143
    expect start_worker().exit_code() is none
  })
}

test "a name isn't created twice because two provider entries lead to it" {
  in_office(() => {
    reconfigure(peer_address("bolt"), peer_address("acme"))
    reconfigure("bolt-placeholder", "acme-placeholder")
    reconfigure("mail.example.net", "vpn.example.com")
    worker = start_worker()
    expect contents("acme") == []
    expect worker.exit_code() == 2 and worker.stderr().contains("is listed twice")
  })
}

test "a short name is refused before it can pile up records beside someone else's" {
  in_office(() => {
    reconfigure(acmes_zone, `{"id": "z", "ipv4": ["example.com", "vpn"]}`)
    Peers.zones["acme"] = [vpn_record("1", "A", "4.4.4.4", none)]
    worker = start_worker()
    wait(3m)
    expect contents("acme") == ["4.4.4.4"]
    expect worker.exit_code() == 2 and worker.stderr().contains("vpn") and worker.stdout() == ""
  })
}

test "two entries for one account are refused before they can break its limit" {
  in_office(() => {
    reconfigure(peer_address("bolt"), peer_address("acme"))
    reconfigure("bolt-placeholder", "acme-placeholder")
    limit_acme(4, 60)
    reconfigure(`"requests": 200`, `"requests": 4`)
    worker = start_worker()
    expect_calls_within(4, 1m)
    expect Peers.calls == [] and worker.exit_code() == 2
    expect ["acme", "bolt", "one account", "use_resolver"].all(
      word => worker.stderr().contains(word)
    )
    expect not worker.stderr().contains("placeholder")
  })
}

test "the status is saved once a full disk has room again" {
  in_office(() => {
    worker = start_worker()
    set_disk_fault(:full)
    move_to("9.9.9.9")
    wait(1m)
    expect worker.stderr().contains("can't save the status") and contents("bolt") == ["9.9.9.9"]

    set_disk_fault(:ok)
    wait(11s)
    expect saved_status().addresses[0].verdict == "a majority sees 9.9.9.9"
  })
}

// ## An entry's name

test "any name will do for a provider" {
  in_office(() => {
    reconfigure(`"acme",`, `"../Acme & Søn",`)
    _ = start_worker()
    expect states() == all_current
  })
}

test "a provider name that's too long is refused in words that give the limit" {
  title = each("東".repeat(30), "東".repeat(21) + "ab")
  in_office(() => {
    reconfigure(`"acme",`, "\"{title}\",")
    worker = start_worker()
    expect worker.exit_code() == 2 and worker.stderr().contains("64 bytes") and Peers.calls == []
  })
}

test "entries with one URL and two tokens both work, even under a name of 64 bytes" {
  in_office(() => {
    reconfigure(peer_address("bolt"), peer_address("acme"))
    Peers.second_token = "bolt-placeholder"
    reconfigure(`"bolt",`, "\"{"東".repeat(21)}a\",")
    for sight in ["8.8.8.8", "9.9.9.9"] {
      move_to(sight)
      worker = start_worker()
      expect states() == all_current and contents("acme") == ["2a00::1", sight, sight]
      end_run(worker, :stopped)
    }
  })
}

test "a provider name of up to 64 bytes keeps its count across runs, and a longer one is refused" (
  drawn: Text,
) {
  set_time_limit(120s)
  size = each(64, 65)

  // Slashes take the most room in a file name, and keep the name from being blank.
  title = "{drawn.first_bytes(63)}{"/".repeat(size)}".first_bytes(size)
  in_office(() => {
    limit_acme(2, 60)
    reconfigure(`"acme",`, "{json.quote(title)},")
    worker = start_command(arguments)
    if size > 64 {
      expect worker.wait_for_exit(2s) == 2 and worker.stderr().contains("64 bytes")
      return
    }

    wait(2s)
    end_run(worker, :killed)
    expect Peers.calls.size == 2 and saved_status().names[0].provider == title
    expect start_command(arguments).wait_for_exit(2s) is none and Peers.calls.size == 2
  })
}
