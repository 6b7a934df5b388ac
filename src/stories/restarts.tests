// The pauses and edits that one run leaves to the next.
import server/scenarios { Peers, start_command, wait, write_file }
import /src/plan { Record }
import ./office {
  Internet, all_current, config_text, contents, in_office, move_to, new_edits,
  start_throttled_worker, start_worker, vpn_record,
}
import ./worker { Ending, arguments, end_run, saved_status, states }

with scenarios
with Peers = Internet {}

test "a restart doesn't cut a provider's pause short" {
  in_office(() => {
    worker = start_throttled_worker()
    worker.signal(each(:term, :kill))
    _ = worker.wait_for_exit(1s)
    _ = start_worker()
    expect states() == "throttled throttled current"
    wait(5m)
    expect new_edits() == ["acme sets 9.9.9.9"] and states() == all_current
  })
}

test "a pause outlasts a run that ends a moment after it began" {
  ending = each(Ending.all)
  in_office(() => {
    Peers.throttles_next = "POST"
    worker = start_command(arguments)
    wait(300ms)
    expect Peers.throttles_next is none
    end_run(worker, ending)
    _ = start_worker()
    expect states() == "throttled throttled current"
  })
}

fn config_without_acme() -> Text {
  (head, _) = config_text().cut_text(`"name": "acme"`)
  (_, some(tail)) = config_text().cut_text(`"name": "bolt"`) else panic("bolt is there")
  head + `"name": "bolt"` + tail
}

test "a pause outlasts runs that leave its entry out" {
  in_office(() => {
    Peers.throttles_next = "GET"
    Peers.retry_after = 20s
    for config in [config_text(), config_without_acme(), config_without_acme()] {
      write_file("c.json", config)
      worker = start_command(arguments)
      wait(1s)
      end_run(worker, :stopped)
      expect contents("bolt") == ["8.8.8.8"]
    }

    write_file("c.json", config_text())
    _ = start_command(arguments)
    wait(2s)
    expect states() == "throttled throttled current" and Peers.calls.size == 1
    wait(30s)
    expect Peers.calls[1] - Peers.calls[0] >= 20s and states() == all_current
  })
}

type LeftOut = nothing | acme | bolt | bolts_name

fn LeftOut.config(self) -> Text {
  match self {
    :nothing => config_text()
    :acme => config_without_acme()
    :bolt => config_text().cut_text(`"name": "bolt"`).0.cut_last(',').0 + "]}"
    :bolts_name => config_text().replace("mail.example.net", "www.example.net")
  }
}

data Interlude { left_out: LeftOut, lifetime_ms: u8, ending: Ending }
type Interludes = List<Interlude> where it.size <= 4

test "what a run waits for outlasts any runs that come between, whatever they leave out" (
  interludes: Interludes,
) {
  set_time_limit(120s)
  in_office(() => {
    Peers.throttles_next = "GET"
    Peers.stale_listing = []
    end_run(start_worker(), :stopped)
    for interlude in interludes {
      write_file("c.json", interlude.left_out.config())
      worker = start_command(arguments)
      expect worker.wait_for_exit(1ms * interlude.lifetime_ms) is none
      end_run(worker, interlude.ending)
    }

    write_file("c.json", config_text())
    _ = start_worker()
    expect Peers.calls.size == 1 and states() == "throttled throttled unconfirmed"
    expect Peers.zones.get("bolt")?.count(record => record.name == "mail.example.net") == 1
  })
}

test "a restart doesn't create a record again while its listing lags" {
  in_office(() => {
    Peers.stale_listing = []
    end_run(start_worker(), :stopped)
    _ = start_worker()
    expect contents("bolt") == ["8.8.8.8"]
  })
}

test "a restart doesn't call a name current while an edit away from its address has yet to show" {
  in_office(() => {
    worker = start_worker()
    Peers.stale_listing = Peers.zones.get("bolt")
    move_to("9.9.9.9")
    wait(35s)
    end_run(worker, :stopped)
    move_to("8.8.8.8")
    _ = start_worker()
    expect contents("bolt") == ["9.9.9.9"] and states() == "current current unconfirmed"
  })
}

test "a restart while an edit has yet to show changes neither the edits nor the outcome" {
  set_time_limit(120s)
  ending = each(Ending.all)
  delay = each(0s, 1m)
  held: List<Text> = each([], ["9.9.9.9"], ["8.8.8.8", "9.9.9.9"])
  final = each("8.8.8.8", "9.9.9.9")
  in_office(() => {
    Peers.zones["bolt"] =
      held.map(content => Record { ..vpn_record(content, "A", content), name: "mail.example.net" })
    Peers.stale_listing = Peers.zones.get("bolt")
    Peers.edit_delay = delay
    worker = start_command(arguments)
    wait(2s)
    end_run(worker, ending)

    Peers.edit_delay = 0s
    move_to(final)
    end_run(start_worker(), ending)
    _ = start_worker()
    expect saved_status().names[2].state == "unconfirmed"

    Peers.stale_listing = none
    wait(25s)
    expect contents("bolt") == [final] and states() == all_current
    expect new_edits().count(change => change.starts_with("bolt"))
      == if final == "8.8.8.8" { 1 } else { 2 }
  })
}

test "a new run doesn't wait for an edit that went to another zone" {
  in_office(() => {
    write_status_with_edit("vpn.example.com", "ipv4", "8.8.8.8", zone: "y")
    _ = start_worker()
    expect states() == "current current throttled"
  })
}

test "a new run doesn't wait for an edit that was refused" {
  in_office(() => {
    Peers.edit_refusal = 403
    end_run(start_worker(), :stopped)
    Peers.edit_refusal = none
    _ = start_worker()
    expect states() == all_current
  })
}

test "an earlier run's edit that never shows is sent again, even if the date is set back" {
  in_office(() => {
    end_run(start_worker(), :stopped)
    Peers.zones["bolt"] = []
    scenarios.move_clock(each(0s, -24h))
    _ = start_worker()
    expect contents("bolt") == []
    wait(2m)
    expect contents("bolt") == ["8.8.8.8"]
  })
}

test "a damaged status is reported and replaced" {
  in_office(() => {
    write_file("state/status.json", "junk")
    expect start_worker().stderr().contains("damaged") and states() == all_current
  })
}

// As an earlier version could leave it, with a pause at bolt and a create at acme.
fn write_status_with_edit(host: Str, family: Str, content: Str, zone: Str = "z") {
  text = `
    {
      "throttled_until": {"bolt": "2999-01-01T00:00:00Z"},
      "recent_edits": [{
        "slot": {"provider": "acme", "target": {"zone": "<zone>", "host": "<host>", "family": "<family>"}},
        "change": {"create": "<content>"}, "wanted": "<content>", "give_up_at": "2999-01-01T00:00:00Z"
      }]
    }
    `
  write_file(
    "state/status.json",
    text
      .replace("<zone>", zone)
      .replace("<host>", host)
      .replace("<family>", family)
      .replace("<content>", content),
  )
}

test "a status that has an edit for a short name still gives its pause" {
  in_office(() => {
    write_status_with_edit("vpn", "ipv4", "8.8.8.8")
    expect not start_worker().stderr().contains("damaged")
    expect states() == "current current throttled"
  })
}

test "a status that has an edit to a translator's address still gives its pause and its edit" {
  in_office(() => {
    write_status_with_edit("vpn.example.com", "ipv6", "64:ff9b::808:808")
    _ = start_worker()
    expect states() == "current unconfirmed throttled" and contents("acme") == ["8.8.8.8"]
  })
}

test "a saved pause that ends in the far future lasts a day" {
  in_office(() => {
    write_file("state/status.json", `{"throttled_until":{"acme":"2999-01-01T00:00:00Z"}}`)
    _ = start_worker()
    saved = saved_status()
    expect saved.throttled_until.get("acme") is some(until)
      and 23h < until - saved.updated_at <= 24h
  })
}
