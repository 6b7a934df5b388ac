const vpn = HostName("vpn.example.com")
const mail = HostName("mail.example.com")
const home: PublicAddress = :v4(0x0808_0808)
const away: PublicAddress = :v4(0x0909_0909)
const lost = Outcome.unknown("it timed out")

// vpn's history after these updates, all of which have just ended.
fn after_updates(updates: [(PublicAddress, Outcome)]) -> History {
  var history = History {}
  for (address, outcome) in updates { history.note(vpn, address, outcome, Clock.monotonic()) }
  history
}

fn History.step_toward_home(self, sighting: Sighting, timing: Timing = Timing {}) -> UpdateStep {
  @next_step(vpn, sighting, home, timing, Clock.monotonic())
}

fn wait_of(length: Duration) -> UpdateStep { :wait(Clock.monotonic() + length) }

test "with no update, DNS decides" {
  steps = [Sighting.nothing, :one(away), :one(home), :foreign].map(
    sighting => History {}.step_toward_home(sighting)
  )
  expect steps == [:send, :send, :current, :blocked]
}

test "an accepted address isn't repeated for an hour, and another needn't wait" {
  history = after_updates([(home, :accepted)])
  expect history.step_toward_home(:one(home)) == :current
  expect history.step_toward_home(:nothing) == wait_of(1h)
  expect history.next_step(vpn, :nothing, home, Timing {}, Clock.monotonic() + 1h) == :send
  expect after_updates([(away, :accepted)]).step_toward_home(:one(home)) == :send
}

test "repeats of an unknown outcome wait twice as long each time, whatever DNS shows" {
  steps = List.filled_by(
    7,
    n => after_updates(List.filled(n + 1, (home, lost))).step_toward_home(:one(home)),
  )
  expect steps == [2m, 4m, 8m, 16m, 32m, 1h, 1h].map(length => wait_of(length))
}

test "another address, or an accepted update, starts the waits afresh" {
  updates: List<(PublicAddress, Outcome)> = each(
    [(away, lost), (away, lost)],
    [(away, lost), (away, lost), (home, lost)],
    [(home, lost), (home, :accepted), (home, lost)],
  )
  expect after_updates(updates).step_toward_home(:one(home)) == wait_of(2m)
}

test "an unknown outcome waits resend_after, even if repeat_after is shorter" {
  history = after_updates(List.filled(each(1, 3), (home, lost)))
  expect history.step_toward_home(:nothing, Timing { repeat_after: 10s }) == wait_of(2m)
}

test "an update that's turned down never counts as the last" {
  earlier: List<(PublicAddress, Outcome)> = each([], [(home, :accepted)], [(home, lost)])
  expect after_updates(earlier + [(away, :turned_down)]) == after_updates(earlier)
}

test "a halt covers one name or all of them" {
  one = after_updates([(home, :halts_name("nohost"))])
  expect one.step_toward_home(:one(home)) == :halted and one.halt(mail) is none
  expect after_updates([(home, :halts_entry("abuse"))]).halt(mail) == "the service answered abuse"
}
