import ./name { HostName }

const home: Addr = :v4(0x0808_0808)
const away: Addr = :v4(0x0909_0909)

const vpn = Slot {
  provider: "acme",
  target: Target { zone: "z", host: HostName("vpn.example.com"), family: :ipv4 },
}

fn State.agree_on(edit self, seen: Addr) {
  _ = @hear([Testimony { witness: "w", family: :ipv4, seen }])
}

test "a lookup that the publisher has overtaken makes nothing current" {
  later = each(
    Finding { wanted: home, progress: :blocked },
    Finding { wanted: away, progress: :unconfirmed },
    Finding { wanted: away, progress: :propagating(none) },
  )
  var state = State.new()
  state.agree_on(home)
  _ = state.report(vpn, Finding { wanted: home, progress: :propagating(none) })
  _ = state.report(vpn, later)
  _ = state.report_lookup(vpn, Finding { wanted: home, progress: :current })
  expect state.progress(vpn) is not :current
}

test "a name stops being current as soon as another address is agreed" {
  var state = State.new()
  state.agree_on(home)
  _ = state.report(vpn, Finding { wanted: home, progress: :current })
  expect state.progress(vpn) == :current
  state.agree_on(away)
  expect state.progress(vpn) == :queued
}

test "an updater's lookup can undo what DNS showed" {
  var state = State.new()
  state.agree_on(home)
  _ = state.report_sighting(vpn, Finding { wanted: home, progress: :current })
  _ = state.report_sighting(vpn, Finding { wanted: home, progress: :propagating(none) })
  expect state.propagating("acme") == [(vpn, home)]
}

test "a halted name is halted whatever the witnesses say, and isn't polled" {
  var state = State.new()
  progress: Progress = each(:current, :propagating(none))
  _ = state.report_sighting(vpn, Finding { wanted: home, progress })
  state.note_halt(vpn, "abuse")
  expect state.progress(vpn) == :halted("abuse") and state.propagating("acme") == []
  state.agree_on(each(home, away))
  expect state.progress(vpn) == :halted("abuse")
}
