import ./name { HostName }

const home: Addr = :v4(0x0808_0808)
const away: Addr = :v4(0x0909_0909)

const vpn = Slot {
  provider: "acme",
  target: Target { host: HostName("vpn.example.com"), family: :ipv4 },
}

fn State.agree_on(edit self, seen: Addr) {
  _ = @hear([Testimony { witness: "w", family: :ipv4, seen }])
}

test "a lookup that the publisher has overtaken makes nothing current" {
  later = each(
    Finding { address: home, progress: :blocked },
    Finding { address: away, progress: :unconfirmed },
    Finding { address: away, progress: :propagating(none) },
  )
  var state = State.new()
  state.agree_on(home)
  _ = state.start_polling(vpn, home)
  _ = if later.progress is :propagating(_) {
    state.start_polling(vpn, later.address)
  } else {
    state.report_visit(vpn, later)
  }

  _ = state.report_poll(vpn, Finding { address: home, progress: :current })
  expect state.progress(vpn) is not :current
}

test "a name stops being current as soon as another address is agreed" {
  var state = State.new()
  state.agree_on(home)
  _ = state.report_visit(vpn, Finding { address: home, progress: :current })
  expect state.progress(vpn) == :current
  state.agree_on(away)
  expect state.progress(vpn) == :queued
}

test "an updater's lookup can undo what DNS showed" {
  var state = State.new()
  state.agree_on(home)
  _ = state.report_visit(vpn, Finding { address: home, progress: :current })
  _ = state.report_visit(vpn, Finding { address: home, progress: :propagating(none) })
  expect state.propagating("acme") == [(vpn, home)]
}

test "a halted name is halted whatever the witnesses say, and isn't polled" {
  var state = State.new()
  progress: Progress = each(:current, :propagating(none))
  _ = state.report_visit(vpn, Finding { address: home, progress })
  state.note_halt(vpn, "abuse")
  expect state.progress(vpn) == :halted("abuse") and state.propagating("acme") == []
  state.agree_on(each(home, away))
  expect state.progress(vpn) == :halted("abuse")
}

// ## A model of the grace

table Seen | ipv4: Str    | ipv6: Str {
  home     | "8.8.8.8"    | "2a00::1"
  away     | "9.9.9.9"    | "2a00::2"
  private  | "100.64.0.9" | "fd00::1"
  nothing  | ""           | ""
}

fn Seen.address(self, family: Family) -> Addr? {
  address.parse(if family is :ipv4 { @ipv4 } else { @ipv6 })
}

type ShortGrace = Int where 0 <= it <= 3

// Each family has one witness, so a round is bad just if that one sees nothing.
test "a family rides on its last majority, if that was public and few enough rounds ago" (
  grace: ShortGrace,
  rounds: List<[Seen; 2]>,
) {
  var state = State.new(grace)
  for at, round in rounds {
    _ = state.hear(Family.all.map(family => Testimony {
      witness: "w",
      family,
      seen: round[Int(family)].address(family),
    }))

    for family in Family.all {
      so_far = rounds[..at + 1].map(each => each[Int(family)])
      decided_at = so_far.find_last_where(seen => seen is not :nothing)
      bad_rounds = at - (decided_at else -1)
      public = if decided_at is some(then) and so_far[then] is not :private {
        so_far[then].address(family)
      } else {
        none
      }

      expect state.standing(family).bad_rounds == bad_rounds
      expect state.standing(family).address == if bad_rounds <= grace { public } else { none }
      expect state.agreed_address(family) == if bad_rounds == 0 { public } else { none }
    }
  }
}

test "the longest grace lasts 100 bad rounds, and the count goes on" {
  var state = State.new(100)
  state.agree_on(home)
  _ = state.report_visit(vpn, Finding { address: home, progress: :current })
  for count in 1..=300 {
    _ = state.hear([Testimony { witness: "w", family: :ipv4 }])
    expect state.progress(vpn) == if count <= 100 { :current } else { :no_address }
    expect state.standing(:ipv4).bad_rounds == count
  }
}
