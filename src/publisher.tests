import io
import rate_limit { WindowLimit }
import settings
import system { FakeDisk }
import ./name { HostName }

// A real clock moves on between any two readings, which the simulated one doesn't.
shared type TickingClock { lead: Duration = 0s }

TickingClock is Clock {
  fn now(self) -> Moment { Clock.now() }
  fn monotonic_micros(self) -> Int { Clock.monotonic_micros() + @lead.micros() }

  fn monotonic(edit self) -> MonotonicTime {
    @lead += 1ms
    Clock.monotonic() + @lead
  }
}

with Fs, Disk, FileInfo, FileControl = FakeDisk.new()

fn acme(limit: WindowLimit) -> config.Account {
  config.Account {
    name: "acme",
    url: "https://acme.example/v4",
    token: settings.Secret.of("placeholder-token"),
    limit,
  }
}

test "an edit waits for the limit even if it falls due just as its listing is read" {
  entry = CloudflareEntry {
    account: acme(WindowLimit { n: 1, per: 10s }),
    edits_may_wait: true,
    resolver: none,
    targets: [ZonedTarget { zone: "z", host: HostName("vpn.example.com"), family: :ipv4 }],
    needs_lookup: Set(),
  }

  io.make_folders("state")
  timing = Timing { resend_after: 10s + 1ms * each(0..20) }
  var publisher = Publisher.new(entry, "mine", timing, "state")
  var http = web.FakeHttp { replies: List.filled_by(4, _ => web.reply(200, `{"result":[]}`)) }
  with Http = edit http, Clock = TickingClock {}, Board = board.State.new() {
    _ = Board.hear([board.Testimony { witness: "w", family: :ipv4, seen: :v4(0x0808_0808) }])
    began = Clock.monotonic()
    for _ in 0..2 {
      expect publisher.wait_for_room(2)
      publisher.visit(0)
    }

    expect Clock.monotonic() - began >= 10s * (Http.sent.size - 1)
  }
}

test "each name is listed and edited in its own zone" {
  zones: List<Text> = ["com", "org"]
  entry = CloudflareEntry {
    account: acme(WindowLimit { n: 100, per: 1s }),
    edits_may_wait: false,
    resolver: none,
    targets: zones.map(zone => ZonedTarget {
      zone,
      host: HostName("example.{zone}"),
      family: :ipv4,
    }),
    needs_lookup: Set(),
  }

  io.make_folders("state")
  var publisher = Publisher.new(entry, "mine", Timing {}, "state")
  var http = web.FakeHttp { replies: List.filled_by(4, _ => web.reply(200, `{"result":[]}`)) }
  with Http = edit http, Board = board.State.new() {
    _ = Board.hear([board.Testimony { witness: "w", family: :ipv4, seen: :v4(0x0808_0808) }])
    for index in 0..2 { publisher.visit(index) }
  }

  expect http.sent.map(each => "{each.method} {each.url}") == [
    "GET https://acme.example/v4/zones/com/dns_records?name=example.com&per_page=5000",
    "POST https://acme.example/v4/zones/com/dns_records",
    "GET https://acme.example/v4/zones/org/dns_records?name=example.org&per_page=5000",
    "POST https://acme.example/v4/zones/org/dns_records",
  ]
}
