import ./name { HostName }

const home: PublicAddress = :v4(0x0808_0808)
const away: PublicAddress = :v4(0x0909_0909)
const vpn = Target { host: HostName("vpn.example.com"), family: :ipv4 }

fn holding(content: Addr) -> Listing {
  record = plan.Record {
    id: "1",
    name: "vpn.example.com",
    kind: "A",
    content: "{content}",
    comment: "mine",
  }

  Listing { target: vpn, mark: "mine", records: [record] }
}

test "an edit isn't sent again until it has had its time to show" {
  now = Clock.monotonic()
  var sent = SentEdits.new()
  sent.note(vpn, SentEdit { change: :update("1", away), wanted: away, give_up_at: now + 2m })
  expect sent.next_step(holding(home), :agreed(away), now + 119s) == :keep_polling
  expect sent.next_step(holding(home), :agreed(away), now + 2m) == :send(:update("1", away), away)
  expect sent.next_step(holding(away), :agreed(away), now) == :current
}

test "an address that comes back isn't current while an edit away from it is on its way" {
  now = Clock.monotonic()
  var sent = SentEdits.new()
  sent.note(vpn, SentEdit { change: :update("1", away), wanted: away, give_up_at: now + 2m })
  expect sent.next_step(holding(home), :agreed(home), now) == :keep_polling
  expect sent.next_step(holding(away), :agreed(home), now) == :send(:update("1", home), home)
}

test "in a grace, only an edit has to wait for a majority" {
  steps = [home, away].map(
    held => SentEdits.new().next_step(holding(held), :in_grace(home), Clock.monotonic())
  )
  expect steps == [:current, :await_majority]
}
