import ./name { HostName }

const home: Addr = :v4(0x0808_0808)
const away: Addr = :v4(0x0909_0909)
const vpn = Target { host: HostName("vpn.example.com"), family: :ipv4 }

test "failures are retried less and less often, but a new address at once" {
  now = Clock.monotonic()
  var job = Job.new(vpn)
  expect job.due_at(home) <= now
  for delay in [5s, 10s, 20s, 40s, 80s, 160s, 5m, 5m] {
    job.note_failure(home, now)
    expect job.due_at(home) == now + delay and job.due_at(away) == now
  }
}
