import web
import ./name { HostName }

// How far a name has come toward 8.8.8.8, if a poll gets this answer.
fn progress_after(body: Str, aliases: Aliases = :followed) -> Progress {
  target = Target { host: HostName("vpn.example.com"), family: :ipv4 }
  poller = Poller { provider: "acme", dns: Resolver.new("https://dns.example"), aliases }
  with Http = web.FakeHttp { replies: [web.reply(200, body)] } {
    poller.progress(target, :v4(0x0808_0808))
  }
}

test "an answer that comes with an error code shows nothing" {
  body = `{"Status":2,"Answer":[{"type":1,"data":"8.8.8.8"}]}`
  expect progress_after(body) is :propagating(some(_))
}

test "an answer with every part of the format is read" {
  body = `
    {
      "Status": 0, "TC": false, "RD": true, "RA": true, "AD": false, "CD": false,
      "Question": [{"name": "vpn.example.com.", "type": 1}],
      "Answer": [{"name": "vpn.example.com.", "type": 1, "TTL": 300, "data": "8.8.8.8"}],
      "Comment": "Response from 192.0.2.53."
    }
    `
  expect progress_after(body) == :current
}

test "a poll takes an address behind a CNAME only if a listing has vouched for the name" {
  body = `{"Status":0,"Answer":[{"type":5,"data":"other.example."},{"type":1,"data":"8.8.8.8"}]}`
  expect progress_after(body, :followed) == :current
  expect progress_after(body, :foreign) == :propagating(none)
}
