import ./name { HostName }

fn is_visible(answers: [(Int, Str)]) -> Bool {
  target = Target { zone: "z", host: HostName("vpn.example.com"), family: :ipv6 }
  reply = Reply { status: 0, answers: answers.map(((kind, content)) => Answer { kind, content }) }
  reply.shows_only(target, :v6(0x2a00_0000_0000_0000, 1))
}

test "an address is visible once DNS gives it and no other" {
  expect is_visible([(28, "2A00:0::1"), (46, "a signature")])
  expect not is_visible([])
  expect not is_visible([(28, "2a00::1"), (28, "2a00::2")])
  expect not is_visible([(16, "2a00::1")])
}

test "an answer that comes with an error code shows nothing" {
  target = Target { zone: "z", host: HostName("vpn.example.com"), family: :ipv4 }
  body = `{"Status":2,"Answer":[{"type":1,"data":"8.8.8.8"}]}`
  with Http = web.FakeHttp { replies: [web.reply(200, body)] } {
    progress = Resolver.new("acme", "https://dns.example").progress(target, :v4(0x0808_0808))
    expect progress is :propagating(some(_))
  }
}

test "an answer with every part of the format is read" {
  target = Target { zone: "z", host: HostName("vpn.example.com"), family: :ipv4 }
  body = `
    {
      "Status": 0, "TC": false, "RD": true, "RA": true, "AD": false, "CD": false,
      "Question": [{"name": "vpn.example.com.", "type": 1}],
      "Answer": [{"name": "vpn.example.com.", "type": 1, "TTL": 300, "data": "8.8.8.8"}],
      "Comment": "Response from 192.0.2.53."
    }
    `
  with Http = web.FakeHttp { replies: [web.reply(200, body)] } {
    progress = Resolver.new("acme", "https://dns.example").progress(target, :v4(0x0808_0808))
    expect progress == :current
  }
}
