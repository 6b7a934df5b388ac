import ./name { HostName }

fn is_visible(answers: [(Int, Str)]) -> Bool {
  target = Target { host: HostName("vpn.example.com"), family: :ipv6 }
  reply = Reply { status: 0, answers: answers.map(((kind, content)) => Answer { kind, content }) }
  reply.shows_only(target, :v6(0x2a00_0000_0000_0000, 1))
}

test "an address is visible once DNS gives it and no other" {
  expect is_visible([(28, "2A00:0::1"), (46, "a signature")])
  expect not is_visible([])
  expect not is_visible([(28, "2a00::1"), (28, "2a00::2")])
  expect not is_visible([(16, "2a00::1")])
}

// ## In place of a listing

const vpn = Target { host: HostName("vpn.example.com"), family: :ipv4 }

fn dns_reply(status: Int, answers: [(Int, Str)]) -> web.SendResult {
  reply = Reply { status, answers: answers.map(((kind, content)) => Answer { kind, content }) }
  web.reply(200, json.encode(reply))
}

fn sighting_of(status: Int, answers: [(Int, Str)]) -> Sighting {
  with Http = web.FakeHttp { replies: [dns_reply(status, answers)] } {
    Resolver.new("https://dns.example").sighting(vpn)
  }
}

test "a name has no address, one address, or is someone else's" {
  expect sighting_of(3, []) == :nothing
  expect sighting_of(0, [(16, "8.8.8.8")]) == :nothing
  expect sighting_of(0, [(46, "a signature"), (1, "8.8.8.8")]) == :one(:v4(0x0808_0808))
  expect sighting_of(0, [(1, "8.8.8.8"), (1, "008.8.8.8")]) == :one(:v4(0x0808_0808))
  expect sighting_of(0, [(1, "8.8.8.8"), (1, "5.5.5.5")]) == :foreign
  expect sighting_of(0, [(5, "other.example."), (1, "8.8.8.8")]) == :foreign
  expect sighting_of(3, [(5, "gone.example.")]) == :foreign
}

test "an error or an unreadable address isn't taken for no address" {
  expect sighting_of(2, []) fails _
  expect sighting_of(0, [(1, "junk")]) fails _
}

test "an answer counts just if nothing in it may mark it as truncated" {
  (flag, is_whole) = each(
    ("", true),
    (`,"TC":false`, true),
    (`,"TC":null`, true),
    (`,"TC":true`, false),
    (`,"TC":1`, false),
    (`,"TC":"true"`, false),
    (`,"TC":true,"TC":false`, false),
    (`,"TC":false,"TC":true`, false),
  )
  answers =
    each("", `,"Answer":[{"type":1,"data":"8.8.8.8"}]`, `,"Answer":[{"type":5,"data":"b."}]`)
  body = "\{\"Status\":{each(0, 3)}{answers}{flag}}"
  with Http = web.FakeHttp { replies: [web.reply(200, body)] } {
    dns = Resolver.new("https://dns.example")
    if is_whole { _ = dns.sighting(vpn) } else { expect dns.sighting(vpn) fails _ }
  }
}

test "an answer counts just if its status says that it's whole and has succeeded" {
  status = u16(each(200..600))
  with Http = web.FakeHttp { replies: [web.reply(status, `{"Status":0}`)] } {
    dns = Resolver.new("https://dns.example")
    if status < 300 and status is not 204 | 206 {
      expect dns.sighting(vpn) == :nothing
    } else {
      expect dns.sighting(vpn) fails _
    }
  }
}
