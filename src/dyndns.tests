const vpn = HostName("vpn.example.com")

fn service_at(url: Url) -> Service {
  Service.new("dyn", url, "ann", settings.Secret.of("placeholder"))
}

fn reply_to(sent: web.SendResult) -> Reply {
  with Http = web.FakeHttp { replies: [sent] } {
    service_at("https://dyn.example/nic/update").update(vpn, :v4(0x0808_0808))
  }
}

test "an update is one GET, which adds to the URL's query" {
  var http = web.FakeHttp {}
  with Http = edit http {
    _ = service_at("https://dyn.example/update?system=dyndns").update(vpn, :v4(0x0808_0808))
    _ = service_at("https://dyn.example/update/").update(vpn, :v4(0x0909_0909))
  }

  expect http.sent.map(each => "{each.method} {each.url}") == [
    "GET https://dyn.example/update?system=dyndns&hostname=vpn.example.com&myip=8.8.8.8",
    "GET https://dyn.example/update/?hostname=vpn.example.com&myip=9.9.9.9",
  ]
}

const known_words: List<(Text, Reply)> = [
  ("good", Reply { outcome: :accepted }),
  ("nochg", Reply { outcome: :accepted }),
  ("nohost", Reply { outcome: :halts_name("nohost") }),
  ("notfqdn", Reply { outcome: :halts_name("notfqdn") }),
  ("numhost", Reply { outcome: :halts_name("numhost") }),
  ("badauth", Reply { outcome: :halts_entry("badauth") }),
  ("badagent", Reply { outcome: :halts_entry("badagent") }),
  ("abuse", Reply { outcome: :halts_entry("abuse") }),
  ("!donator", Reply { outcome: :halts_entry("!donator") }),
  ("911", Reply { outcome: :turned_down, pause: 30m }),
  ("dnserr", Reply { outcome: :turned_down, pause: 30m }),
]

test "the first word decides, whatever the status" {
  (word, expected) = known_words[each(0..known_words.size)]
  body = each("?", "? 8.8.8.8\n", "\r\n ?\r\nabuse").replace("?", word)
  for status in [u16(200), 302, 401, 404, 500, 503] {
    expect reply_to(web.reply(status, body)) == expected
  }

  expect reply_to(web.reply(429, body)) == Reply { ..expected, pause: expected.pause else 0s }
}

test "with no known word, only 401 and 429 have a known outcome" {
  body = each("", "<html>", "goodbye", "GOOD", "not good", "9110")
  for status in [u16(200), 204, 302, 403, 500, 503] {
    expect reply_to(web.reply(status, body)) is Reply { outcome: :unknown(_), pause: none }
  }

  expect reply_to(web.reply(401, body)).outcome is :halts_entry(reply) and reply.contains("badauth")
  expect reply_to(web.reply(429, body)) == Reply { outcome: :turned_down, pause: 0s }
}

test "an update with no reply has an unknown outcome" {
  expect reply_to(:timed_out).outcome is :unknown(_)
  expect reply_to(:canceled(none)).outcome is :unknown(_)
  expect reply_to(:canceled(200)).outcome is :unknown(_)
  expect reply_to(:canceled(401)).outcome is :halts_entry(_)
}

test "the longer pause wins, up to a day" {
  (status, body, asked, pause) = each(
    (200, "911", "60", 30m),
    (429, "dnserr", "3600", 1h),
    (429, "", "90", 90s),
    (503, "<html>", "90", 90s),
    (200, "good", "90", 90s),
    (403, "abuse", "999999", 24h),
  )
  expect reply_to(web.reply(u16(status), body, [("retry-after", asked)])).pause == pause
}

test "a reply that quotes the password doesn't pass it on" {
  body = each("placeholder", "badauth placeholder", "nohost ann:placeholder")
  expect not "{reply_to(web.reply(each(200, 401, 500), body))}".contains("placeholder")
}
