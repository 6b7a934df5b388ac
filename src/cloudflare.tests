import rate_limit
import settings
import time
import ./address
import ./name { HostName }

const vpn = ZonedTarget { zone: "z", host: HostName("vpn.example.com"), family: :ipv4 }

fn acme() -> Cloudflare {
  account = Account {
    name: "acme",
    url: "https://acme.example/v4",
    token: settings.Secret.of("placeholder-token"),
    limit: rate_limit.WindowLimit { n: 2, per: 1s },
  }

  Cloudflare.new(account, "mine")
}

test "each edit is one request, which says no more than it has to" {
  var http = web.FakeHttp { replies: [web.reply(200), web.reply(200), web.reply(200)] }
  with Http = edit http {
    acme().apply(vpn, :create(:v4(0x0808_0808)))
    acme().apply(vpn, :update("7", :v4(0x0909_0909)))
    acme().apply(vpn, :delete("7"))
  }

  expect http.sent.map(each => each.method) == ["POST", "PATCH", "DELETE"]
  expect http.sent[0].body
    == `{"type":"A","name":"vpn.example.com","content":"8.8.8.8","ttl":1,"comment":"mine"}`
  expect http.sent[1].body == `{"content":"9.9.9.9"}`
}

test "a listing may have fields that the worker doesn't know" {
  body = `{"result":[{"id":"7","name":"a","type":"A","content":"b","comment":null,"ttl":1}]}`
  with Http = web.FakeHttp { replies: [web.reply(200, body)] } {
    expect acme().list(vpn).records == [Record { id: "7", name: "a", kind: "A", content: "b" }]
  }
}

test "a listing with every part of Cloudflare's format is read" {
  body = `
    {
      "result": [
        {
          "id": "023e105f4ecef8ad9ca31a8372d0c353", "name": "vpn.example.com", "type": "A",
          "content": "9.9.9.9", "proxiable": true, "proxied": false, "ttl": 3600, "settings": {},
          "meta": {}, "comment": "mine", "tags": ["site:office"],
          "created_on": "2014-01-01T05:20:00.12345Z", "modified_on": "2014-01-01T05:20:00.12345Z"
        },
        {
          "id": "372e67954025e0ba6aaa6d586b9e0b59", "name": "vpn.example.com", "type": "CAA",
          "content": "0 issue \"ca.example\"", "comment": null, "ttl": 1,
          "data": {"flags": 0, "tag": "issue", "value": "ca.example"}
        }
      ],
      "success": true, "errors": [], "messages": [],
      "result_info": {"page": 1, "per_page": 5000, "count": 2, "total_count": 2, "total_pages": 1}
    }
    `
  with Http = web.FakeHttp { replies: [web.reply(200, body)] } {
    expect acme().list(vpn).edits(:v4(0x0808_0808))
      == [:update("023e105f4ecef8ad9ca31a8372d0c353", :v4(0x0808_0808))]
  }
}

test "a listing that says it succeeded may be empty" {
  body = `{"success":true,"errors":[],"result":[],"result_info":{"total_pages":0,"total_count":0}}`
  with Http = web.FakeHttp { replies: [web.reply(200, body)] } {
    expect acme().list(vpn).records == []
  }
}

test "a broken or partial listing isn't taken for an empty one" {
  body = each(
    "",
    "\{}",
    `{"result":null}`,
    `{"result":[`,
    `{"result":[],"result_info":{"total_pages":2}}`,
    `{"result":[],"result_info":{"total_count":1}}`,
    `{"result":[],"result_info":{"total_count":1,"total_count":0}}`,
    `{"result":[],"result_info":{"total_count":1},"result_info":{}}`,
    `{"result":[{"id":"7","name":"a","type":"A","content":"b"}],"result":[]}`,
    `{"success":false,"result":[]}`,
    `{"success":"false","result":[]}`,
    `{"errors":[{"code":1000}],"result":[]}`,
  )
  with Http = web.FakeHttp { replies: [web.reply(200, body)] } {
    expect acme().list(vpn) fails Setback.refused(_)
  }
}

table Member | text: Str                                  | reports_failure: Bool {
  success    | `"success":true`                           | false
  no_success | `"success":false`                          | true
  no_errors  | `"errors":[]`                              | false
  errors     | `"errors":[{"message":"try later"}]`       | true
  odd_errors | `"errors":[{"code":1,"code":2}]`           | true
  messages   | `"messages":[]`                            | false
  nested     | `"meta":{"success":false,"success":false}` | false
}

type Members = List<Member> where it.size <= 5

test "a call has failed just if some part of its body says so, whatever else is there" (
  members: Members,
  is_listing: Bool,
) {
  body = "\{{members.map(member => "{member.text},").join("")}\"result\":[]}"
  with Http = web.FakeHttp { replies: [web.reply(200, body, [("retry-after", "600")])] } {
    api = acme()
    var setback: Setback? = none
    {
      if is_listing { _ = api.list(vpn) } else { api.apply(vpn, :delete("7")) }
    } catch e {
      setback = e
    }

    has_failed = members.any(member => member.reports_failure)
    expect setback == if has_failed { some(Setback.overloaded(10m)) } else { none }
  }
}

test "a listing counts just if its status says that it's whole and has succeeded" {
  status = u16(each(200..600))
  with Http = web.FakeHttp { replies: [web.reply(status, `{"result":[]}`)] } {
    if status < 300 and status is not 204 | 206 {
      expect acme().list(vpn).records == []
    } else {
      expect acme().list(vpn) fails _
    }
  }
}

test "a listing in which two records share an id is refused" {
  record = Record { id: "7", name: "vpn.example.com", kind: "A", content: "9.9.9.9" }
  records: List<Record> = [record, Record { ..record, comment: "mine" }]
  with Http = web.FakeHttp { replies: [web.reply(200, "\{\"result\":{json.encode(records)}}")] } {
    expect acme().list(vpn) fails Setback.refused(_)
  }
}

type Kind = a | aaaa | cname | srv | caa | txt
type Content = missing | null | right | stale
data Listed { kind: Kind, content: Content, is_ours: Bool, is_elsewhere: Bool }
type AllListed = List<Listed> where it.size <= 5

// With a `filler`, that's the content of the records that would have none.
fn listing_reply(records: [Listed], right: Str, filler: Str?) -> web.SendResult {
  var items = List<Text>()
  for id, listed in records {
    content = match listed.content {
      :right => json.quote(right)
      :stale => `"5.5.5.5"`
      :missing | :null if filler is some(text) => json.quote(text)
      :null => "null"
      :missing => ""
    }

    items.push(
      `{"id":"<id>","name":"<host>.example.com","type":"<type>","comment":"<comment>"<content>}`
        .replace("<id>", "{id}")
        .replace("<host>", if listed.is_elsewhere { "www" } else { "vpn" })
        .replace("<type>", listed.kind.name.upper_ascii())
        .replace("<comment>", if listed.is_ours { "mine" } else { "theirs" })
        .replace("<content>", if content == "" { "" } else { ",\"content\":{content}" })
    )
  }

  web.reply(200, "\{\"result\":[{items.join(",")}]}")
}

test "only the type being published needs content, and the others count as they would with any" (
  records: AllListed,
) {
  (kind, right) = each((Kind.a, "8.8.8.8"), (Kind.aaaa, "2a00::1"))
  wanted: address.PublicAddress = address.parse(right) else panic("it's an address")
  target = ZonedTarget { ..vpn, family: address.family_of(wanted) }
  replies = [none, some(each(right, "5.5.5.5", "example.net"))].map(
    filler => listing_reply(records, right, filler)
  )
  with Http = web.FakeHttp { replies } {
    api = acme()
    if records.any(listed => listed.kind == kind and listed.content is :missing | :null) {
      expect api.list(target) fails Setback.refused(_)
    } else {
      bare = api.list(target)
      filled = api.list(target)
      expect bare.edits(wanted) == filled.edits(wanted)
      expect bare.is_current(wanted) == filled.is_current(wanted)
    }
  }
}

fn listing_of(count: Size) -> web.SendResult {
  records = List.filled_by(count, id => Record { id: "{id}", name: "a", kind: "A", content: "" })
  web.reply(200, "\{\"result\":{json.encode(records)}}")
}

test "a listing with more records than were asked for is refused" {
  with Http = web.FakeHttp { replies: [listing_of(5000), listing_of(each(5001, 150_000))] } {
    api = acme()
    expect api.list(vpn).records.size == 5000
    expect api.list(vpn) fails Setback.refused(_)
  }
}

test "a setback says whether the edit may have been made" {
  refusal = web.reply(400, `{"errors":[{"message":"zone is locked"}]}`)
  with Http = web.FakeHttp { replies: [web.reply(429), web.reply(500), :timed_out, refusal] } {
    api = acme()
    expect api.apply(vpn, :delete("7")) fails :throttled(none)
    expect api.apply(vpn, :delete("7")) fails :in_doubt(_)
    expect api.apply(vpn, :delete("7")) fails :in_doubt(_)
    var reason = ""
    api.apply(vpn, :delete("7")) catch :refused(given) { reason = given }
    expect reason.ends_with("zone is locked")
  }
}

test "an edit whose status and body disagree is in doubt" {
  body = `{"success":false,"errors":[{"message":"zone is locked"}]}`
  with Http = web.FakeHttp { replies: [web.reply(200, body)] } {
    var reason = ""
    acme().apply(vpn, :delete("7")) catch :in_doubt(given) { reason = given }
    expect reason.ends_with("zone is locked")
  }
}

test "a gateway that asks for a pause may still have passed the edit on" {
  (status, expected) =
    each((403, Setback.throttled(7s)), (503, Setback.throttled(7s)), (504, Setback.overloaded(7s)))
  with Http = web.FakeHttp { replies: [web.reply(u16(status), "", [("retry-after", "7")])] } {
    api = acme()
    var setback: Setback? = none
    api.apply(vpn, :delete("7")) catch e { setback = e }
    expect setback == expected
  }
}

test "a 429 gives a pause even if a stop cuts its body off" {
  with Http = web.FakeHttp { replies: [:canceled(429)] } {
    expect acme().list(vpn) fails Setback.throttled(some(5m))
  }
}

test "a pause until a date is measured on the provider's clock" {
  headers = [
    ("date", "Sun, 06 Nov 1994 08:00:00 GMT"),
    ("retry-after", "Sun, 06 Nov 1994 08:05:00 GMT"),
  ]
  with Http = web.FakeHttp { replies: [web.reply(429, "", headers)] } {
    expect acme().list(vpn) fails Setback.throttled(some(5m))
  }
}

test "a failure with status 200 can ask for a pause" {
  reply = web.reply(200, `{"success":false}`, [("retry-after", "300")])
  with Http = web.FakeHttp { replies: [reply] } {
    expect acme().list(vpn) fails Setback.overloaded(5m)
  }
}

test "a listing that can't be read can ask for a pause" {
  reply = web.reply(each(200, 204), "<html>Back soon</html>", [("retry-after", "300")])
  with Http = web.FakeHttp { replies: [reply] } {
    expect acme().list(vpn) fails Setback.overloaded(5m)
  }
}

type FailingStatus = u16 where 200 <= it <= 599
type PauseSeconds = Int where 1 <= it <= 86_400

test "every failed call gives the pause that was asked for, whatever the office's date" (
  drawn_status: FailingStatus,
  seconds: PauseSeconds,
  providers_date: u32,
) {
  now = Moment.from_seconds(providers_date)
  asked = 1s * seconds
  status = each(drawn_status, 204)
  is_listing = each(true, false)
  retry_after: Text = each("{seconds}", time.format_http(now + asked))
  date = time.format_http(now)
  reply = web.reply(status, `{"success":false}`, [("date", date), ("retry-after", retry_after)])
  with Http = web.FakeHttp { replies: [reply] } {
    api = acme()
    var setback: Setback? = none
    {
      if is_listing { _ = api.list(vpn) } else { api.apply(vpn, :delete("7")) }
    } catch e {
      setback = e
    }

    if status == 204 and not is_listing {
      expect setback is none  // It has no body to report a failure in.
    } else {
      expect setback == Setback.throttled(asked) or setback == Setback.overloaded(asked)
    }
  }
}

test "an error that repeats the token doesn't pass it on" {
  body = `{"errors":[{"message":"Bearer placeholder-token has expired"}]}`
  with Http = web.FakeHttp { replies: [web.reply(403, body)] } {
    var reason = ""
    acme().apply(vpn, :delete("7")) catch :refused(given) { reason = given }
    expect reason.ends_with("Bearer [token] has expired")
  }
}

test "whatever a provider says, the reason that's shown is short and has no part of the token" {
  padding = "x".repeat(each(0, 480, 490, 495, 100_000))
  body = each(
    `?`,
    `{"errors":[{"message":"?"}]}`,
    `{"result":"?"}`,
    `{"result":[{"?":1}]}`,
    `{"result":[],"result_info":{"total_pages":"?"}}`,
  ).replace("?", "{padding}placeholder-token placeholder-token")
  with Http = web.FakeHttp { replies: [web.reply(each(200, 403, 500), body)] } {
    api = acme()
    var reason = ""
    _ = api.list(vpn) catch :refused(given) | :in_doubt(given) { reason = given }
    expect 0 < reason.size <= 1000 and not reason.contains("place")
  }
}
