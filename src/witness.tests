// What a witness is heard to say, if this is its reply.
fn heard_from(reply: web.SendResult, field: Text? = none) -> Addr? {
  entry = config.Witness { label: "one.example", family: :ipv4, url: "http://one.example", field }
  with Http = web.FakeHttp { replies: [reply] } { Witness.new(entry).testimony().seen }
}

// The same, if only the connection's closing marks the end of this body.
fn heard_before_close(body: Str, field: Text? = none) -> Addr? {
  response = web.Response {
    status: 200,
    body: copy body.bytes,
    maybe_truncated: true,
    may_have_dropped: true,
  }

  heard_from(:response(response), field)
}

test "an answer that breaks off isn't taken for a shorter address" {
  expect heard_before_close("93.184.216.3") is none
}

test "wherever an answer breaks off, it gives the witness's address or none" (octets: [u8; 4]) {
  seen = addr.from_bytes(octets) else panic("four bytes are an address")
  field: Text? = each(none, "ip")
  body = if field is none { "{seen}\n" } else { "\{\"ip\":\"{seen}\"}" }
  expect heard_before_close(body, field) == seen
  for size in 0..body.size {
    heard = heard_before_close(body.first_bytes(size), field)
    expect heard is none or heard == seen
  }
}

test "an answer that says it's only a part isn't taken for a shorter address" {
  expect heard_from(web.reply(206, "93.184.216.3", [("content-range", "bytes 0-11/13")])) is none
}

test "an answer is a vote just if its status says that it's whole and has succeeded" {
  status = u16(each(200..600))
  expect (heard_from(web.reply(status, "8.8.8.8\n")) is not none)
    == (status < 300 and status is not 204 | 206)
}
