// Cloudflare entries and a dyndns2 entry in one worker.
import json
import time
import server/scenarios { FakeResponse, PeerRequest, Peers, start_command, wait, write_file }
import /src/plan { Record }
import ./worker { arguments, saved_status, set_timing, states, with_config, with_urls_of }

// The providers p and q have Cloudflare's API, and dyn is a dyndns2 service.
shared type Internet {
  records: List<Record> = [],
  // What every resolver gives for every name.
  dns_answers: Text = `{"type":1,"data":"5.5.5.5"}`,
  // The provider and the method of each call.
  calls: List<Text> = [],
}

Internet is Peers {
  fn respond(edit self, request: PeerRequest) -> FakeResponse {
    if request.peer is "w1" | "w2" | "w3" { return FakeResponse { body: "8.8.8.8" } }
    if request.peer == "dns" {
      return FakeResponse { body: "\{\"Status\":0,\"Answer\":[{@dns_answers}]}" }
    }

    call = "{request.peer} {request.route[0]}"
    @calls.push(call)
    match call {
      "q GET" => FakeResponse { body: "\{\"result\":{json.encode(@records)}}" }
      "q POST" => @create(request)
      "dyn GET" => FakeResponse { body: "good" }
      else => panic("that call isn't expected")
    }
  }
}

fn Internet.create(edit self, request: PeerRequest) -> FakeResponse {
  @records.push(Record {
    id: "{@records.size}",
    name: request.text_at("name"),
    kind: request.text_at("type"),
    content: request.text_at("content"),
    comment: request.text_at("comment"),
  })

  FakeResponse {}
}

with scenarios
with Peers = Internet {}

fn in_office(entries: [Text], story: fn()) {
  template = `
    {
      "owner": "office",
      "witnesses": [{"url": "<w1>"}, {"url": "<w2>"}, {"url": "<w3>"}],
      "providers": [<entries>]
    }
    `.replace("<entries>", entries.join(","))
  with_config(with_urls_of(["w1", "w2", "w3", "p", "q", "dyn", "dns"], template), story)
}

fn cloudflare_entry(peer: Str) -> Text {
  `
    {
      "name": "?", "url": "<?>", "token": "placeholder", "limit": {"requests": 100, "per": 60},
      "resolver": "<dns>", "zones": [{"id": "z", "ipv4": ["a.example.com"]}]
    }
    `.replace("?", peer)
}

fn dyndns2_entry(names: [Text]) -> Text {
  `
    {
      "name": "dyn", "api": "dyndns2", "url": "<dyn>", "username": "ann", "token": "placeholder",
      "limit": {"requests": 100, "per": 60}, "resolver": "<dns>", "names": <names>
    }
    `.replace("<names>", json.encode(copy names))
}

fn count_calls(call: Str) -> Int { Peers.calls.count(each => each == call) }

test "one name at both kinds of entry goes by each kind's own rules for DNS" {
  in_office([cloudflare_entry("q"), dyndns2_entry(["a.example.com"])], () => {
    // A Cloudflare name becomes current only by a poll, so those have to be frequent too.
    set_timing(`"recheck_every": 2, "poll_every": 1`)
    _ = start_command(arguments)
    wait(4s)
    expect states() == "propagating propagating" and saved_status().lagging == ["a.example.com"]

    for (answers, expected) in [
      (`{"type":1,"data":"8.8.8.8"}`, "current current"),
      (`{"type":1,"data":"5.5.5.5"}`, "current propagating"),
      (`{"type":5,"data":"b.example.com."},{"type":1,"data":"8.8.8.8"}`, "current blocked"),
    ] {
      Peers.dns_answers = answers
      wait(4s)
      expect states() == expected
    }

    expect count_calls("q POST") == 1 and count_calls("dyn GET") == 1
  })
}

// ## A state folder from an earlier version

// That version wrote these files as it was stopped, so don't bring them up to date. By then p had
// asked for a pause, q had yet to list a create, and dyn had accepted one name and halted the
// other.
const stopped_at = "2027-03-01T09:00:02.021462Z"

const earlier_status = `
  {
    "updated_at": "2027-03-01T09:00:02.021462Z",
    "lagging": ["a.example.com", "b.example.com"],
    "names": [
      {"name": "a.example.com", "family": "ipv4", "provider": "p", "state": "throttled"},
      {"name": "a.example.com", "family": "ipv4", "provider": "q", "state": "unconfirmed"},
      {"name": "a.example.com", "family": "ipv4", "provider": "dyn", "state": "propagating"},
      {
        "name": "b.example.com", "family": "ipv4", "provider": "dyn", "state": "halted",
        "problem": "the service answered nohost. To lift the halt, stop the worker and run it once with --resume dyn"
      }
    ],
    "throttled_until": {"p": "2027-03-01T09:10:00.081062Z"},
    "recent_edits": [{
      "slot": {"provider": "q", "target": {"zone": "z", "host": "a.example.com", "family": "ipv4"}},
      "change": {"create": "8.8.8.8"}, "wanted": "8.8.8.8", "give_up_at": "2027-03-01T09:02:00.082072Z"
    }],
    "addresses": [
      {"family": "ipv4", "address": "8.8.8.8", "verdict": "a majority sees 8.8.8.8", "bad_rounds": 0}
    ],
    "witnesses": [
      {"witness": "127.0.0.1:8092", "family": "ipv4", "seen": "8.8.8.8"},
      {"witness": "127.0.0.1:8093", "family": "ipv4", "seen": "8.8.8.8"},
      {"witness": "127.0.0.1:8094", "family": "ipv4", "seen": "8.8.8.8"}
    ]
  }
  `

const earlier_files: List<(Text, Text)> = [
  ("status", earlier_status),
  (
    "calls-p",
    `{"calls":1,"last_call_at":"2027-03-01T09:00:00.081262Z","reserved":0,"batches":[{"calls":1,"last_call_at":"2027-03-01T09:00:00.081262Z"}]}`,
  ),
  (
    "calls-q",
    `{"calls":2,"last_call_at":"2027-03-01T09:00:00.083262Z","reserved":0,"batches":[{"calls":2,"last_call_at":"2027-03-01T09:00:00.083262Z"}]}`,
  ),
  (
    "calls-dyn",
    `{"calls":2,"last_call_at":"2027-03-01T09:00:00.114362Z","reserved":0,"batches":[{"calls":2,"last_call_at":"2027-03-01T09:00:00.114362Z"}]}`,
  ),
  (
    "updates-dyn",
    `{"crc32":1217766641,"history":{"last_updates":[{"host":"a.example.com","address":"8.8.8.8","ended_at":"2027-03-01T09:00:00.093262Z"}],"name_halts":{"b.example.com":"the service answered nohost"}}}`,
  ),
]

test "a run carries on with the pause, edit, update and halt that an earlier version left" {
  names: List<Text> = ["a.example.com", "b.example.com"]
  in_office([cloudflare_entry("p"), cloudflare_entry("q"), dyndns2_entry(names)], () => {
    for (file, text) in earlier_files { write_file("state/{file}.json", text) }
    scenarios.move_clock((time.parse(stopped_at) else panic("it's a date")) - Clock.now())
    worker = start_command(arguments)
    wait(3s)
    expect states() == "throttled unconfirmed propagating halted"
    expect Peers.calls == ["q GET"]
    expect not "{worker.stderr()} {saved_status()}".contains("damaged")
  })
}
