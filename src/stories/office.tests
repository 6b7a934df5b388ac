// An office with two fake Cloudflare providers, acme and bolt, and its witnesses and resolver.
import json
import server/scenarios {
  FakeResponse, HostProcess, PeerRequest, Peers, peer_address, start_command, wait,
}
import /src/plan { Record }
import ./worker { arguments, reconfigure, saved_status, states, with_config, with_urls_of }

// ## The fake services

pub shared type Internet {
  // What each witness answers.
  pub sights: Map<Text, Text> =
    Map.of_pairs([("w1", "8.8.8.8\n"), ("w2", "008.8.8.8"), ("w3", "8.8.8.8"), ("w6", "2A00::1")]),
  // Each provider's records.
  pub zones: Map<Text, List<Record>> =
    Map.of_pairs([("acme", List<Record>()), ("bolt", List<Record>())]),
  // Every edit that a provider has carried out.
  pub edits: List<Text> = [],
  pub edits_checked: Size = 0,
  // While this is set, bolt lists these in place of its records.
  pub stale_listing: List<Record>? = none,
  // While this is set, each edit that bolt has carried out reverses the order of its listings.
  pub reorders: Bool = false,
  // Records that acme also lists, as the name that they're at and their JSON.
  pub raw_records: List<(Text, Text)> = [],
  // While this is set, a listing has status 200 and a body that says it failed.
  pub fails_listings: Bool = false,
  pub listing_delay: Duration = 0s,
  // How long a provider takes to answer an edit, and the status with which it turns edits away.
  pub edit_delay: Duration = 0s,
  pub edit_refusal: Int? = none,
  // What DNS gives for every name, and the lookups that it expects and has had.
  pub dns_answer: Text = "",
  pub dns_is_truncated: Bool = false,
  pub expected_lookups: List<Text> = ["mail.example.net A"],
  pub lookups: Set<Text> = Set(),
  // A token that acme takes besides its own.
  pub second_token: Text? = none,
  // When acme was called, and how it throttles.
  pub calls: List<Moment> = [],
  pub throttles_next: Text? = none,  // a method
  pub throttle_status: Int = 429,
  pub throttle_body: Text = "\{}",
  pub retry_after: Duration = 5m,
  pub burst: Size = 1,  // the most calls that it takes within `min_gap`
  pub min_gap: Duration = 0s,
  pub closed_until: Moment = Moment.epoch(),
  // Once this is set, Ann takes over acme's records a second after they're next listed.
  pub ann_is_watching: Bool = false,
  pub ann_takes_over_at: Moment? = none,
}

pub Internet is Peers {
  fn respond(edit self, request: PeerRequest) -> FakeResponse {
    if request.peer == "acme" and @throttle(request) is some(refusal) { return refusal }
    if @zones.has(request.peer) { return @provide(request) }
    if request.peer == "dns" { return @resolve(request) }

    sight = @sights.get(request.peer) else panic("an unknown service was called")
    if request.peer != "w3" { return FakeResponse { body: sight } }

    expect request.route == ["GET", "ip"] and request.query.get("format") == "json"
    FakeResponse { body: json.object().put("ip", sight).finish() }
  }
}

pub const mark = "address-publisher:office"

fn Internet.resolve(edit self, request: PeerRequest) -> FakeResponse {
  expect request.route == ["GET", "resolve"] and request.header("authorization") is none
  lookup = "{request.query.get("name") else ""} {request.query.get("type") else ""}"
  expect @expected_lookups.has(lookup)
  @lookups.add(lookup)
  if @dns_answer == "" { return FakeResponse { body: `{"Status":3}` } }
  body = `{"Status":0,"TC":<tc>,"Answer":[{"type":1,"data":"<data>"}]}`
  FakeResponse { body: body.replace("<tc>", "{@dns_is_truncated}").replace("<data>", @dns_answer) }
}

fn Internet.throttle(edit self, request: PeerRequest) -> FakeResponse? {
  expect request.at >= @closed_until  // Retry-After is always obeyed.
  is_too_soon =
    @calls.get(@calls.size - @burst) is some(previous) and request.at - previous < @min_gap
  @calls.push(request.at)
  if is_too_soon { return FakeResponse { status: 429 } }
  if @throttles_next != request.route[0] { return none }

  @throttles_next = none
  @closed_until = request.at + @retry_after
  headers: List<(Text, Text)> = [("retry-after", "{@retry_after.seconds()}")]
  FakeResponse { status: @throttle_status, headers, body: @throttle_body }
}

fn Internet.provide(edit self, request: PeerRequest) -> FakeResponse {
  token = request.header("authorization")?.strip_prefix("Bearer ") else panic("it has no token")
  expect token == "{request.peer}-placeholder"
    or (request.peer == "acme" and @second_token == token)
  if request.peer == "acme" { @let_ann_act(request) }
  if request.route[0] != "GET" and @edit_refusal is some(code) {
    return FakeResponse { status: code, delay_ms: @edit_delay.ms() }
  }

  edit records = @zones.get(request.peer) else panic("it's a provider")
  match request.route {
    ["GET", "v4", "zones", "z", "dns_records"] => {
      if @fails_listings {
        return FakeResponse { body: `{"success":false,"result":[]}`, delay_ms: @listing_delay.ms() }
      }

      held = if request.peer == "bolt" { @stale_listing else records } else { records }
      is_reversed = @reorders and @edits.count(each => each.starts_with("bolt")) % 2 == 1
      shown = if is_reversed { held.reversed() } else { held }
      host = request.query.get("name")
      found = shown.filter(record => host == record.name).map(record => json.encode(record))
        + @raw_records.filter(raw => request.peer == "acme" and host == raw.0).map(raw => raw.1)
      return FakeResponse {
        body: "\{\"result\":[{found.join(",")}]}",
        delay_ms: @listing_delay.ms(),
      }
    }
    ["POST", "v4", "zones", "z", "dns_records"] => {
      content = request.text_at("content")
      host = request.text_at("name")
      records.push(Record {
        id: "new{@edits.size}",
        name: if host.has('.') { host } else { "{host}.example.com" },
        kind: request.text_at("type"),
        content,
        comment: request.text_at("comment"),
      })

      @edits.push("{request.peer} creates {content}")
    }
    [method, "v4", "zones", "z", "dns_records", id] => {
      at = records.find_where(record => record.id == id) else return FakeResponse { status: 404 }
      expect records[at].comment == mark  // Nobody else's record is ever touched.
      if method == "DELETE" {
        @edits.push("{request.peer} deletes {records.remove(at).id}")
      } else {
        content = request.text_at("content")
        records[at].content = content
        @edits.push("{request.peer} sets {content}")
      }
    }
    else => panic("the provider has no such route")
  }

  FakeResponse { delay_ms: @edit_delay.ms() }
}

fn Internet.let_ann_act(edit self, request: PeerRequest) {
  if @ann_takes_over_at is some(at) and at <= request.at {
    for edit record in @zones.get_or_insert("acme", []) { record.comment = "Ann's" }
  }

  if @ann_is_watching and @ann_takes_over_at is none { @ann_takes_over_at = request.at + 1s }
}

with Peers = Internet {}

pub fn vpn_record(id: Str, kind: Str, content: Str, comment: Text? = mark) -> Record {
  Record { id, name: "vpn.example.com", kind, content, comment }
}

// `fields` is the JSON that follows the record's id and name.
pub fn add_raw_record(host: Str, fields: Str) {
  Peers.raw_records.push(
    (host, "\{\"id\":\"raw{Peers.raw_records.size}\",\"name\":\"{host}\",{fields}}")
  )
}

pub fn contents(peer: Str) -> List<Text> {
  (Peers.zones.get(peer) else panic("it's a provider"))
    .map(record => record.content else panic("it has content"))
    .sorted()
}

// The edits since the last call.
pub fn new_edits() -> List<Text> {
  edits = Peers.edits[Peers.edits_checked..].sorted()
  Peers.edits_checked = Peers.edits.size
  edits
}

// ## Running the worker

pub fn config_text() -> Text {
  template = `
    {
      "owner": "office",
      "witnesses": [
        {"url": "<w1>"}, {"url": "<w2>"}, {"url": "<w3>/ip?format=json", "field": "ip"},
        {"url": "<w6>", "family": "ipv6"}
      ],
      "providers": [
        {
          "name": "acme", "url": "<acme>/v4", "token": "acme-placeholder",
          "limit": {"requests": 100, "per": 60},
          "zones": [{"id": "z", "ipv4": ["vpn.example.com"], "ipv6": ["vpn.example.com"]}]
        },
        {
          "name": "bolt", "url": "<bolt>/v4", "token": "bolt-placeholder",
          "limit": {"requests": 200, "per": 60},
          "zones": [{"id": "z", "ipv4": ["mail.example.net"]}]
        }
      ]
    }
    `
  with_urls_of(["w1", "w2", "w3", "w6", "acme", "bolt"], template)
}

pub fn in_office(story: fn()) { with_config(config_text(), story) }

pub fn limit_acme(requests: Int, seconds: Int) {
  reconfigure(`"requests": 100, "per": 60`, "\"requests\": {requests}, \"per\": {seconds}")
}

pub fn let_acmes_edits_wait() { reconfigure(`"acme",`, `"acme", "edits_may_wait": true,`) }

pub fn add_resolver(peer: Str) {
  reconfigure("\"{peer}\",", "\"{peer}\", \"resolver\": \"{peer_address("dns")}/resolve\",")
}

pub const acmes_zone = `{"id": "z", "ipv4": ["vpn.example.com"], "ipv6": ["vpn.example.com"]}`

// Starts the worker, and gives it time to publish.
pub fn start_worker() -> HostProcess {
  worker = start_command(arguments)
  wait(30s)
  worker
}

pub fn move_to(text: Str) {
  for peer in ["w1", "w2", "w3"] { Peers.sights[peer] = text }
}

// `states` gives those of vpn's A and AAAA records at acme, and of mail's A record at bolt.
pub const all_current = "current current current"

// Leaves acme closed for five minutes, with an edit to 9.9.9.9 still owed.
pub fn start_throttled_worker() -> HostProcess {
  worker = start_worker()
  Peers.throttles_next = "PATCH"
  move_to("9.9.9.9")
  wait(1m)
  expect states() == "throttled current current" and saved_status().lagging == ["vpn.example.com"]
  _ = new_edits()
  worker
}

pub fn expect_calls_within(limit: Int, period: Duration) {
  for at in limit..Peers.calls.size { expect Peers.calls[at] - Peers.calls[at - limit] >= period }
}
