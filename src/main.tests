// These tests run the real main against fake services, with a simulated disk, network and clock.
import json
import server/scenarios {
  FakeResponse, HostProcess, PeerRequest, Peers, peer_address, run_command, set_disk_fault,
  set_peer, set_peer_deadline, start_command, wait, write_file,
}
import ./plan { Record }
import ./address
import ./stories/worker {
  Ending, arguments, end_run, reconfigure, saved_status, set_grace, set_timing, states, with_config,
  with_urls_of,
}

with scenarios

// ## The fake services

shared type Internet {
  // What each witness answers.
  sights: Map<Text, Text> =
    Map.of_pairs([("w1", "8.8.8.8\n"), ("w2", "008.8.8.8"), ("w3", "8.8.8.8"), ("w6", "2A00::1")]),
  // Each provider's records.
  zones: Map<Text, List<Record>> =
    Map.of_pairs([("acme", List<Record>()), ("bolt", List<Record>())]),
  // Every edit that a provider has carried out.
  edits: List<Text> = [],
  edits_checked: Size = 0,
  // While this is set, bolt lists these in place of its records.
  stale_listing: List<Record>? = none,
  // While this is set, each edit that bolt has carried out reverses the order of its listings.
  reorders: Bool = false,
  // Records that acme also lists, as the name that they're at and their JSON.
  raw_records: List<(Text, Text)> = [],
  // While this is set, a listing has status 200 and a body that says it failed.
  fails_listings: Bool = false,
  listing_delay: Duration = 0s,
  // How long a provider takes to answer an edit, and the status with which it turns edits away.
  edit_delay: Duration = 0s,
  edit_refusal: Int? = none,
  // What DNS gives for every name, and the lookups that it expects and has had.
  dns_answer: Text = "",
  dns_is_truncated: Bool = false,
  expected_lookups: List<Text> = ["mail.example.net A"],
  lookups: Set<Text> = Set(),
  // A token that acme takes besides its own.
  second_token: Text? = none,
  // When acme was called, and how it throttles.
  calls: List<Moment> = [],
  throttles_next: Text? = none,  // a method
  throttle_status: Int = 429,
  throttle_body: Text = "\{}",
  retry_after: Duration = 5m,
  burst: Size = 1,  // the most calls that it takes within `min_gap`
  min_gap: Duration = 0s,
  closed_until: Moment = Moment.epoch(),
  // Once this is set, Ann takes over acme's records a second after they're next listed.
  ann_is_watching: Bool = false,
  ann_takes_over_at: Moment? = none,
}

Internet is Peers {
  fn respond(edit self, request: PeerRequest) -> FakeResponse {
    if request.peer == "acme" and @throttle(request) is some(refusal) { return refusal }
    if @zones.has(request.peer) { return @provide(request) }
    if request.peer == "dns" { return @resolve(request) }

    sight = @sights.get(request.peer) else panic("an unknown service was called")
    if request.peer != "w3" { return FakeResponse { body: sight } }

    expect request.route == ["GET", "ip"] and request.query.get("format") == "json"
    FakeResponse { body: json.object().put("ip", sight).finish() }
  }
}

const mark = "address-publisher:office"

fn Internet.resolve(edit self, request: PeerRequest) -> FakeResponse {
  expect request.route == ["GET", "resolve"] and request.header("authorization") is none
  lookup = "{request.query.get("name") else ""} {request.query.get("type") else ""}"
  expect @expected_lookups.has(lookup)
  @lookups.add(lookup)
  if @dns_answer == "" { return FakeResponse { body: `{"Status":3}` } }
  body = `{"Status":0,"TC":<tc>,"Answer":[{"type":1,"data":"<data>"}]}`
  FakeResponse { body: body.replace("<tc>", "{@dns_is_truncated}").replace("<data>", @dns_answer) }
}

fn Internet.throttle(edit self, request: PeerRequest) -> FakeResponse? {
  expect request.at >= @closed_until  // Retry-After is always obeyed.
  is_too_soon =
    @calls.get(@calls.size - @burst) is some(previous) and request.at - previous < @min_gap
  @calls.push(request.at)
  if is_too_soon { return FakeResponse { status: 429 } }
  if @throttles_next != request.route[0] { return none }

  @throttles_next = none
  @closed_until = request.at + @retry_after
  headers: List<(Text, Text)> = [("retry-after", "{@retry_after.seconds()}")]
  FakeResponse { status: @throttle_status, headers, body: @throttle_body }
}

fn Internet.provide(edit self, request: PeerRequest) -> FakeResponse {
  token = request.header("authorization")?.strip_prefix("Bearer ") else panic("it has no token")
  expect token == "{request.peer}-placeholder"
    or (request.peer == "acme" and @second_token == token)
  if request.peer == "acme" { @let_ann_act(request) }
  if request.route[0] != "GET" and @edit_refusal is some(code) {
    return FakeResponse { status: code, delay_ms: @edit_delay.ms() }
  }

  edit records = @zones.get(request.peer) else panic("it's a provider")
  match request.route {
    ["GET", "v4", "zones", "z", "dns_records"] => {
      if @fails_listings {
        return FakeResponse { body: `{"success":false,"result":[]}`, delay_ms: @listing_delay.ms() }
      }

      held = if request.peer == "bolt" { @stale_listing else records } else { records }
      is_reversed = @reorders and @edits.count(each => each.starts_with("bolt")) % 2 == 1
      shown = if is_reversed { held.reversed() } else { held }
      host = request.query.get("name")
      found = shown.filter(record => host == record.name).map(record => json.encode(record))
        + @raw_records.filter(raw => request.peer == "acme" and host == raw.0).map(raw => raw.1)
      return FakeResponse {
        body: "\{\"result\":[{found.join(",")}]}",
        delay_ms: @listing_delay.ms(),
      }
    }
    ["POST", "v4", "zones", "z", "dns_records"] => {
      content = request.text_at("content")
      host = request.text_at("name")
      records.push(Record {
        id: "new{@edits.size}",
        name: if host.has('.') { host } else { "{host}.example.com" },
        kind: request.text_at("type"),
        content,
        comment: request.text_at("comment"),
      })

      @edits.push("{request.peer} creates {content}")
    }
    [method, "v4", "zones", "z", "dns_records", id] => {
      at = records.find_where(record => record.id == id) else return FakeResponse { status: 404 }
      expect records[at].comment == mark  // Nobody else's record is ever touched.
      if method == "DELETE" {
        @edits.push("{request.peer} deletes {records.remove(at).id}")
      } else {
        content = request.text_at("content")
        records[at].content = content
        @edits.push("{request.peer} sets {content}")
      }
    }
    else => panic("the provider has no such route")
  }

  FakeResponse { delay_ms: @edit_delay.ms() }
}

fn Internet.let_ann_act(edit self, request: PeerRequest) {
  if @ann_takes_over_at is some(at) and at <= request.at {
    for edit record in @zones.get_or_insert("acme", []) { record.comment = "Ann's" }
  }

  if @ann_is_watching and @ann_takes_over_at is none { @ann_takes_over_at = request.at + 1s }
}

fn vpn_record(id: Str, kind: Str, content: Str, comment: Text? = mark) -> Record {
  Record { id, name: "vpn.example.com", kind, content, comment }
}

// `fields` is the JSON that follows the record's id and name.
fn add_raw_record(host: Str, fields: Str) {
  Peers.raw_records.push(
    (host, "\{\"id\":\"raw{Peers.raw_records.size}\",\"name\":\"{host}\",{fields}}")
  )
}

fn contents(peer: Str) -> List<Text> {
  (Peers.zones.get(peer) else panic("it's a provider"))
    .map(record => record.content else panic("it has content"))
    .sorted()
}

// The edits since the last call.
fn new_edits() -> List<Text> {
  edits = Peers.edits[Peers.edits_checked..].sorted()
  Peers.edits_checked = Peers.edits.size
  edits
}

with Peers = Internet {}

// ## Running the worker

fn config_text() -> Text {
  template = `
    {
      "owner": "office",
      "witnesses": [
        {"url": "<w1>"}, {"url": "<w2>"}, {"url": "<w3>/ip?format=json", "field": "ip"},
        {"url": "<w6>", "family": "ipv6"}
      ],
      "providers": [
        {
          "name": "acme", "url": "<acme>/v4", "token": "acme-placeholder",
          "limit": {"requests": 100, "per": 60},
          "zones": [{"id": "z", "ipv4": ["vpn.example.com"], "ipv6": ["vpn.example.com"]}]
        },
        {
          "name": "bolt", "url": "<bolt>/v4", "token": "bolt-placeholder",
          "limit": {"requests": 200, "per": 60},
          "zones": [{"id": "z", "ipv4": ["mail.example.net"]}]
        }
      ]
    }
    `
  with_urls_of(["w1", "w2", "w3", "w6", "acme", "bolt"], template)
}

fn in_office(story: fn()) { with_config(config_text(), story) }

fn limit_acme(requests: Int, seconds: Int) {
  reconfigure(`"requests": 100, "per": 60`, "\"requests\": {requests}, \"per\": {seconds}")
}

fn let_acmes_edits_wait() { reconfigure(`"acme",`, `"acme", "edits_may_wait": true,`) }

fn add_resolver(peer: Str) {
  reconfigure("\"{peer}\",", "\"{peer}\", \"resolver\": \"{peer_address("dns")}/resolve\",")
}

const acmes_zone = `{"id": "z", "ipv4": ["vpn.example.com"], "ipv6": ["vpn.example.com"]}`

// Starts the worker, and gives it time to publish.
fn start_worker() -> HostProcess {
  worker = start_command(arguments)
  wait(30s)
  worker
}

fn move_to(text: Str) {
  for peer in ["w1", "w2", "w3"] { Peers.sights[peer] = text }
}

// `states` gives those of vpn's A and AAAA records at acme, and of mail's A record at bolt.
const all_current = "current current current"

// ## Witnesses

test "the status follows the majority" {
  in_office(() => {
    Peers.sights["w1"] = "9.9.9.9"
    _ = start_worker()
    expect saved_status().addresses.map(each => each.verdict)
      == ["a majority sees 8.8.8.8", "a majority sees 2a00::1"]

    set_peer("w2", each(:down, :stall, :status(500)))
    wait(1m)
    expect saved_status().addresses[0].address is none
    expect saved_status().witnesses[1].problem is not none
  })
}

// ## Bad rounds

// Returns half way between this round and the next, as `start_worker` does after the first.
fn next_round(first: Str, others: Str) {
  move_to(others)
  Peers.sights["w1"] = first
  wait(1m)
}

fn agreeing_round(sight: Str) { next_round(sight, sight) }
fn bad_round() { next_round("8.8.8.8", "unknown") }

// For IPv4, and then for IPv6.
fn bad_rounds() -> List<Int> { saved_status().addresses.map(each => each.bad_rounds) }

test "with no grace, one bad round leaves no address, and bad rounds are counted" {
  in_office(() => {
    _ = start_worker()
    expect bad_rounds() == [0, 0]
    for count in 1..=2 {
      bad_round()
      expect states() == "no_address current no_address" and bad_rounds() == [count, 0]
      expect saved_status().addresses[0].address is none
    }

    agreeing_round(each("8.8.8.8", "100.64.0.9"))
    expect bad_rounds() == [0, 0]
  })
}

test "a grace rides out its bad rounds and no more, and still tells what they saw" {
  in_office(() => {
    set_grace(2)
    worker = start_worker()
    for peer in ["w2", "w3"] { set_peer(peer, :stall) }
    wait(15s)
    for count in 1..=3 {
      wait(70s)  // Each round waits 10 s for the two that time out.
      saved = saved_status()
      expect bad_rounds() == [count, 0]
        and saved.addresses[0].verdict == "no address has a majority"
      expect saved.witnesses.map(each => each.seen is none) == [false, true, true, false]
      expect worker.stderr().contains("ipv4: no address has a majority")
      if count <= 2 {
        expect states() == all_current and saved.lagging == []
        expect saved.addresses[0].address == address.parse("8.8.8.8")
      } else {
        expect states() == "no_address current no_address" and saved.addresses[0].address is none
        expect saved.lagging == ["vpn.example.com", "mail.example.net"]
      }
    }
  })
}

test "each agreement starts the grace anew" {
  in_office(() => {
    set_grace(2)
    _ = start_worker()
    _ = new_edits()
    for count in [1, 2, 0, 1, 2] {
      if count == 0 { agreeing_round("8.8.8.8") } else { bad_round() }
      expect states() == all_current and bad_rounds() == [count, 0]
    }

    agreeing_round("9.9.9.9")
    expect new_edits() == ["acme sets 9.9.9.9", "bolt sets 9.9.9.9"] and states() == all_current
    bad_round()
    expect saved_status().addresses[0].address == address.parse("9.9.9.9")
  })
}

test "a majority for an address that isn't public leaves nothing to ride on" {
  in_office(() => {
    set_grace(2)
    _ = start_worker()
    bad_round()
    agreeing_round("100.64.0.9")
    expect states() == "no_address current no_address" and bad_rounds() == [0, 0]
    bad_round()
    expect states() == "no_address current no_address" and bad_rounds() == [1, 0]
  })
}

test "a new run starts with nothing to ride on" {
  ending = each(Ending.all)
  in_office(() => {
    set_grace(2)
    worker = start_worker()
    bad_round()
    end_run(worker, ending)
    _ = start_worker()
    expect states() == "no_address current no_address" and bad_rounds() == [1, 0]
  })
}

test "each family has its own grace, and a name that lagged still does" {
  in_office(() => {
    set_grace(2)
    reconfigure(`"ipv4": ["vpn.example.com"`, `"ipv4": ["vpn.example.com", "www.example.com"`)
    Peers.zones["acme"] = [
      Record { ..vpn_record("1", "A", "4.4.4.4", none), name: "www.example.com" },
    ]
    Peers.sights["w6"] = "2a00:1450::ab"
    _ = start_worker()
    Peers.sights["w6"] = "unknown"
    wait(2m)
    expect states() == "current blocked current current" and bad_rounds() == [0, 2]

    bad_round()
    expect states() == "current blocked no_address current" and bad_rounds() == [1, 3]
    expect saved_status().lagging == ["www.example.com", "vpn.example.com"]
  })
}

test "an edit that's owed waits out a grace, and its name lags meanwhile" {
  in_office(() => {
    set_grace(100)
    _ = start_throttled_worker()
    calls = Peers.calls.size
    for _ in 0..6 { bad_round() }
    expect Peers.calls.size == calls and states() == "queued current current"

    agreeing_round("9.9.9.9")
    expect new_edits() == ["acme sets 9.9.9.9"] and states() == all_current
  })
}

test "an edit that was turned away is queued in a grace, once the pause is over" {
  in_office(() => {
    set_grace(100)
    set_timing(`"ask_every": 1, "poll_every": 0.2`)
    _ = start_worker()
    Peers.throttles_next = "PATCH"
    Peers.retry_after = 5s
    move_to("9.9.9.9")
    wait(1500ms)
    for peer in ["w2", "w3"] { set_peer(peer, :down) }
    wait(3s)
    expect states() == "throttled current current" and new_edits().has("bolt sets 9.9.9.9")

    wait(5s)
    expect states() == "queued current current" and saved_status().lagging == ["vpn.example.com"]

    for peer in ["w2", "w3"] { set_peer(peer, :ok) }
    wait(15s)
    expect new_edits() == ["acme sets 9.9.9.9"] and states() == all_current
  })
}

test "an edit that isn't taken never shows as sent, whatever is agreed meanwhile" {
  set_time_limit(120s)
  (refusal, state) = each((429, "queued"), (403, "failed"), (200, "unconfirmed"))
  meanwhile = each("9.9.9.9", "1.1.1.1", "10.0.0.1")
  in_office(() => {
    set_timing(`"ask_every": 1`)
    reconfigure(acmes_zone, `{"id": "z", "ipv4": ["vpn.example.com"]}`)
    limit_acme(2, 100)  // So the name gets no second visit.
    Peers.edit_refusal = refusal
    Peers.edit_delay = 5s
    move_to("9.9.9.9")
    _ = start_command(arguments)
    wait(2s)
    move_to(meanwhile)
    wait(10s)
    move_to("9.9.9.9")
    wait(5s)

    // A failure is shown for the address that's agreed as it comes.
    expect saved_status().names[0].state
      == if refusal == 403 and meanwhile == "1.1.1.1" { "queued" } else { state }
  })
}

test "in a grace, no name is listed or rechecked until there's a majority" {
  in_office(() => {
    set_grace(5)
    set_timing(`"recheck_every": 100`)
    _ = start_worker()
    Peers.zones["bolt"] = []
    for _ in 0..4 { bad_round() }
    expect states() == all_current and contents("bolt") == []

    agreeing_round("8.8.8.8")
    expect contents("bolt") == ["8.8.8.8"]
  })
}

test "a recheck that's under way as a grace begins still counts, but its edit waits" {
  (content, comment, fails_listings, state) = each(
    ("8.8.8.8", mark, false, "current"),
    ("5.5.5.5", mark, false, "queued"),
    ("5.5.5.5", "Ann's", false, "blocked"),
    ("8.8.8.8", mark, true, "failed"),
  )
  edits_may_wait = each(false, true)
  in_office(() => {
    set_grace(2)
    set_timing(`"recheck_every": 55`)
    if edits_may_wait { let_acmes_edits_wait() }
    Peers.zones["acme"] = [vpn_record("1", "A", "8.8.8.8"), vpn_record("2", "AAAA", "2a00::1")]
    _ = start_worker()
    _ = new_edits()
    Peers.zones.get_or_insert("acme", [])[0] = vpn_record("1", "A", content, comment)
    Peers.fails_listings = fails_listings
    Peers.listing_delay = 10s
    bad_round()
    expect saved_status().names[0].state == state and new_edits() == []

    Peers.fails_listings = false
    Peers.listing_delay = 0s
    agreeing_round("8.8.8.8")
    expect new_edits() == if state == "queued" { ["acme sets 8.8.8.8"] } else { [] }
    expect saved_status().names[0].state == if state == "blocked" { state } else { "current" }
  })
}

test "an edit that has waited for the limit isn't sent in a grace" {
  in_office(() => {
    set_grace(5)
    limit_acme(1, 100)
    let_acmes_edits_wait()
    Peers.zones["acme"] = [vpn_record("1", "A", "5.5.5.5")]
    _ = start_worker()
    for _ in 0..2 { bad_round() }
    expect contents("acme") == ["5.5.5.5"] and saved_status().names[0].state == "queued"
  })
}

// ## Publishing

test "names are created, left alone, and then follow the address" {
  in_office(() => {
    _ = start_worker()
    expect new_edits() == ["acme creates 2a00::1", "acme creates 8.8.8.8", "bolt creates 8.8.8.8"]
    expect states() == all_current and saved_status().lagging == []

    move_to("::ffff:8.8.8.8")
    Peers.sights["w6"] = "[2a00:0:0::0001]"
    wait(20m)
    expect new_edits() == []

    move_to("9.9.9.9")
    wait(1m)
    expect new_edits() == ["acme sets 9.9.9.9", "bolt sets 9.9.9.9"] and states() == all_current
  })
}

test "a private or disputed address isn't published, and the old records stay" {
  in_office(() => {
    _ = start_worker()
    _ = new_edits()
    move_to(each("192.168.1.20", "100.64.3.4", "<html>Please sign in</html>", "2a00::2"))
    Peers.sights["w1"] = "9.9.9.9"
    wait(5m)
    expect new_edits() == [] and states() == "no_address current no_address"
  })
}

test "a translator's stand-in for an IPv4 address isn't published" {
  in_office(() => {
    reconfigure(acmes_zone, `{"id": "z", "ipv6": ["a.example.com"]}`)
    for peer in ["w7", "w8"] {
      witness = "\{\"url\": \"{peer_address(peer)}\", \"family\": \"ipv6\"},"
      reconfigure(`"witnesses": [`, `"witnesses": [` + witness)
    }

    for peer in ["w6", "w7", "w8"] { Peers.sights[peer] = "64:ff9b::808:808" }
    _ = start_worker()
    expect contents("acme") == [] and states() == "no_address current"
    expect saved_status().addresses[1].verdict.ends_with("which isn't public")

    for peer in ["w6", "w7", "w8"] { Peers.sights[peer] = "2a00:1450::808:808" }
    wait(1m)
    expect contents("acme") == ["2a00:1450::808:808"] and states() == "current current"
  })
}

test "only the worker's own stale records are edited" {
  in_office(() => {
    kept: List<Record> = [
      vpn_record("1", "A", "4.4.4.4", "address-publisher:branch"),
      vpn_record("2", "TXT", "4.4.4.4"),
      vpn_record("3", "AAAA", "2A00:0000::1"),
    ]
    Peers.zones["acme"] = kept + [vpn_record("4", "A", "5.5.5.5"), vpn_record("5", "A", "6.6.6.6")]
    _ = start_worker()
    expect new_edits() == ["acme deletes 5", "acme sets 8.8.8.8", "bolt creates 8.8.8.8"]
    expect Peers.zones.get("acme") == kept + [vpn_record("4", "A", "8.8.8.8")]
    expect states() == "blocked current current" and saved_status().lagging == ["vpn.example.com"]
  })
}

test "records of other types that have no content don't hold a name up" {
  in_office(() => {
    reconfigure(acmes_zone, `{"id": "z", "ipv4": ["a.example.com"]}`)
    Peers.zones["acme"] = [Record { ..vpn_record("1", "A", "5.5.5.5"), name: "a.example.com" }]
    add_raw_record("a.example.com", `"type":"SRV"`)
    add_raw_record("a.example.com", `"type":"CAA","content":null`)
    add_raw_record("a.example.com", `"type":"AAAA"`)
    _ = start_worker()
    expect new_edits() == ["acme sets 8.8.8.8", "bolt creates 8.8.8.8"]
    expect states() == "current current"
  })
}

test "with no content, a CNAME still blocks its name, and an address record fails it" {
  in_office(() => {
    reconfigure(acmes_zone, `{"id": "z", "ipv4": ["b.example.com", "c.example.com"]}`)
    Peers.zones["acme"] = [Record { ..vpn_record("1", "A", "5.5.5.5"), name: "c.example.com" }]
    add_raw_record("b.example.com", `"type":"CNAME","content":null`)
    add_raw_record("c.example.com", `"type":"A"`)
    _ = start_worker()
    expect new_edits() == ["bolt creates 8.8.8.8"] and states() == "blocked failed current"
  })
}

test "nothing is created on the word of a listing that failed" {
  in_office(() => {
    Peers.zones["acme"] = [vpn_record("1", "A", "4.4.4.4", none)]
    Peers.fails_listings = true
    _ = start_worker()
    expect new_edits() == [] and states() == "failed failed failed"

    Peers.fails_listings = false
    wait(2m)
    expect contents("acme") == ["2a00::1", "4.4.4.4"] and states() == "blocked current current"
  })
}

test "a listing that failed is no less failed if its body repeats a key" {
  in_office(() => {
    reconfigure(acmes_zone, `{"id": "z", "ipv4": ["a.example.com"]}`)
    Peers.zones["acme"] = [
      Record { ..vpn_record("1", "A", "4.4.4.4", none), name: "a.example.com" },
    ]
    Peers.throttles_next = "GET"
    Peers.throttle_status = 200
    Peers.throttle_body = `{"success":false,"errors":[{"code":10000,"message":"try later"}],"result":[],"messages":[],"messages":[]}`
    Peers.retry_after = 600s
    _ = start_worker()
    expect states() == "throttled current"
    expect saved_status().throttled_until.get("acme") is some(until)
      and 600s <= until - Peers.calls[0] < 601s

    wait(565s)
    expect Peers.calls.size == 1
    wait(10s)
    expect contents("acme") == ["4.4.4.4"] and states() == "blocked current"
  })
}

test "a record that someone removes is put back at the next recheck" {
  in_office(() => {
    _ = start_worker()
    Peers.zones["bolt"] = []
    wait(16m)
    expect contents("bolt") == ["8.8.8.8"]
  })
}

test "a failing provider holds up no other, and catches up later" {
  in_office(() => {
    set_peer("acme", each(:stall, :down, :status(403), :status(500)))
    worker = start_worker()
    wait(20s)
    expect states() == "failed failed current"
    expect not "{worker.stderr()} {saved_status()}".contains("placeholder")

    set_peer("acme", :ok)
    wait(2m)
    expect states() == all_current
  })
}

test "a call that stalls holds up its entry's other names until it times out" {
  in_office(() => {
    Peers.listing_delay = 1m
    _ = start_command(arguments)
    wait(19s)
    expect Peers.calls.size == 1

    Peers.listing_delay = 0s
    wait(2s)
    expect contents("acme") == ["2a00::1"]
  })
}

// ## Visibility

test "an edit is sent once, and its name lags until the provider lists it" {
  in_office(() => {
    Peers.stale_listing = []
    _ = start_worker()
    wait(1m)
    expect saved_status().lagging == ["mail.example.net"]
    expect states() == "current current unconfirmed"

    Peers.stale_listing = none
    wait(12s)
    expect states() == all_current and contents("bolt") == ["8.8.8.8"]
  })
}

// Gives bolt's name the records r1 and r2, and leaves its edits unlisted until `stale_listing` is
// cleared.
fn start_with_two_records(first: Str, second: Str) {
  set_timing(`"ask_every": 1, "poll_every": 1`)
  Peers.zones["bolt"] = [("r1", first), ("r2", second)].map(((id, content)) => Record {
    ..vpn_record(id, "A", content),
    name: "mail.example.net",
  })

  Peers.stale_listing = Peers.zones.get("bolt")
  Peers.reorders = each(false, true)
  _ = start_command(arguments)
  wait(2s)
}

fn bolts_edits() -> List<Text> { Peers.edits.filter(change => change.starts_with("bolt")) }

test "a name isn't current while an edit has yet to show, whichever record is listed first" {
  in_office(() => {
    start_with_two_records("8.8.8.8", "8.8.8.8")
    move_to("9.9.9.9")
    wait(2s)
    move_to("8.8.8.8")
    wait(2s)
    for _ in 0..2 {
      wait(1s)
      expect states() == "current current unconfirmed"
    }

    Peers.stale_listing = none
    wait(5s)
    expect contents("bolt") == ["8.8.8.8"] and states() == all_current
  })
}

test "a name gets no other edit while one has yet to show, whichever record is listed first" {
  in_office(() => {
    start_with_two_records("5.5.5.5", "6.6.6.6")
    for _ in 0..4 {
      wait(1s)
      expect bolts_edits() == ["bolt sets 8.8.8.8"] and states() == "current current unconfirmed"
    }

    Peers.stale_listing = none
    wait(5s)
    expect bolts_edits() == ["bolt sets 8.8.8.8", "bolt deletes r2"] and states() == all_current
  })
}

test "an edit that's unanswered as the majority is lost is undone when the old address is back" {
  in_office(() => {
    set_timing(`"ask_every": 5`)
    _ = start_worker()
    Peers.edit_delay = 1m
    move_to("9.9.9.9")
    wait(6s)
    Peers.edit_delay = 0s
    move_to("unknown")
    wait(30s)
    expect contents("bolt") == ["9.9.9.9"]

    move_to("8.8.8.8")
    wait(30s)
    expect contents("bolt") == ["8.8.8.8"] and states() == all_current
  })
}

test "an edit that's refused as the majority is lost doesn't leave the old address lagging" {
  in_office(() => {
    set_timing(`"ask_every": 5`)
    _ = start_worker()
    Peers.edit_delay = 15s
    Peers.edit_refusal = 403
    move_to("9.9.9.9")
    wait(6s)
    move_to("unknown")
    wait(30s)

    move_to("8.8.8.8")
    wait(30s)
    expect contents("bolt") == ["8.8.8.8"] and states() == all_current
  })
}

test "however an edit ends, and whatever is agreed meanwhile, the names settle soon after" {
  set_time_limit(120s)
  refusal: Int? = each(none, 403, 429, 500)
  delay = each(15s, 1m)
  meanwhile = each("unknown", "8.8.8.8", "1.1.1.1")
  final = each("8.8.8.8", "9.9.9.9")
  in_office(() => {
    set_timing(`"ask_every": 5, "resend_after": 30`)
    _ = start_worker()
    Peers.edit_delay = delay
    Peers.edit_refusal = refusal
    move_to("9.9.9.9")
    wait(6s)
    Peers.edit_delay = 0s
    Peers.edit_refusal = none
    move_to(meanwhile)
    wait(25s)

    move_to(final)
    wait(50s)
    expect contents("bolt") == [final] and states() == all_current
  })
}

test "with a resolver, a name lags until DNS has the newest address" {
  in_office(() => {
    add_resolver("bolt")
    _ = start_worker()
    expect states() == "current current propagating"

    Peers.dns_answer = "8.8.8.8"
    wait(12s)
    expect states() == all_current

    // A recheck at the provider doesn't make it lag again.
    set_peer("dns", :down)
    wait(16m)
    expect states() == all_current

    move_to("9.9.9.9")
    wait(2m)
    expect saved_status().names[2].problem is not none

    set_peer("dns", :ok)
    wait(1m)
    expect states() == "current current propagating" and saved_status().names[2].problem is none

    Peers.dns_answer = "9.9.9.9"
    wait(12s)
    expect states() == all_current and Peers.edits.size == 5
  })
}

test "a poll that gets a truncated answer leaves a name propagating" {
  in_office(() => {
    add_resolver("bolt")
    Peers.dns_answer = "8.8.8.8"
    Peers.dns_is_truncated = true
    _ = start_worker()
    expect states() == "current current propagating"

    Peers.dns_is_truncated = false
    wait(12s)
    expect states() == all_current
  })
}

test "a name whose zone entry doesn't use the resolver is current on the listing alone" {
  in_office(() => {
    add_resolver("acme")
    reconfigure(acmes_zone, `
      {"id": "z", "ipv4": ["vpn.example.com"]},
      {"id": "z", "ipv4": ["www.example.com"], "use_resolver": false}
      `)
    www = Record { ..vpn_record("2", "A", "5.5.5.5"), name: "www.example.com" }
    Peers.zones["acme"] = [vpn_record("1", "A", "5.5.5.5"), www]
    Peers.dns_answer = "5.5.5.5"
    Peers.expected_lookups = ["vpn.example.com A"]
    _ = start_worker()
    wait(16m)
    expect new_edits() == ["acme sets 8.8.8.8", "acme sets 8.8.8.8", "bolt creates 8.8.8.8"]
    expect states() == "propagating current current"
    expect saved_status().lagging == ["vpn.example.com"]

    Peers.dns_answer = "8.8.8.8"
    wait(12s)
    expect states() == all_current and saved_status().lagging == [] and new_edits() == []
  })
}

table Choice | field: Str                | uses_resolver: Bool {
  unsaid     | ""                        | true
  yes        | `, "use_resolver": true`  | true
  no         | `, "use_resolver": false` | false
}

test "a name is looked up, and waits for DNS, just if its provider and its zone entry say so" {
  has_resolver = each(true, false)
  for_ipv4 = each(Choice.all)
  for_ipv6 = each(Choice.all)
  in_office(() => {
    if has_resolver { add_resolver("acme") }
    zones =
      `{"id": "z", "ipv4": ["vpn.example.com"]<4>}, {"id": "z", "ipv6": ["vpn.example.com"]<6>}`
    reconfigure(acmes_zone, zones.replace("<4>", for_ipv4.field).replace("<6>", for_ipv6.field))
    Peers.expected_lookups = ["vpn.example.com A", "vpn.example.com AAAA"]
    _ = start_worker()
    for at, choice in [for_ipv4, for_ipv6] {
      waits = has_resolver and choice.uses_resolver
      expect saved_status().names[at].state == if waits { "propagating" } else { "current" }
      expect Peers.lookups.has(Peers.expected_lookups[at]) == waits
    }
  })
}

// ## Limits

// Leaves acme closed for five minutes, with an edit to 9.9.9.9 still owed.
fn start_throttled_worker() -> HostProcess {
  worker = start_worker()
  Peers.throttles_next = "PATCH"
  move_to("9.9.9.9")
  wait(1m)
  expect states() == "throttled current current" and saved_status().lagging == ["vpn.example.com"]
  _ = new_edits()
  worker
}

test "a throttled edit is retried later, with the newest address" {
  in_office(() => {
    _ = start_throttled_worker()
    move_to("1.1.1.1")
    wait(4m)
    expect new_edits() == ["bolt sets 1.1.1.1"]
    wait(1m)
    expect new_edits() == ["acme sets 1.1.1.1"] and states() == all_current
    expect saved_status().throttled_until.is_empty()
  })
}

test "Retry-After is obeyed whatever failure it comes with" {
  in_office(() => {
    Peers.throttle_status = each(403, 502, 503)
    _ = start_throttled_worker()
    wait(6m)
    expect new_edits() == ["acme sets 9.9.9.9"] and states() == all_current
  })
}

test "a throttled edit is dropped if the address comes back or loses its majority" {
  in_office(() => {
    _ = start_throttled_worker()
    move_to(each("8.8.8.8", "unknown"))
    wait(8m)
    expect contents("acme") == ["2a00::1", "8.8.8.8"]
    expect not new_edits().any(change => change.starts_with("acme"))
  })
}

test "an edit that waits for the limit has the address that's agreed when the wait ends" {
  (sight, expected) = each(("9.9.9.9", "9.9.9.9"), ("unknown", "5.5.5.5"))
  in_office(() => {
    limit_acme(1, 100)
    let_acmes_edits_wait()
    Peers.zones["acme"] = [vpn_record("1", "A", "5.5.5.5")]
    _ = start_worker()
    move_to(sight)
    wait(80s)
    expect contents("acme") == [expected] and not new_edits().has("acme sets 8.8.8.8")
  })
}

test "a name lags from the moment that a recheck finds it wrong" {
  in_office(() => {
    limit_acme(1, 100)
    let_acmes_edits_wait()
    Peers.zones["acme"] = [vpn_record("1", "A", "8.8.8.8"), vpn_record("2", "AAAA", "2a00::1")]
    _ = start_worker()
    wait(14m)
    expect states() == all_current and Peers.calls.size == 2

    Peers.zones["acme"] = [vpn_record("1", "A", "5.5.5.5")]
    wait(33s)
    expect Peers.calls.size > 2 and saved_status().lagging == ["vpn.example.com"]
  })
}

test "a record that someone takes over during a pause is left to them" {
  in_office(() => {
    _ = start_throttled_worker()
    for edit record in Peers.zones.get_or_insert("acme", []) { record.comment = "Ann's" }
    wait(6m)
    expect new_edits() == [] and states() == "blocked current current"
  })
}

// In the next two tests, the fake provider fails the test if it gets an edit to a record of Ann's.
test "an edit doesn't wait for the limit once its record has been listed" {
  limit = each(2, 3)
  in_office(() => {
    limit_acme(limit, 3)
    Peers.zones["acme"] = [vpn_record("1", "A", "5.5.5.5"), vpn_record("2", "AAAA", "2a00::5")]
    Peers.ann_is_watching = true
    _ = start_worker()
    expect contents("acme") == ["2a00::5", "8.8.8.8"] and states() == "current blocked current"
  })
}

test "an edit that was throttled doesn't wait once its record has been listed again" {
  in_office(() => {
    _ = start_throttled_worker()
    Peers.ann_is_watching = true
    wait(6m)
    expect new_edits() == ["acme sets 9.9.9.9"] and states() == all_current
  })
}

test "a limit that would hold up every edit is refused, unless edits may wait" {
  in_office(() => {
    limit_acme(1, 3)
    run = run_command(arguments)
    expect run.exit_code == 2 and run.stderr.contains("edits_may_wait") and Peers.calls == []
  })
}

test "a provider that throttles every edit that follows a listing is sent no later one" {
  in_office(() => {
    Peers.min_gap = 2s
    Peers.zones["acme"] = [vpn_record("1", "A", "5.5.5.5")]
    Peers.ann_is_watching = true
    _ = start_worker()
    wait(9m)
    expect contents("acme") == ["5.5.5.5"] and states() == "blocked throttled current"
  })
}

fn expect_calls_within(limit: Int, period: Duration) {
  for at in limit..Peers.calls.size { expect Peers.calls[at] - Peers.calls[at - limit] >= period }
}

test "a provider is called no faster than its limit" {
  (limit, edits_may_wait) = each((1, true), (2, true), (2, false), (3, false))
  in_office(() => {
    limit_acme(limit, 60)
    if edits_may_wait { let_acmes_edits_wait() }
    _ = start_worker()
    wait(6m)
    expect states() == all_current and Peers.calls.size == 6
    expect_calls_within(limit, 1m)
  })
}

test "a provider that's stricter than its configured limit gets edits that may wait" {
  in_office(() => {
    let_acmes_edits_wait()
    Peers.min_gap = each(1s, 15s)
    _ = start_worker()
    wait(9m)
    expect states() == all_current
  })
}

test "a stricter provider that takes two calls together gets its edits with no wait" {
  in_office(() => {
    Peers.burst = each(2, 3)
    Peers.min_gap = each(15s, 1m)
    _ = start_worker()
    wait(9m)
    expect states() == all_current
  })
}

// ## Starting and stopping

test "a second worker is refused until the first has stopped" {
  in_office(() => {
    first = start_worker()
    second = run_command(arguments)
    expect second.exit_code == 2 and second.stderr.contains("another worker")

    first.signal(:term)
    expect first.wait_for_exit(1s) == 143
    expect start_worker().exit_code() is none
  })
}

test "a name isn't created twice because two provider entries lead to it" {
  in_office(() => {
    reconfigure(peer_address("bolt"), peer_address("acme"))
    reconfigure("bolt-placeholder", "acme-placeholder")
    reconfigure("mail.example.net", "vpn.example.com")
    worker = start_worker()
    expect contents("acme") == []
    expect worker.exit_code() == 2 and worker.stderr().contains("is listed twice")
  })
}

test "a short name is refused before it can pile up records beside someone else's" {
  in_office(() => {
    reconfigure(acmes_zone, `{"id": "z", "ipv4": ["example.com", "vpn"]}`)
    Peers.zones["acme"] = [vpn_record("1", "A", "4.4.4.4", none)]
    worker = start_worker()
    wait(3m)
    expect contents("acme") == ["4.4.4.4"]
    expect worker.exit_code() == 2 and worker.stderr().contains("vpn") and worker.stdout() == ""
  })
}

test "two entries for one account are refused before they can break its limit" {
  in_office(() => {
    reconfigure(peer_address("bolt"), peer_address("acme"))
    reconfigure("bolt-placeholder", "acme-placeholder")
    limit_acme(4, 60)
    reconfigure(`"requests": 200`, `"requests": 4`)
    worker = start_worker()
    expect_calls_within(4, 1m)
    expect Peers.calls == [] and worker.exit_code() == 2
    expect ["acme", "bolt", "one account", "use_resolver"].all(
      word => worker.stderr().contains(word)
    )
    expect not worker.stderr().contains("placeholder")
  })
}

test "the status is saved once a full disk has room again" {
  in_office(() => {
    worker = start_worker()
    set_disk_fault(:full)
    move_to("9.9.9.9")
    wait(1m)
    expect worker.stderr().contains("can't save the status") and contents("bolt") == ["9.9.9.9"]

    set_disk_fault(:ok)
    wait(11s)
    expect saved_status().addresses[0].verdict == "a majority sees 9.9.9.9"
  })
}

test "a restart doesn't cut a provider's pause short" {
  in_office(() => {
    worker = start_throttled_worker()
    worker.signal(each(:term, :kill))
    _ = worker.wait_for_exit(1s)
    _ = start_worker()
    expect states() == "throttled throttled current"
    wait(5m)
    expect new_edits() == ["acme sets 9.9.9.9"] and states() == all_current
  })
}

test "a pause outlasts a run that ends a moment after it began" {
  ending = each(Ending.all)
  in_office(() => {
    Peers.throttles_next = "POST"
    worker = start_command(arguments)
    wait(300ms)
    expect Peers.throttles_next is none
    end_run(worker, ending)
    _ = start_worker()
    expect states() == "throttled throttled current"
  })
}

fn config_without_acme() -> Text {
  (head, _) = config_text().cut_text(`"name": "acme"`)
  (_, some(tail)) = config_text().cut_text(`"name": "bolt"`) else panic("bolt is there")
  head + `"name": "bolt"` + tail
}

test "a pause outlasts runs that leave its entry out" {
  in_office(() => {
    Peers.throttles_next = "GET"
    Peers.retry_after = 20s
    for config in [config_text(), config_without_acme(), config_without_acme()] {
      write_file("c.json", config)
      worker = start_command(arguments)
      wait(1s)
      end_run(worker, :stopped)
      expect contents("bolt") == ["8.8.8.8"]
    }

    write_file("c.json", config_text())
    _ = start_command(arguments)
    wait(2s)
    expect states() == "throttled throttled current" and Peers.calls.size == 1
    wait(30s)
    expect Peers.calls[1] - Peers.calls[0] >= 20s and states() == all_current
  })
}

type LeftOut = nothing | acme | bolt | bolts_name

fn LeftOut.config(self) -> Text {
  match self {
    :nothing => config_text()
    :acme => config_without_acme()
    :bolt => config_text().cut_text(`"name": "bolt"`).0.cut_last(',').0 + "]}"
    :bolts_name => config_text().replace("mail.example.net", "www.example.net")
  }
}

data Interlude { left_out: LeftOut, lifetime_ms: u8, ending: Ending }
type Interludes = List<Interlude> where it.size <= 4

test "what a run waits for outlasts any runs that come between, whatever they leave out" (
  interludes: Interludes,
) {
  set_time_limit(120s)
  in_office(() => {
    Peers.throttles_next = "GET"
    Peers.stale_listing = []
    end_run(start_worker(), :stopped)
    for interlude in interludes {
      write_file("c.json", interlude.left_out.config())
      worker = start_command(arguments)
      expect worker.wait_for_exit(1ms * interlude.lifetime_ms) is none
      end_run(worker, interlude.ending)
    }

    write_file("c.json", config_text())
    _ = start_worker()
    expect Peers.calls.size == 1 and states() == "throttled throttled unconfirmed"
    expect Peers.zones.get("bolt")?.count(record => record.name == "mail.example.net") == 1
  })
}

test "a restart doesn't create a record again while its listing lags" {
  in_office(() => {
    Peers.stale_listing = []
    end_run(start_worker(), :stopped)
    _ = start_worker()
    expect contents("bolt") == ["8.8.8.8"]
  })
}

test "a restart doesn't call a name current while an edit away from its address has yet to show" {
  in_office(() => {
    worker = start_worker()
    Peers.stale_listing = Peers.zones.get("bolt")
    move_to("9.9.9.9")
    wait(35s)
    end_run(worker, :stopped)
    move_to("8.8.8.8")
    _ = start_worker()
    expect contents("bolt") == ["9.9.9.9"] and states() == "current current unconfirmed"
  })
}

test "a restart while an edit has yet to show changes neither the edits nor the outcome" {
  set_time_limit(120s)
  ending = each(Ending.all)
  delay = each(0s, 1m)
  held: List<Text> = each([], ["9.9.9.9"], ["8.8.8.8", "9.9.9.9"])
  final = each("8.8.8.8", "9.9.9.9")
  in_office(() => {
    Peers.zones["bolt"] =
      held.map(content => Record { ..vpn_record(content, "A", content), name: "mail.example.net" })
    Peers.stale_listing = Peers.zones.get("bolt")
    Peers.edit_delay = delay
    worker = start_command(arguments)
    wait(2s)
    end_run(worker, ending)

    Peers.edit_delay = 0s
    move_to(final)
    end_run(start_worker(), ending)
    _ = start_worker()
    expect saved_status().names[2].state == "unconfirmed"

    Peers.stale_listing = none
    wait(25s)
    expect contents("bolt") == [final] and states() == all_current
    expect new_edits().count(change => change.starts_with("bolt"))
      == if final == "8.8.8.8" { 1 } else { 2 }
  })
}

test "a new run doesn't wait for an edit that was refused" {
  in_office(() => {
    Peers.edit_refusal = 403
    end_run(start_worker(), :stopped)
    Peers.edit_refusal = none
    _ = start_worker()
    expect states() == all_current
  })
}

test "an earlier run's edit that never shows is sent again, even if the date is set back" {
  in_office(() => {
    end_run(start_worker(), :stopped)
    Peers.zones["bolt"] = []
    scenarios.move_clock(each(0s, -24h))
    _ = start_worker()
    expect contents("bolt") == []
    wait(2m)
    expect contents("bolt") == ["8.8.8.8"]
  })
}

test "a damaged status is reported and replaced" {
  in_office(() => {
    write_file("state/status.json", "junk")
    expect start_worker().stderr().contains("damaged") and states() == all_current
  })
}

// As an earlier version could leave it, with a pause at bolt and a create at acme.
fn write_status_with_edit(host: Str, family: Str, content: Str) {
  text = `
    {
      "throttled_until": {"bolt": "2999-01-01T00:00:00Z"},
      "recent_edits": [{
        "slot": {"provider": "acme", "target": {"zone": "z", "host": "<host>", "family": "<family>"}},
        "change": {"create": "<content>"}, "wanted": "<content>", "give_up_at": "2999-01-01T00:00:00Z"
      }]
    }
    `
  write_file(
    "state/status.json",
    text.replace("<host>", host).replace("<family>", family).replace("<content>", content),
  )
}

test "a status that has an edit for a short name still gives its pause" {
  in_office(() => {
    write_status_with_edit("vpn", "ipv4", "8.8.8.8")
    expect not start_worker().stderr().contains("damaged")
    expect states() == "current current throttled"
  })
}

test "a status that has an edit to a translator's address still gives its pause and its edit" {
  in_office(() => {
    write_status_with_edit("vpn.example.com", "ipv6", "64:ff9b::808:808")
    _ = start_worker()
    expect states() == "current unconfirmed throttled" and contents("acme") == ["8.8.8.8"]
  })
}

test "a saved pause that ends in the far future lasts a day" {
  in_office(() => {
    write_file("state/status.json", `{"throttled_until":{"acme":"2999-01-01T00:00:00Z"}}`)
    _ = start_worker()
    saved = saved_status()
    expect saved.throttled_until.get("acme") is some(until)
      and 23h < until - saved.updated_at <= 24h
  })
}

// ## The limit across runs

// Gives acme 14 more names, so that a run has more to do than its limit allows.
fn add_names_at_acme() {
  names = List.filled_by(14, n => "\"host{n}.example.com\"").join(",")
  reconfigure(`"ipv4": ["vpn.example.com"`, "\"ipv4\": [\"vpn.example.com\", {names}")
}

test "runs in quick succession share one limit" {
  ending = each(Ending.all)
  in_office(() => {
    limit_acme(3, 60)
    for _ in 0..4 {
      worker = start_command(arguments)
      wait(1s)
      end_run(worker, ending)
    }

    expect Peers.calls.size == 2
    _ = start_worker()
    wait(4m)
    expect states() == all_current
    expect_calls_within(3, 1m)
  })
}

table Lifetime | length: Duration {
  brief        | 1s
  short        | 25s
  long         | 70s
}

data Run { lifetime: Lifetime, fills_disk: Bool, ending: Ending, downtime: Lifetime? }
type Runs = List<Run> where it.size <= 5

test "no period holds more calls than the limit, however runs end" (is_tight: Bool, runs: Runs) {
  set_time_limit(120s)
  limit = if is_tight { 5 } else { 40 }
  in_office(() => {
    limit_acme(limit, 60)
    add_names_at_acme()
    for run in runs {
      worker = start_command(arguments)
      wait(1s)
      if run.fills_disk { set_disk_fault(:full, optional: true) }
      wait(run.lifetime.length)
      end_run(worker, run.ending)
      set_disk_fault(:ok)
      if run.downtime is some(downtime) { wait(downtime.length) }
    }

    // It never takes more than a period for the calls to start again.
    earlier = Peers.calls.size
    _ = start_worker()
    wait(31s)
    expect Peers.calls.size > earlier
    expect_calls_within(limit, 1m)
  })
}

test "a restart with room to spare publishes at once" {
  ending = each(Ending.all)
  in_office(() => {
    end_run(start_worker(), ending)
    move_to("9.9.9.9")
    _ = start_command(arguments)
    wait(1s)
    expect contents("acme") == ["2a00::1", "9.9.9.9"]
  })
}

test "a worker that's restarted twice a period doesn't run out of calls that it never made" {
  set_time_limit(120s)
  in_office(() => {
    limit_acme(20, 120)
    for _ in 0..8 {
      worker = start_worker()
      wait(30s)
      end_run(worker, :stopped)
    }

    move_to("9.9.9.9")
    _ = start_worker()
    expect contents("acme") == ["2a00::1", "9.9.9.9"]
  })
}

test "a worker that's stopped gives back the calls that it had reserved" {
  in_office(() => {
    limit_acme(2, 60)
    worker = start_worker()
    wait(5m)
    end_run(worker, :stopped)
    earlier = Peers.calls.size
    _ = start_worker()
    expect Peers.calls.size == earlier + 1
  })
}

test "a worker that's killed again and again still publishes" {
  in_office(() => {
    limit_acme(2, 60)
    for _ in 0..8 { end_run(start_worker(), :killed) }
    expect Peers.calls.size >= 4
    expect_calls_within(2, 1m)
  })
}

test "while the disk is full, only the reserved calls are made" {
  in_office(() => {
    add_names_at_acme()
    worker = start_worker()
    wait(1m)
    set_disk_fault(:full)
    earlier = Peers.calls.size
    move_to("9.9.9.9")
    wait(1m)
    expect Peers.calls.size == earlier + 10 and worker.stderr().contains("can't reserve calls")

    wait(3m)
    expect contents("acme").count(content => content == "9.9.9.9") == 15
  })
}

test "a count that's damaged, or dated in the future, holds calls up for one period" {
  saved = each("junk", `{"calls":999,"last_call_at":"2999-01-01T00:00:00Z","reserved":0}`)
  in_office(() => {
    write_file("state/calls-acme.json", saved)
    _ = start_worker()
    wait(29s)
    expect Peers.calls == [] and states() == "queued queued current"
    wait(15s)
    expect states() == all_current
  })
}

test "any name will do for a provider" {
  in_office(() => {
    reconfigure(`"acme",`, `"../Acme & Søn",`)
    _ = start_worker()
    expect states() == all_current
  })
}

test "a provider name that's too long is refused in words that give the limit" {
  title = each("東".repeat(30), "東".repeat(21) + "ab")
  in_office(() => {
    reconfigure(`"acme",`, "\"{title}\",")
    worker = start_worker()
    expect worker.exit_code() == 2 and worker.stderr().contains("64 bytes") and Peers.calls == []
  })
}

test "entries with one URL and two tokens both work, even under a name of 64 bytes" {
  in_office(() => {
    reconfigure(peer_address("bolt"), peer_address("acme"))
    Peers.second_token = "bolt-placeholder"
    reconfigure(`"bolt",`, "\"{"東".repeat(21)}a\",")
    for sight in ["8.8.8.8", "9.9.9.9"] {
      move_to(sight)
      worker = start_worker()
      expect states() == all_current and contents("acme") == ["2a00::1", sight, sight]
      end_run(worker, :stopped)
    }
  })
}

test "a provider name of up to 64 bytes keeps its count across runs, and a longer one is refused" (
  drawn: Text,
) {
  set_time_limit(120s)
  size = each(64, 65)

  // Slashes take the most room in a file name, and keep the name from being blank.
  title = "{drawn.first_bytes(63)}{"/".repeat(size)}".first_bytes(size)
  in_office(() => {
    limit_acme(2, 60)
    reconfigure(`"acme",`, "{json.quote(title)},")
    worker = start_command(arguments)
    if size > 64 {
      expect worker.wait_for_exit(2s) == 2 and worker.stderr().contains("64 bytes")
      return
    }

    wait(2s)
    end_run(worker, :killed)
    expect Peers.calls.size == 2 and saved_status().names[0].provider == title
    expect start_command(arguments).wait_for_exit(2s) is none and Peers.calls.size == 2
  })
}

// ## A model of the spec

table Sight   | text: Str         | means: Str    | is_public: Bool {
  home        | "8.8.8.8"         | "8.8.8.8"     | true
  home_mapped | "::ffff:808:808"  | "8.8.8.8"     | true
  away        | "9.9.9.9"         | "9.9.9.9"     | true
  away_padded | "009.009.009.009" | "9.9.9.9"     | true
  router      | "192.168.1.1"     | "192.168.1.1" | false
  nothing     | "<html>"          | ""            | false
}

// `rewrite` is someone setting vpn's A record by hand, and keeping it or leaving it to the worker.
type Event = see([Sight; 3]) | rewrite(Sight, is_taken: Bool) | restart(Ending)
type Events = List<Event> where it.size <= 6
type ShortGrace = Int where 0 <= it <= 7

test "the worker makes just the edits that the spec calls for" (
  grace: ShortGrace?,
  events: Events,
) {
  set_time_limit(120s)
  in_office(() => {
    set_timing(`"recheck_every": 60`)
    if grace is some(rounds) { set_grace(rounds) }
    var sights = [Sight.home; 3], held = Sight.home, is_ours = true
    var bad_in_a_row = 0, state = "current"
    Peers.zones["acme"] = [vpn_record("1", "A", held.text), vpn_record("2", "AAAA", "2a00::1")]
    var worker = start_worker()
    for event in events {
      match event {
        :see(seen) => {
          sights = seen
          for at, sight in seen { Peers.sights["w{at + 1}"] = sight.text }
        }
        :rewrite(content, is_taken) => {
          held = content
          is_ours = not is_taken
          Peers.zones.get_or_insert("acme", [])[0] =
            vpn_record("1", "A", content.text, if is_taken { none } else { mark })
        }
        :restart(ending) => {
          end_run(worker, ending)
          worker = start_command(arguments)
          bad_in_a_row = 0
          state = "no_address"
        }
      }

      // A record that's rewritten soon after an edit looks like a listing that lags, so this leaves
      // time for that edit to be given up on.
      wait(3m)
      edits = new_edits().filter(change => change.starts_with("acme"))
      majority = sights.first_where(
        sight => sight is not :nothing and sights.count(other => other.means == sight.means) >= 2
      )
      agreed = if majority?.is_public == true { majority } else { none }

      // There's a round a minute.
      bad_in_a_row = if majority is none { bad_in_a_row + 3 } else { 0 }
      if agreed is some(wanted) and is_ours and wanted.means != held.means {
        expect edits == ["acme sets {wanted.means}"]
        held = wanted
      } else {
        expect edits == []
      }

      state = match agreed {
        none if 0 < bad_in_a_row <= (grace else 0) => state
        none => "no_address"
        some(wanted) if wanted.means == held.means => "current"
        some(_) => "blocked"
      }

      expect saved_status().names[0].state == state and bad_rounds() == [bad_in_a_row, 0]
      expect saved_status().lagging.has("vpn.example.com") == (state != "current")
    }
  })
}

// ## Faults

test "whatever fails, the names catch up and other records survive" {
  set_time_limit(120s)
  in_office(() => {
    foreign = vpn_record("1", "A", "4.4.4.4", none)
    Peers.zones["acme"] = [foreign, vpn_record("2", "A", "5.5.5.5")]
    worker = simulate(() => start_worker())
    if worker.exit_code() is not none { _ = start_worker() }

    wait(5m)
    expect states() == "blocked current current"
    expect Set.of(contents("acme")) == Set.of(["2a00::1", "4.4.4.4", "8.8.8.8"])
    expect Set.of(contents("bolt")) == Set.of(["8.8.8.8"])
    expect Peers.zones.get("acme")?.first() == foreign
  })
}

test "the limit holds wherever the disk fails, the worker is killed or the power is cut" {
  set_time_limit(120s)
  in_office(() => {
    // A limit counts calls as they arrive, but the fake sees each when its work is done.
    set_peer_deadline("acme", 0s)
    limit_acme(3, 20)
    worker = simulate(only: [:error, :crash, :power_loss], () => {
      first = start_command(arguments)
      _ = first.wait_for_exit(25s)
      first
    })

    if worker.exit_code() is not none { _ = start_worker() }
    wait(4m)  // An edit that's in doubt has two minutes to show before it's sent again.
    expect states() == all_current
    expect_calls_within(3, 20s)
  })
}

test "lost replies and late work leave no spare record, while the address moves" {
  in_office(() => {
    for peer in ["acme", "bolt"] { set_peer(peer, :flaky(40), optional: true) }
    simulate(only: [], () => {
      _ = start_worker()
      for text in ["9.9.9.9", "8.8.8.8"] {
        move_to(text)
        wait(1m)
      }
    })

    for peer in ["acme", "bolt"] { set_peer(peer, :ok) }
    wait(5m)
    expect states() == all_current
    expect contents("acme") == ["2a00::1", "8.8.8.8"] and contents("bolt") == ["8.8.8.8"]
  })
}
