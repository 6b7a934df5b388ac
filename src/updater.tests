// These tests run the real main against a fake dyndns2 service, with a simulated disk, network and
// clock.
import json
import server/scenarios {
  FakeResponse, HostProcess, PeerRequest, Peers, peer_address, read_file, run_command,
  set_disk_fault, set_peer, set_peer_deadline, start_command, wait, write_file,
}
import ./stories/worker {
  Ending, arguments, end_run, reconfigure, saved_status, set_grace, set_timing, states, with_config,
  with_urls_of,
}

with scenarios

// ## The fake services

// An update, with its name cut down to the first label.
data Call { host: Text, address: Text, at: Moment }

shared type Internet {
  // What the witnesses answer.
  sight: Text = "8.8.8.8",
  // The records that DNS gives for each name, if not 5.5.5.5. One with a final dot is a CNAME.
  records: Map<Text, List<Text>> = Map(),
  lookups: List<(Text, Moment)> = [],
  lookup_delay: Duration = 0s,
  // While this is set, it's the resolver's answer for every name.
  dns_body: Text? = none,
  // The service's next replies. After those, it answers with the usual word.
  replies: List<FakeResponse> = [],
  usual_word: Text = "good",
  calls: List<Call> = [],
}

Internet is Peers {
  fn respond(edit self, request: PeerRequest) -> FakeResponse {
    match request.peer {
      "dyn" => @update(request)
      "dns" => @resolve(request)
      "acme" => FakeResponse {
        body: `{"result":[{"id":"1","name":"www.example.com","type":"A","content":"8.8.8.8"}]}`,
      }
      else => FakeResponse { body: @sight }
    }
  }
}

fn Internet.update(edit self, request: PeerRequest) -> FakeResponse {
  expect request.route == ["GET", "nic", "update"]
  expect request.query.keys() == ["system", "hostname", "myip"]
  expect request.query.get("system") == "dyndns"
  expect request.header("authorization") == "Basic YW5uOnBsYWNlaG9sZGVy"
  expect request.header("user-agent")?.starts_with("address-publisher") == true

  address = request.query.get("myip") else panic("it has an address")
  @calls.push(Call { host: label_in(request, "hostname"), address, at: request.at })
  if not @replies.is_empty() { return @replies.remove(0) }
  FakeResponse { body: "{@usual_word} {address}" }
}

fn Internet.resolve(edit self, request: PeerRequest) -> FakeResponse {
  expect request.query.get("type") == "A" and request.header("authorization") is none
  host = label_in(request, "name")
  @lookups.push((host, request.at))
  if @dns_body is some(body) { return FakeResponse { body } }

  records: List<Text> = @records.get(host) else ["5.5.5.5"]
  if records.is_empty() { return FakeResponse { body: `{"Status":3}` } }
  answers =
    records.map(text => "\{\"type\":{if text.ends_with(".") { 5 } else { 1 }},\"data\":\"{text}\"}")
  body = "\{\"Status\":0,\"Answer\":[{answers.join(",")}]}"
  FakeResponse { body, delay_ms: @lookup_delay.ms() }
}

fn label_in(request: PeerRequest, key: Str) -> Text {
  request.query.get(key)?.strip_suffix(".example.com") else panic("it has a name")
}

with Peers = Internet {}

fn answer_next(body: Str, code: Int = 200) {
  Peers.replies.push(FakeResponse { status: code, body })
}

fn updates() -> List<Text> { Peers.calls.map(call => "{call.host} {call.address}") }

// The whole seconds between each update and the next.
fn gaps() -> List<Int> {
  List.filled_by(
    Peers.calls.size - 1,
    at => (Peers.calls[at + 1].at - Peers.calls[at].at).seconds(),
  )
}

// ## Running the worker

// `hosts` has the first label of each name.
fn in_office(hosts: Str, story: fn()) {
  template = `
    {
      "owner": "office",
      "witnesses": [{"url": "<witness>"}],
      "providers": [{
        "name": "dyn", "api": "dyndns2", "url": "<dyn>/nic/update?system=dyndns",
        "username": "ann", "token": "placeholder", "limit": {"requests": 100, "per": 60},
        "resolver": "<dns>/resolve", "names": <names>
      }]
    }
    `.replace("<names>", json.encode(hosts.words().map(host => "{host}.example.com")))
  with_config(with_urls_of(["witness", "dyn", "dns"], template), story)
}

// Starts the worker, and gives it time to publish.
fn start_worker() -> HostProcess {
  worker = start_command(arguments)
  wait(5s)
  worker
}

fn restart(worker: HostProcess, ending: Ending) -> HostProcess {
  end_run(worker, ending)
  start_worker()
}

// Returns the exit code.
fn resume(entry: Str = "dyn") -> Int {
  (calls, lookups) = (Peers.calls.size, Peers.lookups.size)
  run = run_command("{arguments} --resume {entry}")
  expect run.stdout == "" and Peers.calls.size == calls and Peers.lookups.size == lookups
  run.exit_code
}

fn problem(at: Int) -> Text { saved_status().names[at].problem else "" }

// ## When to update

test "only the names that need an update, and are nobody else's, get one" {
  in_office("vpn mail www pool new", () => {
    Peers.records["mail"] = ["8.8.8.8"]
    Peers.records["www"] = ["other.example.", "5.5.5.5"]
    Peers.records["pool"] = ["5.5.5.5", "8.8.8.8"]
    Peers.records["new"] = []
    _ = start_worker()
    wait(1m)
    expect states() == "propagating current blocked blocked propagating"

    for host in ["vpn", "new"] { Peers.records[host] = ["8.8.8.8"] }
    wait(12s)
    expect states() == "current current blocked blocked current"
    expect updates() == ["vpn 8.8.8.8", "new 8.8.8.8"]
  })
}

test "an address that comes back is sent again, though DNS has shown it all along" {
  in_office("vpn", () => {
    Peers.records["vpn"] = ["8.8.8.8"]
    _ = start_worker()
    expect states() == "current" and updates() == []

    Peers.sight = "9.9.9.9"
    wait(1m)
    expect states() == "propagating" and updates() == ["vpn 9.9.9.9"]

    Peers.sight = "8.8.8.8"
    Peers.replies.push(FakeResponse { body: "good 8.8.8.8", delay_ms: 18_000 })
    wait(70s)
    expect states() == "unconfirmed" and updates() == ["vpn 9.9.9.9", "vpn 8.8.8.8"]
    wait(20s)
    expect states() == "current" and Peers.calls.size == 2
  })
}

test "a name whose lookup fails gets no update until one succeeds" {
  in_office("vpn", () => {
    set_peer("dns", each(:down, :stall, :status(500)))
    _ = start_worker()
    wait(10s)
    expect states() == "failed" and updates() == []

    set_peer("dns", :ok)
    wait(30s)
    expect states() == "propagating" and updates() == ["vpn 8.8.8.8"]
  })
}

test "a lookup that stalls holds up its entry's other names until it times out" {
  in_office("vpn mail", () => {
    Peers.lookup_delay = 1m
    _ = start_worker()
    Peers.lookup_delay = 0s
    wait(4s)
    expect updates() == []
    wait(2s)
    expect updates() == ["mail 8.8.8.8"]
  })
}

test "a name lags again when a recheck finds it wrong, but its update isn't repeated early" {
  in_office("vpn", () => {
    _ = start_worker()
    Peers.records["vpn"] = ["8.8.8.8"]
    wait(1m)
    expect states() == "current"

    Peers.records["vpn"] = ["5.5.5.5"]
    wait(15m)
    expect states() == "propagating" and updates() == ["vpn 8.8.8.8"]
  })
}

test "a poll doesn't make a name current that has become someone else's" {
  in_office("vpn", () => {
    _ = start_worker()
    Peers.records["vpn"] = [each("other.example.", "5.5.5.5"), "8.8.8.8"]
    wait(1m)
    expect states() == "propagating"
    wait(15m)
    expect states() == "blocked"
  })
}

const truncated_answer = `{"Status":0,"TC":true,"Answer":[{"type":1,"data":"8.8.8.8"}]}`

test "a truncated answer fails a recheck, so someone else's name gets no update" {
  (body, state) = each(
    (`{"Status":0,"TC":true}`, "failed"),
    (truncated_answer, "failed"),
    (`{"Status":0,"TC":false,"Answer":[{"type":1,"data":"8.8.8.8"}]}`, "current"),
  )
  in_office("a", () => {
    Peers.records["a"] = ["4.4.4.4", "5.5.5.5"]
    _ = start_worker()
    expect states() == "blocked"

    Peers.dns_body = body
    wait(16m)
    expect updates() == [] and states() == state
  })
}

test "a poll that gets a truncated answer leaves a dyndns2 name propagating" {
  in_office("a", () => {
    _ = start_worker()
    Peers.dns_body = truncated_answer
    wait(1m)
    expect states() == "propagating" and problem(0).contains("truncated")
  })
}

test "an address that loses its majority, or changes, during the lookup isn't sent" {
  (sight, expected) = each(("9.9.9.9", "vpn 9.9.9.9"), ("unknown", ""), ("10.0.0.1", ""))
  in_office("vpn", () => {
    set_timing(`"ask_every": 1`)
    Peers.lookup_delay = 8s
    _ = start_worker()
    Peers.sight = sight
    wait(30s)
    expect updates().join(", ") == expected
  })
}

// ## Limits and pauses

test "a name that waits for the limit is looked up again, and gets the newest address" {
  in_office("vpn www ftp mail", () => {
    reconfigure(`"requests": 100, "per": 60`, `"requests": 1, "per": 100`)
    Peers.records["mail"] = ["8.8.8.8"]
    _ = start_worker()
    expect states() == "propagating queued queued current"

    Peers.sight = "9.9.9.9"
    wait(1m)
    Peers.records["www"] = ["other.example."]
    wait(5m)
    expect updates() == ["vpn 8.8.8.8", "ftp 9.9.9.9", "vpn 9.9.9.9", "mail 9.9.9.9"]
    expect gaps() == [100, 100, 100] and states() == "propagating blocked propagating propagating"
  })
}

test "names take turns, however often the address changes" {
  in_office("a b c", () => {
    reconfigure(`"requests": 100`, `"requests": 1`)
    set_timing(`"ask_every": 20`)
    _ = start_worker()
    for n in 0..16 {
      Peers.sight = "9.9.9.{n}"
      wait(20s)
    }

    expect Peers.calls.map(call => call.host) == ["a", "b", "c", "a", "b", "c"]
  })
}

test "a pause holds up updates but not lookups, and a turned-down update isn't the last" {
  in_office("vpn mail", () => {
    answer_next("good")
    Peers.replies.push(FakeResponse { status: 429, headers: [("retry-after", "600")] })
    _ = start_worker()
    expect states() == "propagating throttled"

    Peers.records["vpn"] = ["8.8.8.8"]
    wait(12s)
    expect states() == "current throttled"

    Peers.records["mail"] = ["8.8.8.8"]
    wait(11m)
    expect states() == "current current" and Peers.calls.size == 2
  })
}

test "a reply that accepts an update pauses the entry too, if it has Retry-After" {
  in_office("vpn mail", () => {
    Peers.replies.push(FakeResponse { body: "good", headers: [("retry-after", "90")] })
    _ = start_worker()
    expect states() == "propagating throttled"
    wait(2m)
    expect gaps() == [90] and states() == "propagating propagating"
  })
}

test "pauses with no Retry-After grow while the throttling lasts" {
  in_office("vpn", () => {
    for _ in 0..3 { answer_next("", 429) }
    _ = start_worker()
    wait(1m)
    expect gaps() == [5, 10, 20] and states() == "propagating"
  })
}

test "entries of both kinds work side by side, and each has its own pauses and halts" {
  in_office("vpn", () => {
    others = `
      "providers": [{
        "name": "acme", "url": "<acme>", "token": "placeholder", "limit": {"requests": 4, "per": 60},
        "zones": [{"id": "z", "ipv4": ["www.example.com"]}]
      }, {
        "name": "spare", "api": "dyndns2", "url": "<spare>", "username": "ann",
        "token": "placeholder", "limit": {"requests": 1, "per": 60}, "resolver": "<dns>",
        "names": ["vpn.example.com"]
      },
      `
    reconfigure(`"providers": [`, others)
    for peer in ["acme", "spare", "dns"] { reconfigure("<{peer}>", peer_address(peer)) }
    (fault, state) = each((401, "halted"), (429, "throttled"), (500, "failed"))
    set_peer("spare", :status(fault))
    _ = restart(start_worker(), :killed)
    expect states() == "current {state} propagating" and updates() == ["vpn 8.8.8.8"]
  })
}

// ## Restarts

test "an accepted update is repeated after an hour and no sooner, even across a restart" {
  set_time_limit(120s)
  ending = each(Ending.all)
  in_office("vpn", () => {
    worker = start_worker()
    wait(10m)
    _ = restart(worker, ending)
    expect states() == "propagating"

    answer_next("nochg 8.8.8.8")
    wait(51m)
    expect gaps() == [3600] and states() == "propagating"

    Peers.records["vpn"] = ["8.8.8.8"]
    wait(65m)
    expect states() == "current" and updates() == ["vpn 8.8.8.8", "vpn 8.8.8.8"]
  })
}

test "trouble at the service pauses it, and unknown outcomes are repeated ever more slowly" {
  ending = each(Ending.all)
  in_office("vpn", () => {
    for body in ["911", "<html>", "<html>", "nochg 9.9.9.9"] { answer_next(body) }
    worker = start_worker()
    expect states() == "throttled"

    _ = restart(worker, ending)
    Peers.sight = "9.9.9.9"
    wait(30m)
    Peers.records["vpn"] = ["9.9.9.9"]
    for _ in 0..3 {
      expect states() == "failed"
      wait(125s)
    }

    expect updates() == ["vpn 8.8.8.8", "vpn 9.9.9.9", "vpn 9.9.9.9", "vpn 9.9.9.9"]
    expect gaps() == [1800, 120, 240] and states() == "current"
  })
}

test "a pause outlasts the loss of either file that has it" {
  lost = each("state/status.json", "state/updates-dyn.json")
  in_office("vpn", () => {
    answer_next("dnserr")
    end_run(start_worker(), :killed)
    write_file(lost, "junk")
    expect resume() == 0
    _ = start_worker()
    wait(31m)
    expect gaps() == [1800]
  })
}

test "an update whose reply wasn't saved has an unknown outcome" {
  ending = each(Ending.all)
  in_office("vpn", () => {
    Peers.replies.push(FakeResponse { body: "good", delay_ms: 15_000 })
    worker = start_worker()
    Peers.records["vpn"] = ["8.8.8.8"]
    _ = restart(worker, ending)
    expect states() == "failed"
    wait(3m)

    // The call was cut off just under 5 s after it arrived, and the wait counts from then.
    expect gaps() == [124] and states() == "current"
  })
}

test "an update that can't first be saved isn't sent" {
  in_office("vpn", () => {
    worker = start_worker()
    set_disk_fault(:full)
    Peers.sight = "9.9.9.9"
    wait(3m)
    expect updates() == ["vpn 8.8.8.8"] and worker.stderr().contains("can't be saved")

    set_disk_fault(:ok)
    wait(3m)
    expect updates() == ["vpn 8.8.8.8", "vpn 9.9.9.9"]
  })
}

test "a reply that can't be saved still counts, and is saved once the disk has room" {
  (body, state) = each(("good", "propagating"), ("abuse", "halted"))
  in_office("vpn", () => {
    Peers.replies.push(FakeResponse { body, delay_ms: 15_000 })
    worker = start_worker()
    set_disk_fault(:full)
    wait(5m)
    set_disk_fault(:ok)
    wait(11s)
    _ = restart(worker, :power_cut)
    wait(5m)
    expect updates() == ["vpn 8.8.8.8"] and states() == state
  })
}

test "a date that's set back delays a repeat only once" {
  in_office("vpn", () => {
    set_timing(`"repeat_after": 100`)
    end_run(start_worker(), :stopped)
    scenarios.move_clock(-24h)
    worker = start_worker()
    wait(90s)
    expect Peers.calls.size == 1
    _ = restart(worker, :killed)
    wait(10s)
    expect Peers.calls.size == 2
  })
}

test "the password is never shown or saved, even if the service quotes it" {
  in_office("vpn mail", () => {
    answer_next("placeholder YW5uOnBsYWNlaG9sZGVy", 500)
    answer_next("badauth ann:placeholder YW5uOnBsYWNlaG9sZGVy")
    worker = start_worker()
    files = ["status", "updates-dyn", "calls-dyn"].map(
      file => read_file("state/{file}.json") else panic("it was saved")
    )
    for text in files + [worker.stderr()] {
      expect not text.contains("placeholder") and not text.contains("YW5u")
    }
  })
}

// ## Halts

test "a halted name gets no update until it's resumed" {
  set_time_limit(120s)
  ending = each(Ending.all)
  in_office("vpn old", () => {
    answer_next("good 8.8.8.8")
    answer_next("nohost")
    var worker = start_worker()
    expect states() == "propagating halted"
    expect problem(1).contains("nohost") and problem(1).contains("--resume dyn")

    answer_next("badauth", 401)
    Peers.sight = "9.9.9.9"
    wait(1m)
    expect states() == "halted halted" and problem(0).contains("badauth")

    worker = restart(worker, ending)
    Peers.sight = "1.1.1.1"
    wait(2h)
    expect updates() == ["vpn 8.8.8.8", "old 8.8.8.8", "vpn 9.9.9.9"]
    expect resume() == 2 and states() == "halted halted"

    end_run(worker, ending)
    expect resume() == 0
    _ = start_worker()
    wait(5m)
    expect updates()[3..] == ["vpn 1.1.1.1", "old 1.1.1.1"]
  })
}

test "a name is halted, and lags, whatever the witnesses and DNS say" {
  in_office("vpn", () => {
    answer_next(each("notfqdn", "abuse"))
    worker = start_worker()
    Peers.records["vpn"] = ["8.8.8.8"]
    Peers.sight = each("8.8.8.8", "unknown", "192.168.1.1")
    wait(1m)
    expect states() == "halted"
    _ = restart(worker, :killed)
    expect states() == "halted" and saved_status().lagging == ["vpn.example.com"]
  })
}

test "a halt of the entry covers names that are waiting, and names that are added later" {
  in_office("vpn mail", () => {
    reconfigure(`"requests": 100`, `"requests": 1`)
    answer_next("", 401)
    worker = start_worker()
    wait(2m)
    reconfigure(`"names": [`, `"names": ["new.example.com", `)
    _ = restart(worker, :stopped)
    expect states() == "halted halted halted" and updates() == ["vpn 8.8.8.8"]
  })
}

test "resuming keeps the count, the pause and the past updates" {
  (per, retry_after, gap) = each((600, "0", 600), (60, "900", 900))
  in_office("vpn old", () => {
    reconfigure(`"requests": 100, "per": 60`, "\"requests\": 2, \"per\": {per}")
    answer_next("good 8.8.8.8")
    Peers.replies.push(FakeResponse { body: "abuse", headers: [("retry-after", retry_after)] })
    end_run(start_worker(), :stopped)
    expect resume() == 0
    _ = start_worker()
    wait(20m)
    expect updates() == ["vpn 8.8.8.8", "old 8.8.8.8", "old 8.8.8.8"] and gaps() == [0, gap]
  })
}

test "a damaged history halts the entry until it's resumed" {
  in_office("vpn mail", () => {
    write_file("state/updates-dyn.json", each("", "junk", "\{}"))
    worker = restart(start_worker(), :stopped)
    expect states() == "halted halted" and updates() == []
    expect problem(0).contains("damaged") and problem(0).contains("--resume")

    end_run(worker, :stopped)
    expect resume() == 0
    _ = start_worker()
    expect states() == "propagating propagating"
  })
}

test "resuming a damaged entry repeats an accepted update once, as its halt warns" {
  in_office("vpn", () => {
    end_run(start_worker(), :stopped)
    write_file("state/updates-dyn.json", "junk")
    end_run(start_worker(), :stopped)
    expect problem(0).contains("may be repeated") and resume() == 0
    _ = restart(start_worker(), :killed)
    wait(10m)
    expect updates() == ["vpn 8.8.8.8", "vpn 8.8.8.8"]
  })
}

test "only a dyndns2 entry can be resumed, and it needn't have run" {
  in_office("vpn", () => {
    reconfigure(
      `"providers": [`,
      `
        "providers": [{
          "name": "acme", "api": "cloudflare", "url": "https://api.acme.example/client/v4",
          "token": "placeholder", "limit": {"requests": 4, "per": 60},
          "zones": [{"id": "z", "ipv4": ["www.example.org"]}]
        },
        `,
    )
    set_timing(`"repeat_after": 7200`)
    expect resume("acme") == 2 and resume("other") == 2 and resume("dyn") == 0
  })
}

// ## Bad rounds

test "in a grace, halts and polls go on, and an update that's owed waits" {
  in_office("old vpn mail", () => {
    set_grace(5)
    reconfigure(`"requests": 100, "per": 60`, `"requests": 2, "per": 100`)
    answer_next("nohost")
    _ = start_worker()
    Peers.sight = "unknown"
    wait(3m)
    expect states() == "halted propagating queued"

    Peers.records["vpn"] = ["8.8.8.8"]
    wait(1m)
    expect states() == "halted current queued" and Peers.calls.size == 2

    Peers.sight = "8.8.8.8"
    wait(1m)
    expect updates() == ["old 8.8.8.8", "vpn 8.8.8.8", "mail 8.8.8.8"]
  })
}

test "a recheck that's under way as a grace begins still counts, but its update waits" {
  (record, state) = each(
    ("8.8.8.8", "current"),
    ("5.5.5.5", "queued"),
    ("other.example.", "blocked"),
    ("junk", "failed"),
  )
  in_office("vpn", () => {
    set_grace(2)
    set_timing(`"recheck_every": 55`)
    Peers.records["vpn"] = ["8.8.8.8"]
    _ = start_worker()
    Peers.records["vpn"] = [record]
    Peers.lookup_delay = 8s
    Peers.sight = "unknown"
    wait(90s)
    expect states() == state and updates() == []

    Peers.sight = "8.8.8.8"
    wait(1m)
    expect updates() == if state == "queued" { ["vpn 8.8.8.8"] } else { [] }
  })
}

test "an update that's being saved as a grace begins isn't sent, and its name lags" {
  in_office("vpn", () => {
    set_grace(5)
    set_timing(`"recheck_every": 59`)
    Peers.records["vpn"] = ["8.8.8.8"]
    _ = start_worker()
    Peers.records["vpn"] = ["5.5.5.5"]
    Peers.sight = "unknown"
    set_disk_fault(:slow(1s))
    wait(2m)
    expect states() == "queued" and updates() == []

    set_disk_fault(:ok)
    Peers.sight = "8.8.8.8"
    wait(1m)
    expect states() == "propagating" and updates() == ["vpn 8.8.8.8"]
  })
}

// ## A simple model of the rules for updates

type Host = vpn | mail

table Sight | text: Str {
  home      | "8.8.8.8"
  away      | "9.9.9.9"
  private   | "10.0.0.1"
  nothing   | "<html>"
}

table Records | text: Str {
  missing     | ""
  home        | "8.8.8.8"
  away        | "9.9.9.9"
  alias       | "other.example. 8.8.8.8"
  pool        | "8.8.8.8 9.9.9.9"
}

type Word = good | nochg | nohost | abuse | dnserr | gibberish
type Event = see(Sight) | show(Host, Records) | answer(Word) | restart(Ending) | resume
type Events = List<Event> where it.size <= 8

// `unknowns` is 0 if it was accepted.
data LastUpdate { address: Text, at: Moment, unknowns: Int }
data ModelName { records: Records = :missing, last: LastUpdate? = none, is_halted: Bool = false }

fn ModelName.needs(self, address: Str) -> Bool {
  @records is not :alias | :pool
    and (@records.text != address
      or (@last is some(update) and (update.address != address or update.unknowns > 0)))
}

// For a resend_after of 30 s and a repeat_after of 100 s.
fn ModelName.free_at(self, address: Str) -> Moment {
  update = @last else return Moment.epoch()
  update.at + match (update.address == address, update.unknowns) {
    (false, 0) => 0s
    (false, _) | (true, 1) => 30s
    (true, 2) => 60s
    else => 100s
  }
}

fn ModelName.note(edit self, call: Call, word: Word) {
  earlier = if @last is some(update) and update.address == call.address {
    update.unknowns
  } else {
    0
  }

  match word {
    :good | :nochg => @last = LastUpdate { address: call.address, at: call.at, unknowns: 0 }
    :gibberish => @last = LastUpdate { address: call.address, at: call.at, unknowns: earlier + 1 }
    :nohost | :abuse => @is_halted = true
    :dnserr => {}
  }
}

test "the worker sends just the updates that are needed and allowed" (
  first: Word,
  has_grace: Bool,
  events: Events,
) {
  set_time_limit(120s)
  in_office("vpn mail", () => {
    set_timing(`"ask_every": 5, "recheck_every": 5, "resend_after": 30, "repeat_after": 100`)
    var names = [ModelName {}, ModelName {}], sight = Sight.home, word = first
    var paused_until = Moment.epoch(), checked = 0, can_ride = false
    if has_grace { set_grace(100) }  // That's more rounds than the events last.
    for host in Host.all { Peers.records[host.name] = [] }
    var worker = start_command(arguments)
    for event in [Event.answer(first)] + events {
      (earlier_sight, began) = (sight, Clock.now())
      match event {
        :see(seen) => {
          sight = seen
          Peers.sight = seen.text
        }
        :show(host, records) => {
          names[Int(host)].records = records
          Peers.records[host.name] = records.text.words().map(text => Text(text))
        }
        :answer(next) => {
          word = next
          Peers.usual_word = next.name
        }
        :restart(ending) => {
          end_run(worker, ending)
          worker = start_command(arguments)
        }
        :resume => {
          end_run(worker, :stopped)
          expect resume() == 0
          for edit each in names { each.is_halted = false }
          worker = start_command(arguments)
        }
      }

      // This is out of step with the worker's timers, so that no event comes during a call.
      wait(47_310ms)

      if event is :restart(_) | :resume or sight is :private { can_ride = false }
      if sight is :home | :away { can_ride = has_grace }

      // Each update was needed and allowed.
      for call in Peers.calls[checked..] {
        at = Int(Host.from_name(call.host) else panic("it's one of ours"))
        is_before_round = call.at <= began + 5s and call.address == earlier_sight.text
        expect (call.address == sight.text or is_before_round)
          and call.address is "8.8.8.8" | "9.9.9.9"
        expect names[at].needs(call.address) and not names[at].is_halted
        expect call.at >= max(names[at].free_at(call.address), paused_until)

        names[at].note(call, word)
        if word is :dnserr { paused_until = call.at + 30m }
        if word is :abuse {
          for edit each in names { each.is_halted = true }
        }
      }

      // None is overdue, and each state is right once there's been time to poll and to save it.
      checked = Peers.calls.size
      for at, each in names {
        state = saved_status().names[at].state
        if sight is :nothing {
          expect (state == "halted") == each.is_halted
          expect (state == "no_address") == not (each.is_halted or can_ride)
        } else if each.needs(sight.text) and not each.is_halted and sight is not :private {
          expect Clock.now() < max(each.free_at(sight.text), paused_until) + 1s
          expect state is "queued" | "throttled" | "failed" | "unconfirmed" | "propagating"
        } else if Peers.calls.all(call => call.at < Clock.now() - 12s) {
          expect state == match each.records {
            _ if each.is_halted => "halted"
            _ if sight is :private => "no_address"
            :alias | :pool => "blocked"
            else => "current"
          }
        }
      }
    }
  })
}

// ## Faults

test "wherever the disk fails or the run ends, no update is repeated early or beyond the limit" {
  set_time_limit(120s)
  word = each("good", "nohost")
  in_office("vpn mail", () => {
    // A limit counts calls as they arrive, but the fake sees each when its work is done.
    set_peer_deadline("dyn", 0s)
    reconfigure(`"requests": 100, "per": 60`, `"requests": 1, "per": 10`)
    Peers.usual_word = word
    worker = simulate(only: [:error, :crash, :power_loss], () => {
      first = start_command(arguments)
      _ = first.wait_for_exit(12s)
      first
    })

    if worker.exit_code() is not none { _ = start_worker() }
    wait(8m)
    expect states() == if word == "good" { "propagating propagating" } else { "halted halted" }
    expect gaps().all(gap => gap >= 10)

    // Only a reply that was lost lets an update go again, and then only after resend_after.
    for host in Host.all {
      times = Peers.calls.filter(call => call.host == host.name).map(call => call.at)
      expect times.size == 1 or (times.size == 2 and times[1] - times[0] >= 2m)
    }
  })
}

test "with lost replies and late work, the service still ends up with the newest address" {
  set_time_limit(120s)
  in_office("vpn mail", () => {
    set_timing(`"repeat_after": 240`)
    for peer in ["dyn", "dns"] { set_peer(peer, :flaky(40), optional: true) }
    simulate(only: [], () => {
      _ = start_worker()
      for text in ["9.9.9.9", "8.8.8.8"] {
        Peers.sight = text
        wait(1m)
      }
    })

    for peer in ["dyn", "dns"] { set_peer(peer, :ok) }
    for host in Host.all { Peers.records[host.name] = ["8.8.8.8"] }
    wait(5m)
    expect states() == "current current"
    for host in Host.all {
      expect Peers.calls.last_where(call => call.host == host.name)?.address is none
        | some("8.8.8.8")
    }
  })
}
