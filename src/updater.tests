// These tests run the real main against a fake dyndns2 service, with a simulated disk, network and
// clock.
import json
import server/scenarios {
  FakeResponse, HostProcess, PeerRequest, Peers, peer_address, power_loss, read_file, run_command,
  start_command, wait, write_file,
}
import ./main
import ./status { NameStatus, Status }

with scenarios

// ## The fake services

// An update, with its name cut down to the first label.
data Call { host: Text, address: Text, at: Moment }

shared type Internet {
  // What the witnesses answer.
  sight: Text = "8.8.8.8",
  // The records that DNS gives for each name, if not 5.5.5.5. One with a final dot is a CNAME.
  records: Map<Text, List<Text>> = Map(),
  lookups: List<(Text, Moment)> = [],
  // The service's next replies. After those, it answers `good`.
  replies: List<FakeResponse> = [],
  calls: List<Call> = [],
}

Internet is Peers {
  fn respond(edit self, request: PeerRequest) -> FakeResponse {
    match request.peer {
      "dyn" => @update(request)
      "dns" => @resolve(request)
      else => FakeResponse { body: @sight }
    }
  }
}

fn Internet.update(edit self, request: PeerRequest) -> FakeResponse {
  expect request.route == ["GET", "nic", "update"]
  expect request.query.keys() == ["system", "hostname", "myip"]
  expect request.query.get("system") == "dyndns"
  expect request.header("authorization") == "Basic YW5uOnBsYWNlaG9sZGVy"
  expect request.header("user-agent")?.starts_with("address-publisher") == true

  address = request.query.get("myip") else panic("it has an address")
  @calls.push(Call { host: label_in(request, "hostname"), address, at: request.at })
  if @replies.is_empty() { FakeResponse { body: "good {address}" } } else { @replies.remove(0) }
}

fn Internet.resolve(edit self, request: PeerRequest) -> FakeResponse {
  expect request.query.get("type") == "A" and request.header("authorization") is none
  host = label_in(request, "name")
  @lookups.push((host, request.at))

  records: List<Text> = @records.get(host) else ["5.5.5.5"]
  if records.is_empty() { return FakeResponse { body: `{"Status":3}` } }
  answers =
    records.map(text => "\{\"type\":{if text.ends_with(".") { 5 } else { 1 }},\"data\":\"{text}\"}")
  FakeResponse { body: "\{\"Status\":0,\"Answer\":[{answers.join(",")}]}" }
}

fn label_in(request: PeerRequest, key: Str) -> Text {
  request.query.get(key)?.strip_suffix(".example.com") else panic("it has a name")
}

with Peers = Internet {}

fn answer_next(body: Str, code: Int = 200) {
  Peers.replies.push(FakeResponse { status: code, body })
}

fn updates() -> List<Text> { Peers.calls.map(call => "{call.host} {call.address}") }

// The whole seconds between each update and the next.
fn gaps() -> List<Int> {
  List.filled_by(
    Peers.calls.size - 1,
    at => (Peers.calls[at + 1].at - Peers.calls[at].at).seconds(),
  )
}

// ## Running the worker

const arguments = "--config c.json --state state"

// `hosts` has the first label of each name.
fn in_office(hosts: Str, story: fn()) {
  var text = `
    {
      "owner": "office",
      "timing": {},
      "witnesses": [{"url": "<witness>"}],
      "providers": [{
        "name": "dyn", "api": "dyndns2", "url": "<dyn>/nic/update?system=dyndns",
        "username": "ann", "token": "placeholder", "limit": {"requests": 100, "per": 60},
        "resolver": "<dns>/resolve", "names": <names>
      }]
    }
    `.replace("<names>", json.encode(hosts.words().map(host => "{host}.example.com")))
  for peer in ["witness", "dyn", "dns"] { text = text.replace("<{peer}>", peer_address(peer)) }
  scenarios.run(main.main, autostart: false, files: [("c.json", text)], story)
}

fn reconfigure(from: Str, to: Str) {
  text = read_file("c.json") else panic("there's no config")
  expect text.contains(from)
  write_file("c.json", text.replace(from, to))
}

fn set_timing(fields: Str) { reconfigure(`"timing": {}`, "\"timing\": \{{fields}}") }

// Starts the worker, and gives it time to publish.
fn start_worker() -> HostProcess {
  worker = start_command(arguments)
  wait(5s)
  worker
}

type Ending = stopped | killed | power_cut

fn end_run(worker: HostProcess, ending: Ending) {
  match ending {
    :stopped => worker.signal(:term)
    :killed => worker.signal(:kill)
    :power_cut => power_loss()
  }

  expect worker.wait_for_exit(1s) is not none
}

fn restart(worker: HostProcess, ending: Ending) -> HostProcess {
  end_run(worker, ending)
  start_worker()
}

// Returns the exit code.
fn resume(entry: Str = "dyn") -> Int {
  (calls, lookups) = (Peers.calls.size, Peers.lookups.size)
  run = run_command("{arguments} --resume {entry}")
  expect run.stdout == "" and Peers.calls.size == calls and Peers.lookups.size == lookups
  run.exit_code
}

fn saved_status() -> Status {
  json.decode<Status>(read_file("state/status.json") else panic("there's no status file"))
}

fn states() -> Text { saved_status().names.map(each => each.state).join(" ") }

fn problem(at: Int) -> Text { saved_status().names[at].problem else "" }

// ## When to update

test "only the names that need an update, and are nobody else's, get one" {
  in_office("vpn mail www pool new", () => {
    Peers.records["mail"] = ["8.8.8.8"]
    Peers.records["www"] = ["other.example.", "5.5.5.5"]
    Peers.records["pool"] = ["5.5.5.5", "8.8.8.8"]
    Peers.records["new"] = []
    _ = start_worker()
    wait(1m)
    expect states() == "propagating current blocked blocked propagating"

    for host in ["vpn", "new"] { Peers.records[host] = ["8.8.8.8"] }
    wait(12s)
    expect states() == "current current blocked blocked current"
    expect updates() == ["vpn 8.8.8.8", "new 8.8.8.8"]
  })
}

test "an address that comes back is sent again, though DNS has shown it all along" {
  in_office("vpn", () => {
    Peers.records["vpn"] = ["8.8.8.8"]
    _ = start_worker()
    expect states() == "current" and updates() == []

    Peers.sight = "9.9.9.9"
    wait(1m)
    expect states() == "propagating" and updates() == ["vpn 9.9.9.9"]

    Peers.sight = "8.8.8.8"
    Peers.replies.push(FakeResponse { body: "good 8.8.8.8", delay_ms: 18_000 })
    wait(70s)
    expect states() == "unconfirmed" and updates() == ["vpn 9.9.9.9", "vpn 8.8.8.8"]
    wait(20s)
    expect states() == "current" and Peers.calls.size == 2
  })
}

// ## Halts

test "a halted name gets no update until it's resumed" {
  set_time_limit(120s)
  ending = each(Ending.all)
  in_office("vpn old", () => {
    answer_next("good 8.8.8.8")
    answer_next("nohost")
    var worker = start_worker()
    expect states() == "propagating halted"
    expect problem(1).contains("nohost") and problem(1).contains("--resume dyn")

    answer_next("badauth", 401)
    Peers.sight = "9.9.9.9"
    wait(1m)
    expect states() == "halted halted" and problem(0).contains("badauth")

    worker = restart(worker, ending)
    Peers.sight = "1.1.1.1"
    wait(2h)
    expect updates() == ["vpn 8.8.8.8", "old 8.8.8.8", "vpn 9.9.9.9"]
    expect resume() == 2 and states() == "halted halted"

    end_run(worker, ending)
    expect resume() == 0
    _ = start_worker()
    wait(5m)
    expect updates()[3..] == ["vpn 1.1.1.1", "old 1.1.1.1"]
  })
}

test "a name is halted, and lags, whatever the witnesses and DNS say" {
  in_office("vpn", () => {
    answer_next(each("notfqdn", "abuse"))
    worker = start_worker()
    Peers.records["vpn"] = ["8.8.8.8"]
    Peers.sight = each("8.8.8.8", "unknown", "192.168.1.1")
    wait(1m)
    expect states() == "halted"
    _ = restart(worker, :killed)
    expect states() == "halted" and saved_status().lagging == ["vpn.example.com"]
  })
}

test "a halt of the entry covers names that are waiting, and names that are added later" {
  in_office("vpn mail", () => {
    reconfigure(`"requests": 100`, `"requests": 1`)
    answer_next("", 401)
    worker = start_worker()
    wait(2m)
    reconfigure(`"names": [`, `"names": ["new.example.com", `)
    _ = restart(worker, :stopped)
    expect states() == "halted halted halted" and updates() == ["vpn 8.8.8.8"]
  })
}

test "resuming keeps the count, the pause and the past updates" {
  (per, retry_after, gap) = each((600, "0", 600), (60, "900", 900))
  in_office("vpn old", () => {
    reconfigure(`"requests": 100, "per": 60`, "\"requests\": 2, \"per\": {per}")
    answer_next("good 8.8.8.8")
    Peers.replies.push(FakeResponse { body: "abuse", headers: [("retry-after", retry_after)] })
    end_run(start_worker(), :stopped)
    expect resume() == 0
    _ = start_worker()
    wait(20m)
    expect updates() == ["vpn 8.8.8.8", "old 8.8.8.8", "old 8.8.8.8"] and gaps() == [0, gap]
  })
}

test "a damaged history halts the entry until it's resumed" {
  in_office("vpn mail", () => {
    write_file("state/updates-dyn.json", each("", "junk", "\{}"))
    worker = restart(start_worker(), :stopped)
    expect states() == "halted halted" and updates() == []
    expect problem(0).contains("damaged") and problem(0).contains("--resume")

    end_run(worker, :stopped)
    expect resume() == 0
    _ = start_worker()
    expect states() == "propagating propagating"
  })
}

test "only a dyndns2 entry can be resumed, and it needn't have run" {
  in_office("vpn", () => {
    reconfigure(
      `"providers": [`,
      `
        "providers": [{
          "name": "acme", "api": "cloudflare", "url": "https://api.acme.example/client/v4",
          "token": "placeholder", "limit": {"requests": 4, "per": 60},
          "zones": [{"id": "z", "ipv4": ["www.example.org"]}]
        },
        `,
    )
    set_timing(`"repeat_after": 7200`)
    expect resume("acme") == 2 and resume("other") == 2 and resume("dyn") == 0
  })
}
