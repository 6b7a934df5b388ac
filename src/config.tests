import server/scenarios { run_command, start_command, write_file }
import ./stories/worker { arguments, with_config }

with scenarios

const valid = `
  {
    "owner": "office",
    "timing": {"ask_every": 30},
    "witnesses": [{"url": "https://one.example"}, {"url": "https://two.example"}],
    "providers": [{
      "name": "acme", "url": "https://acme.example", "token": "placeholder-token",
      "limit": {"requests": 5, "per": 60},
      "zones": [{"id": "z", "ipv4": ["vpn.example.com", "mail.example.com"]}]
    }]
  }
  `

const dyn_entry = `
  {
    "name": "dyn", "api": "dyndns2", "url": "https://members.dyn.example/nic/update",
    "username": "ann", "token": "placeholder", "limit": {"requests": 1, "per": 60},
    "resolver": "https://dns.example/dns-query", "names": ["vpn.example.com"]
  },
  `

fn entry_text(
  title: Str,
  location: Str,
  token: Str,
  zone: Str,
  host: Str = "www.example.com",
) -> Text {
  `
    {
      "name": <name>, "url": "<url>", "token": "<token>", "limit": {"requests": 5, "per": 60},
      "zones": [{"id": "<zone>", "ipv4": ["<host>"]}]
    },
    `
    .replace("<url>", location)
    .replace("<token>", token)
    .replace("<zone>", zone)
    .replace("<host>", host)
    .replace("<name>", json.quote(title))
}

// The config with these entries in front of its own.
fn with_entries(entries: Str, config: Str = valid) -> Text {
  config.replace(`"providers": [`, `"providers": [` + entries)
}

// The worker's message if it refuses this config. Either way, it mustn't show a token.
fn refusal_of(config: Str) -> Text? {
  var message: Text? = none
  with_config(config, () => {
    worker = start_command(arguments)
    if worker.wait_for_exit(1s) is some(code) {
      expect code == 2 and worker.stdout() == ""
      message = worker.stderr()
    }

    expect not worker.stderr().lower_ascii().contains("placeholder")
  })

  message
}

test "a mistake in the config is refused by name" {
  (right, wrong, message) = each(
    ("https://two.example", "http://ONE.example.:80/ip", "is listed twice"),
    (
      `one.example"}, {"url": "https://two.example`,
      `[2a00::1]"}, {"url": "https://[2A00:0::01]`,
      "twice",
    ),
    (
      `one.example"}, {"url": "https://two.example`,
      `8.8.8.8"}, {"url": "https://[::ffff:808:808]`,
      "twice",
    ),
    ("mail.example.com", "VPN.example.com.", "is listed twice"),
    (
      `, "mail.example.com"]`,
      `]}, {"id": "z", "ipv4": ["VPN.example.com."], "use_resolver": false`,
      "is listed twice",
    ),
    ("mail.example.com", "mail..com", "isn't a host name"),
    ("https://two.example", "two.example", "a witness needs an http or https URL"),
    (`"ipv4"`, `"ipv6"`, "needs a witness for ipv6"),
    (`"vpn.example.com", "mail.example.com"`, "", "has no names"),
    (`"requests": 5`, `"requests": 0`, "requests"),
    (`"per": 60`, `"per": 1e9`, "at most a year"),
    ("https://acme", "http://acme", "provider acme needs an https URL"),
    ("placeholder-token", "placeholder-token ", "a token with no spaces"),
    ("30", "0", "above 0"),
    ("ask_every", "ask_evry", "ask_evry"),
    ("office", " ", "can't be blank"),
  )
  expect refusal_of(valid.replace(right, wrong))?.contains(message) == true
}

test "two provider entries are refused just if they share a record" {
  (location, is_same_api) = each(
    ("https://acme.example", true),
    ("https://ACME.example.:443/", true),
    ("https://acme.example/other", false),
    ("https://bolt.example", false),
  )
  (zone, is_same_zone) = each(("z", true), ("y", false))
  (host, is_same_host) = each(("VPN.example.com.", true), ("www.example.com", false))
  second = entry_text("other", location, "other-placeholder", zone, host)
  expect (refusal_of(with_entries(second)) is not none)
    == (is_same_api and is_same_zone and is_same_host)
}

// Each row has the spellings of one URL.
const urls: List<List<Text>> = [
  [
    "https://acme.example/v4",
    "HTTPS://Acme.EXAMPLE/v4",
    "https://acme.example:443/v4",
    "https://acme.example./v4/",
    "https://acme.example/%764?",
  ],
  ["https://acme.example", "https://acme.example/"],
  ["https://acme.example:80/v4"],
  ["https://acme.example:8443/v4"],
  ["https://acme.example/V4"],
  ["https://acme.example/v4?tenant=2", "https://acme.example/v4/?tenant=2"],
  ["https://bolt.example/v4"],
  ["https://[2a00::1]/v4", "https://[2A00:0::01]:443/v4"],
  ["http://localhost/v4", "http://LOCALHOST:80/v4"],
  ["https://localhost/v4"],
]

test "two provider entries are refused as one account just if they share a URL and a token" {
  set_time_limit(120s)
  row = each(0..urls.size)
  other_row = each(0..=row)
  token = each("placeholder-1", "PLACEHOLDER-1")
  entries = entry_text("first", urls[row][each(0..urls[row].size)], "placeholder-1", "x")
    + entry_text("between", "https://between.example", "placeholder-1", "x")
    + entry_text("last", urls[other_row][each(0..urls[other_row].size)], token, "y")
  message = refusal_of(with_entries(entries))
  if row == other_row and token == "placeholder-1" {
    expect ["first", "last", "one account", "use_resolver"].all(
      word => message?.contains(word) == true
    )
  } else {
    expect message is none
  }
}

// ## dyndns2

test "a dyndns2 entry needs its own keys, and may have no others" {
  (right, wrong, message) = each(
    (`"resolver": "https://dns.example/dns-query",`, "", "needs the key resolver"),
    (`"https://dns.example/dns-query"`, "null", "needs the key resolver"),
    (`"username": "ann",`, "", "needs the key username"),
    (`, "names": ["vpn.example.com"]`, "", "needs the key names"),
    (`"token": "placeholder",`, "", "token"),
    (`"ann",`, `"ann", "zones": [],`, "can't have the key zones"),
    (`"ann",`, `"ann", "zones": null,`, "zones"),
    (`"ann",`, `"ann", "edits_may_wait": false,`, "can't have the key edits_may_wait"),
    (`"ann",`, `"ann", "ipv6": [],`, "isn't allowed here"),
    ("dyndns2", "dyndns3", "api"),
    ("ann", "ann:b", "no colon"),
    ("https://members", "http://members", "provider dyn needs an https URL"),
    (`"vpn.example.com"`, "", "has no names"),
    (`"vpn.example.com"`, `"vpn.example.com", "VPN.example.com."`, "is listed twice"),
    ("vpn.example.com", "a.example.com,b.example.com", "isn't a host name"),
  )
  expect refusal_of(with_entries(dyn_entry.replace(right, wrong)))?.contains(message) == true
}

test "a Cloudflare entry may name its api and have a null resolver, but not dyndns2's keys" {
  (keys, is_taken) = each(
    (`"api": "cloudflare"`, true),
    (`"resolver": null`, true),
    (`"edits_may_wait": null`, false),
    (`"username": "ann"`, false),
    (`"names": []`, false),
  )
  config = with_entries(dyn_entry, valid.replace(`"acme",`, "\"acme\", {keys},"))
  expect (refusal_of(config) is none) == is_taken
}

test "two dyndns2 entries are one account just if they share a URL and a username" {
  (site, is_same_url) = each(("Members.dyn.example:443", true), ("other.example", false))
  username = each("ann", "bob")
  second = dyn_entry
    .replace(`"dyn"`, `"second"`)
    .replace("members.dyn.example", site)
    .replace("ann", username)
    .replace("placeholder", each("placeholder", "other-placeholder"))
    .replace("vpn.", "mail.")
  message = refusal_of(with_entries(dyn_entry + second))
  if is_same_url and username == "ann" {
    expect message?.contains("one account") == true
  } else {
    expect message is none
  }
}

test "a dyndns2 name is short even with a final dot" {
  entry = dyn_entry.replace(`"vpn.example.com"`, `"vpn.example.com", "mailbox."`)
  expect refusal_of(with_entries(entry))?.contains("mailbox") == true
}

test "two accounts at one service can't share a name" {
  second = dyn_entry.replace(`"dyn"`, `"second"`).replace("ann", "bob")
  expect refusal_of(with_entries(dyn_entry + second))?.contains("is listed twice") == true
}

// ## Short names

table Label | text: Str {
  plain     | "printer"
  upper     | "SHOP"
  odd       | "_x-1"
  digits    | "365"
}

type Labels = List<Label> where 1 <= it.size <= 3
type Place = ipv4 | ipv6 | dyndns2

test "wherever a name is listed, it's taken just if it has several labels" (
  labels: Labels,
  has_final_dot: Bool,
  place: Place,
) {
  host = labels.map(label => label.text).join(".") + if has_final_dot { "." } else { "" }
  config = valid.replace(`two.example"`, `two.example", "family": "ipv6"`)
  message = refusal_of(match place {
    :dyndns2 => with_entries(dyn_entry.replace("vpn.example.com", host), config)
    :ipv4 | :ipv6 =>
      config.replace(`"zones": [`, "\"zones\": [\{\"id\": \"y\", \"{place.name}\": [\"{host}\"]}, ")
  })

  expect message?.contains(host) == if labels.size == 1 { some(true) } else { none }
}

// ## The grace

fn config_with_grace(rounds: Str) -> Text {
  with_entries(dyn_entry).replace(`"office",`, "\"office\", \"grace_rounds\": {rounds},")
}

test "grace_rounds has to be a whole number from 0 to 100" {
  rounds = each("-1", "101", "1.5", "1e30", `"2"`, "true", "null", "[2]")
  expect refusal_of(config_with_grace(rounds))?.contains("grace_rounds") == true
}

test "grace_rounds may be at either end of its range" {
  with_config(config_with_grace(each("0", "100")), () => {
    run = run_command("{arguments} --resume dyn")
    expect run.exit_code == 0 and run.stdout == ""
  })
}

// ## A config like an office's

const office = `
  {
    "owner": "office",
    "witnesses": [
      {"url": "https://one.example"}, {"url": "https://two.example"}, {"url": "https://three.example"}
    ],
    "providers": [{
      "name": "acme", "url": "https://api.acme.example/client/v4", "token": "placeholder",
      "limit": {"requests": 1200, "per": 300}, "zones": [{"id": "z", "ipv4": ["www.example.org"]}]
    }]
  }
  `

test "one mistake in an office's config keeps the worker from starting" {
  (right, wrong, message) = each(
    (`1200, "per": 300`, `1, "per": 60`, "edits_may_wait"),
    (`three.example"}`, `three.example"}, {"url": "http://ONE.example.:80/ip"}`, "twice"),
    (`"ipv4"`, `"ipv6"`, "witness"),
    (`"ann",`, `"ann", "edits_may_wait": false,`, "edits_may_wait"),
  )
  expect refusal_of(with_entries(dyn_entry, office).replace(right, wrong))?.contains(message)
    == true
}

test "resuming is refused by name for a Cloudflare entry, and mends a dyndns2 entry's damaged file" {
  with_config(with_entries(dyn_entry, office), () => {
    write_file("state/updates-dyn.json", "junk")
    refused = run_command("{arguments} --resume acme")
    expect refused.exit_code == 2 and refused.stdout == "" and refused.stderr.contains("acme")

    resumed = run_command("{arguments} --resume dyn")
    expect resumed.exit_code == 0 and resumed.stdout == ""
    expect scenarios.read_file("state/updates-dyn.json")
      == `{"crc32":1042684802,"history":{"last_updates":[],"name_halts":{}}}`
  })
}
