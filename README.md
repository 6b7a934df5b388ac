# Changing Address Publisher

Keeps host names pointed at an office's changing IPv4 and IPv6 addresses. It asks its witnesses
what address they see, and when a majority agree, it edits the records at each name provider and
polls until the edits show. Witnesses, providers and resolvers are all worked on at once.

## Running it

    stet build
    tmp/main --config config.json --state state

It logs to standard error, and runs until SIGINT, SIGTERM or SIGHUP. It exits with 2 if it can't
start. The config holds your tokens, so keep it private, and outside the state folder. That
folder has the status, each provider's count of calls, and each dyndns2 entry's updates and halts,
so that a restart keeps to them.

```json
{
  "owner": "main-office",
  "grace_rounds": 2,
  "witnesses": [
    {"url": "https://one.example"},
    {"url": "https://two.example/ip"},
    {"url": "https://three.example/?format=json", "field": "ip"},
    {"url": "https://v6.one.example", "family": "ipv6"}
  ],
  "providers": [
    {
      "name": "acme",
      "url": "https://api.acme.example/client/v4",
      "token": "YOUR-TOKEN",
      "limit": {"requests": 1200, "per": 300},
      "resolver": "https://dns.example/dns-query",
      "zones": [
        {"id": "ZONE-ID", "ipv4": ["vpn.example.com", "mail.example.com"], "ipv6": ["vpn.example.com"]},
        {"id": "ZONE-ID", "ipv4": ["www.example.com"], "use_resolver": false}
      ]
    }
  ],
  "timing": {
    "ask_every": 60, "poll_every": 10, "resend_after": 120, "recheck_every": 900, "repeat_after": 3600
  }
}
```

- A **witness** answers with a bare address, or with a JSON object that has it in `field`. Choose
  hosts that have only the one family, since a witness sees whichever the connection used.
- A **provider** has Cloudflare's v4 API for DNS records, unless its `api` is `dyndns2` (see below)
  and not the default, `cloudflare`. It gets at most `requests` calls in any `per` seconds. Its
  `name` can be any text that isn't blank, of up to 64 bytes of UTF-8.
- Give each **account** one entry. Two with the same URL and token are refused, whatever the host's
  case, a default port or a final slash. Entries with different tokens stay separate, and the worker
  can't tell if they share an account. If they do, **you have to split the account's limit between
  them, and a pause holds for just the entry that was asked for it.**
- The count and the pause are saved under the entry's `name`. If you rename or merge entries, leave
  the worker stopped for one period, and until any pause is over.
- An edit follows its listing at once, so `requests` has to be 2 or more. The API has no conditional
  edit, so a record that's taken over while those two calls are on their way can still be changed.
  If a provider can't take two calls together, give it `"edits_may_wait": true`, or its names stay
  `throttled`. An edit then waits for the limit, and for up to a minute if edits were lately
  throttled. **A record that someone takes over during that wait is overwritten.**
- The worker **owns** the A and AAAA records of these names whose comment is
  `address-publisher:main-office`, after `owner`. It marks those that it creates. To hand it an
  existing record, give that record the comment.
- A **resolver** is optional, and speaks DNS over HTTPS in JSON. With one, a name lags until DNS
  shows the address too. DNS never shows a proxied record's, so put those names in a zone entry with
  `"use_resolver": false`. They're never looked up, and are `current` on the provider's listing
  alone. One zone id may be in several zone entries, but a name only once for each family.
- **timing** is optional and in seconds, and these are its defaults: how often the witnesses are
  asked, how often an edit is looked for, how long until one that hasn't shown is sent again, and
  how often a settled name is checked. The last is how long until a dyndns2 service may be sent an
  address again that it has accepted.

## Riding out bad rounds

A round is bad if no address has a majority, as when two of three witnesses time out. By default that
makes every name of the family `no_address` at once. `grace_rounds`, a whole number from 0 (the
default) to 100, is how many bad rounds in a row are ridden out on the last agreed address.

- Names go on showing their states for that address, so a current one stays out of `lagging`. One bad
  round more ends the grace, and they're `no_address`.
- **Nothing is published during a grace, and no name is listed or rechecked,** since there's no
  majority. An edit or update that's owed waits for one. A call that was under way still counts, and
  DNS is still polled for names that are `propagating`.
- Any majority starts the count again. If its address isn't public, the names are `no_address` at
  once, and there's no grace until a public one is agreed.
- IPv4 and IPv6 are counted separately, and a new run starts with nothing to ride on.

## dyndns2 services

This goes in `providers`. It needs all of these keys, and takes no others. What's said above of zones,
listings and comments doesn't apply to it, and a limit of one request works.

```json
{
  "name": "dyn",
  "api": "dyndns2",
  "url": "https://members.dyn.example/nic/update",
  "username": "ann",
  "token": "YOUR-PASSWORD",
  "limit": {"requests": 1, "per": 60},
  "resolver": "https://dns.example/dns-query",
  "names": ["vpn.example.com", "mail.example.com"]
}
```

Its names are published for IPv4 only. Two entries with one URL and username are one account, and
are refused. These services can't list records, so the worker looks a name up in DNS just before each
update, and at each recheck. A name with a CNAME or several addresses is someone else's, and is
`blocked`. **Any other name that you list is taken to be the worker's.** It gets an update if DNS
doesn't give the address, or if its last update had another address or an unknown outcome.

| The reply's first word | What follows |
|-|-|
| `good`, `nochg` | The name is `propagating` until DNS shows the address, which isn't repeated for `repeat_after` |
| `nohost`, `notfqdn`, `numhost` | The name is `halted` |
| `badauth`, `badagent`, `abuse`, `!donator` | All the entry's names are `halted` |
| `911`, `dnserr` | The entry pauses for 30 minutes |
| Anything else, or none | The name is `failed`, and its next update waits `resend_after`. Further repeats of one address wait twice as long each time, up to `repeat_after` |

With no known word, status 401 counts as `badauth`, and 429 turns the update down. A 429 or a
Retry-After also pauses the entry.

A halted name gets no update, even after a restart. An entry is also halted if its saved updates
are damaged. Mend the cause, stop the worker, run this, and start the worker again:

    tmp/main --config config.json --state state --resume dyn

That lifts the entry's halts, and keeps its count, its pause and its past updates. It exits with 0,
or with 2 if there's no such dyndns2 entry or a worker is using the folder. Updates and halts are
saved under the entry's `name`, so **renaming an entry forgets them.** A damaged entry has lost its
past updates, so once it's resumed, each of its names may have one repeated.

## The status file

In state/status.json, `lagging` lists the names that aren't current, and `names` gives each one's
state. The file also has each witness's answer and the verdicts, and the providers' pauses and recent
edits, which the next run carries on with. It's saved after every round, so an old `updated_at`
means that the worker has stopped or can't save.

`addresses` has an entry for each family. Its `address` is the one that's agreed or being ridden on,
its `verdict` tells what the latest round saw, and `bad_rounds` counts the bad rounds in a row so far,
with or without a grace.

| State | Meaning |
|-|-|
| `no_address` | No public address has a majority and there's no grace, so the records are left as they are |
| `queued` | It's waiting for its turn at the provider, or in a grace for a majority |
| `throttled` | The provider has asked for a pause |
| `failed` | The last call failed, or has an unknown outcome, and will be tried again. `problem` says why |
| `blocked` | Someone else's record at this name points elsewhere. For dyndns2, DNS shows a CNAME or several addresses |
| `halted` | A dyndns2 service refused it, so it waits for `--resume`. `problem` gives the reply |
| `unconfirmed` | An edit was sent, and the provider doesn't list it yet, or a dyndns2 service has yet to reply |
| `propagating` | The provider lists the address or has accepted it, and the resolver doesn't give it yet |
| `current` | The name was seen with the newest address and no other |

## What's proved, and what's tested

The numbers are those of the rules in NOTES.md. The proofs say what the worker never does. That it
does publish, retry and catch up is tested, with lost replies, full disks, kills and power cuts, and
against a model of the spec. The tests use fake services, and the worker hasn't been run against a
real provider. That the config's limits, mark and resolvers reach the proved code is only tested.
What's said of listings and edits is about Cloudflare's API, and dyndns2 has its own part at the end.

**The address (1, 2, 3)**
- Proved: an address is agreed only if more than half of a round's witnesses for its family gave it,
  counting the silent ones, and a round has as many answers as there are witnesses. It's never
  private, loopback, link-local or carrier-grade NAT, even in IPv6's mapped form. Every create or
  update that's sent has the agreed address.
- Only tested: reading a witness's answer, that each place in a round is a different witness's, and
  that all spellings of an address or a name parse alike. The proofs take the parsers as they are.

**The edits (3, 4, 5)**
- Proved: every update or delete is for a record that, in the latest listing, had the worker's mark,
  the right name and type, and content that doesn't parse as the agreed address. A record is created
  only if the listing had none of its name and type, and no CNAME there.
- Proved: a plan mends each of the worker's stale records with one edit, or creates the missing one,
  and has no other edits. Every edit that's sent leaves the listed name with the agreed address.
- Proved: each edit has a listing of its own. Unless `edits_may_wait` is set, the worker doesn't
  sleep, log or use the disk between the two.
- Proved: no listing is taken that has a record of the type being published with no content.
- Only tested: reading a listing, taking records of other types with no content, refusing a listing
  that's failed or partial, turning an edit into its request, and not repeating an edit that has yet
  to show, even after a restart.
- Not covered: these are all about the listing. A change that's made after it isn't seen. If it
  lags, an edit can be repeated once it's forgotten. That happens after `resend_after`, or if the
  run ends before the status is saved, as it can in a kill within a second of the edit.

**Limits and pauses (6)**
- Proved: the address is read after an edit's last wait. From there to the HTTP client, the worker
  doesn't sleep, log or use the disk.
- Proved: a listing and its edit begin only once the pacer has allowed two calls, or one at a time at
  a limit of one, and the ledger has been asked to reserve them and hasn't failed. Every call is
  counted, and every pause that a call reports is passed to the pacer. The pacer allows nothing
  until that pause is over, or beyond the limit for the calls that it has counted.
- Checked on every call: that it was within the limit and the reservation. The worker stops if not.
- Only tested: refusing two entries for one account. The proofs are about one entry's calls.
- Only tested: reading Retry-After, giving the pacer the right time, and carrying the count and the
  pauses across restarts. Of that, just the sum and the ages that a new run starts from are proved.
- Not covered: a date that jumps forward makes earlier calls, pauses and edits look older to the
  next run. A pause is forgotten if the run ends before the status can be saved, or it's damaged.
  An entry that's renamed between runs starts with no count and no pause.

**The status (7)**
- Proved: a name is given as `current` only on a finding about the address that's agreed now, or
  is being ridden on, and every other name is in `lagging`. At Cloudflare, such a finding needs a
  listing with that address, no other and no CNAME. If the name uses a resolver, it also needs an
  answer from DNS with that address alone.
- Proved: a name's finding is replaced by one that lags before its edit waits or is sent.
- Only tested: working out from the config which names use a resolver, that no other is looked up,
  reading the resolver's answer, and writing the status as JSON.
- Not covered: the file is true as of `updated_at`. It can be a second behind, or more if the disk
  fails, and a change that someone else makes to a settled name shows at its next recheck. So does
  an edit of the worker's own that shows only after it has been forgotten.

**The grace (1, 11, 12)**
- Proved: each family's `bad_rounds` goes up by one in a bad round, and any majority sets it to 0.
  Names are shown for the latest round's public majority, or for no address if it has none, except in
  the first `grace_rounds` bad rounds in a row. So with 0, there's no exception.
- Proved: a bad round makes no name current, and within the grace it changes no name's state. It
  never brings an address back or swaps it for another, and a new run starts with none.
- Proved: what's said above of edits, and below of updates, holds in a grace too. Each needs a
  majority in the latest round.
- Only tested: reading `grace_rounds` and passing it on, that a current name stays out of `lagging`,
  that a call that's under way as a grace begins still counts, and that owed edits go after it.
- Not covered: a change that someone else makes to a settled name isn't seen during a grace.

**dyndns2 (4 to 10)**
- Proved: by the history that the worker holds, no update is for a halted name, repeats an accepted
  last update within `repeat_after`, or follows an unknown outcome within `resend_after`. Every reply
  is kept in that history. One that's read as a halt halts its name or the entry, no reply lifts a
  halt, and an update that was turned down never becomes the last.
- Proved: each update follows a lookup of its own, which gave no CNAME and at most one address. It
  also follows a save of a history that has it with an unknown outcome. The address is read after both.
- Proved: an update goes only once the pacer has allowed it, and the ledger has been asked to reserve
  it and hasn't failed. It's counted, and any pause that its reply reports is passed to the pacer.
- Proved: a lookup makes a name `current` only if DNS gave that address, no other and no CNAME. A name
  is `current`, or is polled, only if it has no last update, or that was accepted with this address.
- Only tested: turning an update into its request, finding a reply's first word, which words halt,
  the doubling waits, giving the history the right time, and never showing the password.
- Only tested: that the history is the same after a restart, a kill or a power cut, that damage to
  it is noticed, and `--resume`.
- Not covered: a name that's taken over after its lookup, or while the resolver has an older answer.
  Updates and halts are forgotten if their file is deleted or the entry is renamed, and updates also
  when a damaged entry is resumed. A date that jumps forward makes them look older to the next run.
  A reply that's never saved, even a refusal, is an unknown outcome to the next run.
