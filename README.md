# Changing Address Publisher

Keeps host names pointed at an office's changing IPv4 and IPv6 addresses. It asks its witnesses
what address they see, and when a majority agree, it edits the records at each name provider and
polls until the edits show. Witnesses, providers and resolvers are all worked on at once.

## Running it

    stet build
    tmp/main --config config.json --state state

It logs to standard error, and runs until SIGINT, SIGTERM or SIGHUP. It exits with 2 if it can't
start. The config holds your tokens, so keep it private, and outside the state folder. That
folder has the status, each provider's count of calls, and each dyndns2 entry's updates and halts,
so that a restart keeps to them.

```json
{
  "owner": "main-office",
  "grace_rounds": 2,
  "witnesses": [
    {"url": "https://one.example"},
    {"url": "https://two.example/ip"},
    {"url": "https://three.example/?format=json", "field": "ip"},
    {"url": "https://v6.one.example", "family": "ipv6"}
  ],
  "providers": [
    {
      "name": "acme",
      "url": "https://api.acme.example/client/v4",
      "token": "YOUR-TOKEN",
      "limit": {"requests": 1200, "per": 300},
      "resolver": "https://dns.example/dns-query",
      "zones": [
        {"id": "ZONE-ID", "ipv4": ["vpn.example.com", "mail.example.com"], "ipv6": ["vpn.example.com"]},
        {"id": "ZONE-ID", "ipv4": ["www.example.com"], "use_resolver": false}
      ]
    }
  ],
  "timing": {
    "ask_every": 60, "poll_every": 10, "resend_after": 120, "recheck_every": 900, "repeat_after": 3600
  }
}
```

- A **witness** answers with a bare address, or with a JSON object that has it in `field`. Choose
  hosts that have only the one family, since a witness sees whichever the connection used.
- A **provider** has Cloudflare's v4 API for DNS records, unless its `api` is `dyndns2` (see below)
  and not the default, `cloudflare`. It gets at most `requests` calls in any `per` seconds. Its
  `name` can be any text that isn't blank, of up to 64 bytes of UTF-8.
- **Write every name in full,** as in `vpn.example.com`, at either kind of entry. One with no dot but
  a final one is refused. A partial name such as `vpn.office` can't be told from a full one, and the
  worker would keep creating records for it that it never finds.
- Give each **account** one entry. Two with the same URL and token are refused, whatever the host's
  case, a default port or a final slash. Entries with different tokens stay separate, and the worker
  can't tell if they share an account. If they do, **you have to split the account's limit between
  them, and a pause holds for just the entry that was asked for it.**
- The count and the pause are saved under the entry's `name`, and outlast runs that leave the entry
  out. If you rename or merge entries, leave the worker stopped for one period, and until any pause
  is over.
- An entry's names are served one at a time, so a call or lookup that stalls holds up its other names
  until it times out. That takes 20 s for a call, and 10 s for a lookup.
- An edit follows its listing at once, so `requests` has to be 2 or more. The API has no conditional
  edit, so a record that's taken over while those two calls are on their way can still be changed.
  If a provider can't take two calls together, give it `"edits_may_wait": true`, or its names stay
  `throttled`. An edit then waits for the limit, and for up to a minute if edits were lately
  throttled. **A record that someone takes over during that wait is overwritten.**
- The worker **owns** the A and AAAA records of these names whose comment is
  `address-publisher:main-office`, after `owner`. It marks those that it creates. To hand it an
  existing record, give that record the comment.
- A **resolver** is optional, and speaks DNS over HTTPS in JSON. With one, a name lags until DNS
  shows the address too. DNS never shows a proxied record's, so put those names in a zone entry with
  `"use_resolver": false`. They're never looked up, and are `current` on the provider's listing
  alone. One zone id may be in several zone entries, but a name only once for each family.
- **timing** is optional and in seconds, and these are its defaults: how often the witnesses are
  asked, how often an edit is looked for, how long until one that hasn't shown is sent again, and
  how often a settled name is checked. The last is how long until a dyndns2 service may be sent an
  address again that it has accepted.

## Riding out bad rounds

A round is bad if no address has a majority, as when two of three witnesses time out. By default that
makes every name of the family `no_address` at once. `grace_rounds`, a whole number from 0 (the
default) to 100, is how many bad rounds in a row are ridden out on the last agreed address.

- Names go on showing their states for that address, so a current one stays out of `lagging`. One bad
  round more ends the grace, and they're `no_address`.
- **Nothing is published during a grace, and no name is listed or rechecked,** since there's no
  majority. An edit or update that's owed waits for one. A call that was under way still counts, and
  DNS is still polled for names that are `propagating`.
- Any majority starts the count again. If its address isn't public, the names are `no_address` at
  once, and there's no grace until a public one is agreed.
- IPv4 and IPv6 are counted separately, and a new run starts with nothing to ride on.

## dyndns2 services

This goes in `providers`. It needs all of these keys, and takes no others. What's said above of zones,
listings and comments doesn't apply to it, and a limit of one request works.

```json
{
  "name": "dyn",
  "api": "dyndns2",
  "url": "https://members.dyn.example/nic/update",
  "username": "ann",
  "token": "YOUR-PASSWORD",
  "limit": {"requests": 1, "per": 60},
  "resolver": "https://dns.example/dns-query",
  "names": ["vpn.example.com", "mail.example.com"]
}
```

Its names are published for IPv4 only. Two entries with one URL and username are one account, and
are refused. These services can't list records, so the worker looks a name up in DNS just before each
update, and at each recheck. A name with a CNAME or several addresses is someone else's, and is
`blocked`. **Any other name that you list is taken to be the worker's.** It gets an update if DNS
doesn't give the address, or if its last update had another address or an unknown outcome.

| The reply's first word | What follows |
|-|-|
| `good`, `nochg` | The name is `propagating` until DNS shows the address, which isn't repeated for `repeat_after` |
| `nohost`, `notfqdn`, `numhost` | The name is `halted` |
| `badauth`, `badagent`, `abuse`, `!donator` | All the entry's names are `halted` |
| `911`, `dnserr` | The entry pauses for 30 minutes |
| Anything else, or none | The name is `failed`, and its next update waits `resend_after`. Further repeats of one address wait twice as long each time, up to `repeat_after` |

With no known word, status 401 counts as `badauth`, and 429 turns the update down. A 429 or a
Retry-After also pauses the entry.

A halted name gets no update, even after a restart. An entry is also halted if its saved updates
are damaged. Mend the cause, stop the worker, run this, and start the worker again:

    tmp/main --config config.json --state state --resume dyn

That lifts the entry's halts, and keeps its count, its pause and its past updates. It exits with 0,
or with 2 if there's no such dyndns2 entry or a worker is using the folder. Updates and halts are
saved under the entry's `name`, so **renaming an entry forgets them.** A damaged entry has lost its
past updates, so once it's resumed, each of its names may have one repeated.

## The status file

In state/status.json, `lagging` lists the names that aren't current, and `names` gives each one's
state. The file also has each witness's answer and the verdicts, and the providers' pauses and recent
edits, which the next run carries on with, even those of an entry that's left out for now. It's saved
after every round, so an old `updated_at` means that the worker has stopped or can't save.

`addresses` has an entry for each family. Its `address` is the one that's agreed or being ridden on,
its `verdict` tells what the latest round saw, and `bad_rounds` counts the bad rounds in a row so far,
with or without a grace.

| State | Meaning |
|-|-|
| `no_address` | No public address has a majority and there's no grace, so the records are left as they are |
| `queued` | It's waiting for its turn at the provider, or in a grace for a majority. So is a throttled edit, once the pause is over |
| `throttled` | The provider has asked for a pause |
| `failed` | The last call failed, or has an unknown outcome, and will be tried again. `problem` says why |
| `blocked` | Someone else's record at this name points elsewhere. For dyndns2, DNS shows a CNAME or several addresses |
| `halted` | A dyndns2 service refused it, so it waits for `--resume`. `problem` gives the reply |
| `unconfirmed` | An edit was sent and not turned away, and the provider doesn't list it yet, or a dyndns2 service has yet to reply |
| `propagating` | The provider lists the address or has accepted it, and the resolver doesn't give it yet |
| `current` | The name was seen with the newest address and no other |

## What's proved, and what's tested

The proofs say what the worker never does. That it does publish, retry and catch up is tested, with
lost replies, full disks, kills and power cuts, and against a model of the spec. The tests use fake
services, and the worker hasn't been run against a real provider. REVIEWS.md lists the known bugs.

These are only tested, and every proof below relies on them:
- Reading the config, and passing its settings on, such as the names, limits, timings and resolvers.
- Reading what a witness, a provider or a resolver answers, and writing requests and files.
- That all spellings of an address or a name are read alike.
- That every round of asking the witnesses is taken into account. To the proofs, the latest round is
  the latest that was.
- That each wait is measured from the right time, and that each pause and count outlasts a restart.

The numbers are those of the rules in NOTES.md. Listings and edits are Cloudflare's, and dyndns2 has
its own part at the end.

**The address (1, 2, 3, 12)**
- Proved: an address is agreed only if more than half of its family's witnesses gave it in the latest
  round, counting the silent ones. It's never private, loopback, link-local or carrier-grade NAT, even
  in IPv6's mapped form, and never in NAT64's 64:ff9b::/96. Every create or update that's sent has
  the agreed address.
- Only tested: that no witness votes twice in a round, or by an answer that's failed or partial.

**The edits (3, 4, 5, 12)**
- Proved: the worker updates or deletes a record only if the latest listing showed it with the
  worker's comment, the right name and type, and something other than the agreed address. It creates
  one only if that listing had none of its name and type, and no CNAME there.
- Proved: from a listing, it plans one edit for each of its stale records, or one create, and nothing
  else. By that listing, every edit that's sent leaves the name with a record of the agreed address.
- Proved: each edit has a listing of its own. Unless `edits_may_wait` is set, the worker doesn't
  sleep, log or use the disk between the two.
- Proved: a listing is refused if a record of the type being published has no content.
- Proved: the worker decides to wait just if the listing lacks the last edit that it remembers, and
  that edit has time left to show. The order of the records makes no difference to that.
- Only tested: refusing a listing that's failed or partial. Also that each edit is remembered, even
  after a restart, and that while its name waits it gets no other and isn't `current`.
- Not covered: a change that's made after the listing isn't seen. An edit that's slow to show is
  forgotten after `resend_after`, and can then be repeated. It's also forgotten if the run ends before
  the status is saved, as it can in a kill within a second of the edit. A create is taken to have
  shown once any record of its type does.

**Limits and pauses (6)**
- Proved: an edit has the address that's agreed after its last wait. From then until it's sent, the
  worker doesn't sleep, log or use the disk.
- Proved: every call is counted. A listing begins only when the count leaves room for it and its edit,
  or at a limit of one, for each in turn. The worker first asks to reserve those calls on disk, and
  goes on only if that doesn't fail.
- Proved: once the worker has taken a pause, it begins no listing until the pause is over.
- Checked after every call: that it was within the limit and was reserved. The worker stops if not.
- Only tested: that a provider's 429 or Retry-After leads to a pause. It doesn't if the reply has
  status 200 and its body breaks off. If the worker is stopped during a reply's body, Retry-After is
  lost, so a 429 gives 5 minutes and any other status no pause.
- Only tested: refusing two entries for one account. The proofs are about one entry's calls.
- Not covered: a date that jumps forward makes earlier calls, pauses and edits look older to the
  next run, and one that's set back can prolong a pause by up to a day. A pause is forgotten if the
  status can't be saved in time or is damaged. An entry that's renamed starts with no count and no
  pause.

**The status (7, 12)**
- Proved: a name is `current` only if it has been seen with the address that's agreed now, or is being
  ridden on. Every other name is in `lagging`. At Cloudflare, "seen" means that a listing had that
  address, no other and no CNAME. If the name uses a resolver, DNS also gave that address alone.
- Proved: a name stops being `current` before its edit is sent, or waits under `edits_may_wait`.
- Proved: a DNS answer that's read as truncated, or as having an error, is a lookup that failed. So it
  makes no name `current`, and at a dyndns2 entry it leads to no update.
- Proved: an edit that's read as turned away leaves its name noted as `queued` or `failed`.
- Only tested: that a name stops being `current` when a later listing shows anything else. If that
  listing arrives while the name is `no_address`, it's ignored, and the name can be `current` again
  until it's next listed.
- Not covered: the file is true as of `updated_at`. It can be a second behind, or more if the disk
  fails. Someone else's change to a settled name isn't seen until its next recheck, and neither is an
  edit that shows after it's forgotten. At Cloudflare a recheck reads just the listing, so if only DNS
  goes wrong, a `current` name stays `current`.

**The grace (1, 11)**
- Proved: each family's `bad_rounds` goes up by one in a bad round, and any majority sets it to 0.
- Proved: names show their states for the public address that the latest round agreed on, and have no
  address if there's none. The only exception is the first `grace_rounds` bad rounds in a row.
- Proved: a bad round makes no name current, and within the grace it changes no name's state. It
  never brings an address back or swaps it for another, and a new run starts with none.
- Proved: every edit and update needs a majority in the latest round, even in a grace.
- Only tested: that a current name stays out of `lagging`, that a call that's under way as a grace
  begins still counts, and that owed edits go after it.
- Not covered: a change that someone else makes to a settled name isn't seen during a grace.

**dyndns2 (4 to 10)**
- Proved: the worker keeps each reply's outcome. By what it has kept, it never updates a halted name,
  repeats an accepted last update within `repeat_after`, or sends one within `resend_after` of an
  unknown outcome.
- Proved: a reply that's read as a halt halts its name or the entry, and no reply lifts a halt. An
  update that was turned down never counts as the last.
- Proved: each update follows a lookup of its own, which gave no CNAME and at most one address. It's
  also saved first, as having an unknown outcome. It has the address that's agreed after both.
- Proved: an update goes only when the count leaves room for it, any pause is over, and reserving it
  on disk hasn't failed. It's counted, and any pause that's read from its reply is taken.
- Proved: a name becomes `current` only when DNS gives the address, no other and no CNAME. It's called
  `propagating`, or a recheck calls it `current`, only if it has had no update, or its last was
  accepted with that address.
- Only tested: that a name stops being `current` once it's sent another address, which matters if the
  old one comes back.
- Only tested: which words halt, the doubling waits, and never showing the password.
- Only tested: that updates and halts are the same after a restart, a kill or a power cut, that damage
  to their file is noticed, and `--resume`.
- Not covered: a name that's taken over after its lookup, or while the resolver has an older answer.
  Updates and halts are forgotten if their file is deleted or the entry is renamed, and updates also
  when a damaged entry is resumed. A date that jumps forward makes them look older to the next run.
  One that's set back can revive a pause that was over, for up to a day. A reply that's never saved,
  even a refusal, is an unknown outcome to the next run.
