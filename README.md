# Changing Address Publisher

A small office's internet address can change at any time, and then names such as `vpn.example.com`
point to the wrong place. This program is a worker that runs in the office and keeps those names up
to date, at Cloudflare or at a dyndns2 service.

It asks several **witnesses**, which are web services that tell a caller its own address. When more
than half of them agree on a public address, it edits the records at your name **providers**, and
watches until the edits show. It keeps to each provider's limit, and leaves other people's records
alone. A status file tells you which names still lag behind.

## Try it

This example needs no account and no internet. A Python script stands in for three witnesses and a
provider, and the worker runs against them for five seconds.

```sh
stet build
python3 example/services.py &
sleep 1
timeout 5 tmp/main --config example/config.json --state tmp/state
cat tmp/state/status.json
```

Two of the witnesses say 8.8.8.8, so the worker points `vpn.example.com` there. The record of
`www.example.com` is someone else's, so that name is left as it was. The status begins like this,
with your own time, and ends with what each witness said.

```json
{
  "updated_at": "2027-01-07T10:55:58.449473Z",
  "lagging": [
    "www.example.com"
  ],
  "names": [
    {
      "name": "vpn.example.com",
      "family": "ipv4",
      "provider": "acme",
      "state": "current"
    },
    {
      "name": "www.example.com",
      "family": "ipv4",
      "provider": "acme",
      "state": "blocked",
      "problem": "a record that this worker doesn't own points elsewhere"
    }
  ],
  "throttled_until": {},
  "recent_edits": [],
  "addresses": [
    {
      "family": "ipv4",
      "address": "8.8.8.8",
      "verdict": "a majority sees 8.8.8.8",
      "bad_rounds": 0
    }
  ],
```

## Run it for your office

Copy [example/config.json](example/config.json), put in your own witnesses and providers, and take
out its hurried `timing`. The config holds your tokens, so keep it private and outside the state
folder. Then start the worker:

    tmp/main --config config.json --state state

It logs to standard error, and runs until it gets SIGINT, SIGTERM or SIGHUP. It exits with 2 if it
can't start. Keep the state folder, since the next run carries on from it.

Have your monitor read state/status.json. All is well if `lagging` is empty and `updated_at` is
recent. The file is saved after every round of asking the witnesses, so an old time means that the
worker has stopped or can't save. Each name is in one of these states.

| State | Meaning |
|-|-|
| `current` | The name was seen with the newest address and no other. |
| `no_address` | No public address has a majority and there's no grace, so the records are left as they are. |
| `queued` | It's waiting for its turn at the provider, or in a grace for a majority. |
| `throttled` | The provider has asked for a pause. |
| `unconfirmed` | An edit was sent and isn't listed yet, or a dyndns2 service has yet to reply. |
| `propagating` | The provider has the address, and the resolver doesn't give it yet. |
| `failed` | The last call failed or has an unknown outcome, and will be tried again. `problem` says why. |
| `blocked` | Someone else's record at this name points elsewhere. |
| `halted` | A dyndns2 service refused it, so it waits for `--resume`. `problem` gives the reply. |

## What is proved, and what is only tested

The compiler proves these rules about what the worker never does.

- It publishes only an address that more than half of the witnesses gave in the latest round, and
  never a private one.
- At Cloudflare, it changes or deletes only a record that its latest listing showed as its own and
  out of date. It creates one only if that listing had no record of its type and no CNAME.
- It begins no listing or update during a pause that it has taken, or without room in the limit. That
  each call was within the limit is also checked as it runs, and the worker stops if one wasn't.
- It sends a dyndns2 update only after a lookup that showed no CNAME and at most one address. By the
  replies that it has kept, it never updates a halted name, or repeats an accepted update too soon.
- It calls a name `current` only if it has seen the name with the address that's agreed, or was last
  agreed in a grace. Every other name is in `lagging`.
- A grace never outlasts `grace_rounds`, and a bad round makes no name `current`.

The proofs rely on several jobs that are only tested. Those are reading the config and the services'
answers, reading all spellings of an address or a name alike, writing requests and files, counting
each witness once and taking in every round, timing each wait, and carrying pauses, counts, edits and
halts across a restart.

It's also only tested that the worker does publish, retry and catch up, that a name stops being
`current` once it's found to be wrong, and that no token is shown. The tests include lost replies,
full disks, kills and power cuts. They use fake services, and **the worker has never been run against
a real provider.**

`stet prove --list-claims` prints the exact claims, and `stet test --scripts` runs the tests.
[NOTES.md](NOTES.md) has the finer rules.

## The config

`owner` is a name for this office. The worker owns just those A and AAAA records of your names whose
comment is `address-publisher:` followed by the owner. It marks the records that it creates, and you
can hand it an existing one by giving it that comment.

Each of the `witnesses` has a `url`. If it answers with a JSON object and not a bare address, name
the address's key in `field`. For IPv6, add `"family": "ipv6"`. Choose hosts that have only the one
family, since a witness sees whichever the connection used. Each family needs its own majority.

Each account gets one entry in `providers`. Two entries with the same URL and token are refused, or
for dyndns2 the same URL and username. An entry's `name` is any text of up to 64 bytes that isn't
blank, and its `limit` allows at most `requests` calls in any `per` seconds. Write every host name in
full. One with no dot, not counting a final one, is refused.

`timing` is optional, and is in seconds.

| Key | Default | What it sets |
|-|-|-|
| `ask_every` | 60 | How often the witnesses are asked |
| `poll_every` | 10 | How often an edit is looked for |
| `resend_after` | 120 | How long until an edit that hasn't shown is sent again |
| `recheck_every` | 900 | How often a settled name is checked |
| `repeat_after` | 3600 | How long until a dyndns2 service may be sent an address again that it has accepted |

A round is bad if no address has a majority, and by default the names are `no_address` at once. Set
`grace_rounds`, from 0 to 100, to ride out that many bad rounds in a row. During that **grace**, names
go on showing their states for the last agreed address, but nothing is published.

### A Cloudflare entry

```json
{
  "name": "cloudflare",
  "url": "https://api.cloudflare.com/client/v4",
  "token": "YOUR-TOKEN",
  "limit": {"requests": 1200, "per": 300},
  "resolver": "https://cloudflare-dns.com/dns-query",
  "zones": [
    {"id": "YOUR-ZONE-ID", "ipv4": ["vpn.example.com"], "ipv6": ["vpn.example.com"]},
    {"id": "YOUR-ZONE-ID", "ipv4": ["www.example.com"], "use_resolver": false}
  ]
}
```

The `resolver` is optional, and has to speak DNS over HTTPS in JSON. With one, a name lags until DNS
shows the address too. DNS never shows a proxied record's address, so list those names with
`"use_resolver": false`, and they're never looked up.

The worker lists a name's records just before each edit, so `requests` has to be 2 or more. If a
provider can't take two calls together, give it `"edits_may_wait": true`, or its names stay
`throttled`.

### A dyndns2 entry

It needs all of these keys and takes no others. Its names are published for IPv4 only.

```json
{
  "name": "dyn",
  "api": "dyndns2",
  "url": "https://YOUR-SERVICE/nic/update",
  "username": "ann",
  "token": "YOUR-PASSWORD",
  "limit": {"requests": 1, "per": 60},
  "resolver": "https://cloudflare-dns.com/dns-query",
  "names": ["vpn.example.com", "mail.example.com"]
}
```

These services can't list records, so the worker looks a name up in DNS before each update and at
each recheck. A name with a CNAME or several addresses is someone else's, and is `blocked`.

A name is `halted` if the service refuses it, and so are all the entry's names if the service refuses
the account or their saved updates are damaged. Mend the cause, stop the worker, run this, and start
the worker again:

    tmp/main --config config.json --state state --resume dyn

## Known limits

**It can overwrite someone else's record.**
- Cloudflare has no conditional edit, so a record that's taken over between a listing and its edit is
  overwritten. With `edits_may_wait`, that gap includes a wait for the limit, and up to a minute more
  if edits were lately throttled.
- Any dyndns2 name that you list is taken to be the worker's, unless DNS shows a CNAME or several
  addresses. A takeover is missed if it comes after the lookup, or the resolver has an older answer.

**It can repeat an edit, or create a spare record.**
- An edit that's slow to show is forgotten after `resend_after`. It's also forgotten if the run ends
  before the status is saved, as in a kill within a second of the edit. A create is taken to have
  shown once the name has any record of its type, or a CNAME.
- A restart shortens the wait for an edit whose call was slow, so a record can be created twice.
- A listing that spells an `xn--` name in Unicode is taken to be empty.
- A partial name such as `vpn.office` can't be told from a full one, and the worker keeps creating
  records for it that it never finds.
- Two entries can share a name if one spells the URL with an escape.
- A dyndns2 reply that's never saved, even a refusal, is an unknown outcome to the next run.
- A dyndns2 entry forgets its updates and halts if their file is deleted. A damaged one has lost its
  past updates, so once it's resumed, each of its names may have one repeated.

**It can call a provider too soon.**
- It can't tell that entries with different tokens share an account. You have to split the limit
  between them, and a pause holds for just the entry that was asked for it.
- An entry that's renamed forgets its count, its pause, its updates and its halts. So before you
  rename or merge entries, leave the worker stopped for one period, and until any pause is over.
- A Cloudflare reply's Retry-After is lost if its status is 200 and its body breaks off. It's also
  lost if the worker is stopped during the body, and then a 429 gives 5 minutes and another status no
  pause.
- A pause is forgotten if the status can't be saved in time, or is damaged.
- A date that jumps forward makes earlier calls, pauses, edits and updates look older to the next run.

**A name can be wrong while the status calls it `current`.**
- The file is true as of `updated_at`. It can be a second behind, or more if the disk fails.
- Someone else's change isn't seen until the name's next recheck, and neither is an edit that shows
  after it's forgotten. There are no rechecks during a grace.
- A name stays `current` while its rechecks are throttled.
- At Cloudflare a recheck reads just the listing, so it doesn't notice if only DNS goes wrong.
- A listing that arrives while its name is `no_address` is ignored, so the name can be `current` again
  until it's next listed.

**A name can be held up.**
- An entry's names are served one at a time, so a call that stalls holds up the others for 20 seconds,
  and a lookup for 10.
- A date that's set back can prolong a pause by up to a day, or revive a dyndns2 pause that was over.
- A dyndns2 entry that's moved to another service keeps its past updates.
- A dyndns2 URL isn't checked for a `hostname` or `myip` of its own, so leave those out of it.
