# Changing Address Publisher

Keeps host names pointed at an office's changing IPv4 and IPv6 addresses. It asks its witnesses
what address they see, and when a majority agree, it edits the records at each name provider and
polls until the edits show. Witnesses, providers and resolvers are all worked on at once.

## Running it

    stet build
    tmp/main --config config.json --state state

It logs to standard error, and runs until SIGINT, SIGTERM or SIGHUP. It exits with 2 if it can't
start. The config holds your tokens, so keep it private, and outside the state folder.

```json
{
  "owner": "main-office",
  "witnesses": [
    {"url": "https://one.example"},
    {"url": "https://two.example/ip"},
    {"url": "https://three.example/?format=json", "field": "ip"},
    {"url": "https://v6.one.example", "family": "ipv6"}
  ],
  "providers": [
    {
      "name": "acme",
      "url": "https://api.acme.example/client/v4",
      "token": "YOUR-TOKEN",
      "limit": {"requests": 1200, "per": 300},
      "resolver": "https://dns.example/dns-query",
      "zones": [
        {"id": "ZONE-ID", "ipv4": ["vpn.example.com", "mail.example.com"], "ipv6": ["vpn.example.com"]}
      ]
    }
  ],
  "timing": {"ask_every": 60, "poll_every": 10, "resend_after": 120, "recheck_every": 900}
}
```

- A **witness** answers with a bare address, or with a JSON object that has it in `field`. Choose
  hosts that have only the one family, since a witness sees whichever the connection used.
- A **provider** has Cloudflare's v4 API for DNS records. It gets at most `requests` calls in any
  `per` seconds.
- An edit follows its listing at once, so `requests` has to be 2 or more. The API has no conditional
  edit, so a record that's taken over while those two calls are on their way can still be changed.
  If a provider can't take two calls together, give it `"edits_may_wait": true`, or its names stay
  `throttled`. An edit then waits for the limit, and for up to a minute if edits were lately
  throttled. **A record that someone takes over during that wait is overwritten.**
- The worker **owns** the A and AAAA records of these names whose comment is
  `address-publisher:main-office`, after `owner`. It marks those that it creates. To hand it an
  existing record, give that record the comment.
- A **resolver** is optional, and speaks DNS over HTTPS in JSON. With one, a name lags until DNS
  shows the address too. Leave it out for proxied records, whose address DNS never shows.
- **timing** is optional and in seconds, and these are its defaults: how often the witnesses are
  asked, how often an edit is looked for, how long until one that hasn't shown is sent again, and
  how often a settled name is checked.

## The status file

In state/status.json, `lagging` lists the names that aren't current, and `names` gives each one's
state. The file also has each witness's answer, the verdicts and the providers' pauses. It's saved
after every round, so an old `updated_at` means that the worker has stopped or can't save.

| State | Meaning |
|-|-|
| `no_address` | No public address has a majority, so the records are left as they are |
| `queued` | It's waiting for its turn at the provider |
| `throttled` | The provider has asked for a pause |
| `failed` | The last call failed and will be tried again. `problem` says why |
| `blocked` | Someone else's record at this name points elsewhere |
| `unconfirmed` | An edit was sent, and the provider doesn't list it yet |
| `propagating` | The provider lists the address, and the resolver doesn't give it yet |
| `current` | The name was seen with the newest address and no other |

## What's proved, and what's tested

Proved:
- An address is agreed only if more than half of a round's witnesses for its family gave it,
  counting the silent ones, and it's never private, loopback, link-local or carrier-grade NAT.
- Every create or update that's sent has the agreed address, as it was last read.
- Every update or delete is for a record that, in the latest listing, had the worker's mark, the
  right name and type, and content that doesn't parse as that address. A record is created only if
  the listing had none of its name and type.
- A plan has just as many edits as the worker has stale records, or one if the name has no record.
- The worker counts a name as current only on a finding about the address that's agreed now.

Only tested: that all spellings parse alike, that each configured witness is in each round once,
turning edits into requests and findings into the status file, limits and pauses, retrying with the
newest address, polling, and catching up after lost replies, kills and power cuts. The configured
limit is also checked after every call. The tests use fake services, and the worker hasn't been run
against a real provider.
