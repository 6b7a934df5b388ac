# Notes

## Rules that must always hold
1. An address is published only when more than half of its family's configured witnesses agree on it
   in the latest round.
2. A private address is never published.
3. Another spelling of the same address never causes an update.
4. Records that the worker doesn't own are left exactly as they were. A dyndns2 service has no mark,
   so a name there is someone else's if DNS shows a CNAME or several addresses.
   - Exception: a record that's taken over between a listing and its edit, which only
     `edits_may_wait` may separate.
5. A provider gets no edit or update that isn't needed, and the order of a listing never hides an
   edit that has yet to show.
6. However the config is written, an account is never called faster than its limit, or before a pause
   that it asked for is over, whatever clean stops, starts and runs without its entry come between.
   An edit that had to wait carries the newest address.
   - Exception: a pause of over a day is cut to a day.
   - Exception: a stop during the body of a Cloudflare reply loses its Retry-After. A 429 then gives
     a pause of 5 minutes, and another status gives none.
7. The status file never calls a name current until the newest address has been seen there. For a
   name that uses a resolver, DNS has to have shown it. In a grace, the newest is the last agreed.
8. A halted name gets no update until the operator resumes it, even across restarts.
9. A name's last dyndns2 update, if it was accepted, isn't repeated within `repeat_after`, even
   across restarts. An update that can't first be saved isn't sent.
   - Exception: a damaged entry has lost its past updates, so once it's resumed, each of its names
     may have one repeated. The halt's `problem` warns of this.
10. A password is never shown, and nothing that's derived from a token is saved.
11. A grace never lasts beyond `grace_rounds` bad rounds in a row, and nothing is published during
    one. A bad round never takes a name out of `lagging` by itself.
12. Nothing is published, and no name becomes `current`, on the word of an answer that says it's
    failed or incomplete, as status 206 and DNS's mark of truncation do. It counts as a call or a
    lookup that failed.

Renaming an entry is an exception to 6, 8 and 9, since all that's saved goes by the entry's name.

## Other rules

### The config
- Two witnesses of one family at the same host and port are refused, as one service voting twice.
- In telling accounts apart, a URL is the same whatever the case of its scheme and host, a final dot
  on its host, the spelling of an IP address, a default port, escapes in its path, a final slash or an
  empty query. Another query is another URL, and usernames are compared exactly.
- Two entries with one URL can't share a name in one zone, or at all if they're dyndns2 entries.
- One zone id may be in several of an entry's `zones`, but a name only once for each family, even
  under two ids. An entry's `api` is `cloudflare` by default, and may say so.

### Addresses and the grace
- A witness that fails, takes over 10 s, redirects or gives the other family's address still counts
  toward the total.
- Over plain HTTP, a bare address with no length or final newline may be cut short, so it's no vote.
- "Private" means anything that isn't public, so multicast and documentation ranges too, and all of
  NAT64's 64:ff9b::/96.
- Zeros in front of an IPv4 number are padding and not octal, and `::ffff:a.b.c.d` is `a.b.c.d`.
- In a grace, listings wait for a majority, as edits and updates do. A call that's under way still
  counts, and DNS is still polled, so a name can begin or stop lagging by what those find. Any
  majority ends it, and after one for an address that isn't public there's none until a public one is
  agreed. Each family has its own grace, and a new run has nothing to ride on.
- In the status's `addresses`, `address` is the one that's agreed or being ridden on, `verdict` tells
  what the latest round saw, and `bad_rounds` counts those in a row, with or without a grace.

### Cloudflare's records
- Nothing is created beside someone else's record of the same type, or beside a CNAME. A record of
  the worker's that's already there is still kept up to date.
- Of several stale records of its own, the worker updates one and deletes the rest. If any record
  already has the address, it deletes them all, so where that's someone else's, the next change leaves
  the name `blocked`. Nothing else is deleted: not a spare copy that has the address, and not a record
  whose name has left the config or whose address was lost.
- An update changes only the address. A new record gets the provider's automatic TTL.
- A call has failed if any `success` or `errors` at the top of its body says so, even with status 200
  or a repeated key. A listing has also failed if it leaves records out, has over 5,000, has two that
  share an id, or has one of the type being published whose `content` is missing or null. Other types
  need no `content`.
- An edit that's turned away is still owed, and gets a new listing. Once any pause is over its name is
  `queued`, or `failed` if it was refused with no pause. One that may have been carried out stays
  `unconfirmed` after a pause.
- Until an edit shows or `resend_after` is up, its name gets no other, even after a restart. An update
  or a delete has shown once its record is gone, isn't the worker's or has the edit's address.
- A provider's error message is shown with its token hidden, and cut to 500 bytes.

### Limits, pauses and the state folder
- A 429, or any failed call with Retry-After, pauses the whole entry for as long as it asks. A date
  there is measured from the reply's Date, if it has one. After any other failure, only that name
  waits. Both waits are at least 5 s, doubling to 5 minutes.
- A tenth of the limit, or two calls if that's more, is reserved on disk at a time. After a kill or a
  power cut all of that counts as just used, and if the count is damaged, the whole limit does. Either
  can hold calls up for one period. Any other call of an earlier run counts for its own period, and at
  most 1/64 more.
- A pause, or an edit that has yet to show, stays in the status until its time is up, even if its
  entry or its name has left the config.
- The limit comes before the address on a full disk. The worker can't start on one, and publishes
  nothing if it fills before the run's first call. Later, it makes no more calls in each period than
  it last reserved. A status that can't be saved is logged, and doesn't stop the publishing.
- Only one worker may use a state folder. Its witnesses and entries are all worked on at once.

### dyndns2
- A name needs an update if DNS doesn't give the address, or if its last update had another address
  or an unknown outcome. One that was turned down never counts as the last.
- A reply's first word decides, and has to match exactly, in lower case. No other part of its body is
  shown or saved. A 429 or any Retry-After also pauses the entry, even if the update was accepted.

  | Reply | What follows |
  |-|-|
  | `good`, `nochg` | The name is `propagating` until DNS shows the address |
  | `nohost`, `notfqdn`, `numhost` | The name is `halted` |
  | `badauth`, `badagent`, `abuse`, `!donator`, or status 401 with no known word | All the entry's names are `halted` |
  | `911`, `dnserr` | It's turned down, and the entry pauses for 30 minutes |
  | Status 429 with no known word | It's turned down |
  | Anything else or none, even if the call couldn't connect | The outcome is unknown, and the name is `failed` |

- After an unknown outcome, an update with any address waits `resend_after`, even if `repeat_after`
  is shorter. Further repeats of one address wait twice as long each time, up to `repeat_after`. Waits
  count from the end of the call.
- Lookups use none of the limit, and go on during a pause. Names that wait for the limit or a pause
  take turns, and are looked up again after the wait. One address that DNS gives twice isn't several.
- If a lookup fails, or gives an address that can't be read, the name is `failed`. That, or an update
  that can't be saved, delays the name for 5 s, doubling to 5 minutes.
- A poll only ever makes a name `current`. If it fails, or shows a CNAME or several addresses, the
  name stays `propagating` until its recheck. A name whose last update was accepted is `propagating`
  again if a recheck finds another address.
- A reply that can't be saved still counts for the rest of the run, and saving it is tried again
  every 10 s.
- A halt of the whole entry covers names that are added later. A name that leaves the config keeps
  its halt and its last update.
- `--resume` lifts an entry's halts, and keeps its count, its pause and its past updates. It exits
  with 0, or with 2 if there's no such dyndns2 entry or a worker is using the folder.
