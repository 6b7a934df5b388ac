# Notes

## Open questions about the spec
- **How long is the pause if the worker is stopped while a Cloudflare 429's body is still arriving?**
  The HTTP client then gives only the status, so Retry-After is unknown. It could keep the headers only
  by cutting every listing at 64 KiB. The pause is 5 minutes, which breaks rules 6 and 15 if the
  provider asked for longer. Only a day would be sure to keep them, and that would leave the names stale
  for a day. A failure with another status gives no pause if it's cut off that way.

## Rules that must always hold
1. An address is published only when more than half of the configured witnesses agree on it. A
   grace isn't an agreement, so nothing is published during one.
2. A private address is never published.
3. Another spelling of the same address never causes an update.
4. Records that the worker doesn't own are left exactly as they were. The one exception is a record
   that's taken over between a listing and its edit, which only `edits_may_wait` may separate.
5. A provider gets no edit that isn't needed.
6. A provider is never called faster than its limit, or sooner than it asked, except that a pause of
   over a day is cut to a day. An edit that had to wait carries the newest address. However
   the config is written, the calls of one account keep to one limit and to every pause. An account
   is a URL and a token, or for dyndns2 a URL and a username.
7. The status file never calls a name current until the newest address has been seen there. For a
   name that uses a resolver, DNS has to have shown it. In a grace, the newest is the last agreed.
8. A halted name gets no update until the operator resumes it, even across restarts.
9. A name's last dyndns2 update, if it was accepted, isn't repeated within `repeat_after`, even
   across restarts. An update that can't first be saved isn't sent.
10. A password is never shown, and nothing that's derived from a token is saved.
11. A grace never lasts beyond `grace_rounds` bad rounds in a row.
12. A bad round never takes a name out of `lagging` by itself.
13. Nothing is published, and no name becomes `current`, on the word of an answer that says it's
    failed or incomplete.
14. The order of a listing never hides an edit that has yet to show.
15. A pause holds until it's over, whatever clean stops, starts and runs without its entry come
    between.

Renaming is an exception to 6, 8, 9 and 15. The count, the pause, the updates and the halts go by
the entry's name, so an entry with a new name starts with none.

Resuming a damaged entry is an exception to 9. Its past updates are lost, so each of its names may
have one update repeated within `repeat_after`. The halt's `problem` warns of this.

A dyndns2 service has no listing and no mark. So for 4, a name there is someone else's if DNS shows a
CNAME or several addresses, and for 5, an update is needed as the rules for dyndns2 below say.

## Other rules
- A provider has Cloudflare's v4 API for DNS records, or is a dyndns2 service. The rules here about
  records, listings and edits are for Cloudflare's.
- The worker owns just those A and AAAA records of the configured names whose comment is its mark.
- An edit has to be visible in the provider's own listing, and in DNS if its name uses a resolver.
- A DNS answer that's marked as truncated counts as a lookup that failed, at either kind of entry.
- Status 206 marks an answer as incomplete, so it's no vote, and it fails a listing or a lookup.
- An agreement lasts until the witnesses are next asked. If they then disagree, owed edits wait too.
- A bad round is one in which no address has a majority. After a round that agreed on a public
  address, names show their states for that address through up to `grace_rounds` bad rounds in a row.
- Any majority sets `bad_rounds` to 0. One for an address that isn't public ends a grace at once, and
  there's none until a public one is agreed. Each family has its own count, and each run starts anew.
- In a grace, edits, updates, listings and rechecks all wait for a majority. So a name can stay
  `current` past its recheck, or `unconfirmed`, until a round agrees or the grace ends.
- A call that's under way as a grace begins still counts, and so does a poll of DNS. So a name can
  begin or stop lagging during a grace, by what those find.
- A provider that can't take two calls together has its names left lagging, unless it has
  `edits_may_wait`.
- The limit comes before the address on a full disk. The worker can't start on one, and publishes
  nothing if it fills before the run's first call.
- If someone else's record already has the new address, the worker deletes its own stale one. At the
  next change the name is then `blocked`.
- A copy of the worker's own record, which a repeated create can leave, stays until the address
  changes.
- IPv4 and IPv6 each have their own witnesses and their own majority. A witness that fails, takes
  over 10 s, redirects or gives the other family's address still counts toward the total.
- Over plain HTTP, a bare address with no length or final newline may be cut short, so it's no vote.
- Two witnesses of one family at the same host and port are refused, as one service voting twice.
- For telling accounts apart, a URL is also the same whatever its scheme's case, a final dot on its
  host, the spelling of an IP address, escapes in its path or an empty query. Another query is
  another URL.
- Two provider entries with the same URL can't both have a name in the same zone.
- A name with no dot, not counting a final one, is refused at either kind of entry.
- One provider entry can't list a name twice for one family, even under two zone ids.
- "Private" means anything that isn't public, so multicast and documentation ranges too.
- No address in NAT64's 64:ff9b::/96 is public, whatever IPv4 address it stands for.
- Zeros in front of an IPv4 number are padding and not octal, and `::ffff:a.b.c.d` is `a.b.c.d`.
- Nothing is created beside someone else's record of the same type, or beside a CNAME. A record of
  the worker's that's already there is still kept up to date.
- Of several stale records of its own, the worker updates one and deletes the rest. Nothing is
  deleted because a name left the config or an address was lost.
- A listing counts as failed if its body reports a failure, even with status 200, if it leaves
  records out, has over 5,000, has two that share an id, or has one of the type being published
  whose `content` is missing or null. Nothing is edited on its word.
- A body reports a failure if any `success` or `errors` at its top does, even if its JSON repeats a key.
- A record of any other type needs no `content`, and counts as it would with any.
- An update changes only the address. A new record gets the provider's automatic TTL.
- A name's records are listed just before each edit, and again after an edit is throttled.
- An edit that's turned away is still owed, so once any pause is over its name is `queued`, or `failed`
  if it was refused with no pause. One that may have been carried out stays `unconfirmed` after a pause.
- An edit has `resend_after` to show, even across a restart. Until it does, its name gets no other.
- An update or a delete has shown once its record is gone, isn't the worker's or has the edit's
  address. A create has shown once the name has any record of its type, or a CNAME.
- A 429, or any failed call with Retry-After, pauses the whole provider for as long as it asks, up to
  a day. After any other failure, only that name waits. Both waits are at least 5 s, doubling to 5
  minutes.
- An entry's names are served one at a time, so a call or lookup that stalls holds up its other names
  until it times out. That takes 20 s for a call, and 10 s for a lookup.
- A Cloudflare 429 whose headers are lost, as in a stop during its body, pauses for 5 minutes.
- A date in Retry-After is measured from the response's Date, if it has one.
- A provider's error message is shown with its token hidden, and cut to 500 bytes.
- A pause and the count toward the limit both outlast a restart on the same state folder, going by
  the date and the provider's name. A tenth of the limit, or two calls if that's more, is reserved
  on disk at a time. After a kill or a power cut all of that counts as just used, and if the count
  is damaged, the whole limit does. Either can hold calls up for one period. Any other call of an
  earlier run counts for its own period, and at most 1/64 more.
- A pause, or an edit that has yet to show, stays in the status until its time is up, even if its
  entry or its name has left the config.
- Only one worker may use a state folder. If the status can't be saved once it's running, the
  worker logs that and goes on publishing. If calls can't be reserved, it makes no more in each
  period than it last reserved.

## Other rules for dyndns2
- A name is looked up just before each update, after any wait, and at each recheck. Lookups use none
  of the limit, and go on during a pause. Names that wait for the limit or a pause take turns.
- If that lookup fails, or gives an address that can't be read, the name is `failed`. That, or an
  update that can't be saved, delays the name for 5 s, doubling to 5 minutes.
- One address that DNS gives twice isn't several.
- A name needs an update if DNS gives no address or another one, or if its last update had another
  address or an unknown outcome. One that was turned down never counts as the last.
- A poll only ever makes a name `current`. If it fails, or shows a CNAME or several addresses, the
  name stays `propagating` until its recheck.
- A name whose last update was accepted is `propagating` again if a recheck finds another address.
- A reply's first word has to match exactly, in lower case. A call that couldn't connect has an
  unknown outcome, like any other with no reply. No other part of a reply's body is shown or saved.
- Any reply with Retry-After pauses its entry, even one that accepts the update.
- After an unknown outcome, an update with any address waits `resend_after`, even if `repeat_after`
  is shorter. Only repeats of the same address wait longer. Waits count from the end of the call.
- A reply that can't be saved still counts for the rest of the run, and saving it is tried again
  every 10 s. If the run ends first, the next one takes the outcome as unknown.
- A halt of the whole entry covers names that are added later. A name that leaves the config keeps
  its halt and its last update.
- Usernames are compared exactly. Two entries with one URL can't share a name, whatever their
  usernames.
