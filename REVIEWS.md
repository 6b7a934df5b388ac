# Reviews

## 2027-01-07, of d2854a7

I ran the built worker over real sockets, against fake witnesses, providers and resolvers. I tried
38 odd addresses, replies that stall, break off or quote the token, odd Retry-After values, record
ids and configs, limits from 1 to 2^31 - 1 across kills and stops, and a stop in the middle of an
edit. I also tried graces, state files that are cut short, linked or deleted, 3,000 names (8 s), and
a listing of 5,000 records (1 s). Nothing panicked, showed a secret or published a private address.

### Bugs, worst first
In each, there are three witnesses, and one Cloudflare entry with the name a.example.com. Bugs 2 and 3
have since been fixed.

**1. A name is `current` after its recheck has listed another address.**
- Input: no `grace_rounds`, a limit of 2 requests in 30 s, `ask_every` 1 and `recheck_every` 30. The
  name is `current` for 8.8.8.8, and then someone sets the worker's record to 5.5.5.5. The recheck's
  listing takes 1.5 s, and gives 5.5.5.5. The witnesses fail while it's under way, and agree on
  8.8.8.8 again a second after it.
- Right: the name lags until it's mended. The worker has just been told that it's wrong, and
  README.md says that such a change shows at the next recheck. With `grace_rounds` 5, the same input
  rightly gives `queued`.
- Seen: `no_address`, and then `current` with an empty `lagging`, while the record had 5.5.5.5. That
  lasted 27 s, until the limit allowed another listing. So a longer `per` makes it last longer.

**2. An edit that has yet to show is overlooked if the provider lists the records in another order.**
- Input: the name has two records of the worker's, r1 and r2, both at 8.8.8.8. The witnesses move to
  9.9.9.9, and the update of r1 is accepted, but takes 6 s to show. Meanwhile they move back to
  8.8.8.8, and the provider now lists r2 before r1.
- Right: the name is `unconfirmed` until that edit shows, and r1 is then mended, as happens when the
  order stays the same. NOTES.md gives an edit `resend_after` to show, and nothing fixes a listing's
  order.
- Seen: `current` at once. The edit then landed, and the name still was `current`, with r1 at 9.9.9.9,
  when I stopped 18 s later. Its next recheck was 15 minutes off.
- Also: with r1 at 5.5.5.5, r2 at 6.6.6.6 and the same change of order, r2 got an update to 8.8.8.8
  0.3 s after r1's, which hadn't shown. NOTES.md says "Until it does, its name gets no other", and
  that the worker updates one stale record and deletes the rest.

**3. A pause is lost if its entry is left out of the config for one run.**
- Input: the entry answers 429 with `Retry-After: 3600`. Stop the worker, and run it for a second with
  only another entry in the config. Stop it, put the first entry back unchanged, and start it again.
- Right: no call to that provider for an hour. That's rule 6, and NOTES.md says that a pause outlasts
  a restart by the provider's name. The entry wasn't renamed, and no file was damaged.
- Seen: the provider was called 3 s after its 429, with no warning.

**4. Retry-After is ignored on a 200 whose body breaks off.**
- Input: a listing is answered with status 200, `Retry-After: 600` and `Content-Length: 100`. The
  connection closes after `{"success":false`.
- Right: a pause of 600 s, since NOTES.md says that "any failed call with Retry-After pauses the whole
  provider". A 429 that breaks off does give one.
- Seen: the name was `failed`, there was no pause, and the next call came 5 s later. With the same
  reply to an edit, the next call came after `poll_every`.

**5. Two entries can share a name, if one spells the URL with an escape.**
- Input: a second entry has another token, the same zone and name, and a URL that ends in `/v%34`
  where the first has `/v4`. The name has no record, and a create takes 0.2 s.
- Right: exit 2. Two entries with one URL can't share a name in a zone, and the worker already takes
  these for one URL when it tells accounts apart.
- Seen: it started, and each entry created a record, so the name had two. That breaks rule 5.

### For the owner to decide
I saw each of these. The first three are new, and README.md or NOTES.md already names the others. To
move the date, I moved the dates in the saved files the other way.

- **DNS isn't asked again once a Cloudflare name is `current`.** The resolver went back to 5.5.5.5
  while the listing still had 8.8.8.8, as it would if the domain moved to other name servers. The name
  stayed `current` through every recheck, with no further lookup.
- **A dyndns2 pause that's long over comes back if the worker starts with the date set back,** as on
  a box with no clock battery. With the date two days behind, a pause of 5 s that had ended became one
  of 24 hours, and a new address waited for it.
- **A listing that spells an `xn--` name in Unicode is taken to be empty.** The worker created a
  record beside someone else's, and another after every `resend_after`. I couldn't check whether a
  real provider lists names that way, so try one before you publish such a name.
- **A grace hides real trouble until it ends.** The one witness that still answered gave a new
  address, and someone changed the record. The name stayed `current`. At the default timing, the
  longest grace is over 100 minutes.
- **Someone else's record can be overwritten.** That happened to one that was taken over while its
  edit was on its way, and to one taken over during the wait of `edits_may_wait`. At a dyndns2 service,
  it happens to any listed name that has one address.
- **An edit that shows after `resend_after` goes unnoticed until the recheck.** The name was `current`
  for 8.8.8.8 while its record had 9.9.9.9.
- **A kill just after a call repeats it.** A create that hadn't shown was sent again, and so was an
  update whose `abuse` reply hadn't been saved.
- **Pauses and halts can be lost, which risks a lockout.** An hour's pause was gone after a rename, a
  damaged status.json, or a date that jumped forward. A halt for `abuse` was gone after a rename, or
  once its file was deleted.
- **Two tokens of one account each get the whole limit.** At 4 calls a minute, there were 8 in 2 s.
- **The worker can give a name away.** It deleted its own stale record when someone else's had the new
  address, so at the next change the name was `blocked`.

## 2027-01-07, of 102733c

I looked where the review above didn't, again with the built worker and fake services. I tried HTTPS
with good and untrusted certificates, killing the TLS helper, writes that fail for a while, 32 slow or
odd dyndns2 replies, odd JSON from providers and resolvers, and about 80 configs. I also tried 17 more
special addresses, 500 starts on state files with changed digits, 300 entries, and 2,000 dyndns2 names
(12 s). Then 24 workers ran through random changes, failures, stops and kills, and all kept to their
limits and pauses and caught up. Nothing panicked, showed a secret or published a private address. I
didn't try a power cut or a real service. The code is the same, so the five bugs above remain.

### Bugs, worst first
In each, three witnesses agree on 8.8.8.8, and there's one entry with the name a.example.com. Bugs 1
and 2 do the most harm, but need a reply that's rare. Those two have since been fixed, and so has the
short name further down. The owner has made a rule of 3, and 4 now gives a pause of 5 minutes.

**1. A failed listing is taken for an empty one if its JSON repeats a key.**
- Input: the name has someone else's A record, at 4.4.4.4. Its first listing is answered with status
  200, `Retry-After: 600` and this body:
  `{"success":false,"errors":[{"code":10000,"message":"try later"}],"result":[],"messages":[],"messages":[]}`.
- Right: no edit, and a pause of 600 s, as happens with `messages` just once. NOTES.md says that a
  listing has failed "if its body reports a failure, even with status 200", and that nothing is created
  beside someone else's record.
- Seen: the worker created a record at once, beside the other, and took no pause. A key that's
  repeated inside an unknown field also leads to a create.
- Also: an edit that got such a failure showed no `problem`, and its Retry-After was ignored.

**2. A DNS answer that's marked as truncated is taken to be whole.**
- Input: a dyndns2 name has 4.4.4.4 and 5.5.5.5, so it's `blocked`. At its recheck, the resolver
  answers `{"Status":0,"TC":true}`.
- Right: `failed`, and no update, as for any lookup that fails. `TC` says that records were left out,
  so the answer doesn't show that the name has no address. Rule 4 protects a name with several.
- Seen: the worker sent an update with 8.8.8.8 for someone else's name.
- Also: a truncated answer with just 8.8.8.8 made a name `current`, which is to mean "and no other".

**3. Names whose calls time out hold up the entry's healthy names for minutes.**
- Input: a Cloudflare entry has six names in one zone, and then a.example.com in another, with a limit
  of 1,000 a second. All are `current`. Calls for the first zone stop being answered, and the
  witnesses move to 9.9.9.9.
- Right: a.example.com is edited within seconds. Its own calls work, there's no pause, and the limit
  has room. NOTES.md says "Other failures delay only that name".
- Seen: its edit came after 120 s, which is 20 s for each failing name. With the same zones at a
  start, it was created after 120 s, and not confirmed until 220 s.
- Also: at a dyndns2 entry whose resolver didn't answer for six names, the seventh's update took 60 s.

**4. A Cloudflare pause is lost if the worker is stopped before the 429's body ends.**
- Input: a listing or a create is answered with status 429, `Retry-After: 3600` and
  `Content-Length: 50`, and the body stalls after `{`. Send SIGTERM 3 s later, and start the worker again.
- Right: no call for an hour, by rule 6. The header had arrived, and the stop was clean. The pause is
  kept if the worker isn't stopped, and a dyndns2 entry keeps its pause through such a stop.
- Seen: `throttled_until` was empty, and the new run called the provider at once.

**5. A restart shortens the wait for an edit whose call was slow, so a record is created twice.**
- Input: `resend_after` is 30, and the name has no record. The create is answered after 15 s, and
  shows 20 s after that. Stop the worker with SIGTERM 3 s after the answer, and start it again.
- Right: one create, as there is with no restart. NOTES.md says that an edit has `resend_after` to
  show "even across a restart", so the restart shouldn't matter.
- Seen: a second create went 15 s after the answer, and the name ended with two records.

### For the owner to decide
I saw each of these. The first six are new, and README.md or NOTES.md already names the others.

- **A name stays `current` for as long as its rechecks are throttled.** Someone changed the record, and
  every listing got a 403 with Retry-After and "account suspended". After four such rechecks, `lagging`
  was still empty, and the provider's message wasn't in the log.
- **A dyndns2 entry that's moved to another service keeps its past updates.** With a new `url` and
  `username` under the same `name`, a name was `propagating` at a service that had never been called.
  Its first update there has to wait out `repeat_after`.
- **A short name such as `vpn` is accepted.** My fake provider added the zone's name on a create, as I
  believe Cloudflare does, so listings of `vpn` stayed empty. Each address then left another record at
  vpn.example.com, beside someone else's.
- **An HTTPS witness that gives no length and closes without TLS's close_notify has no vote,** even with
  a final newline. Over plain HTTP that answer counts. Its `problem` advises setting
  `Request.allow_close_delimited`, which a user can't do.
- **A dyndns2 URL may have `hostname` and `myip` of its own,** as one copied from a service's help page
  might. Each update then has both keys twice, with the URL's values first.
- **Deleting the state folder's `lock` lets a second worker start** while the first still runs.
- **The outage that begins a grace can still page you.** A recheck failed after the network went down,
  and before the first bad round. The name stayed `failed` and in `lagging` through the grace, though its
  record was right and the provider was back.
- **After a kill, a small limit holds up a new address for a whole period,** even if the last call was
  over two periods ago. I saw that at 1 request for dyndns2, and at 3 for Cloudflare. The name was just
  `queued`, with no reason in the log. A power cut counts the same, and often brings a new address.
- **A dyndns2 service that refuses connections gets the doubling waits,** though nothing reached it. With
  `repeat_after` at 30 and `resend_after` at 1, the update came 28 s after an outage of 33 s had ended.
  By default that wait can reach an hour.
- **While nothing can be saved, dyndns2 names go stale and the status still calls them `current`.** In
  that file, only `updated_at` shows it. The worker caught up once it could write again.
