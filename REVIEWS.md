# Reviews

## 2027-01-07, of d2854a7

I ran the built worker over real sockets, against fake witnesses, providers and resolvers. I tried
38 odd addresses, replies that stall, break off or quote the token, odd Retry-After values, record
ids and configs, limits from 1 to 2^31 - 1 across kills and stops, and a stop in the middle of an
edit. I also tried graces, state files that are cut short, linked or deleted, 3,000 names (8 s), and
a listing of 5,000 records (1 s). Nothing panicked, showed a secret or published a private address.

### Bugs, worst first
In each, there are three witnesses, and one Cloudflare entry with the name a.example.com.

**1. A name is `current` after its recheck has listed another address.**
- Input: no `grace_rounds`, a limit of 2 requests in 30 s, `ask_every` 1 and `recheck_every` 30. The
  name is `current` for 8.8.8.8, and then someone sets the worker's record to 5.5.5.5. The recheck's
  listing takes 1.5 s, and gives 5.5.5.5. The witnesses fail while it's under way, and agree on
  8.8.8.8 again a second after it.
- Right: the name lags until it's mended. The worker has just been told that it's wrong, and
  README.md says that such a change shows at the next recheck. With `grace_rounds` 5, the same input
  rightly gives `queued`.
- Seen: `no_address`, and then `current` with an empty `lagging`, while the record had 5.5.5.5. That
  lasted 27 s, until the limit allowed another listing. So a longer `per` makes it last longer.

**2. An edit that has yet to show is overlooked if the provider lists the records in another order.**
- Input: the name has two records of the worker's, r1 and r2, both at 8.8.8.8. The witnesses move to
  9.9.9.9, and the update of r1 is accepted, but takes 6 s to show. Meanwhile they move back to
  8.8.8.8, and the provider now lists r2 before r1.
- Right: the name is `unconfirmed` until that edit shows, and r1 is then mended, as happens when the
  order stays the same. NOTES.md gives an edit `resend_after` to show, and nothing fixes a listing's
  order.
- Seen: `current` at once. The edit then landed, and the name still was `current`, with r1 at 9.9.9.9,
  when I stopped 18 s later. Its next recheck was 15 minutes off.
- Also: with r1 at 5.5.5.5, r2 at 6.6.6.6 and the same change of order, r2 got an update to 8.8.8.8
  0.3 s after r1's, which hadn't shown. NOTES.md says "Until it does, its name gets no other", and
  that the worker updates one stale record and deletes the rest.

**3. A pause is lost if its entry is left out of the config for one run.**
- Input: the entry answers 429 with `Retry-After: 3600`. Stop the worker, and run it for a second with
  only another entry in the config. Stop it, put the first entry back unchanged, and start it again.
- Right: no call to that provider for an hour. That's rule 6, and NOTES.md says that a pause outlasts
  a restart by the provider's name. The entry wasn't renamed, and no file was damaged.
- Seen: the provider was called 3 s after its 429, with no warning.

**4. Retry-After is ignored on a 200 whose body breaks off.**
- Input: a listing is answered with status 200, `Retry-After: 600` and `Content-Length: 100`. The
  connection closes after `{"success":false`.
- Right: a pause of 600 s, since NOTES.md says that "any failed call with Retry-After pauses the whole
  provider". A 429 that breaks off does give one.
- Seen: the name was `failed`, there was no pause, and the next call came 5 s later. With the same
  reply to an edit, the next call came after `poll_every`.

**5. Two entries can share a name, if one spells the URL with an escape.**
- Input: a second entry has another token, the same zone and name, and a URL that ends in `/v%34`
  where the first has `/v4`. The name has no record, and a create takes 0.2 s.
- Right: exit 2. Two entries with one URL can't share a name in a zone, and the worker already takes
  these for one URL when it tells accounts apart.
- Seen: it started, and each entry created a record, so the name had two. That breaks rule 5.

### For the owner to decide
I saw each of these. The first three are new, and README.md or NOTES.md already names the others. To
move the date, I moved the dates in the saved files the other way.

- **DNS isn't asked again once a Cloudflare name is `current`.** The resolver went back to 5.5.5.5
  while the listing still had 8.8.8.8, as it would if the domain moved to other name servers. The name
  stayed `current` through every recheck, with no further lookup.
- **A dyndns2 pause that's long over comes back if the worker starts with the date set back,** as on
  a box with no clock battery. With the date two days behind, a pause of 5 s that had ended became one
  of 24 hours, and a new address waited for it.
- **A listing that spells an `xn--` name in Unicode is taken to be empty.** The worker created a
  record beside someone else's, and another after every `resend_after`. I couldn't check whether a
  real provider lists names that way, so try one before you publish such a name.
- **A grace hides real trouble until it ends.** The one witness that still answered gave a new
  address, and someone changed the record. The name stayed `current`. At the default timing, the
  longest grace is over 100 minutes.
- **Someone else's record can be overwritten.** That happened to one that was taken over while its
  edit was on its way, and to one taken over during the wait of `edits_may_wait`. At a dyndns2 service,
  it happens to any listed name that has one address.
- **An edit that shows after `resend_after` goes unnoticed until the recheck.** The name was `current`
  for 8.8.8.8 while its record had 9.9.9.9.
- **A kill just after a call repeats it.** A create that hadn't shown was sent again, and so was an
  update whose `abuse` reply hadn't been saved.
- **Pauses and halts can be lost, which risks a lockout.** An hour's pause was gone after a rename, a
  damaged status.json, or a date that jumped forward. A halt for `abuse` was gone after a rename, or
  once its file was deleted.
- **Two tokens of one account each get the whole limit.** At 4 calls a minute, there were 8 in 2 s.
- **The worker can give a name away.** It deleted its own stale record when someone else's had the new
  address, so at the next change the name was `blocked`.
