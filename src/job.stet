// One target at one provider: when to look at it next, and what to do about what's found.
import addr { Addr }
import backoff
import ./address { PublicAddress }
import ./name { Target }
import ./plan { Edit, Listing, PastEdit }

pub type Job {
  pub readonly target: Target,
  last_visit: Visit? = none,
  last_edit: SentEdit? = none,
  failures: Int = 0,
}

data Visit { wanted: Addr, at: MonotonicTime, next_at: MonotonicTime }
data SentEdit { change: PastEdit, wanted: Addr, give_up_at: MonotonicTime }

pub type Step = send(Edit) | keep_polling | current | blocked

pub fn Job.new(target: Target) -> Job { Job { target } }

// A new address makes a job due as of its last visit. So serving the earliest job first gives each
// its turn, however often the address changes.
pub fn Job.due_at(self, wanted: Addr) -> MonotonicTime {
  visit = @last_visit else return MonotonicTime.distant_past()
  if visit.wanted == wanted { visit.next_at } else { visit.at }
}

pub fn Job.next_step(self, listing: Listing, wanted: PublicAddress, now: MonotonicTime) -> Step {
  claim if result is :send(change) {
    listing.allows(change, wanted) and listing.has_address_after([change], wanted)
  }

  claim if result is :current { listing.shows_only(wanted) }

  // It waits just while the listing lacks an earlier edit that has time left to show.
  claim (result is :keep_polling)
    == (@last_edit is some(sent)
      and now < sent.give_up_at
      and listing.has_yet_to_show(sent.change, sent.wanted))

  claim if result is :current | :blocked { listing.edits(wanted).is_empty() }
  claim if result is :blocked { not listing.shows_only(wanted) }

  // Acting on a listing that lacks the last edit could repeat that edit, or be undone by it.
  if @last_edit is some(sent)
      and now < sent.give_up_at
      and listing.lacks(sent.change, sent.wanted) {
    return :keep_polling
  }

  if listing.edits(wanted).first() is some(change) { return :send(change) }
  if listing.is_current(wanted) { :current } else { :blocked }
}

// The last visit no longer counts, so the job is due for every address until this one is noted.
pub fn Job.begin_visit(edit self) { @last_visit = none }

// Notes an edit that was carried out, or may have been.
pub fn Job.note_edit(edit self, change: PastEdit, wanted: Addr, give_up_at: MonotonicTime) {
  @last_edit = SentEdit { change, wanted, give_up_at }
}

pub fn Job.note_visit(edit self, wanted: Addr, now: MonotonicTime, again_in: Duration) {
  @failures = 0
  @last_visit = Visit { wanted, at: now, next_at: now + again_in }
}

pub fn Job.note_failure(edit self, wanted: Addr, now: MonotonicTime) {
  @failures += 1
  @last_visit = Visit { wanted, at: now, next_at: now + backoff.delay_after(@failures, 5s, 5m) }
}
