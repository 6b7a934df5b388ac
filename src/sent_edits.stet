// The last edit that each of a Cloudflare entry's targets was sent, and what that allows next.
import addr { Addr }
import ./address { PublicAddress }
import ./name { Target }
import ./plan { Edit, Listing, PastEdit }
import ./standing { Goal }

pub type SentEdits { latest: Map<Target, SentEdit> }

// An edit that was carried out, or may have been.
pub data SentEdit { change: PastEdit, wanted: Addr, give_up_at: MonotonicTime }

pub type EditStep =
  | send(Edit, agreed: PublicAddress)
  | await_majority  // An edit is owed, but there's a grace.
  | keep_polling
  | current
  | blocked

pub fn SentEdits.new() -> SentEdits { SentEdits { latest: Map() } }

pub fn SentEdits.note(edit self, target: Target, sent: SentEdit) { @latest[target] = sent }

pub fn SentEdits.next_step(self, listing: Listing, goal: Goal, now: MonotonicTime) -> EditStep {
  claim if result is :send(change, agreed) {
    goal == :agreed(agreed)
      and listing.allows(change, agreed)
      and listing.has_address_after([change], agreed)
  }

  claim if result is :await_majority { goal is :in_grace(_) }

  claim if result is :current { listing.shows_only(goal.shown()) }

  // It waits just while the listing lacks an earlier edit that has time left to show.
  claim (result is :keep_polling)
    == (@latest.get(listing.target) is some(sent)
      and now < sent.give_up_at
      and listing.has_yet_to_show(sent.change, sent.wanted))

  claim if result is :current | :blocked { listing.edits(goal.shown()).is_empty() }
  claim if result is :blocked { not listing.shows_only(goal.shown()) }

  // Acting on a listing that lacks the last edit could repeat that edit, or be undone by it.
  if @latest.get(listing.target) is some(sent)
      and now < sent.give_up_at
      and listing.lacks(sent.change, sent.wanted) {
    return :keep_polling
  }

  if listing.edits(goal.shown()).first() is some(change) {
    return if goal is :agreed(agreed) { :send(change, agreed) } else { :await_majority }
  }

  if listing.is_current(goal.shown()) { :current } else { :blocked }
}
