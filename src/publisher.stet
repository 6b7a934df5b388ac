// Keeps one provider's names pointed at the agreed addresses. Each provider has a task of its own,
// so a slow one holds up no other.
import tasks
import ./address { Family, PublicAddress }
import ./board { Board, Finding, Progress, Slot }
import ./config { Timing }
import ./job { Job }
import ./plan { Edit }
import ./provider { Provider, Setback }

pub type Publisher { name: Text, api: Provider, timing: Timing, jobs: List<Job> }

pub fn Publisher.new(entry: config.Provider, mark: Str, timing: Timing) -> Publisher {
  jobs = entry.targets.map(target => Job.new(target))
  Publisher { name: entry.name, api: Provider.new(entry, mark), timing, jobs }
}

// Runs until it's canceled.
pub fn Publisher.keep_publishing(edit self) {
  while not tasks.is_canceled() {
    now = Clock.monotonic()
    match @earliest_job() {
      some((index, due_at)) if due_at <= now => @visit(index)
      some((_, due_at)) => { _ = board.changed.wait(due_at - now) }
      none => { _ = board.changed.wait() }
    }
  }
}

// A job whose family has no agreed address isn't due at all.
fn Publisher.earliest_job(self) -> (Int, MonotonicTime)? {
  addresses = Family.all.map(family => Board.agreed_address(family))
  var earliest: (Int, MonotonicTime)? = none
  for index, each in @jobs {
    due_at = each.due_at(addresses[Int(each.target.family)] else continue)
    if earliest is some((_, best)) and best <= due_at { continue }
    earliest = (index, due_at)
  }

  earliest
}

fn Publisher.visit(edit self, index: Int) {
  @reconcile(index) catch setback {
    if tasks.is_canceled() { return }

    wanted = Board.agreed_address(@jobs[index].target.family) else return
    @jobs[index].note_failure(wanted, Clock.monotonic())
    @report(index, wanted, match setback {
      :throttled(_) => :throttled
      :refused(reason) | :in_doubt(reason) => :failed(reason)
    })
  }
}

// Lists one target's records and sends at most one edit, so each edit rests on a fresh listing.
fn Publisher.reconcile(edit self, index: Int) fails Setback {
  listing = @api.list(@jobs[index].target)

  // The address is read after the last wait, so that an edit has the newest one.
  wanted = Board.agreed_address(listing.target.family) else return
  (progress, again_in) = match @jobs[index].next_step(listing, wanted, Clock.monotonic()) {
    :send(change) => {
      @send(index, change, wanted)
      (Progress.unconfirmed, @timing.poll_every)
    }
    :keep_polling => (Progress.unconfirmed, @timing.poll_every)
    :current => (Progress.current, @timing.recheck_every)
    :blocked => (Progress.blocked, @timing.recheck_every)
  }

  @jobs[index].note_visit(wanted, Clock.monotonic(), again_in)
  @report(index, wanted, progress)
}

fn Publisher.send(edit self, index: Int, change: Edit, wanted: PublicAddress) fails Setback {
  // From here on, the name isn't known to have its old address, should that one come back.
  @report(index, wanted, :unconfirmed)

  var doubt: Setback? = none
  @api.apply(@jobs[index].target, change) catch :in_doubt(reason) { doubt = :in_doubt(reason) }
  @jobs[index].note_edit(change, wanted, Clock.monotonic() + @timing.resend_after)
  if doubt is some(setback) { fail setback }
}

fn Publisher.report(self, index: Int, wanted: PublicAddress, progress: Progress) {
  slot = Slot { provider: @name, target: @jobs[index].target }
  if Board.report(slot, Finding { wanted, progress }) is some(news) { Log.line(news) }
}
