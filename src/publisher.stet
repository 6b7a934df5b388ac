// Keeps one Cloudflare entry's names pointed at the agreed addresses. Each entry has a task of its
// own, so a slow one holds up no other.
import addr { Addr }
import tasks
import web
import ./address { PublicAddress }
import ./agenda { Agenda, disk_retry_gap }
import ./board { Board, RecentEdit, Slot, ZonedSlot }
import ./cloudflare { Cloudflare, Setback }
import ./config { CloudflareEntry, Timing }
import ./ledger { Ledger }
import ./name { Target, ZonedTarget }
import ./pacer { Pacer }
import ./plan { Edit, Listing }
import ./quota { Quota }
import ./sent_edits { EditStep, SentEdit, SentEdits }
import ./status { Remembered }

pub type Publisher {
  agenda: Agenda,
  zones: List<Text>,  // one for each of the agenda's jobs
  api: Cloudflare,
  quota: Quota,
  timing: Timing,
  needs_lookup: Set<Target>,
  edits_may_wait: Bool,
  sent_edits: SentEdits,
}

pub fn Publisher.new(entry: CloudflareEntry, mark: Str, timing: Timing, folder: Path) -> Publisher {
  Publisher {
    agenda: Agenda.new(entry.account.name, entry.targets.map(zoned => zoned.target())),
    zones: entry.targets.map(zoned => zoned.zone),
    api: Cloudflare.new(entry.account, mark),
    quota: Quota.new(folder, entry.account),
    timing,
    needs_lookup: entry.needs_lookup,
    edits_may_wait: entry.edits_may_wait,
    sent_edits: SentEdits.new(),
  }
}

// Takes up the count, the pause and the edits that earlier runs left.
pub fn Publisher.carry_on(edit self, earlier: Remembered) {
  @quota.carry_on_with_count()
  @quota.carry_on_with_pause(earlier.pause_left(@agenda.provider))
  @carry_on_with_edits(earlier.recent_edits)
}

// Goes on waiting for these edits to show, though never for longer than a new one.
fn Publisher.carry_on_with_edits(edit self, edits: [RecentEdit]) {
  for recent in edits {
    if recent.slot.provider != @agenda.provider { continue }
    target = recent.slot.target.target()
    index = @agenda.jobs.find_where(job => job.target == target) else continue
    if @zones[index] != recent.slot.target.zone { continue }

    left = min(recent.give_up_at - Clock.now(), @timing.resend_after)
    give_up_at = Clock.monotonic() + left
    @sent_edits.note(target, SentEdit { change: recent.change, wanted: recent.wanted, give_up_at })
    Board.note_edit(RecentEdit { ..recent, give_up_at: Clock.now() + left })
  }
}

// Runs until it's canceled.
pub fn Publisher.keep_publishing(edit self) {
  // Each visit has a turn of its own, with room for a listing and an edit.
  claim before Publisher.reconcile(_, _) {
    last Pacer.delay(_, requests, _) returned none
      and requests == 2
      and (after Publisher.reconcile returned _ { Pacer.delay called })
      and (after Publisher.reconcile failed _ { Pacer.delay called })
  }

  // And the next run would know of those calls, even if this one were killed.
  claim before Publisher.reconcile(_, _) {
    last Ledger.reserve(_, requests, _) returned _
      and requests == 2
      and (after Publisher.reconcile returned _ { Ledger.reserve called })
      and (after Publisher.reconcile failed _ { Ledger.reserve called })
  }

  while @wait_for_room(2) {
    now = Clock.monotonic()
    match @agenda.earliest_turn(_ => true) {
      some(turn) if turn.due_at <= now => @visit(turn.index)
      some(turn) => { _ = board.changed.wait(turn.due_at - now) }
      none => { _ = board.changed.wait() }
    }
  }

  @quota.close()
}

// Returns false if it was canceled.
fn Publisher.wait_for_room(self, requests: Int) -> Bool {
  while @quota.pacer.delay(requests, Clock.monotonic()) is some(delay) {
    if tasks.sleep(delay) is not :woke { return false }
  }

  not tasks.is_canceled()
}

fn Publisher.visit(edit self, index: Int) {
  // Good news about a name rests on its latest listing. If it uses a resolver, DNS decides.
  claim before Board.report_visit(slot, finding) {
    finding.progress is not :propagating(_)
      and (if finding.progress is :current {
        was_listed_with_only(slot, finding.address)
          and slot.provider == old @agenda.provider
          and not (old @needs_lookup).has(slot.target)
      })
  }

  claim before Board.start_polling(slot, address) {
    was_listed_with_only(slot, address)
      and slot.provider == old @agenda.provider
      and (old @needs_lookup).has(slot.target)
  }

  // An edit that the provider turned away isn't left showing as sent.
  claim after Cloudflare.apply(_, edited, _) failed :throttled(_) | :refused(_) {
    last Board.report_visit(slot, finding) returned _
      and slot.target == edited.target()
      and finding.progress is :queued | :failed(_)
      and Board.start_polling never called
  }

  // Every pause that the provider asks for is taken, even as the worker stops.
  claim after Publisher.reconcile failed :throttled(asked) { Pacer.note_throttle(_, asked) called }
  claim after Publisher.reconcile failed :overloaded(asked) {
    Pacer.note_throttle(_, some(asked)) called
  }

  @quota.reserve(2) catch e {
    if not tasks.is_canceled() {
      Log.line("can't reserve calls to {@agenda.provider}, so they wait: {e}")
    }

    _ = tasks.sleep(disk_retry_gap)
    return
  }

  var setback: Setback? = none
  @reconcile(index) catch e { setback = e }
  match setback {
    none => @quota.pacer.note_unthrottled_visit()
    some(:throttled(asked)) => @retry_after_pause(index, asked)
    some(:overloaded(asked)) => @retry_after_pause(index, asked)
    some(:refused(reason) | :in_doubt(reason)) => @agenda.note_failure(index, reason)
  }

  @agenda.log_news()
}

// Pauses the whole entry, and sends this job to the back of the line.
fn Publisher.retry_after_pause(edit self, index: Int, asked: Duration?) {
  now = Clock.monotonic()
  @quota.pause(asked)
  if tasks.is_canceled() { return }

  goal = Board.goal(@agenda.jobs[index].target.family) else return
  @agenda.jobs[index].note_visit(goal.shown(), now, 0s)
}

// Lists one target's records and sends at most one edit, so each edit rests on a fresh listing.
fn Publisher.reconcile(edit self, index: Int) fails Setback {
  claim before Cloudflare.apply(_, edited, change) {
    last Cloudflare.list(_, listed) returned held
      and listed == edited
      and last Board.goal(family) returned some(:agreed(newest))
      and family == edited.family
      and held.allows(change, newest)
      and held.has_address_after([change], newest)
  }

  // The listing, and so the edit, goes to the job's own zone.
  claim before Cloudflare.list(_, listed) { (old @zones).get(index) == listed.zone }

  // The address is read after every wait, so nothing can hold up the edit that carries it.
  claim before Cloudflare.apply(_, _, _) {
    (after Cloudflare.list returned _ { Board.goal called })
      and (after Publisher.wait_before_edit returned _ { Board.goal called })
  }

  // Where edits may wait, each one goes only once there's room for it.
  claim before Cloudflare.apply(_, _, _) {
    Publisher.wait_before_edit never returned false
      and (if old @edits_may_wait { last Publisher.wait_before_edit returned true })
  }

  // A name whose listing calls for an edit lags before any more time is spent on it.
  claim before Publisher.wait_before_edit(_) { listed_name_lags() }
  claim before Cloudflare.apply(_, _, _) { listed_name_lags() }

  // Nothing comes between a listing and its edit, unless the operator has allowed that.
  claim if not old @edits_may_wait { Publisher.wait_before_edit never called }

  // It makes two calls at most, and counts each one, however it ends.
  claim Cloudflare.list.calls.size <= 1 and Cloudflare.apply.calls.size <= 1
  claim Pacer.count_request.calls.size == Cloudflare.list.calls.size + Cloudflare.apply.calls.size
  claim Ledger.count_request.calls.size == Cloudflare.list.calls.size + Cloudflare.apply.calls.size

  // It has no other way to wait. The board's methods can wake tasks, but can't wait.
  claim never uses tasks except [
    web.Client.send,
    Publisher.wait_before_edit,
    Board.report_visit,
    Board.start_polling,
    Board.note_edit,
    Board.forget_edit,
  ]
  claim never uses Timer
  claim never uses files
  claim never uses Log except [web.Client.send]
  claim never uses Stdout

  @agenda.jobs[index].begin_visit()
  listing = @list(index)
  listed_at = Clock.monotonic()
  var goal = Board.goal(listing.target.family) else return
  var step = @sent_edits.next_step(listing, goal, listed_at)
  if @edits_may_wait and step is :send(_, _) | :await_majority {
    @agenda.report(index, goal.shown(), :queued)
    if not @wait_before_edit() { return }
    goal = Board.goal(listing.target.family) else return
    step = @sent_edits.next_step(listing, goal, listed_at)
  }

  if step is :send(change, agreed) { @send(index, change, agreed) }
  @note_step(index, goal.shown(), step)
}

// Reports where a name stands, and sets the time of its next visit.
fn Publisher.note_step(edit self, index: Int, shown: PublicAddress, step: EditStep) {
  match step {
    :send(_, _) | :keep_polling => @agenda.report(index, shown, :unconfirmed)
    :current if @needs_lookup.has(@agenda.jobs[index].target) => @agenda.start_polling(index, shown)
    :current => @agenda.report(index, shown, :current)
    :blocked => @agenda.report(index, shown, :blocked)
    // The job stays due, so it'll start again once a round agrees.
    :await_majority => return @agenda.report(index, shown, :queued)
  }

  again_in = if step is :current | :blocked { @timing.recheck_every } else { @timing.poll_every }
  @agenda.jobs[index].note_visit(shown, Clock.monotonic(), again_in)
}

spec fn listed_name_lags() -> Bool {
  last Cloudflare.list(_, listed) returned _
    and last Board.report_visit(slot, finding) returned _
    and slot.target == listed.target()
    and finding.progress is not :current | :propagating(_)
    and Board.start_polling never called
}

spec fn was_listed_with_only(slot: Slot, address: Addr) -> Bool {
  last Cloudflare.list(_, listed) returned held
    and listed.target() == slot.target
    and held.shows_only(address)
}

// The listing goes stale meanwhile, so this is only for a provider that can't take two calls
// together. Returns false if it was canceled.
fn Publisher.wait_before_edit(self) -> Bool {
  claim if result {
    last Pacer.delay(_, requests, _) returned none and requests == 1
  }

  tasks.sleep(@quota.pacer.gap_before_edit) is :woke and @wait_for_room(1)
}

fn Publisher.list(edit self, index: Int) -> Listing fails Setback {
  listing = @api.list(@zoned_target(index)) catch setback {
    @quota.count_request(Clock.monotonic())
    fail setback
  }

  @quota.count_request(Clock.monotonic())
  listing
}

fn Publisher.send(edit self, index: Int, change: Edit, agreed: PublicAddress) fails Setback {
  // From here on, the name isn't known to have its old address, should that one come back.
  @agenda.report(index, agreed, :unconfirmed)

  // The run may end before the provider answers.
  slot = ZonedSlot { provider: @agenda.provider, target: @zoned_target(index) }
  Board.note_edit(RecentEdit {
    slot,
    change: change.past(),
    wanted: agreed,
    give_up_at: Clock.now() + @timing.resend_after,
  })

  var setback: Setback? = none
  @api.apply(slot.target, change) catch e { setback = e }

  now = Clock.monotonic()
  @quota.count_request(now)
  @quota.pacer.note_edit(was_throttled: setback is some(:throttled(_)))
  if setback is none | some(:overloaded(_) | :in_doubt(_)) {
    give_up_at = now + @timing.resend_after
    @sent_edits.note(slot.target.target(), SentEdit {
      change: change.past(),
      wanted: agreed,
      give_up_at,
    })
  } else {
    // It was turned away, so it's still owed.
    Board.forget_edit(slot)
    @agenda.report(
      index,
      agreed,
      if setback is some(:refused(reason)) { :failed(reason) } else { :queued },
    )
  }

  if setback is some(e) { fail e }
}

fn Publisher.zoned_target(self, index: Int) -> ZonedTarget {
  target = @agenda.jobs[index].target
  ZonedTarget { zone: @zones[index], host: target.host, family: target.family }
}
