// Keeps one dyndns2 entry's names pointed at the agreed IPv4 address, in a task of its own.
import io
import tasks
import ./address { PublicAddress }
import ./agenda { Agenda, Turn, disk_retry_gap }
import ./board { Board, Progress }
import ./config { DyndnsEntry, Timing }
import ./dyndns { Service }
import ./history { History, UpdateStep }
import ./history_file { HistoryFile }
import ./ledger { Ledger }
import ./name { HostName }
import ./pacer { Pacer }
import ./quota { Quota }
import ./resolver { Resolver }
import ./status { Remembered }

pub type Updater {
  agenda: Agenda,
  service: Service,
  dns: Resolver,
  quota: Quota,
  timing: Timing,
  // The jobs whose updates wait only for the limit, a pause or a majority, in the order of their
  // turns.
  line: List<Int> = [],
  history: History = History {},
  file: HistoryFile,
  // Set while the file may differ from the history.
  save_due_at: MonotonicTime? = none,
}

pub fn Updater.new(entry: DyndnsEntry, timing: Timing, folder: Path) -> Updater {
  account = entry.account
  Updater {
    agenda: Agenda.new(account.name, entry.targets),
    service: Service.new(account.name, account.url, entry.username, account.token),
    dns: Resolver.new(entry.resolver),
    quota: Quota.new(folder, account),
    timing,
    file: HistoryFile.new(folder, account.name),
  }
}

// Takes up what earlier runs left. Saving the history at once mends any dates in the future, whose
// waits every later start would otherwise begin anew.
pub fn Updater.carry_on(edit self, earlier: Remembered) {
  @quota.carry_on_with_count()
  @history = @file.recall()
  @file.save(@history)

  // A pause is in both files, and either may have been damaged or not saved in time.
  in_history = @history.paused_until.map(until => until - Clock.monotonic()) else 0s
  @quota.carry_on_with_pause(max(earlier.pause_left(@agenda.provider), in_history))

  for index in 0..@agenda.jobs.size { @show_any_halt(index) }
  @agenda.log_news()
}

// Runs until it's canceled.
pub fn Updater.keep_updating(edit self) {
  while not tasks.is_canceled() {
    if @save_due_at is some(due_at) and due_at <= Clock.monotonic() { @try_save() }
    @agenda.log_news()

    now = Clock.monotonic()
    longest_wait = @save_due_at.map(due_at => max(due_at - now, 0s)) else forever
    match @earliest_turn(now) {
      some(turn) if turn.due_at <= now => @visit(turn.index)
      some(turn) => { _ = board.changed.wait(min(turn.due_at - now, longest_wait)) }
      none => { _ = board.changed.wait(longest_wait) }
    }
  }

  as_cleanup(() => @try_save())
  @quota.close()
  @agenda.log_news()
}

// Only the first job in line is due when there's room, so the others aren't looked up each time.
fn Updater.earliest_turn(self, now: MonotonicTime) -> Turn? {
  if Board.agreed_address(:ipv4) is none { return none }

  in_line =
    @line.first().map(index => Turn { index, due_at: now + (@quota.pacer.delay(1, now) else 0s) })
  if in_line?.due_at == now { return in_line }

  scheduled =
    @agenda.earliest_turn(target => @history.halt(target.host) is none) else return in_line
  if in_line is some(turn) and turn.due_at <= scheduled.due_at { in_line } else { scheduled }
}

// Looks one name up and sends at most one update, so each update rests on a fresh lookup.
fn Updater.visit(edit self, index: Int) {
  // No update is for a halted name, or repeats the last one too soon.
  claim before Service.update(_, host, to) {
    last History.next_step(now: now) returned :send
      and (old @history).allows(host, to, old @timing, now)
  }

  // DNS has just shown that the name is nobody else's.
  claim before Service.update(_, host, _) {
    last Resolver.sighting(_, target) returned sighting
      and target.host == host
      and sighting is not :foreign
  }

  // The next run would know of the update, even if this one were killed.
  claim before Service.update(_, host, to) {
    last HistoryFile.save(_, saved) returned _
      and saved.last_updates.get(host) is some(update)
      and update.address == to
      and update.doubt is not none
  }

  // The address is read after every wait, so it's the newest.
  claim before Service.update(_, _, to) {
    last Board.goal(family) returned some(:agreed(newest))
      and family == :ipv4
      and newest == to
      and (after Resolver.sighting returned _ { Board.goal called })
      and (after HistoryFile.save returned _ { Board.goal called })
  }

  // There's one update at most, within the limit and after any pause, and it's counted.
  claim before Service.update(_, _, _) {
    last Pacer.delay(_, requests, _) returned none
      and requests == 1
      and last Ledger.reserve(_, reserved, _) returned _
      and reserved == 1
  }

  claim Service.update.calls.size <= 1
  claim Pacer.count_request.calls.size == Service.update.calls.size
  claim Ledger.count_request.calls.size == Service.update.calls.size

  // Every pause that a reply asks for is taken, even as the worker stops.
  claim after Service.update returned reply {
    reply.pause is none or Pacer.note_throttle(_, reply.pause) called
  }

  // Every reply is kept in the history that later visits go by, and no halt is ever lifted.
  claim every Service.update(_, host, to) returned reply {
    match reply.outcome {
      :accepted | :unknown(_) => @history.last_updates.get(host) is some(update)
        and update.address == to
        and (update.doubt is none) == (reply.outcome is :accepted)
      :turned_down => @history.last_updates.get(host) == (old @history).last_updates.get(host)
      :halts_name(_) => @history.name_halts.has(host)
      :halts_entry(_) => @history.entry_halt is not none
    }
  }

  claim every host: HostName {
    if (old @history).halt(host) is not none { @history.halt(host) is not none }
  }

  // A name is current only if DNS has just shown this address, and no update puts that in doubt.
  claim before Board.report_visit(slot, finding) {
    if finding.progress is :current {
      resolver.dns_gave_only(slot.target, finding.address) and Service.update never called
    }
  }

  // It's polled, and so can become current, only if its last update was accepted with this address.
  claim before Board.report_visit(slot, finding) {
    if finding.progress is :current | :propagating(_) {
      (last Service.update(_, host, to) returned reply
          and host == slot.target.host
          and to == finding.address
          and reply.outcome is :accepted)
        or ((old @history).has_no_other_update(slot.target.host, finding.address)
          and every Service.update returned other { other.outcome is not :unknown(_) })
    }
  }

  @agenda.jobs[index].begin_visit()
  target = @agenda.jobs[index].target
  sighting = @dns.sighting(target) catch e {
    return @retry_later(index, "its lookup failed: {e.operator_message()}")
  }

  goal = Board.goal(:ipv4) else return
  shown = goal.shown()
  var step = @history.next_step(target.host, sighting, shown, @timing, Clock.monotonic())
  if step is :send and goal is :agreed(_) and @has_turn(index) {
    @save_ahead(target.host, shown) catch e {
      return @retry_later(index, "its update can't be saved, so it isn't sent: {e}")
    }

    // The disk may have been slow. The job is still due, so it'll start again.
    newest = Board.goal(:ipv4) else return
    if tasks.is_canceled() or newest.shown() != shown { return }

    if newest is :agreed(agreed) {
      @send(index, target.host, agreed)

      // What DNS showed dates from before the update.
      step = @history.next_step(target.host, :nothing, agreed, @timing, Clock.monotonic())
    }
  }

  @note_step(index, shown, step)
}

fn Updater.has_turn(self, index: Int) -> Bool {
  (@line.first() else index) == index and @quota.pacer.delay(1, Clock.monotonic()) is none
}

// Saves what the next run has to know if this one ends before the update's reply is saved.
fn Updater.save_ahead(edit self, host: HostName, agreed: PublicAddress) fails io.Error {
  @quota.reserve(1)

  var at_worst = copy @history
  ends_by = Clock.monotonic() + dyndns.call_timeout
  at_worst.note(host, agreed, :unknown("the run ended before the reply was saved"), ends_by)
  @save_due_at = Clock.monotonic()
  @file.save(at_worst)
}

fn Updater.send(edit self, index: Int, host: HostName, agreed: PublicAddress) {
  // From here on, the name isn't known to have its old address, should that one come back.
  @agenda.report(index, agreed, :unconfirmed)
  @leave_line(index)
  reply = @service.update(host, agreed)

  now = Clock.monotonic()
  @quota.count_request(now)
  @history.note(host, agreed, reply.outcome, now)
  if reply.pause is some(asked) {
    @quota.pause(asked)
    @history.paused_until = @quota.pacer.paused_until
  } else {
    @quota.pacer.note_unthrottled_visit()
  }

  // The reply is saved before the status can show it.
  @try_save()
  if reply.outcome is :halts_entry(_) {
    @line.clear()
    for other in 0..@agenda.jobs.size { @show_any_halt(other) }
  } else {
    @show_any_halt(index)
  }
}

// Reports where a name stands, and sets the time of its next visit. An update that's still to be
// sent waits in line.
fn Updater.note_step(edit self, index: Int, shown: PublicAddress, step: UpdateStep) {
  latest = @history.last_updates.get(@agenda.jobs[index].target.host)
  progress: Progress = match step {
    :halted => return
    :blocked => :blocked
    :current => :current
    _ if latest is some(update) and update.is_accepted(shown) => :propagating(none)
    :wait(_) if latest?.doubt is some(doubt) =>
      :failed("the outcome of its last update is unknown: {doubt.reason}")
    :wait(_) | :send => :queued
  }

  now = Clock.monotonic()
  var again_in: Duration = @timing.recheck_every
  if step is :wait(until) { again_in = min(again_in, until - now) }
  if step is :send { _ = @line.push_unique(index) } else { @leave_line(index) }
  @agenda.jobs[index].note_visit(shown, now, again_in)
  @agenda.report(index, shown, progress)
}

fn Updater.retry_later(edit self, index: Int, reason: Str) {
  @leave_line(index)
  @agenda.note_failure(index, reason)
}

fn Updater.leave_line(edit self, index: Int) { @line.retain(each => each != index) }

fn Updater.try_save(edit self) {
  @file.save(@history) catch e {
    if not tasks.is_canceled() {
      @agenda.add_news("can't save the updates of {@agenda.provider}: {e}")
    }

    @save_due_at = Clock.monotonic() + disk_retry_gap
    return
  }

  @save_due_at = none
}

fn Updater.show_any_halt(edit self, index: Int) {
  slot = @agenda.slot(index)
  cause = @history.halt(slot.target.host) else return
  problem =
    "{cause}. To lift the halt, stop the worker and run it once with --resume {@agenda.provider}"
  Board.note_halt(slot, problem)
  @agenda.add_news("name {slot.target.host} at {@agenda.provider}: halted: {problem}")
}
