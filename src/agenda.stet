// One provider entry's names: which is visited next, and how what's found is reported. Publishers
// and updaters both work through one.
import addr { Addr }
import tasks
import ./address { Family }
import ./board { Board, Finding, Progress, Slot }
import ./job { Job }
import ./name { Target }

// How long an entry waits before it tries a failing disk again.
pub const disk_retry_gap = 10s

pub type Agenda {
  pub readonly provider: Text,
  pub jobs: List<Job>,
  // Lines for the log. Writing one can block, so they're held until the visit is over.
  news: List<LogLine> = [],
}

// When the job with this index is due.
pub data Turn { index: Int, due_at: MonotonicTime }

pub fn Agenda.new(provider: Str, targets: [Target]) -> Agenda {
  Agenda { provider, jobs: targets.map(target => Job.new(target)) }
}

pub fn Agenda.slot(self, index: Int) -> Slot {
  Slot { provider: @provider, target: @jobs[index].target }
}

// A job whose family has no agreed address isn't due at all, even in a grace.
pub fn Agenda.earliest_turn(self, may_visit: fn(Target) -> Bool) -> Turn? {
  agreed = Family.all.map(family => Board.agreed_address(family))
  var earliest: Turn? = none
  for index, job in @jobs {
    due_at = job.due_at(agreed[Int(job.target.family)] else continue)
    if earliest is some(best) and best.due_at <= due_at { continue }
    if may_visit(job.target) { earliest = Turn { index, due_at } }
  }

  earliest
}

pub fn Agenda.report(edit self, index: Int, shown: Addr, progress: Progress) {
  finding = Finding { address: shown, progress }
  if Board.report_visit(@slot(index), finding) is some(line) { @add_news(line) }
}

pub fn Agenda.start_polling(edit self, index: Int, shown: Addr) {
  if Board.start_polling(@slot(index), shown) is some(line) { @add_news(line) }
}

// Shows the name as failed, and puts its next visit off.
pub fn Agenda.note_failure(edit self, index: Int, reason: Str) {
  if tasks.is_canceled() { return }

  shown = Board.goal(@jobs[index].target.family)?.shown() else return
  @jobs[index].note_failure(shown, Clock.monotonic())
  @report(index, shown, :failed(reason))
}

pub fn Agenda.add_news(edit self, take line: LogLine) { @news.push(line) }

pub fn Agenda.log_news(edit self) {
  for line in replace(edit @news, []) { Log.line(line) }
}
