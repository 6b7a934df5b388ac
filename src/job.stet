// One target at one provider: when to look at it next.
import addr { Addr }
import backoff
import ./name { Target }

pub type Job { pub readonly target: Target, last_visit: Visit? = none, failures: Int = 0 }

data Visit { address: Addr, at: MonotonicTime, next_at: MonotonicTime }

pub fn Job.new(target: Target) -> Job { Job { target } }

// A new address makes a job due as of its last visit. So serving the earliest job first gives each
// its turn, however often the address changes.
pub fn Job.due_at(self, address: Addr) -> MonotonicTime {
  visit = @last_visit else return MonotonicTime.distant_past()
  if visit.address == address { visit.next_at } else { visit.at }
}

// The last visit no longer counts, so the job is due for every address until this one is noted.
pub fn Job.begin_visit(edit self) { @last_visit = none }

pub fn Job.note_visit(edit self, address: Addr, now: MonotonicTime, again_in: Duration) {
  @failures = 0
  @last_visit = Visit { address, at: now, next_at: now + again_in }
}

pub fn Job.note_failure(edit self, address: Addr, now: MonotonicTime) {
  @failures += 1
  @last_visit = Visit { address, at: now, next_at: now + backoff.delay_after(@failures, 5s, 5m) }
}
