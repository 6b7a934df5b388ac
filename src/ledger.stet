// Carries a provider's count of calls from one run to the next, however a run ends. Calls are
// reserved on disk before they're made, many at a time so that few of them wait for the disk.
import io
import json { Json }
import rate_limit { WindowLimit }
import ./tally { Tally }

// `unsaved` has the calls that the file doesn't count, and its limit is what the file reserves.
pub type Ledger { path: Path, unsaved: Tally }

// Since this was saved, no period has held more than `reserved` further calls.
data Entry { calls: Size, last_call_at: Moment, reserved: Size }
Entry is Json { is_saved = true }

pub fn Ledger.new(folder: Path, provider: Str, limit: WindowLimit) -> Ledger {
  Ledger {
    path: "{folder}/calls-{provider.percent_encode()}.json",
    unsaved: Tally.new(WindowLimit { ..limit, n: 0 }),
  }
}

// Returns the calls of earlier runs that may still count toward the limit.
pub fn Ledger.earlier_calls(self, limit: WindowLimit) -> Tally {
  var calls = Tally.new(limit)
  saved = io.read(@path) catch io.Error { reason: :missing, .. } { return calls }
  entry = json.decode<Entry>(saved) catch e {
    Log.line("{@path} is damaged, so the whole limit is taken to be used: {e}")
    Entry { calls: limit.n, last_call_at: Clock.now(), reserved: 0 }
  }

  (count, age) = entry.still_counted(limit, Clock.now())
  calls.count(Clock.monotonic() - age, count)
  calls
}

// How many calls may be less than a period old, and the least age that any of them can have.
fn Entry.still_counted(self, limit: WindowLimit, date: Moment) -> (Size, Duration) {
  claim result.0 >= min(@reserved, limit.n)
  claim if date - @last_call_at < limit.per { result.0 >= min(@calls + @reserved, limit.n) }
  claim if @reserved > 0 { result.1 == 0s }

  // No call is counted for too short a time, or for over a period if the date has been set back.
  claim 0s <= result.1 <= max(date - @last_call_at, 0s) and result.0 <= limit.n

  age = max(date - @last_call_at, 0s)
  recent = if age < limit.per { @calls } else { 0 }
  (min(recent + @reserved, limit.n), if @reserved > 0 { 0s } else { age })
}

// Makes sure that the file covers this many more requests. If the disk is failing, the last
// reservation can still be used again in each period.
pub fn Ledger.reserve(edit self, requests: Int, calls: Tally) {
  needed = min(requests, calls.limit.n)
  if @unsaved.room(Clock.monotonic()) >= needed { return }

  // A run that's killed costs the next one its whole reservation, so that's only a small share.
  reserved = max(needed, calls.limit.n / 10)
  @save(calls, reserved)
  @unsaved = Tally.new(WindowLimit { ..calls.limit, n: reserved })
}

// Panics if the request wasn't reserved.
pub fn Ledger.count_request(edit self, now: MonotonicTime) { @unsaved.count(now) }

// Saves the count with nothing reserved.
pub fn Ledger.settle(edit self, calls: Tally) {
  @unsaved = Tally.new(WindowLimit { ..calls.limit, n: 0 })
  @save(calls, 0)
}

fn Ledger.save(self, calls: Tally, reserved: Size) {
  now = Clock.monotonic()
  entry = Entry {
    calls: calls.limit.n - calls.room(now),
    last_call_at: Clock.now() - min(now - calls.last_call_at, calls.limit.per),
    reserved,
  }

  io.save(@path, json.encode(entry))
}
