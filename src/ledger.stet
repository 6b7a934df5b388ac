// Carries a provider's count of calls from one run to the next, however a run ends. Calls are
// reserved on disk before they're made, many at a time so that few of them wait for the disk.
import io
import json { Json }
import rate_limit { WindowLimit }
import ./tally { Tally }

// This keeps the file small, and a call is counted for at most this share of a period too long.
const batches_per_period = 64

pub type Ledger {
  path: Path,
  // The calls that the file doesn't count. Its limit is what the file reserves.
  unsaved: Tally,
  // Recent calls, oldest first, as a count and the time of the last. Only a batch that this run
  // began is added to, or restarts could keep a call from ever expiring.
  batches: List<(Size, MonotonicTime)> = [],
  batch_closes_at: MonotonicTime = MonotonicTime.distant_past(),
}

// Since this was saved, no period has held more than `reserved` further calls. `batches` dates the
// `calls` more closely, so that each expires in its own time.
data Entry { calls: Size, last_call_at: Moment, reserved: Size, batches: List<Batch>? = none }
Entry is Json { is_saved = true }

data Batch { calls: Size, last_call_at: Moment }

pub fn Ledger.new(folder: Path, provider: Str, limit: WindowLimit) -> Ledger {
  Ledger {
    path: "{folder}/calls-{provider.percent_encode()}.json",
    unsaved: Tally.new(WindowLimit { ..limit, n: 0 }),
  }
}

// Takes up the calls of earlier runs that may still count toward the limit, and returns them.
pub fn Ledger.earlier_calls(edit self, limit: WindowLimit) -> Tally {
  var calls = Tally.new(limit)
  saved = io.read(@path) catch io.Error { reason: :missing, .. } { return calls }
  entry = json.decode<Entry>(saved) catch e {
    Log.line("{@path} is damaged, so the whole limit is taken to be used: {e}")
    Entry { calls: limit.n, last_call_at: Clock.now(), reserved: 0 }
  }

  date = Clock.now()
  now = Clock.monotonic()
  for (count, age) in reverse still_counted(entry.newest_first(date), limit, date) {
    if count == 0 { continue }
    calls.count(now - age, count)
    @batches.push((count, now - age))
  }

  calls
}

// The reserved calls may have been made at any time until now.
fn Entry.newest_first(self, date: Moment) -> List<Batch> {
  claim result.has(Batch { calls: @reserved, last_call_at: date })
  claim match @batches {
    some(saved) => every batch in saved { result.has(batch) }
    none => result.has(Batch { calls: @calls, last_call_at: @last_call_at })
  }

  var batches: List<Batch> = @batches else [Batch { calls: @calls, last_call_at: @last_call_at }]
  batches.push(Batch { calls: @reserved, last_call_at: date })
  batches.reversed()
}

// For each batch, how many of its calls count, and the least age that they can have. If there are
// more than the limit, those that come last are left out.
fn still_counted(batches: [Batch], limit: WindowLimit, date: Moment) -> List<(Size, Duration)> {
  claim result.sum(each => each.0) == min(
    batches.sum(batch => if date - batch.last_call_at < limit.per { batch.calls } else { 0 }),
    limit.n,
  )

  // A call keeps its age, and isn't counted for over a period if the date has been set back.
  claim result.size == batches.size
  claim every at, batch in batches { result[at].1 == max(date - batch.last_call_at, 0s) }

  var counted = List<(Size, Duration)>(), left: Size = limit.n
  for batch in batches {
    age = max(date - batch.last_call_at, 0s)
    count = if age < limit.per { min(batch.calls, left) } else { 0 }
    counted.push((count, age))
    left -= count
  }

  counted
}

// Makes sure that the file covers this many more requests. If the disk is failing, the last
// reservation can still be used again in each period.
pub fn Ledger.reserve(edit self, requests: Int, calls: Tally) {
  needed = min(requests, calls.limit.n)
  if @unsaved.room(Clock.monotonic()) >= needed { return }

  // A run that's killed costs the next one its whole reservation, so that's only a small share.
  reserved = max(needed, calls.limit.n / 10)
  @save(calls, reserved)
  @unsaved = Tally.new(WindowLimit { ..calls.limit, n: reserved })
}

// Panics if the request wasn't reserved.
pub fn Ledger.count_request(edit self, now: MonotonicTime) {
  @unsaved.count(now)
  if now < @batch_closes_at {
    (count, _) = @batches.pop() else panic("a batch is open")
    @batches.push((count + 1, now))
  } else {
    period = @unsaved.limit.per
    @batches.retain(((_, at)) => now - at < period)
    @batches.push((1, now))
    @batch_closes_at = now + period / batches_per_period
  }
}

// Saves the count with nothing reserved.
pub fn Ledger.settle(edit self, calls: Tally) {
  @unsaved = Tally.new(WindowLimit { ..calls.limit, n: 0 })
  @save(calls, 0)
}

fn Ledger.save(self, calls: Tally, reserved: Size) {
  now = Clock.monotonic()
  date = Clock.now()
  entry = Entry {
    calls: calls.limit.n - calls.room(now),
    last_call_at: date - min(now - calls.last_call_at, calls.limit.per),
    reserved,
    batches: @batches.map(((count, at)) => Batch { calls: count, last_call_at: date - (now - at) }),
  }

  io.save(@path, json.encode(entry))
}
