import system { FakeDisk }
import tasks

with Fs, Disk, FileInfo, FileControl = FakeDisk.new()

type Gap = Int where 1 <= it <= 1500
type Gaps = List<Gap> where 1 <= it.size <= 5

test "after any restarts, a call counts for its period and hardly longer" (gaps: Gaps) {
  set_time_limit(120s)
  limit = WindowLimit { n: each(5, 100), per: 1h }
  unit = each(50ms, 1s)
  turns_per_run = each(1, 7)
  io.make_folders("state")
  var made = List<MonotonicTime>()
  var ledger = Ledger.new("state", "acme", limit), calls = Tally.new(limit)
  for turn in 0..150 {
    if turn % turns_per_run == 0 {
      ledger = Ledger.new("state", "acme", limit)
      calls = ledger.earlier_calls(limit)
    }

    now = Clock.monotonic()
    counted = limit.n - calls.room(now)
    expect counted >= made.count(at => now - at < 1h)

    // Under a large limit, calls that are close together are counted as of the last of them.
    expect counted <= made.count(at => now - at < 1h + 2m)

    if counted < limit.n {
      ledger.reserve(1, calls)
      ended = Clock.monotonic()
      calls.count(ended)
      ledger.count_request(ended)
      made.push(ended)
    }

    ledger.settle(calls)
    _ = tasks.sleep(unit * gaps[turn % gaps.size])
  }
}

test "a file with no batches counts all its calls as of the last" {
  io.make_folders("state")
  saved = `{"calls":3,"last_call_at":"?","reserved":1}`.replace("?", "{Clock.now() - 40m}")
  io.save("state/calls-acme.json", saved)
  limit = WindowLimit { n: 5, per: 1h }
  var ledger = Ledger.new("state", "acme", limit)
  calls = ledger.earlier_calls(limit)
  expect [19m, 21m, 59m, 61m].map(later => calls.room(Clock.monotonic() + later)) == [1, 4, 4, 5]
}
