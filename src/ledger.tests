import system { FakeDisk }
import tasks

with Fs, Disk, FileInfo, FileControl = FakeDisk.new()

type Gap = Int where 1 <= it <= 1500
type Gaps = List<Gap> where 1 <= it.size <= 5

test "after any restarts, a call counts for its period and hardly longer" (gaps: Gaps) {
  limit = WindowLimit { n: each(5, 100), per: 1h }
  unit = each(50ms, 1s)
  io.make_folders("state")
  var made = List<MonotonicTime>()
  for run in 0..150 {
    var ledger = Ledger.new("state", "acme", limit)
    var calls = ledger.earlier_calls(limit)
    now = Clock.monotonic()
    counted = limit.n - calls.room(now)
    expect counted >= made.count(at => now - at < 1h)

    // Under a large limit, calls that are close together are counted as of the last of them.
    expect counted <= made.count(at => now - at < 1h + 2m)

    if counted < limit.n {
      calls.count(now)
      made.push(now)
    }

    ledger.settle(calls)
    _ = tasks.sleep(unit * gaps[run % gaps.size])
  }
}
