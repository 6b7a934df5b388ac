// Decides when one provider may next be called.
import backoff
import rate_limit { WindowLimit }
import ./tally { Tally }

pub type Pacer {
  pub readonly calls: Tally,
  pub readonly paused_until: MonotonicTime,
  throttles: Int = 0,  // in a row
  pub readonly gap_before_edit: Duration = 0s,
}

pub fn Pacer.new(limit: WindowLimit) -> Pacer {
  Pacer { calls: Tally.new(limit), paused_until: MonotonicTime.distant_past() }
}

// Starts from the calls of earlier runs.
pub fn Pacer.carry_on(edit self, take earlier: Tally) { @calls = earlier }

// Returns none if this many requests may go now, or as many as the limit ever allows. Otherwise it
// returns how long to wait before asking again.
pub fn Pacer.delay(self, requests: Int, now: MonotonicTime) -> Duration? {
  claim if result is none { now >= @paused_until }
  claim if result is none and now >= @calls.last_call_at {
    @calls.recent_calls(now) + min(requests, @calls.limit.n) <= @calls.limit.n
  }

  if now < @paused_until { return @paused_until - now }
  if @calls.room(now) >= min(requests, @calls.limit.n) { return none }
  @calls.time_until_more_room(now)
}

// A request is counted when it has ended, which is after the provider counted it. So delays on the
// way can't bring requests closer together than the limit allows.
pub fn Pacer.count_request(edit self, now: MonotonicTime) {
  claim @calls.ends == old @calls.ends + [now] and @paused_until == old @paused_until

  @calls.count(now)
}

// Stops all calls for as long as the provider asked, or longer if it keeps throttling, and returns
// how long that is.
pub fn Pacer.note_throttle(edit self, asked: Duration?, now: MonotonicTime) -> Duration {
  claim if asked is some(length) { @paused_until >= now + length }
  claim @paused_until == now + result and @calls.ends == old @calls.ends

  @throttles += 1
  pause = max(asked else 0s, backoff.delay_after(@throttles, 5s, 5m))
  @paused_until = now + pause
  pause
}

pub fn Pacer.note_unthrottled_visit(edit self) {
  claim @paused_until == old @paused_until and @calls.ends == old @calls.ends

  @throttles = 0
}

// A provider that's stricter than its configured limit may allow each listing, and always throttle
// the edit that follows it. Only a gap between the two gets the edit through. The gap is kept
// short, since the listing goes stale meanwhile, and shrinks again as edits get through.
pub fn Pacer.note_edit(edit self, was_throttled: Bool) {
  claim @paused_until == old @paused_until and @calls.ends == old @calls.ends

  @gap_before_edit = if was_throttled {
    min(max(@gap_before_edit * 2, 5s), 1m)
  } else {
    @gap_before_edit / 2
  }
}
