// Counts calls against a limit of so many in any period.
import rate_limit { Window, WindowLimit, micros_of }

pub type Tally {
  pub readonly limit: WindowLimit,
  pub readonly last_call_at: MonotonicTime,
  window: Window,
  // When each call ended. The window keeps only a summary of this.
  pub readonly ends: ProofOnly<List<MonotonicTime>> = proof_only([]),
}
  claim @window.is_well_formed(@limit)
  claim every time: MonotonicTime {
    if time >= @last_call_at {
      @recent_calls(time) <= @window.used_at(@limit, micros_of(time))
    }
  }

// How many calls ended less than one period before this time.
pub spec fn Tally.recent_calls(self, time: MonotonicTime) -> Int {
  @ends.count(end => time - end < @limit.per)
}

pub fn Tally.new(limit: WindowLimit) -> Tally {
  Tally { limit, last_call_at: MonotonicTime.distant_past(), window: Window.new() }
}

// How many more calls the limit allows now.
pub fn Tally.room(self, now: MonotonicTime) -> Int {
  claim if now >= @last_call_at { @recent_calls(now) + result <= @limit.n }

  proof rate_limit.used_never_grows(@window, @limit, micros_of(now), micros_of(now))
  @window.remaining(@limit, now)
}

pub fn Tally.time_until_more_room(self, now: MonotonicTime) -> Duration {
  @window.time_until_refill(@limit, now)
}

// Panics if there was no room for them.
pub fn Tally.count(edit self, now: MonotonicTime, calls: Size = 1) {
  claim @ends == old @ends + List.filled(calls, now) and @limit == old @limit

  spec earlier = @window
  decision = @window.try_take_many(@limit, now, calls) catch _ { panic("that's over the limit") }
  if decision is not :allowed { panic("a request was sent out of turn") }
  @last_call_at = max(@last_call_at, now)
  @ends = proof_only(@ends + List.filled(calls, now))

  proof rate_limit.take_keeps_well_formed(earlier, @window, @limit, now, calls)
  prove every time: MonotonicTime {
    @window.has_counted_take(earlier, @limit, micros_of(now), calls, micros_of(time))
  } by {
    rate_limit.take_counts_once(earlier, @window, @limit, now, calls, micros_of(time))
  }
}
