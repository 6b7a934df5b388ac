type Small = Int where 1 <= it <= 5

test "no period holds more requests than the limit" (n: Small, call_seconds: List<Small>) {
  var pacer = Pacer.new(WindowLimit { n, per: 20s }), now = Clock.monotonic()
  var ends = List<MonotonicTime>()
  for seconds in call_seconds {
    while pacer.delay(1 + seconds % 2, now) is some(delay) {
      expect delay > 0s
      now += delay
    }

    if ends.size >= n { expect now - ends[ends.size - n] >= 20s }
    now += 1s * seconds
    pacer.count_request(now)
    ends.push(now)
  }
}

test "pauses grow while the throttling lasts, and are never shorter than was asked" {
  var pacer = Pacer.new(WindowLimit { n: 9, per: 1s })
  now = Clock.monotonic()
  expect pacer.note_throttle(none, now) == 5s
  expect pacer.note_throttle(0s, now) == 10s
  expect pacer.note_throttle(1h, now) == 1h
  expect pacer.delay(1, now + 59m) == 1m and pacer.delay(1, now + 1h) is none

  pacer.note_unthrottled_visit()
  expect pacer.note_throttle(none, now + 1h) == 5s
}
