// What HTTP itself says about a reply, whichever kind of service gave it.
import time
import web

// A Retry-After beyond this is taken for a mistake.
pub const longest_pause = 24h

const partial_content = 206

// A date in Retry-After is on the service's clock, which the office's may not match.
pub fn asked_pause(response: web.Response) -> Duration? {
  now = Clock.now()
  response.retry_after(
    time.parse_http(response.header("date") else "", now) else now,
    longest_pause,
  )
}

// Whether the status says that the body is only a part of the answer.
pub fn is_partial(response: web.Response) -> Bool { response.status == partial_content }
