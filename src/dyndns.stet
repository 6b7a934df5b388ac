// A dyndns2 service. Each update is exactly one request, with no retries.
import error
import settings
import web
import ./address { PublicAddress }
import ./http_reply
import ./name { HostName }

pub const call_timeout = 20s

// How long a service is left alone once it has reported trouble of its own.
const trouble_pause = 30m

pub type Service { api: web.Client }
  // The client would wait for either, and its retries wouldn't be counted.
  claim @api.retry is none and @api.max_rate is none

// A halt also turns the update down. No text here is copied from a reply's body, except a known
// word, since a service may quote the password there.
pub type Outcome =
  | accepted
  | turned_down
  | halts_name(reply: Text)
  | halts_entry(reply: Text)
  | unknown(reason: Text)

// With a `pause`, the service has to be left alone for at least that long.
pub data Reply { outcome: Outcome, pause: Duration? = none }

pub fn Service.new(entry: Str, url: Url, username: Str, password: settings.Secret) -> Service {
  auth = web.basic_from_secret(username, "{password.expose()}", url) catch _ {
    fail error.other(
      "provider {entry} needs an https URL, a username with no colon, and a token that isn't empty, with no control characters in either"
    )
  }

  api = web.Client {
    site: web.site(url),
    auth,
    timeout: call_timeout,
    headers: [("user-agent", "address-publisher/1")],
    // Connections that are kept open go dead when the office's address changes.
    network: web.Network { reuse: :never },
  }

  Service { api }
}

pub fn Service.update(self, host: HostName, to: PublicAddress) -> Reply {
  claim web.Client.send.calls.size <= 1

  // These options keep the headers and the first word, even if the rest breaks off or never ends.
  request = web.Request { effect: :once, status_only: true, truncate_body: true }
  sent = @api.send("?hostname={host}&myip={to}", request)
  :response(response) = sent else {
    status = sent.status() else return Reply { outcome: :unknown(sent.describe()) }
    return read_reply("", status, none)
  }

  body = response.lossy_text()
  read_reply(body.words().first() else "", response.status, http_reply.asked_pause(response))
}

fn read_reply(word: Str, status: u16, retry_after: Duration?) -> Reply {
  // No pause that's asked for is left out or cut short.
  claim if retry_after is some(asked) { result.pause is some(length) and length >= asked }
  claim if status == 429 { result.pause is not none }
  claim if word is "911" | "dnserr" { result.pause is some(length) and length >= 30m }

  // A status alone never makes an update count as accepted.
  claim (result.outcome is :accepted) == (word is "good" | "nochg")

  var pause = retry_after
  if status == 429 { pause = pause else 0s }
  outcome: Outcome = match word {
    "good" | "nochg" => :accepted
    "nohost" | "notfqdn" | "numhost" => :halts_name(word)
    "badauth" | "badagent" | "abuse" | "!donator" => :halts_entry(word)
    "911" | "dnserr" => {
      pause = max(pause else 0s, trouble_pause)
      :turned_down
    }
    _ if status == 401 => :halts_entry("status 401, which counts as badauth")
    _ if status == 429 => :turned_down
    else => :unknown("the reply had status {status}, and no known word")
  }

  Reply { outcome, pause }
}
