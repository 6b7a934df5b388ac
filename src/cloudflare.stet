// A client for Cloudflare's API for DNS records. Each call is exactly one request, with no retries,
// so that the caller can count them.
import error
import json { Json }
import settings
import web
import ./config { Account }
import ./http_reply
import ./name { ZonedTarget }
import ./plan { Edit, Listing, Record, Records }

// This TTL lets the provider choose.
const automatic_ttl = 1

// The pause for a 429 whose Retry-After is unknown. It's the longest that the worker takes unasked.
const unread_pause = 5m

// How much of a provider's error message is shown.
const max_message_bytes = 500

pub type Cloudflare { api: web.Client, mark: Text, token: settings.Secret }
  // The client would wait for either, and its retries wouldn't be counted.
  claim @api.retry is none and @api.max_rate is none

// Only an edit that ends `overloaded` or `in_doubt` may have been carried out.
pub type Setback =
  | throttled(retry_after: Duration?)
  | overloaded(retry_after: Duration)
  | refused(Text)
  | in_doubt(Text)

// A failure that a body reports, as it can even with status 200.
data Complaint { message: Text? }

// Why the body of a call that has succeeded can't be used.
data Unusable { reason: Text }

data Page is Json { result: List<Record>, result_info: PageInfo? = none }
data PageInfo { total_pages: Int = 1, total_count: Int = 0 }

pub fn Cloudflare.new(account: Account, mark: Str) -> Cloudflare {
  auth = web.bearer_from_secret("{account.token.expose()}", account.url) catch _ {
    fail error.other("provider {account.name} needs an https URL, and a token with no spaces")
  }

  // Connections that are kept open go dead when the office's address changes.
  network = web.Network { reuse: :never }
  api = web.Client { site: web.site(account.url), auth, timeout: 20s, network }
  Cloudflare { api, mark, token: account.token }
}

pub fn Cloudflare.list(self, zoned: ZonedTarget) -> Listing fails Setback {
  claim if succeeds { result.target == zoned.target() and result.mark == @mark }
  claim before Cloudflare.call(_, _, method, _, _) { method == "GET" }
  claim web.Client.send.calls.size <= 1

  // So no record is taken to be stale, and edited, when nobody can say where it points.
  claim if succeeds {
    every record in result.records {
      if record.kind == zoned.family.record_type { record.content is not none }
    }
  }

  path: Url = "/zones/{zoned.zone}/dns_records?name={zoned.host}&per_page={plan.max_records}"
  records = @call(path, "GET", :empty, response => read_records(response, zoned.family.record_type))
  Listing { target: zoned.target(), mark: @mark, records }
}

fn read_records(response: web.Response, kind: Str) -> Records fails Unusable {
  page = response.parse_json<Page>() catch error.Error(e) {
    fail Unusable { reason: e.operator_message() }
  }

  if http_reply.is_partial(response)
      or (page.result_info is some(info)
        and (info.total_pages > 1 or info.total_count > page.result.size)) {
    fail Unusable { reason: "the provider listed only some of this name's records" }
  }

  if page.result.any(record => record.kind == kind and record.content is none) {
    fail Unusable { reason: "the provider listed an {kind} record with no content" }
  }

  Records.of(page.result)
    else fail Unusable { reason: "the provider listed too many records, or two with one id" }
}

pub fn Cloudflare.apply(self, zoned: ZonedTarget, change: Edit) fails Setback {
  claim web.Client.send.calls.size <= 1

  records: Url = "/zones/{zoned.zone}/dns_records"
  match change {
    :create(to) => {
      record = json.object()
        .put("type", zoned.family.record_type)
        .put("name", "{zoned.host}")
        .put("content", "{to}")
        .put("ttl", automatic_ttl)
        .put("comment", @mark)
      @call(records, "POST", :json(record.finish()), _ => {})
    }
    // Sending only the address keeps the record's TTL and its other settings.
    :update(id, to) => @call(
      "{records}/{id}",
      "PATCH",
      :json(json.object().put("content", "{to}").finish()),
      _ => {},
    )
    :delete(id) => @call("{records}/{id}", "DELETE", :empty, _ => {})
  }
}

// Sends one request. This is the one place that says what a reply means, and the first step that
// fails decides. If none does, it returns what `read_body` makes of the reply.
fn Cloudflare.call<T: Owned>(
  self,
  path: Url,
  method: Str,
  body: web.Body,
  read_body: fn(web.Response) -> T fails Unusable,
) -> T fails Setback {
  // A 429 asks for a pause, however little of it arrives.
  claim every web.Client.send returned sent {
    if sent.status() == 429 { fails Setback.throttled(_) }
  }

  // With `truncate_body`, a failure's Retry-After is kept even if its body breaks off. But if the
  // worker is stopped during the body, the client keeps only the status.
  request = web.Request { method, body, truncate_body: true }
  sent = @api.send(path, request)
  (pause, complaint) = match sent {
    :response(response) => (http_reply.asked_pause(response), @complaint_in(response))
    else => (none, none)
  }

  // 1. It's a 429, or a failure with Retry-After.
  match (sent.status(), pause) {
    (some(429), _) =>
      fail Setback.throttled(if sent is :response(_) { pause } else { unread_pause })
    (some(300..=499 | 503), some(asked)) => fail Setback.throttled(asked)
    (some(200..=299), _) if complaint is none => {}
    (_, some(asked)) => fail Setback.overloaded(asked)
    else => {}
  }

  // 2. Its status is a failure, or the reply was lost.
  response = sent.require_success(request) catch e {
    reason = e.operator_message() + (complaint?.message.map(message => ": {message}") else "")
    fail if e.had_no_effect() { Setback.refused(reason) } else { Setback.in_doubt(reason) }
  }

  // 3. Its body contradicts its status.
  if complaint is some(given) {
    reason = "the provider says that the call failed: {given.message else "it gave no reason"}"
    fail if method == "GET" { Setback.refused(reason) } else { Setback.in_doubt(reason) }
  }

  // 4. Its body can't be used.
  read_body(response) catch e {
    fail if pause is some(asked) { Setback.overloaded(asked) } else { Setback.refused(e.reason) }
  }
}

fn Cloudflare.complaint_in(self, response: web.Response) -> Complaint? {
  // This has to take every body that a Page can be read from, or a failure could pass for a
  // listing.
  options = json.Options { allow_duplicates: true, keep_deeper_raw: true }
  document = json.parse_with(response.full_body(), options) catch _ { return none }
  if not (try document.root().as_object()).any(member => reports_failure(member)) { return none }

  // This goes to the log and the status, and a provider may quote the request in it.
  message = document.at("errors").item(0).at("message").as_text()
  Complaint {
    message: message.map(
      text => Text(text.replace(@token.expose(), "[token]").first_bytes(max_message_bytes))
    ),
  }
}

fn reports_failure(member: json.Member) -> Bool {
  match member.name {
    "success" => member.value.has_value() and member.value.as_bool() != true
    "errors" => member.value.item(0).has_value()
    else => false
  }
}
