// A client for Cloudflare's API for DNS records. Each call is exactly one request, with no retries,
// so that the caller can count them.
import error
import json { Json }
import settings
import web
import ./config
import ./http_reply
import ./name { Target }
import ./plan { Edit, Listing, Record, Records }

// This TTL lets the provider choose.
const automatic_ttl = 1

// The pause for a 429 whose Retry-After is unknown. It's the longest that the worker takes unasked.
const unread_pause = 5m

// How much of a provider's error message is shown.
const max_message_bytes = 500

pub type Cloudflare { api: web.Client, mark: Text, token: settings.Secret }
  // The client would wait for either, and its retries wouldn't be counted.
  claim @api.retry is none and @api.max_rate is none

// Only an edit that ends `overloaded` or `in_doubt` may have been carried out.
pub type Setback =
  | throttled(retry_after: Duration?)
  | overloaded(retry_after: Duration)
  | refused(Text)
  | in_doubt(Text)

data Page is Json { result: List<Record>, result_info: PageInfo? = none }
data PageInfo { total_pages: Int = 1, total_count: Int = 0 }

pub fn Cloudflare.new(entry: config.Provider, mark: Str) -> Cloudflare {
  auth = web.bearer_from_secret("{entry.token.expose()}", entry.url) catch _ {
    fail error.other("provider {entry.name} needs an https URL, and a token with no spaces")
  }

  // Connections that are kept open go dead when the office's address changes.
  network = web.Network { reuse: :never }
  api = web.Client { site: web.site(entry.url), auth, timeout: 20s, network }
  Cloudflare { api, mark, token: entry.token }
}

pub fn Cloudflare.list(self, target: Target) -> Listing fails Setback {
  claim if succeeds { result.target == target and result.mark == @mark }
  claim before Cloudflare.call(_, _, method, _) { method == "GET" }
  claim web.Client.send.calls.size <= 1

  // So no record is taken to be stale, and edited, when nobody can say where it points.
  claim if succeeds {
    every record in result.records {
      if record.kind == target.family.record_type { record.content is not none }
    }
  }

  path: Url = "/zones/{target.zone}/dns_records?name={target.host}&per_page={plan.max_records}"
  response = @call(path, "GET", :empty)
  records = @read_records(response, target.family.record_type) catch setback {
    fail if http_reply.asked_pause(response) is some(asked) {
      Setback.overloaded(asked)
    } else {
      setback
    }
  }

  Listing { target, mark: @mark, records }
}

fn Cloudflare.read_records(self, response: web.Response, kind: Str) -> Records fails Setback {
  if @failure_in_body(response) is some(reason) { fail Setback.refused(reason) }
  page = response.parse_json<Page>() catch error.Error(e) {
    fail Setback.refused(e.operator_message())
  }

  if http_reply.is_partial(response)
      or (page.result_info is some(info)
        and (info.total_pages > 1 or info.total_count > page.result.size)) {
    fail Setback.refused("the provider listed only some of this name's records")
  }

  if page.result.any(record => record.kind == kind and record.content is none) {
    fail Setback.refused("the provider listed an {kind} record with no content")
  }

  Records.of(page.result)
    else fail Setback.refused("the provider listed too many records, or two with one id")
}

pub fn Cloudflare.apply(self, target: Target, change: Edit) fails Setback {
  claim web.Client.send.calls.size <= 1

  records: Url = "/zones/{target.zone}/dns_records"
  response = match change {
    :create(to) => {
      record = json.object()
        .put("type", target.family.record_type)
        .put("name", "{target.host}")
        .put("content", "{to}")
        .put("ttl", automatic_ttl)
        .put("comment", @mark)
      @call(records, "POST", :json(record.finish()))
    }
    // Sending only the address keeps the record's TTL and its other settings.
    :update(id, to) =>
      @call("{records}/{id}", "PATCH", :json(json.object().put("content", "{to}").finish()))
    :delete(id) => @call("{records}/{id}", "DELETE", :empty)
  }

  if @failure_in_body(response) is some(reason) { fail Setback.in_doubt(reason) }
}

fn Cloudflare.call(self, path: Url, method: Str, body: web.Body) -> web.Response fails Setback {
  // A 429 asks for a pause, however little of it arrives.
  claim every web.Client.send returned sent {
    if sent.status() == 429 { fails Setback.throttled(_) }
  }

  // With `truncate_body`, Retry-After is kept even if the body breaks off.
  request = web.Request { method, body, truncate_body: true }
  sent = @api.send(path, request)
  var explanation = ""
  if sent is :response(response) and (not response.ok() or @failure_in_body(response) is not none) {
    retry_after = http_reply.asked_pause(response)
    if response.status == 429 { fail Setback.throttled(retry_after) }
    if retry_after is some(asked) {
      was_turned_away = 300 <= response.status < 500 or response.status == 503
      fail if was_turned_away { Setback.throttled(asked) } else { Setback.overloaded(asked) }
    }

    if @first_error(response) is some(message) { explanation = ": {message}" }
  }

  // The client keeps only the status if the worker is stopped during the body.
  if sent.status() == 429 { fail Setback.throttled(unread_pause) }

  sent.require_success(request) catch e {
    reason = e.operator_message() + explanation
    fail if e.had_no_effect() { Setback.refused(reason) } else { Setback.in_doubt(reason) }
  }
}

// A response can report a failure in its body even though its status is 200.
fn Cloudflare.failure_in_body(self, response: web.Response) -> Text? {
  document = try document_in(response)
  if (try document.root().as_object()).any(member => reports_failure(member)) {
    "the provider says that the call failed: {@first_error(response) else "it gave no reason"}"
  } else {
    none
  }
}

fn reports_failure(member: json.Member) -> Bool {
  match member.name {
    "success" => member.value.has_value() and member.value.as_bool() != true
    "errors" => member.value.item(0).has_value()
    else => false
  }
}

// This goes to the log and the status, and a provider may quote the request in it.
fn Cloudflare.first_error(self, response: web.Response) -> Text? {
  document = try document_in(response)
  message = try document.at("errors").item(0).at("message").as_text()
  message.replace(@token.expose(), "[token]").first_bytes(max_message_bytes)
}

// This has to take every body that a Page can be read from, or a failure could pass for a listing.
fn document_in(response: web.Response) -> json.Doc? {
  options = json.Options { allow_duplicates: true, keep_deeper_raw: true }
  json.parse_with(response.full_body(), options) catch _ { none }
}
