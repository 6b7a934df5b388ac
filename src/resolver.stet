// Polls DNS, by the JSON form of DNS over HTTPS, until it shows what a provider already holds. This
// has a task of its own, so it uses none of the provider's limit and goes on during a pause.
// For a dyndns2 service, DNS also stands in for the listing.
import addr { Addr }
import error
import json { Json }
import tasks
import web
import ./address
import ./board { Board, Finding, Progress, Slot }
import ./http_reply
import ./name { Target }

const max_lookups_at_once = 8

// Where DNS stands in for the listing, nothing else would notice a CNAME.
pub type Resolver { provider: Text, api: web.Client, replaces_listing: Bool }

// What DNS gives for a name. With a CNAME or several addresses, it's someone else's.
pub type Sighting = nothing | one(Addr) | foreign

data Reply { status: Int, is_truncated: Bool? = none, answers: List<Answer> = [] }
data Answer { kind: Int, content: Text }

Reply is Json {
  status as "Status"
  is_truncated as "TC"
  answers as "Answer"
}

Answer is Json {
  kind as "type"
  content as "data"
}

// DNS's response codes.
const no_error = 0
const no_such_name = 3

// A record's type.
const cname = 5

pub fn Resolver.new(provider: Str, url: Url, replaces_listing: Bool = false) -> Resolver {
  api = web.Client {
    site: web.site(url),
    headers: [("accept", "application/dns-json")],
    network: web.Network { reuse: :never },
  }

  Resolver { provider, api, replaces_listing }
}

// Runs until it's canceled.
pub fn Resolver.keep_polling(self, interval: Duration) {
  while tasks.sleep(interval) is :woke {
    waiting = Board.propagating(@provider)
    _ = tasks.map(waiting, max_tasks: max_lookups_at_once, ((slot, wanted)) => @poll(slot, wanted))
  }
}

fn Resolver.poll(self, slot: Slot, wanted: Addr) {
  // A name is current only if DNS has just given this address for it, and no other.
  claim before Board.report_poll(reported, finding) {
    if finding.progress is :current {
      last Resolver.look_up(_, target) returned reply
        and target == reported.target
        and (any answer in reply.answers { answer.kind == target.family.record_number })
        and every answer in reply.answers {
          if answer.kind == target.family.record_number {
            address.parse(answer.content) == finding.address
          }
        }
    }
  }

  claim before Board.report_poll(reported, finding) {
    if finding.progress is :current and @replaces_listing {
      dns_gave_only(reported.target, finding.address)
    }
  }

  progress = @progress(slot.target, wanted)
  if tasks.is_canceled() { return }
  if Board.report_poll(slot, Finding { address: wanted, progress }) is some(news) { Log.line(news) }
}

fn Resolver.progress(self, target: Target, wanted: Addr) -> Progress {
  reply = @look_up(target) catch e { return :propagating(e.operator_message()) }
  if @replaces_listing and reply.has_alias() { return :propagating(none) }
  if reply.shows_only(target, wanted) { :current } else { :propagating(none) }
}

pub fn Resolver.sighting(self, target: Target) -> Sighting fails error.Error {
  claim if succeeds and result is :one(shown) { dns_gave_only(target, shown) }
  claim if succeeds and result is :nothing { dns_gave_nothing(target) }

  reply = @look_up(target)
  if reply.has_alias() { return :foreign }

  first = reply.answers.first_where(answer => answer.kind == target.family.record_number)
    else return :nothing
  shown = address.parse(first.content)
    else fail error.other("the resolver gave an address that can't be read")
  if reply.shows_only(target, shown) { :one(shown) } else { :foreign }
}

// The latest lookup was of this target, and gave this address, no other and no CNAME.
pub spec fn dns_gave_only(target: Target, shown: Addr) -> Bool {
  last Resolver.look_up(_, asked) returned reply
    and asked == target
    and (any answer in reply.answers { answer.kind == target.family.record_number })
    and every answer in reply.answers {
      answer.kind != 5
        and (if answer.kind == target.family.record_number {
          address.parse(answer.content) == shown
        })
    }
}

// The latest lookup was of this target, and gave no address and no CNAME.
pub spec fn dns_gave_nothing(target: Target) -> Bool {
  last Resolver.look_up(_, asked) returned reply
    and asked == target
    and every answer in reply.answers {
      answer.kind != 5 and answer.kind != target.family.record_number
    }
}

fn Resolver.look_up(self, target: Target) -> Reply fails error.Error {
  // So nothing rests on an answer that says it's failed or incomplete.
  claim if succeeds { result.status is 0 | 3 and result.is_truncated != true }

  // JSON marks its own end, so the body needs no length.
  request = web.Request { decompress: true, allow_close_delimited: true }
  response = @api.request("?name={target.host}&type={target.family.record_type}", request)
  reply = response.parse_json<Reply>()
  if reply.status != no_error and reply.status != no_such_name {
    fail error.other("the resolver answered with DNS code {reply.status}")
  }

  if reply.is_truncated == true or http_reply.is_partial(response) {
    fail error.other("the resolver's answer was truncated")
  }

  reply
}

fn Reply.shows_only(self, target: Target, wanted: Addr) -> Bool {
  found = @answers.filter(answer => answer.kind == target.family.record_number)
  not found.is_empty() and found.all(answer => address.parse(answer.content) == wanted)
}

fn Reply.has_alias(self) -> Bool { @answers.any(answer => answer.kind == cname) }
