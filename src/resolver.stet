// Looks names up, by the JSON form of DNS over HTTPS.
import addr { Addr }
import error
import json { Json }
import web
import ./address
import ./http_reply
import ./name { Target }

pub type Resolver { api: web.Client }

// What DNS gives for a name. With a CNAME or several addresses, it's someone else's.
pub type Sighting = nothing | one(Addr) | foreign

pub data Reply { status: Int, is_truncated: Bool? = none, answers: List<Answer> = [] }
pub data Answer { kind: Int, content: Text }

Reply is Json {
  status as "Status"
  is_truncated as "TC"
  answers as "Answer"
}

Answer is Json {
  kind as "type"
  content as "data"
}

// DNS's response codes.
const no_error = 0
const no_such_name = 3

// A record's type.
const cname = 5

pub fn Resolver.new(url: Url) -> Resolver {
  api = web.Client {
    site: web.site(url),
    headers: [("accept", "application/dns-json")],
    network: web.Network { reuse: :never },
  }

  Resolver { api }
}

pub fn Resolver.sighting(self, target: Target) -> Sighting fails error.Error {
  claim if succeeds and result is :one(shown) { dns_gave_only(target, shown) }
  claim if succeeds and result is :nothing { dns_gave_nothing(target) }

  reply = @look_up(target)
  if reply.has_alias() { return :foreign }

  first = reply.answers.first_where(answer => answer.kind == target.family.record_number)
    else return :nothing
  shown = address.parse(first.content)
    else fail error.other("the resolver gave an address that can't be read")
  if reply.shows_only(target, shown) { :one(shown) } else { :foreign }
}

// The latest lookup was of this target, and gave this address, no other and no CNAME.
pub spec fn dns_gave_only(target: Target, shown: Addr) -> Bool {
  last Resolver.look_up(_, asked) returned reply
    and asked == target
    and (any answer in reply.answers { answer.kind == target.family.record_number })
    and every answer in reply.answers {
      answer.kind != 5
        and (if answer.kind == target.family.record_number {
          address.parse(answer.content) == shown
        })
    }
}

// The latest lookup was of this target, and gave no address and no CNAME.
pub spec fn dns_gave_nothing(target: Target) -> Bool {
  last Resolver.look_up(_, asked) returned reply
    and asked == target
    and every answer in reply.answers {
      answer.kind != 5 and answer.kind != target.family.record_number
    }
}

pub fn Resolver.look_up(self, target: Target) -> Reply fails error.Error {
  // So nothing rests on an answer that says it's failed or incomplete.
  claim if succeeds { result.status is 0 | 3 and result.is_truncated != true }

  // JSON marks its own end, so the body needs no length.
  request = web.Request { decompress: true, allow_close_delimited: true }
  response = @api.request("?name={target.host}&type={target.family.record_type}", request)
  reply = response.parse_json<Reply>()
  if reply.status != no_error and reply.status != no_such_name {
    fail error.other("the resolver answered with DNS code {reply.status}")
  }

  if reply.is_truncated == true or http_reply.is_partial(response) {
    fail error.other("the resolver's answer was truncated")
  }

  reply
}

pub fn Reply.shows_only(self, target: Target, wanted: Addr) -> Bool {
  found = @answers.filter(answer => answer.kind == target.family.record_number)
  not found.is_empty() and found.all(answer => address.parse(answer.content) == wanted)
}

pub fn Reply.has_alias(self) -> Bool { @answers.any(answer => answer.kind == cname) }
