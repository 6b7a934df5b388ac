// Polls DNS, by the JSON form of DNS over HTTPS, until it shows what a provider already holds. This
// has a task of its own, so it uses none of the provider's limit and goes on during a pause.
import addr { Addr }
import error
import json { Json }
import tasks
import web
import ./address
import ./board { Board, Finding, Progress, Slot }
import ./name { Target }

const max_lookups_at_once = 8

pub type Resolver { provider: Text, api: web.Client }

data Reply { status: Int, answers: List<Answer> = [] }
data Answer { kind: Int, content: Text }

Reply is Json {
  status as "Status"
  answers as "Answer"
}

Answer is Json {
  kind as "type"
  content as "data"
}

// DNS's response codes.
const no_error = 0
const no_such_name = 3

pub fn Resolver.new(provider: Str, url: Url) -> Resolver {
  api = web.Client {
    site: web.site(url),
    headers: [("accept", "application/dns-json")],
    network: web.Network { reuse: :never },
  }

  Resolver { provider, api }
}

// Runs until it's canceled.
pub fn Resolver.keep_polling(self, interval: Duration) {
  while tasks.sleep(interval) is :woke {
    waiting = Board.propagating(@provider)
    _ = tasks.map(waiting, max_tasks: max_lookups_at_once, ((slot, wanted)) => @poll(slot, wanted))
  }
}

fn Resolver.poll(self, slot: Slot, wanted: Addr) {
  // A name is current only if DNS has just given this address for it, and no other.
  claim before Board.report_lookup(reported, finding) {
    if finding.progress is :current {
      last Resolver.look_up(_, target) returned reply
        and target == reported.target
        and (any answer in reply.answers { answer.kind == target.family.record_number })
        and every answer in reply.answers {
          if answer.kind == target.family.record_number {
            address.parse(answer.content) == finding.wanted
          }
        }
    }
  }

  progress = @progress(slot.target, wanted)
  if tasks.is_canceled() { return }
  if Board.report_lookup(slot, Finding { wanted, progress }) is some(news) { Log.line(news) }
}

fn Resolver.progress(self, target: Target, wanted: Addr) -> Progress {
  reply = @look_up(target) catch e { return :propagating(e.operator_message()) }
  if reply.shows_only(target, wanted) { :current } else { :propagating(none) }
}

fn Resolver.look_up(self, target: Target) -> Reply fails error.Error {
  reply = @api.get_json<Reply>("?name={target.host}&type={target.family.record_type}")
  if reply.status != no_error and reply.status != no_such_name {
    fail error.other("the resolver answered with DNS code {reply.status}")
  }

  reply
}

fn Reply.shows_only(self, target: Target, wanted: Addr) -> Bool {
  found = @answers.filter(answer => answer.kind == target.family.record_number)
  not found.is_empty() and found.all(answer => address.parse(answer.content) == wanted)
}
