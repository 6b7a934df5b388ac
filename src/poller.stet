// Polls DNS until it shows what one provider already holds. This has a task of its own, so it uses
// none of the provider's limit and goes on during a pause.
import addr { Addr }
import tasks
import ./address
import ./board { Board, Finding, Progress, Slot }
import ./config { Entry }
import ./name { Target }
import ./resolver { Resolver }

const max_lookups_at_once = 8

pub type Poller { provider: Text, dns: Resolver, aliases: Aliases }

// What a CNAME in an answer means.
type Aliases =
  | followed  // A listing has shown whose the name is, so only the addresses matter.
  | foreign   // There's no listing, so it's the only sign that the name is someone else's.

// There's none for a Cloudflare entry with no resolver.
pub fn Poller.for_entry(entry: Entry) -> Poller? {
  (url, aliases) = match entry {
    :cloudflare(each) => (try each.resolver, Aliases.followed)
    :dyndns2(each) => (each.resolver, Aliases.foreign)
  }

  Poller { provider: entry.account().name, dns: Resolver.new(url), aliases }
}

// Runs until it's canceled.
pub fn Poller.keep_polling(self, interval: Duration) {
  while tasks.sleep(interval) is :woke {
    waiting = Board.propagating(@provider)
    _ = tasks.map(waiting, max_tasks: max_lookups_at_once, ((slot, wanted)) => @poll(slot, wanted))
  }
}

fn Poller.poll(self, slot: Slot, wanted: Addr) {
  // A name is current only if DNS has just given this address for it, and no other.
  claim before Board.report_poll(reported, finding) {
    if finding.progress is :current {
      last Resolver.look_up(_, target) returned reply
        and target == reported.target
        and (any answer in reply.answers { answer.kind == target.family.record_number })
        and every answer in reply.answers {
          if answer.kind == target.family.record_number {
            address.parse(answer.content) == finding.address
          }
        }
    }
  }

  claim before Board.report_poll(reported, finding) {
    if finding.progress is :current and @aliases is :foreign {
      resolver.dns_gave_only(reported.target, finding.address)
    }
  }

  progress = @progress(slot.target, wanted)
  if tasks.is_canceled() { return }
  if Board.report_poll(slot, Finding { address: wanted, progress }) is some(news) { Log.line(news) }
}

fn Poller.progress(self, target: Target, wanted: Addr) -> Progress {
  reply = @dns.look_up(target) catch e { return :propagating(e.operator_message()) }
  if @aliases is :foreign and reply.has_alias() { return :propagating(none) }
  if reply.shows_only(target, wanted) { :current } else { :propagating(none) }
}
