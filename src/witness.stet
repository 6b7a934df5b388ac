// Asks the witnesses what address they see.
import addr { Addr }
import error
import json
import tasks
import web
import ./address { family_of }
import ./board { Board, Testimony }
import ./config
import ./http_reply

const max_answer_bytes = 1 << 20

pub type Witness { entry: config.Witness, api: web.Client }

pub fn Witness.new(entry: config.Witness) -> Witness {
  // A connection that was kept open may date from before the address changed.
  network = web.Network { reuse: :never }
  Witness { entry, api: web.Client { site: web.site(entry.url), timeout: 10s, network } }
}

// Asks all of them at once, again and again until it's canceled.
pub fn keep_asking(witnesses: [Witness], interval: Duration) {
  // A round is never short, so a witness that fails can't make a majority easier to reach.
  claim before Board.hear(round) { round.size == witnesses.size }

  loop {
    round = tasks.map(witnesses, witness => witness.testimony())
    if tasks.is_canceled() { return }

    for news in Board.hear(round) { Log.line(news) }
    if tasks.sleep(interval) is not :woke { return }
  }
}

fn Witness.testimony(self) -> Testimony {
  claim result.witness == @entry.label and result.family == @entry.family
  claim if result.seen is some(seen) { last Witness.ask returned answer and answer == seen }

  silent = Testimony { witness: @entry.label, family: @entry.family }
  seen = @ask() catch e { return Testimony { ..silent, problem: e.operator_message() } }
  Testimony { ..silent, seen }
}

fn Witness.ask(self) -> Addr fails error.Error {
  response = @api.request("/", web.Request { max_body: max_answer_bytes })
  if http_reply.is_partial(response) { fail error.other("it gave only part of its answer") }

  // What's left of an address that was cut short can be another address.
  if response.may_have_dropped and @entry.field is none and not response.body.ends_with("\n") {
    fail error.other("its answer may have been cut short, since it has no length or final newline")
  }

  seen =
    read_answer(response.text(), @entry.field) else fail error.other("its answer isn't an address")
  if family_of(seen) != @entry.family {
    fail error.other("it saw {seen}, which is of the other family")
  }

  seen
}

fn read_answer(body: Str, field: Text?) -> Addr? {
  key = field else return address.parse(body)
  document = json.parse(body) catch _ { return none }
  address.parse(try document.at(key).as_text())
}

expect read_answer("8.8.8.8\n", none) == :v4(0x0808_0808)
expect read_answer(`{"ip": "8.8.8.8"}`, "ip") == :v4(0x0808_0808)
expect read_answer(`{"ip": 8}`, "ip") is none
expect read_answer("8.8.8.8", "ip") is none
