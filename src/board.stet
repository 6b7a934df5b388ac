// What the worker's tasks know, and the only state that they share.
import addr { Addr }
import json { Json }
import tasks
import ./address { Family, PublicAddress }
import ./vote { Verdict }

// Woken whenever the board changes.
pub const changed = tasks.Notify.new()

pub shared port Board = State { hear, agreed_address, revision, snapshot }

pub data Testimony { witness: Text, family: Family, seen: Addr? = none, problem: Text? = none }
pub Testimony is Json

pub type State { pub readonly round: List<Testimony> = [], changes: Int = 0 }

pub fn State.new() -> State { State {} }

// Replaces the witnesses' last answers, and returns a line for each verdict that has changed.
fn State.hear(edit self, take round: List<Testimony>) -> List<LogLine> {
  earlier = replace(edit @round, round)
  @announce()

  Family.all.filter_map(family => {
    news = headline(@round, family)
    if news != headline(earlier, family) { news } else { none }
  })
}

pub fn State.agreed_address(self, family: Family) -> PublicAddress? {
  verdict(@round, family).address()
}

fn State.revision(self) -> Int { @changes }
fn State.snapshot(self) -> State { self }

fn State.announce(edit self) {
  @changes += 1
  changed.wake_all()
}

pub fn verdict(round: [Testimony], family: Family) -> Verdict {
  vote.decide(family, round.filter(each => each.family == family).map(each => each.seen))
}

fn headline(round: [Testimony], family: Family) -> LogLine? {
  if not round.any(each => each.family == family) { return none }
  line: LogLine = "{family}: {verdict(round, family)}"
  line
}
