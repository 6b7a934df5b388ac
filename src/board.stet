// What the worker's tasks know, and the only state that they share.
import addr { Addr }
import json { Json }
import tasks
import ./address { Family, PublicAddress }
import ./name { Target, ZonedTarget }
import ./plan { PastEdit }
import ./standing { Goal, GraceRounds, Standing }
import ./vote { Verdict }

// Woken whenever the board changes.
pub const changed = tasks.Notify.new()

pub shared port Board = State {
  hear,
  agreed_address,
  goal,
  report_visit,
  start_polling,
  propagating,
  report_poll,
  note_halt,
  note_edit,
  forget_edit,
  note_pause,
  noted_pauses,
  revision,
  snapshot,
}

pub data Testimony { witness: Text, family: Family, seen: Addr? = none, problem: Text? = none }
pub Testimony is Json

// A name at a provider. Several providers may serve the same name.
pub data Slot { provider: Text, target: Target }

// Where a Cloudflare edit went.
pub data ZonedSlot { provider: Text, target: ZonedTarget }

// An edit that may have been carried out, and has until `give_up_at` to show in a listing.
pub data RecentEdit { slot: ZonedSlot, change: PastEdit, wanted: Addr, give_up_at: Moment }
pub RecentEdit is Json

// How far a name has come toward an address.
pub data Finding { address: Addr, progress: Progress }

pub type Progress =
  | no_address
  | queued
  | throttled
  | failed(Text)
  | blocked
  | unconfirmed
  | propagating(problem: Text?)
  | halted(Text)
  | current

pub table label(progress: Progress) -> Str {
  :no_address     => "no_address"
  :queued         => "queued"
  :throttled      => "throttled"
  :failed(_)      => "failed"
  :blocked        => "blocked"
  :unconfirmed    => "unconfirmed"
  :propagating(_) => "propagating"
  :halted(_)      => "halted"
  :current        => "current"
}

pub fn Progress.problem(self) -> Text? {
  match self {
    :failed(reason) | :halted(reason) => reason
    :blocked => "a record that this worker doesn't own points elsewhere"
    :propagating(problem) => problem
    else => none
  }
}

data Standings { ipv4: Standing = Standing {}, ipv6: Standing = Standing {} }

pub type State {
  pub readonly round: List<Testimony> = [],
  pub readonly grace_rounds: GraceRounds,
  standings: Standings = Standings {},
  pub readonly findings: Map<Slot, Finding> = Map(),
  // When each provider that has throttled may be called again.
  pub readonly pauses: Map<Text, Moment> = Map(),
  pub readonly edits: Map<ZonedSlot, RecentEdit> = Map(),
  // Why each halted name gets no update. This holds whatever the witnesses say.
  pub readonly halts: Map<Slot, Text> = Map(),
  changes: Int = 0,
}
  // Names are shown for the agreed address, except within `grace_rounds` bad rounds in a row.
  claim every family: Family {
    @standing(family).address == verdict(@round, family).address()
      or (verdict(@round, family) is :no_majority
        and 1 <= @standing(family).bad_rounds <= @grace_rounds)
  }

// It keeps all of the last run's pauses and edits, since an entry or a name that this run leaves
// out may be back in the next.
pub fn State.new(
  grace_rounds: GraceRounds = 0,
  pauses: Map<Text, Moment> = Map(),
  edits: [RecentEdit] = [],
) -> State {
  // A new run has nothing to ride on.
  claim every family: Family { result.standing(family).address is none }

  State { grace_rounds, pauses, edits: Map.of(edits, recent => (recent.slot, recent)) }
}

// Replaces the witnesses' last answers, and returns a line for each verdict that has changed.
fn State.hear(edit self, take round: List<Testimony>) -> List<LogLine> {
  claim @round == old round and @findings == old @findings
  claim @grace_rounds == old @grace_rounds

  // Each family goes by its own witnesses.
  claim every family: Family {
    @standing(family) == (old self).standing(family).after(verdict(@round, family), @grace_rounds)
  }

  // A bad round makes no name current, and within the grace it changes no name's state at all.
  claim every slot: Slot {
    if verdict(@round, slot.target.family) is :no_majority {
      (if @progress(slot) is :current { (old self).progress(slot) is :current })
        and (if @standing(slot.target.family).bad_rounds <= @grace_rounds {
          @progress(slot) == (old self).progress(slot)
        })
    }
  }

  earlier = replace(edit @round, round)
  @standings = Standings {
    ipv4: @standings.ipv4.after(verdict(@round, :ipv4), @grace_rounds),
    ipv6: @standings.ipv6.after(verdict(@round, :ipv6), @grace_rounds),
  }

  @announce()

  Family.all.filter_map(family => {
    news = headline(@round, family)
    if news != headline(earlier, family) { news } else { none }
  })
}

// The only address that may be published. There's none after a bad round, even in a grace.
pub fn State.agreed_address(self, family: Family) -> PublicAddress? {
  claim if result is some(winner) {
    2 * @round.count(each => each.family == family and each.seen == some(winner))
      > @round.count(each => each.family == family)
  }

  claim if result is some(winner) { not vote.is_private(winner) }

  verdict(@round, family).address()
}

pub fn State.standing(self, family: Family) -> Standing {
  match family {
    :ipv4 => @standings.ipv4
    :ipv6 => @standings.ipv6
  }
}

// There's none if the family's names are `no_address`.
pub fn State.goal(self, family: Family) -> Goal? {
  claim if result is some(:agreed(address)) { @agreed_address(family) == address }
  claim if result is some(:in_grace(_)) { @agreed_address(family) is none }
  claim result?.shown() == @standing(family).address

  if @agreed_address(family) is some(address) { return :agreed(address) }
  :in_grace(try @standing(family).address)
}

// Takes what a visit found, in place of whatever was known.
fn State.report_visit(edit self, slot: Slot, finding: Finding) -> LogLine? {
  claim @has_only_taken(old self, slot, finding) and @findings.get(slot) == finding

  @record(slot, finding)
}

// Has DNS polled for an address that a listing shows. The listing says nothing about DNS, so this
// doesn't undo what polls for the same address have found.
fn State.start_polling(edit self, slot: Slot, address: Addr) -> LogLine? {
  claim @has_only_taken(old self, slot, Finding { address, progress: :propagating(none) })

  if @progress_toward(slot, address) is :propagating(_) | :current { return none }
  @record(slot, Finding { address, progress: :propagating(none) })
}

// The names that this provider holds but DNS hasn't shown yet.
fn State.propagating(self, provider: Str) -> List<(Slot, Addr)> {
  var waiting = List<(Slot, Addr)>()
  for slot, finding in @findings {
    if slot.provider == provider and finding.progress is :propagating(_) and not @halts.has(slot) {
      waiting.push((slot, finding.address))
    }
  }

  waiting
}

// Takes what a poll of DNS found, unless a visit has found something else meanwhile.
fn State.report_poll(edit self, slot: Slot, finding: Finding) -> LogLine? {
  claim @has_only_taken(old self, slot, finding)
  claim @findings.get(slot) == (old @findings).get(slot)
    or ((old @findings).get(slot) is some(earlier)
      and earlier.address == finding.address
      and earlier.progress is :propagating(_))

  if @progress_toward(slot, finding.address) is not :propagating(_) { return none }
  @record(slot, finding)
}

spec fn State.has_same_rounds(self, earlier: State) -> Bool {
  @round == earlier.round
    and @standings == earlier.standings
    and @grace_rounds == earlier.grace_rounds
}

// The rounds and the findings haven't changed, except that this slot may now have this finding.
spec fn State.has_only_taken(self, earlier: State, slot: Slot, finding: Finding) -> Bool {
  @has_same_rounds(earlier) and every each: Slot {
    @findings.get(each) == earlier.findings.get(each)
      or (each == slot and @findings.get(each) == finding)
  }
}

// Returns a line for the log if the finding is new.
fn State.record(edit self, slot: Slot, finding: Finding) -> LogLine? {
  if @findings.get(slot) == finding { return none }
  @findings[slot] = finding
  @announce()

  var news: LogLine =
    "name {slot.target.host} at {slot.provider} for {finding.address}: {label(finding.progress)}"
  if finding.progress.problem() is some(problem) { news.add(": {problem}") }
  news
}

fn State.note_halt(edit self, slot: Slot, problem: Str) {
  claim @has_same_rounds(old self) and @findings == old @findings and @halts.has(slot)

  @halts[slot] = problem
  @announce()
}

fn State.note_edit(edit self, recent: RecentEdit) {
  claim @has_same_rounds(old self) and @findings == old @findings

  @edits[recent.slot] = recent
  @announce()
}

fn State.forget_edit(edit self, slot: ZonedSlot) {
  claim @has_same_rounds(old self) and @findings == old @findings

  _ = @edits.swap_remove(slot)
  @announce()
}

fn State.note_pause(edit self, provider: Str, until: Moment) {
  claim @has_same_rounds(old self) and @findings == old @findings

  @pauses[provider] = until
  @announce()
}

// A finding counts only while the address that it's about is agreed, or is being ridden on.
pub fn State.progress(self, slot: Slot) -> Progress {
  claim if result is :current {
    @findings.get(slot) is some(finding)
      and finding.progress is :current
      and @standing(slot.target.family).address is some(newest)
      and finding.address == newest
  }

  // Only a grace lets a name be current with no majority.
  claim if result is :current and @agreed_address(slot.target.family) is none {
    1 <= @standing(slot.target.family).bad_rounds <= @grace_rounds
  }

  claim if @standing(slot.target.family).address is none { result is :no_address | :halted(_) }
  claim if @halts.has(slot) { result is :halted(_) }

  if @halts.get(slot) is some(problem) { return :halted(problem) }
  shown = @standing(slot.target.family).address else return :no_address
  @progress_toward(slot, shown)
}

fn State.progress_toward(self, slot: Slot, address: Addr) -> Progress {
  if @findings.get(slot) is some(finding) and finding.address == address {
    finding.progress
  } else {
    :queued
  }
}

fn State.noted_pauses(self) -> Map<Text, Moment> { @pauses }
fn State.revision(self) -> Int { @changes }
fn State.snapshot(self) -> State { self }

fn State.announce(edit self) {
  @changes += 1
  changed.wake_all()
}

pub fn verdict(round: [Testimony], family: Family) -> Verdict {
  vote.decide(family, round.filter(each => each.family == family).map(each => each.seen))
}

fn headline(round: [Testimony], family: Family) -> LogLine? {
  if not round.any(each => each.family == family) { return none }
  line: LogLine = "{family}: {verdict(round, family)}"
  line
}
