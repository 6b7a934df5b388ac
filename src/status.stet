// The status file, which shows the board to people and to monitors.
import addr { Addr }
import io
import json { Json }
import tasks
import ./address { Family }
import ./board { Board, RecentEdit, Slot, State, Testimony }

// Changes that come closer together than this share one save.
const save_gap = 1s
const retry_gap = 10s

pub data Status {
  updated_at: Moment,
  lagging: List<Text>,
  names: List<NameStatus>,
  throttled_until: Map<Text, Moment>,
  recent_edits: List<RecentEdit>,
  addresses: List<AddressStatus>,
  witnesses: List<Testimony>,
}

pub data NameStatus { name: Text, family: Family, provider: Text, state: Text, problem: Text? }
pub data AddressStatus { family: Family, address: Addr?, verdict: Text, bad_rounds: Int }
pub Status is Json

pub fn describe(state: State, slots: [Slot], now: Moment) -> Status {
  // Each name is shown as current if the board says so, and as lagging if it doesn't.
  claim result.names.size == slots.size
  claim every at, slot in slots { result.names[at].is_about(slot, state) }
  claim every slot in slots {
    state.progress(slot) is :current or result.lagging.has(Text(slot.target.host))
  }

  claim every entry in result.addresses {
    entry.address == state.standing(entry.family).address
      and entry.bad_rounds == state.standing(entry.family).bad_rounds
  }

  var throttled_until = state.pauses
  throttled_until.retain((_, until) => until > now)

  var lagging = Set<Text>(), names = List<NameStatus>()
  for done, slot in slots {
    invariant names.size == done
    invariant every at in 0..done {
      state.progress(slots[at]) is :current or lagging.has(Text(slots[at].target.host))
    }

    var progress = state.progress(slot)
    if progress is :queued | :unconfirmed and throttled_until.has(slot.provider) {
      progress = :throttled
    }

    name = Text(slot.target.host)
    if progress is not :current { lagging.add(name) }
    names.push(NameStatus {
      name,
      family: slot.target.family,
      provider: slot.provider,
      state: board.label(progress),
      problem: progress.problem(),
    })
  }

  families = Family.all.filter(family => state.round.any(each => each.family == family))
  addresses = families.map(family => {
    verdict = board.verdict(state.round, family)
    standing = state.standing(family)
    AddressStatus {
      family,
      address: standing.address,
      verdict: "{verdict}",
      bad_rounds: standing.bad_rounds,
    }
  })

  Status {
    updated_at: now,
    lagging: lagging.keys(),
    names,
    throttled_until,
    recent_edits: state.edits.values().filter(recent => recent.give_up_at > now),
    addresses,
    witnesses: state.round,
  }
}

pub spec fn NameStatus.is_about(self, slot: Slot, state: State) -> Bool {
  @name == Text(slot.target.host)
    and @family == slot.target.family
    and @provider == slot.provider
    and (@state == "current") == (state.progress(slot) is :current)
}

pub data StatusFile { path: Path, slots: List<Slot> }

pub fn StatusFile.save(self) {
  status = describe(Board.snapshot(), @slots, Clock.now())
  io.save(@path, json.pretty(json.encode(status)) + "\n")
}

// The part of the file that the next run reads.
pub data Remembered { throttled_until: Map<Text, Moment>, recent_edits: List<RecentEdit> = [] }
pub Remembered is Json { is_saved = true }

// This isn't above zero if the provider has no pause, or its pause is over.
pub fn Remembered.pause_left(self, provider: Str) -> Duration {
  @throttled_until.get(provider).map(until => until - Clock.now()) else 0s
}

// What the last run was waiting for. A damaged file isn't worth leaving the names stale for.
pub fn StatusFile.recall(self) -> Remembered {
  nothing = Remembered { throttled_until: Map() }
  saved = io.read(@path) catch io.Error { reason: :missing, .. } { return nothing }
  json.decode<Remembered>(saved) catch e {
    Log.line("the last status is damaged, so any pauses and edits in it are forgotten: {e}")
    nothing
  }
}

// Saves after each change until it's canceled. A failing disk doesn't stop the publishing.
pub fn StatusFile.keep_saving(self) {
  var saved: Int? = none
  while board.changed.wait_until(forever, () => saved != Board.revision()) {
    revision = Board.revision()
    pauses = Board.noted_pauses()
    is_saved = @try_save()
    if is_saved { saved = revision }

    // A new pause is saved at once, since the next run has to keep to it.
    gap = if is_saved { save_gap } else { retry_gap }
    _ = board.changed.wait_until(gap, () => Board.noted_pauses() != pauses)
    if tasks.is_canceled() { return }
  }
}

pub fn StatusFile.try_save(self) -> Bool {
  @save() catch e {
    Log.line("can't save the status: {e}")
    return false
  }

  true
}
