// The status file, which shows the board to people and to monitors.
import addr { Addr }
import io
import json { Json }
import tasks
import ./address { Family }
import ./board { Board, State, Testimony }

// Changes that come closer together than this share one save.
const save_gap = 1s
const retry_gap = 10s

pub data Status { updated_at: Moment, addresses: List<AddressStatus>, witnesses: List<Testimony> }
pub data AddressStatus { family: Family, address: Addr?, verdict: Text }
pub Status is Json

pub fn describe(state: State, now: Moment) -> Status {
  families = Family.all.filter(family => state.round.any(each => each.family == family))
  addresses = families.map(family => {
    verdict = board.verdict(state.round, family)
    AddressStatus { family, address: verdict.address(), verdict: "{verdict}" }
  })

  Status { updated_at: now, addresses, witnesses: state.round }
}

pub fn save(file: Path) {
  io.save(file, json.pretty(json.encode(describe(Board.snapshot(), Clock.now()))) + "\n")
}

// Saves after each change until it's canceled. A failing disk doesn't stop the publishing.
pub fn keep_saving(file: Path) {
  var saved: Int? = none
  while board.changed.wait_until(forever, () => saved != Board.revision()) {
    revision = Board.revision()
    is_saved = try_save(file)
    if is_saved { saved = revision }
    if tasks.sleep(if is_saved { save_gap } else { retry_gap }) is not :woke { return }
  }
}

pub fn try_save(file: Path) -> Bool {
  save(file) catch e {
    Log.line("can't save the status: {e}")
    return false
  }

  true
}
