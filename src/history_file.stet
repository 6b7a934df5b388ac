// Carries a dyndns2 entry's history from one run to the next.
import addr { Addr }
import crc
import io
import json { Json, RawJson }
import ./history { Doubt, History, Update }
import ./http_reply
import ./name { HostName }

pub type HistoryFile { path: Path }

// Damage that left valid JSON could otherwise lift a halt, by changing a letter of its name.
data Sealed { crc32: u32, history: RawJson }
Sealed is Json { is_saved = true }

data Saved {
  last_updates: List<SavedUpdate>,
  name_halts: Map<HostName, Text>,
  entry_halt: Text?,
  paused_until: Moment?,
}

Saved is Json { is_saved = true }

data SavedUpdate { host: HostName, address: Addr, ended_at: Moment, doubt: Doubt? }

const damage = "the saved updates and halts were damaged, so a recent update may be repeated"

pub fn HistoryFile.new(folder: Path, entry: Str) -> HistoryFile {
  HistoryFile { path: "{folder}/updates-{entry.percent_encode()}.json" }
}

pub fn HistoryFile.save(self, history: History) {
  claim if succeeds { io.save returned _ }

  saved = json.encode_raw(Saved.of(history, Clock.monotonic(), Clock.now()))
  io.save(@path, json.encode(Sealed { crc32: crc.crc32(0, saved.text()), history: saved }))
}

pub fn HistoryFile.recall(self) -> History {
  contents = io.read(@path) catch io.Error { reason: :missing, .. } { return History {} }
  saved = unseal(contents) else return History { entry_halt: damage }
  saved.history(Clock.now(), Clock.monotonic())
}

fn unseal(contents: [u8]) -> Saved? {
  sealed = json.decode_saved<Sealed>(contents) catch _ { return none }
  if crc.crc32(0, sealed.history.text()) != sealed.crc32 { return none }
  json.decode_saved<Saved>(sealed.history.text()) catch _ { return none }
}

fn Saved.of(history: History, now: MonotonicTime, date: Moment) -> Saved {
  Saved {
    last_updates: history.last_updates.map((host, update) => SavedUpdate {
      host,
      address: update.address,
      ended_at: date + (update.ended_at - now),
      doubt: update.doubt,
    }),
    name_halts: history.name_halts,
    entry_halt: history.entry_halt,
    paused_until: history.paused_until.map(until => date + (until - now)),
  }
}

// The date may have been set back, so no wait is taken to be longer than a new one.
fn Saved.history(self, date: Moment, now: MonotonicTime) -> History {
  History {
    last_updates: Map.of(
      @last_updates,
      update => (
        update.host,
        Update {
          address: update.address,
          ended_at: now - max(date - update.ended_at, 0s),
          doubt: update.doubt,
        },
      ),
    ),
    name_halts: @name_halts,
    entry_halt: @entry_halt,
    paused_until: @paused_until.map(until => now + min(until - date, http_reply.longest_pause)),
  }
}
