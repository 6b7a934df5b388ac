import system { FakeDisk }
import tasks
import ./address { PublicAddress }
import ./dyndns { Outcome }

with Fs, Disk, FileInfo, FileControl = FakeDisk.new()

const vpn = HostName("vpn.example.com")
const home: PublicAddress = :v4(0x0808_0808)

fn new_file() -> HistoryFile {
  io.make_folders("state")
  HistoryFile.new("state", "dyn")
}

test "with no file, there's no history" { expect new_file().recall() == History {} }

test "a history is recalled as it was saved" (updates: List<(Bool, Outcome)>, is_paused: Bool) {
  var history = History {}
  for (is_vpn, outcome) in updates {
    history.note(if is_vpn { vpn } else { HostName("mail") }, home, outcome, Clock.monotonic())
    _ = tasks.sleep(1m)
  }

  if is_paused { history.paused_until = Clock.monotonic() + 30m }
  file = new_file()
  file.save(history)
  _ = tasks.sleep(10m)
  expect file.recall() == history
}

test "a file that's cut short, or has any byte changed, halts the entry" {
  var history = History {}
  history.note(vpn, home, :accepted, Clock.monotonic())
  history.note(vpn, home, :halts_name("nohost"), Clock.monotonic())
  file = new_file()
  file.save(history)
  whole = io.read(file.path)
  for at in 0..whole.size {
    var changed = copy whole
    changed[at] ^= 1
    for contents in [changed, copy whole[..at]] {
      io.save(file.path, contents)
      expect file.recall().entry_halt == damage
    }
  }
}

test "a date that's set back makes no wait longer than a new one" {
  now = Clock.monotonic()
  var history = History { paused_until: now + 30m }
  history.note(vpn, home, :accepted, now - 10m)
  recalled = Saved.of(history, now, Clock.now()).history(Clock.now() - 100h, now)
  expect recalled.last_updates.get(vpn)?.ended_at == now and recalled.paused_until == now + 24h
}
