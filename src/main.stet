import cli
import io
import settings
import sockets
import tasks
import ./board { Board, Slot }
import ./cloudflare { Cloudflare }
import ./config { Config, Entry }
import ./dyndns
import ./history_file { HistoryFile }
import ./poller { Poller }
import ./publisher { Publisher }
import ./resolver { Resolver }
import ./status { Remembered, StatusFile }
import ./updater { Updater }
import ./witness { Witness }

// So the claims on `reconcile` and its callers cover every call to a provider.
claim never uses Cloudflare.list except [Publisher.reconcile]
claim never uses Cloudflare.apply except [Publisher.reconcile]

claim never uses Publisher.reconcile except [Publisher.visit]
claim never uses Publisher.visit except [Publisher.keep_publishing]

// And those on `Updater.visit` cover every update.
claim never uses dyndns.Service.update except [Updater.visit]

claim never uses network except [
  dyndns.Service.update,
  Cloudflare.list,
  Cloudflare.apply,
  Witness.ask,
  Resolver.look_up,
]

// And so the claims on `keep_asking`, `visit` and `poll` cover every round and finding.
claim never uses Board.hear except [witness.keep_asking]
claim never uses Board.report_visit except [Publisher.visit, Updater.visit]
claim never uses Board.start_polling except [Publisher.visit]
claim never uses Board.report_poll except [Poller.poll]

// Keeps host names pointed at this office's changing internet addresses.
data Options {
  config: cli.File,  // the JSON file that lists the witnesses, providers and names
  state: cli.File,   // the folder to keep status.json in
  resume: Text?,     // lift the halts of the dyndns2 entry with this name, and exit
}

Options is cli.Cli {
  config as "--config FILE", state as "--state FOLDER", resume as "--resume NAME"
}

// What keeps one provider entry's names up to date.
type Keeper = cloudflare(Publisher) | dyndns2(Updater)

fn Keeper.new(entry: Entry, setup: Config, folder: Path) -> Keeper {
  match entry {
    :cloudflare(each) => :cloudflare(Publisher.new(each, setup.mark, setup.timing, folder))
    :dyndns2(each) => :dyndns2(Updater.new(each, setup.timing, folder))
  }
}

fn Keeper.carry_on(edit self, earlier: Remembered) {
  match edit self {
    :cloudflare(each) => each.carry_on(earlier)
    :dyndns2(each) => each.carry_on(earlier)
  }
}

fn Keeper.keep_names(edit self) {
  match edit self {
    :cloudflare(each) => each.keep_publishing()
    :dyndns2(each) => each.keep_updating()
  }
}

// Works until it's canceled. It fails only if it can't start.
fn run(setup: Config, folder: Path) {
  witnesses = setup.witnesses.map(entry => Witness.new(entry))
  var keepers = setup.entries.map(entry => Keeper.new(entry, setup, folder))
  pollers = setup.entries.filter_map(entry => Poller.for_entry(entry))

  _lock = lock_folder(folder)
  slots = setup.entries.flat_map(entry => {
    provider = entry.account().name
    entry.targets().map(target => Slot { provider, target })
  })

  status_file = StatusFile { path: "{folder}/status.json", slots }
  earlier = status_file.recall()
  with Board = board.State.new(setup.grace_rounds, earlier.throttled_until, earlier.recent_edits) {
    for edit each in keepers { each.carry_on(earlier) }
    status_file.save()

    _ = tasks.all(
      () => tasks.each(edit keepers, (_, each) => each.keep_names()),
      () => tasks.map(pollers, each => each.keep_polling(setup.timing.poll_every)),
      () => witness.keep_asking(witnesses, setup.timing.ask_every),
      () => status_file.keep_saving(),
    )
    as_cleanup(() => { _ = status_file.try_save() })
  }
}

fn lift_halts(setup: Config, folder: Path, name: Str) {
  claim never uses network

  if not setup.entries.any(entry => entry is :dyndns2(each) and each.account.name == name) {
    fail settings.invalid("--resume", "there's no dyndns2 entry named {name}")
  }

  _lock = lock_folder(folder)
  file = HistoryFile.new(folder, name)
  file.save(file.recall().without_halts())
}

fn lock_folder(folder: Path) -> io.Lock {
  io.make_folders(folder)
  io.lock("{folder}/lock", 0s) catch io.Error { reason: :busy, .. } {
    fail settings.invalid("--state", "another worker is using that folder")
  }
}

fn main() -> u8 {
  options = cli.read<Options>("address-publisher") catch e { return cli.report(e) }
  folder = options.state.path()
  (_, received) = {
    setup = settings.load(() => config.read_file(cli.given<Options>().config.path()))
    if options.resume is some(name) {
      lift_halts(setup, folder, name)
      return 0
    }

    sockets.until_signal([:int, :term, :hup], 5s, () => run(setup, folder))
  } catch e {
    return io.report(2, "address-publisher: {e}")
  }

  if received is some(signal) { Signals.exit_with_signal(signal) }
  0
}
