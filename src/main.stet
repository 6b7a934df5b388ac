import cli
import io
import settings
import ./config

// Keeps host names pointed at this office's changing internet addresses.
data Options {
  config: cli.File,  // the JSON file that lists the witnesses, providers and names
}

Options is cli.Cli { config as "--config FILE" }

fn main() -> u8 {
  _ = cli.read<Options>("address-publisher") catch e { return cli.report(e) }
  _ = settings.load(() => config.read_file(cli.given<Options>().config.path())) catch e {
    return io.report(2, "address-publisher: {e}")
  }

  0
}
