// retirer run --config FILE --data FOLDER
import cli
import io
import settings
import sockets
import ./config
import ./daemon

// Relays calls to old services, and retires those that nobody uses.
data Options {
  config: cli.File,  // the services, and the policy for retiring them
  data: cli.File,    // the folder that keeps what has been learned
  command: Command,
}

type Command =
  | run  // relay calls and hold trials, until it's told to stop

Options is cli.Cli {
  config as "--config FILE", data as "--data FOLDER", command as "COMMAND"
}

const shutdown_time = 10s

fn main() -> u8 {
  options = cli.read<Options>("retirer") catch e { return cli.report(e) }
  services = settings.load(() => config.read(cli.given<Options>().config.path())) catch e {
    return io.report(2, "retirer: {e}")
  }

  match options.command {
    :run => {
      _ = sockets.until_signal(
        [:int, :term, :hup],
        shutdown_time,
        () => daemon.run(services, options.data.path()),
      )
    }
  } catch e {
    return io.report(1, "retirer: {e}")
  }

  0
}
