// retirer run --config FILE --data FOLDER
// retirer report --config FILE --data FOLDER
import cli
import error
import io
import settings
import sockets
import ./config { Service }
import ./daemon
import ./report { Subject }
import ./store

// Relays calls to old services, and retires those that nobody uses.
data Options {
  config: cli.File,  // the services, and the policy for retiring them
  data: cli.File,    // the folder that keeps what has been learned
  command: Command,
}

type Command =
  | run     // relay calls and hold trials, until it's told to stop
  | report  // list the remaining callers, and the services that are ready for removal

Options is cli.Cli {
  config as "--config FILE", data as "--data FOLDER", command as "COMMAND"
}

const shutdown_time = 10s

fn run(services: [Service], folder: Path) {
  _ = sockets.until_signal([:int, :term, :hup], shutdown_time, () => daemon.run(services, folder))
}

fn print_report(services: [Service], folder: Path) {
  if not io.exists(folder) { fail error.other("there's no folder {folder.display()}") }
  subjects = services.map(service => {
    history = store.load(folder, service)
    two_saves_ago = Clock.now() - service.check_every * (2 * daemon.checks_per_save)
    is_watched = history.last_check is some(checked) and checked >= two_saves_ago
    Subject { name: service.name, policy: service.policy, history, is_watched }
  })

  io.write_stdout(report.write(subjects))
}

fn main() -> u8 {
  options = cli.read<Options>("retirer") catch e { return cli.report(e) }
  services = settings.load(() => config.read(cli.given<Options>().config.path())) catch e {
    return io.report(2, "retirer: {e}")
  }

  {
    match options.command {
      :run => run(services, options.data.path())
      :report => print_report(services, options.data.path())
    }
  } catch e {
    return io.report(1, "retirer: {e}")
  }

  0
}
