// What the scenes share: a config, a service behind the retirer, and callers on other machines.
import addr
import bytes
import net
import tasks
import server/scenarios { host, read_file_bytes, run_command }
import ./caller { Caller }
import ./history { History }
import ./main

pub const backend_port: net.Port = 9000

// One service, which is stopped after a quiet minute and is unused after trials of 20s and 40s.
// The scene itself calls from 127.0.0.1, to see whether the program has started.
pub const brisk = """
  \{
    "check_every": "1s",
    "command_timeout": "10s",
    "policy": \{
      "health_checkers": ["10.0.0.3", "127.0.0.1"],
      "quiet_period": "1m", "first_trial": "20s", "between_trials": "10s", "trials": 2
    },
    "services": [\{
      "name": "payroll",
      "ports": [\{ "listen": ":8090", "backend": "127.0.0.1:9000" }],
      "stop": "halt", "start": "boot"
    }]
  }
  """

// The service, which sends back all that it's sent, and the shell that runs its commands.
pub shared port Payroll = FakePayroll {
  is_up,
  set_up,
  changes,
  commands,
  add_command,
  quirk,
  set_quirk,
}

pub type Quirk =
  | well_behaved
  | stop_fails
  | stop_does_nothing
  | stop_hangs
  | start_fails
  | start_does_nothing

pub type FakePayroll {
  changes: tasks.Notify,
  is_up: Bool = true,
  commands: List<Text> = [],
  quirk: Quirk = :well_behaved,
}

pub fn FakePayroll.new() -> FakePayroll { FakePayroll { changes: tasks.Notify.new() } }

fn FakePayroll.is_up(self) -> Bool { @is_up }

fn FakePayroll.set_up(edit self, is_up: Bool) {
  @is_up = is_up
  @changes.wake_all()
}

fn FakePayroll.changes(self) -> tasks.Notify { @changes }

fn FakePayroll.commands(self) -> Text { @commands.join(" ") }

fn FakePayroll.add_command(edit self, line: Str) { @commands.push(line) }

fn FakePayroll.quirk(self) -> Quirk { @quirk }

fn FakePayroll.set_quirk(edit self, quirk: Quirk) { @quirk = quirk }

// Each command takes two seconds, and has its effect after one.
fn shell() -> u8 {
  [_, line] = Env.args() else panic("expected sh -c LINE")
  Payroll.add_command(line)
  if tasks.sleep(1s) is not :woke { return 1 }
  match (line.text(), Payroll.quirk()) {
    ("halt", :stop_fails) | ("boot", :start_fails) => return 1
    ("halt", :stop_does_nothing) | ("boot", :start_does_nothing) => {}
    ("halt", :stop_hangs) => {
      Payroll.set_up(false)
      _ = tasks.sleep(1h)
    }
    else => Payroll.set_up(line == "boot")
  }

  _ = tasks.sleep(1s)
  0
}

fn serve_backend() {
  while not tasks.is_canceled() and Payroll.changes().wait_until(() => Payroll.is_up()) {
    listener = net.listen("127.0.0.1", backend_port) catch e { panic("{e}") }
    tasks.cancel_when(
      () => tasks.workers(
        () => listener.next_client(),
        client => {
          echo(client) catch _ {}
        },
      ),
      () => { _ = Payroll.changes().wait_until(() => not Payroll.is_up()) },
    )
  }
}

fn echo(client: net.Conn) {
  while client.next() is some(chunk) { client.add(chunk) }
}

pub fn play(config: Str = brisk, scene: fn()) {
  scenarios.run(
    main.main,
    settings: ["--config", "retirer.json", "--data", "data", "run"],
    files: [("retirer.json", config)],
    other_programs: _ => shell(),
    beside: serve_backend,
    () => {
      expect host("desk").address() == "10.0.0.2" and host("monitor").address() == "10.0.0.3"
      scene()
    },
  )
}

// Sends a message from a machine, and returns the whole answer, or none if the call broke off.
pub fn call(machine: Str, message: Str = "hello", port: net.Port = 8090) -> Text? {
  host(machine).run_function(() => exchange(message, port) catch _ { none })
}

fn exchange(message: Str, port: net.Port) -> Text? {
  connection = net.connect("server", port)
  (answer, _) = tasks.all(
    () => read_to_end(connection),
    () => {
      connection.add(message)
      Net.shutdown(connection)
    },
  )
  answer.into_text()
}

fn read_to_end(connection: net.Conn) -> List<u8> {
  var all = List<u8>()
  while connection.next() is some(chunk) { all.extend(chunk) }
  all
}

// Holds a connection open from a machine, and sends nothing.
pub fn stay_connected(machine: Str, length: Duration) {
  host(machine).run_function(() => {
    _connection = net.connect("server", 8090) catch e { panic("{e}") }
    _ = tasks.sleep(length)
  })
}

fn address_of(machine: Str) -> addr.Addr {
  addr.parse(host(machine).address()) else panic("not an address")
}

pub fn saved_caller(machine: Str) -> Caller { saved().callers[address_of(machine)] }

// How many calls a restart would remember from a machine.
pub fn saved_calls(machine: Str) -> Int { saved().callers.get(address_of(machine))?.calls else 0 }

// The service's history, as a restart would find it.
pub fn saved() -> History {
  bytes.try_decode<History>(read_file_bytes("data/payroll.history") else panic("nothing is saved"))
    else panic("the history is damaged")
}

pub fn report() -> Text {
  result = run_command("--config retirer.json --data data report")
  expect result.exit_code == 0 and result.stderr == ""
  result.stdout
}
