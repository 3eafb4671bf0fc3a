// What the scenes share: a config, a service behind the retirer, and callers on other machines.
import addr
import bytes
import net
import tasks
import server/scenarios { host, read_file_bytes, run_command }
import ./history { History }
import ./main

pub const backend_port: net.Port = 9000

// One service, which is stopped after a quiet minute and is unused after trials of 20s and 40s.
// The scene itself calls from 127.0.0.1, to see whether the program has started.
pub const brisk = """
  \{
    "check_every": "1s",
    "command_timeout": "10s",
    "policy": \{
      "health_checkers": ["10.0.0.3", "127.0.0.1"],
      "quiet_period": "1m", "first_trial": "20s", "between_trials": "10s", "trials": 2
    },
    "services": [\{
      "name": "payroll",
      "ports": [\{ "listen": ":8090", "backend": "127.0.0.1:9000" }],
      "stop": "halt", "start": "boot"
    }]
  }
  """

// Sends back all that it's sent.
fn serve_backend() {
  listener = net.listen("127.0.0.1", backend_port) catch e { panic("{e}") }
  tasks.workers(
    () => listener.next_client(),
    client => {
      echo(client) catch _ {}
    },
  )
}

fn echo(client: net.Conn) {
  while client.next() is some(chunk) { client.add(chunk) }
}

pub fn play(config: Str = brisk, scene: fn()) {
  scenarios.run(
    main.main,
    settings: ["--config", "retirer.json", "--data", "data", "run"],
    files: [("retirer.json", config)],
    beside: serve_backend,
    () => {
      expect host("desk").address() == "10.0.0.2" and host("monitor").address() == "10.0.0.3"
      scene()
    },
  )
}

// Sends a message from a machine, and returns the whole answer, or none if the call broke off.
pub fn call(machine: Str, message: Str = "hello", port: net.Port = 8090) -> Text? {
  host(machine).run_function(() => exchange(message, port) catch _ { none })
}

fn exchange(message: Str, port: net.Port) -> Text? {
  connection = net.connect("server", port)
  (answer, _) = tasks.all(
    () => read_to_end(connection),
    () => {
      connection.add(message)
      Net.shutdown(connection)
    },
  )
  answer.into_text()
}

fn read_to_end(connection: net.Conn) -> List<u8> {
  var all = List<u8>()
  while connection.next() is some(chunk) { all.extend(chunk) }
  all
}

// How many calls a restart would remember from a machine.
pub fn saved_calls(machine: Str) -> Int {
  address = addr.parse(host(machine).address()) else panic("not an address")
  saved().callers.get(address)?.calls else 0
}

// The service's history, as a restart would find it.
pub fn saved() -> History {
  bytes.try_decode<History>(read_file_bytes("data/payroll.history") else panic("nothing is saved"))
    else panic("the history is damaged")
}

pub fn report() -> Text {
  result = run_command("--config retirer.json --data data report")
  expect result.exit_code == 0 and result.stderr == ""
  result.stdout
}
