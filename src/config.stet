// The operator's config file.
import addr
import json { Json }
import net
import settings
import system
import time
import ./habits { Habit }
import ./policy { Count, Declaration, Gap, Length, Policy }

// A service's name is also part of a file's name.
pub type Name = Text where is_name(it), "must be 1 to 100 lower-case letters, digits, - and _"

fn is_name(text: Str) -> Bool {
  1 <= text.size <= 100 and text.bytes.all(byte => byte is 'a'..='z' | '0'..='9' | '-' | '_')
}

// Callers connect to `host` and `port`, and the service itself is at `backend`.
pub data Route { host: net.Host, port: net.Port, backend: settings.Peer }

// Where it listens, as a history has it.
pub fn Route.address(self) -> Text { "{@host}:{@port}" }

// Whether this route would get calls that went to another's `address`, however each is spelled.
pub fn Route.overlaps(self, address: Str) -> Bool {
  (host, port) = address.cut_last(':')
  port == "{@port}" and (includes(host, @host) or includes(@host, host))
}

// Whether listening at `host` is also listening at `other`.
fn includes(host: Str, other: Str) -> Bool {
  meanings_of(other).any(meaning => match plain_spelling(host)[..] {
    "::" => true
    "" | "0.0.0.0" => not meaning.contains(":")
    else => meanings_of(host).has(meaning)
  })
}

pub data Service {
  name: Name,
  routes: List<Route>,
  stop: system.Setting,
  start: system.Setting,
  policy: Policy,
  check_every: Duration,
  command_timeout: Duration,
}

pub fn Service.log(self, message: LogLine) { Log.line("{system.unquoted_line(@name)}: {message}") }

// A length of time as a config gives it, such as "35d".
type Period { length: Length }

Period is Shown {
  fn text(self) -> Text { time.format_duration(@length) }
}

Period is FromText {
  misfit = "must be a length of time, such as 90s, 12h or 35d"

  fn read(text: Str) -> Period? {
    Period { length: try Length.of(try time.parse_duration(text)) }
  }
}

// How much of a day may go unwatched, such as "10m".
type Allowance { gap: Gap }

Allowance is Shown {
  fn text(self) -> Text { time.format_duration(@gap) }
}

Allowance is FromText {
  misfit = "must be a length of time from 0s to 1h"

  fn read(text: Str) -> Allowance? { Allowance { gap: try Gap.of(try time.parse_duration(text)) } }
}

// How long a user is remembered, such as "90d". The key isn't an optional, because a null would
// look like "for ever", and yet leave the common setting in force.
type Retention { length: Length? = none }

Retention is Shown {
  fn text(self) -> Text { @length.map(length => time.format_duration(length)) else "" }
}

Retention is FromText {
  misfit = "must be a length of time above zero, such as 90d"

  fn read(text: Str) -> Retention? { Retention { length: (try Period.read(text)).length } }
}

// A network such as "10.0.9.0/24", or a single address.
type Checker { network: addr.Net }

Checker is Shown {
  fn text(self) -> Text { "{@network}" }
}

Checker is FromText {
  misfit = "must be an IP address or a network, such as 10.0.9.0/24"

  fn read(text: Str) -> Checker? {
    address = addr.parse(text) else return Checker { network: try addr.parse_net(text) }
    Checker { network: try addr.Net.new(address, 8 * address.bytes().size) }
  }
}

// What the file says for all services, or for one.
data PolicyEntry {
  health_checkers: List<Checker> = [],
  quiet_period: Period?,
  first_trial: Period?,
  between_trials: Period?,
  trials: Count?,
  missed_visits: Count?,
  allowed_gap: Allowance?,
  forget_after: Retention = Retention {},
}

fn PolicyEntry.over(self, base: Policy) -> Policy {
  Policy {
    health_checkers: base.health_checkers + @health_checkers.map(checker => checker.network),
    quiet_period: @quiet_period?.length else base.quiet_period,
    first_trial: @first_trial?.length else base.first_trial,
    between_trials: @between_trials?.length else base.between_trials,
    trials: @trials else base.trials,
    missed_visits: @missed_visits else base.missed_visits,
    allowed_gap: @allowed_gap?.gap else base.allowed_gap,
    forget_after: @forget_after.length else base.forget_after,
  }
}

type Due { habit: Habit }

Due is Shown {
  fn text(self) -> Text { @habit.text() }
}

Due is FromText {
  misfit =
    "must be like weekly Mon, monthly 15, quarterly Apr 5, half-yearly Jan 5 or yearly Jan 20"

  fn read(text: Str) -> Due? { Due { habit: try Habit.parse(text) } }
}

data CallerEntry { name: Name, address: addr.Addr, due: List<Due> = [], missed_visits: Count? }

fn with_callers(take policy: Policy, entries: [CallerEntry]) -> Policy {
  for entry in entries {
    name = entry.name
    address = entry.address.unmapped()  // An IPv4 caller is seen as one, even on an IPv6 port.
    if policy.declared.has(address) {
      fail settings.invalid("callers", "{name} has an address that's already declared")
    }

    if policy.is_health_checker(address) {
      fail settings.invalid("callers", "{name} has the address of a health checker")
    }

    policy.declared[address] = Declaration {
      name,
      habits: habits.in_order(entry.due.map(due => due.habit)),
      missed_visits: entry.missed_visits,
    }
  }

  policy
}

data RouteEntry { listen: system.Setting, backend: system.Setting }

data ServiceEntry {
  name: Name,
  ports: List<RouteEntry>,
  stop: system.Setting,
  start: system.Setting,
  policy: PolicyEntry?,
  callers: List<CallerEntry> = [],
}

data ConfigFile is Json {
  services: List<ServiceEntry>,
  policy: PolicyEntry?,
  check_every: Period = Period { length: 5s },
  command_timeout: Period = Period { length: 2m },
}

// Call this inside `settings.load`.
pub fn read(path: Path) -> List<Service> {
  file = settings.read_json<ConfigFile>(path)
  if file.services.is_empty() { fail settings.invalid("services", "there are none") }

  // A day only counts as watched if there's a check on the day after it.
  if file.check_every.length > 1h { fail settings.invalid("check_every", "can't be over 1h") }

  common = file.policy?.over(Policy {}) else Policy {}
  services = file.services.map(entry => Service {
    name: entry.name,
    routes: entry.ports.map(read_route),
    stop: entry.stop,
    start: entry.start,
    policy: with_callers(entry.policy?.over(common) else common, entry.callers),
    check_every: file.check_every.length,
    command_timeout: file.command_timeout.length,
  })

  check_services(services)
  check_routes(services.flat_map(service => service.routes))
  services
}

fn read_route(entry: RouteEntry) -> Route {
  (host, port) = settings.parse_address(entry.listen)
    else fail settings.invalid("listen", "{entry.listen} isn't HOST:PORT or :PORT")
  backend = settings.parse_peer(entry.backend)
    else fail settings.invalid("backend", "{entry.backend} isn't HOST:PORT")

  // Any free port would be one that no caller knows, and the service would look unused.
  if port.number() == 0 { fail settings.invalid("listen", "the port can't be 0") }
  Route { host, port, backend }
}

fn check_services(services: [Service]) {
  var names = Set<Text>(), owners = Map<Text, Text>()
  for service in services {
    name = service.name
    if not names.add(name) { fail settings.invalid("services", "two are named {name}") }
    if service.routes.is_empty() { fail settings.invalid("ports", "{name} has none") }
    if service.stop.is_blank() or service.start.is_blank() {
      fail settings.invalid("services", "{name} needs both a stop and a start command")
    }

    // Stopping the quiet one would cut off the other's users.
    for route in service.routes {
      for host in meanings_of(route.backend.host) {
        backend = "{host}:{route.backend.port}"
        if owners.get_or_insert(backend, name) != name {
          fail settings.invalid("backend", "two services are at {backend}")
        }
      }
    }
  }
}

fn check_routes(routes: [Route]) {
  for index, route in routes {
    backend = route.backend
    if routes.any(other => other.listens_at(backend.host, backend.port)) {
      fail settings.invalid(
        "backend",
        "the retirer itself listens at {backend.host}:{backend.port}",
      )
    }

    for earlier in routes[..index] {
      if earlier.port == route.port and earlier.host[..] == route.host[..] {
        fail settings.invalid("listen", "{route.host}:{route.port} is there twice")
      }
    }
  }
}

// This catches the usual ways to make a loop.
fn Route.listens_at(self, host: Str, port: net.Port) -> Bool {
  is_every_address = @host[..] is "" | "0.0.0.0" | "::"
  @port == port and meanings_of(host).any(meaning => {
    meanings_of(@host).has(meaning) or (is_every_address and net.is_loopback(meaning))
  })
}

// Where a connection to `host` may go, each in one spelling. No name is looked up.
fn meanings_of(host: Str) -> List<Text> {
  plain = plain_spelling(host)
  match plain[..] {
    "localhost" => ["127.0.0.1", "::1"]
    "0.0.0.0" => ["127.0.0.1"]
    "::" => ["::1"]
    else => [plain]
  }
}

fn plain_spelling(host: Str) -> Text {
  name = host.trim_suffix(".").lower_ascii()
  addr.parse(name).map(address => "{address.unmapped()}") else name
}
