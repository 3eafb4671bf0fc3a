// Keeps each service's history in a file of its own.
import bytes
import cores
import error
import io
import system
import ./config { Service }
import ./history { History }

fn file_of(folder: Path, name: Str) -> Path { "{folder}/{name}.history" }

// Returns the history as it stands under today's config.
pub fn load(folder: Path, service: Service) -> History {
  var loaded = read(file_of(folder, service.name))
  loaded.catch_up()
  loaded.apply(service.policy)
  loaded.listen_at(Set.of(service.routes.map(route => route.address())))
  loaded
}

// A damaged file is an error, since starting afresh would forget the service's regular callers.
fn read(file: Path) -> History {
  saved = io.read(file) catch io.Error { reason: :missing, .. } { return History.new() }
  bytes.try_decode<History>(saved) else fail error.other("{file.display()} is damaged")
}

// Under a new name, a service would be taken to be running, and to have had no callers. All that
// shows a rename is that an address which is new to the service is in another name's history.
pub fn check_for_renames(folder: Path, services: [Service]) {
  addresses_by_name = saved_addresses(folder)
  for service in services {
    own = addresses_by_name.get(service.name) else Set()
    new_routes = service.routes.filter(route => not own.has(route.address()))
    for name, addresses in addresses_by_name {
      is_shared = new_routes.any(route => addresses.any(address => route.overlaps(address)))
      if name == service.name or not is_shared { continue }
      clue: LogLine = "one of its listen addresses is in {file_of(folder, name).display()}"
      is_leftover = services.all(other => other.name != name)
      if is_leftover and not io.exists(file_of(folder, service.name)) { refuse(service, clue) }

      // The address may just have gone to another service.
      service.log("{clue}. If it was renamed, it may be down, and its callers are in that file")
    }
  }
}

fn refuse(service: Service, clue: LogLine) {
  name = system.unquoted_line(service.name)
  keep: LogLine = "Rename the file to {name}.history to keep the history"
  fail error.other(
    "{name} has no history, but {clue}. {keep}, or start the service and remove the file"
  )
}

// Leaves out the histories that can't be read.
fn saved_addresses(folder: Path) -> Map<Text, Set<Text>> {
  var all = Map<Text, Set<Text>>()
  for file_name in io.list_names(folder) {
    name = file_name.strip_suffix(".history") else continue
    history = read(file_of(folder, name)) catch _ { continue }
    all[name] = history.ports
  }

  all
}

// Calls go on being relayed, even if the disk hangs.
pub fn save(folder: Path, service: Service, encoded: [u8]) {
  file = file_of(folder, service.name)
  cores.without_blocking(() => io.save(file, encoded))
}
