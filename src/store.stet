// Keeps each service's history in a file of its own.
import bytes
import cores
import error
import io
import ./config { Service }
import ./history { History }

fn file_of(folder: Path, service: Service) -> Path { "{folder}/{service.name}.history" }

// Returns the history as it stands under today's config.
pub fn load(folder: Path, service: Service) -> History {
  var loaded = read(file_of(folder, service))
  loaded.apply(service.policy)
  loaded.listen_at(Set.of(service.routes.map(route => "{route.host}:{route.port}")))
  loaded
}

// A damaged file is an error, since starting afresh would forget the service's regular callers.
fn read(file: Path) -> History {
  saved = io.read(file) catch io.Error { reason: :missing, .. } { return History.new() }
  bytes.try_decode<History>(saved) else fail error.other("{file.display()} is damaged")
}

// Calls go on being relayed, even if the disk hangs.
pub fn save(folder: Path, service: Service, encoded: [u8]) {
  file = file_of(folder, service)
  cores.without_blocking(() => io.save(file, encoded))
}
