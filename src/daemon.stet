// Stands in front of every service, until it's canceled.
import error
import io
import system
import tasks
import ./config { Service }
import ./door { Door }
import ./history { History }
import ./station { State, Station }
import ./store
import ./warden
import ./watch { Check, Reading, Watch }

// The mere passing of time is saved this seldom, since losing it only delays a verdict.
pub const checks_per_save = 12

type Post { service: Service, history: History, doors: List<Door> }

pub fn run(services: [Service], folder: Path) {
  // No command is run, and no history is written, if a service may have been renamed.
  claim before stand_watch(_, _, _) { store.check_for_renames(_, _) returned _ }

  io.make_folders(folder)
  _lock = io.lock("{folder}/", 0s) catch io.Error { reason: :busy, .. } {
    fail error.other("another retirer is using {folder.display()}")
  }

  store.check_for_renames(folder, services)

  // Nothing is watched, and so nothing counts, until every port is open.
  var posts = services.map(service => Post {
    service,
    history: store.load(folder, service),
    doors: service.routes.map(route => Door.open(route)),
  })

  Log.line("watching {system.unquoted_line(services.size.with_noun("service", "services"))}")
  tasks.each(edit posts, (_, post) => {
    with Station = State.new(post.service.policy, replace(edit post.history, History.new())) {
      stand_watch(post.service, post.doors, folder)
    }
  })
}

fn stand_watch(service: Service, doors: [Door], folder: Path) {
  // If the last run ended in the middle of a stop, nobody knows how far that got.
  Station.add_outcome(:not_stopped)

  _ = tasks.race(
    () => tasks.each_index(doors.size, index => {
      doors[index].answer_calls(service)
      tasks.cancel_siblings()
    }),
    () => keep_time(service),
    () => warden.follow_phases(service),
    () => keep_saved(service, folder),
  )

  as_cleanup(() => save(service, folder))
  if not tasks.is_canceled() { fail error.other("{service.name}: a port has closed") }
}

fn read_clocks() -> Reading { Reading { date: Clock.now(), steady: Clock.monotonic() } }

fn keep_time(service: Service) {
  claim before Watch.check(_, _, interval, _) { interval == service.check_every }
  claim before Station.pass_time(check) { last Watch.check(_, _, _, _) returned check }
  claim before Station.end_watch(check) { last Watch.check(_, _, _, _) returned check }

  var watch = Watch.begin(read_clocks()), checks = 0
  loop {
    check = next_check(edit watch, service)
    Station.pass_time(check)
    if check.is_set_back or checks % checks_per_save == 0 { Station.request_save() }
    checks += 1
    if tasks.sleep(service.check_every) is not :woke { break }
  }

  Station.end_watch(next_check(edit watch, service))
}

fn next_check(edit watch: Watch, service: Service) -> Check {
  // What stops a save, such as having no file descriptors left, may be keeping callers out too.
  watch.check(read_clocks(), service.check_every, may_miss_calls: Station.disk() is :failing)
}

fn keep_saved(service: Service, folder: Path) {
  while not tasks.is_canceled() and Station.changes().wait_until(() => Station.needs_save()) {
    save(service, folder)
    if Station.disk() is :failing { _ = tasks.sleep(service.check_every) }
  }
}

fn save(service: Service, folder: Path) {
  // Whatever happened while the disk was busy isn't taken for saved.
  claim before Station.confirm_saved(revision) {
    last Station.snapshot() returned taken
      and taken.revision == revision
      and store.save(_, _, taken.encoded) returned _
  }

  snapshot = Station.snapshot()
  store.save(folder, service, snapshot.encoded) catch e {
    if tasks.is_canceled() { return }
    if Station.disk() is not :failing {
      service.log("no time will count until its history can be saved: {e}")
    }

    return Station.report_disk(:failing)
  }

  if Station.disk() is :failing { service.log("its history is being saved again") }
  Station.confirm_saved(snapshot.revision)
}
