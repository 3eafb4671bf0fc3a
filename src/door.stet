// Answers the calls to one of a service's ports.
import net
import serving
import sockets
import tasks
import ./config { Route, Service }
import ./probes
import ./relay
import ./station { Station, Visit }

// How long a call may be held up while it's saved. Beyond that, the call matters more.
const save_wait = 1s

pub type Door { route: Route, listener: net.Conn }

pub fn Door.open(route: Route) -> Door {
  Door { route, listener: net.listen(route.host, route.port) }
}

// There's no limit on connections, since a caller who waited for room wouldn't be seen.
pub fn Door.answer_calls(self, service: Service) {
  // A log that isn't being read loses lines, and holds up no call. This can't go in a task above
  // the warden, whose commands would then lose their environment and the right to use sudo.
  _serving = serving.begin()

  tasks.workers(
    max_tasks: tasks.unlimited,
    () => @listener.next_client(),
    caller => answer(service, @route, caller),
  )
}

fn answer(service: Service, route: Route, caller: net.Conn) {
  // No call goes unseen, even if the service is down.
  claim Station.arrive.calls.size == 1
  claim before connect(_) { Station.arrive(_) called }

  // A health checker's call has nothing started, even if it's refused.
  claim before Station.add_outcome(_) {
    last Station.arrive(from) returned _ and not service.policy.is_health_checker(from)
  }

  // A call that ends before it's relayed, even by a crash, mustn't look like an empty answer.
  Net.reset_on_close(caller)

  address =
    Sockets.peer_address(caller)?.endpoint()?.address else panic("a TCP caller has an address")
  was_stopped = Station.progress().is_stopped()
  visit = Station.arrive(address)
  if service.policy.is_health_checker(address) {
    // That it's down is what the checker came to learn.
    backend = connect(route) catch _ { return }
    return relay.join(caller, backend)
  }

  if was_stopped { service.log("{address} is calling, so it's being woken") }
  wait_until_saved(visit)
  backend = connect_for_user(service, route) catch e {
    return service.log("{address} couldn't get through: {e}")
  }

  relay.join(caller, backend)
}

fn connect(route: Route) -> net.Conn { net.connect(route.backend.host, route.backend.port) }

fn connect_for_user(service: Service, route: Route) -> net.Conn {
  // This settles a stop that was in doubt, so the stop has to have been seen to finish.
  claim before Station.add_outcome(outcome) {
    if outcome is :found_down { last probes.is_down(_) returned true }
  }

  if not wait_until_running(service) { return connect(route) }
  connect(route) catch e {
    progress = Station.progress()
    if progress.phase is :running and not progress.is_stop_in_doubt { fail e }
    is_down = probes.is_down(service)
    if tasks.is_canceled() { fail e }
    Station.add_outcome(if is_down { :found_down } else { :found_partly_down })
    _ = wait_until_running(service)
    connect(route)
  }
}

fn wait_until_saved(visit: Visit) {
  is_settled = Station.changes().wait_until(save_wait, () => {
    Station.is_saved(visit.revision) or Station.disk() is not :working
  })

  if not is_settled { Station.report_disk(:slow) }
}

// A stop may have to finish before the start can begin.
fn wait_until_running(service: Service) -> Bool {
  Station.changes()
    .wait_until(service.command_timeout * 2, () => Station.progress().phase is :running)
}
