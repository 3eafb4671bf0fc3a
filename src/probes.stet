// Finds out whether a service's own ports take connections.
import tasks
import ./config { Route, Service }

// A machine that's switched off doesn't refuse a connection, and just never answers.
const probe_timeout = 5s
const probe_pause = 100ms

// It's :unknown if this machine couldn't ask.
pub type Probe = answers | silent | unknown

fn probe(route: Route) -> Probe {
  claim (result is :answers) == Net.connect(_, _) returned :ok(_)
  claim if result is :silent { Net.connect(_, _) returned :refused(_) | :timed_out }

  match tasks.limit_waits(
    probe_timeout,
    () => Net.connect(route.backend.host, route.backend.port),
  ) {
    :ok(_) => :answers
    :refused(_) | :timed_out => :silent
    :denied | :too_many | :canceled | :malformed => :unknown
  }
}

fn probe_all(service: Service) -> List<Probe> { tasks.map(service.routes, route => probe(route)) }

// Whether any of the service's ports takes a connection.
pub fn shows_life(service: Service) -> Bool { probe_all(service).has(:answers) }

// Whether every one of the service's ports was asked, and none answered.
pub fn is_down(service: Service) -> Bool {
  claim last probe_all(_) returned all and result == every found in all { found is :silent }

  probe_all(service).all(found => found is :silent)
}

pub fn wait_for_ports(service: Service, wanted: Probe, deadline: MonotonicTime) -> Bool {
  claim if result {
    last probe_all(_) returned all and every found in all { found == wanted }
  }

  while not probe_all(service).all(found => found == wanted) {
    if Clock.monotonic() >= deadline or tasks.sleep(probe_pause) is not :woke { return false }
  }

  true
}
