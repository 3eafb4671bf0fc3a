// Stops and starts a service, and finds out whether that worked.
import exec
import tasks
import ./config { Service }
import ./probes

// Returns true once the command has succeeded and every port has fallen silent.
pub fn stop(service: Service) -> Bool {
  claim before run(_, _, line) { line == service.stop[..] }
  claim if result {
    run(_, _, _) returned true and last probes.wait_for_ports(_, :silent, _) returned true
  }

  deadline = Clock.monotonic() + service.command_timeout
  if not run(service, "stop", service.stop) { return false }
  if probes.wait_for_ports(service, :silent, deadline) { return true }
  if not tasks.is_canceled() { service.log("it still answers after its stop command") }
  false
}

// Returns whether the service can take calls. One port is enough in the end, so that a broken one
// doesn't hold up the others' callers. The command may fail because the service is already running.
pub fn start(service: Service) -> Bool {
  claim before run(_, _, line) { line == service.start[..] }
  claim if result {
    last probes.wait_for_ports(_, :answers, _) returned true
      or last probes.shows_life(_) returned true
  }

  deadline = Clock.monotonic() + service.command_timeout
  if not run(service, "start", service.start) { return probes.shows_life(service) }
  if probes.wait_for_ports(service, :answers, deadline) { return true }
  if not tasks.is_canceled() { service.log("a port doesn't answer after its start command") }
  probes.shows_life(service)
}

fn run(service: Service, purpose: LogLine, line: Str) -> Bool {
  claim if result { last exec.run returned finished and finished.code() == 0 }

  // A command may leave the service running as its own child. That has to outlive the command and
  // the retirer, so it gets a session of its own, and no pipe that anyone would wait on.
  options = exec.Start { output: :inherit, error: :inherit, group: :new_session }
  result = exec.run(exec.any_shell("sh", line), options, timeout: service.command_timeout) catch e {
    if not tasks.is_canceled() { service.log("its {purpose} command failed: {e}") }
    return false
  }

  if result.code() != 0 {
    service.log("its {purpose} command exited with {result.code()}")
  }

  result.code() == 0
}
