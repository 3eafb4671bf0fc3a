// Makes a service's real state follow its phase. This is the only task that runs its commands, so
// a stop and a start never overlap.
import tasks
import ./config { Service }
import ./control
import ./probes
import ./progress { Phase }
import ./station { Station }

const first_retry = 1s
const slowest_retry = 1m

pub fn follow_phases(service: Service) {
  claim never uses control.stop except [stop]

  // A trial only begins, and a waiting user is only let through, once the command has worked.
  claim before Station.add_outcome(outcome) {
    if outcome is :stopped { last control.stop(_) returned true }
  }

  claim before Station.add_outcome(outcome) {
    if outcome is :started { last control.start(_) returned true }
  }

  while not tasks.is_canceled() {
    match Station.progress().phase {
      :running => wait_for_end_of(:running)
      :stopping => stop(service)
      :on_trial => keep_an_eye_on(service, :on_trial)
      :retired => {
        service.log("unused, and ready for removal")
        keep_an_eye_on(service, :retired)
      }
      :starting => start(service)
    }
  }
}

fn wait_for_end_of(phase: Phase) {
  _ = Station.changes().wait_until(() => Station.progress().phase != phase)
}

fn stop(service: Service) {
  // The service is never stopped unless the next run would know to start it again.
  claim before control.stop(_) { last is_stop_saved() returned true }
  claim after control.stop(_) returned true { Station.add_outcome(:stopped) called }

  if is_stop_saved() and control.stop(service) {
    Station.add_outcome(:stopped)
    progress = Station.progress()
    if progress.phase is :on_trial {
      service.log("stopped for trial {progress.trials_passed + 1}")
    }
  } else {
    Station.add_outcome(:not_stopped)
  }
}

// Waits for the save. It's false if that fails, or if a user calls meanwhile.
fn is_stop_saved() -> Bool {
  claim if result {
    (last Station.revision() returned revision and last Station.is_saved(revision) returned true)
      and (last Station.progress() returned progress and progress.phase is :stopping)
  }

  revision = Station.revision()
  _ = Station.changes().wait_until(() => {
    Station.is_saved(revision)
      or Station.disk() is :failing
      or Station.progress().phase is not :stopping
  })

  Station.is_saved(revision) and Station.progress().phase is :stopping
}

fn start(service: Service) {
  var pause = first_retry
  while not control.start(service) {
    if tasks.sleep(pause) is not :woke { return }
    pause = min(pause * 2, slowest_retry)
  }

  Station.add_outcome(:started)
  service.log("running again")
}

// A trial shows nothing if the service is running after all.
fn keep_an_eye_on(service: Service, phase: Phase) {
  tasks.cancel_when(
    () => {
      while not probes.shows_life(service) {
        if tasks.sleep(service.check_every) is not :woke { return }
      }

      service.log("something else has started it, so it starts over")
      Station.add_outcome(:started_by_someone_else)
    },
    () => wait_for_end_of(phase),
  )
}
