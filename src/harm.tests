// Plays generated stories on the real main, and looks only for what would hurt the service's users.
import server/scenarios { kill, main_host, move_clock, power_loss, send_sigterm, start, wait }
import ./stage { FakePayroll, Payroll, call, play, report, saved, stay_connected }

with scenarios, Payroll = FakePayroll.new()

type Seconds = Int where 0 <= it <= 100
type Ending = sigterm | crash | power_cut

type Event =
  | pass(Seconds)
  | user_calls
  | user_stays(Seconds)
  | checker_calls
  | is_down(Ending, Seconds)
  | is_frozen(Seconds)
  | date_jumps(is_forward: Bool)

type Events = List<Event> where it.size <= 10

// Keeps its own count of the time since the last user, while the retirer was there to see one.
type Witness { quiet: Duration = 0s, stopped: Duration = 0s, halts: Int = 0 }

fn Witness.watch(edit self, seconds: Int) {
  for _ in 0..seconds {
    wait(1s)
    @quiet += 1s
    if not Payroll.is_up() { @stopped += 1s }
    @look_for_a_stop()
  }
}

fn Witness.look_for_a_stop(edit self) {
  halts = Payroll.commands().count("halt")
  if halts > @halts { expect @quiet >= 1m }
  @halts = halts
}

fn Witness.see_a_user(edit self) {
  expect call("desk") == "hello"
  @look_for_a_stop()
  self = Witness { halts: @halts }
}

fn Witness.see(edit self, event: Event) {
  match event {
    :pass(seconds) => @watch(seconds)
    :user_calls => @see_a_user()
    :user_stays(seconds) => {
      @see_a_user()
      stay_connected("desk", 1s * seconds)
    }
    :checker_calls => { _ = call("monitor") }
    :is_down(ending, seconds) => {
      match ending {
        :sigterm => send_sigterm()
        :crash => kill()
        :power_cut => power_loss()
      }

      wait(1s * seconds)
      start([])
    }
    :is_frozen(seconds) => {
      main_host().pause(4s + 1s * seconds)
      wait(4s + 1s * seconds)
    }
    :date_jumps(is_forward) => move_clock(if is_forward { 1000h } else { -1000h })
  }

  @watch(1)
  if is_ready() { expect @stopped >= 20s + 40s and not Payroll.is_up() }
}

fn is_ready() -> Bool { report().starts_with("Ready for removal: payroll\n") }

test "users get through, and a service is stopped and retired only when it has earned that" (
  head_start: Seconds,
  events: Events,
) {
  set_time_limit(120s)
  play(() => {
    var witness = Witness {}
    witness.watch(50 + head_start)
    for event in events { witness.see(event) }

    // Whatever has happened, a service that's left alone is retired in the end. But calls
    // that jumps in the date have put months apart may be a habit, which is then waited for.
    witness.see(:pass(90))
    witness.see(:pass(90))
    history = saved()
    has_regular = history.callers.any((_, known) => {
      not known.is_health_checker and not known.habits.is_empty()
    })

    expect history.progress.trials_passed >= 2 and is_ready() == not has_regular
  })
}
