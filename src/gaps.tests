// Scenes that measure the time that went unwatched.
import tasks
import server/scenarios {
  kill, main_host, move_clock, power_loss, send_sigterm, set_disk_fault, start, wait,
}
import ./dates { day }
import ./policy { Policy }
import ./stage { FakePayroll, Payroll, brisk, call, play, saved }

with scenarios, Payroll = FakePayroll.new()

// Plays `scene` from about 09:00 on March 2, between two checks.
fn on_a_watched_day(scene: fn()) {
  config = brisk
    .replace(`"quiet_period": "1m"`, `"quiet_period": "35d"`)
    .replace(`"check_every": "1s"`, `"check_every": "1m"`)
  play(config, () => {
    _ = tasks.sleep(24h + 30s)
    scene()
  })
}

fn finish_the_day() { _ = tasks.sleep(16h) }

fn counts(allowed_gap: Duration) -> Bool {
  saved().counted_days(Policy { allowed_gap }).days.has(day("2027-03-02"))
}

type Absence = stopped | killed | power_cut | frozen | asleep | disk_full

// Returns how much longer than that the gap may be taken to be.
fn be_absent(absence: Absence, length: Duration) -> Duration {
  match absence {
    :stopped => send_sigterm()
    :killed => kill()
    :power_cut => power_loss()
    :frozen => main_host().pause(length)
    :asleep => move_clock(length)
    :disk_full => {
      set_disk_fault(:full)
      expect call("desk") == "hello"
    }
  }

  if absence is not :asleep { wait(length) }
  if absence is :disk_full { set_disk_fault(:ok) }
  if absence is :stopped | :killed | :power_cut { start([]) }
  wait(2m)
  match absence {
    :stopped => 1s
    :killed | :power_cut => 12m + 1s
    else => 1m + 1s
  }
}

test "a day's absences of any kind add up, and it only counts if that much is allowed" {
  set_time_limit(120s)
  on_a_watched_day(() => {
    leeway = be_absent(each(Absence.all), 5m) + be_absent(each(Absence.all), 7m)
    finish_the_day()
    expect not counts(12m - 1s) and counts(12m + leeway)
  })
}

test "a day on which the date was set back doesn't count, even after a crash" {
  on_a_watched_day(() => {
    move_clock(-10s)
    wait(1m)
    if each(false, true) {
      kill()
      start([])
    }

    finish_the_day()
    expect not counts(1h)
  })
}
