// Scenes that last for months, to try habits from the call to the report.
import tasks
import server/scenarios { send_sigterm, start, wait, write_file }
import ./stage { FakePayroll, Payroll, brisk, call, play, report }

with scenarios, Payroll = FakePayroll.new()

// But for its regular callers, the service would be unused after about two weeks.
fn daily_config() -> Text {
  brisk
    .replace(`"check_every": "1s"`, `"check_every": "1h"`)
    .replace(`"quiet_period": "1m"`, `"quiet_period": "8d"`)
    .replace(`"first_trial": "20s"`, `"first_trial": "2d"`)
}

fn pass_days(days: Int) { _ = tasks.sleep(24h * days) }

fn is_ready() -> Bool { report().starts_with("Ready for removal: payroll\n") }

test "a monthly caller keeps a service from being unused, until it has missed three visits" {
  set_time_limit(120s)
  play(daily_config(), () => {
    expect call("desk") == "hello"  // On March 1.
    pass_days(31)
    expect call("desk") == "hello"
    pass_days(94)  // It's July 4, so the third visit could still come.
    expect report().contains("monthly (day 1)  2 of 3\n") and not is_ready()
    pass_days(1)  // The sixth trial has over a month to go.
    expect report().contains("monthly (day 1)  3, so it's gone") and is_ready()
    expect report().contains("5 trials passed") and not Payroll.is_up()
    pass_days(40)
    expect report().contains("monthly (day 1)  4, so it's gone") and is_ready()
  })
}

test "a weekly caller's visit isn't missed if the retirer restarted around it" {
  set_time_limit(120s)
  play(daily_config(), () => {
    for _ in 0..3 {
      expect call("desk") == "hello"
      pass_days(7)
    }

    send_sigterm()
    start([])
    pass_days(16)
    expect report().contains("weekly (Mon)  2 of 3 (1 not watched)\n") and not is_ready()
    pass_days(16)
    expect report().contains("weekly (Mon)  4, so it's gone\n") and is_ready()
  })
}

fn allowing(gap: Str) -> Text {
  daily_config().replace(`"trials": 2`, `"trials": 2, "allowed_gap": "` + gap + `"`)
}

// From a Monday at 09:00. After the first, each restart comes 55 minutes after a check.
fn restart_on_sundays(weeks: Int) {
  for _ in 0..weeks {
    pass_days(6)
    wait(1m)
    send_sigterm()
    wait(5m)
    start([])
    _ = tasks.sleep(24h - 6m)
  }
}

test "Sunday restarts only hold up a monthly caller's service if they're longer than is allowed" {
  set_time_limit(120s)
  play(allowing("6m"), () => {
    expect call("desk") == "hello"
    pass_days(28)
    expect call("desk") == "hello"
    restart_on_sundays(20)
    expect report().contains("4, so it's gone") and is_ready() and not Payroll.is_up()

    write_file("retirer.json", allowing(each("0s", "4m")))
    expect report().contains("0 of 3 (4 not watched)\n") and not is_ready()
    start([])
    wait(5s)
    expect Payroll.is_up()
  })
}
