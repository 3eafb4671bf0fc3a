// Scenes that last for months, to try habits from the call to the report.
import tasks
import server/scenarios { send_sigterm, start }
import ./stage { FakePayroll, Payroll, brisk, call, play, report }

with scenarios, Payroll = FakePayroll.new()

// But for its regular callers, the service would be unused after about two weeks.
fn daily_config() -> Text {
  brisk
    .replace(`"check_every": "1s"`, `"check_every": "1h"`)
    .replace(`"quiet_period": "1m"`, `"quiet_period": "8d"`)
    .replace(`"first_trial": "20s"`, `"first_trial": "2d"`)
}

fn pass_days(days: Int) { _ = tasks.sleep(24h * days) }

fn is_ready() -> Bool { report().starts_with("Ready for removal: payroll\n") }

test "a monthly caller keeps a service from being unused, until it has missed three visits" {
  set_time_limit(120s)
  play(daily_config(), () => {
    expect call("desk") == "hello"  // On March 1.
    pass_days(31)
    expect call("desk") == "hello"
    pass_days(94)  // It's July 4, so the third visit could still come.
    expect report().contains("monthly (day 1)  2 of 3") and not is_ready()
    pass_days(41)  // The sixth trial is over.
    expect report().contains("monthly (day 1)  4, so it's gone") and is_ready()
  })
}

test "a weekly caller's visit isn't missed if the retirer restarted around it" {
  set_time_limit(120s)
  play(daily_config(), () => {
    for _ in 0..3 {
      expect call("desk") == "hello"
      pass_days(7)
    }

    send_sigterm()
    start([])
    pass_days(16)
    expect report().contains("weekly (Mon)  2 of 3") and not is_ready()
    pass_days(16)
    expect is_ready()
  })
}
