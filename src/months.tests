// Scenes that last for months, to try habits from the call to the report.
import codec
import tasks
import server/scenarios { send_sigterm, start, wait, write_file }
import ./stage { FakePayroll, Payroll, brisk, call, play, report, saved }

with scenarios, Payroll = FakePayroll.new()

// But for its regular callers, the service would be unused after about two weeks.
fn daily_config() -> Text {
  brisk
    .replace(`"check_every": "1s"`, `"check_every": "1h"`)
    .replace(`"quiet_period": "1m"`, `"quiet_period": "8d"`)
    .replace(`"first_trial": "20s"`, `"first_trial": "2d"`)
}

fn pass_days(days: Int) { _ = tasks.sleep(24h * days) }

fn is_ready() -> Bool { report().starts_with("Ready for removal: payroll\n") }

test "a monthly caller keeps a service from being unused, until it has missed three visits" {
  set_time_limit(120s)
  play(daily_config(), () => {
    expect call("desk") == "hello"  // On March 1.
    pass_days(31)
    expect call("desk") == "hello"
    pass_days(94)  // It's July 4, so the third visit could still come.
    expect report().contains("monthly (day 1)  2 of 3\n") and not is_ready()
    expect report().contains("\n  No verdict before 2027-07-05, waiting for 10.0.0.2\n")
    pass_days(1)  // The sixth trial has over a month to go.
    expect report().contains("monthly (day 1)  3, so it's gone") and is_ready()
    expect report().contains("5 trials passed") and not Payroll.is_up()
    expect not report().contains("No verdict")
    pass_days(40)
    expect report().contains("monthly (day 1)  4, so it's gone") and is_ready()
  })
}

test "a weekly caller's visit isn't missed if the retirer restarted around it" {
  set_time_limit(120s)
  play(daily_config(), () => {
    for _ in 0..3 {
      expect call("desk") == "hello"
      pass_days(7)
    }

    send_sigterm()
    start([])
    pass_days(16)
    expect report().contains("weekly (Mon)  2 of 3 (1 not watched)\n") and not is_ready()
    pass_days(16)
    expect report().contains("weekly (Mon)  4, so it's gone\n") and is_ready()
  })
}

fn allowing(gap: Str) -> Text {
  daily_config().replace(`"trials": 2`, `"trials": 2, "allowed_gap": "` + gap + `"`)
}

// From a Monday at 09:00. After the first, each restart comes 55 minutes after a check.
fn restart_on_sundays(weeks: Int) {
  for _ in 0..weeks {
    pass_days(6)
    wait(1m)
    send_sigterm()
    wait(5m)
    start([])
    _ = tasks.sleep(24h - 6m)
  }
}

test "Sunday restarts only hold up a monthly caller's service if they're longer than is allowed" {
  set_time_limit(120s)
  play(allowing("6m"), () => {
    expect call("desk") == "hello"
    pass_days(28)
    expect call("desk") == "hello"
    restart_on_sundays(20)
    expect report().contains("4, so it's gone") and is_ready() and not Payroll.is_up()

    write_file("retirer.json", allowing(each("0s", "4m")))
    expect report().contains("0 of 3 (4 not watched)\n") and not is_ready()
    start([])
    wait(5s)
    expect Payroll.is_up()
  })
}

// From before longer habits. 10.0.0.7 called on October 5 and January 5, no habit was found, and
// the service was declared unused on January 15.
const earlier_history =
  "86ea414344c84b46784e859c9e83dc6ffa9bddb3601e0010e7821a6506783619fb50001913511c00b0eb0e0a1914"
    + "511c0060d71d141915511c0060d71d141916511c0060d71d141917511c0060d71d141918511c0060d71d14191951"
    + "1c0060d71d14191a511c0060d71d14191b511c0060d71d14191c511c0060d71d14191d511c0060d71d14191e511c"
    + "0060d71d14191f511c0060d71d141920511c0060d71d141921511c00b0eb0e0a1957511c00b0eb0e0a1958511c00"
    + "60d71d141959511c0060d71d14195a511c0060d71d14195b511c0060d71d14195c511c0060d71d14195d511c0060"
    + "d71d14195e511c0060d71d14195f511c0060d71d141960511c0060d71d141961511c00b0eb0e0a811b2476191451"
    + "191551191651191751191851191951191a51191b51191c51191d51191e51191f51192051195851195951195a5119"
    + "5b51195c51195d51195e51195f511960511e0010e7821a650661453a38303930875144bb58678c22d878e88ced75"
    + "f50100001c00400cb378c01df1021c00c0ae3b28626304001b0700000a86ee002e2f1a3cd79f85b50cb86219fb50"
    + "1957510002601e00d0169f165d061e00507d58516406"

test "an earlier build's history gains a quarterly habit, which undoes its verdict" {
  play(
    daily_config().replace(`"8d"`, `"2d"`).replace(`"first_trial": "2d"`, `"first_trial": "1d"`),
    () => {
      send_sigterm()
      Payroll.set_up(false)
      write_file("data/payroll.history", codec.from_hex(earlier_history) else panic("not hex"))
      expect saved().progress.phase is :retired
      expect report().starts_with("Ready for removal: none\n\npayroll: being started\n")
      for _ in 0..2 {
        expect report().contains("  quarterly (Jan 5)  0 of 3\n")
        start([])
        wait(5s)
        expect Payroll.is_up() and saved().progress.trials_passed == 2
      }
    },
  )
}
