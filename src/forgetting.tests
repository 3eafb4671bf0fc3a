// Scenes about forgetting the users who left long ago.
import tasks
import server/scenarios { send_sigterm, start, wait, write_file }
import ./stage {
  FakePayroll, Payroll, brisk, call, play, report, saved, saved_caller, saved_calls, stay_connected,
}

with scenarios, Payroll = FakePayroll.new()

fn forgetting_after(length: Str) -> Text {
  brisk.replace(`"trials": 2`, `"trials": 2, "forget_after": "` + length + `"`)
}

test "a forgotten user leaves the history and the report, and is a new caller if it comes back" {
  play(forgetting_after("20s"), () => {
    for _ in 0..2 { expect call("desk") == "hello" }
    wait(19s)
    expect saved_calls("desk") == 2
    wait(14s)
    expect saved_calls("desk") == 0 and not report().contains("10.0.0.2")
    expect saved().progress.quiet > 20s

    back = Clock.now()
    expect call("desk") == "hello"
    expect saved_calls("desk") == 1 and saved_caller("desk").first_seen >= back
  })
}

test "among users who come and go at once, only those who stay away are forgotten" {
  play(forgetting_after("5s"), () => {
    simulate(only: [], () => {
      _ = tasks.all(
        () => stay_connected("desk", 20s),
        () => { expect call("laptop") == "hello" },
        () => for _ in 0..6 {
          expect call("phone") == "hello"
          _ = tasks.sleep(3s)
        },
      )
    })

    send_sigterm()
    expect saved_calls("desk") == 1 and saved_calls("laptop") == 0 and saved_calls("phone") == 6
  })
}

test "only run forgets, at its first check, and removing the setting brings nobody back" {
  play(() => {
    expect call("desk") == "hello"
    send_sigterm()
    wait(1h)
    write_file("retirer.json", forgetting_after("30m"))
    expect report().contains("10.0.0.2") and not report().contains("Forgotten")
    start([])
    wait(500ms)
    expect saved_calls("desk") == 0

    write_file("retirer.json", brisk)
    start([])
    expect not report().contains("10.0.0.2") and report().contains("  Forgotten callers: 1\n")
  })
}

test "a service's own forget_after replaces the common one" {
  own = `"policy": { "forget_after": "1h" }, "stop"`
  play(forgetting_after("1s").replace(`"stop"`, own), () => {
    expect call("desk") == "hello"
    wait(30s)
    expect report().contains("  10.0.0.2      1  ")
  })
}

test "a declared caller or a health checker is never forgotten" {
  callers = `"callers": [{ "name": "help-desk", "address": "10.0.0.2" }], "stop"`
  play(forgetting_after("1s").replace(`"stop"`, callers), () => {
    for machine in ["desk", "monitor"] { expect call(machine) == "hello" }
    wait(30s)
    expect report().contains("  help-desk (10.0.0.2)      1  ") and saved_calls("monitor") == 1
  })
}

test "the report counts each time that a user was forgotten, across restarts" {
  play(forgetting_after("1s"), () => {
    wait(15s)
    expect report().ends_with("  No user has called\n  Health checkers, not counted: 127.0.0.1\n")
    for total in 1..=2 {
      expect call("desk") == "hello"
      wait(15s)
      expect report().ends_with(
        "(2 needed)\n  Forgotten callers: {total}\n  Health checkers, not counted: 127.0.0.1\n"
      )
      start([])
    }
  })
}

test "the forgotten callers' line comes below the table and the wait for a verdict" {
  callers = `"callers": [{ "name": "tax", "address": "10.2.0.14", "due": ["yearly Jan 20"] }],`
  play(forgetting_after("1s").replace(`"stop"`, callers + `"stop"`), () => {
    expect call("desk") == "hello"
    wait(30s)
    expect report() == """
      Ready for removal: none

      payroll: running
        As of 2027-03-01 09:00 UTC: quiet for 23s (1m needed), 0 trials passed (2 needed)
        Caller           Calls  First seen  Last seen  Habit                     Missed visits
        tax (10.2.0.14)      0  -           never      declared yearly (Jan 20)  0 of 3
        No verdict before 2030-01-28, waiting for tax (10.2.0.14)
        Forgotten callers: 1
        Health checkers, not counted: 127.0.0.1

      """
  })
}
