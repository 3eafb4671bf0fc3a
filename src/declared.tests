// Scenes about declared callers.
import server/scenarios { run_command, wait }
import ./main
import ./stage { FakePayroll, Payroll, brisk, call, play, report }

with scenarios, Payroll = FakePayroll.new()

fn service(name: Str, port: Int, more: Str) -> Text {
  ports =
    `[{ "listen": "127.0.0.1:` + "{port}" + `", "backend": "127.0.0.1:` + "{port + 1}" + `" }]`
  `{ "name": "` + name + `", "stop": "true", "start": "true", ` + more + ` "ports": ` + ports + " }"
}

fn first_report(policy: Str, services: [Text]) -> Text {
  config = `{ "policy": ` + policy + `, "services": [` + services.join(", ") + "] }"
  var text = ""
  scenarios.run(main.main, autostart: false, files: [("r.json", config), ("data/keep", "")], () => {
    result = run_command("report --config r.json --data data")
    expect result.exit_code == 0 and result.stderr == ""
    text = result.stdout
  })

  text
}

test "a service that's not watched yet shows just the table of its declared callers" {
  callers = `"callers": [`
    + `{ "name": "tax", "address": "10.2.0.14", "due": ["yearly Jan 20"], "missed_visits": 1 },`
    + `{ "name": "help-desk", "address": "10.1.0.2" }],`
  expect first_report(`{}`, [service("web", 24510, callers), service("wiki", 24512, "")]) == """
    Ready for removal: none

    web: not watched yet
      Caller                Calls  First seen  Last seen  Habit                     Missed visits
      tax (10.2.0.14)           0  -           never      declared yearly (Jan 20)  0 of 1
      help-desk (10.1.0.2)      0  -           never      none found                -

    wiki: not watched yet

    """
}

test "declared habits go shortest first, and their dates in calendar order" {
  callers = `"callers": [{ "name": "ledger", "address": "10.2.0.15",`
    + ` "due": ["quarterly Dec 31", "quarterly Apr 5", "quarterly Oct 5"] },`
    + `{ "name": "audit", "address": "10.2.0.16", "due": ["yearly Apr 6", "half-yearly Aug 1",`
    + ` "yearly Jan 20", "monthly 31", "weekly Fri", "weekly Mon"] }],`
  lines = first_report(`{ "missed_visits": 2 }`, [service("web", 24510, callers)]).lines()
  audit = "declared weekly (Mon, Fri), monthly (last day), half-yearly (Feb 1),"
    + " yearly (Jan 20, Apr 6)"
  ledger = "declared quarterly (Jan 5, end of Mar)".pad_end(audit.size)
  expect lines[4..] == [
    "  ledger (10.2.0.15)      0  -           never      {ledger}  0 of 2",
    "  audit (10.2.0.16)       0  -           never      {audit}  0 of 2",
  ]
}

test "one service's declared caller may be another's health checker" {
  callers = `"callers": [{ "name": "tax", "address": "10.2.0.14", "due": ["yearly Jan 20"] }],`
  checkers = `"policy": { "health_checkers": ["10.2.0.14"] },`
  expect first_report(`{}`, [service("web", 24510, callers), service("wiki", 24512, checkers)])
    == """
      Ready for removal: none

      web: not watched yet
        Caller           Calls  First seen  Last seen  Habit                     Missed visits
        tax (10.2.0.14)      0  -           never      declared yearly (Jan 20)  0 of 3

      wiki: not watched yet

      """
}

fn declaring(callers: Str) -> Text {
  brisk.replace(`"stop"`, `"callers": [` + callers + `], "stop"`)
}

const three_callers = `{ "name": "tax", "address": "10.2.0.14", "due": ["yearly Jan 20"] },`
  + `{ "name": "desk", "address": "::ffff:10.0.0.2", "due": ["weekly Tue"] },`
  + `{ "name": "audit", "address": "10.1.0.1" }`

test "declared callers are named, and those that never called come last, in the config's order" {
  play(declaring(three_callers), () => {
    expect not report().contains("No user has called")
    for machine in ["desk", "laptop"] { expect call(machine) == "hello" }
    wait(30s)
    expect report() == """
      Ready for removal: none

      payroll: running
        As of 2027-03-01 09:00 UTC: quiet for 23s (1m needed), 0 trials passed (2 needed)
        Caller            Calls  First seen  Last seen             Habit                     Missed visits
        10.0.0.4              1  2027-03-01  2027-03-01 09:00 UTC  none found                -
        desk (10.0.0.2)       1  2027-03-01  2027-03-01 09:00 UTC  declared weekly (Tue)     0 of 3
        tax (10.2.0.14)       0  -           never                 declared yearly (Jan 20)  0 of 3
        audit (10.1.0.1)      0  -           never                 none found                -
        No verdict before 2030-01-28, waiting for tax (10.2.0.14)
        Health checkers, not counted: 127.0.0.1

      """
  })
}

test "a declared caller holds up the verdict, and no trial" {
  play(declaring(three_callers), () => {
    wait(170s)
    expect Payroll.commands() == "halt boot halt boot halt"
    expect report().starts_with("Ready for removal: none\n\npayroll: stopped for trial 3")
  })
}

fn tax_and_audit(tax: Str, audit: Str) -> Text {
  declaring(
    `{ "name": "tax", "address": "10.2.0.14", `
      + tax
      + ` },`
      + `{ "name": "audit", "address": "10.0.0.2", `
      + audit
      + " }"
  )
}

test "the report waits for the caller who takes longest, or the first in the table among ties" {
  yearly = `"due": ["yearly Jan 20"], "missed_visits": 1`
  (audit, does_audit_call, line) = each(
    (yearly, false, "2028-01-28, waiting for tax (10.2.0.14)"),
    (yearly, true, "2028-01-28, waiting for audit (10.0.0.2)"),
    (yearly.replace("20", "21"), false, "2028-01-29, waiting for audit (10.0.0.2)"),
    (`"due": ["monthly 20"]`, true, "2028-01-28, waiting for tax (10.2.0.14)"),
    (
      yearly.replace(": 1", ": 9223372036854775807"),
      false,
      "9999-12-31, waiting for audit (10.0.0.2)",
    ),
  )
  play(tax_and_audit(yearly, audit), () => {
    if does_audit_call { expect call("desk") == "hello" }
    wait(2s)
    expect report().contains("\n  No verdict before {line}\n")
  })
}
