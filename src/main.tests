// These scenes run the real main on a simulated machine.
import tasks
import server/scenarios { CommandResult, run_command, send_sigterm, wait, write_file }
import ./stage { FakePayroll, Payroll, brisk, call, play, report }

with scenarios, Payroll = FakePayroll.new()

test "many callers at once each get their own bytes back" {
  play(() => {
    simulate(only: [], () => tasks.each_index(4, index => {
      message = "{index} is calling. ".repeat(1 + 4000 * index)
      expect call("desk", message) == message
    }))
  })
}

test "a call to a service that's down is broken off" {
  play(brisk.replace("9000", "9001"), () => { expect call("desk") is none })
}

fn refusal(from: Str, to: Str) -> Text {
  var message = ""
  scenarios.run(main, autostart: false, files: [("c.json", brisk.replace(from, to))], () => {
    result = run_command("--config c.json --data data run")
    expect result.exit_code == 2
    message = result.stderr
  })

  message
}

const route = `{ "listen": ":8090", "backend": "127.0.0.1:9000" }`

fn second_service(name: Str, port: Int, backend: Int) -> Text {
  ports = route.replace("8090", "{port}").replace("9000", "{backend}")
  `"services": [{ "stop": "a", "start": "b", "name": "` + name + `", "ports": [` + ports + "] },"
}

test "a config with a mistake is refused, with the reason" {
  (from, to, reason) = each(
    ("quiet_period", "quiet_periud", "quiet_periud"),
    (`"1m"`, `"0s"`, "must be a length of time"),
    (`"1m"`, `"soon"`, "must be a length of time"),
    (`"1s"`, `"2h"`, "can't be over 1h"),
    (`"trials": 2`, `"trials": 0`, "trials"),
    ("10.0.0.3", "10.0.0.3/8", "must be an IP address or a network"),
    ("payroll", "../payroll", "lower-case letters"),
    (":8090", "8090", "isn't HOST:PORT"),
    (":8090", ":0", "can't be 0"),
    ("127.0.0.1:9000", "9000", "isn't HOST:PORT"),
    ("9000", "8090", "the retirer itself listens"),
    ("halt", " ", "needs both"),
    (route, "", "has none"),
  )
  expect refusal(from, to).contains(reason)
}

test "an allowed gap that isn't from 0s to 1h is refused by name" {
  gap = `"allowed_gap": ` + each(`"61m"`, `"1h1ms"`, `"-1s"`, `"soon"`, `""`, "600", "true")
  (from, to) =
    each((`"trials": 2`, `"trials": 2, ` + gap), (`"stop"`, `"policy": { ` + gap + ` }, "stop"`))
  expect refusal(from, to).contains("allowed_gap")
}

test "a report can be made with allowed gaps, before anything has been watched" {
  config = brisk
    .replace(`"trials": 2`, `"trials": 2, "allowed_gap": "1h"`)
    .replace(`"stop"`, `"policy": { "allowed_gap": "0s" }, "stop"`)
    .replace(`"services": [`, second_service("web", 8091, 9001))
  scenarios.run(main, autostart: false, files: [("c.json", config), ("data/keep", "")], () => {
    expect run_command("report --config c.json --data data").stdout
      == "Ready for removal: none\n\nweb: not watched yet\n\npayroll: not watched yet\n"
  })
}

test "allowing 0s for a gap doesn't allow it for the quiet period" {
  expect refusal(`"1m"`, `"0s", "allowed_gap": "10m"`).contains("quiet_period")
}

test "a forget_after that isn't a length of time above zero is refused by name" {
  key = `"forget_after": ` + each(`"0s"`, `"-1s"`, `"soon"`, `""`, `"90"`, "90", "false", "null")
  (from, to) =
    each((`"trials": 2`, `"trials": 2, ` + key), (`"stop"`, `"policy": { ` + key + ` }, "stop"`))
  expect refusal(from, to).contains("forget_after")
}

test "a report can be made with forget_after, before anything has been watched" {
  config = brisk
    .replace(`"trials": 2`, `"trials": 2, "forget_after": "90d"`)
    .replace(`"stop"`, `"policy": { "forget_after": "12h" }, "stop"`)
    .replace(`"services": [`, second_service("web", 8091, 9001))
  scenarios.run(main, autostart: false, files: [("c.json", config), ("data/keep", "")], () => {
    expect run_command("report --config c.json --data data").stdout
      == "Ready for removal: none\n\nweb: not watched yet\n\npayroll: not watched yet\n"
  })
}

fn refusal_of_callers(callers: Str) -> Text {
  refusal(`"stop"`, `"callers": [` + callers + `], "stop"`)
}

const tax =
  `{ "name": "tax", "address": "10.2.0.14", "due": ["yearly Jan 20"], "missed_visits": 1 }`

test "a declared caller's bad value is refused by its key" {
  (from, to, key) = each(
    (`"tax"`, each(`"Tax"`, `""`, "7"), "name"),
    (`"name": "tax",`, "", "name"),
    ("10.2.0.14", each("10.2.0.0/24", "10.2.0.14:80", "tax.example", ""), "address"),
    (`"address": "10.2.0.14",`, "", "address"),
    ("Jan 20", each("Jan 32", "Jan 0", "Jan -1", "Jan", "20", "January 20", "Jan 20 2028"), "due"),
    (
      "yearly Jan 20",
      each("", "daily", "weekly 1", "monthly 32", "monthly Jan 5", "yearly"),
      "due",
    ),
    (`["yearly Jan 20"]`, `"yearly Jan 20"`, "due"),
    (": 1 }", each(": 0 }", ": -1 }", ": 1.5 }", `: "1" }`), "missed_visits"),
  )
  expect refusal_of_callers(tax.replace(from, to)).contains(key)
}

test "an address that's declared twice, however it's spelled, is refused by the later name" {
  (one, other) = each(
    ("10.2.0.14", "10.2.0.14"),
    ("fd00::1", "fd00:0:0:0:0:0:0:1"),
    ("10.2.0.14", "::ffff:10.2.0.14"),
    ("::FFFF:a02:e", "10.2.0.14"),
  )
  message = refusal_of_callers(
    tax.replace("tax", "ledger").replace("10.2.0.14", one)
      + ", "
      + tax.replace("tax", "audit").replace("10.2.0.14", other)
  )
  expect message.contains("audit") and not message.contains("ledger")
}

test "a declared caller that's among the service's health checkers is refused by name" {
  year_end = tax.replace("tax", "year-end")
  expect refusal_of_callers(year_end.replace("10.2.0.14", each("10.0.0.3", "::ffff:10.0.0.3")))
    .contains("year-end")
  own = `"policy": { "health_checkers": ["10.2.0.0/24"] }, "callers": [` + year_end + `], "stop"`
  expect refusal(`"stop"`, own).contains("year-end")
}

test "two services can't share a name, a port or a backend" {
  (name, port, backend, reason) = each(
    ("payroll", 8091, 9001, "two are named payroll"),
    ("wiki", 8090, 9001, "is there twice"),
    ("wiki", 8091, 9000, "two services are at"),
  )
  expect refusal(`"services": [`, second_service(name, port, backend)).contains(reason)
}

test "a backend isn't taken for another because it's spelled differently" {
  wiki = second_service("wiki", 8091, 9000).replace("127.0.0.1", "localhost")
  expect refusal(`"services": [`, wiki).contains("two services are at")
}

test "the retirer doesn't relay to itself by the name localhost" {
  expect refusal(route, `{ "listen": "127.0.0.1:8090", "backend": "localhost:8090" }`)
    .contains("the retirer itself listens")
}

test "the report lists the callers, with the latest first" {
  play(() => {
    expect report().contains("No user has called")
    for machine in ["desk", "desk", "monitor", "laptop"] { expect call(machine) == "hello" }
    wait(30s)
    expect report() == """
      Ready for removal: none

      payroll: running
        As of 2027-03-01 09:00 UTC: quiet for 23s (1m needed), 0 trials passed (2 needed)
        Caller    Calls  First seen  Last seen             Habit       Missed visits
        10.0.0.4      1  2027-03-01  2027-03-01 09:00 UTC  none found  -
        10.0.0.2      2  2027-03-01  2027-03-01 09:00 UTC  none found  -
        Health checkers, not counted: 127.0.0.1, 10.0.0.3

      """
  })
}

test "the report says what isn't being watched" {
  play(() => {
    send_sigterm()
    wait(1m)
    write_file("retirer.json", brisk.replace(`"services": [`, second_service("wiki", 8091, 9001)))
    expect report()
      .contains("wiki: not watched yet\n\npayroll: running\n  NOT BEING WATCHED. As of")
    expect run_command("--config retirer.json --data elsewhere report")
      == CommandResult { exit_code: 1, stderr: "retirer: there's no folder elsewhere\n" }
  })
}
