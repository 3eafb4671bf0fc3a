import system { FakeDisk }

with Fs, Disk, FileInfo, FileControl = FakeDisk.new()

// The policy of a service, given what the file says for all services and for that one.
fn policy_of(common: Str, own: Str) -> Policy {
  text = `{ `
    + common
    + ` "services": [{ `
    + own
    + ` "name": "a", "stop": "x", "start": "y",`
    + ` "ports": [{ "listen": ":1", "backend": "old:2" }] }] }`
  Fs.files["c.json"] = text.into_bytes()
  settings.load(() => read("c.json"))[0].policy
}

fn networks(text: Str) -> List<addr.Net> {
  text.words().map(word => addr.parse_net(word) else panic("not a network"))
}

const every_setting = `"policy": { "health_checkers": ["10.0.9.0/24"], "quiet_period": "1h",`
  + ` "first_trial": "2h", "between_trials": "3h", "trials": 4, "missed_visits": 5,`
  + ` "allowed_gap": "6m", "forget_after": "90d" },`

fn as_every_setting_says() -> Policy {
  Policy {
    health_checkers: networks("10.0.9.0/24"),
    quiet_period: 1h,
    first_trial: 2h,
    between_trials: 3h,
    trials: 4,
    missed_visits: 5,
    allowed_gap: 6m,
    forget_after: 24h * 90,
  }
}

test "the defaults are those in the README" {
  expect policy_of(each("", `"policy": {},`), each("", `"policy": {},`)) == Policy {
    health_checkers: [],
    quiet_period: 24h * 35,
    first_trial: 24h * 7,
    between_trials: 24h,
    trials: 3,
    missed_visits: 3,
    allowed_gap: 0s,
    forget_after: none,
  }
}

test "each setting is taken from the common policy, or from the service's own" {
  (common, own) = each((every_setting, ""), (every_setting, `"policy": {},`), ("", every_setting))
  expect policy_of(common, own) == as_every_setting_says()
}

test "a service's policy overrides the common one, but adds to its health checkers" {
  own = `"policy": { "health_checkers": ["10.1.1.1", "fd00::1"], "missed_visits": 9 },`
  expect policy_of(every_setting, own) == Policy {
    ..as_every_setting_says(),
    health_checkers: networks("10.0.9.0/24 10.1.1.1/32 fd00::1/128"),
    missed_visits: 9,
  }
}

test "a service's allowed gap can be anything from 0s to 1h, whatever the common one is" {
  (text, gap) = each(("0s", 0s), ("1ms", 1ms), ("60m", 1h), ("1h", 1h))
  expect policy_of(every_setting, `"policy": { "allowed_gap": "` + text + `" },`).allowed_gap == gap
}

test "a service can forget its users sooner or later than the others" {
  (text, length) = each(("1ms", 1ms), ("12h", 12h), ("400d", 24h * 400))
  own = `"policy": { "forget_after": "` + text + `" },`
  expect policy_of(every_setting, own).forget_after == length
}

// Each row has the ways to write one host.
const spellings: List<Text> = [
  "127.0.0.1 localhost LocalHost [::ffff:127.0.0.1] 0.0.0.0",
  "10.0.0.5 [::ffff:10.0.0.5] [::ffff:a00:5]",
  "[fd00::a] [FD00::A] [fd00:0:0:0:0:0:0:a]",
  "old.example OLD.example old.example.",
]

fn service_entry(name: Str, listen: Str, backend: Str) -> Text {
  `{ "name": "`
    + name
    + `", "stop": "x", "start": "y",`
    + ` "ports": [{ "listen": "`
    + listen
    + `", "backend": "`
    + backend
    + `" }] }`
}

// Why the config is refused, or "" if it isn't.
fn refusal_of(entries: [Text]) -> Text {
  Fs.files["c.json"] = (`{ "services": [` + entries.join(", ") + "] }").into_bytes()
  _ = settings.load(() => read("c.json")) catch e { return "{e}" }
  ""
}

test "a shared backend or a loop is refused exactly when the hosts are the same" {
  (row, other_row) = (each(0..spellings.size), each(0..spellings.size))
  for one in spellings[row].words() {
    for other in spellings[other_row].words() {
      sharing =
        refusal_of([service_entry("a", ":1", "{one}:9"), service_entry("b", ":2", "{other}:9")])
      looping = refusal_of([service_entry("a", "{one}:9", "{other}:9")])
      if row == other_row {
        expect sharing.contains("two services are at") and looping.contains("itself listens")
      } else {
        expect sharing == "" and looping == ""
      }
    }
  }
}

fn overlaps(listen: Str, other: Str) -> Bool {
  routes = [listen, other].map(address => {
    expect refusal_of([service_entry("a", address, "old:2")]) == ""
    settings.load(() => read("c.json"))[0].routes[0]
  })

  expect routes[0].overlaps(routes[1].address()) == routes[1].overlaps(routes[0].address())
  routes[0].overlaps(routes[1].address())
}

test "two listen addresses overlap exactly when a call could have gone to either" {
  (row, other_row) = (each(0..spellings.size), each(0..spellings.size))
  for one in spellings[row].words().filter(host => host != "0.0.0.0") {
    for other in spellings[other_row].words().filter(host => host != "0.0.0.0") {
      expect overlaps("{one}:9", "{other}:9") == (row == other_row)
      expect not overlaps("{one}:9", "{other}:99")
    }

    for every_v4 in ["", "0.0.0.0"] {
      expect overlaps("{every_v4}:9", "{one}:9") == not one.lower_ascii().starts_with("[fd00")
    }

    expect overlaps("[::]:9", "{one}:9") and not overlaps("[::]:99", "{one}:9")
  }
}

fn declared(callers: Str) -> Map<addr.Addr, Declaration> {
  policy_of("", `"callers": [` + callers + "],").declared
}

fn habits_due(list: Str) -> List<Habit> {
  declared(`{ "name": "a", "address": "::1", "due": [` + list + "] }").values()[0].habits
}

test "declared callers are kept in order, each by the address that its calls come from" {
  all = declared(
    `{ "name": "tax", "address": "::ffff:10.2.0.14", "due": ["yearly Jan 20"], "missed_visits": 1 },`
      + `{ "name": "help-desk", "address": "10.1.0.2" }`
  )
  expect all.keys().map(address => "{address}") == ["10.2.0.14", "10.1.0.2"]
  expect all.values() == [
    Declaration { name: "tax", habits: [:longer(:yearly, 1, 20)], missed_visits: 1 },
    Declaration { name: "help-desk" },
  ]
}

test "a caller can be due on any weekday, month and day" {
  for index, name in "Mon Tue Wed Thu Fri Sat Sun".words().list() {
    expect Habit.parse("weekly {name}") == :weekly(index + 1)
  }

  for date in 1..=31 {
    expect Habit.parse("monthly {date}") == :monthly(date)
    for index, name in "Jan Feb Mar Apr May Jun Jul Aug Sep Oct Nov Dec".words().list() {
      expect Habit.parse("quarterly {name} {date}") == :longer(:quarterly, index % 3 + 1, date)
      expect Habit.parse("half-yearly {name} {date}") == :longer(:half_yearly, index % 6 + 1, date)
      expect Habit.parse("yearly {name} {date}") == :longer(:yearly, index + 1, date)
    }
  }
}

test "declared habits are put in order, without repeats" {
  expect habits_due(
    `"yearly Apr 6", "quarterly Dec 31", "quarterly Apr 5", "quarterly Oct 5", "monthly 31",`
      + ` "half-yearly Aug 1", "yearly Jan 20", "weekly Fri", "monthly 4", "weekly Mon"`
  )
      .map(habit => habit.text())
      .join(", ")
    == "weekly Mon, weekly Fri, monthly 4, monthly 31, quarterly Jan 5, quarterly Mar 31,"
      + " half-yearly Feb 1, yearly Jan 20, yearly Apr 6"
}
