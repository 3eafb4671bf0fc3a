// Words what's known about the services, for the people who will remove them.
import addr { Addr }
import time
import unicode
import ./habits { Cycle, Habit, month_name, weekday_names }
import ./history { History }
import ./policy { Policy }
import ./watch { Day, WatchedDays }

pub data Subject {
  name: Text,
  policy: Policy,
  history: History,
  is_watched: Bool,  // whether a retirer has checked on it lately
}

pub fn ready_for_removal(subjects: [Subject]) -> List<Text> {
  claim every name in result {
    any subject in subjects {
      subject.name == name and subject.is_watched and subject.history.is_unused(subject.policy)
    }
  }

  claim every subject in subjects {
    if subject.is_watched and subject.history.is_unused(subject.policy) { result.has(subject.name) }
  }

  var names = List<Text>()
  for subject in subjects {
    if subject.is_watched and subject.history.is_unused(subject.policy) { names.push(subject.name) }
  }

  names
}

pub fn write(subjects: [Subject]) -> Text {
  ready = ready_for_removal(subjects)
  var text = "Ready for removal: {if ready.is_empty() { "none" } else { ready.join(", ") }}\n"

  // A user may have woken any of these since its history was last saved.
  stale = subjects.filter_map(subject => {
    if not subject.is_watched and subject.history.is_unused(subject.policy) {
      subject.name
    } else {
      none
    }
  })

  if not stale.is_empty() { text.add("Unused when last watched: {stale.join(", ")}\n") }
  for subject in subjects {
    text.add("\n{subject.name}: {subject.status()}\n")
    for line in subject.details().lines() { text.add("  {line}\n") }
  }

  text
}

fn Subject.status(self) -> Text {
  progress = @history.progress
  if @history.is_unused(@policy) { return "unused, and stopped" }
  match progress.phase {
    :running if @history.last_check is none => "not watched yet"
    :running => "running"
    :stopping => "being stopped for a trial"
    :starting => "being started"
    :retired => "stopped"
    :on_trial => {
      done =
        "{length_text(progress.time_in_phase)} of {length_text(progress.trial_length(@policy))}"
      "stopped for trial {progress.trials_passed + 1}, {done}"
    }
  }
}

fn Subject.details(self) -> Text {
  users = @users()
  last_check = @history.last_check else return if users.is_empty() { "" } else { @table(users) }
  progress = @history.progress
  var text = if @is_watched { "As of" } else { "NOT BEING WATCHED. As of" }
  text.add(" {moment_text(last_check)}: quiet for {length_text(progress.quiet)}")
  text.add(" ({length_text(@policy.quiet_period)} needed),")
  text.add(
    " {progress.trials_passed.with_noun("trial", "trials")} passed ({@policy.trials} needed)\n"
  )
  forgotten = @history.forgotten.count
  if not users.is_empty() {
    text.add(@table(users))
  } else if forgotten == 0 {
    text.add("No user has called\n")
  }

  if @longest_wait(users) is some((day, address)) {
    text.add("No verdict before {time.Date.from_day_number(day)}, waiting for {@label(address)}\n")
  }

  if forgotten > 0 { text.add("Forgotten callers: {forgotten.with_commas()}\n") }
  checkers = @history.callers.filter_map((address, known) => {
    if known.is_health_checker { "{address}" } else { none }
  })

  if not checkers.is_empty() {
    text.add("Health checkers, not counted: {checkers.join(", ")}\n")
  }

  text
}

// The latest to have called comes first, and those who never have come last.
fn Subject.users(self) -> List<Addr> {
  callers = @history.callers
  var users = callers.keys().filter(address => not callers[address].is_health_checker)
  users.sort_by(address => -callers[address].last_seen.micros())
  users + @policy.declared.keys().filter(address => not callers.has(address))
}

// The user that will be the last to have missed enough, or the first of several, and on which day.
fn Subject.longest_wait(self, users: [Addr]) -> (Day, Addr)? {
  counted = @history.counted_days(@policy)
  waits = users.filter_map(address => {
    (
      try @history.expectation(address, @policy, counted).day_when_gone(@history.today(), counted),
      address,
    )
  })

  waits.max_by(((day, _)) => day)
}

fn Subject.label(self, address: Addr) -> Text {
  @policy.declared.get(address).map(caller => "{caller.name} ({address})") else "{address}"
}

fn Subject.table(self, users: [Addr]) -> Text {
  var rows: List<List<Text>> = [
    ["Caller", "Calls", "First seen", "Last seen", "Habit", "Missed visits"],
  ]
  counted = @history.counted_days(@policy)
  for address in users { rows.push(@row(address, counted)) }

  unicode.format_table(rows, [:left, :right])
}

fn Subject.row(self, address: Addr, counted: WatchedDays) -> List<Text> {
  today = @history.today()
  expectation = @history.expectation(address, @policy, counted)
  missed = expectation.missed_visits(counted).map(count => {
    if count >= expectation.visits_to_miss {
      "{count}, so it's gone"
    } else if expectation.unwatched_visits(today, counted) is some(unwatched) and unwatched > 0 {
      "{count} of {expectation.visits_to_miss} ({unwatched} not watched)"
    } else {
      "{count} of {expectation.visits_to_miss}"
    }
  })

  known = @history.callers.get(address)
  [
    @label(address),
    (known?.calls else 0).with_commas(),
    known.map(user => "{time.date(user.first_seen)}") else "-",
    known.map(user => moment_text(user.last_seen)) else "never",
    habit_cell(known?.habits else [], @policy.declared.get(address)?.habits else []),
    missed else "-",
  ]
}

fn habit_cell(learned: [Habit], declared: [Habit]) -> Text {
  var parts = List<Text>()
  if not learned.is_empty() { parts.push(habits_text(learned)) }
  if not declared.is_empty() { parts.push("declared {habits_text(declared)}") }
  if parts.is_empty() { "none found" } else { parts.join("; ") }
}

fn habits_text(all: [Habit]) -> Text {
  var weekdays = List<Text>(), dates = List<Text>(), parts = List<Text>()
  var longer = List<(Cycle, Text)>()
  for habit in all {
    match habit {
      :weekly(weekday) => weekdays.push(weekday_names[weekday - 1])
      :monthly(31) => dates.push("last day")
      :monthly(date) => dates.push("day {date}")
      :longer(cycle, month, 31) => longer.push((cycle, "end of {month_name(month)}"))
      :longer(cycle, month, date) => longer.push((cycle, "{month_name(month)} {date}"))
    }
  }

  if weekdays.size == 7 {
    parts.push("daily")
  } else if not weekdays.is_empty() {
    parts.push("weekly ({weekdays.join(", ")})")
  }

  if not dates.is_empty() { parts.push("monthly ({dates.join(", ")})") }
  for cycle in Cycle.all {
    own = longer.filter(((of, _)) => of == cycle).map(((_, date)) => date)
    if not own.is_empty() { parts.push("{cycle.word} ({own.join(", ")})") }
  }

  parts.join(", ")
}

fn moment_text(moment: Moment) -> Text {
  clock = time.time_of_day(moment)
  "{time.date(moment)} {clock.hour.zero_pad(2)}:{clock.minute.zero_pad(2)} UTC"
}

// Rounds down to two neighboring units, as in "3d 4h".
fn length_text(length: Duration) -> Text {
  for (unit, suffix, smaller, smaller_suffix) in [
    (24h, "d", 1h, "h"),
    (1h, "h", 1m, "m"),
    (1m, "m", 1s, "s"),
  ] {
    if length < unit { continue }
    rest = length % unit / smaller
    return "{length / unit}{suffix}" + if rest == 0 { "" } else { " {rest}{smaller_suffix}" }
  }

  "{length / 1s}s"
}

expect length_text(24h * 35) == "35d" and length_text(76h + 59m) == "3d 4h"
expect length_text(90s) == "1m 30s" and length_text(1900ms) == "1s" and length_text(0s) == "0s"

expect habits_text([:weekly(1), :weekly(7), :monthly(2), :monthly(31)])
  == "weekly (Mon, Sun), monthly (day 2, last day)"

expect habits_text(List.filled_by(7, index => :weekly(index + 1))) == "daily"

expect habits_text([
  :longer(:quarterly, 1, 5),
  :longer(:quarterly, 3, 31),
  :longer(:yearly, 12, 30),
]) == "quarterly (Jan 5, end of Mar), yearly (Dec 30)"

expect habit_cell([:weekly(1)], [:longer(:yearly, 1, 20), :longer(:yearly, 4, 6)])
  == "weekly (Mon); declared yearly (Jan 20, Apr 6)"
