import ./dates { day, noon }
import ./watch { Check }

const hasty = Policy { quiet_period: 1h, first_trial: 1h, between_trials: 1h, trials: 1 }

// Three quiet checks retire a service.
fn history_after(checks: Int) -> History {
  var history = History.new()
  began = noon(day("2027-03-01"))
  for hour in 1..=checks {
    history.pass_time(
      Check { now: began + 1h * hour, watched: 1h, unbroken_since: began },
      [],
      hasty,
    )
    history.add_outcome(:stopped)
  }

  history
}

type Checks = Int where 0 <= it <= 4

test "the first lines list each unused service, and none as ready that's marked as not watched" (
  services: List<(Checks, Bool)>,
) {
  var subjects = List<Subject>(), ready = List<Text>(), stale = List<Text>()
  for index, (checks, is_watched) in services {
    name = "s{services.size - index}"
    subjects.push(Subject { name, policy: hasty, history: history_after(checks), is_watched })
  }

  text = write(subjects)
  for index, subject in subjects {
    own_lines = text.cut_text("\n{subject.name}: unused, and stopped\n").1
    expect (own_lines is not none) == (services[index].0 >= 3)
    if own_lines is some(lines) {
      if lines.starts_with("  NOT BEING WATCHED") {
        stale.push(subject.name)
      } else {
        ready.push(subject.name)
      }
    }
  }

  var expected: List<Text> = [
    "Ready for removal: {if ready.is_empty() { "none" } else { ready.join(", ") }}",
  ]
  if not stale.is_empty() {
    expected.push("Unused when last watched: {stale.join(", ")}")
  }

  expect text.cut_text("\n\n").0.trim_end() == expected.join("\n")
}
