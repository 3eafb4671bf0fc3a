import time
import ./dates { day, noon, watched_days }
import ./expectation { Expectation }
import ./policy { Count }

fn Caller.expectation(self, visits_to_miss: Count = 3) -> Expectation {
  Expectation { habits: @habits, last_call: day_of(@last_seen), visits_to_miss }
}

test "a monthly habit outlasts 126 days with other calls, and no more" {
  first = day("2027-01-15")
  watched = watched_days(first, first + 200)
  var caller = Caller.new(noon(first), false)
  for visit in [first, day("2027-02-15")] { _ = caller.see(noon(visit), watched) }

  daily_from = day("2027-03-20")
  for visit in daily_from..daily_from + 126 { _ = caller.see(noon(visit), watched) }
  expect caller.habits.size == 8 and caller.habits.has(:monthly(15))

  _ = caller.see(noon(daily_from + 126), watched)
  expect caller.habits.size == 7 and caller.visits.size == 128
}

test "a caller with two habits has to miss enough visits of each" {
  first = day("2027-01-15")
  var caller = Caller.new(noon(first), false)
  for date in ["01-15", "02-15", "03-03", "03-10", "03-17"] {
    visit = day("2027-{date}")
    _ = caller.see(noon(visit), watched_days(first, visit - 1))
  }

  expect caller.habits == [:weekly(3), :monthly(15)]
  expectation = caller.expectation()
  almost = watched_days(first, day("2027-06-17"))
  expect expectation.is_expected(almost) and expectation.missed_visits(almost) == 2
  enough = watched_days(first, day("2027-06-18"))
  expect not expectation.is_expected(enough) and expectation.missed_visits(enough) == 3
}

test "unwatched visits go by the habit that has missed the fewest, and the most among ties" {
  first = day("2027-01-15")
  last_call = day("2027-03-17")
  var caller = Caller.new(noon(last_call), false)
  caller.habits = each([:weekly(3), :monthly(15)], [:monthly(15), :weekly(3)])
  today = day("2027-05-21")

  // Nine weekly visits were due, and two monthly ones.
  expect caller.expectation().unwatched_visits(today, watched_days(first, last_call)) == 9
  expect caller.expectation().unwatched_visits(today, watched_days(first, day("2027-03-25"))) == 2
  expect caller.expectation().unwatched_visits(today, watched_days(first, day("2027-04-18"))) == 1
  expect caller.expectation().unwatched_visits(today, watched_days(first, today - 1)) == 0
}

type Shift = Int where -3 <= it <= 3
type Shifts = List<Shift> where it.size <= 8
type Start = Int where 0 <= it < 400

test "a caller that comes early or late, but keeps coming, is always expected" (
  start: Start,
  shifts: Shifts,
  is_monthly: Bool,
) {
  first = day("2027-01-01") + start
  var caller = Caller.new(noon(first), false)
  for index, shift in [0, 0, 0] + shifts.map(shift => Int(shift)) {
    visit = if is_monthly {
      due = time.Date.from_day_number(first).plus_months(index) else panic("too far off")
      due.day_number() + shift
    } else {
      first + 7 * index + shift.sign()
    }

    watched = watched_days(first, visit - 1)
    if index >= 3 { expect caller.expectation(2).is_expected(watched) }
    _ = caller.see(noon(visit), watched)
  }
}
