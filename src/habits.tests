import ./dates { day, watched_days }

// 2027-01-04 is a Monday.
fn monday() -> Day { day("2027-01-04") }

fn whole_year(breaks: [Int] = []) -> WatchedDays {
  watched_days(day("2026-12-20"), day("2028-01-10"), breaks)
}

fn on_dates(dates: Str) -> List<Day> { dates.words().map(date => day("2027-{date}")) }

// The days among the first `count` from `monday()` whose offset passes the test.
fn on_offsets(count: Int, is_visit: fn(Int) -> Bool) -> List<Day> {
  var days = List<Day>()
  for offset in 0..count {
    if is_visit(offset) { days.push(monday() + offset) }
  }

  days
}

fn habits_of(days: [Day], breaks: [Int] = []) -> List<Habit> {
  learn(Set.of(days), whole_year(breaks))
}

test "three visits a week apart are a weekly habit, and never a monthly one too" {
  weekday = each(0..7)
  weeks = each(3, 4, 5, 20)
  expect habits_of(on_offsets(7 * weeks, n => n % 7 == weekday)) == [:weekly(weekday + 1)]
}

test "a few visits are no habit" {
  expect habits_of(
    on_dates(each("", "03-01", "03-01 03-08", "03-01 03-02 03-03", "01-05 02-20 06-11"))
  ) == []
}

test "a weekly visit may be a day early or late" {
  expect habits_of(on_dates("03-01 03-09 03-15 03-21 03-29")) == [:weekly(1)]
}

test "a caller on working days has a habit for each" {
  expect habits_of(on_offsets(70, n => n % 7 < 5))
    == [:weekly(1), :weekly(2), :weekly(3), :weekly(4), :weekly(5)]
}

test "two visits a month apart are a monthly habit" {
  date = each(1..=28)
  expect habits_of([day("2027-01-01") + date - 1, day("2027-02-01") + date - 1]) == [:monthly(date)]
}

test "the month's end, its last working day and its first Monday are monthly habits" {
  expect habits_of(on_dates("01-31 02-28 03-31 04-30")) == [:monthly(31)]
  expect habits_of(on_dates("01-29 02-26 03-31 04-30 05-31 06-30 07-30")) is [:monthly(30 | 31)]
  expect habits_of(on_dates("02-01 03-01 04-05 05-03 06-07 07-05 08-02")) == [:monthly(4)]
}

test "a weekly caller's monthly job is found too" {
  mondays = on_offsets(120, n => n % 7 == 0)
  expect habits_of(mondays + on_dates("01-15 02-15 03-15 04-15")) == [:weekly(1), :monthly(15)]
}

test "a caller that comes every other week, or for ten days each month, is a monthly one" {
  fortnightly = on_offsets(70, n => n % 14 == 0)
  in_bursts = on_offsets(120, n => time.Date.from_day_number(monday() + n).day is 11..=20)
  expect habits_of(each(fortnightly, in_bursts)).any(habit => habit is :monthly(_))
}

test "an outage doesn't hide a habit" {
  expect habits_of(on_dates("01-15 03-15")) == []
  expect habits_of(on_dates("01-15 03-15"), breaks: [day("2027-02-15")]) == [:monthly(15)]
  expect habits_of(on_dates("03-01 03-08 03-22"), breaks: [day("2027-03-15")]) == [:weekly(1)]
}

test "restarts every Sunday don't make a first-Monday caller look merely weekly" {
  sundays = on_offsets(365, n => n % 7 == 6).map(sunday => Int(sunday))
  habits = habits_of(on_dates("02-01 03-01 04-05 05-03"), breaks: sundays)
  expect habits.any(habit => habit is :monthly(_))
}

test "a visit from a date far in the future spoils nothing" {
  expect habits_of([day("2099-06-18")] + on_dates("03-01 03-08 03-15")).has(:weekly(1))
}

test "a visit is missed once the last day that it could have come on is over" {
  weekly = Habit.weekly(1)
  expect weekly.missed_since(monday(), watched_days(monday(), monday() + 7)) == 0
  expect weekly.missed_since(monday(), watched_days(monday(), monday() + 8)) == 1

  monthly = Habit.monthly(31)
  last_call = day("2027-01-31")
  expect monthly.missed_since(last_call, watched_days(last_call, day("2027-03-02"))) == 0
  expect monthly.missed_since(last_call, watched_days(last_call, day("2027-03-03"))) == 1
  expect monthly.missed_since(last_call, watched_days(last_call, day("2027-05-03"))) == 3
}

type Offset = Int where 0 <= it < 60

test "missed weekly visits match a plain count" (last_call: Offset, breaks: List<Offset>) {
  var expected = 0
  for due in 7..59 by 7 {
    if last_call < due - 1 and not breaks.any(at => due - 1 <= at <= due + 1) { expected += 1 }
  }

  watched = watched_days(monday(), monday() + 59, breaks.map(at => monday() + at))
  expect Habit.weekly(1).missed_since(monday() + last_call, watched) == expected
}

test "unwatched weekly visits match a plain count" (
  last_call: Offset,
  today: Offset,
  breaks: List<Offset>,
) {
  var expected = 0
  for due in 7..60 by 7 {
    is_spoiled = breaks.any(at => due - 1 <= at <= due + 1)
    if last_call < due - 1 and due + 1 < today and is_spoiled { expected += 1 }
  }

  watched = watched_days(monday(), monday() + today - 1, breaks.map(at => monday() + at))
  expect Habit.weekly(1).unwatched_since(monday() + last_call, monday() + today, watched)
    == expected
}

test "a monthly visit isn't unwatched until its last day is over, or if the caller came for it" {
  (monthly, nothing) = (Habit.monthly(15), WatchedDays.new())
  expect monthly.unwatched_since(day("2027-01-11"), day("2027-01-18"), nothing) == 0
  expect monthly.unwatched_since(day("2027-01-11"), day("2027-01-19"), nothing) == 1
  expect monthly.unwatched_since(day("2027-01-12"), day("2027-01-19"), nothing) == 0
  expect monthly.unwatched_since(day("2099-01-15"), day("2027-01-19"), nothing) == 0
}

test "stray visits and outages never leave a regular caller without a habit" (
  strays: List<Offset>,
  breaks: List<Offset>,
  is_weekly: Bool,
) {
  regular = on_dates(if is_weekly { "01-13 01-20 01-27" } else { "01-13 02-13" })
  visits = regular + strays.map(at => Day(monday() + at))
  expect not habits_of(visits, breaks.map(at => monday() + at)).is_empty()
}

test "visits are due when a plain calendar says so, in leap years too" {
  var today = day("2027-01-01"), weekday = 5
  for year in 2027..=2028 {
    february = if year == 2028 { 29 } else { 28 }
    for index, length in [31, february, 31, 30, 31, 30, 31, 31, 30, 31, 30, 31] {
      month = index + 1
      for date in 1..=length {
        for wanted in 1..=7 {
          expect Habit.weekly(wanted).is_due(today) == (weekday == wanted)
        }

        for wanted in 1..=31 {
          is_the_date = date == min(wanted, length)
          expect Habit.monthly(wanted).is_due(today) == is_the_date
          expect Habit.longer(:quarterly, 2, wanted).is_due(today)
            == (is_the_date and month is 2 | 5 | 8 | 11)
          expect Habit.longer(:half_yearly, 6, wanted).is_due(today)
            == (is_the_date and month is 6 | 12)
          expect Habit.longer(:yearly, 2, wanted).is_due(today) == (is_the_date and month == 2)
        }

        today += 1
        weekday = weekday % 7 + 1
      }
    }
  }
}

test "any three visits within a day of one weekday are a weekly habit" {
  watched = whole_year()
  due = monday() + each(0..7)
  visits = [due + each(-1..=1), due + 7 + each(-1..=1), due + 14 + each(-1..=1)]
  expect learn(Set.of(visits.map(visit => Day(visit))), watched) is [:weekly(_)]
}

test "any two visits within three days of one date are a monthly habit" {
  watched = whole_year()
  (first, second) = each(("01", "02"), ("02", "03"), ("03", "04"), ("04", "05"))
  for date in 1..=31 {
    for (one, other) in [(-3, -3), (-3, 3), (3, -3), (3, 3)] {
      visits = [Day(on_date(first, date) + one), Day(on_date(second, date) + other)]
      expect learn(Set.of(visits), watched) is [:monthly(_)]
    }
  }
}

fn on_date(month: Str, date: time.Day) -> Day {
  time.Date.from_day_number(day("2027-{month}-01")).with_day(date).day_number()
}

// What's learned from visits in any years up to 2030.
fn habits_over_years(dates: Str, breaks: [Int] = []) -> List<Habit> {
  learn(Set.of(dates.words().map(day)), watched_days(day("2026-12-01"), day("2031-01-01"), breaks))
}

test "two visits 3, 6 or 12 months apart are a habit, which goes by its earliest month" {
  expect habits_over_years("2027-07-05 2027-10-05") == [:longer(:quarterly, 1, 5)]
  expect habits_over_years("2027-08-01 2028-02-01") == [:longer(:half_yearly, 2, 1)]
  expect habits_over_years("2027-12-20 2028-12-20") == [:longer(:yearly, 12, 20)]
  expect habits_over_years("2027-09-30 2027-12-31") == [:longer(:quarterly, 3, 31)]
  expect habits_over_years("2028-02-29 2029-02-28") == [:longer(:yearly, 2, 29)]
}

test "two visits are a longer habit if they're within seven days of one date, and no further" {
  watched = watched_days(day("2026-12-01"), day("2029-02-01"))
  (cycle, month) = (each(Cycle.all), each(1, 2, 11))
  for date in [1, 15, 28, 29, 30, 31] {
    first = time.Date { year: 2027, month, day: 1 }
    second = first.plus_months(cycle.months) else panic("too far off")
    (one, other) = (first.with_day(date).day_number(), second.with_day(date).day_number())
    for (early, late) in [(-7, -7), (-7, 7), (7, -7), (7, 7)] {
      expect learn(Set.of([Day(one + early), Day(other + late)]), watched) is [:longer(found, _, _)]
        and found == cycle
    }

    if date == 15 {
      expect learn(Set.of([Day(one - 7), Day(other + 8)]), watched) == []
      expect learn(Set.of([Day(one + 8), Day(other - 7)]), watched) == []
    }
  }
}

test "visits aren't in a row if one between them was seen to be missed" {
  expect habits_over_years(each("2027-01-05 2027-10-05", "2027-01-05 2029-01-05")) == []
  expect habits_over_years("2027-01-05 2029-01-05", [day("2028-01-12")]) == [:longer(:yearly, 1, 5)]
}

test "visits that a shorter habit explains are no evidence of a longer one" {
  (months, habit) = each(
    (1, Habit.monthly(5)),
    (3, Habit.longer(:quarterly, 1, 5)),
    (6, Habit.longer(:half_yearly, 1, 5)),
  )
  dates = List.filled_by(36 / months, index => {
    "{2027 + index * months / 12}-{(index * months % 12 + 1).zero_pad(2)}-05"
  })

  expect habits_over_years(dates.join(" ")) == [habit]
  expect habits_over_years(dates.filter(date => date != "2028-01-05").join(" "), [
    day("2028-01-05"),
  ]) == [habit]
}

test "visits in a weekly run are no evidence of a longer habit" {
  expect habits_over_years("2027-01-04 2027-01-11 2027-01-18 2028-01-03 2028-01-10 2028-01-17")
    == [:weekly(1)]
}

// September 20 is near enough to September 13 for a half-yearly habit, but it's explained.
test "a caller may have habits of several lengths" {
  quarters = "2027-01-05 2027-04-05 2027-07-05 2027-10-05 2028-01-05 2028-04-05"
  expect habits_over_years("{quarters} 2027-08-20 2027-09-20 2027-03-13 2028-03-13")
    == [:monthly(20), :longer(:quarterly, 1, 5), :longer(:yearly, 3, 13)]
}

test "restarts every Sunday don't make a rare caller look merely monthly" {
  sundays = on_offsets(1400, n => n % 7 == 6).map(sunday => Int(sunday))
  (cycle, second) = each(
    (Cycle.quarterly, "2027-04-20"),
    (Cycle.half_yearly, "2027-07-20"),
    (Cycle.yearly, "2028-01-20"),
  )
  expect habits_over_years("2027-01-20 {second}", sundays).last() == :longer(cycle, 1, 20)
}

test "missing a visit of a longer habit takes all 15 of its days" {
  habit = Habit.longer(each(Cycle.all), 1, 20)
  (last_call, due) = (day("2027-12-01"), day("2028-01-20"))
  expect habit.missed_since(last_call, watched_days(due - 7, due + 7)) == 1
  expect habit.missed_since(last_call, watched_days(due - 7, due + 6)) == 0
  expect habit.missed_since(last_call, watched_days(due - 6, due + 7)) == 0
  expect habit.missed_since(last_call, watched_days(due - 7, due + 7, [due + each(-7..=7)])) == 0
  expect habit.missed_since(due - 8, watched_days(due - 7, due + 7)) == 1
  expect habit.missed_since(due - 7, watched_days(due - 7, due + 7)) == 0
}

type Visits = Int where 1 <= it <= 4
type DayOfYear = Int where 0 <= it < 400

test "enough visits are missed on the day that's forecast, and not on the day before" (
  count: Visits,
  last_call: DayOfYear,
  today: DayOfYear,
  breaks: List<DayOfYear>,
  date: time.Day,
) {
  habit =
    each(Habit.weekly(date % 7 + 1), Habit.monthly(date), Habit.longer(each(Cycle.all), 2, date))
  watched = watched_days(monday(), monday() + today - 1, breaks.map(at => monday() + at))
  forecast = habit.day_when_missed(count, monday() + last_call, monday() + today, watched)
  expect (forecast is none) == (habit.missed_since(monday() + last_call, watched) >= count)
  if forecast is some(gone) {
    almost = watched.plus(on_offsets(gone - 1 - monday(), n => n >= today))
    expect habit.missed_since(monday() + last_call, almost) == count - 1
    expect habit.missed_since(monday() + last_call, almost.plus([gone - 1])) == count
  }
}

test "a day that's beyond the calendar is given as its last" {
  habit = each(Habit.weekly(1), Habit.monthly(31), Habit.longer(:yearly, 12, 31))
  (count, last_call) =
    each((Int.max_value(), monday()), (1_000_000, monday()), (1, day("9999-12-27")))
  expect habit.day_when_missed(count, last_call, monday(), WatchedDays.new()) == day("9999-12-31")
}
