// Finds habits in the days on which a caller called, and counts missed visits.
//
// A habit can only delay a verdict, so where the evidence is unclear this errs toward finding one.
import time
import ./watch { Day, WatchedDays }

pub type Weekday = Int where 1 <= it <= 7  // 1 is Monday.

pub const weekday_names: [Str; 7] = ["Mon", "Tue", "Wed", "Thu", "Fri", "Sat", "Sun"]

pub fn month_name(month: time.Month) -> Text { time.month_names[month - 1][..3] }

const end_of_calendar: Day = time.Date { year: 9999, month: 12, day: 31 }.day_number()

pub table Cycle | months: Int | word: Str {
  quarterly     | 3           | "quarterly"
  half_yearly   | 6           | "half-yearly"
  yearly        | 12          | "yearly"
}

// A visit is due on the month's last day, if the month is too short for its own. A longer habit has
// its earliest month in the year.
pub type Habit = weekly(Weekday) | monthly(time.Day) | longer(Cycle, time.Month, time.Day)

// Reads a habit as a config gives it, such as "weekly Mon", "monthly 15" or "yearly Jan 20".
pub fn Habit.parse(text: Str) -> Habit? {
  match text.words().list() {
    ["weekly", name] => :weekly(try weekday_names.find(name) + 1)
    ["monthly", date] => :monthly(try parse_day(date))
    [kind, name, date] => {
      cycle = try Cycle.all.first_where(one => one.word == kind)
      month = try time.month_names.find_where(full => full[..3] == name) + 1
      :longer(cycle, cycle.first_month(month), try parse_day(date))
    }
    else => none
  }
}

fn parse_day(text: Str) -> time.Day? { time.Day.of(try text.parse_digits(10)) }

pub fn Habit.text(self) -> Text {
  match self {
    :weekly(weekday) => "weekly {weekday_names[weekday - 1]}"
    :monthly(date) => "monthly {date}"
    :longer(cycle, month, date) => "{cycle.word} {month_name(month)} {date}"
  }
}

// Shorter kinds come first, and then the dates are in calendar order, without repeats.
pub fn in_order(all: [Habit]) -> List<Habit> {
  Set.of(all).keys().sorted_by(habit => match habit {
    :weekly(weekday) => (0, 0, Int(weekday))
    :monthly(date) => (1, 0, Int(date))
    :longer(cycle, month, date) => (cycle.months, Int(month), Int(date))
  })
}

// How many days early or late a visit may be. That allows for a job that runs near midnight, or on
// the last working day or the first Monday of the month.
pub fn Habit.slack(self) -> Int {
  match self {
    :weekly(_) => 1
    :monthly(_) => 3
    :longer(_, _, _) => 7
  }
}

// How many visits in a row make a habit.
fn Habit.shortest_streak(self) -> Int {
  match self {
    :weekly(_) => 3
    :monthly(_) | :longer(_, _, _) => 2
  }
}

pub fn Habit.is_due(self, day: Day) -> Bool {
  date = time.Date.from_day_number(day)
  match self {
    :weekly(weekday) => date.weekday() == weekday
    :monthly(day_of_month) => date.with_day(day_of_month) == date
    :longer(cycle, month, day_of_month) =>
      date.with_day(day_of_month) == date and (date.month - month) % cycle.months == 0
  }
}

// The day of the visit that's `count` after the one on `due`, if the calendar goes that far.
fn Habit.due_after(self, due: Day, count: Int) -> Day? {
  (months, day_of_month) = match self {
    :weekly(_) => return Day.of(try due.checked_add(try count.checked_mul(7)))
    :monthly(date) => (1, date)
    :longer(cycle, _, date) => (cycle.months, date)
  }

  later = try time.Date.from_day_number(due).plus_months(try count.checked_mul(months))
  later.with_day(day_of_month).day_number()
}

// Whether a visit was due on `day`, and the retirer would have seen it, even early or late.
fn Habit.was_watched_for(self, day: Day, watched: WatchedDays) -> Bool {
  @is_due(day) and watched.covers(day - @slack(), day + @slack())
}

// The visits that have been missed since the caller last called.
pub fn Habit.missed_since(self, last_call: Int, watched: WatchedDays) -> Int {
  // A visit isn't missed if the caller came, or could have come unseen, on any day near it.
  spec near = if self is :weekly(_) { 1 } else if self is :monthly(_) { 3 } else { 7 }
  claim result == watched.days.count(due => {
    @is_due(due) and due - near > last_call and watched.covers(due - near, due + near)
  })

  watched.days.count(day => day - @slack() > last_call and @was_watched_for(day, watched))
}

// This may be asked of every caller at every check, so it stops counting once there are enough.
pub fn Habit.has_missed(self, count: Int, last_call: Int, watched: WatchedDays) -> Bool {
  claim result == (@missed_since(last_call, watched) >= count)

  var missed = 0
  for day in watched.days {
    if missed >= count { return true }
    if day - @slack() > last_call and @was_watched_for(day, watched) { missed += 1 }
  }

  missed >= count
}

// The visits since then whose days were all over before `today`, but weren't all watched.
pub fn Habit.unwatched_since(self, last_call: Int, today: Day, watched: WatchedDays) -> Int {
  var count = 0
  for due in last_call + @slack() + 1..today - @slack() {
    if @is_due(due) and not @was_watched_for(due, watched) { count += 1 }
  }

  count
}

// The first day on which `count` visits will have been missed, if the caller stays away, and
// `today` and all later days are watched. It's none if they already have been.
pub fn Habit.day_when_missed(
  self,
  count: Int,
  last_call: Int,
  today: Day,
  watched: WatchedDays,
) -> Day? {
  claim (result is none) == (@missed_since(last_call, watched) >= count)

  if @has_missed(count, last_call, watched) { return none }
  left = count - @missed_since(last_call, watched)
  for next in max(last_call + @slack() + 1, today - @slack())..=end_of_calendar {
    if not @is_due(next) or not watched.covers(next - @slack(), today - 1) { continue }
    last = @due_after(next, left - 1) else break
    return Day.of(last + @slack() + 1) else break
  }

  end_of_calendar
}

// A caller may have several habits, such as one for each working day and one for the month's end.
pub fn learn(visits: Set<Day>, watched: WatchedDays) -> List<Habit> {
  var weekly = List<Habit>(), monthly = List<Habit>()
  for weekday in 1..=7 { weekly.push(:weekly(weekday)) }
  for day_of_month in 1..=31 { monthly.push(:monthly(day_of_month)) }

  // Any weekly caller also calls near the same date of each month, which is no habit of its own.
  days = visits.keys().sorted()
  outside_routine = days.filter(day => not is_weekly_routine(day, visits))
  evidence = Evidence { visits, watched }
  var unexplained = copy outside_routine
  var found = evidence.best_fits(weekly, days, edit unexplained)
  found += evidence.best_fits(monthly, outside_routine, edit unexplained)
  for cycle in Cycle.all {
    if unexplained.size < 2 { break }
    left = Set.of(unexplained)
    found += Evidence { visits: left, watched }.best_fits(
      cycle.habits_near(unexplained),
      left.keys(),
      edit unexplained,
    )
  }

  found
}

pub fn learn_longer(visits: Set<Day>, watched: WatchedDays) -> List<Habit> {
  learn(visits, watched).filter(habit => habit is :longer(_, _, _))
}

// The habits that one of `days` could be a visit of, in calendar order. There are too many to try
// them all.
fn Cycle.habits_near(self, days: [Day]) -> List<Habit> {
  var dates = Set<(time.Month, time.Day)>()
  for visit in days {
    for day in visit - 7..=visit + 7 {
      date = time.Date.from_day_number(Day.of(day) else continue)
      latest = if date.with_day(31) == date { 31 } else { date.day }
      for day_of_month in date.day..=latest { dates.add((@first_month(date.month), day_of_month)) }
    }
  }

  dates.keys().sorted().map(((month, day_of_month)) => :longer(self, month, day_of_month))
}

// The earliest month in the year that's a whole number of cycles from `month`.
fn Cycle.first_month(self, month: time.Month) -> time.Month { (month - 1) % @months + 1 }

// Whether `day` is one of three visits in three successive weeks.
fn is_weekly_routine(day: Day, visits: Set<Day>) -> Bool {
  [(-14, -7), (-7, 7), (7, 14)].any(((one, other)) => {
    has_visit_near(visits, day + one, 1) and has_visit_near(visits, day + other, 1)
  })
}

fn has_visit_near(visits: Set<Day>, center: Int, slack: Int) -> Bool {
  for day in center - slack..=center + slack {
    if Day.of(day) is some(known) and visits.has(known) { return true }
  }

  false
}

type Evidence { visits: read Set<Day>, watched: read WatchedDays }

// A day on which a visit was due, and the visit that was nearest to it.
data Kept { due: Day, visit: Day }

fn Kept.distance(self) -> Int { (@visit - @due).abs() }

// Picks the habit that explains the most of `days`, and the most exactly, and then does the same
// with the days that are left. The result is in the candidates' order. The visits that are then no
// evidence of a longer habit are taken out of `unexplained`.
fn Evidence.best_fits(
  self,
  candidates: [Habit],
  take days: List<Day>,
  edit unexplained: List<Day>,
) -> List<Habit> {
  var found = List<Habit>()
  while not days.is_empty() {
    fits =
      candidates.filter(habit => not found.has(habit)).map(habit => (habit, @streaks(habit, days)))
    (best, kept) = fits.max_by(((_, all)) => (all.size, -all.sum(one => one.distance()))) else break
    if kept.is_empty() { break }
    found.push(best)
    days.retain(day => not kept.any(one => one.visit == day))
    unexplained.retain(
      day => not kept.any(one => one.visit == day and @has_neighbor(best, one.due))
    )
  }

  candidates.filter(habit => found.has(habit))
}

// Whether the caller also came for the visit before or after. If not, only outages join this one to
// its streak, and they mustn't hide a longer habit.
fn Evidence.has_neighbor(self, habit: Habit, due: Day) -> Bool {
  [-1, 1].any(step => {
    habit.due_after(due, step) is some(other) and has_visit_near(@visits, other, habit.slack())
  })
}

// The visits that kept the habit, in streaks that are long enough to count. Only a visit that was
// seen to be missed ends a streak, so an outage doesn't hide a habit.
fn Evidence.streaks(self, habit: Habit, days: [Day]) -> List<Kept> {
  var counted = List<Kept>(), streak = List<Kept>()
  for kept in habit.kept_by(days) {
    if streak.last() is some(previous) and @missed_between(habit, previous.due, kept.due) {
      if streak.size >= habit.shortest_streak() { counted.extend(streak) }
      streak.clear()
    }

    streak.push(kept)
  }

  if streak.size >= habit.shortest_streak() { counted.extend(streak) }
  counted
}

fn Evidence.missed_between(self, habit: Habit, earlier: Day, later: Day) -> Bool {
  for day in earlier + 1..later {
    if habit.was_watched_for(day, @watched) and not has_visit_near(@visits, day, habit.slack()) {
      return true
    }
  }

  false
}

// The due days that have one of `days` near them. Both lists are in order.
fn Habit.kept_by(self, days: [Day]) -> List<Kept> {
  var all = List<Kept>()
  for visit in days {
    kept = Kept { due: @due_near(visit) else continue, visit }
    if edit all.last() is some(previous) and previous.due == kept.due {
      if kept.distance() < previous.distance() { previous = kept }
    } else {
      all.push(kept)
    }
  }

  all
}

fn Habit.due_near(self, visit: Day) -> Day? {
  for day in visit - @slack()..=visit + @slack() {
    if Day.of(day) is some(known) and @is_due(known) { return known }
  }

  none
}
