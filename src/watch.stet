// Tells the time that the retirer spent watching from the time that it didn't.
import bytes { Bytes }
import time

// A day in UTC, counted from 1970.
pub type Day = time.DayNumber

pub fn day_of(moment: Moment) -> Day { time.date(moment).day_number() }

// How late a check may be, and how far the two clocks may drift apart between checks. Beyond that,
// the process was frozen, the machine slept or the date was set.
const tolerance = 2s

// Both clocks at one instant. The steady one doesn't notice that the machine slept, and the date
// can be set, so neither can be trusted alone.
pub data Reading { date: Moment, steady: MonotonicTime }

// What one check found.
pub data Check {
  now: Moment,
  watched: Duration,          // the time since the last check, or nothing if the watch was broken
  unbroken_since: Moment,     // when the watch began, or was last broken
  is_set_back: Bool = false,  // whether the date has been set back since the last check
}

// One run's watch. It's never saved, so the time between two runs can't be counted.
pub type Watch { pub readonly unbroken_since: Moment, pub readonly last: Reading }

pub fn Watch.begin(now: Reading) -> Watch {
  claim result.unbroken_since == now.date and result.last == now

  Watch { unbroken_since: now.date, last: now }
}

// Checks are meant to be `interval` apart. `may_miss_calls` breaks the watch, even if this one is
// on time.
pub fn Watch.check(
  edit self,
  now: Reading,
  interval: Duration,
  may_miss_calls: Bool = false,
) -> Check {
  spec steady = now.steady - (old @last).steady
  spec dated = now.date - (old @last).date
  spec is_on_time = 0s <= steady <= interval + 2s and dated >= 0s and -2s <= dated - steady <= 2s

  claim if is_on_time and not may_miss_calls {
    result.watched == min(steady, dated) and result.unbroken_since == old @unbroken_since
  } else {
    result.watched == 0s and result.unbroken_since == now.date
  }

  claim result.is_set_back == (dated < 0s or dated < steady - 2s)
  claim result.now == now.date and @last == now and @unbroken_since == result.unbroken_since

  by_steady_clock = now.steady - @last.steady
  by_date = now.date - @last.date
  shorter = min(by_steady_clock, by_date)
  is_unbroken = not may_miss_calls
    and shorter >= 0s
    and by_steady_clock <= interval + tolerance
    and max(by_steady_clock, by_date) - shorter <= tolerance

  @last = now
  if not is_unbroken { @unbroken_since = now.date }
  Check {
    now: now.date,
    watched: if is_unbroken { shorter } else { 0s },
    unbroken_since: @unbroken_since,
    is_set_back: by_date < 0s or by_steady_clock - by_date > tolerance,
  }
}

// Days that are over, and were watched from midnight to midnight. `add` allows no break in one.
pub type WatchedDays { pub readonly days: Set<Day> = Set() }

pub WatchedDays is Bytes

pub fn WatchedDays.new() -> WatchedDays { WatchedDays {} }

// A day is only added if the watch began before it and has lasted beyond it. Yesterday is added if
// that's so, and no day in the past is dropped.
pub spec fn WatchedDays.follows(self, before: WatchedDays, check: Check) -> Bool {
  began = day_of(check.unbroken_since)
  today = day_of(check.now)
  (every day in @days { before.days.has(day) or began < day < today })
    and (every day in before.days { day >= today or @days.has(day) })
    and (began >= today - 1 or @days.has(today - 1))
}

pub fn WatchedDays.add(edit self, check: Check) {
  claim @follows(old self, check)

  // A day that isn't over can't have been watched, whatever has been done to the date.
  claim every day in @days { day < day_of(check.now) }

  today = day_of(check.now)

  // If the date was set back, these days will come again, and may not be watched then.
  @days.retain(day => day < today)
  if day_of(check.unbroken_since) < today - 1 { @days.add(today - 1) }
}

pub fn WatchedDays.plus(self, more: [Day]) -> WatchedDays {
  WatchedDays { days: @days.union(Set.of(more)) }
}

// Whether every day from `first` to `last` was watched.
pub fn WatchedDays.covers(self, first: Int, last: Int) -> Bool {
  claim result == every day in first..=last { Day.of(day) is some(known) and @days.has(known) }

  for day in first..=last {
    if not @days.has(Day.of(day) else return false) { return false }
  }

  true
}
