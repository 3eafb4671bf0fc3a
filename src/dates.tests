// Dates for tests.
import time
import ./watch { Check, Day, WatchedDays }

pub fn at(text: Str) -> Moment { time.parse(text) else panic("not a time") }

pub fn day(text: Str) -> Day {
  (time.Date.parse(text) else panic("not a date")).day_number()
}

pub fn noon(on: Int) -> Moment { Moment.epoch() + 24h * on + 12h }

// The days from `first` to `last`, as watched by a retirer that was restarted on each of `breaks`.
pub fn watched_days(first: Int, last: Int, breaks: [Int] = []) -> WatchedDays {
  var watched = WatchedDays.new(), unbroken_since = noon(first - 1)
  for today in first..=last + 1 {
    if breaks.has(today) {
      watched.add(Check { now: noon(today) - 1h, watched: 1h, unbroken_since })
      unbroken_since = noon(today)
    }

    watched.add(Check { now: noon(today), watched: 1h, unbroken_since })
  }

  watched
}
