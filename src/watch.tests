import clock
import ./dates { at, day, noon, watched_days }

fn reading(date: Duration, steady: Duration) -> Reading {
  Reading { date: at("2027-03-01T09:00:00Z") + date, steady: clock.any_tick(0) + steady }
}

fn first_check(date: Duration, steady: Duration) -> Check {
  var watch = Watch.begin(reading(0s, 0s))
  watch.check(reading(date, steady), 5s)
}

test "a check that's on time counts the shorter of the two clocks' times" {
  expect first_check(5s, 5s).watched == 5s
  expect first_check(7s, 7s).watched == 7s
  expect first_check(6s, 5s).watched == 5s
  expect first_check(4s, 5s).watched == 4s
  expect first_check(5s, 5s).unbroken_since == reading(0s, 0s).date
}

test "a freeze, a sleep or a new date breaks the watch" {
  (date, steady) = each((8s, 8s), (1h, 1h), (1h, 5s), (-1h, 5s), (2s, 5s), (24h * 36_500, 5s))
  check = first_check(date, steady)
  expect check.watched == 0s and check.unbroken_since == check.now
}

test "a check sees that the date was set back, even by less than the time since the last one" {
  var watch = Watch.begin(reading(0s, 0s))
  (date, is_set_back) =
    each((-1s, true), (30m, true), (1h - 3s, true), (1h - 2s, false), (2h, false))
  may_miss_calls = each(false, true)
  expect watch.check(reading(date, 1h), 1h, may_miss_calls).is_set_back == is_set_back
}

test "a time when calls may have been missed breaks the watch" {
  var watch = Watch.begin(reading(0s, 0s))
  check = watch.check(reading(5s, 5s), 5s, may_miss_calls: true)
  expect check.watched == 0s and check.unbroken_since == check.now
}

test "the watch goes on after a break" {
  var watch = Watch.begin(reading(0s, 0s))
  _ = watch.check(reading(1h, 5s), 5s)
  check = watch.check(reading(1h + 5s, 10s), 5s)
  expect check.watched == 5s and check.unbroken_since == reading(1h, 5s).date
}

test "only whole days are watched days" {
  first = day("2027-03-01")
  watched = watched_days(first, first + 9, breaks: [first + 4])
  expect watched.covers(first, first + 3) and watched.covers(first + 5, first + 9)
  for other in [first - 1, first + 4, first + 10] { expect not watched.covers(other, other) }
  expect not watched.covers(first, first + 9)
}

test "days that come again after the date is set back have to be watched again" {
  first = day("2027-03-01")
  var watched = watched_days(first, first + 9)
  watched.add(Check { now: noon(first + 5), watched: 0s, unbroken_since: noon(first + 5) })
  expect watched.covers(first, first + 4) and watched.days.size == 5
}

test "days come again if the date was set back while the retirer was down" {
  first = day("2027-03-01")
  var watched = watched_days(first - 5, first + 30)

  // A real clock may tick between the beginning of the watch and its first check.
  var watch = Watch.begin(reading(0s, 0s))
  tick = each(0s, 1us)
  watched.add(watch.check(reading(tick, tick), 5s))
  expect watched.covers(first - 5, first - 1) and watched.days.size == 5
}

test "a day runs from midnight to midnight in UTC" {
  expect day_of(at("2027-03-01T00:00:00Z")) == day("2027-03-01")
  expect day_of(at("2027-03-01T23:59:59.999Z")) == day("2027-03-01")
}
