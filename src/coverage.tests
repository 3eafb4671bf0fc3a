import clock
import ./dates { at, day }
import ./watch { Reading, Watch }

// A retirer that checks every ten minutes, from 23:00 on February 28.
type Sentry { coverage: Coverage, watch: Watch, last_check: Moment? = none }

fn Sentry.new() -> Sentry {
  now = Reading { date: at("2027-02-28T23:00:00Z"), steady: clock.any_tick(0) }
  Sentry { coverage: Coverage.new(), watch: Watch.begin(now) }
}

fn Sentry.after(self, date: Duration, steady: Duration) -> Reading {
  Reading { date: @watch.last.date + date, steady: @watch.last.steady + steady }
}

fn Sentry.check(edit self, now: Reading) {
  @coverage.add(@watch.check(now, 10m), @last_check)
  @last_check = now.date
}

fn Sentry.watch_until(edit self, text: Str) {
  end = at("2027-{text}:00Z")
  while @watch.last.date < end {
    step = min(10m, end - @watch.last.date)
    @check(@after(step, step))
  }
}

fn Sentry.restart(edit self, downtime: Duration) {
  now = @after(downtime, 0s)
  @watch = Watch.begin(now)
  @check(now)
}

fn Sentry.has_gap(self, date: Str, gap: Duration) -> Bool {
  on = day("2027-{date}")
  @coverage.is_enough(on, gap) and not @coverage.is_enough(on, gap - 1us)
}

fn Sentry.can_count(self, date: Str) -> Bool { @coverage.is_enough(day("2027-{date}"), 1h) }

test "a day's gaps add up, and one over midnight is split" {
  var sentry = Sentry.new()
  sentry.watch_until("03-01T08:00")
  sentry.restart(3m)
  sentry.watch_until("03-01T15:00")
  sentry.check(sentry.after(11m, 11m))  // It was frozen.
  sentry.watch_until("03-01T23:55")
  sentry.restart(12m)
  sentry.watch_until("03-04T00:05")
  expect sentry.has_gap("03-01", 3m + 11m + 5m) and sentry.has_gap("03-02", 7m)
  expect sentry.has_gap("03-03", 0s) and sentry.has_gap("02-28", 23h)
}

test "an outage of days leaves a gap at each end, and nothing between" {
  var sentry = Sentry.new()
  sentry.watch_until("03-01T23:58")
  sentry.restart(2m + 48h + 4m)
  sentry.watch_until("03-05T00:00")
  expect sentry.has_gap("03-01", 2m) and sentry.has_gap("03-04", 4m)
  expect not sentry.can_count("03-02") and not sentry.can_count("03-03")
}

test "a day on which the date was set back has no gap that's short enough" {
  var sentry = Sentry.new()
  sentry.watch_until("03-02T12:00")
  match each(0..3) {
    0 => sentry.check(sentry.after(9m, 10m))
    1 => sentry.check(sentry.after(-1m, 10m))
    else => sentry.restart(-1m)
  }

  sentry.watch_until("03-02T18:00")
  sentry.restart(1s)
  sentry.watch_until("03-04T00:00")
  expect sentry.can_count("03-01") and not sentry.can_count("03-02") and sentry.can_count("03-03")
}

test "a set-back spoils the days at both ends, and those between have to be watched again" {
  var sentry = Sentry.new()
  sentry.watch_until("03-05T00:10")
  sentry.check(sentry.after(-48h - 20m, 10m))
  expect sentry.can_count("03-01") and not sentry.can_count("03-03")
  sentry.watch_until("03-04T00:00")
  sentry.check(sentry.after(24h + 20m, 10m))
  sentry.watch_until("03-07T00:00")
  for date in ["03-02", "03-04", "03-05"] { expect not sentry.can_count(date) }
  expect sentry.has_gap("03-03", 0s) and sentry.has_gap("03-06", 0s)
}

test "the day of an earlier build's last check has no gap that's short enough" {
  var sentry = Sentry.new()
  sentry.watch_until(each("03-01T00:01", "03-01T23:59"))
  sentry.coverage = Coverage.new()
  sentry.restart(2m)
  sentry.watch_until("03-03T00:00")
  expect not sentry.can_count("03-01") and sentry.can_count("03-02")
}

type Minutes = Int where 0 <= it <= 900
type Event = watch(Minutes) | restart(Minutes) | sleep(Minutes) | set_back(Minutes)
type Events = List<Event> where it.size <= 20

fn Sentry.minute(self) -> Int { (@watch.last.date - Moment.epoch()) / 1m }

test "each day's gap matches a plain list of the minutes that were watched" (events: Events) {
  var sentry = Sentry.new(), watched = Set<Int>(), spoiled = Set<Int>()
  first = sentry.minute() / 1440
  sentry.restart(0s)
  for event in events {
    from = sentry.minute()
    match event {
      :watch(minutes) => for minute in from..from + minutes {
        sentry.check(sentry.after(1m, 1m))
        watched.add(minute)
      }
      :restart(minutes) => sentry.restart(1m * minutes)
      :sleep(minutes) => sentry.check(sentry.after(1m * minutes, 0s))
      :set_back(minutes) => {
        sentry.check(sentry.after(-1m * (minutes + 1), 0s))
        spoiled.extend([from / 1440, sentry.minute() / 1440])
        watched.retain(minute => minute < sentry.minute())
      }
    }
  }

  for on in first - 15..first + 15 {
    gap = 24h - 1m * watched.count(minute => minute / 1440 == on)
    expect not sentry.coverage.is_enough(on, gap - 1us)
    if gap < 24h {
      expect sentry.coverage.is_enough(on, gap) == not spoiled.has(on)
    }
  }
}
