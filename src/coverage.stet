// Adds up how much of each day was watched, so that a day with only short gaps can count.
import bytes { Bytes }
import ./watch { Check, Day, day_of }

// Only watched time is ever added, so whatever a crash loses is a gap.
pub type Coverage {
  pub readonly times: Map<Day, Duration> = Map(),
  pub readonly in_doubt: Set<Day> = Set(),  // the days whose gaps can't be measured
  pub readonly until: Moment? = none,
}

pub Coverage is Bytes

pub fn Coverage.new() -> Coverage { Coverage {} }

fn midnight(day: Day) -> Moment { Moment.epoch() + 24h * day }

spec fn Coverage.time_on(self, day: Day) -> Duration { max(@times.get(day) else 0s, 0s) }

// How much of the time that a check counted fell on `day`.
spec fn share_of(day: Day, check: Check) -> Int {
  day_length = 86_400_000_000
  ended = check.now.micros()
  max(min(ended, (day + 1) * day_length) - max(ended - check.watched.micros(), day * day_length), 0)
}

// A day gains no more than its share of what the check counted. If any of that time could have been
// counted before, the days at both ends are in doubt, and they stay so.
pub spec fn Coverage.follows(self, before: Coverage, check: Check) -> Bool {
  @until == check.now
    and (every day, time in @times {
      time.micros() <= before.time_on(day).micros() + share_of(day, check)
    })
    and (every day in before.in_doubt { @in_doubt.has(day) })
    and if before.until is some(last) and (check.is_set_back or check.now - check.watched < last) {
      @in_doubt.has(day_of(last)) and @in_doubt.has(day_of(check.now))
    }
}

// `last_check` is the history's, which may be from before this record began.
pub fn Coverage.add(edit self, check: Check, last_check: Moment?) {
  require check.watched >= 0s

  claim @follows(old self, check)
  claim if old @until is none and last_check is some(last) { @in_doubt.has(day_of(last)) }

  began = check.now - check.watched
  today = day_of(check.now)
  if (@until else last_check) is some(last) {
    // That check was an earlier build's, or came before a new port.
    if @until is none { @in_doubt.add(day_of(last)) }

    // A check can't know that the date was set back while the retirer was down.
    if check.is_set_back or began < last {
      @in_doubt.extend([day_of(last), today])
      @times.retain((day, _) => day < today)
    }
  }

  @until = check.now

  for day in day_of(began)..today + 1 {
    invariant every known, time in @times {
      time.micros()
        <= (old self).time_on(known).micros() + if known < day { share_of(known, check) } else { 0 }
    }

    @times.get_or_insert(day, 0s) += min(check.now, midnight(day) + 24h) - max(began, midnight(day))
  }
}

// Whether no more than `allowed_gap` of a day went unwatched.
pub fn Coverage.is_enough(self, day: Day, allowed_gap: Duration) -> Bool {
  @times.get(day) is some(time) and 24h - time <= allowed_gap and not @in_doubt.has(day)
}
