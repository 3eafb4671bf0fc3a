// What's known about one system's calls to one service.
import bytes { Bytes }
import ./habits { Habit }
import ./watch { Day, WatchedDays, day_of }

// Habits are learned from this many of the latest days with a call. That's four months of daily
// calls, or ten years of monthly ones.
const remembered_visits = 128

pub type Caller {
  pub is_health_checker: Bool,
  pub calls: Size = 0,
  pub readonly first_seen: Moment,
  pub readonly last_seen: Moment,
  pub readonly habits: List<Habit> = [],
  visits: Set<Day> = Set(),
}

pub Caller is Bytes

pub fn Caller.new(now: Moment, is_health_checker: Bool) -> Caller {
  Caller { is_health_checker, first_seen: now, last_seen: now }
}

// The latest 128 days with a call are all there, and the habits are as they were or were learned
// from those days.
pub spec fn Caller.remembers(self, before: Caller, watched: WatchedDays) -> Bool {
  @first_seen == before.first_seen
    and @calls >= before.calls
    and @is_health_checker == before.is_health_checker
    and (@habits == before.habits or @habits == habits.learn(@visits, watched))
    and every day in before.visits { @has_kept(day) }
}

spec fn Caller.has_kept(self, day: Day) -> Bool {
  @visits.has(day) or (@visits.size >= 128 and every later in @visits { later > day })
}

pub spec fn Caller.has_same_calls(self, other: Caller) -> Bool {
  identical(self, Caller { ..other, is_health_checker: @is_health_checker })
}

// Notes that the caller is connected. Returns whether that's its first visit of the day.
pub fn Caller.see(edit self, now: Moment, watched: WatchedDays) -> Bool {
  claim @last_seen == now and @has_kept(day_of(now))
  claim @remembers(old self, watched)
  claim result == not (old @visits).has(day_of(now))
  claim if result { @habits == habits.learn(@visits, watched) }

  @last_seen = now
  if not @visits.add(day_of(now)) { return false }
  if @visits.size > remembered_visits and @visits.keys().min() is some(oldest) {
    @visits.swap_remove(oldest)
  }

  @habits = habits.learn(@visits, watched)
  true
}

// Nothing is lost, and the only habits that are gained are the longer ones in its visits.
pub spec fn Caller.has_caught_up(self, before: Caller, watched: WatchedDays) -> Bool {
  identical(self, Caller { ..before, habits: @habits })
    and @habits == before.habits + habits.learn_longer(@visits, watched)
}

// The other habits stay as they are, since the days that they were learned with may be forgotten.
pub fn Caller.add_longer_habits(edit self, watched: WatchedDays) {
  claim @has_caught_up(old self, watched)

  @habits += habits.learn_longer(@visits, watched)
}
