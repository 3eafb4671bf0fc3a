// What's expected of one user, by its learned and declared habits together.
import ./habits { Habit }
import ./policy { Count }
import ./watch { Day, WatchedDays }

pub data Expectation { habits: List<Habit>, last_call: Int, visits_to_miss: Count }

// The visits that a regular caller has missed, by the habit that has missed the fewest. It's none
// for a caller that has no habit.
pub fn Expectation.missed_visits(self, counted: WatchedDays) -> Int? {
  @habits.map(habit => habit.missed_since(@last_call, counted)).min()
}

// The visits that it may have missed unseen, by the habit that has missed the fewest. If several
// have, it's the most that any of them has.
pub fn Expectation.unwatched_visits(self, today: Day, counted: WatchedDays) -> Int? {
  fewest = try @missed_visits(counted)
  @habits
    .filter(habit => habit.missed_since(@last_call, counted) == fewest)
    .map(habit => habit.unwatched_since(@last_call, today, counted))
    .max()
}

// Whether this is a regular caller that may yet come back.
pub fn Expectation.is_expected(self, counted: WatchedDays) -> Bool {
  claim result == any habit in @habits { habit.missed_since(@last_call, counted) < @visits_to_miss }

  @habits.any(habit => not habit.has_missed(@visits_to_miss, @last_call, counted))
}

// The first day on which it will have missed enough, if it stays away, and `today` and all later
// days count. It's none if it isn't expected.
pub fn Expectation.day_when_gone(self, today: Day, counted: WatchedDays) -> Day? {
  @habits
    .filter_map(habit => habit.day_when_missed(@visits_to_miss, @last_call, today, counted))
    .max()
}
