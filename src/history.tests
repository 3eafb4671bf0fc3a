import ./dates { day, noon }

fn address(text: Str) -> Addr { addr.parse(text) else panic("not an address") }

fn network(text: Str) -> addr.Net { addr.parse_net(text) else panic("not a network") }

fn user() -> Addr { address("10.0.0.7") }

fn monitor() -> Addr { address("10.0.9.1") }

// Without regular callers, this retires a service in about a week.
fn hasty() -> Policy {
  Policy {
    health_checkers: [network("10.0.9.0/24")],
    quiet_period: 48h,
    first_trial: 24h,
    trials: 2,
  }
}

// A retirer that checks once a day, at noon, and whose commands always work.
type Story { history: History, policy: Policy, today: Int, unbroken_since: Moment }

fn Story.new() -> Story {
  today = day("2027-01-04")
  Story { history: History.new(), policy: hasty(), today, unbroken_since: noon(today) }
}

fn Story.obey(edit self) {
  @history.add_outcome(:stopped)
  @history.add_outcome(:started)
}

fn Story.call(edit self, from: Addr) {
  _ = @history.add_call(from, noon(@today), @policy)
  @obey()
}

fn Story.watch(edit self, days: Int, connected: [Addr] = []) {
  for _ in 0..days {
    @today += 1
    check = Check { now: noon(@today), watched: 24h, unbroken_since: @unbroken_since }
    @history.pass_time(check, connected, @policy)
    @obey()
  }
}

fn Story.look_away(edit self, days: Int) {
  @today += days
  @unbroken_since = noon(@today)
  check = Check { now: noon(@today), watched: 0s, unbroken_since: @unbroken_since }
  @history.pass_time(check, [], @policy)
  @obey()
}

fn Story.is_unused(self) -> Bool { @history.is_unused(@policy) }

fn Story.days_until_unused(edit self) -> Int {
  began = @today
  while not @is_unused() { @watch(1) }
  @today - began
}

fn after_weekly_calls(from: Addr) -> Story {
  var story = Story.new()
  story.call(from)
  for _ in 0..2 {
    story.watch(7)
    story.call(from)
  }

  story
}

// Two quiet days, a trial of one, a run of one and a trial of two. The day after each of the three
// commands doesn't count, since only a part of it was in the new phase.
const days_to_retire = 2 + 1 + 1 + 2 + 3

test "a service that nobody calls is declared unused" {
  var story = Story.new()
  expect story.days_until_unused() == days_to_retire
}

test "a health checker makes no difference, however regular or long its calls" {
  var story = Story.new()
  for _ in 0..days_to_retire {
    expect not story.is_unused()
    story.call(monitor())
    story.watch(1, [monitor()])
  }

  expect story.is_unused() and after_weekly_calls(monitor()).is_unused()
}

test "a connection that stays open keeps the service in use" {
  var story = Story.new()
  story.call(user())
  story.watch(200, [monitor(), user()])
  expect story.history.progress.phase is :running and story.history.progress.quiet == 0s
  expect story.history.callers[user()].habits.size == 7
}

test "an absence isn't quiet, and isn't part of a trial" {
  var story = Story.new()
  watched_first = each(0..days_to_retire)
  story.watch(watched_first)
  story.look_away(365)
  expect story.days_until_unused() >= days_to_retire - watched_first - 1
  expect story.history.progress.quiet <= 24h * days_to_retire
}

test "a weekly caller has to miss three visits" {
  var story = after_weekly_calls(user())
  story.watch(22)
  expect story.history.progress.trials_passed > 2 and not story.is_unused()
  expect story.history.callers[user()].missed_visits(story.history.watched) == 2

  // The call's own day, two quiet days, trials of 1, 2, 4 and 8, three runs and seven commands.
  expect 22 + story.days_until_unused() == 1 + 2 + 15 + 3 + 7
}

test "visits that were due in an absence aren't missed" {
  var story = after_weekly_calls(user())
  story.look_away(70)
  expect story.history.callers[user()].missed_visits(story.history.watched) == 0
  expect story.days_until_unused() >= 23
}

test "a caller isn't gone because the date was wrong for the moment of its last call" {
  var story = after_weekly_calls(user())
  for _ in 0..3 {
    story.watch(7)
    story.call(user())
  }

  // The date is right again by the next check, so the watch isn't broken.
  story.watch(7)
  _ = story.history.add_call(user(), each(noon(story.today - 35), Moment.epoch()), story.policy)
  story.watch(2)
  expect story.history.callers[user()].missed_visits(story.history.watched) == 0
}

test "visits to a port that was out of the config aren't missed" {
  var story = after_weekly_calls(user())
  story.history.listen_at(Set.of([":80"]))
  story.watch(30)
  story.history.listen_at(Set.of([":80", ":443"]))
  expect story.history.callers[user()].missed_visits(story.history.watched) == 0
}

test "a call takes the verdict back" {
  var story = Story.new()
  _ = story.days_until_unused()
  story.call(user())
  expect not story.is_unused() and story.history.progress.phase is :running
}

test "a stricter policy takes the verdict back, and the service has another trial" {
  var story = after_weekly_calls(user())
  _ = story.days_until_unused()
  story.policy = each(Policy { ..hasty(), missed_visits: 4 }, Policy { ..hasty(), trials: 5 })
  story.history.apply(story.policy)
  expect story.history.progress.phase is :starting and story.history.progress.trials_passed == 4
}

test "a regular caller that's found to be a health checker is no longer waited for" {
  var story = after_weekly_calls(user())
  story.policy.health_checkers.push(network("10.0.0.7/32"))
  story.history.apply(story.policy)
  expect story.days_until_unused() == days_to_retire + 1
}

test "a health checker that's found to be a user makes the service start over" {
  var story = after_weekly_calls(monitor())
  story.policy.health_checkers.clear()
  story.history.apply(story.policy)
  expect story.history.progress.phase is :starting and story.history.progress.quiet == 0s
}

type Days = Int where 1 <= it <= 12
type Event = watch(Days) | look_away(Days)

test "a caller that keeps its habit never loses the service, whatever the retirer sleeps through" (
  events: List<Event>,
  is_monthly: Bool,
) {
  var story = Story.new()
  habit: habits.Habit = if is_monthly { :monthly(10) } else { :weekly(3) }
  var all: List<Event> = List.filled(4, :watch(10))
  all.extend(events)
  for index, event in all {
    match event {
      :look_away(days) => story.look_away(days)
      :watch(days) => for _ in 0..days {
        story.watch(1)
        if habit.is_due(story.today) { story.call(user()) }
        if index >= 4 { expect not story.is_unused() }
      }
    }
  }
}
