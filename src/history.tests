import codec
import time
import ./dates { day, noon }
import ./habits { Habit }
import ./policy { Count, Declaration }
import ./report { Subject }

fn address(text: Str) -> Addr { addr.parse(text) else panic("not an address") }

fn network(text: Str) -> addr.Net { addr.parse_net(text) else panic("not a network") }

fn user() -> Addr { address("10.0.0.7") }

fn monitor() -> Addr { address("10.0.9.1") }

// Without regular callers, this retires a service in about a week.
fn hasty() -> Policy {
  Policy {
    health_checkers: [network("10.0.9.0/24")],
    quiet_period: 48h,
    first_trial: 24h,
    trials: 2,
  }
}

// A retirer that checks once a day, at noon, and whose commands always work.
type Story { history: History, policy: Policy, today: Int, unbroken_since: Moment }

fn Story.new() -> Story {
  today = day("2027-01-04")
  Story { history: History.new(), policy: hasty(), today, unbroken_since: noon(today) }
}

fn Story.obey(edit self) {
  @history.add_outcome(:stopped)
  @history.add_outcome(:started)
}

fn Story.call(edit self, from: Addr) {
  _ = @history.add_call(from, noon(@today), @policy)
  @obey()
}

fn Story.check(edit self, check: Check, connected: [Addr] = []) {
  @history.pass_time(check, connected, @policy)
  @history.forget(@policy)
}

fn Story.watch(edit self, days: Int, connected: [Addr] = []) {
  for _ in 0..days {
    @today += 1
    check = Check { now: noon(@today), watched: 24h, unbroken_since: @unbroken_since }
    @check(check, connected)
    @obey()
  }
}

fn Story.look_away(edit self, days: Int) {
  @today += days
  @unbroken_since = noon(@today)
  check = Check { now: noon(@today), watched: 0s, unbroken_since: @unbroken_since }
  @check(check)
  @obey()
}

// Watches for a day, but for a restart that ends at its noon.
fn Story.watch_with_gap(edit self, gap: Duration) {
  @today += 1
  check = Check { now: noon(@today) - gap, watched: 24h - gap, unbroken_since: @unbroken_since }
  @check(check)
  @look_away(0)
}

fn Story.missed_visits(self) -> Int? {
  counted = @history.counted_days(@policy)
  @history.expectation(user(), @policy, counted).missed_visits(counted)
}

fn Story.is_unused(self) -> Bool { @history.is_unused(@policy) }

fn Story.days_until_unused(edit self) -> Int {
  began = @today
  while not @is_unused() { @watch(1) }
  @today - began
}

fn after_weekly_calls(from: Addr) -> Story {
  var story = Story.new()
  story.call(from)
  for _ in 0..2 {
    story.watch(7)
    story.call(from)
  }

  story
}

// Two quiet days, a trial of one, a run of one and a trial of two. The day after each of the three
// commands doesn't count, since only a part of it was in the new phase.
const days_to_retire = 2 + 1 + 1 + 2 + 3

test "a service that nobody calls is declared unused" {
  var story = Story.new()
  expect story.days_until_unused() == days_to_retire
}

test "a health checker makes no difference, however regular or long its calls" {
  var story = Story.new()
  for _ in 0..days_to_retire {
    expect not story.is_unused()
    story.call(monitor())
    story.watch(1, [monitor()])
  }

  expect story.is_unused() and after_weekly_calls(monitor()).is_unused()
}

test "a connection that stays open keeps the service in use" {
  var story = Story.new()
  story.call(user())
  story.watch(200, [monitor(), user()])
  expect story.history.progress.phase is :running and story.history.progress.quiet == 0s
  expect story.history.callers[user()].habits.size == 7
}

test "an absence isn't quiet, and isn't part of a trial" {
  var story = Story.new()
  watched_first = each(0..days_to_retire)
  story.watch(watched_first)
  story.look_away(365)
  expect story.days_until_unused() >= days_to_retire - watched_first - 1
  expect story.history.progress.quiet <= 24h * days_to_retire
}

test "a weekly caller has to miss three visits" {
  var story = after_weekly_calls(user())
  story.watch(22)
  expect story.history.progress.trials_passed > 2 and not story.is_unused()
  expect story.missed_visits() == 2

  // The third visit could have come yesterday. The fourth trial is left unfinished.
  expect story.days_until_unused() == 1
  expect story.history.progress.trials_passed == 3 and story.history.progress.last_trial == 24h * 4
}

test "a trial that's still needed isn't cut short, though the regular callers are gone" {
  var story = after_weekly_calls(user())
  story.watch(22)
  story.policy = each(Policy { ..hasty(), trials: 4 }, Policy { ..hasty(), first_trial: 24h * 5 })
  story.history.apply(story.policy)

  // The call's own day, two quiet days, trials of 1, 2, 4 and 8, three runs and seven commands.
  expect 22 + story.days_until_unused() == 1 + 2 + 15 + 3 + 7
  expect story.history.progress.trials_passed == 4
}

test "a service that's running between trials gets no verdict until it's stopped again" {
  var story = after_weekly_calls(user())
  story.policy = Policy { ..hasty(), between_trials: 24h * 10, trials: 1 }
  story.watch(23)
  expect story.missed_visits() == 3 and story.history.progress.phase is :running
  while story.history.progress.phase is :running { story.watch(1) }
  expect story.days_until_unused() == 1 and story.history.progress.trials_passed == 1
}

test "visits that were due in an absence aren't missed" {
  var story = after_weekly_calls(user())
  story.look_away(70)
  expect story.missed_visits() == 0
  expect story.days_until_unused() >= 23
}

test "a caller isn't gone because the date was wrong for the moment of its last call" {
  var story = after_weekly_calls(user())
  for _ in 0..3 {
    story.watch(7)
    story.call(user())
  }

  // The date is right again by the next check, so the watch isn't broken.
  story.watch(7)
  _ = story.history.add_call(user(), each(noon(story.today - 35), Moment.epoch()), story.policy)
  story.watch(2)
  expect story.missed_visits() == 0
}

test "visits to a port that was out of the config aren't missed" {
  var story = after_weekly_calls(user())
  story.history.listen_at(Set.of([":80"]))
  story.watch(30)
  story.history.listen_at(Set.of([":80", ":443"]))
  expect story.missed_visits() == 0
}

test "a call takes the verdict back" {
  var story = Story.new()
  _ = story.days_until_unused()
  story.call(user())
  expect not story.is_unused() and story.history.progress.phase is :running
}

test "a stricter policy takes the verdict back, and the service has another trial" {
  var story = after_weekly_calls(user())
  _ = story.days_until_unused()
  story.policy = each(Policy { ..hasty(), missed_visits: 4 }, Policy { ..hasty(), trials: 5 })
  story.history.apply(story.policy)
  expect story.history.progress.phase is :starting and story.history.progress.trials_passed == 3
}

test "a regular caller that's found to be a health checker is no longer waited for" {
  var story = after_weekly_calls(user())
  story.policy.health_checkers.push(network("10.0.0.7/32"))
  story.history.apply(story.policy)
  expect story.days_until_unused() == days_to_retire + 1
}

test "a health checker that's found to be a user makes the service start over" {
  var story = after_weekly_calls(monitor())
  story.policy.health_checkers.clear()
  story.history.apply(story.policy)
  expect story.history.progress.phase is :starting and story.history.progress.quiet == 0s
}

test "a day counts if its gap is no longer than today's policy allows, and 0s allows no break" {
  var story = after_weekly_calls(user())
  gap = each(0s, 10m, 1h)
  for _ in 0..9 { story.watch_with_gap(gap) }
  allowed_gap = each(0s, 1us, 10m - 1us, 10m, 1h)
  story.policy.allowed_gap = allowed_gap
  expect story.missed_visits() == if allowed_gap > 0s and gap <= allowed_gap { 1 } else { 0 }
}

test "a day doesn't count until it's over, however little of it is left" {
  var story = after_weekly_calls(user())
  story.policy.allowed_gap = 1h
  story.watch(8)
  check = Check {
    now: noon(story.today) + 12h - 1s,
    watched: 12h - 1s,
    unbroken_since: story.unbroken_since,
  }

  story.history.pass_time(check, [], story.policy)
  expect story.missed_visits() == 0
}

test "an allowed gap isn't quiet time, and makes no difference to which habits are found" {
  var story = Story.new()
  story.policy.allowed_gap = 1h
  for _ in 0..3 { story.watch_with_gap(1h) }
  expect story.history.progress.quiet <= 23h * 3

  // If the days counted here, the week with no call would break the row.
  for week in 0..4 {
    if week != 2 { story.call(user()) }
    for _ in 0..7 { story.watch_with_gap(1m) }
  }

  expect story.history.callers[user()].habits == [:weekly(4)]
}

test "a new port has the days with gaps forgotten too" {
  var story = after_weekly_calls(user())
  story.policy.allowed_gap = 1h
  for _ in 0..9 { story.watch_with_gap(1m) }
  expect story.missed_visits() == 1
  story.history.listen_at(Set.of([":80"]))
  expect story.missed_visits() == 0
}

// From before gaps were recorded. Its weekly caller last came on January 18, the retirer was
// restarted on February 1, and its last check was at noon on February 15. All three are Mondays.
const earlier_history =
  "854344c84b46784e859c9e811b247828195751195851195951195a51195b51195c51195d51195e51195f51196051"
    + "196151196251196351196451196551196651196751196851196951196a51196b51196c51196d51196e51196f5119"
    + "7051197151197351197451197551197651197751197851197951197a51197b51197c51197d51197e51197f511e00"
    + "b0fb1f8a670660875144bb58678c22d878e88ced75f50100001d0080d3549201c032a3041c0000bbeea062630400"
    + "1b0700000a86ee002e2f1a3cd79f85b50cb863195651195d51196451000361c1c7b1011e00f0a53a3d64061e0030"
    + "6ddc566506"

test "an earlier build's history opens, and only the days that it counted count" {
  var story = Story.new()
  story.history = bytes.try_decode<History>(codec.from_hex(earlier_history) else panic("not hex"))
    else panic("it can't be decoded")
  story.today = day("2027-02-15")
  story.policy.allowed_gap = 1h
  story.look_away(0)
  story.history.catch_up()
  story.watch(2)
  expect story.history.callers[user()].habits == [:weekly(1)] and story.missed_visits() == 2
  for _ in 0..7 { story.watch_with_gap(1m) }
  expect story.missed_visits() == 3
}

test "a history that this build has kept gains nothing from catching up" {
  var story = Story.new()
  for days in [0, 273] {
    story.watch(days)
    story.call(user())
  }

  // Once the watched days are forgotten, the two visits would be in a row.
  story.history.listen_at(Set.of([":80"]))
  story.history.catch_up()
  expect story.history.callers[user()].habits == []
}

type Lateness = Int where -7 <= it <= 7
type Latenesses = List<Lateness> where it.size <= 3

test "a rare job keeps its service from its second visit on, with or without weekly restarts" (
  latenesses: Latenesses,
  cycle: habits.Cycle,
  has_restarts: Bool,
) {
  set_time_limit(120s)
  var story = Story.new()
  story.policy.allowed_gap = 10m
  for index, lateness in [0, 0] + latenesses.map(days => Int(days)) {
    due = time.Date { year: 2027, month: 1, day: 20 }.plus_months(index * cycle.months)
      else panic("too far off")
    while story.today < due.day_number() + lateness {
      if has_restarts and story.today % 7 == 0 { story.watch_with_gap(5m) } else { story.watch(1) }
      if index >= 2 { expect not story.is_unused() }
    }

    story.call(user())
  }
}

type Days = Int where 1 <= it <= 12
type Event = watch(Days) | look_away(Days)

test "a caller that keeps its habit never loses the service, whatever the retirer sleeps through" (
  events: List<Event>,
  is_monthly: Bool,
) {
  var story = Story.new()
  habit: habits.Habit = if is_monthly { :monthly(10) } else { :weekly(3) }
  var all: List<Event> = List.filled(4, :watch(10))
  all.extend(events)
  for index, event in all {
    match event {
      :look_away(days) => story.look_away(days)
      :watch(days) => for _ in 0..days {
        story.watch(1)
        if habit.is_due(story.today) { story.call(user()) }
        if index >= 4 { expect not story.is_unused() }
      }
    }
  }
}

fn Story.declare(edit self, due: [Str], missed_visits: Count? = none) {
  all = due.map(text => Habit.parse(text) else panic("not a habit"))
  @policy.declared[user()] = Declaration { name: "tax", habits: all, missed_visits }
  @history.apply(@policy)
}

fn Story.date_of_verdict(edit self) -> Text {
  _ = @days_until_unused()
  "{time.Date.from_day_number(@today)}"
}

test "a declared caller is waited for, though it has never called" {
  // The first day that counts is January 5.
  (due, missed_visits, verdict) = each(
    ("yearly Jan 20", 1, "2027-01-28"),
    ("yearly Jan 12", 1, "2027-01-20"),
    ("yearly Jan 11", 1, "2028-01-19"),
    ("yearly Jan 20", 3, "2029-01-28"),
    ("quarterly Dec 31", 2, "2027-07-08"),
    ("weekly Mon", 3, "2027-01-27"),
  )
  var story = Story.new()
  story.declare([due], missed_visits)
  expect story.date_of_verdict() == verdict
}

test "a declared caller that has called is counted from its last call, by each of its habits" {
  var story = after_weekly_calls(user())  // The last is on January 18.
  story.declare(["yearly Jan 20"], 1)
  expect story.date_of_verdict() == "2028-01-28"
}

test "a caller's own missed visits replace the policy's, for its learned habits too" {
  (missed_visits, verdict) = each((1, "2027-01-28"), (2, "2027-02-03"), (5, "2027-02-24"))
  var story = after_weekly_calls(user())
  story.declare([], missed_visits)
  expect story.date_of_verdict() == verdict
}

test "a caller's own missed visits are no other caller's" {
  var story = after_weekly_calls(address("10.0.0.8"))
  story.declare([], 1)
  expect story.date_of_verdict() == "2027-02-10"
}

test "a declaration applies to past days, and takes back only a verdict that no longer holds" {
  var story = Story.new()
  story.watch(30)
  story.declare(["yearly Jan 20"], 1)
  expect story.is_unused()
  story.declare(["yearly Jan 20"], 2)
  expect story.history.progress.phase is :starting and story.history.progress.trials_passed == 2
  expect story.history.progress.quiet > 24h * 20
}

test "a caller that never called has no unwatched visits from before the earliest day that counts" {
  var story = Story.new()
  story.declare(["weekly Mon"])
  story.look_away(21)
  story.watch(10)  // From Monday, January 25, whose visit is too early. February 1's is missed.
  story.look_away(14)
  counted = story.history.counted_days(story.policy)
  expectation = story.history.expectation(user(), story.policy, counted)
  expect story.missed_visits() == 1 and expectation.unwatched_visits(story.today, counted) == 2
}

test "removing a declaration leaves what was learned" {
  var story = after_weekly_calls(user())
  story.declare(["yearly Jan 20"], 1)
  story.watch(5)
  story.policy = hasty()
  story.history.apply(story.policy)
  expect story.date_of_verdict() == "2027-02-10"
}

type Step = watch(Days) | look_away(Days) | restart | user_calls | other_calls
type Steps = List<Step> where it.size <= 30

fn Story.follow(edit self, step: Step) {
  match step {
    :watch(days) => @watch(days)
    :look_away(days) => @look_away(days)
    :restart => @watch_with_gap(5m)
    :user_calls => @call(user())
    :other_calls => @call(address("10.0.0.8"))
  }
}

test "a declaration never delays a trial, and without missed visits never hastens a verdict" (
  steps: Steps,
) {
  var plain = after_weekly_calls(user()), declaring = after_weekly_calls(user())
  declaring.declare(each([], ["weekly Mon"], ["monthly 3", "quarterly Jan 5"]))
  for step in steps + [:watch(12), :watch(12), :watch(12)] {
    plain.follow(step)
    declaring.follow(step)
    if plain.is_unused() { return }
    expect declaring.history.progress == plain.history.progress and not declaring.is_unused()
  }
}

fn Story.report(self) -> Text {
  report.write([Subject { name: "a", policy: @policy, history: @history, is_watched: true }])
}

fn Story.reported_day(self) -> Day? { day((try @report().cut_text("No verdict before ").1)[..10]) }

test "if nobody calls, no verdict comes before the reported day, and nobody is expected on it" (
  steps: Steps,
  later: List<Event>,
  allows_gaps: Bool,
) {
  var story = Story.new()
  if allows_gaps { story.policy.allowed_gap = 10m }
  story.declare(each([], ["weekly Mon"], ["monthly 3", "quarterly Jan 5"]), each(none, 1))
  story.watch(1)
  for step in steps { story.follow(step) }
  reported = story.reported_day() else return

  var unbroken = copy story
  while unbroken.today < reported {
    expect not unbroken.is_unused() and not unbroken.history.are_regulars_gone(story.policy)
    unbroken.watch(1)
  }

  // The day of the last check may already have been spoiled.
  if unbroken.history.counted_days(story.policy).days.has(story.today) {
    expect unbroken.history.are_regulars_gone(story.policy) and unbroken.reported_day() is none
  }

  for event in later {
    story.follow(match event {
      :watch(days) => :watch(days)
      :look_away(days) => :look_away(days)
    })

    expect story.today >= reported or not story.is_unused()
  }
}

fn Story.knows(self, caller: Addr) -> Bool { @history.callers.has(caller) }

test "a user is forgotten once it's been away for more than forget_after, watched or not" {
  var story = Story.new()
  forget_after = each(72h - 1us, 72h, 24h * 1_000_000_000)
  story.policy.forget_after = forget_after
  story.call(user())
  if each(true, false) { story.watch(3) } else { story.look_away(3) }
  expect story.knows(user()) == (forget_after >= 72h)
}

test "a user whose last call is dated in the future isn't forgotten" {
  var story = Story.new()
  story.policy.forget_after = 1h
  story.call(user())
  story.look_away(-400)
  expect story.knows(user())
}

test "health checkers, declared callers and connected users are kept, in their order" {
  var story = Story.new()
  story.policy.forget_after = 1us
  story.declare([])
  (laptop, desk) = (address("10.0.0.8"), address("10.0.0.9"))
  for caller in [laptop, monitor(), user(), desk] { story.call(caller) }
  story.watch(5, [desk])
  expect story.history.callers.keys() == [monitor(), user(), desk]
}

test "a regular caller outlasts forget_after until it has missed its visits" {
  var story = after_weekly_calls(user())
  story.policy.forget_after = 24h
  story.watch(22)
  expect story.missed_visits() == 2 and not story.is_unused()
  story.watch(1)
  expect story.is_unused() and not story.knows(user())
}

test "a regular caller isn't forgotten in an absence, or by a date that's far in the future" {
  var story = after_weekly_calls(user())
  story.policy.forget_after = 24h
  story.look_away(each(70, 36_500))
  expect story.missed_visits() == 0
}

test "a yearly job that has been learned keeps its service, though users are forgotten in 90 days" {
  var story = Story.new()
  story.call(user())
  story.watch(365)
  story.call(user())
  story.policy.forget_after = 24h * 90
  story.watch(365)
  expect not story.is_unused() and story.history.callers[user()].calls == 2
}

test "forgetting makes no difference to the quiet time, the trials or the verdict of past calls" (
  steps: Steps,
  later: List<Event>,
  days: Days,
) {
  var keeping = after_weekly_calls(user())
  for step in steps { keeping.follow(step) }
  var forgetting = copy keeping
  forgetting.policy.forget_after = 24h * days
  for event in later + [:watch(12), :watch(12), :watch(12)] {
    step: Step = match event {
      :watch(length) => :watch(length)
      :look_away(length) => :look_away(length)
    }

    keeping.follow(step)
    forgetting.follow(step)
    expect forgetting.history.progress == keeping.history.progress
    expect forgetting.is_unused() == keeping.is_unused()
    expect forgetting.reported_day() == keeping.reported_day()
  }
}

test "many users are forgotten at one check, and a new port doesn't reset their count" {
  var story = Story.new()
  story.policy.forget_after = 1h
  for index in 0..1204 { story.call(address("10.1.{index / 256}.{index % 256}")) }
  story.watch(1)
  story.history.listen_at(Set.of([":80"]))
  expect story.report().ends_with("(2 needed)\n  Forgotten callers: 1,204\n")
}

test "an earlier build's history is cleared out too" {
  var story = Story.new()
  story.history = bytes.try_decode<History>(codec.from_hex(earlier_history) else panic("not hex"))
    else panic("it can't be decoded")
  story.today = day("2027-02-15")
  story.policy.forget_after = 24h * 7
  story.look_away(0)
  expect story.knows(user()) and story.history.forgotten.count == 0
  story.watch(9)
  expect not story.knows(user()) and story.history.forgotten.count == 1
}

fn Story.call_on(edit self, date: Str, from: Addr) {
  @watch(day(date) - @today)
  @call(from)
}

test "a job that's declared after it was forgotten hasn't missed the visit that it came for" {
  var story = Story.new()
  story.policy.forget_after = 24h * 90
  story.call_on("2027-01-20", user())
  story.watch(100)
  expect story.is_unused() and not story.knows(user())
  story.declare(["yearly Jan 20"], 1)
  expect story.missed_visits() == 0 and story.history.progress.phase is :starting
  story.watch(day("2028-01-27") - story.today)
  expect story.missed_visits() == 0 and not story.is_unused()

  // Its visit is missed on the 28th, when the service happens to be between two trials.
  expect story.history.progress.phase is :running
  expect story.reported_day() == day("2028-01-28") and story.date_of_verdict() == "2028-01-29"
}

test "users that are forgotten after a caller was declared take none of its missed visits away" {
  var story = Story.new()
  story.policy.forget_after = 24h
  laptop = address("10.0.0.8")
  was_one_forgotten_before = each(false, true)
  if was_one_forgotten_before { story.call_on("2027-01-25", laptop) }
  story.watch(5)
  story.declare(["monthly 20"])
  for date in ["2027-02-25", "2027-04-01"] { story.call_on(date, laptop) }
  story.watch(5)
  expect not story.knows(laptop)
  expect story.missed_visits() == if was_one_forgotten_before { 2 } else { 3 }
}

test "a caller that's no longer declared is forgotten like any other, address and all" {
  var story = Story.new()
  story.policy.forget_after = 24h
  story.declare([])
  for caller in [user(), address("10.0.0.8")] { story.call(caller) }
  story.watch(2)
  as_saved = user().bytes().reversed()
  expect bytes.encode(story.history).contains(as_saved)
  story.policy.declared.clear()
  story.watch(1)
  expect not bytes.encode(story.history).contains(as_saved)
}

test "however late a caller is declared, forgetting never makes it miss more of its visits" (
  before: Steps,
  after: Steps,
  days: Days,
) {
  var keeping = Story.new(), forgetting = Story.new()
  forgetting.policy.forget_after = 24h * days
  for index, step in before + [:restart] + after {
    keeping.follow(step)
    forgetting.follow(step)
    if index < before.size { continue }
    keeping.declare(["weekly Mon"])
    forgetting.declare(["weekly Mon"])
    expect forgetting.last_call() >= keeping.last_call()
  }
}

fn Story.last_call(self) -> Int { @history.last_call(user(), @history.counted_days(@policy)) }
