// All that's remembered about one service, and the rules that decide its fate.
import addr { Addr }
import bytes { Bytes }
import ./caller { Caller }
import ./coverage { Coverage }
import ./expectation { Expectation }
import ./forgotten { Forgotten }
import ./habits
import ./policy { Policy }
import ./progress { Progress }
import ./rules {
  can_follow, has_same_standing, has_same_trials, has_something_to_lose, has_started_over,
  is_within,
}
import ./watch { Check, Day, WatchedDays, day_of }

pub type History {
  pub readonly callers: Map<Addr, Caller> = Map(),
  pub readonly watched: WatchedDays,
  pub readonly progress: Progress,
  pub readonly last_check: Moment? = none,
  pub readonly ports: Set<Text> = Set(),  // where the retirer has been listening
  pub readonly coverage: Coverage = Coverage.new(),
  pub readonly forgotten: Forgotten = Forgotten.new(),
  has_longer_habits: Bool = false,  // Earlier builds didn't look for them.
}
  claim every method { can_follow(old @progress.phase, @progress.phase) }

  // The verdict rests on the callers, so only `forget` drops one, and only a call changes its
  // calls.
  claim every method except [forget] {
    every address, _ in old @callers { @callers.has(address) }
  }
  claim every method except [see, add_call, pass_time, apply, catch_up, forget] {
    identical(@callers, old @callers)
  }

  claim every method except [forget] { identical(@forgotten, old @forgotten) }

  // Only a check earns anything, asks for a stop or retires the service.
  claim every method except [pass_time] { @last_check == old @last_check }
  claim every method except [pass_time, listen_at] { identical(@watched, old @watched) }
  claim every method except [pass_time, end_watch, listen_at] {
    identical(@coverage, old @coverage)
  }
  claim every method except [pass_time] {
    has_same_standing(old @progress, @progress)
      or has_started_over(old @progress, @progress) and @progress.is_disturbed
  }

  claim every method except [pass_time] {
    if @progress.phase is :stopping | :retired { @progress.phase == old @progress.phase }
  }

  // Only a command's outcome shows that the service has stopped, or is running again.
  claim every method except [add_outcome] {
    if @progress.phase is :on_trial | :running { @progress.phase == old @progress.phase }
  }

  // A stop that was asked for is in doubt until something more is known of it.
  claim every method except [add_outcome] {
    if old @progress.is_stop_in_doubt
        or @progress.phase is :stopping and old @progress.phase is :running {
      @progress.is_stop_in_doubt
    }
  }

pub History is Bytes { is_saved = true }

pub fn History.new() -> History {
  History { watched: WatchedDays.new(), progress: Progress.new(), has_longer_habits: true }
}

// Finds the habits that an earlier build didn't look for.
pub fn History.catch_up(edit self) {
  claim @has_longer_habits and @progress == old @progress
  claim if old @has_longer_habits {
    identical(@callers, old @callers)
  } else {
    every address, was in old @callers { @callers[address].has_caught_up(was, @watched) }
  }

  if @has_longer_habits { return }
  for _, edit known in @callers { known.add_longer_habits(@watched) }
  @has_longer_habits = true
}

// Those who weren't `seen` are as they were, and those who were have lost nothing.
pub spec fn History.keeps_callers(self, before: History, seen: [Addr]) -> Bool {
  every address, was in before.callers {
    @callers.get(address) is some(known)
      and if seen.has(address) { known.remembers(was, @watched) } else { identical(known, was) }
  }
}

// The days that count toward missed visits. Habits are found from the unbroken days alone.
pub fn History.counted_days(self, policy: Policy) -> WatchedDays {
  claim every day: Day {
    result.days.has(day)
      == (@watched.days.has(day)
        or policy.allowed_gap > 0s
          and (@last_check is some(checked) and day < day_of(checked))
          and (@coverage.times.get(day) is some(time) and time >= 24h - policy.allowed_gap)
          and not @coverage.in_doubt.has(day))
  }

  claim if @last_check is some(checked) and every day in @watched.days { day < day_of(checked) } {
    every day in result.days { day < day_of(checked) }
  }

  // Even a restart that takes no time is a break.
  if policy.allowed_gap == 0s { return @watched }
  today = day_of(@last_check else return @watched)
  @watched.plus(
    @coverage.times.keys()
      .filter(day => day < today and @coverage.is_enough(day, policy.allowed_gap))
  )
}

// Notes that a caller is connected. Returns whether forgetting that in a crash could make the
// service look less used than it is.
pub fn History.see(edit self, address: Addr, now: Moment, policy: Policy) -> Bool {
  claim if policy.is_health_checker(address) {
    @progress == old @progress
  } else {
    has_started_over(old @progress, @progress)
  }

  claim if not policy.is_health_checker(address) and has_something_to_lose(old @progress) { result }
  claim @keeps_callers(old self, [address])
  claim @callers.get(address) is some(seen) and seen.last_seen == max(now, @last_check else now)
  claim if not (old @callers).has(address) {
    @callers[address].is_health_checker == policy.is_health_checker(address)
  }

  // A caller who is here has missed nothing, whatever the date is. Each check leaves the watched
  // days in its past.
  claim if @last_check is some(checked) and every day in @watched.days { day < day_of(checked) } {
    known = @callers[address]
    every habit in known.habits {
      habit.missed_since(day_of(known.last_seen), @counted_days(policy)) == 0
    }
  }

  // The date may be set back and put right between two checks, which then notice nothing.
  seen_at = max(now, @last_check else now)
  is_health_checker = policy.is_health_checker(address)
  edit seen = @callers.get_or_insert(address, Caller.new(seen_at, is_health_checker))
  is_new_visit = seen.see(seen_at, @watched)
  if is_health_checker { return false }

  had_progress = @progress.quiet > 0s or @progress.phase is not :running
  @progress.start_over()
  is_new_visit or had_progress
}

// Like `see`, for a new connection.
pub fn History.add_call(edit self, address: Addr, now: Moment, policy: Policy) -> Bool {
  claim if policy.is_health_checker(address) {
    @progress == old @progress
  } else {
    has_started_over(old @progress, @progress)
  }

  claim @keeps_callers(old self, [address])
  claim @callers.get(address) is some(seen)
    and seen.last_seen == max(now, @last_check else now)
    and seen.calls == ((old @callers).get(address)?.calls else 0) + 1

  must_be_saved = @see(address, now, policy)
  @callers[address].calls += 1
  must_be_saved
}

// Lets the time up to a check pass. `connected` are the callers that have a connection open.
pub fn History.pass_time(edit self, check: Check, connected: [Addr], policy: Policy) {
  spec before = old @progress
  spec has_user = any address in connected { not policy.is_health_checker(address) }
  spec counted = if before.is_disturbed { 0s } else { check.watched }
  spec time_in_phase = before.time_in_phase + counted
  spec trial_length = max(policy.first_trial, before.last_trial * 2)

  require check.watched >= 0s

  // Nothing counts but the time that was watched.
  claim @progress.quiet <= max(before.quiet + check.watched, 0s)
  claim @progress.time_in_phase <= max(before.time_in_phase + check.watched, 0s)
  claim @watched.follows(old @watched, check) and @last_check == check.now
  claim every day in @watched.days { day < day_of(check.now) }
  claim @coverage.follows(old @coverage, check)

  // A service is only stopped when nobody is using it, and it has been quiet long enough.
  claim if has_user { has_started_over(before, @progress) }

  claim if @progress.phase is :stopping and before.phase is not :stopping {
    @progress.quiet >= policy.quiet_period
  }

  claim if is_within(before, policy) { is_within(@progress, policy) }

  // Health checkers don't hold it back, however long they stay connected. Only the time of a check
  // in which something happened is lost.
  claim if not has_user { @progress.quiet == before.quiet + counted }
  claim if @progress.phase == before.phase and not has_user {
    @progress.time_in_phase == time_in_phase and not @progress.is_disturbed
  }

  claim if @progress.phase != before.phase { @progress.time_in_phase == 0s }

  // A quiet service does get its trial, and a trial that has lasted long enough is passed.
  claim if not has_user {
    if before.phase is :running {
      is_due = @progress.quiet >= policy.quiet_period and time_in_phase >= policy.between_trials
      @progress.phase == (if is_due { :stopping } else { :running })
        and has_same_trials(before, @progress)
    } else if before.phase is :on_trial and time_in_phase >= trial_length {
      is_last = @progress.trials_passed >= policy.trials and @are_regulars_gone(policy)
      @progress.phase == (if is_last { :retired } else { :starting })
        and @progress.trials_passed == before.trials_passed + 1
        and @progress.last_trial == trial_length
    } else if before.phase is :on_trial {
      // One that has passed enough trials needn't finish another.
      is_done = @progress.quiet >= policy.quiet_period
        and before.last_trial >= policy.first_trial
        and before.trials_passed >= policy.trials
        and @are_regulars_gone(policy)
      @progress.phase == (if is_done { :retired } else { :on_trial })
        and has_same_trials(before, @progress)
    } else {
      @progress.phase == before.phase and has_same_trials(before, @progress)
    }
  }

  // A trial is only passed by staying stopped for twice as long as in the last one.
  claim if @progress.trials_passed > before.trials_passed {
    before.phase is :on_trial
      and @progress.trials_passed == before.trials_passed + 1
      and before.time_in_phase + check.watched >= @progress.last_trial
      and @progress.last_trial >= max(policy.first_trial, before.last_trial * 2)
  }

  // An open connection is a visit.
  claim @keeps_callers(old self, connected)
  claim every address in connected {
    @callers.get(address) is some(seen) and seen.last_seen == check.now
  }

  @watched.add(check)
  @coverage.add(check, @last_check)
  @last_check = check.now
  for index, address in connected {
    invariant if connected[..index].any(earlier => not policy.is_health_checker(earlier)) {
      has_started_over(before, @progress)
        and @progress.is_disturbed
        and @progress.is_stop_in_doubt == before.is_stop_in_doubt
    } else {
      @progress == before
    }

    invariant @keeps_callers(old self, connected[..index])
    invariant every earlier in connected[..index] {
      @callers.get(earlier) is some(seen) and seen.last_seen == check.now
    }

    _ = @see(address, check.now, policy)

    // These only make the proof quicker.
    prove every earlier in connected[..index] { connected[..index + 1].has(earlier) }
    prove connected[..index + 1].has(address)
    prove every known, was in old @callers {
      @callers.get(known) is some(now_known) and now_known.remembers(was, @watched)
    }
  }

  @progress.add_quiet_time(check.watched)
  @progress.stop_if_quiet(policy)
  if @progress.is_trial_over(policy) {
    @progress.pass_trial(policy, @are_regulars_gone(policy))
  } else if @progress.is_on_extra_trial(policy) and @are_regulars_gone(policy) {
    @progress.retire_early(policy)
  }
}

// Whether the last check found a user away for too long, with nothing else to keep it.
pub spec fn History.may_forget(self, address: Addr, known: Caller, policy: Policy) -> Bool {
  policy.forget_after is some(length)
    and @last_check is some(checked)
    and checked - known.last_seen > length
    and not known.is_health_checker
    and not policy.declared.has(address)
    and every habit in known.habits {
      habit.missed_since(day_of(known.last_seen), @counted_days(policy)) >= policy.missed_visits
    }
}

// Forgets the users who had left long ago at the last check.
pub fn History.forget(edit self, policy: Policy) {
  claim every address, was in old @callers {
    @callers.has(address) == not (old self).may_forget(address, was, policy)
  }

  claim every address, known in @callers {
    (old @callers).get(address) is some(was) and identical(known, was)
  }

  claim @forgotten.count + @callers.size == old @forgotten.count + old @callers.size

  // Forgetting earns the service nothing, and costs it nothing.
  claim @progress == old @progress
  claim @is_unused(policy) == (old self).is_unused(policy)

  // A forgotten call can't turn into a missed visit, even if its caller is declared later.
  claim every address, was in old @callers {
    @callers.has(address) or @forgotten.allows_for(address, day_of(was.last_seen))
  }

  claim @forgotten.follows(old @forgotten)

  if policy.forget_after is none { return }
  counted = @counted_days(policy)
  var leavers = Set<Addr>()
  var latest: Day? = none
  for address, known in @callers {
    invariant every other in leavers { @callers.has(other) }
    invariant every other, was in @callers {
      leavers.has(other) == (not _rest.has(other) and @may_forget(other, was, policy))
    }

    invariant every other, was in @callers {
      if leavers.has(other) { latest is some(day) and day >= day_of(was.last_seen) }
    }

    if not @has_left(address, known, policy, counted) { continue }
    leavers.add(address)
    day = day_of(known.last_seen)
    latest = max(day, latest else day)
  }

  last_call = latest else return
  known_before = @callers.size
  @callers.retain((address, _) => not leavers.has(address))
  prove every address, _ in old @callers { @callers.has(address) == not leavers.has(address) }
  @forgotten.add(known_before - @callers.size, last_call, policy.declared.keys())
  prove identical(@counted_days(policy), counted)
  prove every address, _ in policy.declared { not leavers.has(address) }
  prove every address, _ in policy.declared {
    @callers.get(address)?.last_seen == (old @callers).get(address)?.last_seen
  }

  prove every address, _ in policy.declared {
    @forgotten.last_call_of(address) == (old @forgotten).last_call_of(address)
  }

  prove every address, _ in policy.declared {
    @last_call(address, counted) == (old self).last_call(address, counted)
  }
}

fn History.has_left(
  self,
  address: Addr,
  known: Caller,
  policy: Policy,
  counted: WatchedDays,
) -> Bool {
  proved require identical(counted, @counted_days(policy))
  proved require @callers.get(address) is some(kept) and identical(kept, known)

  claim result == @may_forget(address, known, policy)

  forget_after = policy.forget_after else return false
  now = @last_check else return false
  now - known.last_seen > forget_after
    and not known.is_health_checker
    and not policy.declared.has(address)
    // Without a regular caller that's still expected, the verdict would come too soon.
    and not @expectation(address, policy, counted).is_expected(counted)
}

// The gap that a restart leaves begins here, and not at the check before. That time earns nothing
// else, since there's nobody left to act on it.
pub fn History.end_watch(edit self, check: Check) {
  require check.watched >= 0s

  claim @coverage.follows(old @coverage, check)

  @coverage.add(check, @last_check)
}

// The day of the last check. Before the first, no day counts, so any will do.
pub fn History.today(self) -> Day { day_of(@last_check else Moment.epoch()) }

// A caller that has never called is taken to have called just before the earliest day that counts.
// But one that was declared late may have called, and been forgotten.
fn History.last_call(self, address: Addr, counted: WatchedDays) -> Int {
  claim if @callers.get(address) is some(known) {
    result == day_of(known.last_seen)
  } else {
    forgotten_call = @forgotten.last_call_of(address)
    (forgotten_call is none or forgotten_call is some(latest) and result >= latest)
      and (forgotten_call == result or every day in counted.days { result < day })
  }

  if @callers.get(address) is some(known) { return day_of(known.last_seen) }
  before_watching = (counted.days.keys().min() else @today()) - 1
  max(before_watching, @forgotten.last_call_of(address) else before_watching)
}

pub fn History.expectation(
  self,
  address: Addr,
  policy: Policy,
  counted: WatchedDays,
) -> Expectation {
  Expectation {
    habits: (@callers.get(address)?.habits else [])
      + (policy.declared.get(address)?.habits else []),
    last_call: @last_call(address, counted),
    visits_to_miss: policy.visits_to_miss(address),
  }
}

fn History.are_regulars_gone(self, policy: Policy) -> Bool {
  counted = @counted_days(policy)
  policy.declared.all(
    (address, _) => not @expectation(address, policy, counted).is_expected(counted)
  )
    and @callers.all((address, known) => {
      known.is_health_checker or not @expectation(address, policy, counted).is_expected(counted)
    })
}

// The verdict.
pub fn History.is_unused(self, policy: Policy) -> Bool {
  spec counted = @counted_days(policy)
  claim result
    == (@progress.phase is :retired
      and @progress.quiet >= policy.quiet_period
      and @progress.last_trial >= policy.first_trial
      and @progress.trials_passed >= policy.trials
      and (every address, known in @callers {
        known.is_health_checker and not policy.declared.has(address)
          or every habit in known.habits {
            habit.missed_since(day_of(known.last_seen), counted) >= policy.visits_to_miss(address)
          }
      })
      and every address, caller in policy.declared {
        every habit in caller.habits {
          habit.missed_since(@last_call(address, counted), counted)
            >= policy.visits_to_miss(address)
        }
      })

  @progress.phase is :retired
    and @progress.quiet >= policy.quiet_period
    and @progress.last_trial >= policy.first_trial
    and @progress.trials_passed >= policy.trials
    and @are_regulars_gone(policy)
}

// Unless a declaration has `missed_visits`, a verdict that holds with it would hold without it.
pub proof fn declaring_only_delays(
  history: History,
  plain: Policy,
  declaring: Policy,
  address: Addr,
) {
  require identical(declaring, Policy { ..plain, declared: declaring.declared })
  require not plain.declared.has(address)
  require declaring.declared.get(address) is some(added) and added.missed_visits is none
  require every other: Addr {
    other == address or declaring.declared.get(other) == plain.declared.get(other)
  }

  claim if history.is_unused(declaring) { history.is_unused(plain) }

  prove every other: Addr {
    declaring.visits_to_miss(other) == plain.visits_to_miss(other)
  }
}

// Brings a saved history into line with a policy that may have changed.
pub fn History.apply(edit self, policy: Policy) {
  claim every address, known in @callers {
    known.is_health_checker == policy.is_health_checker(address)
  }

  claim every address, was in old @callers { @callers[address].has_same_calls(was) }

  // Calls that were ignored turn out to be a user's, so the service wasn't quiet.
  claim if any address, known in old @callers {
    known.is_health_checker and not policy.is_health_checker(address)
  } {
    has_started_over(old @progress, @progress)
  } else {
    has_same_standing(old @progress, @progress)
  }

  claim is_within(@progress, policy)
  claim if @progress.phase is :retired { @is_unused(policy) }

  var has_ignored_a_user = false
  for address, edit known in @callers {
    is_health_checker = policy.is_health_checker(address)
    if known.is_health_checker and not is_health_checker { has_ignored_a_user = true }
    known.is_health_checker = is_health_checker
  }

  if has_ignored_a_user { @progress.start_over() }
  may_stay = match @progress.phase {
    :running | :starting => true
    :stopping | :on_trial => @progress.quiet >= policy.quiet_period
    :retired => @is_unused(policy)
  }

  if not may_stay { @progress.restart() }
}

// A port that's new in the config wasn't being watched, so the service may not have been quiet, and
// its callers may not have missed their visits.
pub fn History.listen_at(edit self, take ports: Set<Text>) {
  claim @ports == old ports
  claim if (old @ports).has_all(old ports) {
    @progress == old @progress
      and identical(@watched, old @watched)
      and identical(@coverage, old @coverage)
  } else {
    has_started_over(old @progress, @progress)
      and @watched.days.is_empty()
      and @coverage.times.is_empty()
  }

  if not @ports.has_all(ports) {
    @progress.start_over()
    @watched = WatchedDays.new()
    @coverage = Coverage.new()
  }

  @ports = ports
}

// What became of an attempt to stop or start the service, or was noticed about it.
pub type Outcome =
  | stopped
  | not_stopped
  | started
  | started_by_someone_else
  | found_down         // it refused a user, and all of its ports are silent
  | found_partly_down  // it refused a user, but some of it may still be up

pub fn History.add_outcome(edit self, outcome: Outcome) {
  spec before = old @progress

  // Only watching earns anything, and a trial only begins with a stop that was asked for and
  // worked.
  claim @progress.quiet <= max(old @progress.quiet, 0s)
  claim @progress.trials_passed <= old @progress.trials_passed
  claim if @progress.phase is :on_trial and old @progress.phase is not :on_trial {
    outcome is :stopped and old @progress.phase is :stopping and @progress.time_in_phase == 0s
  }

  // Each outcome moves the service on from the phase that it's news in, and no other.
  claim @progress.phase == match (before.phase, outcome) {
    (:stopping, :stopped) => :on_trial
    (:stopping, :not_stopped) => :starting
    (:starting, :started) => :running
    (:on_trial | :retired, :started_by_someone_else) => :starting
    (:running, :found_down | :found_partly_down) if before.is_stop_in_doubt => :starting
    else => before.phase
  }

  claim if before.phase is :on_trial | :retired and outcome is :started_by_someone_else {
    has_started_over(before, @progress)
  } else {
    has_same_standing(before, @progress)
  }

  // A start doesn't settle the doubt, since the stop may take effect after it.
  claim @progress.is_stop_in_doubt == match (before.phase, outcome) {
    (_, :stopped) | (:running, :found_down) => false
    else => before.is_stop_in_doubt
  }

  match outcome {
    :stopped => @progress.confirm_stopped()
    :not_stopped => if @progress.phase is :stopping { @progress.restart() }
    :started => @progress.confirm_started()
    // Somebody who doesn't go through the relay has missed it.
    :started_by_someone_else => if @progress.is_stopped() { @progress.start_over() }
    :found_down => @progress.notice_refusal(is_all_down: true)
    :found_partly_down => @progress.notice_refusal(is_all_down: false)
  }
}
