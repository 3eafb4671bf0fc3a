// How far one service has come toward retirement.
//
//     running -> stopping -> on_trial -> retired
//        ^          |           |           |
//        +------ starting <-----+-----------+
import bytes { Bytes }
import ./policy { Policy }

pub type Phase = running | stopping | on_trial | retired | starting

// Both times count only what was watched.
pub type Progress {
  pub readonly phase: Phase = :running,
  pub readonly quiet: Duration = 0s,
  pub readonly time_in_phase: Duration = 0s,
  pub readonly trials_passed: Size = 0,
  pub readonly last_trial: Duration = 0s,
  // Something has happened since the last check, so only an unknown part of that time would count.
  pub readonly is_disturbed: Bool = false,
  // The last stop wasn't seen to finish, so it may yet take effect, even after a start.
  pub readonly is_stop_in_doubt: Bool = false,
}

pub Progress is Bytes

pub fn Progress.new() -> Progress { Progress {} }

pub fn Progress.is_stopped(self) -> Bool { @phase is :on_trial | :retired }

// The length of the trial that's under way, or else of the next one.
pub fn Progress.trial_length(self, policy: Policy) -> Duration {
  claim result >= policy.first_trial and result >= @last_trial * 2

  max(policy.first_trial, @last_trial * 2)
}

fn Progress.enter(edit self, phase: Phase) {
  @phase = phase
  @time_in_phase = 0s
  @is_disturbed = true
}

// Somebody needs the service, so it has to be running, and all that it had earned is lost.
pub fn Progress.start_over(edit self) {
  claim @quiet == 0s and @trials_passed == 0 and @last_trial == 0s and @is_disturbed
  claim @phase == if old @phase is :running { :running } else { :starting }

  self = Progress {
    phase: if @phase is :running { :running } else { :starting },
    is_disturbed: true,
    is_stop_in_doubt: @is_stop_in_doubt,
  }
}

pub fn Progress.add_quiet_time(edit self, watched: Duration) {
  counted = if @is_disturbed { 0s } else { watched }
  @quiet += counted
  @time_in_phase += counted
  @is_disturbed = false
}

pub fn Progress.stop_if_quiet(edit self, policy: Policy) {
  is_due = @quiet >= policy.quiet_period and @time_in_phase >= policy.between_trials
  if @phase is :running and is_due {
    @enter(:stopping)
    @is_stop_in_doubt = true
  }
}

// A user may have called while the service was stopping, and then there's no trial.
pub fn Progress.confirm_stopped(edit self) {
  @is_stop_in_doubt = false
  if @phase is :stopping { @enter(:on_trial) }
}

pub fn Progress.is_trial_over(self, policy: Policy) -> Bool {
  @phase is :on_trial and @time_in_phase >= @trial_length(policy)
}

// Unless this trial was the last that's needed, the service runs for a while before the next. That
// shows that it can still be woken.
pub fn Progress.pass_trial(edit self, policy: Policy, are_regulars_gone: Bool) {
  proved require @is_trial_over(policy)

  @last_trial = @trial_length(policy)
  @trials_passed += 1
  @enter(if @trials_passed >= policy.trials and are_regulars_gone { :retired } else { :starting })
}

// Whether the service is stopped for a trial that only its regular callers could make necessary.
pub fn Progress.is_on_extra_trial(self, policy: Policy) -> Bool {
  @phase is :on_trial
    and @quiet >= policy.quiet_period
    and @last_trial >= policy.first_trial
    and @trials_passed >= policy.trials
}

// The trial that's under way isn't counted as passed.
pub fn Progress.retire_early(edit self, policy: Policy) {
  proved require @is_on_extra_trial(policy)

  @enter(:retired)
}

// Has the service started again, through no user's call, so it keeps what it has earned.
pub fn Progress.restart(edit self) { @enter(:starting) }

pub fn Progress.confirm_started(edit self) {
  if @phase is :starting { @enter(:running) }
}

// A service that should be running has refused a user. If that may be the retirer's doing, it's
// started again. Otherwise it's left to its owners, who may have taken it down on purpose.
pub fn Progress.notice_refusal(edit self, is_all_down: Bool) {
  if @phase is :running and @is_stop_in_doubt {
    if is_all_down { @is_stop_in_doubt = false }
    @enter(:starting)
  }
}
