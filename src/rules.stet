// The terms that the claims are written in. The program never runs these.
import ./policy { Policy }
import ./progress { Phase, Progress }

// All that the service had earned is lost, and it's running or about to be.
pub spec fn has_started_over(before: Progress, after: Progress) -> Bool {
  after.quiet == 0s
    and after.time_in_phase == 0s
    and after.trials_passed == 0
    and after.last_trial == 0s
    and after.phase == if before.phase is :running { :running } else { :starting }
}

pub spec fn has_same_trials(before: Progress, after: Progress) -> Bool {
  after.trials_passed == before.trials_passed and after.last_trial == before.last_trial
}

// Nothing was earned or lost. A new phase begins at nothing, even in the middle of a check's time.
pub spec fn has_same_standing(before: Progress, after: Progress) -> Bool {
  after.quiet == before.quiet
    and has_same_trials(before, after)
    and if after.phase == before.phase {
      after.time_in_phase == before.time_in_phase and after.is_disturbed == before.is_disturbed
    } else {
      after.time_in_phase == 0s and after.is_disturbed
    }
}

// A crash that forgot a user's call would leave the service with something that it hadn't earned.
pub spec fn has_something_to_lose(progress: Progress) -> Bool {
  progress.quiet > 0s or progress.phase is not :running
}

// A service is only down if this policy allows that, whichever one it was stopped under.
pub spec fn is_within(progress: Progress, policy: Policy) -> Bool {
  (progress.phase is :running | :starting or progress.quiet >= policy.quiet_period)
    and (progress.phase is not :retired or progress.last_trial >= policy.first_trial)
}

// No stage is skipped on the way to retirement, and the only way back is to be started.
pub spec fn can_follow(before: Phase, after: Phase) -> Bool {
  after == before or match after {
    :stopping => before is :running
    :on_trial => before is :stopping
    :retired => before is :on_trial
    :starting => true
    :running => before is :starting
  }
}
