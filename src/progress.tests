const hourly = Policy { quiet_period: 10h, first_trial: 2h, between_trials: 3h, trials: 3 }

// Passes an hour at a time, as if commands took no time, until the phase is one that lasts.
// Returns how many hours counted.
fn hours_until_change(edit progress: Progress, are_regulars_gone: Bool = true) -> Int {
  phase = progress.phase
  progress.add_quiet_time(0s)
  var hours = 0
  while progress.phase == phase {
    hours += 1
    progress.add_quiet_time(1h)
    progress.stop_if_quiet(hourly)
    if progress.is_trial_over(hourly) { progress.pass_trial(hourly, are_regulars_gone) }
  }

  progress.confirm_stopped()
  progress.confirm_started()
  hours
}

test "a quiet service has longer and longer trials, with a run between them" {
  var progress = Progress.new()
  for hours in [10, 2, 3, 4, 3, 8] { expect hours_until_change(edit progress) == hours }
  expect progress.phase is :retired and progress.trials_passed == 3
}

test "trials go on while a regular caller is still expected" {
  var progress = Progress.new()
  for hours in [10, 2, 3, 4, 3, 8, 3] { expect hours_until_change(edit progress, false) == hours }
  expect hours_until_change(edit progress) == 16 and progress.phase is :retired
}

test "a call at any stage wakes the service, and it starts over" {
  var progress = Progress.new()
  for _ in 0..each(0..=6) { _ = hours_until_change(edit progress) }
  progress.start_over()
  progress.confirm_started()
  expect progress.phase is :running
  for hours in [10, 2] { expect hours_until_change(edit progress) == hours }
}

test "a call while the service is stopping means that there's no trial" {
  var progress = Progress.new()
  progress.add_quiet_time(10h)
  progress.stop_if_quiet(hourly)
  progress.start_over()
  progress.confirm_stopped()
  expect progress.phase is :starting
}

test "the time between two checks isn't quiet if there was a call in it" {
  var progress = Progress.new()
  progress.start_over()
  progress.add_quiet_time(1h)
  expect progress.quiet == 0s
  progress.add_quiet_time(1h)
  expect progress.quiet == 1h
}
