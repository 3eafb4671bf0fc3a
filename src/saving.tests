// Scenes about what's remembered, and which time counts.
import server/scenarios {
  CommandResult, kill, main_host, move_clock, power_loss, read_file, run_command, send_sigterm,
  set_disk_fault, start, wait, write_file,
}
import tasks
import ./stage { FakePayroll, Payroll, call, play, saved, saved_calls }

with scenarios, Payroll = FakePayroll.new()

// Stops the retirer, so that all it knows is saved, and starts it again.
fn quiet_so_far() -> Duration {
  send_sigterm()
  quiet = saved().progress.quiet
  start([])
  quiet
}

test "callers are remembered, and only users end the quiet" {
  play(() => {
    wait(20s)
    expect call("monitor") == "hello"
    expect 19s <= quiet_so_far() <= 21s
    for _ in 0..2 { expect call("desk") == "hello" }
    expect quiet_so_far() == 0s
    expect saved_calls("monitor") == 1 and saved_calls("desk") == 2
  })
}

test "a user who got an answer is never forgotten in a crash" {
  play(() => {
    wait(30s)
    answer = simulate(only: [:crash, :power_loss], () => call("desk"))
    power_loss()
    if answer is not none {
      expect saved_calls("desk") == 1 and saved().progress.quiet < 20s
    }
  })
}

test "a call that ends a quiet spell survives a power cut, even if it isn't the day's first" {
  play(() => {
    expect call("desk") == "hello"
    wait(50s)
    expect saved().progress.quiet > 40s and call("desk") == "hello"
    power_loss()
    expect saved().progress.quiet == 0s and saved_calls("desk") == 2
  })
}

test "users who call together are each saved before they get an answer" {
  play(() => {
    set_disk_fault(:slow(50ms))
    machines = ["desk", "laptop", "phone"]
    simulate(only: [], () => tasks.each_index(machines.size, index => {
      _ = tasks.sleep(30ms * index)
      expect call(machines[index]) == "hello" and saved_calls(machines[index]) == 1
    }))

    set_disk_fault(:ok)
  })
}

type Absence = stopped | killed | frozen | briefly_frozen | asleep | date_set_back | disk_full

test "time when the retirer wasn't watching isn't quiet" {
  play(() => {
    wait(13s)
    match each(Absence.all) {
      :stopped => {
        send_sigterm()
        wait(5m)
        start([])
      }
      :killed => {
        kill()
        wait(5m)
        start([])
      }
      :frozen => {
        main_host().pause(5m)
        wait(5m)
      }
      :briefly_frozen => {
        main_host().pause(4s)
        wait(4s)
      }
      :asleep => move_clock(1000h)
      :date_set_back => move_clock(-1000h)
      :disk_full => {
        set_disk_fault(:full)
        expect call("desk") == "hello"
        wait(5m)
        set_disk_fault(:ok)
        wait(13s)
      }
    }

    wait(10s)
    expect 20s <= quiet_so_far() <= 24s
  })
}

test "a slow disk holds up one call for a second, and no more" {
  play(() => {
    set_disk_fault(:slow(1m))
    began = Clock.monotonic()
    for machine in ["desk", "laptop", "phone"] { expect call(machine) == "hello" }
    expect Clock.monotonic() - began < 2s
    set_disk_fault(:ok)
  })
}

const run = "--config retirer.json --data data run"

test "a second retirer refuses to start" {
  play(() => {
    expect run_command(run)
      == CommandResult { exit_code: 1, stderr: "retirer: another retirer is using data\n" }
  })
}

test "a damaged history is reported, and left as it is" {
  play(() => {
    send_sigterm()
    write_file("data/payroll.history", "nonsense")
    expect run_command(run)
      == CommandResult { exit_code: 1, stderr: "retirer: \"data/payroll.history\" is damaged\n" }
    expect read_file("data/payroll.history") == "nonsense"
  })
}

test "a crash while a call is being saved breaks the call off" {
  play(() => {
    wait(30s)
    set_disk_fault(:slow(1m))
    (answer, _) = tasks.all(
      () => call("desk"),
      () => {
        wait(500ms)
        kill()
      },
    )
    expect answer is none
    set_disk_fault(:ok)
  })
}
