// Scenes about stopping services and waking them.
import net
import tasks
import server/scenarios {
  becomes_true, consistently, kill, send_sigterm, set_disk_fault, start, wait, write_file,
}
import ./stage {
  FakePayroll, Payroll, Quirk, brisk, call, play, report, saved, saved_caller, stay_connected,
}

with scenarios, Payroll = FakePayroll.new()

fn wait_for_commands(commands: Str) {
  expect becomes_true(3m, () => Payroll.commands() == commands)
}

fn is_ready() -> Bool { report().starts_with("Ready for removal: payroll\n") }

test "a service that only health checkers call is retired through two trials" {
  play(() => {
    var up_and_down = ""
    for _ in 0..18 {
      wait(9s)
      expect (call("monitor") == "hello") == Payroll.is_up()
      up_and_down.add(if Payroll.is_up() { "U" } else { "." })
    }

    // It's down from 61s to 84s, and from 97s on.
    expect up_and_down == "UUUUUU...U........"
    expect Payroll.commands() == "halt boot halt" and is_ready()
  })
}

test "users who call together wake the service once, at any stage, and all get through" {
  play(() => {
    wait(each(61s, 62s, 70s, 84s, 100s, 170s))
    simulate(only: [], () => tasks.each_index(3, index => {
      expect call("desk", "call {index}") == "call {index}"
    }))

    expect Payroll.commands() is "halt boot" | "halt boot halt boot"
    wait(1s)  // The report goes by what has been saved.
    expect report().contains("payroll: running") and saved().progress.trials_passed == 0
  })
}

test "a service isn't stopped while a user's connection is open, however idle" {
  play(() => {
    stay_connected("desk", 5m)
    wait(58s)
    expect Payroll.commands() == ""
    wait_for_commands("halt")
  })
}

test "the quiet period begins when a user's connection ends, and not at the check before" {
  play(brisk.replace(`"check_every": "1s"`, `"check_every": "30s"`), () => {
    stay_connected("desk", each(5s, 29s, 55s))
    ended = Clock.now()
    expect consistently(1m, () => Payroll.commands() == "")
    wait_for_commands("halt")
    expect ended <= saved_caller("desk").last_seen < ended + 1s
  })
}

test "one of a user's connections keeps the service in use after another has ended" {
  play(() => {
    _ = tasks.all(() => stay_connected("desk", 3m), () => stay_connected("desk", 5s))
    expect Payroll.commands() == ""
  })
}

test "a health checker's connection doesn't put off the stop, by being open or by ending" {
  play(() => {
    _ = tasks.all(() => stay_connected("monitor", 63s), () => stay_connected("monitor", 50s))
    expect Payroll.commands() == "halt"
  })
}

test "a trial is paused while the retirer is down, and goes on afterward" {
  play(() => {
    wait(70s)
    send_sigterm()
    wait(5m)
    start([])
    wait(5s)
    expect Payroll.commands() == "halt" and report().contains("stopped for trial 1, 7s of 20s")
    wait_for_commands("halt boot")
  })
}

test "whatever fails around a stop or a wake, a user gets through afterward" {
  play(() => {
    wait(58s)

    // A relay can't tell a connection that has gone silent from one that's idle, and keeps both.
    simulate(except: [:silence], () => {
      wait(7s)
      _ = call("laptop")
    })

    expect call("desk") == "hello"
  })
}

test "a stop that doesn't work is undone, and is no trial" {
  play(() => {
    Payroll.set_quirk(each(:stop_fails, :stop_does_nothing, :stop_hangs))
    wait_for_commands("halt boot halt boot")
    wait(3s)
    expect Payroll.is_up() and saved().progress.trials_passed == 0
  })
}

test "only a user wakes a service whose stop took effect after it was given up on" {
  play(() => {
    Payroll.set_quirk(:stop_does_nothing)
    wait_for_commands("halt boot")
    wait(3s)
    Payroll.set_up(false)
    wait(1s)  // Its port has closed by then, so the checker is refused.
    expect call("monitor") is none
    wait(3s)
    expect Payroll.commands() == "halt boot"
    expect call("desk") == "hello" and Payroll.commands() == "halt boot boot"
  })
}

test "a stop that a crash cut short isn't taken up again, and the service is started" {
  play(() => {
    wait_for_commands("halt")
    kill()
    start([])
    wait(5s)
    expect Payroll.commands() == "halt boot" and Payroll.is_up()
  })
}

test "a user who calls while the stop is being saved prevents it" {
  play(() => {
    wait(55s)
    set_disk_fault(:slow(2s))
    wait(6s)
    expect call("desk") == "hello" and Payroll.commands() == "boot"
    set_disk_fault(:ok)
  })
}

test "a service that its owners took down is left down" {
  play(() => {
    wait(each(10s, 90s))
    commands = Payroll.commands()
    Payroll.set_up(false)
    expect call("desk") is none and Payroll.commands() == commands
  })
}

test "a service that won't start is tried again, while its caller waits" {
  play(() => {
    wait(70s)
    Payroll.set_quirk(:start_fails)
    (answer, _) = tasks.all(
      () => call("desk"),
      () => {
        wait(5s)
        expect report().contains("payroll: being started")
        Payroll.set_quirk(:well_behaved)
      },
    )
    expect answer == "hello" and Payroll.commands() == "halt boot boot boot"
  })
}

test "a caller isn't kept waiting forever by a service that never starts" {
  play(() => {
    wait(70s)
    Payroll.set_quirk(:start_fails)
    began = Clock.monotonic()
    expect call("desk") is none
    expect 20s <= Clock.monotonic() - began < 21s
  })
}

test "a start command that fails is enough, if the service is running" {
  play(() => {
    wait(70s)
    Payroll.set_quirk(:start_fails)
    Payroll.set_up(true)
    wait(10s)
    expect Payroll.commands() == "halt boot" and saved().progress.phase is :running
  })
}

test "a start command that succeeds is run again, if no port opens" {
  play(() => {
    wait(70s)
    Payroll.set_quirk(:start_does_nothing)
    (answer, _) = tasks.all(
      () => call("desk"),
      () => {
        wait(5s)
        Payroll.set_quirk(:well_behaved)
      },
    )
    expect answer == "hello" and Payroll.commands() == "halt boot boot"
  })
}

test "a service that someone starts by hand starts over" {
  play(() => {
    wait(each(70s, 170s))
    Payroll.set_up(true)
    wait(5s)
    expect report().contains("payroll: running") and saved().progress.trials_passed == 0
    expect consistently(50s, () => Payroll.is_up())
  })
}

test "a service isn't stopped if that can't be saved" {
  play(() => {
    wait(59s)
    set_disk_fault(:full)
    expect consistently(3m, () => Payroll.is_up())
    set_disk_fault(:ok)
  })
}

test "a user wakes the service even when the disk is full" {
  play(() => {
    wait(70s)
    set_disk_fault(:full)
    expect call("desk") == "hello"
    set_disk_fault(:ok)
  })
}

fn with_second_port() -> Text {
  brisk.replace(`"ports": [`, `"ports": [{ "listen": ":7000", "backend": "127.0.0.1:9000" }, `)
}

test "a service that's given a new port starts over, since that wasn't being watched" {
  play(() => {
    wait(170s)
    expect is_ready()
    write_file("retirer.json", with_second_port())
    start([])
    wait(5s)
    expect not is_ready() and Payroll.is_up() and saved().progress.trials_passed == 0
  })
}

test "a config that asks for more takes the verdict back" {
  play(() => {
    wait(170s)
    expect is_ready()
    (from, to, trials_kept) = each((`"trials": 2`, `"trials": 3`, 2), (`, "127.0.0.1"]`, "]", 0))
    send_sigterm()
    write_file("retirer.json", brisk.replace(from, to))
    expect not is_ready()
    start([])
    wait(5s)
    expect Payroll.is_up() and saved().progress.trials_passed == trials_kept
  })
}

test "a stopped service is started again, if the config asks for a longer quiet period" {
  play(() => {
    wait(each(70s, 100s, 170s))
    write_file("retirer.json", brisk.replace(`"quiet_period": "1m"`, `"quiet_period": "1h"`))
    start([])
    wait(5s)
    expect consistently(1m, () => Payroll.is_up()) and not is_ready()
  })
}

test "a config that asks for a longer trial than any so far takes the verdict back" {
  play(() => {
    wait(170s)
    expect is_ready()
    write_file("retirer.json", brisk.replace(`"first_trial": "20s"`, `"first_trial": "2m"`))
    start([])
    wait(2m)
    expect not is_ready()
    wait(30s)
    expect is_ready() and Payroll.commands() == "halt boot halt boot halt"
  })
}

test "a call to any of a service's ports keeps it in use" {
  play(with_second_port(), () => {
    for _ in 0..4 {
      wait(40s)
      expect call("desk", port: 7000) == "hello"
    }

    expect Payroll.commands() == ""
  })
}

fn with_second_backend() -> Text {
  brisk.replace(`"ports": [`, `"ports": [{ "listen": ":7000", "backend": "127.0.0.1:9001" }, `)
}

// The commands have no effect on this port.
fn while_second_backend_answers(scene: fn()) {
  listener = net.listen("127.0.0.1", 9001)
  tasks.cancel_when(() => tasks.workers(() => listener.next_client(), _ => {}), scene)
}

test "a stop that leaves one port open is no trial" {
  play(with_second_backend(), () => while_second_backend_answers(() => {
    wait_for_commands("halt")
    expect consistently(9s, () => saved().progress.phase is :stopping)
    wait_for_commands("halt boot halt boot")
    expect saved().progress.trials_passed == 0
  }))
}

test "a service starts over if even one of its ports answers in a trial" {
  play(with_second_backend(), () => {
    wait(70s)
    expect saved().progress.phase is :on_trial
    while_second_backend_answers(() => wait(5s))
    expect Payroll.is_up() and saved().progress.quiet < 5s
  })
}

test "a port that stays shut doesn't keep a woken service's other callers out" {
  play(with_second_backend(), () => {
    wait(70s)
    expect call("desk") == "hello" and Payroll.commands() == "halt boot"
  })
}

test "a stop that takes effect one port at a time doesn't leave the service down" {
  play(with_second_backend(), () => {
    Payroll.set_quirk(:stop_does_nothing)
    wait_for_commands("halt boot")
    wait(12s)

    // The first port to close can't be opened again while the rest of the service is still there.
    for _ in 0..3 { expect call("desk", port: 7000) is none }
    expect Payroll.commands() == "halt boot boot"
    Payroll.set_up(false)
    wait(1s)
    expect call("desk") == "hello" and Payroll.commands() == "halt boot boot boot"
  })
}

test "each service has its own callers and its own trials" {
  wiki = `"services": [{ "name": "wiki", "stop": "halt wiki", "start": "boot wiki",`
    + ` "ports": [{ "listen": ":7000", "backend": "127.0.0.1:9001" }] },`
  play(brisk.replace(`"services": [`, wiki), () => {
    for _ in 0..6 {
      expect call("desk", port: 7000) is none  // A call counts even if the service is down.
      wait(30s)
    }

    expect Payroll.commands() == "halt boot halt" and is_ready()
  })
}

test "after each stop that was given up on, users of a port that closes late get it started" {
  play(with_second_backend(), () => while_second_backend_answers(() => {
    for commands in ["halt boot", "halt boot boot halt boot"] {
      wait_for_commands(commands)
      wait(3s)
      Payroll.set_up(false)
      wait(1s)
      tasks.each_index(3, index => { expect call("desk", "call {index}") == "call {index}" })
      expect Payroll.commands() == "{commands} boot"
    }
  }))
}

test "a service that a user woke while saves were failing isn't left on the list for removal" {
  play(() => {
    wait(170s)
    expect is_ready()
    set_disk_fault(:full)
    expect call("desk") == "hello"
    wait(25s)
    expect report().starts_with("""
      Ready for removal: none
      Unused when last watched: payroll

      payroll: unused, and stopped
        NOT BEING WATCHED. As of
      """)

    set_disk_fault(:ok)
    wait(2s)
    expect report().starts_with("Ready for removal: none\n\npayroll: running\n  As of")
  })
}

test "a verdict is stale once its last saved check is 24 checks old" {
  play(() => {
    wait(170s)
    send_sigterm()
    checked = saved().last_check else panic("never checked")
    wait(checked + 23900ms - Clock.now())
    expect report().starts_with("Ready for removal: payroll\n\n")
    wait(200ms)
    expect report().starts_with("Ready for removal: none\nUnused when last watched: payroll\n\n")
  })
}
