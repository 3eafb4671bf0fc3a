// Scenes that hold both ends of a relayed connection, to try each rule in both directions.
import server/scenarios { host, kill, send_sigterm, wait }
import ./stage { FakePayroll, Payroll, brisk, play }

with scenarios, Payroll = FakePayroll.new()

type End = caller | service

// Gives the scene the two ends of a call, first the one that's named.
fn play_call(first: End, machine: Str = "desk", scene: fn(take net.Conn, take net.Conn)) {
  play(brisk.replace("9000", "9001"), () => {
    wait(1s)  // The scene's own call, to see that the program had started, has to end first.
    listener = net.listen("127.0.0.1", 9001)
    caller = host(machine).run_function(() => net.connect("server", 8090) catch e { panic("{e}") })
    :ok(service) = listener.next_client() else panic("the call wasn't relayed")
    if first is :caller { scene(caller, service) } else { scene(service, caller) }
  })
}

fn send_through(from: net.Conn, to: net.Conn, message: Str) {
  from.add(message)
  expect to.next()?.utf8_lossy() == message
}

fn break_off(take connection: net.Conn) { Net.reset_on_close(connection) }

test "when either end breaks off, the other sees a broken connection" {
  play_call(each(End.all), each("desk", "monitor"), (sender, receiver) => {
    send_through(sender, receiver, "the first half")
    break_off(sender)
    expect receiver.next() fails _
  })
}

test "when the retirer ends, both ends see a broken connection" {
  play_call(:caller, (caller, service) => {
    send_through(caller, service, "half a question")
    send_through(service, caller, "half an answer")
    if each(true, false) { kill() } else { send_sigterm() }
    expect caller.next() fails _
    expect service.next() fails _
  })
}

test "when either end finishes, the other sees that, and can still answer" {
  play_call(each(End.all), (first, second) => {
    send_through(first, second, "the question")
    Net.shutdown(first)
    expect second.next() is none
    wait(2m)
    send_through(second, first, "the answer")
    Net.shutdown(second)
    expect first.next() is none
  })
}

test "an answer that's broken off looks broken, even if the question was finished" {
  play_call(each(End.all), (first, second) => {
    Net.shutdown(first)
    expect second.next() is none
    send_through(second, first, "half an answer")
    break_off(second)
    expect first.next() fails _
  })
}

test "an end that stops reading for minutes still gets every byte" {
  play_call(each(End.all), (sender, receiver) => {
    sent = List.filled_by(1 << 20, index => u8.wrap(index % 251))
    var received = List<u8>()
    _ = tasks.all(
      () => {
        wait(2m)
        while receiver.next() is some(chunk) { received.extend(chunk) }
      },
      () => {
        tasks.idle_write_timeout(forever, () => sender.add(sent))
        Net.shutdown(sender)
      },
    )
    expect received == sent
  })
}

test "an end that answers and then won't take any more has a moment to be heard out" {
  play_call(each(End.all), (answerer, asker) => {
    // The asker's side can't hold all of this, so the relay still has some when its write fails.
    sent = List.filled_by(100_000, index => u8.wrap(index % 251))
    answerer.add(sent)
    Net.close(answerer)
    for _ in 0..2 {
      wait(100ms)
      asker.add("more")
    }

    wait(500ms)
    var received = List<u8>()
    while asker.next() is some(chunk) { received.extend(chunk) }
    expect received == sent
  })
}
