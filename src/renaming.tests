// Scenes in which a service's name changes in the config.
import server/scenarios {
  read_file_bytes, remove_file, run_command, send_sigterm, start_command, wait, write_file,
}
import ./stage { FakePayroll, Payroll, brisk, call, play }

with scenarios, Payroll = FakePayroll.new()

const run = "--config retirer.json --data data run"

test "a service that's renamed during a trial isn't left down" {
  play(() => {
    expect call("desk") == "hello"
    wait(70s)
    send_sigterm()
    write_file("retirer.json", brisk.replace("payroll", "wages"))
    retirer = start_command(run)
    expect retirer.wait_for_exit(5s) == 1
    expect retirer.stderr()
      == "retirer: wages has no history, but one of its listen addresses is in data/payroll.history."
        + " Rename the file to wages.history to keep the history,"
        + " or start the service and remove the file\n"

    expect run_command("--config retirer.json --data data report").stdout
      == "Ready for removal: none\n\nwages: not watched yet\n"
  })
}

const wiki = `"services": [{ "name": "wiki", "stop": "true", "start": "true",`
  + ` "ports": [{ "listen": ":7000", "backend": "127.0.0.1:9001" }] },`

fn history_file(name: Str) -> List<u8>? { read_file_bytes("data/{name}.history") }

test "a renamed service is refused until it has its history, and then serves and knows its users" {
  play(() => {
    expect call("desk") == "hello"
    wait(each(5s, 62s, 70s, 84s, 170s))
    send_sigterm()
    (commands, history) = (Payroll.commands(), history_file("payroll") else panic("not saved"))

    // Other things may change along with the name.
    (from, to) = each(
      ("", ""),
      (`"services": [`, wiki),
      (`"ports": [`, `"ports": [{ "listen": ":7000", "backend": "127.0.0.1:9000" }, `),
      (`":8090"`, `"0.0.0.0:8090"`),
      (`":8090"`, `"[::]:8090"`),
    )
    config = if from == "" { brisk } else { brisk.replace(from, to) }
    write_file("retirer.json", config.replace("payroll", "wages"))
    refused = start_command(run)
    expect refused.wait_for_exit(5s) == 1 and refused.stderr().contains("payroll.history")
    expect Payroll.commands() == commands and history_file("payroll") == history
    expect history_file("wages") is none and history_file("wiki") is none

    write_file("data/wages.history", history)
    remove_file("data/payroll.history")
    expect start_command(run).wait_for_exit(1s) is none and call("laptop") == "hello"
    report = run_command("--config retirer.json --data data report").stdout
    expect report.contains("10.0.0.2")
  })
}

test "whatever names two services are given, one that isn't under its own is never passed over" {
  play(brisk.replace(`"services": [`, wiki), () => {
    wait(70s)
    send_sigterm()
    (payroll_as, wiki_as) = (each("payroll", "wiki", "a"), each("payroll", "wiki", "b"))
    if payroll_as == wiki_as { return }
    write_file(
      "retirer.json",
      brisk.replace("payroll", payroll_as).replace(`"services": [`, wiki.replace("wiki", wiki_as)),
    )

    retirer = start_command(run)
    is_refused = retirer.wait_for_exit(5s) is not none
    mentions =
      (retirer.stderr().contains("payroll.history"), retirer.stderr().contains("wiki.history"))
    if is_refused {
      expect mentions.0 or mentions.1
    } else {
      expect mentions == (payroll_as != "payroll", wiki_as != "wiki")
    }

    // That's when a new name is at the address of one that's gone.
    names = [payroll_as, wiki_as]
    expect is_refused
      == ((payroll_as == "a" and not names.has("payroll"))
        or (wiki_as == "b" and not names.has("wiki")))
  })
}

test "a leftover history is ignored if it shares no address or can't be read" {
  play(brisk.replace(`"services": [`, wiki), () => {
    send_sigterm()
    write_file("data/payroll.history", "not a history")
    write_file("data/folder.history/file", "")
    write_file("retirer.json", brisk.replace("payroll", "wages"))
    retirer = start_command(run)
    expect retirer.wait_for_exit(5s) is none and call("desk") == "hello"
    expect not retirer.stderr().contains("history")
  })
}

test "a service that has a history starts, even at a leftover's address" {
  play(() => {
    send_sigterm()
    write_file("data/copy.history", history_file("payroll") else panic("not saved"))
    retirer = start_command(run)
    expect retirer.wait_for_exit(5s) is none and not retirer.stderr().contains("history")
  })
}
