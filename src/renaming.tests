// Scenes in which a service's name changes in the config.
import server/scenarios { send_sigterm, start_command, wait, write_file }
import ./stage { FakePayroll, Payroll, brisk, call, play }

with scenarios, Payroll = FakePayroll.new()

const run = "--config retirer.json --data data run"

test "a service that's renamed during a trial isn't left down" {
  play(() => {
    expect call("desk") == "hello"
    wait(70s)
    send_sigterm()
    write_file("retirer.json", brisk.replace("payroll", "wages"))
    retirer = start_command(run)
    expect retirer.wait_for_exit(5s) == 1
    expect retirer.stderr()
      == `retirer: wages has no history, but one of its listen addresses is in "data/payroll.history".`
        + " Rename the file to wages.history to keep the history,"
        + " or start the service and remove the file\n"
  })
}
