# Reviews

## 2027-01-07, at ebd6841

One bug was found. Five gaps, four of which README.md or NOTES.md already names, are for the owner to decide.

**Tried on the built program:** odd and huge values of `forget_after`; forgetting beside open connections, declared callers, health checkers, `::ffff:` addresses, a freeze and a crash; 200 callers waking a service at once, beside another whose commands hang or fail; a crash during a wake; 250 restarts among saves, which lost no call; a second retirer; a history that's cut short at every byte, linked, or removed and put back while in use; running out of file descriptors; readers that pause for minutes; an answer followed by a reset; and TCP urgent data.

**Tried on the simulated machine:** months of monthly and quarterly calls with `forget_after`, together with outages, weekly restarts, stricter configs, late declarations and wrong dates.

### Bug: the relay silently drops a byte of TCP urgent data
- **Input:** Put an FTP service that sets `SO_OOBINLINE` behind the retirer, with the default policy. Connect with Python's `ftplib`, and call `abort()`, which does `sendall(b"ABOR\r\n", MSG_OOB)`. I used a stand-in that reads a line and answers `226 ok`.
- **Right answer:** The service reads `ABOR\r\n` and answers, as it does when it's called directly. Rule 6 in NOTES.md says that what the two send each other arrives unchanged. Telnet and rlogin, which an old service may well speak, use urgent data too.
- **What happened:** The service got `ABOR\r`, and waited for the end of the line until the caller timed out. Nothing was logged, and the connection stayed open, so a following `QUIT\r\n` arrived as `ABOR\rQUIT\r\n`. It's the same the other way: a service's urgent `abc` and then `def` arrived as `abdef`, with a clean end.

### Gaps for the owner to decide
The policy is the default one, apart from the settings that are given.

1. **`forget_after` can have a live quarterly job's service listed as ready for removal.** With `"90d"`, the ticket's own example, a job called on March 1, June 1 and September 1. On November 29, two days before its next call, the report began `Ready for removal: payroll`. Without the setting, the job is learned and the service waits. README.md's `"110d"` is enough to learn it, unless a visit goes unwatched: with the retirer down from May 31 to June 2, the service was again listed as ready, which it isn't without the setting. README.md doesn't warn of that.
2. **A stricter config doesn't take a verdict back once the regular caller is forgotten.** With `"90d"`, a monthly job called on March 1 and April 1. On July 10, `missed_visits` was raised to 6, and the service stayed ready for removal. Without `forget_after`, the report says `3 of 6`, and the service is started. Lowering `allowed_gap` from `"1h"` to `"0s"` after weekly restarts also left it ready, where it would have had `0 of 3 (3 not watched)`. Rules 1 and 5 don't mention this exception.
3. **A user who has just called can be forgotten, though the ticket says never.** With `"12h"`, a user called five times at 09:00, and again at 20:50, just after another user. The retirer was killed a second later, and restarted. By 21:05, that user and its six calls were gone. And with `"90d"`, a date that was a year ahead for two hours had yesterday's user forgotten.
4. **Two chance calls keep a staff address long past `forget_after`,** though the ticket spares only declared callers and health checkers. With `"90d"`, calls on March 1 and May 20 were taken for `quarterly (Feb 22)`, and the address was still there 200 days later. With weekly restarts, one that called on March 1 and March 30 was still there 420 days later, at `0 of 3 (13 not watched)`. Addresses that are handed from laptop to laptop could easily call like that.
5. **One busy service can cut off every other's users.** With a hard limit of 1,024 open files, 600 idle connections to one service had all 20 calls to another reset. The calls were counted, no time counted as quiet, and the log gave the reason. But README.md doesn't say that the services share that limit.

Also seen: 5 of the 250 clean exits logged a disk error, such as `Disk.write_at failed: other`, though the history was whole and up to date.

## 2027-01-07, second review, at 95bd6e4

Four bugs were found, three of them in starting a service. Five gaps are for the owner to decide. The first review's findings weren't tried again, and the code hasn't changed since.

**Tried on the built program:** start commands that time out, fail or are cut short; what a command inherits; 300 services woken at once; a reset while both sides are sending; 90 seconds of probing backends in the range of local ports, every millisecond; odd lengths, hosts, networks and repeated keys in the config; a service on trial with no file descriptors left; lost, old and swapped histories; 4,197 histories with one bit changed, of which none caused a panic and 292 changed the report; and 1,000 occasional callers with three years of history, all calling at once.

**Tried on the simulated machine:** a wrong date at a restart, seasonal jobs, and yearly jobs beside other calls.

### Bug 1: a start that times out kills the service, which is then taken to be running and left down
- **Input:** A start script that launches the service, and then waits for it to warm up. Once, that takes longer than `command_timeout`, though the port opens at once. I used the default timeout, `"quiet_period": "10s"`, `"between_trials": "1s"` and these commands. Start the service by hand with its `pid` file, wait for `stopped for trial 1`, and then call it.

      "stop": "kill $(cat pid)",
      "start": "python3 -m http.server -b 127.0.0.1 21071 >/dev/null 2>&1 & echo $! >pid; test -e warm || { touch warm; sleep 130; }"

- **Right answer:** The service ends up running, and its users get through. Rule 3 says that a user wakes a stopped service, and NOTES.md that a start is retried. A second try would have worked at once. The service didn't go down by itself.
- **What happened:** After 2 minutes the log said `its start command failed: "sh": it timed out`, and then `running again`, but the service's process was gone. The waiting user was reset. So were all nine later calls, even after a restart of the retirer. The start was never run again, and the report said `running`. Each call resets the quiet time, so it stays down for as long as its users keep trying. With `"command_timeout": "3s"` and `sleep 5`, it happened in 9 runs of 9, and with `sleep 1` every call got through.

### Bug 2: if the start command fails, a woken service's callers don't wait for all of its ports
- **Input:** A stopped service with two ports, of which the second opens 6 seconds after the first. Its start command exits with 1 if it's already running. A user calls the second port, the retirer is restarted a second later, and the user calls again.
- **Right answer:** The call is held until its port opens. Rule 3 holds even across a restart, and README.md says "A woken service's callers wait for all of its ports."
- **What happened:** The log said `its start command exited with 1` and `running again`, and the call was reset at once. It needs no restart: with ports 3 seconds apart, a start that launched the service and then exited with 1 had the waking user reset after half a second. When it exited with 0, that user got through.

### Bug 3: stopping the retirer kills a service that it has just woken
- **Input:** `"start": "the-service >/dev/null 2>&1 & sleep 5"`. A user wakes the service. A second later, when it already answers at its own port, send the retirer SIGTERM.
- **Right answer:** The service goes on running. README.md says "A service stays as it is when the retirer exits".
- **What happened:** Its process was killed, and its port refused connections. The log didn't say so. The history still had it as `being started`, so it's only down until the retirer is run again.

### Bug 4: the report says `being started` of a service that nothing is starting
- **Input:** On the simulated machine, with the default policy and `"check_every": "1h"`, a monthly job calls on March 1 and April 1. On July 10 the service is ready for removal. The retirer is restarted with the date a year behind, which is put right 30 seconds later.
- **Right answer:** Either the service is started, as it is when a config takes a verdict back, or the report says that it's stopped.
- **What happened:** On July 11, and still on August 10, the report said `payroll: being started`, with no NOT BEING WATCHED mark. The service was down, and no start command was run. By November it was listed as ready again, without ever having been started.

### Gaps for the owner to decide
The first three were run on the simulated machine, with the default policy, and the others on the built program.

1. **Half a minute with an old date erases the watched days since that date, for good.** In bug 4, `3, so it's gone` became `0 of 3 (3 not watched)`, and the verdict moved to October 5. A machine that boots with an old date, before its clock is set, would do that every time. NOTES.md only speaks of "the days that come again", and these never did.
2. **A seasonal job is never learned, however often it's seen.** One called daily from March 1 to 21, from September 1 to 21, and from March 1 to 21 again. It was only ever weekly or `daily`, and its service was ready for removal after each season. NOTES.md leaves out visits in a weekly run, but README.md's advice on which jobs to declare doesn't cover this one.
3. **Other calls from its address can cost a yearly job its habit.** README.md names both cases.
   - After March 1 of two years, the report said `yearly (Mar 1)` and `No verdict before 2031-03-09`. One more call, on April 1, left only `monthly (day 1)`, and the service was ready by July 10, 2028.
   - An address called every Wednesday and Thursday, and also on March 6, 2027 and March 4, 2028. Those two were shown as `monthly (day 4)`. Once the weekly calls ended, the service was ready in three months.
4. **A history that's behind leaves a stopped service down for its users, with no warning at the start.** README.md says so of a lost one, and a mistyped `--data` amounts to that. It's the same after putting back a copy from before the stop, though README.md advises making such a copy. Swapping two names does it too, with a warning.
5. **Occasional users are taken for rare jobs, and hold up the verdict for three years.** In a generated history, 500 addresses each called on a random 4% of a year's days. The report gave 391 of them quarterly habits, 162 half-yearly ones and 6 yearly ones, and said `No verdict before 2030-01-19`. With three years at 8% and weekly restarts, 655 of 1,000 were yearly, and the table was over 300 columns wide.

Also seen: a service that its owners took down isn't started for a caller, but once it has been quiet, it's given a trial and then started.
