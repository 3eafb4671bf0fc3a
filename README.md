# Quiet Service Retirer

Stands in front of old TCP services, learns who still calls them, and retires the ones that nobody needs.

It relays each connection, notes the caller's address, and looks for weekly, monthly, quarterly, half-yearly and yearly habits. Once a service has been quiet long enough, it's stopped for a trial. If a user calls, the connection is held while the service is started again, and the service starts over. Otherwise it runs for a while, and then has a trial that's twice as long. It's declared unused, and left stopped, when it has passed enough trials and every regular caller has missed enough visits, even if that's in the middle of a further trial.

## Running it

Build it with `stet release -o out/retirer`. Move each service to another port or address, and have the retirer listen where it used to be. Put that in retirer.json:

```json
{
  "policy": { "health_checkers": ["10.0.9.0/24"] },
  "services": [
    {
      "name": "old-payroll",
      "ports": [{ "listen": ":8443", "backend": "127.0.0.1:18443" }],
      "stop": "systemctl stop old-payroll",
      "start": "systemctl start old-payroll",
      "policy": { "missed_visits": 4 },
      "callers": [
        { "name": "tax", "address": "10.2.0.20", "due": ["yearly Jan 20"], "missed_visits": 1 }
      ]
    }
  ]
}
```

    out/retirer run --config retirer.json --data data       # runs until SIGTERM, SIGHUP or Ctrl-C
    out/retirer report --config retirer.json --data data    # at any time

Some months later, a report might say:

    Ready for removal: none

    old-payroll: stopped for trial 2, 3d 4h of 14d
      As of 2027-05-17 09:12 UTC: quiet for 46d 4h (35d needed), 1 trial passed (3 needed)
      Caller           Calls  First seen  Last seen             Habit                     Missed visits
      10.2.0.14            3  2027-02-01  2027-04-01 05:00 UTC  monthly (day 1)           1 of 4
      10.1.7.3            41  2027-01-11  2027-03-08 02:00 UTC  weekly (Mon)              9, so it's gone
      tax (10.2.0.20)      1  2027-01-20  2027-01-20 06:00 UTC  declared yearly (Jan 20)  0 of 1
      No verdict before 2028-01-28, waiting for tax (10.2.0.20)
      Health checkers, not counted: 10.0.9.1

`No verdict before` gives the first day on which every caller will have missed enough visits, if nobody calls and every day from the last check's on counts. Trials or unwatched days can make the verdict later.

The report goes by what was saved. A service is marked NOT BEING WATCHED once its last saved check is older than 24 times `check_every`, as happens if the retirer is down or its saves fail. It's then left off the first line, and if it would have been there, it's named on a second: `Unused when last watched: old-payroll`. **So a report can be stale for 2 minutes before it's marked,** by default, and for a day if `check_every` is `"1h"`. If the date has been set back since that check, add that much. A service that a user woke in that time can still be listed as ready.

A service's `policy` overrides the common one, except that its health checkers are added to the others.

| In `policy` | Default | Meaning |
|-|-|-|
| `health_checkers` | none | Addresses and networks whose calls don't count |
| `quiet_period` | `"35d"` | How long no user may have been connected, before the first trial |
| `first_trial` | `"7d"` | The first trial's length |
| `between_trials` | `"1d"` | How long the service has to run quietly before each trial |
| `trials` | `3` | The fewest trials that it has to pass |
| `missed_visits` | `3` | How many expected visits each regular caller has to miss |
| `allowed_gap` | `"0s"` | How much of a day may go unwatched, in all, for it to count toward missed visits. At most `"1h"`. With `"0s"`, any break spoils the day |
| `forget_after` | never | How long after it was last seen a user is forgotten, such as `"90d"`. It has to be above zero |

| At the top | Default | Meaning |
|-|-|-|
| `check_every` | `"5s"` | How often it checks the time, and that stopped services are still stopped. At most `"1h"` |
| `command_timeout` | `"2m"` | How long a stop or a start may take, including for the ports to close or open |

**A rare job needs declaring if it has been seen only once, or shares its address with a frequent one.** A quarterly, half-yearly or yearly habit is only learned from two visits in a row, and a frequent job's calls hide them. List such jobs in their service's `callers`:

| In a caller | Default | Meaning |
|-|-|-|
| `name` | required | What the report calls it. It has the form of a service's name |
| `address` | required | One IP address, which isn't declared twice for the service, or among its health checkers |
| `due` | none | Habits that add to the learned ones, such as `"weekly Mon"`, `"monthly 15"`, `"quarterly Apr 5"`, `"half-yearly Jan 5"` and `"yearly Jan 20"`. A short month uses its last day |
| `missed_visits` | the policy's | How many visits it has to miss, of each of its habits, learned or declared |

A caller with `due` is waited for even if it has never called, so by default a yearly one holds up the verdict for up to three years. Declarations apply to past days, and take back a verdict that no longer holds. But a caller that's declared after users were forgotten may have been one of them, so it misses no visits from before their last call. They never delay a trial, and removing one leaves what was learned.

A visit is only missed if all the days on which it might have come count: 3 for a weekly habit, 7 for a monthly one, and 15 for a longer one. So on a machine that restarts every week, a service with a monthly caller is never declared unused, unless `allowed_gap` covers the restart. The report then says why: `0 of 3 (4 not watched)` means that 4 visits have been due since its last call, on days that didn't all count. The setting covers crashes, freezes and failing saves too, but a gap is never quiet time or trial time. It applies to past days as well, so lowering it can take a verdict back. A freeze or a failing save is measured from check to check, and a crash from the last saved check, which can be 12 checks earlier. So keep `check_every` well below `allowed_gap`.

**A caller who only ever comes during an allowed gap will be written off.** If a job calls at 03:00 on Sundays, and that's when the retirer restarts, its visits count as missed.

With `forget_after`, each check of `run` forgets the users who were last seen longer ago than that, by the clock, whether or not the time was watched. An open connection counts as being seen. A forgotten user has no row in the report, and its address leaves the history at the next save, though not any log that you've kept. If it calls again, it's a new caller. The report gives the total so far, as in `Forgotten callers: 1,204`, and a user who's forgotten twice counts twice. Existing histories are cleared out at their first check with the setting, and removing it brings nobody back. Declared callers and health checkers are always kept. **A regular caller is kept until it has missed its visits,** however long that takes, since the verdict depends on it.

**A job that calls less often than `forget_after` is never learned,** because each visit is forgotten before the next. `"90d"` is too short for a quarterly job, so declare it, or use `"110d"`, or `"390d"` for a yearly one.

`":8443"` is every IPv4 address. If the service has IPv6 callers too, listen at `"[::]:8443"`.

`stop` and `start` are run by `sh -c`. They have to return, and be safe to repeat. A service stays as it is when the retirer exits or it's taken out of the config, so **start a stopped service yourself if you give up on retiring it.** Restart the retirer to take up a changed config. It reads the histories of earlier builds, and finds the longer habits in the visits that they remember, which can take a verdict back. Those builds can't read its own, so copy the data folder if you may go back to one.

To rename a service, stop the retirer, and rename its `NAME.history` in the data folder too. If you forget, `run` refuses to start, and names the file. It does so when a service has no history, and one of its listen addresses is in the history of a name that's no longer in the config. If the service isn't the same one, start it and remove that file. If you swap or reuse names, `run` starts, and only warns in its log. It can't tell if you change a service's name and all of its listen addresses at once.

Habits are worked out again at each caller's first visit of the day, which takes about 0.8 ms for a daily caller. So if some 2,500 addresses hold connections open over midnight, the next checks are late, and the day may not count as watched for any service. While a service is on a trial that only its callers make necessary, each check looks at their missed visits, which holds up relaying for 30 to 60 ms if there are 10,000 daily callers and three years of history. Each check also looks at the regular callers that have outlasted `forget_after`, which takes up to 80 ms for 10,000 weekly ones whose visits went unwatched for three years.

The exit code is 2 for a mistake in the arguments or the config, and 1 for any other failure. NOTES.md has the finer rules, and the open questions.

## Limits

- A caller with no habit, learned or declared, is only protected by the quiet period and the trials, which take about three months by default. If it keeps to no date that can be declared, give its service a `quiet_period` that's longer than the time between its calls.
- A rare job that's run again a month later looks like a monthly one, and is only waited for as that, unless it's declared.
- A port that's taken out of the config no longer matters. Its regular callers go on missing their visits, even if they reach the service some other way.
- **Don't list a load balancer that forwards or steers users as a health checker.** Their calls wouldn't count, or it would send a stopped service nobody, and the trials would pass. The retirer belongs in front of it.
- A service with no history is taken to be running, unless it's refused as renamed. If a stopped service's history is lost, it stays down until someone starts it.
- A woken service's callers wait for all of its ports. If one never opens, they're held for the whole `command_timeout`.
- Histories have no checksum. One that can't be decoded is refused, but a changed byte that still decodes is believed.

## What's proved

Each proof is about one step, such as a check, a call or a stop. That the retirer takes each step when it should, and what happens across a crash, is only tested.

**Which time counts**
- A check counts no time if it's over 2 seconds late, or the date has moved by over 2 seconds more or less than the time that passed. Quiet time and trial time grow only at a check, and by no more than it counted.
- A day counts as unbroken only if the retirer watched without a break from before it began until after it ended. Any other day counts toward missed visits exactly when it's over, its record isn't in doubt, and its unwatched time is within today's `allowed_gap`, which has to be above `"0s"`.
- A day is never credited with more time than was watched on it. That it gets all of that time is only tested. If the date is found to be set back, the records of both the old day and the new are in doubt from then on.
- After a check, only the days before its date count, whatever was done to the date. Once a service is given a new port, none of the earlier days count.

**Users and health checkers**
- Every connection that's answered is noted before the service is contacted, and counts as open until it's reported to have ended.
- A user's call, open connection or hanging up sets the quiet time and the trials back to nothing, and marks a stopped service to be started. A health checker's changes none of those, even if the service refuses it.
- Until a caller is forgotten, only its own connections change what's known of its calls, and its latest 128 days with a call are kept. Its learned habits only change by looking at those days again. Finding the habits is only tested.

**Forgetting**
- A caller is forgotten exactly when the history last saw it more than `forget_after` before the check, it's neither declared nor a health checker, and it has missed enough visits of every learned habit. The total goes up by one for each, and nothing else changes it. That each check forgets, that `report` doesn't, and that the address leaves the saved file are only tested.
- A check never forgets a user that's connected, or that the history saw within `forget_after`, and takes none of its calls away. But a user can be forgotten early if a crash lost its latest call, or the date is wrong.
- Forgetting leaves the other callers' calls and habits, the quiet time, the trials and the verdict as they were at that moment. **It can still change a later verdict,** since a forgotten call can't be part of a habit, and a stricter config doesn't wait for a forgotten caller.
- If a forgotten user is declared later, no visit from before its last call counts as missed.

**Trials**
- A check marks a running service to be stopped exactly when no user is connected, its quiet period is over, and it has run quietly for `between_trials`.
- A service only stays marked as stopped if its quiet period is over by today's config, even if it was stopped under another.
- The stop command is only run once the decision to stop has been saved, and was found to still hold. Only a finished save counts, and only for what was in it.
- A trial only begins once the stop command has succeeded and the ports were found closed. It then does begin, if the service is still marked to be stopped. That all of the ports are tried is only tested.
- If a stop is given up on, the retirer remembers that it may yet take effect, until a later one succeeds or the ports are found closed.
- A trial is passed exactly when it has lasted for at least `first_trial`, and at least twice as long as the one before. An unfinished trial isn't counted as passed.
- A service is declared unused at the first check at which it's stopped for a trial and meets the conditions below, and at no other.
- No service is watched, stopped or started until the check for renamed services has passed. What that check finds is only tested.

**The verdict**
- A service is ready for removal exactly when it was declared unused, isn't marked NOT BEING WATCHED, and still meets these conditions by today's config. When it gets that mark is only tested.
  - It has had enough quiet time, and passed enough trials, the last no shorter than `first_trial`.
  - Every user that it hasn't forgotten, and every declared caller, even one that has never called, has missed enough visits of each of its habits. Enough is the caller's own `missed_visits`, or else the policy's.
- A visit is missed only if the caller hasn't called since, and each day that it could have come on counts. The days on which a visit is due are only tested.
- For the same history, a declaration with no `missed_visits` can only hold a verdict back. That the trials are the same either way is only tested.

**Relaying**
- So that a broken connection can't look finished, each one is set to end in a reset before anything is relayed to it. One side is only told that the other has finished if it has, and every write to that side succeeded.
- That the bytes arrive unchanged is only tested, and isn't true of TCP urgent data, which FTP and Telnet use. It loses a byte (see REVIEWS.md).

## What's only tested

Besides the above: that a waiting user is let through once the service is up, that a start is retried, that a connection ends when a side has gone, that no time counts while saves fail, reading the config, writing and reading the saved history, counting the visits that weren't watched, that no verdict comes before the reported day, and wording the report. The tests run the real program on a simulated machine, through months of calls, crashes, power cuts, full disks and changes of date, and through generated stories that mix calls, outages and changes of date. test/run.py uses real sockets and commands, with broken uploads, every way to end a connection, a log that nobody reads, a 256 MB stream, 10,000 callers, who are then forgotten, and 20,000 declared ones.

The config and a saved history are checked when they're read. Indexes and arithmetic that the compiler can't prove safe are checked as the program runs, and nothing proves that it never panics.

## The code

| In src/ | What it has |
|-|-|
| watch, coverage, habits, caller, expectation, forgotten, policy, progress, history | The rules, which use no ports |
| rules | The terms that the claims are written in |
| daemon, station | Each service's tasks, and the state that they share |
| door, relay | Answering and relaying calls |
| warden, control, probes | Stopping and starting, and seeing whether a service is up |
| main, config, store, report | The command line, the files and the report |
