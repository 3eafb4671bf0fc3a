# Notes

## Open questions
- **May a regular caller outlast `forget_after`?** For now it does, until it has missed its visits. The ticket only spares declared callers and health checkers, but forgetting one that's still expected would break rule 5: with `"90d"`, a live yearly job's service would be declared unused. The price is that such an address stays on disk for longer, and for good if its visits are never watched.
- **Should a caller with no habit yet be kept for long enough to show one?** For now it isn't, as the ticket says. So with `"90d"`, a quarterly job is usually forgotten just before its second visit, and is never learned. It has to be declared. And a forgotten caller that comes back is learned afresh, so its due day may be found a little later than if a declaration had kept its old visits. Rule 9 is taken to compare verdicts on the same visits.

## Rules that must always hold
1. Time when the retirer wasn't watching never counts as quiet or as part of a trial. A visit never counts as missed if any of its days had more unwatched time than today's config allows.
2. A service is never stopped while a user is connected, or before it has been quiet long enough.
3. A user who calls a stopped service wakes it and gets through, even if the retirer has crashed since it stopped it.
4. Known health checkers don't count as users. They neither keep a service in use nor wake it.
5. A service isn't declared unused until it has passed its trials, each longer than the last, and every regular caller, learned or declared, has missed its configured number of visits.
6. What a caller and a service send each other arrives unchanged, and a broken connection never looks like a finished one.
7. No service that's marked NOT BEING WATCHED is listed as ready for removal.
8. `run` doesn't start if a service has no history, and one of its listen addresses is in the readable history of a name that's no longer in the config. Any other address that's new to a service, and is in another name's history, gets a warning in the log.
9. A declaration without `missed_visits` never brings a verdict sooner, and no declaration delays a trial.
10. If nobody calls, and neither the config nor the clock is changed, no verdict comes before the day that the report gives.
11. A user who was seen within `forget_after` is never forgotten, and keeps all of its calls.
12. Forgetting a user leaves the service's quiet time and passed trials as they were.

## Other rules
- A caller is an IP address, so systems behind one proxy or NAT are one caller. Only TCP is relayed, and a service sees the retirer's address and not the caller's.
- A user's call counts even if it sends nothing or the service is down. One that's reset before it's accepted, with nothing sent, isn't seen.
- An open connection is use, however idle it is, and the relay never times one out. It ends once both sides have finished, or either is gone, which TCP keepalive notices within a few minutes.
- Time that wasn't watched pauses the quiet period or the trial, and doesn't reset it. The same goes for time when saves fail, though calls are still relayed and services still woken. While a save only hangs, time counts, but nothing is stopped.
- A freeze is only noticed if it makes a check late, so one that's shorter than `check_every` may count as watched.
- Days are in UTC. A weekly habit is three visits in a row within a day of one weekday. A monthly habit is two in a row within three days of one date, apart from visits in a weekly run. A visit that was due while the retirer wasn't watching doesn't break the row.
- A quarterly, half-yearly or yearly habit is two visits in a row within seven days of one date, apart from visits in a weekly run and those that a shorter habit explains. A habit explains a visit in its row if the caller also came for the one before it or the one after. A month that's too short uses its last day.
- Visits that are only in a row because those between them weren't watched aren't explained by the shorter habit, so their caller gets the longer habits as well. A monthly caller whose only two visits are on either side of a two-month outage is taken for a quarterly one too, until it calls the next month.
- An earlier build's history gains the longer habits when it's read, which can take a verdict back. Its weekly and monthly habits stay as they were.
- A declared caller that has never called is counted as if it last called just before the earliest day that counts. One that has is counted from its last call, whichever habit that was for.
- A caller that's declared after users were forgotten may have been one of them. So until it calls, it's counted from the latest call of any user that was forgotten while it wasn't declared, if that's later.
- At each check of `run`, a user who was last seen more than `forget_after` ago is forgotten, unless it's declared, or is a regular caller that hasn't missed enough visits by today's config. Nothing brings it back, so a stricter config or a new port doesn't make the service wait for it again.
- Forgetting goes by the clock and the history. A date that's wrongly set forward forgets users early, and so does putting right one that was set back when they last called. A call that a crash lost doesn't count, but a caller's first of the day is saved at once.
- Two declared callers may have one name. An IPv4 address and its `::ffff:` form are one address.
- A day counts toward missed visits once it's over, if it was watched without a break, or `allowed_gap` is above `"0s"` and the day's unwatched time adds up to no more than that. A gap begins when the retirer is told to stop, or else at the last check before it, which after a crash is the last saved one. It's split at midnight. Habits are found as if `allowed_gap` were `"0s"`.
- No gap is allowed on a day when the date was set back, by either the old date or the new. Nor is one on a day that an earlier build made checks on, or on the day of the last check before a new port. A date that's set back while the retirer is down is only noticed if it's then before the gap began.
- The visits that the report shows as not watched are those whose days were all over at the last saved check.
- `No verdict before` goes by the last saved check too, even for a service that's marked NOT BEING WATCHED. It gives 9999-12-31 for any later day.
- If the date is set back, the days that come again have to be watched again. A call is never dated before the latest check. A regular caller whose last call was dated in the future misses nothing until then, or until it calls again.
- Habits are learned from a caller's latest 128 days with a call. A caller with several habits has to miss the configured number of visits of each.
- While a regular caller is still expected, the trials go on doubling. Once enough are passed, the verdict comes at the first check in a trial at which the rest of it holds, and an unfinished trial isn't counted as passed. It never comes between two trials.
- An unused service's ports stay open, and a user's call still wakes it and takes the verdict back.
- A health checker's connection to a stopped service is accepted and then reset, so its monitor may raise an alarm.
- A stop counts once its command has succeeded and all the backend ports have closed. Otherwise the service is started again, and the stop is retried after `between_trials`.
- A start is retried until a backend port answers. A caller waits for up to twice `command_timeout`, and then its call is tried anyway.
- A stopped service that something else starts, even a reboot, starts over.
- A service that goes down by itself isn't started for a caller, unless the retirer's last stop was never seen to finish. Then it's started once if only some of its ports are shut, and once more if all of them close.
- A service starts over if the config gives it a new port to listen on, or no longer lists one of its past callers as a health checker. After a new port, its regular callers have to miss their visits anew.
- A stricter config takes a verdict back if it asks for more trials, more missed visits, a declared visit that hasn't been missed enough, a lower `allowed_gap` than its missed visits need, more quiet time than the service has had, or a `first_trial` that's longer than its last trial. More quiet time also breaks off a trial. Either way the service is started, and keeps its quiet time and the trials that it has passed.
- A user's call is saved before it's relayed, if it ends a quiet spell or is that caller's first of the day. A slow disk holds it up for a second at most. Other changes reach the report within 12 checks.
- `"forget_after": null` is a config mistake. A service can't turn the common setting off, but it can give a very long one.
- A config is refused if two services have one backend, or the retirer would relay to itself. It knows `localhost` and the spellings of an address, but not what other names stand for, or this machine's other addresses.
- In looking for a rename, listen addresses are compared in the same way, and `":80"` shares an address with `"10.0.0.5:80"`. A leftover history that can't be read is ignored.
- If nothing reads the log, its lines are dropped and calls go on. The commands write to the same place, so one that prints may then time out.
- The retirer doesn't start if a port is taken, a history can't be decoded or another retirer has the data folder.
