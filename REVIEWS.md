# Reviews

## 2027-01-07, at ebd6841

One bug was found. Five gaps, four of which README.md or NOTES.md already names, are for the owner to decide.

**Tried on the built program:** odd and huge values of `forget_after`; forgetting beside open connections, declared callers, health checkers, `::ffff:` addresses, a freeze and a crash; 200 callers waking a service at once, beside another whose commands hang or fail; a crash during a wake; 250 restarts among saves, which lost no call; a second retirer; a history that's cut short at every byte, linked, or removed and put back while in use; running out of file descriptors; readers that pause for minutes; an answer followed by a reset; and TCP urgent data.

**Tried on the simulated machine:** months of monthly and quarterly calls with `forget_after`, together with outages, weekly restarts, stricter configs, late declarations and wrong dates.

### Bug: the relay silently drops a byte of TCP urgent data
- **Input:** Put an FTP service that sets `SO_OOBINLINE` behind the retirer, with the default policy. Connect with Python's `ftplib`, and call `abort()`, which does `sendall(b"ABOR\r\n", MSG_OOB)`. I used a stand-in that reads a line and answers `226 ok`.
- **Right answer:** The service reads `ABOR\r\n` and answers, as it does when it's called directly. Rule 6 in NOTES.md says that what the two send each other arrives unchanged. Telnet and rlogin, which an old service may well speak, use urgent data too.
- **What happened:** The service got `ABOR\r`, and waited for the end of the line until the caller timed out. Nothing was logged, and the connection stayed open, so a following `QUIT\r\n` arrived as `ABOR\rQUIT\r\n`. It's the same the other way: a service's urgent `abc` and then `def` arrived as `abdef`, with a clean end.

### Gaps for the owner to decide
The policy is the default one, apart from the settings that are given.

1. **`forget_after` can have a live quarterly job's service listed as ready for removal.** With `"90d"`, the ticket's own example, a job called on March 1, June 1 and September 1. On November 29, two days before its next call, the report began `Ready for removal: payroll`. Without the setting, the job is learned and the service waits. README.md's `"110d"` is enough to learn it, unless a visit goes unwatched: with the retirer down from May 31 to June 2, the service was again listed as ready, which it isn't without the setting. README.md doesn't warn of that.
2. **A stricter config doesn't take a verdict back once the regular caller is forgotten.** With `"90d"`, a monthly job called on March 1 and April 1. On July 10, `missed_visits` was raised to 6, and the service stayed ready for removal. Without `forget_after`, the report says `3 of 6`, and the service is started. Lowering `allowed_gap` from `"1h"` to `"0s"` after weekly restarts also left it ready, where it would have had `0 of 3 (3 not watched)`. Rules 1 and 5 don't mention this exception.
3. **A user who has just called can be forgotten, though the ticket says never.** With `"12h"`, a user called five times at 09:00, and again at 20:50, just after another user. The retirer was killed a second later, and restarted. By 21:05, that user and its six calls were gone. And with `"90d"`, a date that was a year ahead for two hours had yesterday's user forgotten.
4. **Two chance calls keep a staff address long past `forget_after`,** though the ticket spares only declared callers and health checkers. With `"90d"`, calls on March 1 and May 20 were taken for `quarterly (Feb 22)`, and the address was still there 200 days later. With weekly restarts, one that called on March 1 and March 30 was still there 420 days later, at `0 of 3 (13 not watched)`. Addresses that are handed from laptop to laptop could easily call like that.
5. **One busy service can cut off every other's users.** With a hard limit of 1,024 open files, 600 idle connections to one service had all 20 calls to another reset. The calls were counted, no time counted as quiet, and the log gave the reason. But README.md doesn't say that the services share that limit.

Also seen: 5 of the 250 clean exits logged a disk error, such as `Disk.write_at failed: other`, though the history was whole and up to date.
