# Notes

## Open questions
- **Should a short restart excuse a visit?** An expected visit counts as missed only if the retirer watched all the days on which it might have come: 3 for a weekly habit, and 7 for a monthly one. That's the strict reading of SPEC.md. But on a machine that reboots every week, a service with a monthly caller is then never declared unused.
- **What about quarterly and yearly callers?** SPEC.md names weekly and monthly habits, so only those are learned. Other callers are protected by the quiet period and the trials alone, which take about three months by default.

## Rules that must always hold
1. Time when the retirer wasn't watching never counts as quiet, as part of a trial, or as a missed visit.
2. A service is never stopped while a user is connected, or before it has been quiet long enough.
3. A user who calls a stopped service wakes it and gets through, even if the retirer has crashed since it stopped it.
4. Known health checkers don't count as users. They neither keep a service in use nor wake it.
5. A service isn't declared unused until it has passed its trials, each longer than the last, and every regular caller has missed the configured number of expected visits.
6. What a caller and a service send each other arrives unchanged, and a broken connection never looks like a finished one.
