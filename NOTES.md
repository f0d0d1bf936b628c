# Notes

## Open questions
- **Should a new password that's the same as the old one be refused?** `/join` would take it, so it gets
  200. That ends every earlier token, but whoever knows the password can still log in.

## What must always hold
1. My tank is never cleared for more of an additive in one local day than my ceiling allows,
   counting everyone's doses.
2. Two people are never both cleared for the same dose or feeding.
3. If I resend a log, I get the answer that it got the first time, and it counts once.
4. Outside their window, a sitter can't see or change anything about my tank, including whose it is.
   A stranger never can. Inside it, `wait_until` is all that they learn of a day that it doesn't touch.
5. Only I can change my tank's ceilings, spacing, schedule and sitters, including a task's last day.
6. A log that was answered stays in my tank's history, unchanged, even after a crash.
7. Once a day is over, nothing changes which tasks it had, or which of them were done or missed.
8. A task that I add never shares a day's rota with a twin, as README.md defines one. Nor does a
   new last day put a task on a rota that has its twin.
9. While a join code is set, nobody gets an account without it.
10. Nobody is cleared for a dose or feeding sooner after another than my spacing then allows.
11. Nobody is cleared for a task while it's closed.
12. Quotas aside, the rota shows a task as `due` exactly when a new log of it would be cleared.
13. Changing a task's last day never changes its work or its times, or puts it out of step.
14. Booking a later visit never ends a window that's open.
15. Once I've changed my password, neither the old one nor any earlier token gets anyone in.
16. A change of clocks never leaves a task with no open time on its day.

## Other rules
- A member's name has no @ or slash, and is at most 64 bytes. A token lasts 30 days, but a member has
  at most 20, so a further login ends the one that has gone unused for longest.
- A password has at least 8 characters and at most 4,096 bytes, and isn't a well-known one. A new one
  is checked for that before the old one is, so its 400 comes before a 403.
- A write that's still arriving when its sender's password changes gets 503, and isn't made.
- A wrong join code gets 403 whether or not the name is taken, and so does one that isn't text. With
  no code set, any `code` is ignored. The server never sends, prints or stores the code.
- Wrong join codes aren't slowed down.
- A sitter needn't accept a window.
- A log that's resent after its sitter's window has closed gets 404. It still counts once.
- Windows and days follow the server's clock, which mustn't be set back.
- Outside their window, even before it opens, a sitter gets the same 404 as for a tank that doesn't
  exist. Inside it, they can see the rota only for the days that it touches.
- Time zone rules are built into the program, so it has to be rebuilt if a country changes its own.
- A tank's name and time zone, and an additive's unit, never change. Tanks, additives and accounts
  can't be deleted. A ceiling of 0 stops an additive.
- An additive's name is 1 to 40 lower-case letters, digits or hyphens. Amounts are exact, with at
  most three decimal places, and go up to 1,000,000.
- A new dose is held to the ceiling alone, whatever the tank has had that day. A scheduled dose that
  would pass the ceiling shows as `skip` once it opens, is refused, and ends up missed.
- A new ceiling applies at once, even if it's below what the tank has had that day. The rota shows
  the current ceiling for every day.
- In spacing, a name that no additive could have gets 400, and every 400 comes before `no_ceiling`. A
  ceiling of 0 counts as a ceiling. A null `feed_minutes` or `until` is the same as leaving it out.
- Whether a wait ends before its task closes goes by what the wall clock will show at `wait_until`.
- The rota judges each task by itself, so doing one that's `due` may make another wait.
- A cleared log can't be undone, and counts on the day that it was cleared, whether or not the
  sitter goes on to do the task.
- A task can't start on a day that's over. Canceling one takes it off today's rota unless it's done.
- A new last day may be in the past, and a task that has ended may be lengthened. But one that would
  add a missed turn to a day that's over, or erase one, gets 409 `day_is_over`. So a task can't start
  again after a break. A turn that was done stays on its rota, whatever the last day.
- A task can't run on into a twin: that last day gets 409 `already_scheduled`.
- Every other refusal of a task or a last day, including the quota, comes before `already_scheduled`.
  A new dose's `day_is_over`, `no_ceiling` and `over_ceiling` come in that order, before the quota.
  Days end with the year 9999, so twins that would first meet after that are allowed.
- Twins that are already stored stay on the rota, and each can be cleared, until one is canceled.
  Either may be given a last day that adds no day to those that they share.
- Only scheduled doses can be logged. For any other, an owner adds a task for one day.
- A task opens an hour early, and only on its own local day. So one at 00:15 opens at midnight, and
  one at 23:55 is missed if the sitter is five minutes late.
- A task comes due by the tank's wall clock, and is cleared once a day, even when the clocks change.
- A task opens again when the clocks go back past its `until`. In Berlin, on that night, one until
  02:30 closes at the first 02:30, opens at the second 02:00, and closes for good at the second 02:30.
- A log's key is at most 200 bytes, belongs to its sender at that tank, and never expires. Using it
  for a different task or day gets 422.
- On the owner's other writes a key is optional, and lasts a day. A refused request doesn't use it up.
  Once it's used, a different request with it gets 409 `key_reused`.
- A member can have 100 tanks and send 100,000 logs, counting refusals. A tank can have 100 sitters,
  100 additives and 1,000 tasks, counting canceled ones. Past any of those, a request gets 409.
  These quotas last for life.
