# Notes

## What must always hold
1. My tank is never cleared for more of an additive in one local day than my ceiling allows,
   counting everyone's doses.
2. Two people are never both cleared for the same dose or feeding, even when the clocks change.
3. A log that I resend counts once. While I may see the tank, it gets the answer that it got the
   first time.
4. Outside their window, a sitter can't see or change anything about my tank, including whose it is.
   A stranger never can. Inside it, all that they learn of a day that it doesn't touch is a
   `wait_until`, and what an id shows: when its tank or task was added.
5. Only I can change my tank's ceilings, spacing, schedule and sitters.
6. A log that was answered stays in my tank's history, unchanged, even after a crash.
7. Once a day is over, nothing changes which tasks it had, or which of them were done or missed.
8. Neither a new task nor a new last day puts a task on a rota that has its twin, as README.md
   defines one.
9. While a join code is set, nobody gets an account without it.
10. Nobody is cleared for a dose or feeding sooner after another than my spacing then allows.
11. Nobody is cleared for a task while it's closed.
12. Quotas aside, the rota shows a task as `due` exactly when a new log of it would be cleared.
13. Changing a task's last day never changes its work or its times, or puts it out of step.
14. Booking a later visit never ends a window that's open.
15. Once I've changed my password, no earlier token gets anyone in. Nor does the old password, unless
    I chose it again.
16. A change of clocks never leaves a task with no open time on its day.

## Other rules

### Accounts
- A member's name has no @ or slash, and is at most 64 bytes.
- A password has at least 8 characters and at most 4,096 bytes, and isn't a well-known one. A new one
  is checked for that before the old one is, so its 400 comes before a 403.
- A new password may be the same as the old one. It still ends every earlier token.
- A write that's still arriving when its sender's password changes gets 503, and isn't made.
- A token lasts 30 days, but a member has at most 20, so a further login ends the one that has gone
  unused for longest.
- A wrong join code gets 403 whether or not the name is taken, and so does one that isn't text. With
  no code set, any `code` is ignored.

### Tanks and ceilings
- A tank's name and time zone, and an additive's unit, never change. Tanks, additives and accounts
  can't be deleted.
- Time zone rules are built into the program, so it has to be rebuilt if a country changes its own.
- An additive's name is 1 to 40 lower-case letters, digits or hyphens. Amounts are exact, with at
  most three decimal places, and go up to 1,000,000.
- A new ceiling applies at once, even if it's below what the tank has had that day, and one of 0 stops
  an additive. The rota shows the current ceiling for every day.
- In spacing, a name that no additive could have gets 400, and every 400 comes before `no_ceiling`. A
  ceiling of 0 counts as a ceiling. A null `feed_minutes` is the same as leaving it out.

### Tasks
- A new task's `day_is_over`, `no_ceiling`, `over_ceiling`, quota and `already_scheduled` come in that
  order. Its `over_ceiling` takes no account of what the tank has had that day.
- A null `until` is the same as leaving it out.
- Canceling a task takes it off today's rota unless it's done.
- A new last day may be in the past, and a task that has ended may be lengthened.
- Days end with the year 9999, so twins that would first meet after that are allowed.
- Twins that an older release stored stay on the rota, and each can be cleared, until one is canceled.
  Either may be given a last day that adds no day to those that they share.
- A task is only open on its own local day. So one at 00:15 opens at midnight, and one at 23:55 is
  missed if the sitter is five minutes late.
- A task opens again when the clocks go back past its `until`. In Berlin, on that night, one until
  02:30 closes at the first 02:30, opens at the second 02:00, and closes for good at the second 02:30.

### The rota and logs
- A sitter can see the rota only for the days that their window touches.
- The rota judges each task by itself, so doing one that's `due` may make another wait.
- Whether a wait ends before its task closes goes by what the wall clock will show at `wait_until`.
- Only scheduled doses can be logged. For any other, an owner adds a task for one day.
- A cleared log can't be undone, and counts on the day that it was cleared, whether or not the
  sitter goes on to do the task.

### Keys and quotas
- A log's key is at most 200 bytes, belongs to its sender at that tank, and never expires. Using it
  for a different task or day gets 422.
- On the owner's other writes a key is optional, and lasts a day. A refused request doesn't use it up.
  Once it's used, a different request with it gets 409 `key_reused`.
- A member can have 100 tanks and send 100,000 logs, counting refusals. A tank can have 100 additives
  and 1,000 tasks, counting canceled ones. These quotas last for life.
- A tank can have 100 sitters. A window that has closed still counts, but one that the owner ends
  frees its place.
- A request that would pass a quota gets 409.
