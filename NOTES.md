# Notes

## Open questions
- **Who may sign up?** Here anyone may, and that lets a stranger stop every tank's logs. One account
  can store about 400 MB in two minutes within its quotas, and its tasks and logs are never deleted.
  Once memory is full, every new log gets 507, so nobody is cleared to feed. Smaller quotas wouldn't
  stop someone with many accounts. Sign-up by invitation would.
- **Should a sitter have to accept a window?** Here they needn't, and `/visits` doesn't say whose
  tank it is. So a stranger can put a second "Reef", with its own doses, beside the real one, or bury
  the real one among thousands. Showing the owner's name would help, and accepting would end it.
- **Is a replacement task the same dose?** To change a task, the owner cancels it and adds another.
  Here that's a new dose, so if it starts today, a second sitter can be cleared for it after the
  first gave the old one, up to the ceiling. The alternative is a route that edits from tomorrow on.
- **Must an owner send a key with a new task?** Here it's optional, so a task that's resent without
  one is scheduled twice, and both can be cleared. Requiring one, as logs do, would prevent that.
- **A log that's resent after the sitter's window has closed.** The spec says that a resent log gets
  its original answer, and also that the sitter can no longer see anything about the tank. Here the
  window wins: they get 404. The log still counts once, and the owner can see it.
- **How early or late may a task be logged?** The spec doesn't say. Here it's from an hour before
  its time, but only on its own day in the tank's local time. So a task at 00:15 opens at midnight,
  and one at 23:55 is missed for good if the sitter is five minutes late.
- **May a sitter log a dose that wasn't scheduled?** Here nobody can, since nothing could tell
  whether two such doses were the same one. An owner adds a task for one day, and logs that.
- **Should a closed window stay closed if the server's clock is set back?** Here windows and days
  follow the clock, so the sitter gets back in, and a missed task can be cleared, despite rules 4
  and 7. Never letting time go back would stop that, but a clock that once ran fast would then
  shut sitters out until the real time caught up.
- **Should quotas last for life?** Here canceled tasks and refused logs count forever. A tank that
  gets three one-day tasks a day can take no more after 11 months, and a member who logs 100 times a
  day is stopped within three years. They could count only what's running, or recent.

## What must always hold
1. My tank is never cleared for more of an additive in one local day than my ceiling allows,
   counting everyone's doses.
2. Two people are never both cleared for the same dose or feeding.
3. If I resend a log, I get the answer that it got the first time, and it counts once.
4. Outside their window, a sitter can't see or change anything about my tank. A stranger never can.
5. Only I can change my tank's ceilings, schedule and sitters.
6. A log that was answered stays in my tank's history, unchanged, even after a crash.
7. Once a day is over, nothing changes which tasks it had, or which of them were done or missed.

## Other rules
- A member's name has no @ or slash, and is at most 64 bytes. A token lasts 30 days.
- A sitter has one window at each tank, and a new one replaces it.
- Outside their window, even before it opens, a sitter gets the same 404 as for a tank that doesn't
  exist. Inside it, they can see the rota only for the days that it touches.
- Time zone rules are built into the program, so it has to be rebuilt if a country changes its own.
- A tank's name and time zone, and an additive's unit, never change. Tanks, additives and accounts
  can't be deleted. A ceiling of 0 stops an additive.
- An additive's name is 1 to 40 lower-case letters, digits or hyphens. Amounts are exact, with at
  most three decimal places, and go up to 1,000,000.
- A dose can only be scheduled once its additive has a ceiling. The schedule may add up to more than
  the ceiling: the dose that would pass it still shows as due, is refused, and ends up missed.
- A new ceiling applies at once, even if it's below what the tank has had that day. The rota shows
  the current ceiling for every day.
- A cleared log can't be undone, and counts on the day that it was cleared, whether or not the
  sitter goes on to do the task.
- A task can't start on a day that's over. Canceling one takes it off today's rota unless it's done.
- A task comes due by the tank's wall clock, and is cleared once a day, even when the clocks change.
- A log's key is at most 200 bytes, belongs to its sender at that tank, and never expires. Using it
  for a different task or day gets 422. On the owner's other writes a key is optional, and lasts a day.
- A member can have 100 tanks and send 100,000 logs, counting refusals. A tank can have 100 sitters,
  100 additives and 1,000 tasks, counting canceled ones. Past any of those, a request gets 409.
