# Notes

## Open questions
- **A log that's resent after the sitter's window has closed.** The spec says that a resent log gets
  its original answer, and also that the sitter can no longer see anything about the tank. Here the
  window wins: they get 404. The log still counts once, and the owner can see it.
- **How early or late may a task be logged?** The spec doesn't say. Here it's from an hour before
  its time until the end of its day in the tank's local time. After that it's missed for good.
- **May a sitter log a dose that wasn't scheduled?** Here nobody can, since nothing could tell
  whether two such doses were the same one. An owner adds a task for one day, and logs that.

## What must always hold
1. My tank is never cleared for more of an additive in one local day than my ceiling allows,
   counting everyone's doses.
2. Two people are never both cleared for the same dose or feeding.
3. If I resend a log, I get the answer that it got the first time, and it counts once.
4. Outside their window, a sitter can't see or change anything about my tank. A stranger never can.
5. Only I can change my tank's ceilings, schedule and sitters.
6. A log that was answered stays in my tank's history, unchanged, even after a crash.
