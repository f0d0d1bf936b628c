# Reviews

## 7 January 2027, at 99c8694
One small bug. Short of tampering with the server's clock or files, I found no way past a ceiling, a
wait or a window, and no task that was cleared twice on one day.

### What I tried
- **Through the built server:** odd names, keys, times, dates, amounts, zones, cursors and bodies; a
  stranger and a sitter on the tank's routes; 320 logs from three people, 32 at a time, against one
  ceiling, all resent after a kill; a second server on the same data; data that's cut short, damaged,
  replaced or behind a link; and README.md's example.
- **At the limits:** 200 gaps between the longest names, lengthening 1,000 twins (9 ms at worst), and
  100,000 logs (0.5 s to restart, and 1 s to read them all).
- **In scenes that aren't committed:** midnight, days when the clocks skip it, new last days on each
  side of a skipped turn, a full disk and a clock that's set back.

### Bug: a task never opens if the clocks skip all of its open time
- **Input:** At a tank in `America/Santiago`, add this task, and read the rota for 5 September each
  minute from 02:00 to 06:00 UTC. That night, the clocks go from 00:00 to 01:00, at 04:00 UTC.

      {"work": {"type": "feed", "food": "flakes"}, "at": "00:15", "until": "01:00", "first_day": "2027-09-05"}

- **Right answer:** It's `due` for some time, and a log is cleared then. NOTES.md says that a task comes
  due and is cleared once a day "even when the clocks change".
- **What it did:** At 04:00 UTC it went straight from `upcoming` to `missed`. A log got `not_today`
  before that, and `too_late` after. So the rota blames the sitter for a feeding that nobody could log.
- **How far it goes:** `Africa/Cairo` does the same on 30 April 2027. Santiago on 6 September, and Berlin
  on the night that its clocks go forward, are fine.

### For the owner to decide
I saw each of these. Most are deliberate, and README.md or NOTES.md names them, but each could hurt
someone. The worst come first.

1. **Should a task be able to start again after a break?** Take the ticket's iron, which ends on
   14 March. Lengthening it works until 23:59 on the 16th, and gets 409 `day_is_over` from then on. An
   owner whose trip has already run long is back to adding it again and working out its days by hand.
2. **Should a dose that's moved by a minute count as the same dose?** Sam was cleared for iron at 01:00.
   Ann canceled it and added it at 01:01, and Tom was cleared too. So were both "flakes" and "Flakes" at
   01:00. Only the ceiling or spacing stops that, and a feeding has no ceiling.
3. **Should a log that's resent after the window closes get its first answer?** Sam was cleared, and
   his resend after the window got 404. Had the first answer been lost, he wouldn't feed, but the rota
   would show `done`. Nobody can take back a cleared log, so nobody else can be cleared in his place.
4. **Should a task that was missed today stay on the rota?** Two feedings closed at 10:00 and showed as
   `missed`. At 11:00 Ann canceled one, and gave the other yesterday as its last day. Both left that day's
   rota for good, so nothing shows that the fish went without.
5. **Should one member be able to stop everyone's feeding?** With `STET_MEMORY=200M`, 84,000 logs at
   Eve's own tank took two minutes, and Sam's log at Ann's tank then got 507. `/healthz` stayed 200.
   The join code is the only defense, and 2,000 wrong guesses at it took under a second.
6. **Should an owner be able to shut a sitter out while the disk is full?** On a simulated full disk,
   ending Sam's window got 507, and he could still read the rota.
7. **Should a sitter have to accept a window?** A stranger joined as "аnn", with a Cyrillic а, added a
   "Reef", and gave Sam a window. His `/visits` showed two Reefs whose owners look the same.
8. **Should a task be able to run past midnight?** One at 23:55 is missed five minutes later. And with
   no spacing, a whole day's ceiling was cleared at 23:59, and another at 00:00.
9. **Should quotas last for life?** After 1,000 canceled tasks, a tank takes no more. After 100,000 logs,
   nearly all refused, Sam can never be cleared again, though the rota shows him tasks as `due`.
10. **Should the server guard against its operator's slips?**
    - Setting the clock back five minutes reopened Sam's window, and he was cleared for a missed dose.
    - Moving the data folder while the server ran, and putting a copy in its place, drew no warning.
      Sam's log got 201, and after a restart Ann was cleared for the same feeding. If the old folder is
      deleted instead, writes get 503, though `/healthz` stays 200.
    - Cutting the last log off the data file after a kill also let that feeding be cleared again, with
      just a line in the server's log. After a clean stop, the server refuses such a file.
11. **May a sitter know when a task was added?** The first 14 digits of an id are the time that it was
    made, even if that's outside their window. Rule 4 in NOTES.md makes no exception for that.
