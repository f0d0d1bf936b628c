# Reviews

## 7 January 2027, at 99c8694
One small bug. Short of tampering with the server's clock or files, I found no way past a ceiling, a
wait or a window, and no task that was cleared twice on one day.

### What I tried
- **Through the built server:** odd names, keys, times, dates, amounts, zones, cursors and bodies; a
  stranger and a sitter on the tank's routes; 320 logs from three people, 32 at a time, against one
  ceiling, all resent after a kill; a second server on the same data; data that's cut short, damaged,
  replaced or behind a link; and README.md's example.
- **At the limits:** 200 gaps between the longest names, lengthening 1,000 twins (9 ms at worst), and
  100,000 logs (0.5 s to restart, and 1 s to read them all).
- **In scenes that aren't committed:** midnight, days when the clocks skip it, new last days on each
  side of a skipped turn, a full disk and a clock that's set back.

### Bug: a task never opens if the clocks skip all of its open time
- **Input:** At a tank in `America/Santiago`, add this task, and read the rota for 5 September each
  minute from 02:00 to 06:00 UTC. That night, the clocks go from 00:00 to 01:00, at 04:00 UTC.

      {"work": {"type": "feed", "food": "flakes"}, "at": "00:15", "until": "01:00", "first_day": "2027-09-05"}

- **Right answer:** It's `due` for some time, and a log is cleared then. NOTES.md says that a task comes
  due and is cleared once a day "even when the clocks change".
- **What it did:** At 04:00 UTC it went straight from `upcoming` to `missed`. A log got `not_today`
  before that, and `too_late` after. So the rota blames the sitter for a feeding that nobody could log.
- **How far it goes:** `Africa/Cairo` does the same on 30 April 2027. Santiago on 6 September, and Berlin
  on the night that its clocks go forward, are fine.

### For the owner to decide
I saw each of these. Most are deliberate, and README.md or NOTES.md names them, but each could hurt
someone. The worst come first.

1. **Should a task be able to start again after a break?** Take the ticket's iron, which ends on
   14 March. Lengthening it works until 23:59 on the 16th, and gets 409 `day_is_over` from then on. An
   owner whose trip has already run long is back to adding it again and working out its days by hand.
2. **Should a dose that's moved by a minute count as the same dose?** Sam was cleared for iron at 01:00.
   Ann canceled it and added it at 01:01, and Tom was cleared too. So were both "flakes" and "Flakes" at
   01:00. Only the ceiling or spacing stops that, and a feeding has no ceiling.
3. **Should a log that's resent after the window closes get its first answer?** Sam was cleared, and
   his resend after the window got 404. Had the first answer been lost, he wouldn't feed, but the rota
   would show `done`. Nobody can take back a cleared log, so nobody else can be cleared in his place.
4. **Should a task that was missed today stay on the rota?** Two feedings closed at 10:00 and showed as
   `missed`. At 11:00 Ann canceled one, and gave the other yesterday as its last day. Both left that day's
   rota for good, so nothing shows that the fish went without.
5. **Should one member be able to stop everyone's feeding?** With `STET_MEMORY=200M`, 84,000 logs at
   Eve's own tank took two minutes, and Sam's log at Ann's tank then got 507. `/healthz` stayed 200.
   The join code is the only defense, and 2,000 wrong guesses at it took under a second.
6. **Should an owner be able to shut a sitter out while the disk is full?** On a simulated full disk,
   ending Sam's window got 507, and he could still read the rota.
7. **Should a sitter have to accept a window?** A stranger joined as "аnn", with a Cyrillic а, added a
   "Reef", and gave Sam a window. His `/visits` showed two Reefs whose owners look the same.
8. **Should a task be able to run past midnight?** One at 23:55 is missed five minutes later. And with
   no spacing, a whole day's ceiling was cleared at 23:59, and another at 00:00.
9. **Should quotas last for life?** After 1,000 canceled tasks, a tank takes no more. After 100,000 logs,
   nearly all refused, Sam can never be cleared again, though the rota shows him tasks as `due`.
10. **Should the server guard against its operator's slips?**
    - Setting the clock back five minutes reopened Sam's window, and he was cleared for a missed dose.
    - Moving the data folder while the server ran, and putting a copy in its place, drew no warning.
      Sam's log got 201, and after a restart Ann was cleared for the same feeding. If the old folder is
      deleted instead, writes get 503, though `/healthz` stays 200.
    - Cutting the last log off the data file after a kill also let that feeding be cleared again, with
      just a line in the server's log. After a clean stop, the server refuses such a file.
11. **May a sitter know when a task was added?** The first 14 digits of an id are the time that it was
    made, even if that's outside their window. Rule 4 in NOTES.md makes no exception for that.

## 7 January 2027, a second look, at 13da955
No new bug. The code hasn't changed since the review above, so its bug and its questions still stand.

### What I tried
- **Accounts and keys:** 51 odd names, from joining through to a window and its end; odd join
  codes, including bytes that aren't UTF-8; and keys that cross routes, tanks, members and logins.
- **Requests that could erase a setting:** empty, misspelled and mislabeled bodies for spacing and last
  days. Each was refused or read correctly.
- **Restarts while busy:** 60 kills and clean stops during 28,000 logs at 20 tanks, 1,000 keyed tasks
  and 20,000 changes of spacing. Every answer was in the history once, and no ceiling was passed.
  Logs that failed at a limit on file size were each cleared once when they were resent.
- **Windows:** 30 that closed or were ended while 16 connections logged, with no late log; and the pages
  of `/visits` for a sitter with 1,000 windows, 30 of them open.
- **Other releases:** data from 705bd3c upgrades with its history and keys. Going back to that release
  is refused, and going back to e48d0d8 works.
- **In scenes that aren't committed:** resends a day late, a token's last day, replacing a weekly dose,
  and a wait on the night that the clocks go back.

### For the owner to decide
I saw each of these. None breaks SPEC.md, and most are deliberate. The worst come first, and the
numbers go on from those above.

12. **Should README.md say to start a replacement "tomorrow"?** That's only right for a daily task. Sam
    gave a weekly 5 ml of copper on 1 March. Ann replaced it with 4 ml from 2 March, as README.md says in
    bold, and he was cleared again 23 hours later. Only spacing would have stopped that.
13. **Should a 201 that comes a day late still mean "go ahead"?** Sam's log of 5 ml of iron on 1 March was
    resent at 08:00 on the 2nd, and got its 201. His log for the 2nd was cleared straight after. Had the
    first answer been lost, he'd give 10 ml at once, against a ceiling of 5 and a gap of four hours.
    SPEC.md asks for that answer, but README.md doesn't tell a sitter to check its `day` or `logged_at`.
14. **Should booking a sitter's next visit end this one?** While Sam's window was open, Ann gave him one
    for April, and got 200. At once his rota got 404 and his `/visits` was empty, with no word to either.
15. **Should a member be able to change their password, or end their other tokens?** No route does
    either, and `/logout` left Ann's other token working. So whoever learns an owner's password can
    raise her ceilings and schedule doses for good, and she can't delete the tank.
16. **Should a dose that's larger than its ceiling be scheduled?** With a ceiling of 5 ml, a task for
    50 ml, as a slip for 5.0, got 201 and showed as `upcoming`. Nothing tells Ann before she leaves
    that it can't be cleared.
17. **Should an owner's key last only a day?** Ann gave Sam a window with a key, and then ended it. Resent
    after 23 hours, her request changed nothing. After 25 hours it let him back in, with the same 200.
    NOTES.md gives that limit, but README.md says without one that a resend isn't made again.
18. **Should `EST` and `Etc/GMT+2` be taken as time zones?** Both are IANA names, but in July a tank in
    `EST` ran an hour behind New York, and one in `Etc/GMT+2` ran two hours behind UTC, not ahead. No
    reply shows the tank's local time of day, and its zone can never be corrected.
19. **Should the rota say `waiting` if the wait outlasts the sitter's window?** Sam's window ended at
    10:00, and he was shown a feeding to wait for until 13:32. The other way round, in Berlin on
    31 October, a feeding until 02:30 whose wait ended at the first 02:45 showed `skip`, then `missed`,
    and was then `due` and cleared at the second 02:05.
20. **Should a sitter lose their sign-in early?** NOTES.md says that a token lasts 30 days, but one got 401
    after 20 more logins. And while a stranger with no join code guessed at Sam's password, the right
    one got 429 from the same address. Behind a proxy everyone shares an address, unless
    `STET_BEHIND_PROXY` is set, which README.md doesn't mention. Both limits are the library's.
21. **Should a task be missed before it exists?** At 07:32, Ann added a feeding at 01:00 until 02:00 from
    today, and Sam's rota at once showed it as `missed`.
22. **Should twins from before the twin rule be pointed out?** After the upgrade from 705bd3c, Sam and Tom
    had each been cleared for 2 ml of iron at 00:30. Nothing tells Ann that she has such a pair.
