# Aquarium Sitter Rota

This is an HTTP service for aquarium owners who are going away, and for the sitters who look after
their tanks. An owner schedules feedings and doses, gives each additive a daily ceiling, says how far
apart doses and feedings must be, and grants each sitter a visit window. A sitter checks what's due,
logs a task, and does it **only if the answer is 201**. The service never clears a task twice in a
day, or a dose that would take the tank past its ceiling.

## Running it

Build the server, and start it:

    stet build
    tmp/main

It listens on 127.0.0.1:8080 and keeps its data in data/. `HOST`, `PORT` and `DATA` change those.

**Set `JOIN_CODE` before others can reach the server,** and hand it to the people whom you invite.
Without it, anyone may sign up and fill the server's memory, and then nobody can be cleared to feed.
An invited member can still do that, so only invite people whom you trust. The code needs at least
16 characters, or the server won't start. It can be used any number of times. To change it, restart
the server, which affects no account or token. **Choose a random code,** such as the output of
`openssl rand -hex 16`, since wrong guesses aren't slowed down.

**Behind a proxy, set `STET_BEHIND_PROXY`,** as in `STET_BEHIND_PROXY=https`. Wrong passwords are limited
by the sender's address. Without that setting everyone shares the proxy's, so a stranger's guesses can
keep a sitter from logging in.

With no code set, run this in another shell. It needs curl and Python.

```sh
url=127.0.0.1:8080
field() { python3 -c "import json, sys; print(json.load(sys.stdin)['$1'])"; }
join() { curl -s $url/join --json '{"name": "'$1'", "password": "a long password"}' | field token; }
ann="Authorization: Bearer $(join ann)"
sam="Authorization: Bearer $(join sam)"
today=$(TZ=Europe/Berlin date +%F)

# Ann sets up her tank, and gives Sam a window.
tank=$url/tanks/$(curl -s $url/tanks -H "$ann" --json '{"name": "Reef", "time_zone": "Europe/Berlin"}' | field id)
curl -s -X PUT $tank/additives/iron -H "$ann" --json '{"unit": "ml", "daily_ceiling": 5}'
task=$(curl -s $tank/tasks -H "$ann" --json '{"work": {"type": "dose", "additive": "iron", "amount": 2.5}, "at": "00:30", "first_day": "'$today'"}' | field id)
curl -s -X PUT $tank/sitters/sam -H "$ann" --json '{"starts": "2027-01-01T00:00:00Z", "ends": "2037-01-01T00:00:00Z"}'

# Sam sees what's due and logs it. Ann reads the history.
curl -s $tank/rota -H "$sam"
curl -s $tank/logs -H "$sam" -H 'Idempotency-Key: first-log' --json '{"task": "'$task'", "day": "'$today'"}'
curl -s $tank/logs -H "$ann"

# Ann adds a second dose, and wants four hours between them. So Sam is told how long to wait.
next=$(curl -s $tank/tasks -H "$ann" --json '{"work": {"type": "dose", "additive": "iron", "amount": 2.5}, "at": "01:00", "until": "23:59", "first_day": "'$today'"}' | field id)
curl -s -X PUT $tank/spacing -H "$ann" --json '{"feed_minutes": 360, "gaps": [{"between": ["iron", "iron"], "minutes": 240}]}'
curl -s $tank/rota -H "$sam"
curl -s $tank/logs -H "$sam" -H 'Idempotency-Key: second-log' --json '{"task": "'$next'", "day": "'$today'"}'

# Ann is coming home early, so she makes today the first dose's last day.
curl -s -X PUT $tank/tasks/$task/end -H "$ann" --json '{"last_day": "'$today'"}'
```

## Routes

| Route | Who | What |
|-|-|-|
| `POST /join` | anyone who has the code, if one is set | Takes `name`, `password` and `code`, and returns a bearer `token`. A wrong or missing code gets 403 `bad_code` |
| `POST /login` | anyone | Takes `name` and `password`, and returns a bearer `token` |
| `POST /logout` | a member | Ends the token |
| `POST /password` | a member | Takes `old_password` and `new_password`, and returns a new `token`. It needs no join code |
| `POST /tanks`, `GET /tanks` | a member | Adds a tank with a `name` and an IANA `time_zone`, or lists their own |
| `GET /visits` | a member | Lists the tanks where their window is open now, each with its `owner`'s name |
| `PUT /tanks/ID/sitters/NAME` | the owner | Sets a member's window, from `starts` until just before `ends` |
| `DELETE /tanks/ID/sitters/NAME`, `GET /tanks/ID/sitters` | the owner | Ends a window at once, or lists them |
| `PUT /tanks/ID/additives/NAME` | the owner | Sets an additive's `unit` and `daily_ceiling` |
| `GET /tanks/ID/additives` | the owner or a sitter | Lists the ceilings |
| `PUT /tanks/ID/spacing` | the owner | Replaces all of the tank's spacing |
| `GET /tanks/ID/spacing` | the owner or a sitter | Shows it, in the order sent |
| `POST /tanks/ID/tasks` | the owner | Schedules `work` `at` a local time from `first_day`, with an optional `until`, `last_day` and `every_days` |
| `PUT /tanks/ID/tasks/TASK/end` | the owner | Sets a task's `last_day`, and returns the task. If that's null or left out, it has no end |
| `DELETE /tanks/ID/tasks/TASK`, `GET /tanks/ID/tasks` | the owner | Cancels a task from today on, or lists them |
| `GET /tanks/ID/rota` | the owner or a sitter | Shows the tasks for today or `?day=`, each with its status, and that day's totals |
| `POST /tanks/ID/logs` | the owner or a sitter | Logs a `task` for a `day` |
| `GET /tanks/ID/logs` | the owner | Lists the history, newest first, with the refusals |
| `GET /healthz` | anyone | Says that the server is up |

The history and `/visits` come in pages. Pass a page's `next` as `?from=`, and 1 to 200 as `?limit=`.
NOTES.md has the other limits, and the finer rules.

## Before an owner leaves

An owner joins, adds a tank, and gives each of its additives a daily ceiling. The tank's time zone says
when its days begin and end.

### Scheduling tasks

A task's `work` is a dose, such as `{"type": "dose", "additive": "iron", "amount": 2.5}`, or a feeding,
such as `{"type": "feed", "food": "a pinch of flakes"}`. It falls on its `first_day`, and then daily or
once in `every_days`, through any `last_day`. A `first_day` that's already over gets 409 `day_is_over`.

**A task is open** from an hour before its `at` until the tank's wall clock reaches its `until`, which
has to be later than `at`, or else until its day ends. On a day when the clocks skip all of that time,
it's open for one hour from the moment that they jump. The rota's `waiting` and `skip` go by that
hour's end, and it still shows the task's own `at` and `until`. **A task that has any open time left gets
no more, however short that is.** If the clocks go from 00:00 to 01:00, one at 00:15 until 01:01 is open
for a minute.

**A new dose has to fit its ceiling by itself.** It gets 409 `no_ceiling` if its additive has none, and
409 `over_ceiling` if its amount is more than the present one. Several doses may still add up to more,
and a ceiling may be lowered below a dose that's scheduled. The task then stays, and its last day can
still change.

**A new task can't share a day's rota with a twin.** Twins have the same `at`, and either the same
additive, whatever the amounts, or exactly the same food. The answer is 409 `already_scheduled`, and
its message has the twin's id. A key is optional, and a task that's resent with one gets its first
answer. A task at another time, or with its food written differently, is another task, so "flakes"
at 08:00 doesn't stop "flakes" at 08:01 or "Flakes" at 08:00.

### Spacing

**Spacing keeps doses and feedings apart.** `feed_minutes` is the least time between any two feedings.
Each of up to 200 `gaps` is the least time between doses of its two additives, in either order, and
no pair may come twice. Minutes are whole, from 1 to 10,080. Either field may be left out, and tanks
start with neither. An additive with no ceiling gets 409 `no_ceiling`. Spacing never stops a task
from being scheduled.

A wait runs in real time from a cleared log's `logged_at`, even if the spacing was set later or the
task has been canceled.

### Giving a sitter a window

A sitter joins first, and the owner then gives them a window by their name. They needn't accept it.
Outside their window, even before it opens, they get the same 404 as for a tank that doesn't exist.

**A sitter has just one window at each tank,** so a second booking replaces one that hasn't begun.
While their window is open, a new one that starts later than now gets 409 `visit_open`, after every
other refusal. Wait until it closes, or end it first. Any other window replaces the old one at once.

## While a sitter looks after the tank

### Seeing what's due

A sitter finds the tank at `/visits`, and reads its rota. The rota gives each task one of these statuses:

| Status | When |
|-|-|
| `upcoming` | It hasn't opened |
| `due` | A log would be cleared now |
| `waiting`, with `wait_until` | A log would be too soon, and the wait ends before the task closes today |
| `skip`, with the `reason` `over_ceiling` or `too_soon` | It's open, but doesn't fit the ceiling, or its wait doesn't end in time |
| `done` | Someone was cleared for it |
| `missed` | It has closed, and nobody was |

### Logging a task

**A log needs an `Idempotency-Key` header.** Make up a new one for each attempt at a task, and send
the same one again if no answer comes, or a 5xx. The answer is 201 with the `outcome` `cleared`, or
409 with the first that applies of `not_today`, `already_logged`, `not_scheduled`, `too_early`,
`too_late`, `over_ceiling` and `too_soon`. A refusal stays the answer for its key, so use a new key to
try again later. Any other failure has an `error` in place of an `outcome`, and isn't stored.

A log that's `too_soon` has `wait_until`, the moment that the last of its waits ends.

**A 201 is only a go-ahead on the log's own `day`, so check that.** A log that's resent on a later day
gets its first answer, which was for the earlier day. It clears nothing today, and today's task needs a
log of its own. Once a sitter's window has closed, even a resent log gets 404.

The owner can read every log in the tank's history, with the answer that it got.

## When plans change

**A task's last day can move either way.** It keeps its id and stays in step, and a turn that was done
stays on its rota. A key is optional. The owner gets the first of these refusals that applies, and
then nothing changes:

| Refusal | When |
|-|-|
| 400 | The date is malformed, or there's another field |
| 404 | The tank has no such task |
| 409 `canceled` | The task is canceled |
| 400 | The day is before its `first_day` |
| 409 `day_is_over` | A day that's over would gain or lose a missed task |
| 409 `already_scheduled` | The task would gain a day whose rota has its twin, which the message names |

So **lengthen a task before it skips a turn.** Once that turn's day is over, you have to add a new task.

To change anything else about a task, cancel it and add another. **Start the new one on the old task's
next turn that isn't done.** If a weekly dose was given on 1 March, start its replacement on 8 March.
One that starts on 2 March is accepted, and the tank is dosed again six days early. Only spacing or
the ceiling stops an earlier dose, and the ceiling starts afresh each day.

## Changing a password

**A new password shuts out everyone else.** From then on, all of the member's earlier tokens get 401,
and so does the old password, if it's different. Their tanks, windows and logs' keys stay theirs.
Whatever an intruder changed stays changed, so look over each tank's sitters, ceilings, spacing and
tasks.

A wrong `old_password` gets 403, and repeated guesses are slowed or refused. A new one that `/join` would
refuse gets 400. If no answer comes, log in with the new password, and if that gets 401, send the change
again. **A forgotten password can't be reset.**

## What's proved, and what's only tested

**These are proved for every route,** including any that's added later. The store also checks them
whenever it saves a change:
- No cleared dose takes the sum of everyone's doses for that day past the tank's ceiling.
- At most one log is cleared for a task on a day, and at most one is stored for a sender's key.
- A log is only cleared while its task is open, and for that task's work.
- No log is cleared sooner after another than the tank's spacing then allows.
- A log is only stored for the tank's owner or a sitter in their window, and is never changed or removed.
- Only its owner can change a tank's ceilings, spacing, schedule or sitters.
- A window that's open is never replaced by one that starts later than now.
- A task's work, times, `first_day` and `every_days` never change. It can only be canceled, from today
  on, or given another last day.
- A new task starts today or later, and a dose is only added if its own amount fits its ceiling then.
- A day that's over keeps the tasks that it had, and the same ones are done. Today's rota can still lose
  a missed task, if the owner cancels or shortens it.
- Neither a new task nor a new last day puts two twins on the same day's rota, however far off.

It's also proved that each day's totals, the tasks marked as done and the used keys always agree with
the history, if the data started out empty. Old data isn't checked again while the server runs.

**These are proved of today's routes,** or of the functions that they call:
- A new log from the owner or a sitter in their window is cleared if its task is open, hasn't been done,
  fits the ceiling and has no wait. Otherwise it's refused, with the true reason. Its `wait_until` is the
  first moment at which it's no longer too soon.
- A log only gets 201 once it has been saved as cleared. One that's saved as refused gets 409.
- A resent log gets its original answer, and changes nothing. But once its sitter's window has closed,
  it gets 404, even if it was cleared.
- If an owner's change succeeds, it's stored as they asked: a window, ceiling, spacing, task or last
  day, or the end of a window or a task. Resending it with the same key within a day only repeats the
  first answer, and doesn't make the change again.
- A task falls on its first day and every `every_days` after it, until it ends or is canceled, and on
  no other day.
- A task is open on its own day, while the tank's wall clock is between an hour before its `at` and any
  `until`. If a jump of the clocks that lands on that day skips all of that time, it's open for just the
  hour after. If the jump leaves any, it's open for just that. So neither leaves it with no open time.
- The checks for `already_scheduled`, and for a last day's `day_is_over`, raise no false alarms: the twin
  would really share a rota, or a day that's over would really change.
- While a join code is set, an account is only made after the code has been checked, and only its exact
  text passes.
- A day's rota has every task that falls on it or was cleared on it, and no other. Each has its own times
  and work, and the status, `reason` and `wait_until` that the table above gives. So a task is `due`
  exactly when a new log would be cleared, and `done` exactly when one was.
- Each route under `/tanks/ID` gives the same 404 to a well-formed request from any member but the owner
  or a sitter in their window, whatever the tank holds and whether or not it exists. `/visits` lists
  only tanks that the caller may see now.
- Only the owner can list a tank's history, schedule or sitters.

**The proofs have limits.** They trust the library's store, sign-in and time zones, and the server's
clock, which mustn't be set back. They don't rule out a panic or a failed save, which gets a 5xx. And a
quota can refuse a log that would otherwise be cleared, even if the rota shows its task as `due`.

**These are only tested:**
- That an owner's valid change succeeds, and the order of the refusals of a window, a task or a last day.
- Which tasks count as twins, and which spacing and which `until` are refused.
- Finding the tank's local day and time, and which times its clocks skip. Each way in which any zone's
  clocks change in the next 50 years is tried, including a jump over the end of a day.
- That a new password shuts out the old one and every earlier token.
- Reading a request, and writing a reply's body. That includes the history's pages, each visit's owner,
  and the rota's day, order, names and totals.
- Reading the join code from its setting, and that it isn't in any reply, log or file.
- That a sitter in their window learns nothing of what happens on other days, apart from a `wait_until`.
  An id does show when its tank or task was added.
- That a sitter outside their window learns nothing from ids, cursors or the other routes.
- Requests that overlap, and that answers outlast crashes, power cuts and disk faults.
