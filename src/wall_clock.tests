// These try the changes of every zone's clocks, so they also try each new release of the time zone
// database.
import tzdata
import ./state { Tank }
import ./timing { Phase, Task }
import ./work { Feeding }

const start = Moment.from_seconds(1_803_902_400)  // noon on 2027-03-01, in UTC

// A tank's clocks move by `shift_seconds` at this moment, and then show `lands_on`.
data ClockChange { tank: Tank, at: Moment, lands_on: TimeOfDay, shift_seconds: Int }

// Returns each change of any zone's clocks in the next 50 years.
fn clock_changes() -> List<ClockChange> {
  var changes = List<ClockChange>()
  for time_zone in tzdata.names() {
    clocks = tzdata.load(time_zone) else panic("that name came from the database")
    var after = start
    while clocks.next_change(after) is some(at) and at < start + 24h * 366 * 50 {
      expect after == start or at - after > 72h  // So each can be tried by itself.
      changes.push(ClockChange {
        tank: Tank { owner: "ann", name: "Reef", time_zone },
        at,
        lands_on: clocks.to_local(at).time,
        shift_seconds: Int(clocks.offset_at(at).seconds) - clocks.offset_at(at - 1ms).seconds,
      })

      after = at
    }
  }

  changes
}

// A day that came round again could have its missed tasks cleared, and one that was skipped would
// lose them all.
test "no change of clocks in the next 50 years reopens a day or skips one" {
  changes = clock_changes()
  expect changes.size > 10_000
  for ClockChange { tank, at, .. } in changes {
    expect 0 <= time.days_between(tank.local_time(at - 1ms).date, tank.local_time(at).date) <= 1
  }
}

// Returns one change for each way in which clocks change.
fn kinds_of_clock_change() -> List<ClockChange> {
  var kinds = Map<(Int, Int), ClockChange>()
  for change in clock_changes() {
    kinds[(change.lands_on.ms_since_midnight(), change.shift_seconds)] = change
  }

  kinds.values()
}

const flakes = Task {
  work: :feed(Feeding { food: "flakes" }),
  at: time.time_of_day(start),
  first_day: time.date(start),
}

// Each task whose times are on a quarter hour, and within four hours of this time.
fn tasks_around(middle: TimeOfDay) -> List<Task> {
  clocks = List.filled_by(33, i => middle.plus(15m * (i - 16)))
  clocks.flat_map(at => {
    later = clocks.filter(until => at < until).map(until => Task { ..flakes, at, until })
    later + [Task { ..flakes, at }]
  })
}

test "a change of clocks never leaves a task with no open time on its day" {
  var made_up = 0
  for ClockChange { tank, at: change, .. } in kinds_of_clock_change() {
    // These are the quarter hours from 25 hours before the change to 25 hours after it.
    moments = List.filled_by(201, i => change + 15m * (i - 100))
    readings = moments.map(moment => tank.local_time(moment))
    for day in Set.of([readings[99].date, readings[100].date]) {
      for task in tasks_around(readings[100].time) {
        usual = readings.map(now => {
          opens = task.at.ms_since_midnight() - 3_600_000
          is_past_until = task.until is some(until) and until <= now.time
          if now.date > day or (now.date == day and is_past_until) {
            Phase.closed
          } else if now.date == day and opens <= now.time.ms_since_midnight() {
            Phase.open
          } else {
            Phase.upcoming
          }
        })

        phases = readings.map(now => task.phase(day, now))
        expect phases.has(:open)
        if usual.has(:open) {
          expect phases == usual
        } else {
          expect phases == moments.map(moment => {
            if moment < change {
              Phase.upcoming
            } else if moment < change + 1h {
              :open
            } else {
              :closed
            }
          })

          made_up += 1
        }
      }
    }
  }

  expect made_up > 0
}
