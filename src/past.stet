// The rota of a day that's over is read from each task as it is now, so a new last day could
// rewrite it.
import time { Date }
import server/private_rows { Reader }
import ./state { State }
import ./timing { Task }

// Whether giving a task this last day would put it on the rota of a day that's over, or take it
// off one. A turn that was done is on its rota either way.
pub fn would_change(
  state: State,
  tank: Reader,
  id: Str,
  task: Task,
  last_day: Date?,
  today: Date,
) -> Bool {
  claim result == any day: Date {
    day < today
      and task.has_turn_on(day) != Task { ..task, last_day }.has_turn_on(day)
      and not state.logbook.is_taken(tank.owner, day, id)
  }

  changed = Task { ..task, last_day }
  sooner_end = min((task.last_day else today).day_number(), (last_day else today).day_number())
  for number in sooner_end + 1..today.day_number() {
    invariant every seen: Date {
      if seen < today
          and seen.day_number() < number
          and task.has_turn_on(seen) != changed.has_turn_on(seen) {
        state.logbook.is_taken(tank.owner, seen, id)
      }
    }

    day = Date.from_day_number(number)
    if task.falls_on(day) != changed.falls_on(day)
        and state.logbook.cleared_for(tank, day, id) is none {
      return true
    }
  }

  false
}
