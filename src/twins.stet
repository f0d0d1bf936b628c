// Finds the task that a new or lengthened one would repeat.
import time { Date }
import server/private_rows { Reader }
import ./state { contents, State }
import ./timing { Task }

// Twins are the same dose or feeding, on any day that has both.
fn are_twins(one: Task, other: Task) -> Bool {
  one.at == other.at and match (one.work, other.work) {
    (:feed(a), :feed(b)) => a.food == b.food
    (:dose(a), :dose(b)) => a.additive == b.additive
    else => false
  }
}

// Whether a stored task is a twin of the new one, and is on the rota of a day that it falls on.
// The new one can't fall before today, and nothing is done after today.
pub spec fn is_in_the_way(state: State, tank_id: Str, id: Str, new: Task, today: Date) -> Bool {
  opaque
  stored = state.tasks.row((tank_id, id)) else return false
  task = contents(stored)
  are_twins(new, task)
    and ((new.falls_on(today) and state.logbook.is_taken(tank_id, today, id)) or new.meets(task))
}

// Returns the id of a twin that shares a day's rota with `new`, which was added under `new_id`.
pub fn find(state: State, tank: Reader, new_id: Str, new: Task, today: Date) -> Text? {
  claim if result is some(id) {
    id != new_id and is_in_the_way(state, tank.owner, id, new, today)
  }

  claim if result is none {
    every id: Text {
      id == new_id or not is_in_the_way(state, tank.owner, id, new, today)
    }
  }

  for row in state.tasks.all().under(tank.owner) {
    invariant every seen: Text {
      if seen != new_id and is_in_the_way(state, tank.owner, seen, new, today) {
        _rest.rows_left().has((tank.owner, seen))
      }
    }

    (_, id) = row.key()
    task = row.value().read(tank) else panic("a row is private to the tank that it's filed under")
    prove state.tasks.row((tank.owner, id)) is some(stored) and contents(stored) == task

    // A task that was done today is on today's rota, even if it has since been canceled or
    // shortened.
    shares_a_rota = are_twins(new, task)
      and (new.meets(task)
        or (new.falls_on(today) and state.logbook.cleared_for(tank, today, id) is not none))
    if shares_a_rota and id != new_id { return id }
  }

  none
}

// Whether this last day puts a task on a rota, from today on, that has the stored twin `other_id`.
pub spec fn would_join(
  state: State,
  tank_id: Str,
  id: Str,
  task: Task,
  last_day: Date?,
  other_id: Str,
  today: Date,
) -> Bool {
  opaque
  stored = state.tasks.row((tank_id, other_id)) else return false
  other = contents(stored)
  other_id != id and are_twins(task, other) and any day: Date {
    day >= today
      and Task { ..task, last_day }.falls_on(day)
      and not (task.falls_on(day) or (day == today and state.logbook.is_taken(tank_id, day, id)))
      and (other.falls_on(day) or (day == today and state.logbook.is_taken(tank_id, day, other_id)))
  }
}

// Returns the id of a twin on any rota that a task would gain with this last day. Days that are
// over are left to past.stet.
pub fn find_on_gained_days(
  state: State,
  tank: Reader,
  id: Str,
  task: Task,
  last_day: Date?,
  today: Date,
) -> Text? {
  claim if result is some(twin) {
    would_join(state, tank.owner, id, task, last_day, twin, today)
  }

  claim if result is none {
    every other: Text {
      not would_join(state, tank.owner, id, task, last_day, other, today)
    }
  }

  old_last_day = try task.last_day

  // If it was done today, it's already on today's rota.
  is_done = state.logbook.cleared_for(tank, today, id) is not none
  settled = today.day_number() - if is_done { 0 } else { 1 }
  gained = try Task { ..task, last_day }.after(max(old_last_day.day_number(), settled))
  find(state, tank, id, gained, today)
}
