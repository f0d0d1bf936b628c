// The changes that a task may undergo.
import time { Date, TimeOfDay }
import ./timing { Task }
import ./work { Work }

// Whether a task may go from `earlier` to `later` today, where none means that there's no such
// task. It may be added or canceled from today on, or given another last day, and nothing else.
pub fn may_change(earlier: Task?, later: Task?, today: Date) -> Bool {
  // The rota of a day that's over is read from the task as it is now, and has to stay as it was.
  // For a new last day, that depends on what was done, so past.stet has to allow it too.
  spec has_new_last_day = earlier is not none and earlier?.last_day != later?.last_day
  claim every day: Date {
    if result and not has_new_last_day and day < today {
      slot_on(later, day) == slot_on(earlier, day)
    }
  }

  // No change touches a task's work or its times, or puts it out of step.
  claim if result and earlier is some(was) {
    later is some(now)
      and (now.work, now.at, now.until) == (was.work, was.at, was.until)
      and (now.first_day, now.every_days) == (was.first_day, was.every_days)
  }

  task = later else return false
  original = earlier else return task.first_day >= today
  original.canceled_on is none
    and (task == Task { ..original, canceled_on: today }
      or task == Task { ..original, last_day: task.last_day })
}

// The times and the work that a task puts on a day's rota.
spec fn slot_on(task: Task?, day: Date) -> (TimeOfDay, TimeOfDay?, Work)? {
  if task is some(found) and found.falls_on(day) {
    (found.at, found.until, found.work)
  } else {
    none
  }
}
