// Decides whether someone who logs a task may go ahead and do it.
import json { Json }
import time { Date }
import ./timing { Task }
import ./wall_clock { WallClock }

pub type Outcome =
  | cleared
  | not_today
  | already_logged
  | not_scheduled
  | too_early
  | too_late
  | over_ceiling
  | too_soon

pub Outcome is Json

// `day` is the one that the log names. `is_logged` says whether anyone is already cleared for this
// task on that day, `is_within_ceiling` whether the tank could take it, and `must_wait` whether its
// spacing holds it back.
pub fn decide(
  task: Task,
  day: Date,
  now: WallClock,
  is_logged: Bool,
  is_within_ceiling: Bool,
  must_wait: Bool,
) -> Outcome {
  claim (result is :cleared)
    == (not is_logged
      and is_within_ceiling
      and not must_wait
      and task.falls_on(day)
      and task.phase(day, now) is :open)

  // This comes first, so that a sitter learns nothing about the days outside their window.
  if day != now.date { return :not_today }
  if is_logged { return :already_logged }
  if not task.falls_on(day) { return :not_scheduled }
  phase = task.phase(day, now)
  if phase is :upcoming { return :too_early }
  if phase is :closed { return :too_late }
  if not is_within_ceiling { return :over_ceiling }
  if must_wait { return :too_soon }
  :cleared
}
