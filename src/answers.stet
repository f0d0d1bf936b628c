// The answer that each log should get. The claims of logs.stet and rota.stet hold them both to
// this, and nothing here runs.
import time { Date }
import ./clearance { Outcome }
import ./logbook { Entry }
import ./state { contents, State }
import ./waits

// The answer that a new log should get, read straight from the stored rows, or none if there's no
// such task. It doesn't share `logs.record`'s lookups or `clearance.decide`, so a slip in those
// can't change it.
pub spec fn deserved(
  state: State,
  tank_id: Str,
  task_id: Str,
  day: Date,
  moment: Moment,
) -> Outcome? {
  task = contents(try state.tasks.row((tank_id, task_id)))
  now = contents(try state.tanks.row(tank_id)).local_time(moment)
  if day != now.date { return :not_today }
  if state.logbook.is_taken(tank_id, now.date, task_id) { return :already_logged }
  if not task.falls_on(now.date) { return :not_scheduled }
  if task.phase(now.date, now) is :upcoming { return :too_early }
  if task.phase(now.date, now) is :closed { return :too_late }

  if task.work is :dose(dose) {
    ceiling = contents(try state.additives.row((tank_id, dose.additive))).daily_ceiling
    used = state.logbook.used(tank_id, now.date, dose.additive)
    if used + dose.amount.units > ceiling.units { return :over_ceiling }
  }

  if waits.is_too_soon(state, tank_id, task.work.kind(), moment) { :too_soon } else { :cleared }
}

// A log that's too soon says when it no longer would be, and no other has a `wait_until`.
pub spec fn has_true_wait(state: State, entry: Entry) -> Bool {
  end = entry.wait_until else return entry.outcome is not :too_soon
  entry.outcome is :too_soon and waits.ends_at(state, entry.tank, entry.work.kind(), end)
}
