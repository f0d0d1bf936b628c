// What a change to each table has to pass. `State.rules` runs these after every change.
//
// Each `keeps_rule` is proved for every route, as well as checked. Each `guard_rule` is a quota,
// which an honest request may go over, so it isn't proved. That request gets 409 and the message.
part of state

const private_to_its_tank: Literal = "a row is private to the tank that it's filed under"

// A tank's quota of tasks, counting canceled ones.
pub const most_tasks = 1_000
pub const too_many_tasks: Literal = "A tank can have at most 1,000 tasks."

inline fn keep_tank_rules(before: State, after: State, edit tx: Tx) {
  State { tanks, .. } = after

  // A new time zone would move midnight, and so could start a day's totals again.
  tank_is_fixed = tx.keeps_rule(
    "a tank keeps its owner and its time zone",
    tanks.all_old_rows(before.tanks, _ => false),
  )
  proved require tank_is_fixed

  tank_is_own = tx.keeps_rule(
    "a tank belongs to the member who added it",
    tanks.all_changes(before.tanks, (id, _, tank) => {
      tank?.owner == id and after.is_owner(tx.user_id, id)
    }),
  )
  proved require tank_is_own

  tx.guard_rule(
    "a member has at most 100 tanks",
    tanks.count_by(it => it.owner, tx.user_id) <= 100,
    message: "You can have at most 100 tanks.",
  )
}

inline fn keep_visit_rules(before: State, after: State, edit tx: Tx) {
  State { visits, .. } = after

  owner_sets_visits = tx.keeps_rule(
    "only its owner can change a tank's sitters",
    visits.all_changes(before.visits, ((tank_id, _), _, _) => after.is_owner(tx.user_id, tank_id)),
  )
  proved require owner_sets_visits

  rows_are_private = tx.keeps_rule(
    private_to_its_tank,
    visits.all_changes(before.visits, (key, _, row) => is_private_to(key.0, row)),
  )
  proved require rows_are_private

  // A sitter has one window at a tank, so a later one would take the place of the open one.
  visit_goes_on = tx.keeps_rule(
    "booking a later visit never ends a window that's open",
    visits.all_changes(before.visits, ((tank_id, sitter), _, new_row) => {
      is_later = unlocked(new_row else return true).starts > tx.now
      not (is_later and before.is_sitting(sitter, tank_id, tx.now))
    }),
  )
  proved require visit_goes_on

  tx.guard_rule(
    "a tank has at most 100 sitters",
    visits.all_changes(before.visits, (key, _, _) => visits.count_under(key.0) <= 100),
    message: "A tank can have at most 100 sitters.",
  )
}

inline fn keep_additive_rules(before: State, after: State, edit tx: Tx) {
  State { additives, .. } = after

  owner_sets_ceilings = tx.keeps_rule(
    "only its owner can change a tank's ceilings",
    additives.all_changes(before.additives, (key, _, _) => after.is_owner(tx.user_id, key.0)),
  )
  proved require owner_sets_ceilings

  rows_are_private = tx.keeps_rule(
    private_to_its_tank,
    additives.all_changes(before.additives, (key, _, row) => is_private_to(key.0, row)),
  )
  proved require rows_are_private

  // Tasks and totals are in that unit.
  unit_is_fixed = tx.keeps_rule(
    "an additive stays, and keeps its unit",
    additives.all_changes(before.additives, (_, old_row, new_row) => {
      earlier = unlocked(old_row else return true)
      new_row is some(later) and unlocked(later).unit == earlier.unit
    }),
  )
  proved require unit_is_fixed

  tx.guard_rule(
    "a tank has at most 100 additives",
    additives.all_changes(before.additives, (key, _, _) => additives.count_under(key.0) <= 100),
    message: "A tank can have at most 100 additives.",
  )
}

inline fn keep_spacing_rules(before: State, after: State, edit tx: Tx) {
  State { spacings, .. } = after

  owner_sets_spacing = tx.keeps_rule(
    "only its owner can change a tank's spacing",
    spacings.all_changes(before.spacings, (tank_id, _, _) => after.is_owner(tx.user_id, tank_id)),
  )
  proved require owner_sets_spacing

  rows_are_private = tx.keeps_rule(
    private_to_its_tank,
    spacings.all_changes(before.spacings, (key, _, row) => is_private_to(key, row)),
  )
  proved require rows_are_private
}

inline fn keep_task_rules(before: State, after: State, edit tx: Tx) {
  State { tasks, additives, .. } = after

  owner_sets_tasks = tx.keeps_rule(
    "only its owner can change a tank's schedule",
    tasks.all_changes(before.tasks, (key, _, _) => after.is_owner(tx.user_id, key.0)),
  )
  proved require owner_sets_tasks

  rows_are_private = tx.keeps_rule(
    private_to_its_tank,
    tasks.all_changes(before.tasks, (key, _, row) => is_private_to(key.0, row)),
  )
  proved require rows_are_private

  task_is_fixed = tx.keeps_rule(
    "a task is only added or canceled from today on, or given another last day",
    tasks.all_changes(before.tasks, ((tank_id, _), old_row, new_row) => {
      today = after.today_at(tank_id, tx.now) else return false
      task_changes.may_change(
        old_row.map(row => unlocked(row)),
        new_row.map(row => unlocked(row)),
        today,
      )
    }),
  )
  proved require task_is_fixed

  // Otherwise nobody could log it.
  dose_fits_ceiling = tx.keeps_rule(
    "a dose is only scheduled if its additive has a ceiling that it fits",
    tasks.all_changes(before.tasks, ((tank_id, _), old_row, new_row) => {
      if old_row is not none { return true }
      :dose(dose) = unlocked(new_row else return true).work else return true
      additives.get((tank_id, dose.additive)) is some(additive)
        and dose.amount <= unlocked(additive).daily_ceiling
    }),
  )
  proved require dose_fits_ceiling

  // Twins that were stored before this rule may stay.
  has_no_twin = tx.keeps_rule(
    "a new task never shares a day's rota with a twin",
    tasks.all_changes(before.tasks, ((tank_id, id), old_row, new_row) => {
      if old_row is not none { return true }
      if not is_private_to(tank_id, new_row) { return false }  // The search would panic on it.
      task = unlocked(new_row else return true)
      today = after.today_at(tank_id, tx.now) else return false
      twins.find(after, private_rows.read_as(tank_id), id, task, today) is none
    }),
  )
  proved require has_no_twin

  past_is_fixed = tx.keeps_rule(
    "a new last day leaves the rota of each day that's over as it was",
    after.all_new_last_days(before, tx.now, (tank, id, task, last_day, today) => {
      not past.would_change(after, tank, id, task, last_day, today)
    }),
  )
  proved require past_is_fixed

  gains_no_twin = tx.keeps_rule(
    "a new last day never puts a task on a rota that has its twin",
    after.all_new_last_days(before, tx.now, (tank, id, task, last_day, today) => {
      twins.find_on_gained_days(after, tank, id, task, last_day, today) is none
    }),
  )
  proved require gains_no_twin

  tx.guard_rule(
    "a tank has at most 1,000 tasks",
    tasks.all_changes(before.tasks, (key, _, _) => tasks.count_under(key.0) <= most_tasks),
    message: too_many_tasks,
  )
}

// Whether `holds` is true of each task whose last day has changed. It's given the task's tank and
// id, the task as it was, its new last day, and the tank's today.
inline fn State.all_new_last_days(
  self,
  before: State,
  now: Moment,
  holds: fn(Reader, Str, Task, Date?, Date) -> Bool,
) -> Bool {
  @tasks.all_changes(before.tasks, ((tank_id, id), old_row, new_row) => {
    task = unlocked(old_row else return true)
    last_day = unlocked(new_row else return true).last_day
    if last_day == task.last_day { return true }
    today = @today_at(tank_id, now) else return false
    holds(private_rows.read_as(tank_id), id, task, last_day, today)
  })
}

inline fn keep_log_rules(before: State, after: State, edit tx: Tx) {
  State { logbook, tanks, tasks, additives, .. } = after

  history_is_fixed =
    tx.keeps_rule("a log is never changed or removed", logbook.keeps_history(before.logbook))
  proved require history_is_fixed

  logged_in_window = tx.keeps_rule(
    "a log is the caller's, who is the tank's owner or a sitter in their window",
    logbook.all_new_entries(before.logbook, (_, entry) => {
      entry.member == tx.user_id
        and entry.logged_at == tx.now
        and (before.is_owner(tx.user_id, entry.tank)
          or before.is_sitting(tx.user_id, entry.tank, tx.now))
    }),
  )
  proved require logged_in_window

  cleared_once = tx.keeps_rule(
    "only one log is cleared for a task on a day",
    logbook.clears_once(before.logbook),
  )
  proved require cleared_once

  counted_once =
    tx.keeps_rule("only one log is stored for a member's key", logbook.counts_once(before.logbook))
  proved require counted_once

  cleared_as_scheduled = tx.keeps_rule(
    "a cleared log is for its task's work, on the tank's local day",
    logbook.all_new_entries(before.logbook, (_, entry) => {
      if entry.outcome is not :cleared { return true }
      today = after.today_at(entry.tank, tx.now) else return false
      task = unlocked(tasks.get((entry.tank, entry.task)) else return false)
      entry.work == task.work and entry.day == today
    }),
  )
  proved require cleared_as_scheduled

  cleared_when_open = tx.keeps_rule(
    "a log is only cleared while its task is open",
    logbook.all_new_entries(before.logbook, (_, entry) => {
      if entry.outcome is not :cleared { return true }
      now = unlocked(tanks.get(entry.tank) else return false).local_time(tx.now)
      task = unlocked(tasks.get((entry.tank, entry.task)) else return false)
      task.falls_on(entry.day) and task.phase(entry.day, now) is :open
    }),
  )
  proved require cleared_when_open

  cleared_after_waits = tx.keeps_rule(
    "a log is only cleared once its waits have ended",
    logbook.all_new_entries(before.logbook, (_, entry) => {
      if entry.outcome is not :cleared { return true }
      waits.find(before, private_rows.read_as(entry.tank)).until(entry.work, tx.now) is none
    }),
  )
  proved require cleared_after_waits

  // The ceiling takes two rules. The first keeps each total right, and the second limits it.
  totals_add_up = tx.keeps_rule(
    "a day's total is the sum of everyone's cleared doses",
    logbook.adds_up(before.logbook),
  )
  proved require totals_add_up

  within_ceiling = tx.keeps_rule(
    "no dose takes a day's total past the ceiling",
    logbook.all_new_totals(before.logbook, (tank_id, name, total) => {
      additives.get((tank_id, name)) is some(additive) and total <= unlocked(additive).daily_ceiling
    }),
  )
  proved require within_ceiling

  // This is for each member and not each tank, so that one sitter can't use up another's logs.
  tx.guard_rule(
    "a member has at most 100,000 logs",
    logbook.count_sent_by(tx.user_id) <= 100_000,
    message: "You can have at most 100,000 logs.",
  )
}

// Returns none if there's no such tank.
fn State.today_at(self, tank_id: Str, now: Moment) -> Date? {
  unlocked(try @tanks.get(tank_id)).local_time(now).date
}

fn is_private_to<T: Copy + Owned>(tank_id: Str, row: Private<T>?) -> Bool {
  if row is some(stored) { stored.owner == tank_id } else { true }
}
