// The stored data, and the rules that every change to it has to pass.
import time { Date }
import tzdata
import server/private_rows { Private, Reader }
import server/saved_state { Tx }
import server/store
import ./dosing { Additive }
import ./gaps { Spacing }
import ./logbook { Allowance, Logbook }
import ./past
import ./timing { Task }
import ./twins
import ./waits
import ./wall_clock { WallClock }

pub type Name = Text where 1 <= it.char_count() <= 80

// `owner` is a member's id, and `time_zone` is an IANA name.
pub data Tank { owner: Text, name: Name, time_zone: Text }

pub fn Tank.local_time(self, moment: Moment) -> WallClock {
  time_zone = tzdata.load(@time_zone) else panic("a tank's time zone was checked when it was added")
  wall_clock.read(time_zone, moment)
}

pub data TankIndexes { owner: store.Index<Text> }

pub TankIndexes is store.Indexes<Text, Private<Tank>> {
  fn add_keys(edit self, _id: Text, tank: Private<Tank>) {
    @owner.add(tank.read_for_index(@owner).owner)
  }
}

// A sitter's window. It's open from `starts`, and closed again at `ends`.
pub data Visit { sitter_name: Text, starts: Moment, ends: Moment }

pub fn Visit.is_open_at(self, now: Moment) -> Bool { @starts <= now < @ends }

pub data VisitIndexes { sitter: store.Index<Text> }

pub VisitIndexes is store.Indexes<(Text, Text), Private<Visit>> {
  fn add_keys(edit self, key: (Text, Text), _visit: Private<Visit>) { @sitter.add(key.1) }
}

// Every row is private to its tank: a `Private` row's `owner` is the tank's id, and not a member's.
// So looking inside one takes a Viewer for that tank, from access.stet.
pub type State {
  pub tanks: store.Table<Text, Private<Tank>, store.InMemory, TankIndexes> = store.Table(),

  // By tank and sitter.
  pub visits: store.Table<(Text, Text), Private<Visit>, store.InMemory, VisitIndexes> =
    store.Table(),

  // By tank and name.
  pub additives: store.Table<(Text, Text), Private<Additive>> = store.Table(),

  // By tank. It has no row until its owner sets one.
  pub spacings: store.Table<Text, Private<Spacing>> = store.Table(),

  // By tank and id.
  pub tasks: store.Table<(Text, Text), Private<Task>> = store.Table(),

  pub logbook: Logbook = Logbook.empty(),
}

pub State is store.Tables

pub const database = saved_state.Database<State>.new()

// A tank's quota of tasks, counting canceled ones.
pub const most_tasks = 1_000
pub const too_many_tasks: Literal = "A tank can have at most 1,000 tasks."

// Looks inside a row of any tank. main.stet lists the only functions that may lead here.
fn unlocked<T: Copy + Owned>(stored: Private<T>) -> T {
  stored.read(private_rows.read_as(stored.owner)) else panic("a row can be read for its own tank")
}

// The same, for claims.
pub spec fn contents<T: Copy + Owned>(stored: Private<T>) -> T { unlocked(stored) }

pub fn State.is_owner(self, member: Str, tank_id: Str) -> Bool {
  @tanks.get(tank_id) is some(tank) and unlocked(tank).owner == member
}

pub fn State.is_sitting(self, member: Str, tank_id: Str, now: Moment) -> Bool {
  @visits.get((tank_id, member)) is some(visit) and unlocked(visit).is_open_at(now)
}

pub fn State.spacing(self, tank: Reader) -> Spacing {
  stored = @spacings.get(tank.owner) else return Spacing {}
  stored.read(tank) else panic("a row is private to the tank that it's filed under")
}

pub State is saved_state.Stored {
  keeps_members = true

  // This runs after every change, whichever route made it. If a rule is broken, nothing is saved.
  fn rules(before: State, after: State, edit tx: Tx) {
    // A new table won't compile until it's listed here.
    State { tanks, visits, additives, spacings, tasks, logbook } = after

    // A new time zone would move midnight, and so could start a day's totals again.
    tank_is_fixed = tx.keeps_rule(
      "a tank keeps its owner and its time zone",
      tanks.all_old_rows(before.tanks, _ => false),
    )
    proved require tank_is_fixed

    tank_is_own = tx.keeps_rule(
      "a tank belongs to the member who added it",
      tanks.all_changes(before.tanks, (id, _, tank) => {
        tank?.owner == id and after.is_owner(tx.user_id, id)
      }),
    )
    proved require tank_is_own

    owner_sets_visits = tx.keeps_rule(
      "only its owner can change a tank's sitters",
      visits.all_changes(
        before.visits,
        ((tank_id, _), _, _) => after.is_owner(tx.user_id, tank_id),
      ),
    )
    proved require owner_sets_visits

    // A sitter has one window at a tank, so a later one would take the place of the open one.
    visit_goes_on = tx.keeps_rule(
      "booking a later visit never ends a window that's open",
      visits.all_changes(before.visits, ((tank_id, sitter), _, new_row) => {
        is_later = unlocked(new_row else return true).starts > tx.now
        not (is_later and before.is_sitting(sitter, tank_id, tx.now))
      }),
    )
    proved require visit_goes_on

    owner_sets_ceilings = tx.keeps_rule(
      "only its owner can change a tank's ceilings",
      additives.all_changes(before.additives, (key, _, _) => after.is_owner(tx.user_id, key.0)),
    )
    proved require owner_sets_ceilings

    // Tasks and totals are in that unit.
    unit_is_fixed = tx.keeps_rule(
      "an additive stays, and keeps its unit",
      additives.all_changes(before.additives, (_, old_row, new_row) => {
        earlier = unlocked(old_row else return true)
        new_row is some(later) and unlocked(later).unit == earlier.unit
      }),
    )
    proved require unit_is_fixed

    owner_sets_spacing = tx.keeps_rule(
      "only its owner can change a tank's spacing",
      spacings.all_changes(before.spacings, (tank_id, _, _) => after.is_owner(tx.user_id, tank_id)),
    )
    proved require owner_sets_spacing

    owner_sets_tasks = tx.keeps_rule(
      "only its owner can change a tank's schedule",
      tasks.all_changes(before.tasks, (key, _, _) => after.is_owner(tx.user_id, key.0)),
    )
    proved require owner_sets_tasks

    task_is_fixed = tx.keeps_rule(
      "a task is only added or canceled from today on, or given another last day",
      tasks.all_changes(before.tasks, ((tank_id, _), old_row, new_row) => {
        today = unlocked(tanks.get(tank_id) else return false).local_time(tx.now).date
        timing.may_change(
          old_row.map(row => unlocked(row)),
          new_row.map(row => unlocked(row)),
          today,
        )
      }),
    )
    proved require task_is_fixed

    past_is_fixed = tx.keeps_rule(
      "a new last day leaves the rota of each day that's over as it was",
      tasks.all_changes(before.tasks, ((tank_id, id), old_row, new_row) => {
        task = unlocked(old_row else return true)
        last_day = unlocked(new_row else return true).last_day
        if last_day == task.last_day { return true }
        today = unlocked(tanks.get(tank_id) else return false).local_time(tx.now).date
        not past.would_change(after, private_rows.read_as(tank_id), id, task, last_day, today)
      }),
    )
    proved require past_is_fixed

    // Otherwise nobody could log it.
    dose_fits_ceiling = tx.keeps_rule(
      "a dose is only scheduled if its additive has a ceiling that it fits",
      tasks.all_changes(before.tasks, ((tank_id, _), old_row, new_row) => {
        if old_row is not none { return true }
        :dose(dose) = unlocked(new_row else return true).work else return true
        additives.get((tank_id, dose.additive)) is some(additive)
          and dose.amount <= unlocked(additive).daily_ceiling
      }),
    )
    proved require dose_fits_ceiling

    history_is_fixed =
      tx.keeps_rule("a log is never changed or removed", logbook.keeps_history(before.logbook))
    proved require history_is_fixed

    logged_in_window = tx.keeps_rule(
      "a log is the caller's, who is the tank's owner or a sitter in their window",
      logbook.all_new_entries(before.logbook, (_, entry) => {
        entry.member == tx.user_id
          and entry.logged_at == tx.now
          and (before.is_owner(tx.user_id, entry.tank)
            or before.is_sitting(tx.user_id, entry.tank, tx.now))
      }),
    )
    proved require logged_in_window

    cleared_once = tx.keeps_rule(
      "only one log is cleared for a task on a day",
      logbook.clears_once(before.logbook),
    )
    proved require cleared_once

    counted_once = tx.keeps_rule(
      "only one log is stored for a member's key",
      logbook.counts_once(before.logbook),
    )
    proved require counted_once

    cleared_as_scheduled = tx.keeps_rule(
      "a cleared log is for its task's work, on the tank's local day",
      logbook.all_new_entries(before.logbook, (_, entry) => {
        if entry.outcome is not :cleared { return true }
        tank = unlocked(tanks.get(entry.tank) else return false)
        task = unlocked(tasks.get((entry.tank, entry.task)) else return false)
        entry.work == task.work and entry.day == tank.local_time(tx.now).date
      }),
    )
    proved require cleared_as_scheduled

    cleared_when_open = tx.keeps_rule(
      "a log is only cleared while its task is open",
      logbook.all_new_entries(before.logbook, (_, entry) => {
        if entry.outcome is not :cleared { return true }
        now = unlocked(tanks.get(entry.tank) else return false).local_time(tx.now)
        task = unlocked(tasks.get((entry.tank, entry.task)) else return false)
        task.falls_on(entry.day) and task.phase(entry.day, now) is :open
      }),
    )
    proved require cleared_when_open

    cleared_after_waits = tx.keeps_rule(
      "a log is only cleared once its waits have ended",
      logbook.all_new_entries(before.logbook, (_, entry) => {
        if entry.outcome is not :cleared { return true }
        waits.find(before, private_rows.read_as(entry.tank)).until(entry.work, tx.now) is none
      }),
    )
    proved require cleared_after_waits

    // The ceiling takes two rules. The first keeps each total right, and the second limits it.
    totals_add_up = tx.keeps_rule(
      "a day's total is the sum of everyone's cleared doses",
      logbook.adds_up(before.logbook),
    )
    proved require totals_add_up

    within_ceiling = tx.keeps_rule(
      "no dose takes a day's total past the ceiling",
      logbook.all_new_totals(before.logbook, (tank_id, name, total) => {
        additives.get((tank_id, name)) is some(additive)
          and total <= unlocked(additive).daily_ceiling
      }),
    )
    proved require within_ceiling

    rows_are_private = tx.keeps_rule(
      "a row is private to the tank that it's filed under",
      visits.all_changes(before.visits, (key, _, row) => is_private_to(key.0, row))
        and additives.all_changes(before.additives, (key, _, row) => is_private_to(key.0, row))
        and spacings.all_changes(before.spacings, (key, _, row) => is_private_to(key, row))
        and tasks.all_changes(before.tasks, (key, _, row) => is_private_to(key.0, row)),
    )
    proved require rows_are_private

    // Twins that were stored before this rule may stay.
    has_no_twin = tx.keeps_rule(
      "a new task never shares a day's rota with a twin",
      tasks.all_changes(before.tasks, ((tank_id, id), old_row, new_row) => {
        if old_row is not none { return true }
        if not is_private_to(tank_id, new_row) { return false }
        task = unlocked(new_row else return true)
        today = unlocked(tanks.get(tank_id) else return false).local_time(tx.now).date
        twins.find(after, private_rows.read_as(tank_id), id, task, today) is none
      }),
    )
    proved require has_no_twin

    gains_no_twin = tx.keeps_rule(
      "a new last day never puts a task on a rota that has its twin",
      tasks.all_changes(before.tasks, ((tank_id, id), old_row, new_row) => {
        task = unlocked(old_row else return true)
        last_day = unlocked(new_row else return true).last_day
        if last_day == task.last_day { return true }
        today = unlocked(tanks.get(tank_id) else return false).local_time(tx.now).date
        tank = private_rows.read_as(tank_id)
        twins.find_on_gained_days(after, tank, id, task, last_day, today) is none
      }),
    )
    proved require gains_no_twin

    // A request may go over a quota, so these aren't rules to prove. It gets 409 and the message.
    tx.guard_rule(
      "a member has at most 100 tanks",
      tanks.count_by(it => it.owner, tx.user_id) <= 100,
      message: "You can have at most 100 tanks.",
    )
    tx.guard_rule(
      "a tank has at most 100 sitters",
      visits.all_changes(before.visits, (key, _, _) => visits.count_under(key.0) <= 100),
      message: "A tank can have at most 100 sitters.",
    )
    tx.guard_rule(
      "a tank has at most 100 additives",
      additives.all_changes(before.additives, (key, _, _) => additives.count_under(key.0) <= 100),
      message: "A tank can have at most 100 additives.",
    )
    tx.guard_rule(
      "a tank has at most 1,000 tasks",
      tasks.all_changes(before.tasks, (key, _, _) => tasks.count_under(key.0) <= most_tasks),
      message: too_many_tasks,
    )

    // This is for each member and not each tank, so that one sitter can't use up another's logs.
    tx.guard_rule(
      "a member has at most 100,000 logs",
      logbook.count_sent_by(tx.user_id) <= 100_000,
      message: "You can have at most 100,000 logs.",
    )

    // These would read every log, so they're proved and never run. Only tests may skip the proof.
    if not tx.skips_proof {
      proved require if before.logbook.matches_history() { logbook.matches_history() }
      proved require if before.logbook.matches_history() { after.adds_no_overdose(before) }
      proved require after.keeps_logs_apart(before)
      proved require after.keeps_past_rotas(before, tx.now)
    }
  }
}

// If a change alters what a day's cleared doses add up to, the sum ends up within the ceiling.
spec fn State.adds_no_overdose(self, before: State) -> Bool {
  every allowance: Allowance {
    if @logbook.given(allowance) != before.logbook.given(allowance) {
      @additives.row((allowance.0, allowance.2)) is some(additive)
        and @logbook.given(allowance) <= contents(additive).daily_ceiling.units
    }
  }
}

// A log that a change clears comes as long after every other that's cleared at its tank as the
// spacing asks, even one in the same change. This shares nothing with the search in waits.stet.
spec fn State.keeps_logs_apart(self, before: State) -> Bool {
  every ids: (Text, Text, Text) {
    (tank_id, id, other_id) = ids
    if @logbook.cleared_log(tank_id, id) is some(log)
        and before.logbook.cleared_log(tank_id, id) is none
        and other_id != id
        and @logbook.cleared_log(tank_id, other_id) is some(other)
        and @spacings.row(tank_id) is some(spacing) {
      contents(spacing).allows(other.work, log.work, log.logged_at - other.logged_at)
    }
  }
}

// If a change alters which tasks a day's rota has, or which are done, then that day isn't over.
spec fn State.keeps_past_rotas(self, before: State, now: Moment) -> Bool {
  every turn: (Text, Date, Text) {
    (tank_id, day, id) = turn
    was_done = before.logbook.is_taken(tank_id, day, id)
    fell = before.tasks.row((tank_id, id)) is some(earlier) and contents(earlier).has_turn_on(day)
    falls = @tasks.row((tank_id, id)) is some(later) and contents(later).has_turn_on(day)
    if @logbook.is_taken(tank_id, day, id) != was_done or (falls != fell and not was_done) {
      @tanks.row(tank_id) is some(tank) and day >= contents(tank).local_time(now).date
    }
  }
}

pub proof fn new_logbook_matches_history() { claim State {}.logbook.matches_history() }

fn is_private_to<T: Copy + Owned>(tank_id: Str, row: Private<T>?) -> Bool {
  if row is some(stored) { stored.owner == tank_id } else { true }
}
