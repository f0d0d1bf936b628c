// The stored data, and the rules that every change to it has to pass.
import time { Date }
import tzdata
import zone { LocalTime }
import server/private_rows { Private }
import server/saved_state { Tx }
import server/store
import ./clearance { Outcome }
import ./dosing { Additive, Amount, Dose }
import ./timing { Task, Work }

pub type Name = Text where 1 <= it.char_count() <= 80

// `owner` is a member's id, and `time_zone` is an IANA name.
pub data Tank { owner: Text, name: Name, time_zone: Text }

pub fn Tank.local_time(self, moment: Moment) -> LocalTime {
  time_zone = tzdata.load(@time_zone) else panic("a tank's time zone was checked when it was added")
  time_zone.to_local(moment)
}

pub data TankIndexes { owner: store.Index<Text> }

pub TankIndexes is store.Indexes<Text, Private<Tank>> {
  fn add_keys(edit self, _id: Text, tank: Private<Tank>) {
    @owner.add(tank.read_for_index(@owner).owner)
  }
}

// A sitter's window. It's open from `starts`, and closed again at `ends`.
pub data Visit { sitter_name: Text, starts: Moment, ends: Moment }

pub data VisitIndexes { sitter: store.Index<Text> }

pub VisitIndexes is store.Indexes<(Text, Text), Private<Visit>> {
  fn add_keys(edit self, key: (Text, Text), _visit: Private<Visit>) { @sitter.add(key.1) }
}

// A log, and the answer that it got. `key` is its idempotency key, and `day` is the local day that
// it was for.
pub data Entry {
  key: Text,
  task: Text,
  day: Date,
  work: Work,
  member: Text,
  member_name: Text,
  logged_at: Moment,
  outcome: Outcome,
}

fn Entry.cleared_dose(self) -> Dose? {
  if @outcome is :cleared and @work is :dose(dose) { dose } else { none }
}

pub data EntryIndexes { member: store.Index<Text> }

pub EntryIndexes is store.Indexes<(Text, Text), Private<Entry>> {
  fn add_keys(edit self, _key: (Text, Text), entry: Private<Entry>) {
    @member.add(entry.read_for_index(@member).member)
  }
}

// Every row is private to its tank: its `Private.owner` is the tank's id, and not a member's. So
// looking inside one takes a Viewer for that tank, from access.stet.
pub type State {
  pub tanks: store.Table<Text, Private<Tank>, store.InMemory, TankIndexes> = store.Table(),

  // By tank and sitter.
  pub visits: store.Table<(Text, Text), Private<Visit>, store.InMemory, VisitIndexes> =
    store.Table(),

  // By tank and name.
  pub additives: store.Table<(Text, Text), Private<Additive>> = store.Table(),

  // By tank and id.
  pub tasks: store.Table<(Text, Text), Private<Task>> = store.Table(),

  // By tank and id, which is in the order that the logs were answered.
  pub history: store.Table<(Text, Text), Private<Entry>, store.InMemory, EntryIndexes> =
    store.Table(),

  // The id of the log that was cleared, by tank, day and task.
  pub cleared: store.Table<(Text, Date, Text), Private<Text>> = store.Table(),

  // The id of each log, by tank, member and idempotency key.
  pub receipts: store.Table<(Text, Text, Text), Private<Text>> = store.Table(),

  // The sum of the cleared doses, by tank, day and additive.
  pub totals: store.Table<(Text, Date, Text), Private<Amount>> = store.Table(),
}

pub State is store.Tables

pub const database = saved_state.Database<State>.new()

// Looks inside a row of any tank. main.stet lists the only functions that may lead here.
fn unlocked<T: Copy + Owned>(stored: Private<T>) -> T {
  stored.read(private_rows.read_as(stored.owner)) else panic("a row can be read for its own tank")
}

// The same, for claims.
pub spec fn contents<T: Copy + Owned>(stored: Private<T>) -> T { unlocked(stored) }

pub fn State.is_owner(self, member: Str, tank_id: Str) -> Bool {
  @tanks.get(tank_id) is some(tank) and unlocked(tank).owner == member
}

pub fn State.is_sitting(self, member: Str, tank_id: Str, now: Moment) -> Bool {
  visit = unlocked(@visits.get((tank_id, member)) else return false)
  visit.starts <= now < visit.ends
}

pub State is saved_state.Stored {
  keeps_members = true

  // This runs after every change, whichever route made it. If a rule is broken, nothing is saved.
  fn rules(before: State, after: State, edit tx: Tx) {
    // A new table won't compile until it's listed here.
    State { tanks, visits, additives, tasks, history, cleared, receipts, totals } = after

    // A new time zone would move midnight, and so could start a day's totals again.
    tank_is_fixed = tx.keeps_rule(
      "a tank keeps its owner and its time zone",
      tanks.all_old_rows(before.tanks, _ => false),
    )
    proved require tank_is_fixed

    tank_is_own = tx.keeps_rule(
      "a tank belongs to the member who added it",
      tanks.all_changes(before.tanks, (id, _, tank) => {
        tank?.owner == id and after.is_owner(tx.user_id, id)
      }),
    )
    proved require tank_is_own

    owner_sets_visits = tx.keeps_rule(
      "only its owner can change a tank's sitters",
      visits.all_changes(
        before.visits,
        ((tank_id, _), _, _) => after.is_owner(tx.user_id, tank_id),
      ),
    )
    proved require owner_sets_visits

    owner_sets_ceilings = tx.keeps_rule(
      "only its owner can change a tank's ceilings",
      additives.all_changes(before.additives, (key, _, _) => after.is_owner(tx.user_id, key.0)),
    )
    proved require owner_sets_ceilings

    // Tasks and totals are in that unit.
    unit_is_fixed = tx.keeps_rule(
      "an additive stays, and keeps its unit",
      additives.all_changes(before.additives, (_, old_row, new_row) => {
        earlier = unlocked(old_row else return true)
        new_row is some(later) and unlocked(later).unit == earlier.unit
      }),
    )
    proved require unit_is_fixed

    owner_sets_tasks = tx.keeps_rule(
      "only its owner can change a tank's schedule",
      tasks.all_changes(before.tasks, (key, _, _) => after.is_owner(tx.user_id, key.0)),
    )
    proved require owner_sets_tasks

    history_is_fixed = tx.keeps_rule(
      "a log is never changed or removed",
      history.all_old_rows(before.history, _ => false),
    )
    proved require history_is_fixed

    logged_in_window = tx.keeps_rule(
      "a log is the caller's, who is the tank's owner or a sitter in their window",
      all_new_entries(before, after, ((tank_id, _), entry) => {
        entry.member == tx.user_id
          and entry.logged_at == tx.now
          and (before.is_owner(tx.user_id, tank_id)
            or before.is_sitting(tx.user_id, tank_id, tx.now))
      }),
    )
    proved require logged_in_window

    // A cleared log has to take its task's place for the day, which is never given up.
    cleared_once = tx.keeps_rule(
      "only one log is cleared for a task on a day",
      cleared.all_old_rows(before.cleared, _ => false)
        and all_new_entries(before, after, ((tank_id, id), entry) => {
          entry.outcome is not :cleared
            or is_first_taken_by(id, before.cleared, cleared, (tank_id, entry.day, entry.task))
        }),
    )
    proved require cleared_once

    counted_once = tx.keeps_rule(
      "only one log is stored for a member's key",
      receipts.all_old_rows(before.receipts, _ => false)
        and all_new_entries(before, after, ((tank_id, id), entry) => {
          is_first_taken_by(id, before.receipts, receipts, (tank_id, entry.member, entry.key))
        }),
    )
    proved require counted_once

    cleared_as_scheduled = tx.keeps_rule(
      "a cleared log is for its task's work, on the tank's local day",
      all_new_entries(before, after, ((tank_id, _), entry) => {
        if entry.outcome is not :cleared { return true }
        tank = unlocked(tanks.get(tank_id) else return false)
        task = unlocked(tasks.get((tank_id, entry.task)) else return false)
        entry.work == task.work and entry.day == tank.local_time(tx.now).date
      }),
    )
    proved require cleared_as_scheduled

    // The ceiling takes two rules. The first keeps each total right, and the second limits it.
    totals_add_up = tx.keeps_rule(
      "a day's total is the sum of everyone's cleared doses",
      history.totals_match(
        before.history,
        key: row => (row.owner, unlocked(row).day, unlocked(row).cleared_dose()?.additive else ""),
        amount: row => if unlocked(row).cleared_dose() is some(dose) {
          dose.amount.units
        } else {
          0
        },
        totals: totals,
        totals_before: before.totals,
        total: total => unlocked(total).units,
      ),
    )
    proved require totals_add_up

    within_ceiling = tx.keeps_rule(
      "no dose takes a day's total past the ceiling",
      totals.all_changes(before.totals, ((tank_id, _, name), _, row) => {
        total = unlocked(row else return false)
        additives.get((tank_id, name)) is some(additive)
          and total <= unlocked(additive).daily_ceiling
      }),
    )
    proved require within_ceiling

    rows_are_private = tx.keeps_rule(
      "a row is private to the tank that it's filed under",
      visits.all_changes(before.visits, (key, _, row) => is_private_to(key.0, row))
        and additives.all_changes(before.additives, (key, _, row) => is_private_to(key.0, row))
        and tasks.all_changes(before.tasks, (key, _, row) => is_private_to(key.0, row))
        and history.all_changes(before.history, (key, _, row) => is_private_to(key.0, row))
        and cleared.all_changes(before.cleared, (key, _, row) => is_private_to(key.0, row))
        and receipts.all_changes(before.receipts, (key, _, row) => is_private_to(key.0, row))
        and totals.all_changes(before.totals, (key, _, row) => is_private_to(key.0, row)),
    )
    proved require rows_are_private

    // A request may go over a quota, so these aren't rules to prove. It gets 409 and the message.
    tx.guard_rule(
      "a member has at most 100 tanks",
      tanks.count_by(it => it.owner, tx.user_id) <= 100,
      message: "You can have at most 100 tanks.",
    )
    tx.guard_rule(
      "a tank has at most 100 sitters",
      visits.all_changes(before.visits, (key, _, _) => visits.count_under(key.0) <= 100),
      message: "A tank can have at most 100 sitters.",
    )
    tx.guard_rule(
      "a tank has at most 100 additives",
      additives.all_changes(before.additives, (key, _, _) => additives.count_under(key.0) <= 100),
      message: "A tank can have at most 100 additives.",
    )
    tx.guard_rule(
      "a tank has at most 1,000 tasks",
      tasks.all_changes(before.tasks, (key, _, _) => tasks.count_under(key.0) <= 1_000),
      message: "A tank can have at most 1,000 tasks.",
    )

    // This is for each member and not each tank, so that one sitter can't use up another's logs.
    tx.guard_rule(
      "a member has at most 100,000 logs",
      history.count_by(it => it.member, tx.user_id) <= 100_000,
      message: "You can have at most 100,000 logs.",
    )
  }
}

fn is_private_to<T: Copy + Owned>(tank_id: Str, row: Private<T>?) -> Bool {
  if row is some(stored) { stored.owner == tank_id } else { true }
}

// Tests each entry that a change adds or edits. `holds` is also given its key.
inline fn all_new_entries(
  before: State,
  after: State,
  holds: fn((Text, Text), Entry) -> Bool,
) -> Bool {
  after.history.all_changes(before.history, (key, _, row) => {
    if row is some(stored) { holds(key, unlocked(stored)) } else { true }
  })
}

// Whether `place` was free before a change, and holds this log's id after it.
inline fn is_first_taken_by<K: store.SavedKey>(
  log_id: Str,
  before: store.Table<K, Private<Text>>,
  after: store.Table<K, Private<Text>>,
  place: K,
) -> Bool {
  not before.has(place) and after.get(place) is some(holder) and unlocked(holder) == log_id
}
