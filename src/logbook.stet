// Every log that has been answered, and what's worked out from those logs.
part ledger

import time { Date }
import server/private_rows { Reader }
import server/store
import ./clearance { Outcome }
import ./dosing { Amount }
import ./work { Work }

// A log, and the answer that it got. `key` is its idempotency key, and `day` is the local day that
// it was for.
pub data Entry {
  tank: Text,
  key: Text,
  task: Text,
  day: Date,
  work: Work,
  member: Text,
  member_name: Text,
  logged_at: Moment,
  outcome: Outcome,
  wait_until: Moment? = none,  // Only a log that was too soon has this.
}

// The cleared logs, by tank, `Work.kind` and time. An index is built at each start, so it also has
// the logs that older releases stored.
pub data HistoryIndexes { cleared_at: store.Index<(Text, Text, Moment)> }

pub HistoryIndexes is store.Indexes<(Text, Text), Entry> {
  fn add_keys(edit self, key: (Text, Text), entry: Entry) {
    if entry.outcome is :cleared { @cleared_at.add((key.0, entry.work.kind(), entry.logged_at)) }
  }
}

// The tables are private, so that they only change together, and so that reading a tank's rows
// takes a Reader for that tank.
pub type Logbook {
  // By tank and id, which is in the order that the logs were answered.
  history: store.Table<(Text, Text), Entry, store.InMemory, HistoryIndexes> = store.Table(),

  // The id of the log that was cleared, by tank, day and task.
  cleared: store.Table<(Text, Date, Text), Text> = store.Table(),

  // The id of each log, by member, tank and idempotency key.
  receipts: store.Table<(Text, Text, Text), Text> = store.Table(),

  // The sum of the cleared doses, by tank, day and additive.
  totals: store.Table<(Text, Date, Text), Amount> = store.Table(),
}

pub Logbook is store.Tables

pub fn Logbook.empty() -> Logbook { Logbook {} }

// This refuses nothing. The caller decides the outcome, and `State.rules` checks it.
pub fn Logbook.add(edit self, id: Str, entry: Entry) {
  @history.insert((entry.tank, id), entry)
  @receipts.put((entry.member, entry.tank, entry.key), id)
  if entry.outcome is not :cleared { return }

  @cleared.put((entry.tank, entry.day, entry.task), id)
  if entry.work is :dose(dose) {
    place = (entry.tank, entry.day, dose.additive)
    total: Amount = (@totals.get(place) else 0) + dose.amount
    @totals.put(place, total)
  }
}

// Returns the id and the entry of the log that a member sent under this key.
pub fn Logbook.sent_with(self, tank: Reader, member: Str, key: Str) -> (Text, Entry)? {
  id = try @receipts.get((member, tank.owner, key))
  (id, @entry(tank, id))
}

// The same, for claims.
pub spec fn Logbook.original(self, tank_id: Str, member: Str, key: Str) -> (Text, Entry)? {
  id = try @receipts.row((member, tank_id, key))
  (id, try @history.row((tank_id, id)))
}

pub fn Logbook.cleared_for(self, tank: Reader, day: Date, task_id: Str) -> Entry? {
  @entry(tank, try @cleared.get((tank.owner, day, task_id)))
}

// Whether there is one, for claims.
pub spec fn Logbook.is_taken(self, tank_id: Str, day: Date, task_id: Str) -> Bool {
  @cleared.row((tank_id, day, task_id)) is not none
}

// Returns when anyone was last cleared for this kind of work.
pub fn Logbook.last_cleared(self, tank: Reader, kind: Str) -> Moment? {
  claim every id: Text {
    if @cleared_at(tank.owner, kind, id) is some(moment) { result is some(last) and moment <= last }
  }

  claim if result is not none {
    any id: Text { @cleared_at(tank.owner, kind, id) == result }
  }

  newest =
    @history.all_by(it => it.cleared_at).under((tank.owner, kind)).reversed().limit(1).to_list()
  (try newest.first()).1.logged_at
}

// The log with this id, if it was cleared, for claims.
pub spec fn Logbook.cleared_log(self, tank_id: Str, id: Str) -> Entry? {
  entry = try @history.row((tank_id, id))
  if entry.outcome is :cleared { entry } else { none }
}

// Its time, if it was for this kind of work.
pub spec fn Logbook.cleared_at(self, tank_id: Str, kind: Str, id: Str) -> Moment? {
  entry = try @cleared_log(tank_id, id)
  if entry.work.kind() == kind { entry.logged_at } else { none }
}

fn Logbook.entry(self, tank: Reader, id: Str) -> Entry {
  @history.get((tank.owner, id)) else panic("a log is never removed")
}

pub fn Logbook.total(self, tank: Reader, day: Date, additive: Str) -> Amount {
  @totals.get((tank.owner, day, additive)) else 0
}

// The same, for claims, in thousandths.
pub spec fn Logbook.used(self, tank_id: Str, day: Date, additive: Str) -> Int {
  @totals.row((tank_id, day, additive))?.units else 0
}

// The newest come first, each with its id.
pub fn Logbook.page(self, tank: Reader, cursor: Str, limit: Int) -> store.Page<(Text, Entry)> {
  rows = @history.all().under(tank.owner).reversed()
  rows.page<(Text, Entry)>(cursor, limit, ((_, id), entry) => (id, entry))
}

pub fn Logbook.count_sent_by(self, member: Str) -> Int { @receipts.count_under(member) }

// The rest are for `State.rules`. Each compares the logbook with how it was before a change.

pub inline fn Logbook.all_new_entries(
  self,
  before: Logbook,
  holds: fn(Text, Entry) -> Bool,
) -> Bool {
  @history.all_changes(before.history, ((tank_id, id), _, row) => {
    if row is some(entry) { entry.tank == tank_id and holds(id, entry) } else { true }
  })
}

// `holds` is given the tank's id, the additive and its new total.
pub inline fn Logbook.all_new_totals(
  self,
  before: Logbook,
  holds: fn(Text, Text, Amount) -> Bool,
) -> Bool {
  @totals.all_changes(before.totals, ((tank_id, _, additive), _, row) => {
    row is some(total) and holds(tank_id, additive, total)
  })
}

pub inline fn Logbook.keeps_history(self, before: Logbook) -> Bool {
  @history.all_old_rows(before.history, _ => false)
}

// A cleared log has to take its task's place for the day, which is never given up.
pub inline fn Logbook.clears_once(self, before: Logbook) -> Bool {
  @cleared.all_old_rows(before.cleared, _ => false) and @all_new_entries(before, (id, entry) => {
    place = (entry.tank, entry.day, entry.task)
    entry.outcome is not :cleared or (not before.cleared.has(place) and @cleared.get(place) == id)
  })
}

// Likewise, every log has to take its key's place.
pub inline fn Logbook.counts_once(self, before: Logbook) -> Bool {
  @receipts.all_old_rows(before.receipts, _ => false) and @all_new_entries(before, (id, entry) => {
    place = (entry.member, entry.tank, entry.key)
    not before.receipts.has(place) and @receipts.get(place) == id
  })
}

pub inline fn Logbook.adds_up(self, before: Logbook) -> Bool {
  @history.totals_match(
    before.history,
    key: entry => (
      entry.tank,
      entry.day,
      if entry.work is :dose(dose) { dose.additive } else { "" },
    ),
    amount: entry => if entry.outcome is :cleared and entry.work is :dose(dose) {
      dose.amount.units
    } else {
      0
    },
    totals: @totals,
    totals_before: before.totals,
    total: total => total.units,
  )
}
