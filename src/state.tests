// These tests break each rule in `State.rules` on purpose. The routes never do, so nothing else
// would notice if a rule were weakened or removed.

import ./dosing { Amount, Dose, DoseAmount, Unit }
import ./gaps { Gap }
import ./logbook { Entry }
import ./work { Work }

const noon = Moment.from_seconds(1_803_902_400)  // 2027-03-01, in UTC

fn put_tank(edit state: State, id: Str, owner: Str, time_zone: Str = "UTC") {
  state.tanks.put(id, Private(id, Tank { owner, name: "Reef", time_zone }))
}

fn put_visit(edit state: State, sitter: Str, private_to: Str = "reef") {
  visit = Visit { sitter_name: sitter, starts: noon - 1h, ends: noon + 1h }
  state.visits.put(("reef", sitter), Private(private_to, visit))
}

fn put_additive(edit state: State, name: Str, unit: Unit = "ml") {
  state.additives.put(("reef", name), Private("reef", Additive { unit, daily_ceiling: 5 }))
}

fn iron(amount: DoseAmount) -> Work { :dose(Dose { additive: "iron", amount }) }

const daily_dose = Task { work: iron(3), at: time.time_of_day(noon), first_day: time.date(noon) }
const ends_today = Task { ..daily_dose, last_day: time.date(noon) }

fn put_task(edit state: State, id: Str, task: Task = daily_dose) {
  state.tasks.put(("reef", id), Private("reef", task))
}

// Each number gives a dose at a time of its own, just before noon.
fn other_dose(number: Int) -> Task {
  Task { ..daily_dose, at: time.time_of_day(noon - 1s * number) }
}

fn entry_by(member: Str, task: Str) -> Entry {
  Entry {
    tank: "reef",
    key: "{member} {task}",
    task,
    day: time.date(noon),
    work: iron(3),
    member,
    member_name: member,
    logged_at: noon,
    outcome: :cleared,
  }
}

fn put_entry(edit state: State, id: Str, entry: Entry) { state.logbook.add(id, entry) }

// Ann has a tank, whose id is "reef". Sam sits for it from an hour before noon to an hour after.
// It may have 5 ml of iron a day, and has two doses of 3 ml. Sam is cleared for the first. They're
// twins, as an older release could have stored.
fn sample() -> State {
  var state = State {}
  put_tank(edit state, "reef", "ann")
  put_visit(edit state, "sam")
  put_additive(edit state, "iron")
  for id in ["first", "second"] { put_task(edit state, id) }
  put_entry(edit state, "log", entry_by("sam", "first"))
  state
}

// Returns the first rule that's broken when `member` makes this edit to the sample, or else "".
fn broken_rule(member: Str, make_edit: fn(edit State), now: Moment = noon) -> Text {
  broken_rule_from(sample(), member, make_edit, now)
}

fn broken_rule_from(before: State, member: Str, make_edit: fn(edit State), now: Moment) -> Text {
  var after = copy before, tx = saved_state.fake_tx(member, now)
  make_edit(edit after)
  saved_state.run_rules(before, after, edit tx)
  if tx.broken_rule is some(broken) { "{broken.text()}" } else { "" }
}

test "a tank keeps its owner and its time zone" {
  rule = "a tank keeps its owner and its time zone"
  expect broken_rule("bo", state => put_tank(edit state, "reef", "bo")) == rule
  expect broken_rule("ann", state => put_tank(edit state, "reef", "ann", "Asia/Tokyo")) == rule
  expect broken_rule("ann", state => state.tanks.remove("reef")) == rule
}

test "a tank belongs to the member who added it" {
  expect broken_rule("bo", state => put_tank(edit state, "pond", "bo")) == ""
  expect broken_rule("bo", state => put_tank(edit state, "pond", "ann"))
    == "a tank belongs to the member who added it"

  misfiled = Private("reef", Tank { owner: "bo", name: "Pond", time_zone: "UTC" })
  expect broken_rule("bo", state => state.tanks.put("pond", misfiled))
    == "a tank belongs to the member who added it"
}

test "a member has at most 100 tanks" {
  expect broken_rule("bo", state => for i in 0..100 { put_tank(edit state, "{i}", "bo") }) == ""
  expect broken_rule("bo", state => for i in 0..101 { put_tank(edit state, "{i}", "bo") })
    == "You can have at most 100 tanks."
}

test "only its owner can change a tank's sitters" {
  rule = "only its owner can change a tank's sitters"
  expect broken_rule("ann", state => put_visit(edit state, "tia")) == ""
  expect broken_rule("sam", state => put_visit(edit state, "tia")) == rule
  expect broken_rule("bo", state => state.visits.remove(("reef", "sam"))) == rule
}

test "booking a later visit never ends a window that's open" {
  rule = "booking a later visit never ends a window that's open"
  for (now, starts, broken) in [
    (noon, noon, ""),
    (noon, noon + 1us, rule),
    (noon - 61m, noon + 24h, ""),
    (noon - 1h, noon + 24h, rule),
    (noon + 59m, noon + 24h, rule),
    (noon + 1h, noon + 24h, ""),
  ] {
    visit = Private("reef", Visit { sitter_name: "sam", starts, ends: noon + 48h })
    expect broken_rule("ann", state => state.visits.put(("reef", "sam"), visit), now) == broken
    expect broken_rule("ann", state => state.visits.put(("reef", "tia"), visit), now) == ""
  }
}

test "a row is private to the tank that it's filed under" {
  rule = "a row is private to the tank that it's filed under"
  (lime, task) =
    (Private("pond", Additive { unit: "ml", daily_ceiling: 5 }), Private("pond", daily_dose))
  expect broken_rule("ann", state => put_visit(edit state, "tia", private_to: "pond")) == rule
  expect broken_rule("ann", state => state.additives.put(("reef", "lime"), lime)) == rule
  expect broken_rule("ann", state => state.tasks.put(("reef", "extra"), task)) == rule
  expect broken_rule("ann", state => state.spacings.put("reef", Private("pond", Spacing {})))
    == rule
}

test "a tank has at most 100 sitters" {
  expect broken_rule("ann", state => for i in 1..100 { put_visit(edit state, "{i}") }) == ""
  expect broken_rule("ann", state => for i in 1..101 { put_visit(edit state, "{i}") })
    == "A tank can have at most 100 sitters."
}

test "only its owner can change a tank's ceilings" {
  expect broken_rule("ann", state => put_additive(edit state, "lime")) == ""
  expect broken_rule("sam", state => put_additive(edit state, "lime"))
    == "only its owner can change a tank's ceilings"
}

test "an additive stays, and keeps its unit" {
  rule = "an additive stays, and keeps its unit"
  expect broken_rule("ann", state => put_additive(edit state, "iron", "drops")) == rule
  expect broken_rule("ann", state => state.additives.remove(("reef", "iron"))) == rule
}

test "a tank has at most 100 additives" {
  expect broken_rule("ann", state => for i in 1..100 { put_additive(edit state, "{i}") }) == ""
  expect broken_rule("ann", state => for i in 1..101 { put_additive(edit state, "{i}") })
    == "A tank can have at most 100 additives."
}

test "only its owner can change a tank's spacing" {
  row = Private("reef", Spacing { feed_minutes: 60 })
  expect broken_rule("ann", state => state.spacings.put("reef", row)) == ""
  expect broken_rule("sam", state => state.spacings.put("reef", row))
    == "only its owner can change a tank's spacing"
}

test "only its owner can change a tank's schedule" {
  expect broken_rule("ann", state => put_task(edit state, "extra", other_dose(1))) == ""
  expect broken_rule("sam", state => put_task(edit state, "extra", other_dose(1)))
    == "only its owner can change a tank's schedule"

  expect broken_rule("ann", state => put_task(edit state, "second", ends_today)) == ""
  expect broken_rule("sam", state => put_task(edit state, "second", ends_today))
    == "only its owner can change a tank's schedule"
}

const task_is_fixed = "a task is only added or canceled from today on, or given another last day"

test "a task is never rewritten or removed, even as it's canceled or given a last day" {
  expect broken_rule("ann", state => state.tasks.remove(("reef", "second"))) == task_is_fixed

  task = each(daily_dose, ends_today, Task { ..daily_dose, canceled_on: time.date(noon) })
  for rewritten in [
    Task { ..task, work: iron(1) },
    Task { ..task, at: time.time_of_day(noon + 1h) },
    Task { ..task, first_day: time.date(noon + 24h) },
    Task { ..task, until: time.time_of_day(noon + 1h) },
    Task { ..task, every_days: 2 },
  ] {
    expect broken_rule("ann", state => put_task(edit state, "second", rewritten)) == task_is_fixed
  }
}

test "a task keeps its last day as it's canceled, and afterward" {
  var before = sample()
  if each(true, false) {
    put_task(edit before, "second", Task { ..daily_dose, canceled_on: time.date(noon) })
  }

  task = Task { ..ends_today, canceled_on: time.date(noon) }
  expect broken_rule_from(before, "ann", state => put_task(edit state, "second", task), noon)
    == task_is_fixed
}

// Returns the rule that's broken when Ann moves a task's last day, on the day `today`. Each day
// counts from the sample's.
fn moving_last_day(id: Str, from: Int, to: Int, today: Int, task: Task = other_dose(1)) -> Text {
  var before = sample()
  put_task(edit before, id, Task { ..task, last_day: time.date(noon + 24h * from) })
  changed = Task { ..task, last_day: time.date(noon + 24h * to) }
  broken_rule_from(before, "ann", state => put_task(edit state, id, changed), noon + 24h * today)
}

test "a new last day leaves the rota of each day that's over as it was" {
  rule = "a new last day leaves the rota of each day that's over as it was"
  expect moving_last_day("second", from: 5, to: 1, today: 2) == ""
  expect moving_last_day("second", from: 5, to: 0, today: 2) == rule
  expect moving_last_day("second", from: 1, to: 5, today: 2) == ""
  expect moving_last_day("second", from: 0, to: 5, today: 2) == rule

  // Only the first was done on the sample's day.
  task = Task { ..other_dose(1), first_day: time.date(noon - 24h) }
  for (from, to) in [(0, -1), (-1, 0)] {
    expect moving_last_day("first", from, to, 1, task) == ""
    expect moving_last_day("second", from, to, 1, task) == rule
  }
}

test "a task is canceled once, on the day that's recorded" {
  for (moment, broken) in [(noon - 24h, task_is_fixed), (noon, ""), (noon + 24h, task_is_fixed)] {
    task = Task { ..daily_dose, canceled_on: time.date(moment) }
    expect broken_rule("ann", state => put_task(edit state, "second", task)) == broken
  }

  var canceled = sample()
  put_task(edit canceled, "second", Task { ..daily_dose, canceled_on: time.date(noon) })
  tomorrow = noon + 24h
  for task in [daily_dose, Task { ..daily_dose, canceled_on: time.date(tomorrow) }] {
    expect broken_rule_from(
      canceled,
      "ann",
      state => put_task(edit state, "second", task),
      tomorrow,
    ) == task_is_fixed
  }
}

test "a task can't be added for a day that's over at the tank" {
  // At noon in UTC, it's already the next day in Auckland.
  for (time_zone, broken) in [("UTC", ""), ("Pacific/Auckland", task_is_fixed)] {
    var before = sample()
    put_tank(edit before, "reef", "ann", time_zone)
    expect broken_rule_from(
      before,
      "ann",
      state => put_task(edit state, "extra", other_dose(1)),
      noon,
    ) == broken
  }
}

test "a dose is only scheduled if its additive has a ceiling that it fits" {
  rule = "a dose is only scheduled if its additive has a ceiling that it fits"
  lime = Work.dose(Dose { additive: "lime", amount: 1 })
  for (work, broken) in [(lime, rule), (iron(5), ""), (iron(5.001), rule)] {
    task = Task { ..other_dose(1), work }
    expect broken_rule("ann", state => put_task(edit state, "extra", task)) == broken
  }
}

test "a new task never shares a day's rota with a twin" {
  rule = "a new task never shares a day's rota with a twin"
  expect broken_rule("ann", state => put_task(edit state, "extra")) == rule
  expect broken_rule(
    "ann",
    state => for id in ["a", "b"] { put_task(edit state, id, other_dose(1)) },
  ) == rule

  // With both canceled, the first is still on today's rota, since it was done.
  var canceled = sample()
  for id in ["first", "second"] {
    put_task(edit canceled, id, Task { ..daily_dose, canceled_on: time.date(noon) })
  }

  for (first_day, broken) in [(noon, rule), (noon + 24h, "")] {
    task = Task { ..daily_dose, work: iron(1), first_day: time.date(first_day) }
    expect broken_rule_from(canceled, "ann", state => put_task(edit state, "extra", task), noon)
      == broken
  }
}

test "twins that are already stored can still be cleared or canceled" {
  canceled = Task { ..daily_dose, canceled_on: time.date(noon) }
  expect broken_rule("ann", state => put_task(edit state, "second", canceled)) == ""
  expect broken_rule("ann", state => clear_second_dose(edit state, 6)) == ""
}

test "a new last day never puts a task on a rota that has its twin" {
  rule = "a new last day never puts a task on a rota that has its twin"
  expect moving_last_day("second", from: 3, to: 4, today: 0, task: daily_dose) == rule

  // Stored twins may keep the days that they share.
  weekly = Task { ..daily_dose, every_days: 7 }
  for (to, broken) in [(0, ""), (7, ""), (13, ""), (14, rule)] {
    expect moving_last_day("second", 7, to, 0, weekly) == broken
  }

  // That includes a day on which one was done, though it's after its last.
  task = Task { ..daily_dose, first_day: time.date(noon - 24h) }
  for today in [0, 1] { expect moving_last_day("first", -1, 0, today, task) == "" }
  expect moving_last_day("second", -1, 0, 0, task) == rule
}

test "a tank has at most 1,000 tasks" {
  expect broken_rule(
    "ann",
    state => for i in 2..1_000 { put_task(edit state, "{i}", other_dose(i)) },
  ) == ""
  expect broken_rule(
    "ann",
    state => for i in 2..1_001 { put_task(edit state, "{i}", other_dose(i)) },
  ) == "A tank can have at most 1,000 tasks."
}

fn refusal_of(member: Str) -> Entry {
  Entry { ..entry_by(member, "first"), key: "again", outcome: :already_logged }
}

test "a log is never changed or removed" {
  expect broken_rule("ann", state => state.logbook = Logbook.empty())
    == "a log is never changed or removed"
}

test "a log is the caller's, who is the tank's owner or a sitter in their window" {
  rule = "a log is the caller's, who is the tank's owner or a sitter in their window"
  expect broken_rule("ann", state => put_entry(edit state, "new", refusal_of("ann"))) == ""
  expect broken_rule("sam", state => put_entry(edit state, "new", refusal_of("ann"))) == rule
  expect broken_rule("bo", state => put_entry(edit state, "new", refusal_of("bo"))) == rule

  backdated = Entry { ..refusal_of("sam"), logged_at: noon - 1m }
  expect broken_rule("sam", state => put_entry(edit state, "new", backdated)) == rule

  for (now, broken) in [(noon - 61m, rule), (noon - 1h, ""), (noon + 59m, ""), (noon + 1h, rule)] {
    entry = Entry { ..refusal_of("sam"), logged_at: now }
    expect broken_rule("sam", state => put_entry(edit state, "new", entry), now) == broken
  }
}

test "only one log is cleared for a task on a day" {
  rule = "only one log is cleared for a task on a day"
  again = entry_by("ann", "first")
  expect broken_rule("ann", state => put_entry(edit state, "new", again)) == rule
  expect broken_rule(
    "ann",
    state => for id in ["a", "b"] { put_entry(edit state, id, entry_by("ann", "second")) },
  ) == rule
}

test "a cleared log is for its task's work, on the tank's local day" {
  entry = entry_by("sam", "second")
  for wrong in [
    Entry { ..entry, work: iron(1) },
    Entry { ..entry, day: time.date(noon + 24h) },
    Entry { ..entry, task: "third" },
  ] {
    expect broken_rule("sam", state => put_entry(edit state, "new", wrong))
      == "a cleared log is for its task's work, on the tank's local day"
  }
}

test "a log is only cleared while its task is open" {
  rule = "a log is only cleared while its task is open"
  task = Task { ..daily_dose, work: iron(1) }
  entry = Entry { ..entry_by("sam", "second"), work: iron(1) }
  for (scheduled, broken) in [
    (Task { ..task, at: time.time_of_day(noon + 60m) }, ""),
    (Task { ..task, at: time.time_of_day(noon + 61m) }, rule),
    (Task { ..task, at: time.time_of_day(noon - 1h), until: time.time_of_day(noon + 1ms) }, ""),
    (Task { ..task, at: time.time_of_day(noon - 1h), until: time.time_of_day(noon) }, rule),
    (Task { ..task, canceled_on: time.date(noon) }, rule),
    (Task { ..task, first_day: time.date(noon - 24h), every_days: 2 }, rule),
  ] {
    var before = sample()
    put_task(edit before, "second", scheduled)
    expect broken_rule_from(before, "sam", state => put_entry(edit state, "new", entry), noon)
      == broken
  }
}

test "only one log is stored for a member's key" {
  rule = "only one log is stored for a member's key"
  resent = Entry { ..refusal_of("sam"), key: "sam first" }
  expect broken_rule("sam", state => put_entry(edit state, "new", resent)) == rule
}

fn clear_second_dose(edit state: State, daily_ceiling: Amount) {
  state.additives.put(("reef", "iron"), Private("reef", Additive { unit: "ml", daily_ceiling }))
  put_entry(edit state, "new", entry_by("ann", "second"))
}

test "no dose takes a day's total past the ceiling" {
  expect broken_rule("ann", state => clear_second_dose(edit state, 6)) == ""
  expect broken_rule("ann", state => clear_second_dose(edit state, 5.999))
    == "no dose takes a day's total past the ceiling"
}

test "a log is only cleared once its waits have ended" {
  var before = sample()
  put_task(edit before, "second", Task { ..daily_dose, work: iron(1) })
  spacing = Spacing { gaps: [Gap { between: ("iron", "iron"), minutes: 30 }] }
  before.spacings.put("reef", Private("reef", spacing))

  rule = "a log is only cleared once its waits have ended"
  for (now, broken) in [(noon, rule), (noon + 30m - 1ms, rule), (noon + 30m, "")] {
    entry = Entry { ..entry_by("ann", "second"), work: iron(1), logged_at: now }
    expect broken_rule_from(before, "ann", state => put_entry(edit state, "new", entry), now)
      == broken
  }
}
