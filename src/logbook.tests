// These tests tamper with the private tables, which `add` never does, to show that the rules
// notice.
import ./dosing { Dose }

const day = time.date(Moment.epoch())

const first = Entry {
  tank: "reef",
  key: "1",
  task: "iron",
  day,
  work: :dose(Dose { additive: "iron", amount: 3 }),
  member: "sam",
  member_name: "sam",
  logged_at: Moment.epoch(),
  outcome: :cleared,
}

// Returns a logbook that has one log, before and after the edit.
fn edited(make_edit: fn(edit Logbook)) -> (Logbook, Logbook) {
  var before = Logbook.empty()
  before.add("log", first)
  var after = copy before
  make_edit(edit after)
  (before, after)
}

test "a log can't be removed or rewritten" {
  (before, after) = edited(book => if each(true, false) {
    book.history.remove(("reef", "log"))
  } else {
    book.history.put(("reef", "log"), Entry { ..first, outcome: :too_early })
  })

  expect not after.keeps_history(before)
}

test "a log can't be slipped into the history alone" {
  (before, after) = edited(book => book.history.put(("reef", "new"), first))
  expect not after.clears_once(before)
  expect not after.counts_once(before)
  expect not after.adds_up(before)
}

test "a task's place, a key's place and a total can't be given up" {
  (before, after) = edited(book => {
    book.cleared.remove(("reef", day, "iron"))
    book.receipts.remove(("sam", "reef", "1"))
    book.totals.put(("reef", day, "iron"), 0)
  })

  expect not after.clears_once(before)
  expect not after.counts_once(before)
  expect not after.adds_up(before)
}
