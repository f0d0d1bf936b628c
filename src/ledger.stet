// What's proved about the whole history, and not just about one change. Nothing here runs.
part of logbook

// A tank, one of its local days, and an additive.
pub type Allowance = (Text, Date, Text)

// The sum of everyone's cleared doses in the history, in thousandths.
pub spec fn Logbook.given(self, allowance: Allowance) -> Int {
  @history.sum(entry => entry.units_toward(allowance))
}

spec fn Entry.units_toward(self, allowance: Allowance) -> Int {
  :dose(dose) = @work else return 0
  if @outcome is :cleared and (@tank, @day, dose.additive) == allowance {
    dose.amount.units
  } else {
    0
  }
}

// Whether the tables that answers are looked up in say just what the history does. A new logbook
// starts out so, and `State.rules` proves that every change keeps it so.
pub spec fn Logbook.matches_history(self) -> Bool {
  @has_right_totals() and @has_every_log() and @has_no_stray_clearance() and @has_no_stray_receipt()
}

spec fn Logbook.has_right_totals(self) -> Bool {
  every allowance: Allowance {
    @used(allowance.0, allowance.1, allowance.2) == @given(allowance)
  }
}

spec fn Logbook.has_every_log(self) -> Bool {
  every key: (Text, Text) {
    if @history.row(key) is some(entry) {
      entry.tank == key.0
        and @receipts.row((entry.member, entry.tank, entry.key)) == key.1
        and if entry.outcome is :cleared {
          @cleared.row((entry.tank, entry.day, entry.task)) == key.1
        }
    }
  }
}

spec fn Logbook.has_no_stray_clearance(self) -> Bool {
  every place: (Text, Date, Text) {
    if @cleared.row(place) is some(id) {
      @history.row((place.0, id)) is some(entry)
        and entry.outcome is :cleared
        and (entry.tank, entry.day, entry.task) == place
    }
  }
}

spec fn Logbook.has_no_stray_receipt(self) -> Bool {
  every place: (Text, Text, Text) {
    if @receipts.row(place) is some(id) {
      @history.row((place.1, id)) is some(entry) and (entry.member, entry.tank, entry.key) == place
    }
  }
}

// No two logs in the history share a sender's key, or were both cleared for one task on one day.
pub proof fn nothing_counts_twice(logbook: Logbook, one: (Text, Text), other: (Text, Text)) {
  require logbook.matches_history(), one != other

  claim if logbook.history.row(one) is some(a)
      and logbook.history.row(other) is some(b)
      and a.tank == b.tank {
    (a.member, a.key) != (b.member, b.key)
      and if a.outcome is :cleared and b.outcome is :cleared { (a.day, a.task) != (b.day, b.task) }
  }
}
