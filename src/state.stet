// The stored data, and the rules that every change to it has to pass. Each table's own rules are in
// rules.stet.
part rules

import time { Date }
import tzdata
import server/private_rows { Private, Reader }
import server/saved_state { Tx }
import server/store
import ./dosing { Additive }
import ./gaps { Spacing }
import ./logbook { Allowance, Logbook }
import ./past
import ./task_changes
import ./timing { Task }
import ./twins
import ./waits
import ./wall_clock { WallClock }

pub type Name = Text where 1 <= it.char_count() <= 80

// `owner` is a member's id, and `time_zone` is an IANA name.
pub data Tank { owner: Text, name: Name, time_zone: Text }

pub fn Tank.local_time(self, moment: Moment) -> WallClock {
  time_zone = tzdata.load(@time_zone) else panic("a tank's time zone was checked when it was added")
  wall_clock.read(time_zone, moment)
}

pub data TankIndexes { owner: store.Index<Text> }

pub TankIndexes is store.Indexes<Text, Private<Tank>> {
  fn add_keys(edit self, _id: Text, tank: Private<Tank>) {
    @owner.add(tank.read_for_index(@owner).owner)
  }
}

// A sitter's window. It's open from `starts`, and closed again at `ends`.
pub data Visit { sitter_name: Text, starts: Moment, ends: Moment }

pub fn Visit.is_open_at(self, now: Moment) -> Bool { @starts <= now < @ends }

pub data VisitIndexes { sitter: store.Index<Text> }

pub VisitIndexes is store.Indexes<(Text, Text), Private<Visit>> {
  fn add_keys(edit self, key: (Text, Text), _visit: Private<Visit>) { @sitter.add(key.1) }
}

// Every row is private to its tank: a `Private` row's `owner` is the tank's id, and not a member's.
// So looking inside one takes a Viewer for that tank, from access.stet.
pub type State {
  pub tanks: store.Table<Text, Private<Tank>, store.InMemory, TankIndexes> = store.Table(),

  // By tank and sitter.
  pub visits: store.Table<(Text, Text), Private<Visit>, store.InMemory, VisitIndexes> =
    store.Table(),

  // By tank and name.
  pub additives: store.Table<(Text, Text), Private<Additive>> = store.Table(),

  // By tank. It has no row until its owner sets one.
  pub spacings: store.Table<Text, Private<Spacing>> = store.Table(),

  // By tank and id.
  pub tasks: store.Table<(Text, Text), Private<Task>> = store.Table(),

  pub logbook: Logbook = Logbook.empty(),
}

pub State is store.Tables

pub const database = saved_state.Database<State>.new()

// Looks inside a row of any tank. main.stet lists the only functions that may lead here.
fn unlocked<T: Copy + Owned>(stored: Private<T>) -> T {
  stored.read(private_rows.read_as(stored.owner)) else panic("a row can be read for its own tank")
}

// The same, for claims.
pub spec fn contents<T: Copy + Owned>(stored: Private<T>) -> T { unlocked(stored) }

pub fn State.is_owner(self, member: Str, tank_id: Str) -> Bool {
  @tanks.get(tank_id) is some(tank) and unlocked(tank).owner == member
}

pub fn State.is_sitting(self, member: Str, tank_id: Str, now: Moment) -> Bool {
  @visits.get((tank_id, member)) is some(visit) and unlocked(visit).is_open_at(now)
}

pub fn State.spacing(self, tank: Reader) -> Spacing {
  stored = @spacings.get(tank.owner) else return Spacing {}
  stored.read(tank) else panic("a row is private to the tank that it's filed under")
}

pub State is saved_state.Stored {
  keeps_members = true

  // This runs after every change, whichever route made it. If a rule is broken, nothing is saved.
  fn rules(before: State, after: State, edit tx: Tx) {
    // A new table won't compile until it's listed here, so that its rules aren't forgotten.
    State { tanks: _, visits: _, additives: _, spacings: _, tasks: _, logbook: _ } = after

    keep_tank_rules(before, after, edit tx)
    keep_visit_rules(before, after, edit tx)
    keep_additive_rules(before, after, edit tx)
    keep_spacing_rules(before, after, edit tx)
    keep_task_rules(before, after, edit tx)
    keep_log_rules(before, after, edit tx)

    // These would read every log, so they're proved and never run. Only tests may skip the proof.
    if not tx.skips_proof {
      proved require if before.logbook.matches_history() { after.logbook.matches_history() }
      proved require if before.logbook.matches_history() { after.adds_no_overdose(before) }
      proved require after.keeps_logs_apart(before)
      proved require after.keeps_past_rotas(before, tx.now)
    }
  }
}

// If a change alters what a day's cleared doses add up to, the sum ends up within the ceiling.
spec fn State.adds_no_overdose(self, before: State) -> Bool {
  every allowance: Allowance {
    if @logbook.given(allowance) != before.logbook.given(allowance) {
      @additives.row((allowance.0, allowance.2)) is some(additive)
        and @logbook.given(allowance) <= contents(additive).daily_ceiling.units
    }
  }
}

// A log that a change clears comes as long after every other that's cleared at its tank as the
// spacing asks, even one in the same change. This shares nothing with the search in waits.stet.
spec fn State.keeps_logs_apart(self, before: State) -> Bool {
  every ids: (Text, Text, Text) {
    (tank_id, id, other_id) = ids
    if @logbook.cleared_log(tank_id, id) is some(log)
        and before.logbook.cleared_log(tank_id, id) is none
        and other_id != id
        and @logbook.cleared_log(tank_id, other_id) is some(other)
        and @spacings.row(tank_id) is some(spacing) {
      contents(spacing).allows(other.work, log.work, log.logged_at - other.logged_at)
    }
  }
}

// If a change alters which tasks a day's rota has, or which are done, then that day isn't over.
spec fn State.keeps_past_rotas(self, before: State, now: Moment) -> Bool {
  every turn: (Text, Date, Text) {
    (tank_id, day, id) = turn
    was_done = before.logbook.is_taken(tank_id, day, id)
    fell = before.tasks.row((tank_id, id)) is some(earlier) and contents(earlier).has_turn_on(day)
    falls = @tasks.row((tank_id, id)) is some(later) and contents(later).has_turn_on(day)
    if @logbook.is_taken(tank_id, day, id) != was_done or (falls != fell and not was_done) {
      @tanks.row(tank_id) is some(tank) and day >= contents(tank).local_time(now).date
    }
  }
}

pub proof fn new_logbook_matches_history() { claim State {}.logbook.matches_history() }
