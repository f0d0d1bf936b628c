// Finds how long each dose and feeding has to wait, from a tank's spacing and its cleared logs.
// Waits aren't stored, so new spacing applies at once, to earlier logs too.
import server/private_rows { Reader }
import ./gaps { Gap, Minutes }
import ./logbook { Logbook }
import ./state { contents, State }
import ./work { any_food, Work }

// Whether any log in the tank's whole history holds back this kind of work at that moment.
pub spec fn is_too_soon(state: State, tank_id: Str, kind: Str, moment: Moment) -> Bool {
  opaque
  stored = state.spacings.row(tank_id) else return false
  spacing = contents(stored)
  (kind == any_food
      and spacing.feed_minutes is some(minutes)
      and was_recent(state.logbook, tank_id, any_food, minutes, moment))
    or any gap in spacing.gaps { is_in_gap(state.logbook, tank_id, gap, kind, moment) }
}

spec fn is_in_gap(logbook: Logbook, tank_id: Str, gap: Gap, kind: Str, moment: Moment) -> Bool {
  (one, other) = gap.between
  (kind == one and was_recent(logbook, tank_id, other, gap.minutes, moment))
    or (kind == other and was_recent(logbook, tank_id, one, gap.minutes, moment))
}

spec fn was_recent(
  logbook: Logbook,
  tank_id: Str,
  kind: Str,
  minutes: Minutes,
  moment: Moment,
) -> Bool {
  opaque
  any id: Text {
    logbook.cleared_at(tank_id, kind, id) is some(since) and moment < since + 1m * minutes
  }
}

// Whether it's too soon at every moment before `end`, and at no other.
pub spec fn ends_at(state: State, tank_id: Str, kind: Str, end: Moment) -> Bool {
  every moment: Moment { is_too_soon(state, tank_id, kind, moment) == (moment < end) }
}

// Work that isn't too soon is far enough from every cleared log.
pub proof fn no_wait_is_missed(state: State, tank_id: Str, work: Work, now: Moment) {
  require now < now + 1us  // Adding to a Moment stops at the last one, 18,000 years from now.

  claim every id: Text {
    if not is_too_soon(state, tank_id, work.kind(), now)
        and state.logbook.cleared_log(tank_id, id) is some(earlier)
        and state.spacings.row(tank_id) is some(spacing) {
      contents(spacing).allows(earlier.work, work, now - earlier.logged_at)
    }
  }
}

// When the last wait ends, or ended, by `Work.kind`.
pub type Waits { ends: Map<Text, Moment> }

spec fn Waits.holds_back(self, kind: Str, moment: Moment) -> Bool {
  @ends.get(kind) is some(end) and moment < end
}

pub spec fn Waits.are_true_to(self, state: State, tank_id: Str) -> Bool {
  every kind: Text {
    every moment: Moment {
      @holds_back(kind, moment) == is_too_soon(state, tank_id, kind, moment)
    }
  }
}

// This takes two lookups for each gap, however long the history is.
pub fn find(state: State, tank: Reader) -> Waits {
  claim result.are_true_to(state, tank.owner)

  spacing = state.spacing(tank)
  var waits = Waits { ends: Map() }
  for done, gap in spacing.gaps {
    invariant every kind: Text {
      every moment: Moment {
        waits.holds_back(kind, moment) == any i in 0..done {
          is_in_gap(state.logbook, tank.owner, spacing.gaps[i], kind, moment)
        }
      }
    }

    (one, other) = gap.between
    waits.add(one, end_after(state.logbook, tank, other, gap.minutes))
    waits.add(other, end_after(state.logbook, tank, one, gap.minutes))
  }

  if spacing.feed_minutes is some(minutes) {
    waits.add(any_food, end_after(state.logbook, tank, any_food, minutes))
  }

  waits
}

// Returns the end of a wait that runs from the last log cleared for this kind of work.
fn end_after(logbook: Logbook, tank: Reader, kind: Str, minutes: Minutes) -> Moment? {
  claim every moment: Moment {
    was_recent(logbook, tank.owner, kind, minutes, moment) == (result is some(end) and moment < end)
  }

  (try logbook.last_cleared(tank, kind)) + 1m * minutes
}

fn Waits.add(edit self, kind: Str, wait_until: Moment?) {
  end = wait_until else return
  @ends[kind] = max(end, @ends.get(kind) else end)
}

// Returns when the last of this work's waits ends, or none if it needn't wait now.
pub fn Waits.until(self, work: Work, now: Moment) -> Moment? {
  end = try @ends.get(work.kind())
  if now < end { end } else { none }
}
