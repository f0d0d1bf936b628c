// Finds how long each dose and feeding has to wait, from a tank's spacing and its cleared logs.
// Waits aren't stored, so new spacing applies at once, to earlier logs too.
import server/private_rows { Reader }
import ./gaps { Minutes }
import ./state { State }
import ./timing { any_food, Work }

// When the last wait ends, or ended, by `Work.kind`.
pub type Waits { ends: Map<Text, Moment> }

// This takes two lookups for each gap, however long the history is.
pub fn find(state: State, tank: Reader) -> Waits {
  spacing = state.spacing(tank)
  var waits = Waits { ends: Map() }
  for gap in spacing.gaps {
    (one, other) = gap.between
    waits.add(one, state.logbook.last_cleared(tank, other), gap.minutes)
    waits.add(other, state.logbook.last_cleared(tank, one), gap.minutes)
  }

  if spacing.feed_minutes is some(minutes) {
    waits.add(any_food, state.logbook.last_cleared(tank, any_food), minutes)
  }

  waits
}

fn Waits.add(edit self, kind: Str, since: Moment?, minutes: Minutes) {
  end = (since else return) + 1m * minutes
  @ends[kind] = max(end, @ends.get(kind) else end)
}

// Returns when the last of this work's waits ends, or none if it needn't wait now.
pub fn Waits.until(self, work: Work, now: Moment) -> Moment? {
  end = try @ends.get(work.kind())
  if now < end { end } else { none }
}
