// How far apart an owner wants a tank's doses and feedings.
import json { Json }
import ./dosing { AdditiveName }
import ./work { Work }

pub type Minutes = Int where 1 <= it <= 10_080

// The least time between doses of two additives, in either order. They may be the same additive.
pub data Gap { between: (AdditiveName, AdditiveName), minutes: Minutes }
pub type Gaps = List<Gap> where it.size <= 200

// `feed_minutes` is the least time between any two feedings. What isn't listed needs no wait.
pub data Spacing { feed_minutes: Minutes? = none, gaps: Gaps = [] }
pub Spacing is Json

pub fn Spacing.repeats_a_pair(self) -> Bool {
  pairs = @gaps.map(gap => {
    (one, other) = gap.between
    if one <= other { (one, other) } else { (other, one) }
  })

  Set.of(pairs).size < pairs.size
}

// Whether one piece of work may follow another after this long.
pub spec fn Spacing.allows(self, earlier: Work, later: Work, elapsed: Duration) -> Bool {
  match (earlier, later) {
    (:feed(_), :feed(_)) => if @feed_minutes is some(minutes) { elapsed >= 1m * minutes }
    (:dose(a), :dose(b)) => every gap in @gaps {
      if gap.between == (a.additive, b.additive) or gap.between == (b.additive, a.additive) {
        elapsed >= 1m * gap.minutes
      }
    }
    else => true
  }
}
