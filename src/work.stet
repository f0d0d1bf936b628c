// The kinds of work that a task can be: a feeding or a dose.
import json { Json }
import ./dosing { Dose }

pub type Food = Text where 1 <= it.char_count() <= 200
pub data Feeding { food: Food }

pub type Work = feed(Feeding) | dose(Dose)
pub Work is Json { tag = :member("type") }

// No additive has this name.
pub const any_food = ""

// Spacing tells doses apart by their additive, and treats all feedings alike.
pub fn Work.kind(self) -> Str {
  if self is :dose(dose) { dose.additive } else { any_food }
}
