// Feedings and doses that repeat. Every date and time here is the tank's local one.
import json { Json }
import time { Date, TimeOfDay }
import ./dosing { Dose }

pub type Food = Text where 1 <= it.char_count() <= 200
pub data Feeding { food: Food }

pub type Work = feed(Feeding) | dose(Dose)
pub Work is Json { tag = :member("type") }

pub type Interval = Int where 1 <= it <= 366

// It falls on `first_day`, and then once in `every_days`, up to and including any `last_day`.
pub data Task {
  work: Work,
  at: TimeOfDay,
  first_day: Date,
  last_day: Date? = none,
  every_days: Interval = 1,

  // A canceled task is kept, so that earlier days still show what was done or missed.
  canceled_on: Date? = none,
}
