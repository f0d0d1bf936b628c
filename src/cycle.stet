// Finds when two things that repeat first happen on the same day.
import time { DayNumber }
import ./timing { Interval }

// The day `first`, and then one in every `step`, without end.
pub data Cycle { first: DayNumber, step: Interval }

pub spec fn Cycle.has(self, day: Int) -> Bool { day >= @first and (day - @first) % @step == 0 }

// Returns none if they never meet. The day may be later than any Date.
pub fn first_common_day(one: Cycle, other: Cycle) -> Int? {
  claim if result is some(first) { one.has(first) and other.has(first) }
  claim every day: DayNumber {
    if one.has(day) and other.has(day) { result is some(first) and first <= day }
  }

  // This is `one`'s first day once both have begun. After `other.step` turns from there, the two
  // are in the same places again, so there's no need to look further.
  start = one.first + max(other.first - one.first, 0).round_up(one.step)
  prove every day: DayNumber {
    if one.has(day) and other.has(day) { meets_in_first_round(one, other, start, day) }
  } by {
    rounds_repeat(one, other, start, day)
  }

  for turn in 0..other.step {
    day = start + turn * one.step
    if (day - other.first) % other.step == 0 { return day }
  }

  none
}

// Whether they meet on the turn of the first round that matches `day`.
spec fn meets_in_first_round(one: Cycle, other: Cycle, start: Int, day: Int) -> Bool {
  turn = (day - start) / one.step % other.step
  0 <= turn < other.step and start + turn * one.step <= day and other.has(start + turn * one.step)
}

proof fn rounds_repeat(one: Cycle, other: Cycle, start: Int, day: DayNumber) {
  require one.has(start), other.first <= start <= day, one.has(day), other.has(day)

  claim meets_in_first_round(one, other, start, day)

  // A round of `other.step` turns is a whole number of steps for both, so rounds can be taken off.
  turns = (day - start) / one.step
  (rounds, turn) = (turns / other.step, turns % other.step)
  prove (day - start) % one.step == 0
  prove day == start + turn * one.step + rounds * one.step * other.step
  prove start + turn * one.step - other.first
    == ((day - other.first) / other.step - rounds * one.step) * other.step
}
