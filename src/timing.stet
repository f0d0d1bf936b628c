// A task, and the days that it falls on. Every date and time here is the tank's local one.
part open_hours

import time { Date, DayNumber, TimeOfDay }
import ./cycle { Cycle }
import ./wall_clock { Jump, WallClock }
import ./work { Work }

pub type Interval = Int where 1 <= it <= 366

// It falls on `first_day`, and then once in `every_days`, up to and including any `last_day`.
pub data Task {
  work: Work,
  at: TimeOfDay,
  first_day: Date,
  last_day: Date? = none,
  every_days: Interval = 1,

  // A canceled task is kept, so that earlier days still show what was done or missed.
  canceled_on: Date? = none,

  // When it closes each day, if that's before the day ends.
  until: TimeOfDay? = none,
}

// Whether the task has begun by this day, and has neither ended nor been canceled.
pub spec fn Task.is_running_on(self, day: Date) -> Bool {
  @first_day <= day
    and (if @last_day is some(last) { day <= last })
    and (if @canceled_on is some(canceled) { day < canceled })
}

pub spec fn Task.has_turn_on(self, day: Date) -> Bool {
  @is_running_on(day) and is_in_step(@first_day, @every_days, day)
}

spec fn is_in_step(first_day: Date, every_days: Interval, day: Date) -> Bool {
  opaque
  (day.day_number() - first_day.day_number()) % every_days == 0
}

pub fn Task.falls_on(self, day: Date) -> Bool {
  claim result == @has_turn_on(day)

  if @canceled_on is some(canceled) and day >= canceled { return false }
  if @last_day is some(last) and day > last { return false }
  days_since_first = time.days_between(@first_day, day)
  days_since_first >= 0 and days_since_first % @every_days == 0
}

// Whether there's any day on which both fall, however far off.
pub fn Task.meets(self, other: Task) -> Bool {
  claim result == any day: Date { @falls_on(day) and other.falls_on(day) }

  // If either has stopped by the first day that they could share, it never starts again.
  number = cycle.first_common_day(@cycle(), other.cycle()) else return false
  first = Date.from_day_number(DayNumber.of(number) else return false)
  @falls_on(first) and other.falls_on(first)
}

// The same task without its turns up to and including `skipped`. It's none if the next would be
// later than any Date.
pub fn Task.after(self, skipped: DayNumber) -> Task? {
  claim every day: Date {
    (result is some(rest) and rest.falls_on(day)) == (@falls_on(day) and day.day_number() > skipped)
  }

  claim if result is some(rest) { rest == Task { ..self, first_day: rest.first_day } }

  first_day =
    try @first_day.plus_days(max(skipped + 1 - @first_day.day_number(), 0).round_up(@every_days))
  Task { ..self, first_day }
}

fn Task.cycle(self) -> Cycle { Cycle { first: @first_day.day_number(), step: @every_days } }

// No feeding is skipped. From its time until it closes, a running task is open on its first day,
// and on each day that's a whole number of intervals later.
pub proof fn every_turn_comes_due(task: Task, turn: Size, now: WallClock) {
  require task.is_running_on(now.date), task.at.ms_since_midnight() <= now.time.ms_since_midnight()
  require if task.until is some(until) { now.time < until }
  require now.date.day_number() == task.first_day.day_number() + turn * task.every_days

  claim task.falls_on(now.date) and task.phase(now.date, now) is :open
}

// No dose comes round again sooner than its owner asked.
pub proof fn turns_are_an_interval_apart(task: Task, earlier: Date, later: Date) {
  require earlier < later, task.falls_on(earlier), task.falls_on(later)

  claim time.days_between(earlier, later) >= task.every_days
}
