// Feedings and doses that repeat. Every date and time here is the tank's local one.
import json { Json }
import time { Date, DayNumber, TimeOfDay }
import ./cycle { Cycle }
import ./dosing { Dose }
import ./wall_clock { Jump, WallClock }

pub type Food = Text where 1 <= it.char_count() <= 200
pub data Feeding { food: Food }

pub type Work = feed(Feeding) | dose(Dose)
pub Work is Json { tag = :member("type") }

// No additive has this name.
pub const any_food = ""

// Spacing tells doses apart by their additive, and treats all feedings alike.
pub fn Work.kind(self) -> Str {
  if self is :dose(dose) { dose.additive } else { any_food }
}

pub type Interval = Int where 1 <= it <= 366

// It falls on `first_day`, and then once in `every_days`, up to and including any `last_day`.
pub data Task {
  work: Work,
  at: TimeOfDay,
  first_day: Date,
  last_day: Date? = none,
  every_days: Interval = 1,

  // A canceled task is kept, so that earlier days still show what was done or missed.
  canceled_on: Date? = none,

  // When it closes each day, if that's before the day ends.
  until: TimeOfDay? = none,
}

// Whether the task has begun by this day, and has neither ended nor been canceled.
pub spec fn Task.is_running_on(self, day: Date) -> Bool {
  @first_day <= day
    and (if @last_day is some(last) { day <= last })
    and (if @canceled_on is some(canceled) { day < canceled })
}

pub spec fn Task.has_turn_on(self, day: Date) -> Bool {
  @is_running_on(day) and is_in_step(@first_day, @every_days, day)
}

spec fn is_in_step(first_day: Date, every_days: Interval, day: Date) -> Bool {
  opaque
  (day.day_number() - first_day.day_number()) % every_days == 0
}

pub fn Task.falls_on(self, day: Date) -> Bool {
  claim result == @has_turn_on(day)

  if @canceled_on is some(canceled) and day >= canceled { return false }
  if @last_day is some(last) and day > last { return false }
  days_since_first = time.days_between(@first_day, day)
  days_since_first >= 0 and days_since_first % @every_days == 0
}

// Whether there's any day on which both fall, however far off.
pub fn Task.meets(self, other: Task) -> Bool {
  claim result == any day: Date { @falls_on(day) and other.falls_on(day) }

  // If either has stopped by the first day that they could share, it never starts again.
  number = cycle.first_common_day(@cycle(), other.cycle()) else return false
  first = Date.from_day_number(DayNumber.of(number) else return false)
  @falls_on(first) and other.falls_on(first)
}

// The same task without its turns up to and including `skipped`. It's none if the next would be
// later than any Date.
pub fn Task.after(self, skipped: DayNumber) -> Task? {
  claim every day: Date {
    (result is some(rest) and rest.falls_on(day)) == (@falls_on(day) and day.day_number() > skipped)
  }

  claim if result is some(rest) { rest == Task { ..self, first_day: rest.first_day } }

  first_day =
    try @first_day.plus_days(max(skipped + 1 - @first_day.day_number(), 0).round_up(@every_days))
  Task { ..self, first_day }
}

fn Task.cycle(self) -> Cycle { Cycle { first: @first_day.day_number(), step: @every_days } }

// Twins are the same dose or feeding, on any day that has both.
pub fn Task.is_twin_of(self, other: Task) -> Bool {
  @at == other.at and match (@work, other.work) {
    (:feed(mine), :feed(theirs)) => mine.food == theirs.food
    (:dose(mine), :dose(theirs)) => mine.additive == theirs.additive
    else => false
  }
}

// Whether a task may go from `earlier` to `later` today, where none means that there's no such
// task. It may be added or canceled from today on, or given another last day, and nothing else.
pub fn may_change(earlier: Task?, later: Task?, today: Date) -> Bool {
  // The rota of a day that's over is read from the task as it is now, and has to stay as it was.
  // For a new last day, that depends on what was done, so past.stet has to allow it too.
  spec has_new_last_day = earlier is not none and earlier?.last_day != later?.last_day
  claim every day: Date {
    if result and not has_new_last_day and day < today {
      slot_on(later, day) == slot_on(earlier, day)
    }
  }

  // No change touches a task's work or its times, or puts it out of step.
  claim if result and earlier is some(was) {
    later is some(now)
      and (now.work, now.at, now.until) == (was.work, was.at, was.until)
      and (now.first_day, now.every_days) == (was.first_day, was.every_days)
  }

  task = later else return false
  original = earlier else return task.first_day >= today
  original.canceled_on is none
    and (task == Task { ..original, canceled_on: today }
      or task == Task { ..original, last_day: task.last_day })
}

// The times and the work that a task puts on a day's rota.
spec fn slot_on(task: Task?, day: Date) -> (TimeOfDay, TimeOfDay?, Work)? {
  if task is some(found) and found.falls_on(day) {
    (found.at, found.until, found.work)
  } else {
    none
  }
}

pub type Phase = upcoming | open | closed

// A sitter who arrives a little early needn't wait.
const head_start = 1h

// How long a task is open if the clocks skip all of its open time.
const make_up_time = 1h

// Where a task that falls on `day` stands, whether or not it's done. This goes by the tank's wall
// clock, so a task still opens and closes on a day when the clocks skip or repeat its times.
pub fn Task.phase(self, day: Date, now: WallClock) -> Phase {
  spec is_past_until =
    @until is some(until) and until.ms_since_midnight() <= now.time.ms_since_midnight()
  spec is_over = is_past_until and not @is_being_made_up(now)
  claim (result is :closed) == (day < now.date or (day == now.date and is_over))
  claim (result is :open)
    == (day == now.date
      and not is_over
      and (is_past_until or @at.ms_since_midnight() - now.time.ms_since_midnight() <= 3_600_000))

  if day < now.date { return :closed }
  if day > now.date { return :upcoming }
  if @until is some(closes) and now.time >= closes {
    return if @is_being_made_up(now) { :open } else { :closed }
  }

  if now.time.ms_since_midnight() < @opening_ms() { :upcoming } else { :open }
}

// It opens no earlier than midnight, which this counts from.
fn Task.opening_ms(self) -> Int { max(@at.ms_since_midnight() - head_start.ms(), 0) }

// Whether the clocks have just jumped over all of the task's open time.
fn Task.is_being_made_up(self, now: WallClock) -> Bool {
  jump = now.jump else return false
  closes = @until else return false
  jump.from.ms_since_midnight() <= @opening_ms()
    and closes <= jump.to
    and now.time.ms_since_midnight() - jump.to.ms_since_midnight() < make_up_time.ms()
}

// Whether the task is open at this time on a day when the clocks don't change.
spec fn Task.is_usually_open_at(self, clock: TimeOfDay) -> Bool {
  @at.ms_since_midnight() - clock.ms_since_midnight() <= 3_600_000
    and (if @until is some(until) { clock < until })
}

// Whether the clocks show this time on the day of that jump, and the task is open then.
spec fn Task.is_open_at(self, day: Date, jump: Jump, clock: TimeOfDay) -> Bool {
  now = WallClock { date: day, time: clock, jump: if clock >= jump.to { jump } else { none } }
  not jump.skips(clock) and @phase(day, now) is :open
}

// Whatever the clocks skip, a task is open at some time that they do show.
pub proof fn no_jump_leaves_a_task_shut(task: Task, day: Date, jump: Jump) {
  require if task.until is some(until) { task.at < until }

  claim any clock: TimeOfDay { task.is_open_at(day, jump, clock) }

  // It's open at its usual opening time, or if that's skipped, as the clocks land.
  prove task.is_open_at(day, jump, TimeOfDay.from_ms_since_midnight(task.opening_ms()))
    or task.is_open_at(day, jump, jump.to)
}

// If they skip all of its open time, it's open for just the hour after the jump.
pub proof fn skipped_task_gets_an_hour(task: Task, day: Date, jump: Jump, clock: TimeOfDay) {
  require if task.until is some(until) { task.at < until }
  require every usual: TimeOfDay {
    if task.is_usually_open_at(usual) { jump.skips(usual) }
  }

  claim task.is_open_at(day, jump, clock)
    == (0 <= clock.ms_since_midnight() - jump.to.ms_since_midnight() < 3_600_000)

  prove task.is_usually_open_at(TimeOfDay.from_ms_since_midnight(task.opening_ms()))
}

// If they leave any of it, it's open for just what's left.
pub proof fn what_is_left_stays(
  task: Task,
  day: Date,
  jump: Jump,
  left: TimeOfDay,
  clock: TimeOfDay,
) {
  require task.is_usually_open_at(left), not jump.skips(left)

  claim task.is_open_at(day, jump, clock)
    == (task.is_usually_open_at(clock) and not jump.skips(clock))
}

// No feeding is skipped. From its time until it closes, a running task is open on its first day,
// and on each day that's a whole number of intervals later.
pub proof fn every_turn_comes_due(task: Task, turn: Size, now: WallClock) {
  require task.is_running_on(now.date), task.at.ms_since_midnight() <= now.time.ms_since_midnight()
  require if task.until is some(until) { now.time < until }
  require now.date.day_number() == task.first_day.day_number() + turn * task.every_days

  claim task.falls_on(now.date) and task.phase(now.date, now) is :open
}

// No dose comes round again sooner than its owner asked.
pub proof fn turns_are_an_interval_apart(task: Task, earlier: Date, later: Date) {
  require earlier < later, task.falls_on(earlier), task.falls_on(later)

  claim time.days_between(earlier, later) >= task.every_days
}
