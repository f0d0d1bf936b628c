import ./work { Feeding }

fn date(text: Str) -> Date { Date.parse(text) else panic("that's not a date") }

fn task_at(at: Str) -> Task {
  Task {
    work: :feed(Feeding { food: "flakes" }),
    at: TimeOfDay.parse(at) else panic("that's not a time"),
    first_day: date("2028-02-26"),
  }
}

// Returns the days of the month on which it falls, from 24 February to 4 March of a leap year.
fn days_of(task: Task) -> List<Int> {
  date("2028-02-24")
    .through(date("2028-03-04"))
    .filter(day => task.falls_on(day))
    .map(day => Int(day.day))
}

test "a task repeats from its first day, through its last, until it's canceled" {
  daily = task_at("08:00")
  expect days_of(daily) == [26, 27, 28, 29, 1, 2, 3, 4]
  expect days_of(Task { ..daily, every_days: 2 }) == [26, 28, 1, 3]
  expect days_of(Task { ..daily, last_day: date("2028-02-26") }) == [26]
  expect days_of(Task { ..daily, canceled_on: date("2028-02-28") }) == [26, 27]
}

// Returns where the task for 1 March stands at this local time.
fn phase_at(at: Str, today: Str, clock: Str) -> Phase {
  now = WallClock {
    date: date(today),
    time: TimeOfDay.parse(clock) else panic("that's not a time"),
    jump: none,
  }

  task_at(at).phase(date("2028-03-01"), now)
}

test "a task is open from an hour before its time, and only on its own day" {
  expect phase_at("08:00", "2028-03-01", "06:59:59") is :upcoming
  expect phase_at("08:00", "2028-03-01", "07:00:00") is :open
  expect phase_at("08:00", "2028-03-01", "23:59:59") is :open
  expect phase_at("08:00", "2028-03-02", "00:00:00") is :closed
  expect phase_at("00:15", "2028-02-29", "23:45:00") is :upcoming
  expect phase_at("00:15", "2028-03-01", "00:00:00") is :open
}

type Delay = Int where 0 <= it <= 800

test "two tasks meet just if a day has both" (
  one: Interval,
  other: Interval,
  delay: Delay,
  lasts: u16?,
) {
  early = Task { ..task_at("08:00"), every_days: one }
  first_day = early.first_day.plus_days(delay) else panic("that's within three years")
  last_day = lasts.map(days => first_day.plus_days(Int(days)) else panic("that's within 180 years"))
  late = Task { ..early, first_day, last_day, every_days: other }

  // This goes twice as far as it needs to.
  turns = List.filled_by(
    2 * 366,
    turn => first_day.plus_days(turn * other) else panic("that's within 800 years"),
  )
  has_both = turns.any(day => early.falls_on(day) and late.falls_on(day))
  expect early.meets(late) == has_both and late.meets(early) == has_both
}

test "tasks that would first meet after the last day of 9999 never do" {
  one = Task { ..task_at("08:00"), first_day: date("9999-12-27"), every_days: 4 }
  expect one.meets(Task { ..one, first_day: date("9999-12-28"), every_days: 3 })
  expect not one.meets(Task { ..one, first_day: date("9999-12-29"), every_days: 3 })
}

test "the rest of a task stays in step" {
  task = Task { ..task_at("08:00"), every_days: 3 }
  for (skipped, next) in [(20, 26), (25, 26), (26, 29), (28, 29)] {
    expect task.after(date("2028-02-{skipped}").day_number())
      == Task { ..task, first_day: date("2028-02-{next}") }
  }

  expect task.after(date("9999-12-31").day_number()) is none
}
