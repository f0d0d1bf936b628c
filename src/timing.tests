fn date(text: Str) -> Date { Date.parse(text) else panic("that's not a date") }

fn task_at(at: Str) -> Task {
  Task {
    work: :feed(Feeding { food: "flakes" }),
    at: TimeOfDay.parse(at) else panic("that's not a time"),
    first_day: date("2028-02-26"),
  }
}

// Returns the days of the month on which it falls, from 24 February to 4 March of a leap year.
fn days_of(task: Task) -> List<Int> {
  date("2028-02-24")
    .through(date("2028-03-04"))
    .filter(day => task.falls_on(day))
    .map(day => Int(day.day))
}

test "a task repeats from its first day, through its last, until it's canceled" {
  daily = task_at("08:00")
  expect days_of(daily) == [26, 27, 28, 29, 1, 2, 3, 4]
  expect days_of(Task { ..daily, every_days: 2 }) == [26, 28, 1, 3]
  expect days_of(Task { ..daily, last_day: date("2028-02-26") }) == [26]
  expect days_of(Task { ..daily, canceled_on: date("2028-02-28") }) == [26, 27]
}

// Returns where the task for 1 March stands at this local time.
fn status_at(at: Str, today: Str, clock: Str) -> Status {
  now = LocalTime {
    date: date(today),
    time: TimeOfDay.parse(clock) else panic("that's not a time"),
  }

  task_at(at).status(date("2028-03-01"), now)
}

test "a task is due from an hour before its time, and only on its own day" {
  expect status_at("08:00", "2028-03-01", "06:59:59") is :upcoming
  expect status_at("08:00", "2028-03-01", "07:00:00") is :due
  expect status_at("08:00", "2028-03-01", "23:59:59") is :due
  expect status_at("08:00", "2028-03-02", "00:00:00") is :missed
  expect status_at("00:15", "2028-02-29", "23:45:00") is :upcoming
  expect status_at("00:15", "2028-03-01", "00:00:00") is :due
}
