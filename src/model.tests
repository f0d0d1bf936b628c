// A slow, plain reading of the rules for one tank, which shares no code with the server, and
// doesn't use the time zone database. agreement.tests compares the two.
//
// A time is a count of half hours since a Saturday began in UTC, and a day counts from that
// Saturday. An amount is in thousandths.

pub type Person = ann | sam | tia
pub type Additive = iron | lime
pub type Food = flakes | pellets

// On that Sunday, the Azores skip or repeat the hour after midnight. Kolkata's clocks never change.
pub type Place = azores_in_march | azores_in_october | kolkata

pub data Window { starts: Int, ends: Int }

// It's a feeding of `food` if it has no dose.
pub data Task {
  dose: (Additive, Int)?,
  food: Food,
  at: Int,
  until: Int?,
  first_day: Int,
  last_day: Int?,
  every_days: Int,
  canceled_on: Int? = none,
}

// `task` is a position in the tank's list.
pub data Sent { person: Person, task: Int, key: Int, day: Int }
pub data Log { sent: Sent, outcome: Text, time: Int }

pub data Gap { one: Additive, other: Additive, minutes: Int }

// It runs from the log at that position in the history.
pub data Wait { log: Int, minutes: Int }

pub data Tank {
  owner: Person,
  place: Place,
  now: Int,
  windows: Map<Person, Window> = Map(),
  ceilings: Map<Additive, Int> = Map(),
  feed_minutes: Int? = none,
  gaps: List<Gap> = [],
  tasks: List<Task> = [],
  logs: List<Log> = [],
}

const clocks_change = 50  // 01:00 UTC on Sunday

fn Tank.wall_clock(self, time: Int) -> Int {
  have_clocks_changed = time >= clocks_change
  time + match @place {
    :azores_in_march => if have_clocks_changed { 0 } else { -2 }
    :azores_in_october => if have_clocks_changed { -2 } else { 0 }
    :kolkata => 11
  }
}

pub fn Tank.day_at(self, time: Int) -> Int { @wall_clock(time).floor_div(48) }

pub fn Tank.today(self) -> Int { @day_at(@now) }

pub fn Tank.lets_in(self, person: Person) -> Bool {
  person == @owner or (@windows.get(person) is some(window) and window.starts <= @now < window.ends)
}

// The status that anyone but the owner gets from a route that's only for the owner.
fn Tank.refusal_of(self, person: Person) -> Int {
  if @lets_in(person) { 403 } else { 404 }
}

pub fn Tank.rota_status(self, person: Person, day: Int) -> Int {
  if @lets_in(person) and @windows.get(person) is some(window) {
    for time in window.starts..window.ends {
      if @day_at(time) == day { return 200 }
    }
  }

  if person == @owner { 200 } else { @refusal_of(person) }
}

fn Task.falls_on(self, day: Int) -> Bool {
  var turn = @first_day
  while turn < day { turn += @every_days }
  turn == day and day <= (@last_day else day) and day < (@canceled_on else (day + 1))
}

// Returns the position of the log that was cleared.
pub fn Tank.find_cleared(self, task: Int, day: Int) -> Int? {
  @logs.find_where(
    log => log.outcome == "cleared" and log.sent.task == task and log.sent.day == day
  )
}

pub fn Tank.used(self, additive: Additive, day: Int) -> Int {
  cleared = @logs.filter(log => log.outcome == "cleared" and log.sent.day == day)
  doses = cleared.filter_map(log => @tasks[log.sent.task].dose)
  doses.filter(dose => dose.0 == additive).sum(dose => dose.1)
}

pub fn Tank.is_over_ceiling(self, task: Int) -> Bool {
  (additive, amount) = @tasks[task].dose else return false
  ceiling = @ceilings.get(additive) else panic("a scheduled dose has a ceiling")
  @used(additive, @today()) + amount > ceiling
}

fn Gap.is_between(self, a: Additive, b: Additive) -> Bool {
  (@one, @other) == (a, b) or (@one, @other) == (b, a)
}

fn Tank.minutes_between(self, one: Int, other: Int) -> Int? {
  match (@tasks[one].dose, @tasks[other].dose) {
    (none, none) => @feed_minutes
    (some(a), some(b)) => @gaps.first_where(gap => gap.is_between(a.0, b.0))?.minutes
    else => none
  }
}

// Returns the task's waits that haven't ended.
pub fn Tank.waits(self, task: Int) -> List<Wait> {
  var found = List<Wait>()
  for position, log in @logs {
    minutes = @minutes_between(log.sent.task, task) else continue
    if log.outcome == "cleared" and (@now - log.time) * 30 < minutes {
      found.push(Wait { log: position, minutes })
    }
  }

  found
}

// Whether today's turn of the task is closed at that time.
fn Tank.is_closed_by(self, task: Int, time: Int) -> Bool {
  until = @tasks[task].until else 48

  // The clocks skip Sunday's first hour, so a task that lies within it gets the next hour instead.
  if @place is :azores_in_march and @today() == 1 and until <= 2 {
    return time >= clocks_change + 2
  }

  @wall_clock(time) >= @today() * 48 + until
}

// Returns none if the task isn't on that day's rota.
pub fn Tank.task_status(self, task: Int, day: Int) -> Text? {
  if @find_cleared(task, day) is not none { return "done" }
  if not @tasks[task].falls_on(day) { return none }
  if day < @today() { return "missed" }
  if day == @today() and @is_closed_by(task, @now) { return "missed" }
  if day > @today() or @wall_clock(@now) % 48 + 2 < @tasks[task].at { return "upcoming" }
  if @is_over_ceiling(task) { return "skip" }

  // This is the half hour in which the last wait ends.
  end = @waits(task).map(wait => @logs[wait.log].time + wait.minutes / 30).max() else return "due"
  if @is_closed_by(task, end) { "skip" } else { "waiting" }
}

fn Task.substance(self) -> Str {
  if @dose is some((additive, _)) { additive.name } else { @food.name }
}

// Returns the positions of the twins with which a new task would share a rota. The steps' tasks
// start within two days and repeat within three, so any two that ever meet do so within a month.
fn Tank.twins_in_the_way(self, new: Task) -> List<Int> {
  days = List.filled_by(30, i => new.first_day + i).filter(day => new.falls_on(day))
  List.filled_by(@tasks.size, i => i).filter(i => {
    @tasks[i].at == new.at
      and @tasks[i].substance() == new.substance()
      and days.any(day => @task_status(i, day) is not none)
  })
}

// Returns the days whose rota would gain or lose the task with this last day. As above, a month
// ahead is far enough.
fn Tank.days_changed_by(self, task: Int, last_day: Int?) -> List<Int> {
  var changed = copy self
  changed.tasks[task].last_day = last_day
  List
    .filled_by(Size(@today() + 30), day => day)
    .filter(day => @task_status(task, day) != changed.task_status(task, day))
}

// Returns the positions of the twins on the rotas that it would gain.
fn Tank.twins_gained(self, task: Int, last_day: Int?) -> List<Int> {
  @days_changed_by(task, last_day)
    .filter(day => @task_status(task, day) is none)
    .flat_map(day => @twins_in_the_way(Task { ..@tasks[task], first_day: day, last_day: day }))
}

// The answer to one of the owner's writes. A 409 has an `error`, and if that's `already_scheduled`,
// its message names one of `twins`.
pub data Verdict { status: Int, error: Text? = none, twins: List<Int> = [] }

fn conflict(error: Str, twins: List<Int> = []) -> Verdict { Verdict { status: 409, error, twins } }

// Each of these writes returns the first refusal that applies, or else makes its change.

pub fn Tank.give_window(edit self, person: Person, sitter: Person, window: Window) -> Verdict {
  if person != @owner { return Verdict { status: @refusal_of(person) } }
  if sitter == @owner { return Verdict { status: 400 } }
  if @lets_in(sitter) and window.starts > @now { return conflict("visit_open") }
  @windows[sitter] = window
  Verdict { status: 200 }
}

pub fn Tank.end_window(edit self, person: Person, sitter: Person) -> Verdict {
  if person != @owner { return Verdict { status: @refusal_of(person) } }
  Verdict { status: if @windows.swap_remove(sitter) is none { 404 } else { 204 } }
}

pub fn Tank.set_ceiling(edit self, person: Person, additive: Additive, ceiling: Int) -> Verdict {
  if person != @owner { return Verdict { status: @refusal_of(person) } }
  @ceilings[additive] = ceiling
  Verdict { status: 200 }
}

pub fn Tank.set_spacing(edit self, person: Person, feed_minutes: Int?, gaps: [Gap]) -> Verdict {
  has_repeat = gaps.any(a => gaps.count(b => b.is_between(a.one, a.other)) > 1)
  if has_repeat { return Verdict { status: 400 } }
  if person != @owner { return Verdict { status: @refusal_of(person) } }
  has_ceilings = gaps.all(gap => @ceilings.has(gap.one) and @ceilings.has(gap.other))
  if not has_ceilings { return conflict("no_ceiling") }
  @feed_minutes = feed_minutes
  @gaps = copy gaps
  Verdict { status: 200 }
}

pub fn Tank.schedule(edit self, person: Person, task: Task) -> Verdict {
  if person != @owner { return Verdict { status: @refusal_of(person) } }
  if task.first_day < @today() { return conflict("day_is_over") }
  if task.dose is some((additive, amount)) {
    ceiling = @ceilings.get(additive) else return conflict("no_ceiling")
    if amount > ceiling { return conflict("over_ceiling") }
  }

  twins = @twins_in_the_way(task)
  if not twins.is_empty() { return conflict("already_scheduled", twins) }
  @tasks.push(task)
  Verdict { status: 201 }
}

pub fn Tank.set_last_day(edit self, person: Person, task: Int, last_day: Int?) -> Verdict {
  if person != @owner { return Verdict { status: @refusal_of(person) } }
  if @tasks[task].canceled_on is not none { return conflict("canceled") }
  if last_day is some(last) and last < @tasks[task].first_day { return Verdict { status: 400 } }
  if @days_changed_by(task, last_day).any(day => day < @today()) { return conflict("day_is_over") }
  twins = @twins_gained(task, last_day)
  if not twins.is_empty() { return conflict("already_scheduled", twins) }
  @tasks[task].last_day = last_day
  Verdict { status: 200 }
}

pub fn Tank.cancel(edit self, person: Person, task: Int) -> Verdict {
  if person != @owner { return Verdict { status: @refusal_of(person) } }
  if @tasks[task].canceled_on is none { @tasks[task].canceled_on = @today() }
  Verdict { status: 204 }
}

fn Tank.outcome(self, sent: Sent) -> Text {
  if sent.day != @today() { return "not_today" }
  status = @task_status(sent.task, sent.day) else return "not_scheduled"
  if status == "done" { return "already_logged" }
  if status == "upcoming" { return "too_early" }
  if status == "missed" { return "too_late" }
  if @is_over_ceiling(sent.task) { return "over_ceiling" }
  if @waits(sent.task).is_empty() { "cleared" } else { "too_soon" }
}

// A log's position in the history, or the status of a failure that isn't stored.
pub type Answer = stored(Int) | failed(Int)

pub fn Tank.answer(edit self, sent: Sent) -> Answer {
  if not @lets_in(sent.person) { return :failed(404) }
  if @logs.find_where(log => log.sent.person == sent.person and log.sent.key == sent.key)
      is some(at) {
    return if @logs[at].sent == sent { :stored(at) } else { :failed(422) }
  }

  @logs.push(Log { sent, outcome: @outcome(sent), time: @now })
  :stored(@logs.size - 1)
}
