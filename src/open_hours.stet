// When a task is open on a day that it falls on, even if the clocks change that day.
part of timing

pub type Phase = upcoming | open | closed

// A sitter who arrives a little early needn't wait.
const head_start = 1h

// How long a task is open if the clocks skip all of its open time.
const make_up_time = 1h

// The same two lengths, as README.md gives them. Only claims use these, so that a slip in the
// code's own can't change what's proved.
const promised_head_start_ms = 3_600_000
const promised_make_up_ms = 3_600_000

// Where a task that falls on `day` stands, whether or not it's done. This goes by the tank's wall
// clock, so a task still opens and closes on a day when the clocks skip or repeat its times.
pub fn Task.phase(self, day: Date, now: WallClock) -> Phase {
  // It's open on its own day, during its usual hours or the hour that makes up for them.
  claim (result is :open)
    == (day == now.date and (@is_usually_open_at(now.time) or @is_being_made_up(now)))

  // Otherwise it's closed once its day or its `until` has passed.
  spec is_past_until = @until is some(until) and until <= now.time
  claim (result is :closed)
    == (result is not :open and (day < now.date or (day == now.date and is_past_until)))

  if day < now.date { return :closed }
  if day > now.date { return :upcoming }
  if @is_being_made_up(now) { return :open }
  if @until is some(closes) and now.time >= closes { return :closed }
  if now.time.ms_since_midnight() < @opening_ms() { :upcoming } else { :open }
}

// It opens no earlier than midnight, which this counts from.
fn Task.opening_ms(self) -> Int { max(@at.ms_since_midnight() - head_start.ms(), 0) }

// Whether the clocks have just jumped over all of the task's open time.
fn Task.is_being_made_up(self, now: WallClock) -> Bool {
  jump = now.jump else return false
  closes = @until else return false
  jump.from.ms_since_midnight() <= @opening_ms()
    and closes <= jump.to
    and 0 <= now.time.ms_since_midnight() - jump.to.ms_since_midnight() < make_up_time.ms()
}

// Whether the task is open at this time on a day when the clocks don't change.
spec fn Task.is_usually_open_at(self, clock: TimeOfDay) -> Bool {
  @at.ms_since_midnight() - clock.ms_since_midnight() <= promised_head_start_ms
    and (if @until is some(until) { clock < until })
}

// Whether the clocks show this time on the day of that jump, and the task is open then.
spec fn Task.is_open_at(self, day: Date, jump: Jump, clock: TimeOfDay) -> Bool {
  now = WallClock { date: day, time: clock, jump: if clock >= jump.to { jump } else { none } }
  not jump.skips(clock) and @phase(day, now) is :open
}

// Whatever the clocks skip, a task is open at some time that they do show.
pub proof fn no_jump_leaves_a_task_shut(task: Task, day: Date, jump: Jump) {
  require if task.until is some(until) { task.at < until }

  claim any clock: TimeOfDay { task.is_open_at(day, jump, clock) }

  // It's open at its usual opening time, or if that's skipped, as the clocks land.
  prove task.is_open_at(day, jump, TimeOfDay.from_ms_since_midnight(task.opening_ms()))
    or task.is_open_at(day, jump, jump.to)
}

// If they skip all of its open time, it's open for just the hour after the jump.
pub proof fn skipped_task_gets_an_hour(task: Task, day: Date, jump: Jump, clock: TimeOfDay) {
  require if task.until is some(until) { task.at < until }
  require every usual: TimeOfDay {
    if task.is_usually_open_at(usual) { jump.skips(usual) }
  }

  claim task.is_open_at(day, jump, clock)
    == (0 <= clock.ms_since_midnight() - jump.to.ms_since_midnight() < promised_make_up_ms)

  prove task.is_usually_open_at(TimeOfDay.from_ms_since_midnight(task.opening_ms()))
}

// If they leave any of it, it's open for just what's left.
pub proof fn what_is_left_stays(
  task: Task,
  day: Date,
  jump: Jump,
  left: TimeOfDay,
  clock: TimeOfDay,
) {
  require task.is_usually_open_at(left), not jump.skips(left)

  claim task.is_open_at(day, jump, clock)
    == (task.is_usually_open_at(clock) and not jump.skips(clock))
}
