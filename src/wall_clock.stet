// What a tank's clocks show, and which of the day's times they have skipped.
import time { Date, TimeOfDay }
import zone { LocalTime, Zone }

// The clocks went forward, and skipped the times from `from` until just before `to`.
pub data Jump { from: TimeOfDay, to: TimeOfDay }

pub spec fn Jump.skips(self, clock: TimeOfDay) -> Bool { @from <= clock < @to }

// It has a `jump` from the moment that the clocks go forward until that day ends.
pub data WallClock { date: Date, time: TimeOfDay, jump: Jump? }

pub fn read(time_zone: Zone, moment: Moment) -> WallClock {
  LocalTime { date, time } = time_zone.to_local(moment)
  WallClock { date, time, jump: jump_between(time_zone, time_zone.start_of_day(date), moment) }
}

// No zone's clocks change twice in a day, which wall_clock.tests checks.
fn jump_between(time_zone: Zone, start_of_day: Moment, now: Moment) -> Jump? {
  change = try time_zone.next_change(start_of_day - 1ms)  // The day may begin with it.
  if change > now { return none }
  seconds = Int(time_zone.offset_at(change).seconds) - time_zone.offset_at(change - 1ms).seconds
  if seconds <= 0 { return none }

  // Any times that it skipped before midnight were yesterday's.
  to = time_zone.to_local(change).time
  from = TimeOfDay.from_ms_since_midnight(max(to.ms_since_midnight() - seconds * 1_000, 0))
  Jump { from, to }
}
