// The route that shows a tank's day: what's due, what's to come, and what was done or missed.
import error
import format { Flat }
import json { Json }
import time { Date, TimeOfDay }
import server/http { Request, SignedIn }
import server/verbs { Verbs }
import ./access { Viewer }
import ./answers { deserved }
import ./dosing { Amount, Usage }
import ./state { contents, database, State, Tank }
import ./timing { Task }
import ./waits
import ./work { Work }

pub fn add_routes(edit router: http.Router<Text>) { router.read("GET /tanks/:tank_id/rota", show) }

// The default is today, at the tank.
data Wanted is http.Query { day: Date? }

type Status = upcoming | due | waiting | skip | missed | done
type SkipReason = over_ceiling | too_soon

// A task that's waiting says until when, and one to skip says why. One that's done says who was
// cleared for it, and when. The claims rule out any other mix. A variant would too, but its JSON
// would move "status" to the front of each item.
type Standing is Json {
  status: Status,
  wait_until: Moment? = none,
  reason: SkipReason? = none,
  by: Text? = none,
  logged_at: Moment? = none,
}
  claim (@wait_until is not none) == (@status is :waiting)
  claim (@reason is not none) == (@status is :skip)
  claim (@by is not none) == (@status is :done)
  claim (@logged_at is not none) == (@status is :done)

data Item is Json {
  task: Text,
  at: TimeOfDay,
  until: TimeOfDay?,
  work: Work,
  standing: Flat<Standing>,
}

spec fn Item.status(self) -> Status { @standing.value.status }

// `daily_ceiling` is the one in force now, even for another day.
data Total is Json { name: Text, unit: Text, used: Amount, daily_ceiling: Amount }

data Rota is Json { day: Date, tasks: List<Item>, additives: List<Total> }

fn show(caller: SignedIn<Text>, request: Request, tank_id: Str, wanted: Wanted) -> Rota {
  asker = access.asker(caller)
  database.read(request, state => {
    claim if access.is_outsider(state, asker.id, asker.now, tank_id) {
      fails error.Error(e) and access.is_plain_404(e)
    }

    viewer = access.owner_or_sitter(state, asker, tank_id)
    day = wanted.day else viewer.tank(state).local_time(asker.now).date
    viewer.permit_day(state, day)
    Rota {
      day,
      tasks: items_on(state, viewer, day, asker.now),
      additives: totals_on(state, viewer, day),
    }
  })
}

// A task that was done stays on that day's rota, even if it's canceled or shortened afterward.
spec fn is_on_rota(state: State, tank_id: Str, day: Date, task_id: Str) -> Bool {
  state.tasks.row((tank_id, task_id)) is some(task)
    and (contents(task).falls_on(day) or state.logbook.is_taken(tank_id, day, task_id))
}

spec fn Item.is_true_to(self, state: State, tank_id: Str, day: Date, now: Moment) -> Bool {
  stored = state.tasks.row((tank_id, @task)) else return false
  task = contents(stored)
  is_on_rota(state, tank_id, day, @task)
    and @at == task.at
    and @until == task.until
    and @work == task.work
    and @standing.value.is_true_to(state, tank_id, @task, day, now)
}

fn items_on(state: State, viewer: Viewer, day: Date, now: Moment) -> List<Item> {
  // What the rota shows as done is just what someone was cleared for.
  claim every item in result {
    (item.status() is :done) == state.logbook.is_taken(viewer.tank_id(), day, item.task)
  }

  // No task is left off.
  claim every id: Text {
    if is_on_rota(state, viewer.tank_id(), day, id) {
      any item in result { item.task == id }
    }
  }

  // Nothing else is on it, and a sitter reads the times and the work that the owner scheduled.
  claim every item in result { item.is_true_to(state, viewer.tank_id(), day, now) }

  // A sitter is shown a task as due exactly when a new log of it would be cleared.
  claim every item in result {
    (item.status() is :due)
      == (deserved(state, viewer.tank_id(), item.task, day, now) is some(:cleared))
  }

  tank = viewer.tank(state)
  local_now = tank.local_time(now)
  running = waits.find(state, viewer.reader)
  var items = List<Item>()
  for row in state.tasks.all().under(viewer.tank_id()) {
    invariant every listed in items { listed.is_true_to(state, viewer.tank_id(), day, now) }
    invariant every seen: Text {
      if is_on_rota(state, viewer.tank_id(), day, seen)
          and not _rest.rows_left().has((viewer.tank_id(), seen)) {
        any listed in items { listed.task == seen }
      }
    }

    (_, id) = row.key()
    task = viewer.open(row.value())
    standing = if state.logbook.cleared_for(viewer.reader, day, id) is some(entry) {
      Standing { status: :done, by: entry.member_name, logged_at: entry.logged_at }
    } else if task.falls_on(day) {
      match task.phase(day, local_now) {
        :upcoming => Standing { status: :upcoming }
        :closed => Standing { status: :missed }
        :open => while_open(
          tank,
          task,
          day,
          viewer.has_room_for(state, day, task.work),
          running.until(task.work, now),
        )
      }
    } else {
      continue
    }

    Task { at, until, work, .. } = task
    items.push(Item { task: id, at, until, work, standing: Flat(standing) })
  }

  items.sorted_by(item => item.at.ms_since_midnight())
}

// Whether this is how a task that's on that day's rota should be shown.
spec fn Standing.is_true_to(
  self,
  state: State,
  tank_id: Str,
  task_id: Str,
  day: Date,
  now: Moment,
) -> Bool {
  stored_tank = state.tanks.row(tank_id) else return false
  stored_task = state.tasks.row((tank_id, task_id)) else return false
  (tank, task) = (contents(stored_tank), contents(stored_task))
  outcome = deserved(state, tank_id, task_id, day, now)
  match @status {
    :upcoming => task.phase(day, tank.local_time(now)) is :upcoming
    :missed => task.phase(day, tank.local_time(now)) is :closed
    :due => outcome is some(:cleared)
    :skip if @reason is some(:over_ceiling) => outcome is some(:over_ceiling)
    :skip => outcome is some(:too_soon) and any end: Moment {
      waits.ends_at(state, tank_id, task.work.kind(), end)
        and task.phase(day, tank.local_time(end)) is :closed
    }
    :waiting => outcome is some(:too_soon)
      and @wait_until is some(end)
      and waits.ends_at(state, tank_id, task.work.kind(), end)
      and task.phase(day, tank.local_time(end)) is not :closed
    :done => state.logbook.is_taken(tank_id, day, task_id)
  }
}

// Tells a sitter whether a task that's open and not done is worth staying for.
fn while_open(
  tank: Tank,
  task: Task,
  today: Date,
  is_within_ceiling: Bool,
  wait_until: Moment?,
) -> Standing {
  if not is_within_ceiling { return Standing { status: :skip, reason: :over_ceiling } }
  end = wait_until else return Standing { status: :due }
  if task.phase(today, tank.local_time(end)) is :closed {
    return Standing { status: :skip, reason: :too_soon }
  }

  Standing { status: :waiting, wait_until }
}

fn totals_on(state: State, viewer: Viewer, day: Date) -> List<Total> {
  state.additives.all().under(viewer.tank_id()).keys().map(((_, name)) => {
    Usage { additive, used } = viewer.usage(state, day, name)
    Total { name, unit: additive.unit, used, daily_ceiling: additive.daily_ceiling }
  })
}
