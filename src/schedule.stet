// The routes by which an owner schedules feedings and doses.
import error
import json { Json }
import time { Date, TimeOfDay }
import server/http { Created, Reply, Request, Response, SignedIn }
import server/private_rows { Private }
import server/verbs { Verbs }
import ./access
import ./past
import ./state { contents, database, most_tasks, too_many_tasks }
import ./timing { Interval, Task }
import ./twins
import ./work { Work }

pub fn add_routes(edit router: http.Router<Text>) {
  router.write("POST /tanks/:tank_id/tasks", add)
  router.write("PUT /tanks/:tank_id/tasks/:task_id/end", set_last_day)
  router.write("DELETE /tanks/:tank_id/tasks/:task_id", cancel)
  router.read("GET /tanks/:tank_id/tasks", list)
}

data TaskView is Json {
  id: Text,
  work: Work,
  at: TimeOfDay,
  until: TimeOfDay?,
  first_day: Date,
  last_day: Date?,
  every_days: Int,
  canceled_on: Date?,
}

fn view(id: Str, task: Task) -> TaskView {
  Task { work, at, until, first_day, last_day, every_days, canceled_on } = task
  TaskView { id, work, at, until, first_day, last_day, every_days, canceled_on }
}

data NewTask is Json {
  work: Work,
  at: TimeOfDay,
  until: TimeOfDay?,
  first_day: Date,
  last_day: Date?,
  every_days: Interval = 1,
}

fn add(caller: SignedIn<Text>, request: Request, tank_id: Str, new: NewTask) -> Response {
  NewTask { work, at, until, first_day, last_day, every_days } = new
  if until is some(closes) { error.check(at < closes, "until isn't later than at.") }
  check_order(first_day, last_day)

  database.write(request, caller, (state, tx) => {
    claim if access.is_outsider(old state, (old tx).user_id, (old tx).now, tank_id) {
      fails error.Error(e) and access.is_plain_404(e)
    }

    // There's one more task, and it's the one that the owner asked for.
    claim if succeeds {
      any added: Text {
        (old state).tasks.row((tank_id, added)) is none
          and state.tasks.differs_only_at((old state).tasks, (tank_id, added))
          and state.tasks.row((tank_id, added)) is some(saved)
          and contents(saved) == Task { work, at, until, first_day, last_day, every_days }
      }
    }

    viewer = access.owner(state, access.writer(tx), tank_id)
    today = viewer.tank(state).local_time(tx.now).date

    // Otherwise the rota would show days as missed on which nobody was asked to do anything.
    if first_day < today {
      fail error.conflict("first_day is already over at the tank.", "day_is_over")
    }

    if work is :dose(dose) {
      additive = state.additives.get((tank_id, dose.additive))
        else fail error.conflict("Give that additive a daily ceiling first.", "no_ceiling")
      if dose.amount > viewer.open(additive).daily_ceiling {
        fail error.conflict("That dose is more than its additive's daily ceiling.", "over_ceiling")
      }
    }

    // `State.rules` has this quota too, but its refusal has to come before a twin's.
    if state.tasks.count_under(tank_id) >= most_tasks { fail error.conflict("{too_many_tasks}") }

    id = tx.new_id()
    task = Task { work, at, until, first_day, last_day, every_days }
    state.tasks.insert((tank_id, id), Private(tank_id, task))

    // The store's rule searches the tasks as they are after the change. Making that same search
    // here, after the insert, is what proves the rule. Failing undoes the insert.
    if twins.find(state, viewer.reader, id, task, today) is some(twin) {
      fail already_scheduled(twin)
    }

    Created(view(id, task)).respond()
  })
}

fn check_order(first_day: Date, last_day: Date?) {
  if last_day is some(last) {
    error.check(first_day <= last, "last_day is before first_day.")
  }
}

fn already_scheduled(twin_id: Str) -> error.Error {
  // The server made the twin's id, so it's safe to log.
  message = error.any_text("Task {twin_id} already has that at that time.")
  error.conflict(message, "already_scheduled")
}

data NewEnd is Json { last_day: Date? }

fn set_last_day(
  caller: SignedIn<Text>,
  request: Request,
  tank_id: Str,
  task_id: Str,
  new: NewEnd,
) -> Response {
  last_day = new.last_day
  database.write(request, caller, (state, tx) => {
    claim if access.is_outsider(old state, (old tx).user_id, (old tx).now, tank_id) {
      fails error.Error(e) and access.is_plain_404(e)
    }

    // That task has the last day that the owner asked for, and no task changes in any other way.
    claim if succeeds {
      state.tasks.differs_only_at((old state).tasks, (tank_id, task_id))
        and (old state).tasks.row((tank_id, task_id)) is some(original)
        and state.tasks.row((tank_id, task_id)) is some(saved)
        and contents(saved) == Task { ..contents(original), last_day }
    }

    viewer = access.owner(state, access.writer(tx), tank_id)
    task = viewer.open(error.found(state.tasks.get((tank_id, task_id))))
    if task.canceled_on is not none { fail error.conflict("That task is canceled.", "canceled") }
    check_order(task.first_day, last_day)

    today = viewer.tank(state).local_time(tx.now).date
    if past.would_change(state, viewer.reader, task_id, task, last_day, today) {
      fail error.conflict("That would change the rota of a day that's over.", "day_is_over")
    }

    changed = Task { ..task, last_day }
    state.tasks.put((tank_id, task_id), Private(tank_id, changed))

    // As in `add`, the search comes after the edit so that the store's rule can be proved, and
    // failing undoes the edit.
    if twins.find_on_gained_days(state, viewer.reader, task_id, task, last_day, today)
        is some(twin) {
      fail already_scheduled(twin)
    }

    Reply.respond(view(task_id, changed))
  })
}

fn cancel(caller: SignedIn<Text>, request: Request, tank_id: Str, task_id: Str) -> Response {
  database.write(request, caller, (state, tx) => {
    claim if access.is_outsider(old state, (old tx).user_id, (old tx).now, tank_id) {
      fails error.Error(e) and access.is_plain_404(e)
    }

    // `State.rules` says from which day.
    claim if succeeds {
      state.tasks.row((tank_id, task_id)) is some(saved) and contents(saved).canceled_on is not none
    }

    viewer = access.owner(state, access.writer(tx), tank_id)
    task = viewer.open(error.found(state.tasks.get((tank_id, task_id))))
    if task.canceled_on is none {
      today = viewer.tank(state).local_time(tx.now).date
      state.tasks.put((tank_id, task_id), Private(tank_id, Task { ..task, canceled_on: today }))
    }

    http.empty(204)
  })
}

data TaskList is Json { tasks: List<TaskView> }

// Sitters use the rota instead, since the whole schedule would tell them when the owner is away.
fn list(caller: SignedIn<Text>, request: Request, tank_id: Str) -> TaskList {
  asker = access.asker(caller)
  database.read(request, state => {
    claim succeeds == access.owns(state, asker.id, tank_id)
    claim if access.is_outsider(state, asker.id, asker.now, tank_id) {
      fails error.Error(e) and access.is_plain_404(e)
    }

    viewer = access.owner(state, asker, tank_id)
    rows = state.tasks.all().under(tank_id).to_list()
    TaskList { tasks: rows.map(((key, stored)) => view(key.1, viewer.open(stored))) }
  })
}
