// The route that shows a tank's day: what's due, what's to come, and what was done or missed.
import json { Json }
import time { Date, TimeOfDay }
import server/http { Request, SignedIn }
import server/verbs { Verbs }
import ./access
import ./state { database }
import ./timing { Status, Work }

pub fn add_routes(edit router: http.Router<Text>) { router.read("GET /tanks/:tank_id/rota", show) }

// The default is today, at the tank.
data Wanted is http.Query { day: Date? }

// A task that's done says who was cleared for it, and when.
data Item is Json {
  task: Text,
  at: TimeOfDay,
  work: Work,
  status: Status,
  by: Text? = none,
  logged_at: Moment? = none,
}

data Rota is Json { day: Date, tasks: List<Item> }

fn show(caller: SignedIn<Text>, request: Request, tank_id: Str, wanted: Wanted) -> Rota {
  asker = access.asker(caller)
  database.read(request, state => {
    viewer = access.owner_or_sitter(state, asker, tank_id)
    now = viewer.tank(state).local_time(asker.now)
    day = wanted.day else now.date
    viewer.permit_day(state, day)

    var items = List<Item>()
    for row in state.tasks.all().under(tank_id) {
      task = viewer.open(row.value())
      id = row.key().1
      item = Item { task: id, at: task.at, work: task.work, status: task.status(day, now) }
      if state.cleared.get((tank_id, day, id)) is some(log_id) {
        entry = viewer.entry(state, viewer.open(log_id))
        items.push(Item {
          ..item,
          status: :done,
          by: entry.member_name,
          logged_at: entry.logged_at,
        })
      } else if task.falls_on(day) {
        items.push(item)
      }
    }

    Rota { day, tasks: items.sorted_by(item => item.at.ms_since_midnight()) }
  })
}
