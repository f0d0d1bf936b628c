// The route that shows a tank's day: what's due, what's to come and what was missed.
import json { Json }
import time { Date, TimeOfDay }
import server/http { Request, SignedIn }
import server/verbs { Verbs }
import ./access
import ./state { database }
import ./timing { Status, Work }

pub fn add_routes(edit router: http.Router<Text>) { router.read("GET /tanks/:tank_id/rota", show) }

// The default is today, at the tank.
data Wanted is http.Query { day: Date? }

data Item is Json { task: Text, at: TimeOfDay, work: Work, status: Status }
data Rota is Json { day: Date, tasks: List<Item> }

fn show(caller: SignedIn<Text>, request: Request, tank_id: Str, wanted: Wanted) -> Rota {
  asker = access.asker(caller)
  database.read(request, state => {
    viewer = access.owner_or_sitter(state, asker, tank_id)
    now = viewer.tank(state).local_time(asker.now)
    day = wanted.day else now.date
    viewer.permit_day(state, day)

    var items = List<Item>()
    for row in state.tasks.all().under(tank_id) {
      task = viewer.open(row.value())
      if not task.falls_on(day) { continue }
      items.push(Item {
        task: row.key().1,
        at: task.at,
        work: task.work,
        status: task.status(day, now),
      })
    }

    Rota { day, tasks: items.sorted_by(item => item.at.ms_since_midnight()) }
  })
}
