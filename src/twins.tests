// Twins are tasks with the same time, and the same additive or the same food. The tank should get
// such a dose or feeding once, so no rota may gain a second.
import tasks
import server/scenarios { Reply, TestClient, move_clock }
import ./main { with_server }
import ./scenes {
  add_tank, dose, feeding, grant, is_error, moment_of, put_ceiling, put_last_day, send_log, sign_up,
  statuses, task_json,
}

with scenarios

const today = "2027-01-06"

// Ann's tank, which Sam and Tom both sit for. It's noon on 6 January.
data Reef { ann: TestClient, sam: TestClient, tom: TestClient, path: Text }

fn set_up_reef() -> Reef {
  move_clock(moment_of("{today}T12:00:00Z") - Clock.now())
  (ann, sam, tom) = (sign_up("ann"), sign_up("sam"), sign_up("tom"))
  path = add_tank(ann)
  for additive in ["iron", "potassium"] { _ = put_ceiling(ann, path, additive, "5") }
  for name in ["sam", "tom"] {
    _ = grant(ann, path, name, "2027-01-06T00:00:00Z", "2027-01-20T00:00:00Z")
  }

  Reef { ann, sam, tom, path }
}

fn Reef.schedule(self, work: Str, at: Str, first_day: Str = today, last_day: Str? = none) -> Reply {
  @ann.post("{@path}/tasks", task_json(work, at, first_day, last_day: last_day))
}

fn Reef.feed_every(self, days: Int, first_day: Str, last_day: Str? = none) -> Reply {
  body = task_json(feeding(), "18:00", first_day, last_day: last_day, every_days: days)
  @ann.post("{@path}/tasks", body)
}

fn expect_twin(reply: Reply, twin_id: Str) {
  expect is_error(reply, 409, "already_scheduled")
  expect reply.text_at("message").contains(twin_id)
}

test "a dose that was given and then canceled can only be replaced from tomorrow" {
  with_server(() => {
    reef = set_up_reef()
    given = reef.schedule(dose("iron", "2"), "08:00").text_at("id")
    expect send_log(reef.sam, reef.path, given, today).status() == 201
    expect reef.ann.delete("{reef.path}/tasks/{given}").status() == 204

    expect_twin(reef.schedule(dose("iron", "3"), "08:00"), given)
    expect reef.schedule(dose("iron", "3"), "08:00", "2027-01-07").status() == 201
    rota = reef.ann.get("{reef.path}/rota")
    expect statuses(rota) == ["done"] and rota.json_at("additives.0.used") == "2.000"
  })
}

test "a dose that was canceled before anyone gave it can be replaced today" {
  with_server(() => {
    reef = set_up_reef()
    canceled = reef.schedule(dose("iron", "2"), "08:00").text_at("id")
    expect reef.ann.delete("{reef.path}/tasks/{canceled}").status() == 204

    added = reef.schedule(dose("iron", "3"), "08:00")
    expect added.status() == 201
    expect send_log(reef.sam, reef.path, canceled, today).text_at("outcome") == "not_scheduled"
    expect send_log(reef.tom, reef.path, added.text_at("id"), today).text_at("outcome") == "cleared"
  })
}

test "a feeding that's sent twice is scheduled once, with or without its key" {
  with_server(() => {
    reef = set_up_reef()
    keyed = Reef { ..reef, ann: reef.ann.with_header("idempotency-key", "breakfast") }
    (first, again) = (keyed.schedule(feeding(), "08:00"), keyed.schedule(feeding(), "08:00"))
    expect first.status() == 201 and again.status() == 201 and again.body == first.body
    for at in ["08:00", "08:00:00"] {
      expect_twin(reef.schedule(feeding(), at), first.text_at("id"))
    }

    expect reef.ann.get("{reef.path}/tasks").int_at("tasks.size") == 1

    for (work, at) in [
      (feeding("pellets"), "08:00"),
      (feeding(), "08:01"),
      (dose("iron", "1"), "08:00"),
      (dose("potassium", "1"), "08:00"),
      (feeding("Flakes"), "08:00"),
      (feeding("iron"), "08:00"),
    ] {
      expect reef.schedule(work, at).status() == 201
    }
  })
}

test "twins are fine unless they fall on the same day" {
  with_server(() => {
    reef = set_up_reef()
    first = reef.feed_every(4, "2027-01-07").text_at("id")
    expect reef.feed_every(6, "2027-01-08").status() == 201

    // These would meet the first on 15 January.
    expect_twin(reef.feed_every(6, "2027-01-09"), first)
    expect_twin(reef.feed_every(6, "2027-01-09", last_day: "2027-01-15"), first)
    expect reef.feed_every(6, "2027-01-09", last_day: "2027-01-14").status() == 201
  })
}

test "twins are refused even if they first meet after 133,225 days" {
  with_server(() => {
    reef = set_up_reef()
    first = reef.feed_every(365, "2027-01-07").text_at("id")
    expect_twin(reef.feed_every(366, "2027-01-08"), first)
    expect reef.feed_every(1, "2027-01-05").text_at("error") == "day_is_over"
  })
}

test "of three twins that are sent at once, one is scheduled" {
  with_server(() => {
    reef = set_up_reef()
    answers =
      simulate(only: [], () => tasks.map_index(3, _ => reef.schedule(feeding(), "08:00").status()))
    expect answers.sorted() == [201, 409, 409]
    expect reef.ann.get("{reef.path}/tasks").int_at("tasks.size") == 1
  })
}

test "a task can be lengthened only up to the day that it would meet a twin" {
  with_server(() => {
    reef = set_up_reef()
    twin = reef.feed_every(4, "2027-01-07").text_at("id")
    task = reef.feed_every(6, "2027-01-09", last_day: "2027-01-10").text_at("id")
    expect_twin(put_last_day(reef.ann, reef.path, task, "2027-01-15"), twin)
    expect_twin(reef.ann.put("{reef.path}/tasks/{task}/end", `{}`), twin)
    expect reef.ann.get("{reef.path}/tasks").text_at("tasks.1.last_day") == "2027-01-10"
    expect put_last_day(reef.ann, reef.path, task, "2027-01-14").status() == 200

    // Shortening the twin makes room.
    expect put_last_day(reef.ann, reef.path, twin, "2027-01-14").status() == 200
    expect put_last_day(reef.ann, reef.path, task, "2027-01-15").status() == 200
  })
}

test "a task can't be lengthened onto a day on which a canceled twin was done" {
  with_server(() => {
    reef = set_up_reef()
    task = reef.schedule(feeding(), "08:00", last_day: "2027-01-06").text_at("id")
    twin = reef.schedule(feeding(), "08:00", "2027-01-07").text_at("id")
    move_clock(24h)
    expect send_log(reef.sam, reef.path, twin, "2027-01-07").status() == 201
    expect reef.ann.delete("{reef.path}/tasks/{twin}").status() == 204
    expect_twin(put_last_day(reef.ann, reef.path, task, "2027-01-20"), twin)
  })
}

test "when two twins are lengthened onto a day as a third is added for it, only one gets it" {
  with_server(() => {
    reef = set_up_reef()
    ids = [
      reef.feed_every(1, "2027-01-07", last_day: "2027-01-07").text_at("id"),
      reef.feed_every(2, today, last_day: "2027-01-07").text_at("id"),
    ]
    answers = simulate(only: [], () => tasks.map_index(3, i => {
      id = ids.get(i) else return reef.feed_every(1, "2027-01-08").status()
      put_last_day(reef.ann, reef.path, id, "2027-01-08").status()
    }))

    expect answers.sorted() is [200 | 201, 409, 409]
    expect statuses(reef.ann.get("{reef.path}/rota?day=2027-01-08")) == ["upcoming"]
  })
}

test "a task at another tank is no twin" {
  with_server(() => {
    reef = set_up_reef()
    pond = Reef { ..reef, path: add_tank(reef.ann, "Pond") }
    for tank in [reef, pond] { expect tank.schedule(feeding(), "08:00").status() == 201 }
  })
}

test "a tank that has all its 1,000 tasks says so, even to a twin" {
  set_time_limit(120s)
  with_server(() => {
    reef = set_up_reef()
    for i in 0..1_000 {
      expect reef.schedule(feeding("food {i}"), "08:00").status() == 201
    }

    for food in ["food 0", "another"] {
      reply = reef.schedule(feeding(food), "08:00")
      expect reply.status() == 409
      expect reply.body == `{"error":"conflict","message":"A tank can have at most 1,000 tasks."}`
    }

    expect reef.schedule(dose("iron", "50"), "08:00").text_at("error") == "over_ceiling"
  })
}
