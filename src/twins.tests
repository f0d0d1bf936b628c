// Twins are tasks with the same time, and the same additive or the same food. The tank should get
// such a dose or feeding once, so no rota may gain a second.
import tasks
import server/scenarios { Reply, move_clock }
import ./main { with_server }
import ./scenes {
  Household, add_sitter, add_tank, dose, feeding, is_error, moment_of, put_ceiling, put_last_day,
  send_log, set_up_household, statuses, task_json,
}

with scenarios

const today = "2027-01-06"

// It's noon on that day.
fn set_up_january() -> Household {
  move_clock(moment_of("{today}T12:00:00Z") - Clock.now())
  set_up_household()
}

fn schedule(
  home: Household,
  work: Str,
  at: Str,
  first_day: Str = today,
  last_day: Str? = none,
) -> Reply {
  home.ann.post("{home.tank}/tasks", task_json(work, at, first_day, last_day: last_day))
}

fn feed_every(home: Household, days: Int, first_day: Str, last_day: Str? = none) -> Reply {
  body = task_json(feeding(), "18:00", first_day, last_day: last_day, every_days: days)
  home.ann.post("{home.tank}/tasks", body)
}

fn expect_twin(reply: Reply, twin_id: Str) {
  expect is_error(reply, 409, "already_scheduled")
  expect reply.text_at("message").contains(twin_id)
}

test "a dose that was given and then canceled can only be replaced from tomorrow" {
  with_server(() => {
    home = set_up_january()
    given = schedule(home, dose("iron", "2"), "08:00").text_at("id")
    expect send_log(home.sam, home.tank, given, today).status() == 201
    expect home.ann.delete("{home.tank}/tasks/{given}").status() == 204

    expect_twin(schedule(home, dose("iron", "3"), "08:00"), given)
    expect schedule(home, dose("iron", "3"), "08:00", "2027-01-07").status() == 201
    rota = home.ann.get("{home.tank}/rota")
    expect statuses(rota) == ["done"] and rota.json_at("additives.0.used") == "2.000"
  })
}

test "a dose that was canceled before anyone gave it can be replaced today" {
  with_server(() => {
    home = set_up_january()
    canceled = schedule(home, dose("iron", "2"), "08:00").text_at("id")
    expect home.ann.delete("{home.tank}/tasks/{canceled}").status() == 204

    added = schedule(home, dose("iron", "3"), "08:00")
    expect added.status() == 201
    expect send_log(home.sam, home.tank, canceled, today).text_at("outcome") == "not_scheduled"
    tia = add_sitter(home.ann, home.tank, "tia")
    expect send_log(tia, home.tank, added.text_at("id"), today).text_at("outcome") == "cleared"
  })
}

test "a feeding that's sent twice is scheduled once, with or without its key" {
  with_server(() => {
    home = set_up_january()
    _ = put_ceiling(home.ann, home.tank, "potassium", "5")
    keyed = Household { ..home, ann: home.ann.with_header("idempotency-key", "breakfast") }
    (first, again) = (schedule(keyed, feeding(), "08:00"), schedule(keyed, feeding(), "08:00"))
    expect first.status() == 201 and again.status() == 201 and again.body == first.body
    for at in ["08:00", "08:00:00"] {
      expect_twin(schedule(home, feeding(), at), first.text_at("id"))
    }

    expect home.ann.get("{home.tank}/tasks").int_at("tasks.size") == 1

    for (work, at) in [
      (feeding("pellets"), "08:00"),
      (feeding(), "08:01"),
      (dose("iron", "1"), "08:00"),
      (dose("potassium", "1"), "08:00"),
      (feeding("Flakes"), "08:00"),
      (feeding("iron"), "08:00"),
    ] {
      expect schedule(home, work, at).status() == 201
    }
  })
}

test "twins are fine unless they fall on the same day" {
  with_server(() => {
    home = set_up_january()
    first = feed_every(home, 4, "2027-01-07").text_at("id")
    expect feed_every(home, 6, "2027-01-08").status() == 201

    // These would meet the first on 15 January.
    expect_twin(feed_every(home, 6, "2027-01-09"), first)
    expect_twin(feed_every(home, 6, "2027-01-09", last_day: "2027-01-15"), first)
    expect feed_every(home, 6, "2027-01-09", last_day: "2027-01-14").status() == 201
  })
}

test "twins are refused even if they first meet after 133,225 days" {
  with_server(() => {
    home = set_up_january()
    first = feed_every(home, 365, "2027-01-07").text_at("id")
    expect_twin(feed_every(home, 366, "2027-01-08"), first)
    expect feed_every(home, 1, "2027-01-05").text_at("error") == "day_is_over"
  })
}

test "of three twins that are sent at once, one is scheduled" {
  with_server(() => {
    home = set_up_january()
    answers =
      simulate(only: [], () => tasks.map_index(3, _ => schedule(home, feeding(), "08:00").status()))
    expect answers.sorted() == [201, 409, 409]
    expect home.ann.get("{home.tank}/tasks").int_at("tasks.size") == 1
  })
}

test "a task can be lengthened only up to the day that it would meet a twin" {
  with_server(() => {
    home = set_up_january()
    twin = feed_every(home, 4, "2027-01-07").text_at("id")
    task = feed_every(home, 6, "2027-01-09", last_day: "2027-01-10").text_at("id")
    expect_twin(put_last_day(home.ann, home.tank, task, "2027-01-15"), twin)
    expect_twin(home.ann.put("{home.tank}/tasks/{task}/end", `{}`), twin)
    expect home.ann.get("{home.tank}/tasks").text_at("tasks.1.last_day") == "2027-01-10"
    expect put_last_day(home.ann, home.tank, task, "2027-01-14").status() == 200

    // Shortening the twin makes room.
    expect put_last_day(home.ann, home.tank, twin, "2027-01-14").status() == 200
    expect put_last_day(home.ann, home.tank, task, "2027-01-15").status() == 200
  })
}

test "a task can't be lengthened onto a day on which a canceled twin was done" {
  with_server(() => {
    home = set_up_january()
    task = schedule(home, feeding(), "08:00", last_day: "2027-01-06").text_at("id")
    twin = schedule(home, feeding(), "08:00", "2027-01-07").text_at("id")
    move_clock(24h)
    expect send_log(home.sam, home.tank, twin, "2027-01-07").status() == 201
    expect home.ann.delete("{home.tank}/tasks/{twin}").status() == 204
    expect_twin(put_last_day(home.ann, home.tank, task, "2027-01-20"), twin)
  })
}

test "when two twins are lengthened onto a day as a third is added for it, only one gets it" {
  with_server(() => {
    home = set_up_january()
    ids = [
      feed_every(home, 1, "2027-01-07", last_day: "2027-01-07").text_at("id"),
      feed_every(home, 2, today, last_day: "2027-01-07").text_at("id"),
    ]
    answers = simulate(only: [], () => tasks.map_index(3, i => {
      id = ids.get(i) else return feed_every(home, 1, "2027-01-08").status()
      put_last_day(home.ann, home.tank, id, "2027-01-08").status()
    }))

    expect answers.sorted() is [200 | 201, 409, 409]
    expect statuses(home.ann.get("{home.tank}/rota?day=2027-01-08")) == ["upcoming"]
  })
}

test "a task at another tank is no twin" {
  with_server(() => {
    home = set_up_january()
    pond = Household { ..home, tank: add_tank(home.ann, "Pond") }
    for place in [home, pond] { expect schedule(place, feeding(), "08:00").status() == 201 }
  })
}

test "a tank that has all its 1,000 tasks says so, even to a twin" {
  set_time_limit(120s)
  with_server(() => {
    home = set_up_january()
    for i in 0..1_000 {
      expect schedule(home, feeding("food {i}"), "08:00").status() == 201
    }

    for food in ["food 0", "another"] {
      reply = schedule(home, feeding(food), "08:00")
      expect reply.status() == 409
      expect reply.body == `{"error":"conflict","message":"A tank can have at most 1,000 tasks."}`
    }

    expect schedule(home, dose("iron", "50"), "08:00").text_at("error") == "over_ceiling"
  })
}
