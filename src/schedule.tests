import server/scenarios { TestClient, power_loss, set_disk_fault, start }
import ./main { with_server }
import ./scenes {
  Household, add_tank, add_task, dose, feeding, gap, is_error, put_ceiling, put_last_day, send_log,
  set_up_household, sign_up, statuses, task_json, wait_until,
}

with scenarios

test "an owner schedules and cancels tasks, and a sitter can't" {
  with_server(() => {
    Household { ann, sam, tank } = set_up_household()
    _ = add_task(ann, tank, feeding(), "08:00")
    iron = add_task(ann, tank, dose("iron", "1.5"), "18:30")

    expect sam.post("{tank}/tasks", task_json(feeding(), "08:00")).status() == 403
    expect sam.delete("{tank}/tasks/{iron}").status() == 403
    expect sam.get("{tank}/tasks").status() == 403
    expect ann.delete("{tank}/tasks/{iron}").status() == 204

    // Canceling it again doesn't move the day.
    wait_until("2027-03-02T09:00:00Z")
    expect ann.delete("{tank}/tasks/{iron}").status() == 204

    listed = ann.get("{tank}/tasks")
    expect listed.json_at("tasks.0.work") == `{"type":"feed","food":"flakes"}`
    expect listed.json_at("tasks.1.work") == `{"type":"dose","additive":"iron","amount":1.500}`
    expect listed.text_at("tasks.1.at") == "18:30:00"
    expect listed.text_at("tasks.1.canceled_on") == "2027-03-01"
  })
}

test "a dose needs a ceiling and a positive amount" {
  with_server(() => {
    ann = sign_up("ann")
    tank = add_tank(ann)
    expect ann.post("{tank}/tasks", task_json(dose("iron", "1"), "08:00")).status() == 409

    _ = put_ceiling(ann, tank, "iron", "5")
    for amount in ["0", "-1", "0.0001", "1000001"] {
      body = task_json(dose("iron", amount), "08:00")
      expect ann.post("{tank}/tasks", body).status() == 400
    }
  })
}

test "a new dose has to fit its ceiling by itself, and those that are stored stay" {
  with_server(() => {
    Household { ann, tank, .. } = set_up_household()
    (path, with_key) = ("{tank}/tasks", ann.with_header("idempotency-key", "iron"))
    for amount in ["50", "5.001"] {
      reply = with_key.post(path, task_json(dose("iron", amount), "08:00"))
      expect is_error(reply, 409, "over_ceiling")
    }

    expect ann.get(path).int_at("tasks.size") == 0
    first = with_key.post(path, task_json(dose("iron", "5"), "08:00"))
    expect first.status() == 201
    expect ann.post(path, task_json(dose("iron", "5"), "20:00")).status() == 201

    // It comes before `already_scheduled`, and after `day_is_over`.
    expect is_error(ann.post(path, task_json(dose("iron", "50"), "08:00")), 409, "over_ceiling")
    expect ann.post(path, task_json(dose("iron", "50"), "08:00", "2027-02-28")).text_at("error")
      == "day_is_over"

    expect put_ceiling(ann, tank, "iron", "0").status() == 200
    expect statuses(ann.get("{tank}/rota")) == ["skip", "upcoming"]
    expect put_last_day(ann, tank, first.text_at("id"), "2027-03-10").status() == 200
    expect is_error(ann.post(path, task_json(dose("iron", "0.001"), "12:00")), 409, "over_ceiling")
    expect with_key.post(path, task_json(dose("iron", "5"), "08:00")).body == first.body
  })
}

test "a dose is scheduled even if what the tank has had today leaves no room for it" {
  with_server(() => {
    Household { ann, sam, tank } = set_up_household()
    expect send_log(sam, tank, add_task(ann, tank, dose("iron", "5"), "08:00")).status() == 201
    expect ann.post("{tank}/tasks", task_json(dose("iron", "5"), "09:00")).status() == 201
  })
}

test "a task's days are in order, and haven't yet passed at the tank" {
  with_server(() => {
    // It's still 28 February in Honolulu.
    ann = sign_up("ann")
    (in_london, in_honolulu) = (add_tank(ann), add_tank(ann, time_zone: "Pacific/Honolulu"))
    from_february = task_json(feeding(), "08:00", "2027-02-28")
    expect ann.post("{in_london}/tasks", from_february).status() == 409
    expect ann.post("{in_honolulu}/tasks", from_february).status() == 201

    backward = task_json(feeding(), "08:00", "2027-03-05", last_day: "2027-03-04")
    expect ann.post("{in_london}/tasks", backward).status() == 400
    never_again = task_json(feeding(), "08:00", every_days: 0)
    expect ann.post("{in_london}/tasks", never_again).status() == 400
    expect ann.post("{in_london}/tasks", task_json(feeding(), "25:00")).status() == 400
  })
}

test "a task that's resent with its key is scheduled once" {
  with_server(() => {
    ann = sign_up("ann")
    tank = add_tank(ann)
    with_key = ann.with_header("idempotency-key", "breakfast")
    first = add_task(with_key, tank, feeding(), "08:00")

    power_loss()
    start([])
    wait_until("2027-03-02T08:00:00Z")
    expect add_task(with_key, tank, feeding(), "08:00") == first
    expect ann.get("{tank}/tasks").int_at("tasks.size") == 1
  })
}

test "a task's closing time is later than its time, is shown with it, and doesn't part twins" {
  with_server(() => {
    ann = sign_up("ann")
    tank = add_tank(ann)
    for clock in ["13:00", "12:59:59", "00:00", "24:00", "soon"] {
      expect ann.post("{tank}/tasks", task_json(feeding(), "13:00", until: clock)).status() == 400
    }

    added = ann.post("{tank}/tasks", task_json(feeding(), "13:00", until: "14:00"))
    expect added.text_at("until") == "14:00:00"
    with_null = task_json(feeding(), "15:00", until: "16:00").replace(`"16:00"`, "null")
    expect ann.post("{tank}/tasks", with_null).status() == 201
    for listed in [ann.get("{tank}/tasks"), ann.get("{tank}/rota")] {
      expect listed.text_at("tasks.0.until") == "14:00:00"
      expect not listed.json_at("tasks.1").contains("until")
    }

    twin = ann.post("{tank}/tasks", task_json(feeding(), "13:00", until: "15:00"))
    expect twin.text_at("error") == "already_scheduled"
  })
}

// Sam gives the weekly 5 ml of copper on 1 March, and Ann replaces it with 4 ml from `first_day`.
fn replace_weekly_copper(household: Household, first_day: Str, gaps: Str = "") -> Text {
  Household { ann, sam, tank } = household
  _ = put_ceiling(ann, tank, "copper", "5")
  expect ann.put("{tank}/spacing", "\{\"gaps\":[{gaps}]}").status() == 200
  given = add_task(ann, tank, dose("copper", "5"), "09:00", every_days: 7)
  expect send_log(sam, tank, given).status() == 201
  expect ann.delete("{tank}/tasks/{given}").status() == 204
  add_task(ann, tank, dose("copper", "4"), "09:00", first_day, every_days: 7)
}

test "a weekly dose that's replaced from its next turn, as README.md says, stays a week apart" {
  with_server(() => {
    household = set_up_household()
    Household { sam, tank, .. } = household
    copper = replace_weekly_copper(household, "2027-03-08")
    for day in 2..=7 {
      expect statuses(sam.get("{tank}/rota?day=2027-03-0{day}")).is_empty()
    }

    wait_until("2027-03-08T09:00:00Z")
    expect send_log(sam, tank, copper, "2027-03-08").status() == 201
  })
}

test "a weekly dose that's replaced from the next day comes early, unless spacing stops it" {
  (gaps, outcome) = each(("", "cleared"), (gap("copper", "copper", "10080"), "too_soon"))
  with_server(() => {
    household = set_up_household()
    Household { sam, tank, .. } = household
    copper = replace_weekly_copper(household, "2027-03-02", gaps)
    wait_until("2027-03-02T08:00:00Z")
    expect send_log(sam, tank, copper, "2027-03-02").text_at("outcome") == outcome
  })
}

// It's 09:00 on 10 March, and the tank gets iron every third day until the 14th. Also returns that
// task's id.
fn set_up_trip() -> (Household, Text) {
  wait_until("2027-03-10T09:00:00Z")
  household = set_up_household()
  iron = add_task(
    household.ann,
    household.tank,
    dose("iron", "2"),
    "08:00",
    "2027-03-10",
    until: "12:00",
    last_day: "2027-03-14",
    every_days: 3,
  )
  (household, iron)
}

fn tasks_of(owner: TestClient, tank: Str) -> Text { owner.get("{tank}/tasks").json_at("tasks") }

fn statuses_on(owner: TestClient, tank: Str, day: Str) -> List<Text> {
  statuses(owner.get("{tank}/rota?day={day}"))
}

test "a task with a later last day keeps its id and stays in step" {
  with_server(() => {
    (Household { ann, sam, tank }, iron) = set_up_trip()
    expected = tasks_of(ann, tank).replace("2027-03-14", "2027-03-20")
    reply = put_last_day(ann, tank, iron, "2027-03-20")
    expect reply.status() == 200 and "[{reply.body}]" == expected
    expect put_last_day(ann, tank, iron, "2027-03-20").body == reply.body
    for day in 10..=22 {
      expect statuses_on(ann, tank, "2027-03-{day}").size == [10, 13, 16, 19].count(it => it == day)
    }

    power_loss()
    start([])
    expect tasks_of(ann, tank) == expected
    wait_until("2027-03-16T08:00:00Z")
    expect send_log(sam, tank, iron, "2027-03-16").status() == 201
  })
}

test "a task with an earlier last day stops there" {
  with_server(() => {
    (Household { ann, sam, tank }, iron) = set_up_trip()
    expect put_last_day(ann, tank, iron, "2027-03-12").status() == 200
    expect statuses_on(ann, tank, "2027-03-10") == ["due"]
      and statuses_on(ann, tank, "2027-03-13").is_empty()

    wait_until("2027-03-13T08:00:00Z")
    expect send_log(sam, tank, iron, "2027-03-13").text_at("outcome") == "not_scheduled"
  })
}

test "a task has no end if its new last day is null or left out" {
  body = each(`{}`, `{"last_day":null}`)
  with_server(() => {
    (Household { ann, tank, .. }, iron) = set_up_trip()
    expected = tasks_of(ann, tank).replace(`"last_day":"2027-03-14",`, "")
    reply = ann.put("{tank}/tasks/{iron}/end", body)
    expect reply.status() == 200
      and "[{reply.body}]" == expected
      and tasks_of(ann, tank) == expected
    expect statuses_on(ann, tank, "2028-03-10") == ["upcoming"]
    expect statuses_on(ann, tank, "2028-03-11").is_empty()
    expect ann.put("{tank}/tasks/{iron}/end", `{"last_day":null}`).body == reply.body

    expect put_last_day(ann, tank, iron, "2027-03-13").status() == 200
    expect statuses_on(ann, tank, "2027-03-13") == ["upcoming"]
    expect statuses_on(ann, tank, "2027-03-16").is_empty()
  })
}

test "a last day is refused if it's malformed, is before the first, or is for a canceled task" {
  with_server(() => {
    (Household { ann, sam, tank }, iron) = set_up_trip()
    for client in [ann, sam, sign_up("eve")] {
      for body in [
        `{"last_day":"2027-04-31"}`,
        `{"last_day":"2027-03-20","at":"09:00"}`,
        `{"last_day":""}`,
        "",
      ] {
        expect client.put("{tank}/tasks/{iron}/end", body).status() == 400
      }
    }

    flakes = add_task(ann, tank, feeding(), "08:00", "2027-03-15")
    expect put_last_day(ann, tank, flakes, "2027-03-14").status() == 400
    expect ann.delete("{tank}/tasks/{flakes}").status() == 204
    for day in ["2027-03-14", "2027-03-20"] {
      reply = put_last_day(ann, tank, flakes, day)
      expect is_error(reply, 409, "canceled")
    }

    listed = ann.get("{tank}/tasks")
    expect listed.text_at("tasks.0.last_day") == "2027-03-14"
    expect not listed.json_at("tasks.1").contains("last_day")
  })
}

test "only its tank's owner can change a task's last day" {
  with_server(() => {
    (Household { ann, sam, tank }, iron) = set_up_trip()
    eve = sign_up("eve")
    no_such_tank = put_last_day(eve, "/tanks/nowhere", iron, "2027-03-20")
    for (task, day) in [(iron, "2027-03-20"), (iron, "2027-03-09"), ("unknown", "2027-03-20")] {
      expect put_last_day(sam, tank, task, day).status() == 403
      reply = put_last_day(eve, tank, task, day)
      expect reply.status() == 404 and reply.body == no_such_tank.body
    }

    expect put_last_day(ann, add_tank(ann, "Pond"), iron, "2027-03-20").status() == 404
    expect ann.get("{tank}/tasks").text_at("tasks.0.last_day") == "2027-03-14"
  })
}

test "a last day can change at a tank with all its tasks, and one that's resent changes nothing" {
  set_time_limit(120s)
  with_server(() => {
    (Household { ann, tank, .. }, iron) = set_up_trip()
    for i in 1..1_000 {
      _ = add_task(ann, tank, feeding("food {i}"), "08:00", "2027-03-10")
    }

    with_key = ann.with_header("idempotency-key", "longer")
    first = put_last_day(with_key, tank, iron, "2027-03-20")
    expect first.status() == 200 and put_last_day(ann, tank, iron, "2027-03-23").status() == 200
    again = put_last_day(with_key, tank, iron, "2027-03-20")
    expect again.status() == 200 and again.body == first.body

    listed = ann.get("{tank}/tasks")
    expect listed.int_at("tasks.size") == 1_000
    expect listed.text_at("tasks.0.last_day") == "2027-03-23"
  })
}

// Returns the trip's rotas, up to that day of March.
fn rotas_before(owner: TestClient, tank: Str, today: Int) -> List<Text> {
  List.filled_by(Size(today - 10), i => owner.get("{tank}/rota?day=2027-03-{10 + i}").body)
}

test "a last day can't add a missed turn to a day that's over, or take one away" {
  with_server(() => {
    // The 10th is done, the 13th is missed, and the 16th isn't scheduled.
    (Household { ann, sam, tank }, iron) = set_up_trip()
    expect send_log(sam, tank, iron, "2027-03-10").status() == 201
    wait_until("2027-03-17T00:00:00Z")
    (listed, rotas) = (tasks_of(ann, tank), rotas_before(ann, tank, 17))
    for day in [`"2027-03-12"`, `"2027-03-16"`, `"9999-12-31"`, "null"] {
      reply = ann.put("{tank}/tasks/{iron}/end", `{"last_day":` + day + "}")
      expect is_error(reply, 409, "day_is_over")
      expect tasks_of(ann, tank) == listed
    }

    expect put_last_day(ann, tank, iron, "2027-03-09").status() == 400
    for day in ["2027-03-14", "2027-03-13", "2027-03-15"] {
      expect put_last_day(ann, tank, iron, day).status() == 200
      expect rotas_before(ann, tank, 17) == rotas
    }
  })
}

test "a turn that was done stays done, and isn't cleared again, whatever the last day" {
  with_server(() => {
    (Household { ann, sam, tank }, iron) = set_up_trip()
    for today in [13, 16] {
      day = "2027-03-{today}"
      wait_until("{day}T08:00:00Z")
      expect send_log(sam, tank, iron, day).status() == 201
      rotas = rotas_before(ann, tank, today + 1)
      for last_day in ["2027-03-10", "9999-12-31", "2027-03-20"] {
        expect put_last_day(ann, tank, iron, last_day).status() == 200
        expect rotas_before(ann, tank, today + 1) == rotas
        expect send_log(ann, tank, iron, day).text_at("outcome") == "already_logged"
      }
    }
  })
}

test "a task that has ended can be lengthened until its next turn's day is over at the tank" {
  (clock, status) = each(("09:59:59", 200), ("10:00:00", 409))
  with_server(() => {
    ann = sign_up("ann")
    tank = add_tank(ann, time_zone: "Pacific/Honolulu")
    task = add_task(ann, tank, feeding(), "08:00", last_day: "2027-03-01")
    wait_until("2027-03-03T{clock}Z")
    expect put_last_day(ann, tank, task, "2027-03-20").status() == status
  })
}

test "a last day that's refused changes nothing, and doesn't use up its key" {
  with_server(() => {
    (Household { ann, tank, .. }, iron) = set_up_trip()
    _ = add_task(ann, tank, dose("iron", "1"), "08:00", "2027-03-22")
    before = tasks_of(ann, tank)
    with_key = ann.with_header("idempotency-key", "longer")
    expect put_last_day(with_key, tank, iron, "2027-03-09").status() == 400

    // The twin is only found after the handler has edited the task.
    expect put_last_day(with_key, tank, iron, "2027-03-22").text_at("error") == "already_scheduled"
    set_disk_fault(:full)
    expect put_last_day(with_key, tank, iron, "2027-03-20").status() == 507
    set_disk_fault(:ok)
    expect tasks_of(ann, tank) == before

    power_loss()
    start([])
    expect tasks_of(ann, tank) == before
    expect put_last_day(with_key, tank, iron, "2027-03-19").status() == 200
    expect put_last_day(with_key, tank, iron, "2027-03-21").text_at("error") == "key_reused"
    expect tasks_of(ann, tank) == before.replace("2027-03-14", "2027-03-19")
  })
}

test "whatever fails, a last day that got 200 is kept, and one that was refused isn't" {
  with_server(() => {
    (Household { ann, tank, .. }, iron) = set_up_trip()
    before = tasks_of(ann, tank)
    reply = simulate(() => put_last_day(ann, tank, iron, "2027-03-20"))
    expect tasks_of(ann, tank) == before.replace("2027-03-14", "2027-03-20")
      or (reply.end is not :status(200) and tasks_of(ann, tank) == before)

    // After any other 5xx, or no answer, the owner can't know.
    if reply.end is :status(400..=499) | :status(507) { expect tasks_of(ann, tank) == before }
  })
}
