import server/scenarios { power_loss, start }
import ./main { with_server }
import ./scenes {
  add_sitter, add_tank, add_task, dose, feeding, put_ceiling, sign_up, task_json, until, wait_until,
}

with scenarios

test "an owner schedules and cancels tasks, and a sitter can't" {
  with_server(() => {
    ann = sign_up("ann")
    tank = add_tank(ann)
    sam = add_sitter(ann, tank, "sam")
    _ = put_ceiling(ann, tank, "iron", "5")
    _ = add_task(ann, tank, feeding(), "08:00")
    iron = add_task(ann, tank, dose("iron", "1.5"), "18:30")

    expect sam.post("{tank}/tasks", task_json(feeding(), "08:00")).status() == 403
    expect sam.delete("{tank}/tasks/{iron}").status() == 403
    expect sam.get("{tank}/tasks").status() == 403
    expect ann.delete("{tank}/tasks/{iron}").status() == 204

    // Canceling it again doesn't move the day.
    wait_until("2027-03-02T09:00:00Z")
    expect ann.delete("{tank}/tasks/{iron}").status() == 204

    listed = ann.get("{tank}/tasks")
    expect listed.json_at("tasks.0.work") == `{"type":"feed","food":"flakes"}`
    expect listed.json_at("tasks.1.work") == `{"type":"dose","additive":"iron","amount":1.500}`
    expect listed.text_at("tasks.1.at") == "18:30:00"
    expect listed.text_at("tasks.1.canceled_on") == "2027-03-01"
  })
}

test "a dose needs a ceiling and a positive amount" {
  with_server(() => {
    ann = sign_up("ann")
    tank = add_tank(ann)
    expect ann.post("{tank}/tasks", task_json(dose("iron", "1"), "08:00")).status() == 409

    _ = put_ceiling(ann, tank, "iron", "5")
    for amount in ["0", "-1", "0.0001", "1000001"] {
      body = task_json(dose("iron", amount), "08:00")
      expect ann.post("{tank}/tasks", body).status() == 400
    }
  })
}

test "a task's days are in order, and haven't yet passed at the tank" {
  with_server(() => {
    // It's still 28 February in Honolulu.
    ann = sign_up("ann")
    (in_london, in_honolulu) = (add_tank(ann), add_tank(ann, time_zone: "Pacific/Honolulu"))
    from_february = task_json(feeding(), "08:00", "2027-02-28")
    expect ann.post("{in_london}/tasks", from_february).status() == 409
    expect ann.post("{in_honolulu}/tasks", from_february).status() == 201

    backward = task_json(feeding(), "08:00", "2027-03-05", more: `,"last_day":"2027-03-04"`)
    expect ann.post("{in_london}/tasks", backward).status() == 400
    never_again = task_json(feeding(), "08:00", more: `,"every_days":0`)
    expect ann.post("{in_london}/tasks", never_again).status() == 400
    expect ann.post("{in_london}/tasks", task_json(feeding(), "25:00")).status() == 400
  })
}

test "a task that's resent with its key is scheduled once" {
  with_server(() => {
    ann = sign_up("ann")
    tank = add_tank(ann)
    with_key = ann.with_header("idempotency-key", "breakfast")
    first = add_task(with_key, tank, feeding(), "08:00")

    power_loss()
    start([])
    wait_until("2027-03-02T08:00:00Z")
    expect add_task(with_key, tank, feeding(), "08:00") == first
    expect ann.get("{tank}/tasks").int_at("tasks.size") == 1
  })
}

test "a task's closing time is later than its time, is shown with it, and doesn't part twins" {
  with_server(() => {
    ann = sign_up("ann")
    tank = add_tank(ann)
    for clock in ["13:00", "12:59:59", "00:00", "24:00", "soon"] {
      expect ann.post("{tank}/tasks", task_json(feeding(), "13:00", more: until(clock))).status()
        == 400
    }

    added = ann.post("{tank}/tasks", task_json(feeding(), "13:00", more: until("14:00")))
    expect added.text_at("until") == "14:00:00"
    _ = add_task(ann, tank, feeding(), "15:00", more: `,"until":null`)
    for listed in [ann.get("{tank}/tasks"), ann.get("{tank}/rota")] {
      expect listed.text_at("tasks.0.until") == "14:00:00"
      expect not listed.json_at("tasks.1").contains("until")
    }

    twin = ann.post("{tank}/tasks", task_json(feeding(), "13:00", more: until("15:00")))
    expect twin.text_at("error") == "already_scheduled"
  })
}
