import tasks
import server/scenarios { kill, move_clock, power_loss, set_disk_fault, start }
import ./main { with_server }
import ./scenes {
  Household, add_sitter, add_tank, add_task, dose, feeding, log_in, put_ceiling, send_log,
  set_up_household, sign_up, statuses, wait_until,
}

with scenarios

test "the first to log a task is cleared, and the owner sees every answer" {
  with_server(() => {
    Household { ann, sam, tank } = set_up_household()
    tia = add_sitter(ann, tank, "tia")
    task = add_task(ann, tank, feeding(), "09:00")
    (first, second) = (send_log(sam, tank, task), send_log(tia, tank, task))
    expect first.status() == 201 and first.text_at("outcome") == "cleared"
    expect second.status() == 409 and second.text_at("outcome") == "already_logged"
    expect first.text_at("by") == "sam" and second.text_at("by") == "tia"

    kill()
    start([])
    newest = ann.get("{tank}/logs?limit=1")
    expect newest.json_at("logs.0") == second.body
    expect ann.get("{tank}/logs?from={newest.text_at("next")}").json_at("logs") == "[{first.body}]"
    expect sam.get("{tank}/logs").status() == 403

    // It stays done even if it's canceled afterward.
    _ = ann.delete("{tank}/tasks/{task}")
    expect statuses(tia.get("{tank}/rota")) == ["done"]
    expect tia.get("{tank}/rota").text_at("tasks.0.by") == "sam"
  })
}

test "a task can be logged only while it's due" {
  with_server(() => {
    Household { ann, sam, tank } = set_up_household()
    task = add_task(ann, tank, feeding(), "18:00", every_days: 2)
    expect send_log(sam, tank, task).text_at("outcome") == "too_early"
    expect send_log(sam, tank, task, "2027-03-03").text_at("outcome") == "not_today"
    expect send_log(sam, tank, "no-such-task").status() == 404

    wait_until("2027-03-02T18:00:00Z")
    expect send_log(sam, tank, task, "2027-03-01").text_at("outcome") == "not_today"
    expect send_log(sam, tank, task, "2027-03-02").text_at("outcome") == "not_scheduled"

    wait_until("2027-03-03T17:00:00Z")
    expect send_log(ann, tank, task, "2027-03-03").text_at("outcome") == "cleared"

    wait_until("2027-03-05T18:00:00Z")
    _ = ann.delete("{tank}/tasks/{task}")
    expect send_log(sam, tank, task, "2027-03-05").text_at("outcome") == "not_scheduled"
  })
}

test "a window at one tank doesn't let a sitter log another's task" {
  with_server(() => {
    Household { ann, sam, tank } = set_up_household()
    pond = add_tank(ann, "Pond")
    task = add_task(ann, pond, feeding(), "09:00")
    expect send_log(sam, pond, task).status() == 404
    expect send_log(sam, tank, task).status() == 404
  })
}

// With `only: []` there are no faults, and just the order of the server's tasks changes.
test "when three people log a task at once, exactly one is cleared" {
  with_server(() => {
    Household { ann, sam, tank } = set_up_household()
    tia = add_sitter(ann, tank, "tia")
    task = add_task(ann, tank, feeding(), "09:00")
    people = [ann, sam, tia]
    answers =
      simulate(only: [], () => tasks.map_index(3, i => send_log(people[i], tank, task).status()))
    expect answers.sorted() == [201, 409, 409]
  })
}

test "a resent log gets its original answer, even days later, and counts once" {
  with_server(() => {
    Household { ann, sam, tank } = set_up_household()
    task = add_task(ann, tank, feeding(), "12:00")
    refused = send_log(sam, tank, task, key: "early")

    // It would be cleared by now, if it were new.
    wait_until("2027-03-01T12:00:00Z")
    expect send_log(sam, tank, task, key: "early").body == refused.body
    cleared = send_log(sam, tank, task, key: "on-time")

    power_loss()
    start([])
    wait_until("2027-03-06T12:00:00Z")
    for (key, status, first) in [("early", 409, refused), ("on-time", 201, cleared)] {
      again = send_log(sam, tank, task, key: key)
      expect first.status() == status and again.status() == status and again.body == first.body
    }

    expect ann.get("{tank}/logs").int_at("logs.size") == 2
  })
}

test "a log that's resent the next day gets its 201 for the day before, and clears nothing new" {
  with_server(() => {
    Household { ann, sam, tank } = set_up_household()
    task = add_task(ann, tank, dose("iron", "5"), "08:00")
    first = send_log(sam, tank, task, key: "k")

    wait_until("2027-03-02T08:00:00Z")
    again = send_log(sam, tank, task, key: "k")
    expect again.status() == 201 and again.body == first.body
    expect again.text_at("day") == "2027-03-01"
    rota = sam.get("{tank}/rota?day=2027-03-02")
    expect statuses(rota) == ["due"]
    expect rota.json_at("additives.0.used") == "0.000"
  })
}

test "a log needs a key, which is its sender's own and is for that log alone" {
  with_server(() => {
    Household { ann, sam, tank } = set_up_household()
    tia = add_sitter(ann, tank, "tia")
    (task, other) =
      (add_task(ann, tank, feeding(), "09:00"), add_task(ann, tank, feeding(), "08:00"))
    expect sam.post("{tank}/logs", `{"task":"` + task + `","day":"2027-03-01"}`).status() == 400
    expect send_log(sam, tank, task, key: "1").status() == 201
    expect send_log(tia, tank, task, key: "1").text_at("outcome") == "already_logged"
    expect send_log(sam, tank, other, key: "1").status() == 422
    expect send_log(sam, tank, task, "2027-03-02", key: "1").status() == 422
  })
}

test "once a window has closed, even a resent log shows nothing" {
  with_server(() => {
    Household { ann, sam, tank } = set_up_household()
    tia = add_sitter(ann, tank, "tia")
    task = add_task(ann, tank, feeding(), "09:00")
    for sitter in [sam, tia] { _ = send_log(sitter, tank, task, key: "1") }
    no_such_tank = send_log(sam, "/tanks/nowhere", task).body

    _ = ann.delete("{tank}/sitters/tia")
    expect send_log(tia, tank, task, key: "1").body == no_such_tank

    wait_until("2027-03-15T00:00:00Z")
    expect send_log(sam, tank, task, key: "1").body == no_such_tank
    expect send_log(sam, tank, task, "2027-03-15").body == no_such_tank
    for path in ["rota", "additives", "logs", "tasks", "sitters"] {
      expect sam.get("{tank}/{path}").status() == 404
    }

    expect ann.get("{tank}/logs").int_at("logs.size") == 2
  })
}

// This runs many times, each with a different fault: a crash, a power loss, a full disk or a failed
// sync, at each write and sync in turn. Sam's log is sent twice at once.
test "whatever fails, an answer stands and only one sitter is cleared" {
  with_server(() => {
    Household { ann, sam, tank } = set_up_household()
    tia = add_sitter(ann, tank, "tia")
    task = add_task(ann, tank, feeding(), "09:00")
    senders = [sam, tia, sam]
    replies = simulate(() => tasks.map_index(3, i => send_log(senders[i], tank, task, key: "1")))

    retries = senders.map(sender => send_log(sender, tank, task, key: "1"))
    for i, reply in replies {
      if reply.end is :status(201) | :status(409) { expect reply.body == retries[i].body }
    }

    expect [retries[0].status(), retries[1].status()].sorted() == [201, 409]
    expect ann.get("{tank}/logs").int_at("logs.size") == 2
  })
}

test "everyone's doses count toward one ceiling, which may be reached exactly" {
  with_server(() => {
    Household { ann, sam, tank } = set_up_household()
    tia = add_sitter(ann, tank, "tia")
    for additive in ["iron", "lime"] { _ = put_ceiling(ann, tank, additive, "0.3") }
    for minute, (sender, work, outcome) in [
      (ann, dose("iron", "0.1"), "cleared"),
      (sam, dose("iron", "0.201"), "over_ceiling"),
      (tia, dose("iron", "0.2"), "cleared"),
      (sam, dose("iron", "0.001"), "over_ceiling"),
      (sam, dose("lime", "0.25"), "cleared"),
      (sam, feeding(), "cleared"),
    ] {
      expect send_log(sender, tank, add_task(ann, tank, work, "09:0{minute}")).text_at("outcome")
        == outcome
    }

    rota = sam.get("{tank}/rota")
    expect rota.json_at("additives.0.used") == "0.300"
      and rota.json_at("additives.1.used") == "0.250"
  })
}

test "a new ceiling applies at once, but not to a resent log" {
  with_server(() => {
    Household { ann, sam, tank } = set_up_household()
    _ = put_ceiling(ann, tank, "iron", "10")
    first = add_task(ann, tank, dose("iron", "3"), "08:00")
    second = add_task(ann, tank, dose("iron", "3"), "09:00")
    expect send_log(sam, tank, first, key: "1").status() == 201

    _ = put_ceiling(ann, tank, "iron", "0")
    expect send_log(sam, tank, first, key: "1").status() == 201
    expect send_log(sam, tank, second, key: "2").text_at("outcome") == "over_ceiling"

    // Canceling a task doesn't take its dose back out of the water.
    _ = ann.delete("{tank}/tasks/{first}")
    _ = put_ceiling(ann, tank, "iron", "5")
    expect send_log(sam, tank, second, key: "3").text_at("outcome") == "over_ceiling"

    _ = put_ceiling(ann, tank, "iron", "6")
    expect send_log(sam, tank, second, key: "2").text_at("outcome") == "over_ceiling"
    expect send_log(sam, tank, second, key: "4").status() == 201
  })
}

test "a total starts again at the tank's midnight, even on a day of 25 hours" {
  with_server(() => {
    // In New York, 7 November 2027 runs from 04:00 UTC to 05:00 UTC the next day.
    wait_until("2027-11-07T04:00:00Z")
    ann = sign_up("ann")
    tank = add_tank(ann, time_zone: "America/New_York")
    _ = put_ceiling(ann, tank, "iron", "5")
    first = add_task(ann, tank, dose("iron", "3"), "00:00", "2027-11-07")
    second = add_task(ann, tank, dose("iron", "3"), "00:01", "2027-11-07")
    expect send_log(ann, tank, first, "2027-11-07").status() == 201

    wait_until("2027-11-08T04:59:59Z")
    expect send_log(ann, tank, second, "2027-11-07").text_at("outcome") == "over_ceiling"
    expect send_log(ann, tank, second, "2027-11-08").text_at("outcome") == "not_today"
    wait_until("2027-11-08T05:00:00Z")
    expect send_log(ann, tank, second, "2027-11-08").status() == 201
  })
}

test "when three doses are logged at once and two fit, exactly two are cleared" {
  with_server(() => {
    Household { ann, sam, tank } = set_up_household()
    tia = add_sitter(ann, tank, "tia")
    people = [ann, sam, tia]
    doses = ["07:00", "08:00", "09:00"].map(at => add_task(ann, tank, dose("iron", "2"), at))
    answers = simulate(
      only: [],
      () => tasks.map_index(3, i => send_log(people[i], tank, doses[i]).status()),
    )
    expect answers.sorted() == [201, 201, 409]
  })
}

test "a log that races the owner's change falls wholly before it or wholly after" {
  refusal = each("not_found", "not_scheduled", "over_ceiling")
  with_server(() => {
    Household { ann, sam, tank } = set_up_household()
    task = add_task(ann, tank, dose("iron", "3"), "09:00")
    replies = simulate(only: [], () => tasks.map_index(2, i => {
      if i == 0 { return send_log(sam, tank, task) }
      change = match refusal {
        "not_found" => ann.delete("{tank}/sitters/sam")
        "not_scheduled" => ann.delete("{tank}/tasks/{task}")
        else => put_ceiling(ann, tank, "iron", "0")
      }

      expect change.status() == if refusal == "over_ceiling" { 200 } else { 204 }
      ann.get("{tank}/rota")
    }))

    // Once Ann has her answer, nobody is cleared whom she can't already see.
    (answer, rota) = (replies[0], replies[1])
    expect answer.status() == 201 or answer.contains(refusal)
    expect rota.json_at("additives.0.used")
      == if answer.status() == 201 { "3.000" } else { "0.000" }
  })
}

test "whatever fails, the day's total is just the doses that were cleared" {
  with_server(() => {
    Household { ann, sam, tank } = set_up_household()
    tia = add_sitter(ann, tank, "tia")
    people = [ann, sam, tia]
    doses = ["07:00", "08:00", "09:00"].map(at => add_task(ann, tank, dose("iron", "2"), at))
    replies = simulate(() => tasks.map_index(3, i => send_log(people[i], tank, doses[i], key: "1")))

    retries = List.filled_by(3, i => send_log(people[i], tank, doses[i], key: "1"))
    for i, reply in replies {
      if reply.end is :status(201) | :status(409) { expect reply.body == retries[i].body }
    }

    expect retries.map(reply => reply.status()).sorted() == [201, 201, 409]
    expect ann.get("{tank}/rota").json_at("additives.0.used") == "4.000"
    expect ann.get("{tank}/logs").int_at("logs.size") == 3
  })
}

test "a key of up to 200 bytes outlasts its sender's token" {
  with_server(() => {
    Household { ann, tank, .. } = set_up_household()
    task = add_task(ann, tank, feeding(), "09:00")
    key = "k".repeat(200)
    expect send_log(ann, tank, task, key: key + "k").status() == 400
    first = send_log(ann, tank, task, key: key)
    expect first.status() == 201

    wait_until("2027-03-31T09:00:00Z")
    expect send_log(ann, tank, task, key: key).body == first.body
    wait_until("2027-03-31T09:01:00Z")
    expect send_log(ann, tank, task, key: key).status() == 401
    expect send_log(log_in("ann"), tank, task, key: key).body == first.body
  })
}

test "a log that begins inside the window and ends after it is refused" {
  with_server(() => {
    Household { ann, sam, tank } = set_up_household()
    task = add_task(ann, tank, feeding(), "09:00")
    wait_until("2027-03-14T23:59:55Z")
    expect send_log(sam.with_slow_body(10s), tank, task, "2027-03-14").status() == 404
    expect ann.get("{tank}/logs").int_at("logs.size") == 0
  })
}

test "a full disk clears nobody, and a resent log still gets its answer" {
  with_server(() => {
    Household { ann, sam, tank } = set_up_household()
    (done, next) =
      (add_task(ann, tank, feeding(), "08:00"), add_task(ann, tank, feeding(), "09:00"))
    first = send_log(sam, tank, done, key: "1")

    set_disk_fault(:full)
    expect send_log(sam, tank, next, key: "2").status() == 507
    expect send_log(sam, tank, done, key: "1").body == first.body
    expect statuses(sam.get("{tank}/rota")) == ["done", "due"]
    set_disk_fault(:ok)
  })
}

test "setting the clock back into yesterday clears no dose twice, and none past the ceiling" {
  with_server(() => {
    Household { ann, sam, tank } = set_up_household()
    tia = add_sitter(ann, tank, "tia")
    first = add_task(ann, tank, dose("iron", "3"), "00:00")
    second = add_task(ann, tank, dose("iron", "3"), "00:01")
    expect send_log(sam, tank, first).status() == 201
    wait_until("2027-03-02T00:01:00Z")
    expect send_log(sam, tank, first, "2027-03-02").status() == 201

    move_clock(-5m)
    expect send_log(tia, tank, first).text_at("outcome") == "already_logged"
    expect send_log(tia, tank, second).text_at("outcome") == "over_ceiling"
  })
}
