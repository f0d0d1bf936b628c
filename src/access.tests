// A sitter mustn't learn what goes on at the tank outside their window, even through a count, a
// cursor or a refusal.
import sim
import server/scenarios { Reply, TestClient }
import server/two_worlds
import ./main { with_server }
import ./scenes {
  add_sitter, add_tank, add_task, dose, feeding, grant, post_password, put_ceiling, put_last_day,
  send_log, sign_up, task_json, wait_until,
}

type Absence = closed | ended_by_owner | moved_to_april

// Sam's window is open when this is called, and isn't when it returns at 10:00.
fn shut_out(owner: TestClient, tank: Str, absence: Absence) {
  reply = match absence {
    :closed => grant(owner, tank, "sam", "2027-03-01T00:00:00Z", "2027-03-01T10:00:00Z")
    :ended_by_owner => owner.delete("{tank}/sitters/sam")
    :moved_to_april => {
      expect owner.delete("{tank}/sitters/sam").status() == 204
      grant(owner, tank, "sam", "2027-04-01T00:00:00Z", "2027-04-08T00:00:00Z")
    }
  }

  expect reply.status() == if absence is :ended_by_owner { 204 } else { 200 }
  wait_until("2027-03-01T10:00:00Z")
}

// `two_worlds` can't make up this request. One that worked would end the token that it goes on to
// use.
fn try_password(sitter: TestClient) {
  expect post_password(sitter, "ann password", "a new password").status() == 403
}

// This runs in two worlds, and life at the reef goes on in only one. Then Sam tries every route,
// and the test fails if he's sent anything different.
test "outside their window, a sitter can't tell that anything has changed" with scenarios {
  set_time_limit(5m)
  absence = each(Absence.all)
  two_worlds.run(with_server, worlds => {
    // Sam still sits for the tanks on either side of the reef, so his pages have to skip it.
    (ann, sam) = (sign_up("ann"), sign_up("sam"))
    (pond, reef, bowl) = (add_tank(ann, "Pond"), add_tank(ann, "Reef"), add_tank(ann, "Bowl"))
    for tank in [pond, reef, bowl] {
      _ = grant(ann, tank, "sam", "2027-03-01T00:00:00Z", "2027-03-08T00:00:00Z")
      _ = put_ceiling(ann, tank, "iron", "5")
    }

    tia = add_sitter(ann, reef, "tia")
    pond_dose = add_task(ann, pond, dose("iron", "5"), "09:00")
    first_dose = add_task(ann, reef, dose("iron", "2"), "08:00")
    second_dose = add_task(ann, reef, dose("iron", "3"), "09:00")
    expect send_log(sam, reef, first_dose, key: "1").status() == 201
    shut_out(ann, reef, absence)

    added = worlds.secretly(owner: ann, outsiders: [sam], () => {
      expect send_log(tia, reef, second_dose).status() == 201
      expect send_log(tia, reef, first_dose, key: "1").status() == 409
      expect ann.delete("{reef}/tasks/{first_dose}").status() == 204
      expect put_last_day(ann, reef, second_dose, "2027-03-05").status() == 200
      for additive in ["iron", "lime"] {
        expect put_ceiling(ann, reef, additive, "1").status() == 200
      }

      expect ann.put("{reef}/spacing", `{"feed_minutes":60}`).status() == 200
      expect ann.delete("{reef}/sitters/tia").status() == 204
      expect grant(ann, reef, "sam", "2027-05-01T00:00:00Z", "2027-05-08T00:00:00Z").status() == 200
      ann.post("{reef}/tasks", task_json(feeding(), "09:00"))
    })

    // A log's inputs have to agree with each other, so made-up ones wouldn't get far.
    _ = send_log(sam, reef, first_dose, key: "1")
    _ = send_log(sam, reef, second_dose, key: "1")
    _ = send_log(sam, reef, second_dose, key: "2")
    _ = send_log(sam, reef, added.text_at("id"), key: "3")
    _ = send_log(sam, pond, added.text_at("id"), key: "4")
    expect send_log(sam, pond, pond_dose, key: "1").status() == 201
    try_password(sam)

    cursor = sam.get("/visits?limit=1").text_at("next")
    worlds.also_get([
      "/visits?limit=1&from={cursor}",
      "/visits?limit=2",
      "{reef}/rota?day=2027-03-01",
      "{reef}/rota?day=2027-04-01",
    ])
  })
}

// The whole schedule would tell Sam when Ann comes home.
test "inside their window, a sitter can't tell what happens on other days" with scenarios {
  set_time_limit(5m)
  two_worlds.run(with_server, worlds => {
    (ann, sam) = (sign_up("ann"), sign_up("sam"))
    reef = add_tank(ann)
    tia = add_sitter(ann, reef, "tia")
    _ = grant(ann, reef, "sam", "2027-03-02T00:00:00Z", "2027-03-04T00:00:00Z")
    _ = put_ceiling(ann, reef, "iron", "5")
    added = worlds.secretly_either(
      owner: ann,
      outsiders: [sam],
      () => schedule_and_log(ann, tia, reef, first_day: "2027-03-01", last_day: "2027-03-03"),
      () => schedule_and_log(ann, tia, reef, first_day: "2027-03-02", last_day: "2027-03-20"),
    )

    wait_until("2027-03-02T09:00:00Z")
    days = ["2027-03-01", "2027-03-02", "2027-03-03", "2027-03-04"]
    answers = days.map(day => send_log(sam, reef, added.text_at("id"), day).status())
    expect answers == [409, 201, 409, 409]
    try_password(sam)
    worlds.also_get(days.map(day => "{reef}/rota?day={day}"))
  })
}

// Schedules a dose, which the sitter logs for 1 March, and returns the new task.
fn schedule_and_log(
  owner: TestClient,
  sitter: TestClient,
  tank: Str,
  first_day: Str,
  last_day: Str,
) -> Reply {
  body = task_json(dose("iron", "5"), "09:00", first_day, last_day: last_day)
  added = owner.post("{tank}/tasks", body)
  _ = send_log(sitter, tank, added.text_at("id"))
  added
}

test "a wait from before a sitter's window tells them when it ends, but not who fed what"
    with scenarios {
  set_time_limit(5m)
  sim.set_max_delay(0ms)  // so that it begins at the same moment in both worlds
  two_worlds.run(with_server, worlds => {
    (ann, sam) = (sign_up("ann"), sign_up("sam"))
    reef = add_tank(ann)
    tia = add_sitter(ann, reef, "tia")
    _ = grant(ann, reef, "sam", "2027-03-02T00:00:00Z", "2027-03-04T00:00:00Z")
    _ = put_ceiling(ann, reef, "iron", "5")
    _ = ann.put("{reef}/spacing", `{"feed_minutes":1800}`)
    meals = ["flakes", "worms"].map(food => add_task(ann, reef, feeding(food), "09:00"))
    _ = worlds.secretly_either(
      owner: ann,
      outsiders: [sam],
      () => send_log(ann, reef, meals[0]),
      () => send_log(tia, reef, meals[1]),
    )

    wait_until("2027-03-02T09:00:00Z")
    expect send_log(sam, reef, meals[0], "2027-03-02").text_at("outcome") == "too_soon"
    expect sam.get("{reef}/rota").text_at("tasks.0.status") == "waiting"
    try_password(sam)
    worlds.also_get(["{reef}/rota?day=2027-03-01"])
  })
}
