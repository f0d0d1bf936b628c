import server/scenarios
import ./main { with_server }
import ./scenes {
  add_sitter, add_tank, add_task, feeding, send_log, sign_up, statuses, until, wait_until,
}

with scenarios

test "the rota shows what's due by the tank's clock, in order of time" {
  with_server(() => {
    // It's 18:00 in Tokyo.
    ann = sign_up("ann")
    tank = add_tank(ann, time_zone: "Asia/Tokyo")
    sam = add_sitter(ann, tank, "sam")
    (late, early) =
      (add_task(ann, tank, feeding(), "21:00"), add_task(ann, tank, feeding(), "08:00"))

    today = sam.get("{tank}/rota")
    expect today.text_at("tasks.0.task") == early and today.text_at("tasks.1.task") == late
    expect statuses(today) == ["due", "upcoming"]

    wait_until("2027-03-01T15:00:00Z")
    expect sam.get("{tank}/rota").text_at("day") == "2027-03-02"
    expect statuses(sam.get("{tank}/rota")) == ["upcoming", "upcoming"]

    // Canceling a task doesn't hide that it was missed.
    _ = ann.delete("{tank}/tasks/{late}")
    expect statuses(sam.get("{tank}/rota")) == ["upcoming"]
    expect statuses(ann.get("{tank}/rota?day=2027-03-01")) == ["missed", "missed"]
  })
}

test "a sitter sees only the days of their window, and none once it has closed" {
  with_server(() => {
    ann = sign_up("ann")
    tank = add_tank(ann)
    sam = add_sitter(ann, tank, "sam")
    for day in ["2027-03-01", "2027-03-07"] {
      expect sam.get("{tank}/rota?day={day}").status() == 200
    }

    for day in ["0000-01-01", "2027-02-28", "2027-03-08", "9999-12-31"] {
      expect sam.get("{tank}/rota?day={day}").status() == 403
      expect ann.get("{tank}/rota?day={day}").status() == 200
    }

    wait_until("2027-03-08T00:00:00Z")
    expect sam.get("{tank}/rota?day=2027-03-01").status() == 404
  })
}

test "a task comes due on the day that the clocks skip its time" {
  with_server(() => {
    // In Nuuk, 27 March 2027 ends at 23:00, which is 01:00 UTC.
    ann = sign_up("ann")
    tank = add_tank(ann, time_zone: "America/Nuuk")
    _ = add_task(ann, tank, feeding(), "23:30")
    wait_until("2027-03-28T00:45:00Z")
    expect statuses(ann.get("{tank}/rota?day=2027-03-27")) == ["due"]
    wait_until("2027-03-28T01:00:00Z")
    expect statuses(ann.get("{tank}/rota?day=2027-03-27")) == ["missed"]
  })
}

test "a task closes by the wall clock, when the clocks skip or repeat its closing time" {
  // Berlin's clocks change at 01:00 UTC, from 02:00 to 03:00 in March, and back in October.
  (day, expected) = each(
    (
      "2027-03-28",
      [("00:30:00", "due"), ("00:59:59", "due"), ("01:00:00", "missed"), ("01:29:00", "missed")],
    ),
    (
      "2027-10-31",
      [("00:29:59", "due"), ("00:30:00", "missed"), ("01:00:00", "due"), ("01:30:00", "missed")],
    ),
  )

  with_server(() => {
    wait_until("{day}T00:00:00Z")
    ann = sign_up("ann")
    tank = add_tank(ann, time_zone: "Europe/Berlin")
    task = add_task(ann, tank, feeding(), "01:00", day, until("02:30"))
    for (clock, status) in expected {
      wait_until("{day}T{clock}Z")
      expect statuses(ann.get("{tank}/rota")) == [status]
    }

    late = send_log(ann, tank, task, day)
    expect late.status() == 409 and late.text_at("outcome") == "too_late"
  })
}

test "a task that opens again as the clocks go back can be cleared then, but not a second time" {
  with_server(() => {
    // In Berlin, 02:30 comes at 00:30 UTC, and again at 01:30.
    day = "2027-10-31"
    wait_until("{day}T00:00:00Z")
    ann = sign_up("ann")
    tank = add_tank(ann, time_zone: "Europe/Berlin")
    flakes = add_task(ann, tank, feeding("flakes"), "01:00", day, until("02:30"))
    pellets = add_task(ann, tank, feeding("pellets"), "01:01", day, until("02:30"))
    expect send_log(ann, tank, flakes, day).status() == 201

    wait_until("{day}T00:59:59Z")
    expect send_log(ann, tank, pellets, day).text_at("outcome") == "too_late"

    wait_until("{day}T01:00:00Z")
    expect statuses(ann.get("{tank}/rota")) == ["done", "due"]
    expect send_log(ann, tank, flakes, day).text_at("outcome") == "already_logged"
    expect send_log(ann, tank, pellets, day).status() == 201
  })
}
