import server/scenarios { TestClient }
import ./main { with_server }
import ./scenes {
  Household, add_tank, add_task, dose, feeding, moment_of, send_log, set_up_household, sign_up,
  statuses, wait_until,
}

with scenarios

test "the rota shows what's due by the tank's clock, in order of time" {
  with_server(() => {
    // It's 18:00 in Tokyo.
    Household { ann, sam, tank } = set_up_household("Asia/Tokyo")
    (late, early) =
      (add_task(ann, tank, feeding(), "21:00"), add_task(ann, tank, feeding(), "08:00"))

    today = sam.get("{tank}/rota")
    expect today.text_at("tasks.0.task") == early and today.text_at("tasks.1.task") == late
    expect statuses(today) == ["due", "upcoming"]

    wait_until("2027-03-01T15:00:00Z")
    expect sam.get("{tank}/rota").text_at("day") == "2027-03-02"
    expect statuses(sam.get("{tank}/rota")) == ["upcoming", "upcoming"]

    // Canceling a task doesn't hide that it was missed.
    _ = ann.delete("{tank}/tasks/{late}")
    expect statuses(sam.get("{tank}/rota")) == ["upcoming"]
    expect statuses(ann.get("{tank}/rota?day=2027-03-01")) == ["missed", "missed"]
  })
}

test "a sitter sees only the days of their window, and none once it has closed" {
  with_server(() => {
    Household { ann, sam, tank } = set_up_household()
    for day in ["2027-03-01", "2027-03-14"] {
      expect sam.get("{tank}/rota?day={day}").status() == 200
    }

    for day in ["0000-01-01", "2027-02-28", "2027-03-15", "9999-12-31"] {
      expect sam.get("{tank}/rota?day={day}").status() == 403
      expect ann.get("{tank}/rota?day={day}").status() == 200
    }

    wait_until("2027-03-15T00:00:00Z")
    expect sam.get("{tank}/rota?day=2027-03-01").status() == 404
  })
}

test "a task comes due on the day that the clocks skip its time" {
  with_server(() => {
    // In Nuuk, 27 March 2027 ends at 23:00, which is 01:00 UTC.
    ann = sign_up("ann")
    tank = add_tank(ann, time_zone: "America/Nuuk")
    _ = add_task(ann, tank, feeding(), "23:30")
    wait_until("2027-03-28T00:45:00Z")
    expect statuses(ann.get("{tank}/rota?day=2027-03-27")) == ["due"]
    wait_until("2027-03-28T01:00:00Z")
    expect statuses(ann.get("{tank}/rota?day=2027-03-27")) == ["missed"]
  })
}

test "a task closes by the wall clock, when the clocks skip or repeat its closing time" {
  // Berlin's clocks change at 01:00 UTC, from 02:00 to 03:00 in March, and back in October.
  (day, expected) = each(
    (
      "2027-03-28",
      [("00:30:00", "due"), ("00:59:59", "due"), ("01:00:00", "missed"), ("01:29:00", "missed")],
    ),
    (
      "2027-10-31",
      [("00:29:59", "due"), ("00:30:00", "missed"), ("01:00:00", "due"), ("01:30:00", "missed")],
    ),
  )

  with_server(() => {
    wait_until("{day}T00:00:00Z")
    ann = sign_up("ann")
    tank = add_tank(ann, time_zone: "Europe/Berlin")
    task = add_task(ann, tank, feeding(), "01:00", day, until: "02:30")
    for (clock, status) in expected {
      wait_until("{day}T{clock}Z")
      expect statuses(ann.get("{tank}/rota")) == [status]
    }

    late = send_log(ann, tank, task, day)
    expect late.status() == 409 and late.text_at("outcome") == "too_late"
  })
}

test "a task that opens again as the clocks go back can be cleared then, but not a second time" {
  with_server(() => {
    // In Berlin, 02:30 comes at 00:30 UTC, and again at 01:30.
    day = "2027-10-31"
    wait_until("{day}T00:00:00Z")
    ann = sign_up("ann")
    tank = add_tank(ann, time_zone: "Europe/Berlin")
    flakes = add_task(ann, tank, feeding("flakes"), "01:00", day, until: "02:30")
    pellets = add_task(ann, tank, feeding("pellets"), "01:01", day, until: "02:30")
    expect send_log(ann, tank, flakes, day).status() == 201

    wait_until("{day}T00:59:59Z")
    expect send_log(ann, tank, pellets, day).text_at("outcome") == "too_late"

    wait_until("{day}T01:00:00Z")
    expect statuses(ann.get("{tank}/rota")) == ["done", "due"]
    expect send_log(ann, tank, flakes, day).text_at("outcome") == "already_logged"
    expect send_log(ann, tank, pellets, day).status() == 201
  })
}

// In Santiago on this day, the clocks go from 00:00 to 01:00, at 04:00 UTC.
const short_day = "2027-09-05"

// It's an hour before that.
fn set_up_santiago() -> Household {
  wait_until("{short_day}T03:00:00Z")
  set_up_household("America/Santiago")
}

fn add_skipped_feeding(owner: TestClient, tank: Str) -> Text {
  add_task(owner, tank, feeding(), "00:15", short_day, until: "01:00")
}

test "a task whose open time is all skipped is open for an hour from the jump, on that day alone" {
  with_server(() => {
    Household { ann, sam, tank } = set_up_santiago()
    flakes = add_skipped_feeding(ann, tank)
    for (clock, status) in [
      ("03:59", "upcoming"),
      ("04:00", "due"),
      ("04:59", "due"),
      ("05:00", "missed"),
    ] {
      wait_until("{short_day}T{clock}:00Z")
      rota = sam.get("{tank}/rota?day={short_day}")
      expect statuses(rota) == [status]
      expect rota.text_at("tasks.0.at") == "00:15:00"
        and rota.text_at("tasks.0.until") == "01:00:00"
    }

    expect send_log(sam, tank, flakes, short_day).text_at("outcome") == "too_late"
    for (clock, status) in [("03:00", "due"), ("04:00", "missed")] {
      wait_until("2027-09-06T{clock}:00Z")
      expect statuses(sam.get("{tank}/rota")) == [status]
    }
  })
}

test "a task whose open time is all skipped is cleared once in that hour" {
  with_server(() => {
    Household { ann, sam, tank } = set_up_santiago()
    flakes = add_skipped_feeding(ann, tank)
    wait_until("{short_day}T04:30:00Z")
    expect send_log(sam, tank, flakes, short_day).status() == 201
    expect send_log(ann, tank, flakes, short_day).text_at("outcome") == "already_logged"
  })
}

test "a task whose open time is all skipped is worth waiting for until that hour ends" {
  minutes = each(60, 120)
  with_server(() => {
    Household { ann, sam, tank } = set_up_santiago()
    _ = add_skipped_feeding(ann, tank)
    day_before = "2027-09-04"
    pellets = add_task(ann, tank, feeding("pellets"), "23:00", day_before, last_day: day_before)
    _ = ann.put("{tank}/spacing", "\{\"feed_minutes\":{minutes}}")
    wait_until("{short_day}T03:30:00Z")
    fed = send_log(sam, tank, pellets, day_before)
    expect fed.status() == 201

    wait_until("{short_day}T04:00:00Z")
    rota = sam.get("{tank}/rota")
    if minutes == 60 {
      expect statuses(rota) == ["waiting"]
      expect moment_of(rota.text_at("tasks.0.wait_until"))
        == moment_of(fed.text_at("logged_at")) + 1h
    } else {
      expect statuses(rota) == ["skip"] and rota.text_at("tasks.0.reason") == "too_soon"
    }
  })
}

test "doses whose open time is all skipped still share the day's ceiling" {
  with_server(() => {
    Household { ann, tank, .. } = set_up_santiago()
    first = add_task(ann, tank, dose("iron", "3"), "00:10", short_day, until: "00:20")
    second = add_task(ann, tank, dose("iron", "3"), "00:40", short_day, until: "00:50")

    wait_until("{short_day}T04:10:00Z")
    expect send_log(ann, tank, second, short_day).status() == 201
    rota = ann.get("{tank}/rota")
    expect statuses(rota) == ["skip", "done"] and rota.text_at("tasks.0.reason") == "over_ceiling"
    expect send_log(ann, tank, first, short_day).text_at("outcome") == "over_ceiling"

    wait_until("{short_day}T05:00:00Z")
    expect statuses(ann.get("{tank}/rota")) == ["missed", "done"]
    expect send_log(ann, tank, first, short_day).text_at("outcome") == "too_late"
  })
}

test "a task only gets that hour if the clocks have skipped all of its open time" {
  (time_zone, day, at, closes, due, missed) = each(
    ("Africa/Cairo", "2027-04-30", "00:15", "00:45", "2027-04-29T22:00", "2027-04-29T23:00"),
    ("Antarctica/Troll", "2027-03-28", "02:15", "02:45", "2027-03-28T01:00", "2027-03-28T02:00"),
    ("Europe/Berlin", "2027-03-28", "02:15", "02:45", "2027-03-28T00:15", "2027-03-28T01:00"),
    ("America/Santiago", "2027-09-05", "00:15", "01:01", "2027-09-05T04:00", "2027-09-05T04:01"),
  )

  with_server(() => {
    (opening, closing) = (moment_of("{due}:00Z"), moment_of("{missed}:00Z"))
    wait_until("{opening - 1h}")
    ann = sign_up("ann")
    tank = add_tank(ann, time_zone: time_zone)
    _ = add_task(ann, tank, feeding(), at, day, until: closes)
    for (moment, status) in [
      (opening - 1s, "upcoming"),
      (opening, "due"),
      (closing - 1s, "due"),
      (closing, "missed"),
    ] {
      wait_until("{moment}")
      expect statuses(ann.get("{tank}/rota?day={day}")) == [status]
    }
  })
}
