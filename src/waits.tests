import json
import sim
import tasks
import time
import server/scenarios { Reply, TestClient, kill, move_clock, start }
import ./main { with_server }
import ./scenes {
  Household, add_sitter, add_tank, add_task, dose, feeding, gap, grant, moment_of, put_ceiling,
  reef_spacing, send_log, set_up_household, sign_up, statuses, wait_until,
}

with scenarios

// Gives a tank `reef_spacing`, and lets it have 30 ml each of alk and calcium.
fn add_spacing(owner: TestClient, tank: Str) {
  for additive in ["alk", "calcium"] { _ = put_ceiling(owner, tank, additive, "30") }
  expect owner.put("{tank}/spacing", reef_spacing).status() == 200
}

fn set_up_with_spacing() -> Household {
  household = set_up_household()
  add_spacing(household.ann, household.tank)
  household
}

const alk: Text = dose("alk", "10")
const calcium: Text = dose("calcium", "10")

// The first day that a scene has the whole of.
const day = "2027-03-02"

fn go_to(clock: Str) { wait_until("{day}T{clock}Z") }

// A request takes a few milliseconds, so exact times are counted from a log's own.
fn time_after(log: Reply, elapsed: Duration) -> Text {
  expect log.status() == 201
  end = moment_of(log.text_at("logged_at")) + elapsed
  "{end}"
}

fn is_told_to_wait(log: Reply, end: Str) -> Bool {
  log.status() == 409 and log.text_at("outcome") == "too_soon" and log.text_at("wait_until") == end
}

// Returns each task's status on today's rota, followed by any reason and any `wait_until`.
fn shown(client: TestClient, tank: Str) -> List<Text> {
  rota = json.parse(client.get("{tank}/rota").body)
  var lines = List<Text>()
  for item in rota.at("tasks").items() {
    var words = List<Text>()
    for name in ["status", "reason", "wait_until"] {
      if item.at(name).opt_text() is some(word) { words.push(word) }
    }

    lines.push(words.join(" "))
  }

  lines
}

test "a sitter who comes late can't catch up on every dose at once" {
  sim.set_max_delay(0ms)  // so that Tia logs within milliseconds of her wait's end
  with_server(() => {
    Household { ann, sam, tank } = set_up_with_spacing()
    tia = add_sitter(ann, tank, "tia")
    first = add_task(ann, tank, alk, "08:00", day, until: "12:00")
    second = add_task(ann, tank, alk, "14:00", day)
    third = add_task(ann, tank, alk, "20:00", day)
    fourth = add_task(ann, tank, calcium, "20:30", day)

    go_to("21:00:00")
    expect shown(sam, tank) == ["missed", "due", "due", "due"]
    late = send_log(sam, tank, first, day)
    expect late.text_at("outcome") == "too_late" and not late.contains("wait_until")
    cleared = send_log(sam, tank, third, day)
    expect shown(sam, tank)
      == ["missed", "skip too_soon", "done", "waiting {time_after(cleared, 30m)}"]
    expect is_told_to_wait(send_log(tia, tank, second, day), time_after(cleared, 4h))

    go_to("21:29:59")
    refused = send_log(tia, tank, fourth, day, key: "1")
    expect is_told_to_wait(refused, time_after(cleared, 30m))
    wait_until(time_after(cleared, 30m))
    expect send_log(tia, tank, fourth, day, key: "1").body == refused.body
    expect send_log(tia, tank, fourth, day).status() == 201

    history = ann.get("{tank}/logs")
    expect history.int_at("logs.size") == 5 and history.json_at("logs.1") == refused.body
  })
}

test "a log waits for the last of its waits, and only for the gaps that are listed" {
  with_server(() => {
    Household { ann, sam, tank } = set_up_with_spacing()
    tia = add_sitter(ann, tank, "tia")
    alks = ["08:00", "12:00"].map(at => add_task(ann, tank, alk, at, day))
    calciums = ["11:00", "11:30"].map(at => add_task(ann, tank, calcium, at, day))
    go_to("08:00:00")
    expect send_log(sam, tank, alks[0], day).status() == 201
    go_to("11:45:00")
    expect send_log(tia, tank, calciums[0], day).status() == 201
    end = time_after(send_log(tia, tank, calciums[1], day), 30m)

    go_to("11:50:00")
    expect is_told_to_wait(send_log(ann, tank, alks[1], day), end)
    wait_until(end)
    expect send_log(ann, tank, alks[1], day).status() == 201
  })
}

test "a wait runs in real time, through a change of clocks and from before a sitter's window" {
  with_server(() => {
    wait_until("2027-03-27T22:00:00Z")
    (ann, sam) = (sign_up("ann"), sign_up("sam"))
    tank = add_tank(ann, time_zone: "Europe/Berlin")
    add_spacing(ann, tank)
    _ = grant(ann, tank, "sam", "2027-03-28T02:00:00Z", "2027-03-30T00:00:00Z")
    flakes = add_task(ann, tank, feeding("flakes"), "23:00", "2027-03-27")
    pellets = add_task(ann, tank, feeding("pellets"), "05:00", "2027-03-27")
    end = time_after(send_log(ann, tank, flakes, "2027-03-27"), 6h)
    expect end.starts_with("2027-03-28T04:00:00")

    wait_until("2027-03-28T03:00:00Z")
    expect is_told_to_wait(send_log(sam, tank, pellets, "2027-03-28"), end)
    expect shown(sam, tank) == ["waiting {end}", "upcoming"]
    expect sam.get("{tank}/rota?day=2027-03-27").status() == 403
    wait_until(end)
    expect send_log(sam, tank, pellets, "2027-03-28").status() == 201
  })
}

test "new spacing applies to earlier logs, even of a canceled task, but not to a resent one" {
  with_server(() => {
    Household { ann, sam, tank } = set_up_household()
    tia = add_sitter(ann, tank, "tia")
    for additive in ["alk", "calcium"] { _ = put_ceiling(ann, tank, additive, "30") }
    alks = ["08:00", "09:00"].map(at => add_task(ann, tank, alk, at))
    end = time_after(send_log(sam, tank, alks[0]), 4h)
    expect ann.delete("{tank}/tasks/{alks[0]}").status() == 204

    kill()
    start([])
    _ = ann.put("{tank}/spacing", reef_spacing)
    refused = send_log(tia, tank, alks[1], key: "1")
    expect is_told_to_wait(refused, end)

    _ = ann.put("{tank}/spacing", `{}`)
    expect send_log(tia, tank, alks[1], key: "1").body == refused.body
    expect send_log(tia, tank, alks[1]).status() == 201
  })
}

test "resending a cleared log doesn't start its wait again, and setting the clock back doesn't end it" {
  with_server(() => {
    Household { ann, sam, tank } = set_up_with_spacing()
    tia = add_sitter(ann, tank, "tia")
    alks = ["08:00", "09:00"].map(at => add_task(ann, tank, alk, at))
    end = time_after(send_log(sam, tank, alks[0], key: "1"), 4h)
    move_clock(each(-30m, 30m))
    expect send_log(sam, tank, alks[0], key: "1").status() == 201
    expect is_told_to_wait(send_log(tia, tank, alks[1]), end)
  })
}

test "when two doses that have a gap are logged at once, one is cleared, and no other tank waits" {
  with_server(() => {
    Household { ann, sam, tank } = set_up_with_spacing()
    tia = add_sitter(ann, tank, "tia")
    people = [sam, tia]
    doses = [alk, calcium].map(work => add_task(ann, tank, work, "09:00"))
    outcomes = simulate(
      only: [],
      () => tasks.map_index(2, i => send_log(people[i], tank, doses[i]).text_at("outcome")),
    )
    expect outcomes.sorted() == ["cleared", "too_soon"]

    pond = add_tank(ann, "Pond")
    add_spacing(ann, pond)
    expect send_log(ann, pond, add_task(ann, pond, alk, "09:00")).status() == 201
  })
}

test "whatever fails, only one of two doses that have a gap is cleared" {
  with_server(() => {
    Household { ann, sam, tank } = set_up_with_spacing()
    tia = add_sitter(ann, tank, "tia")
    people = [sam, tia]
    doses = [alk, calcium].map(work => add_task(ann, tank, work, "09:00"))
    replies = simulate(() => tasks.map_index(2, i => send_log(people[i], tank, doses[i], key: "1")))

    retries = List.filled_by(2, i => send_log(people[i], tank, doses[i], key: "1"))
    for i, reply in replies {
      if reply.end is :status(201) | :status(409) { expect reply.body == retries[i].body }
    }

    expect retries.map(reply => reply.text_at("outcome")).sorted() == ["cleared", "too_soon"]
  })
}

test "the rota follows the current ceiling and spacing, and a wait can last a week" {
  with_server(() => {
    Household { ann, sam, tank } = set_up_with_spacing()
    _ = put_ceiling(ann, tank, "alk", "15")
    alks = ["08:00", "09:00"].map(at => add_task(ann, tank, alk, at, day))
    go_to("09:00:00")
    cleared = send_log(sam, tank, alks[0], day)
    expect shown(sam, tank) == ["done", "skip over_ceiling"]
    refused = send_log(sam, tank, alks[1], day)
    expect refused.text_at("outcome") == "over_ceiling" and not refused.contains("wait_until")

    _ = put_ceiling(ann, tank, "alk", "20")
    expect shown(sam, tank) == ["done", "waiting {time_after(cleared, 4h)}"]
    expect statuses(sam.get("{tank}/rota?day=2027-03-03")) == ["upcoming", "upcoming"]

    _ = ann.put("{tank}/spacing", `{"gaps":[` + gap("alk", "alk", "10080") + "]}")
    end = time_after(cleared, 24h * 7)
    wait_until("2027-03-09T08:59:00Z")
    expect is_told_to_wait(send_log(ann, tank, alks[0], "2027-03-09"), end)
    wait_until(end)
    expect send_log(ann, tank, alks[0], "2027-03-09").status() == 201
    expect statuses(ann.get("{tank}/rota?day={day}")) == ["done", "missed"]
  })
}

test "a task whose wait ends just as it closes isn't worth staying for" {
  sim.set_max_delay(0ms)  // so that Sam looks at the very moment that they close
  with_server(() => {
    Household { ann, sam, tank } = set_up_with_spacing()
    flakes = add_task(ann, tank, feeding("flakes"), "08:00", day)
    go_to("08:00:00")
    end = time_after(send_log(sam, tank, flakes, day), 6h)
    expect end.starts_with("{day}T14:00:00")

    // These close at the very millisecond that the wait ends.
    closes = "{time.time_of_day(moment_of(end))}"
    pellets = add_task(ann, tank, feeding("pellets"), "13:00", day, until: closes)
    dosed = add_task(ann, tank, calcium, "13:30", day, until: closes)
    shown_until = sam.get("{tank}/rota").text_at("tasks.1.until")
    expect moment_of("{day}T{shown_until}Z") == moment_of(end)

    go_to("11:59:00")
    expect shown(sam, tank) == ["done", "upcoming", "upcoming"]
    go_to("12:00:00")
    expect shown(sam, tank) == ["done", "skip too_soon", "upcoming"]
    go_to("13:59:59")
    expect send_log(sam, tank, dosed, day).status() == 201

    wait_until(end)
    expect shown(sam, tank) == ["done", "missed", "done"]
    expect send_log(sam, tank, pellets, day).text_at("outcome") == "too_late"
    expect send_log(sam, tank, dosed, day).text_at("outcome") == "already_logged"
  })
}
