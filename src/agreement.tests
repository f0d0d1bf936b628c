// Takes the same steps on the server and in the model, at two tanks, and compares every status,
// log, rota, visit and history. model.tests has the rules, steps.tests the steps, and pair.tests
// the requests and comparisons.
import server/scenarios { kill, power_loss, start, wait }
import ./clearance
import ./main { with_server }
import ./model { Person, Place }
import ./pair { Pair, compare_visits }
import ./scenes { add_tank, log_in, moment_of, sign_up }
import ./steps { Step, Which, busy_days, changing_plans, opening }

type Month = march | october

fn skip_to(moment: Moment) {
  wait(Duration.from_ms(moment.ms() - Clock.now().ms()), jumps: 1)
}

// Returns the two tanks as they end up.
fn play(month: Month, steps: [Step]) -> List<Pair> {
  (date, azores) = match month {
    :march => ("2027-03-27T00:00:00Z", Place.azores_in_march)
    :october => ("2027-10-30T00:00:00Z", Place.azores_in_october)
  }

  saturday = moment_of(date)
  var now = 28, signed_in_at = now, pairs = List<Pair>()
  skip_to(saturday + 30m * now)
  var clients = Person.all.map(person => sign_up(person.name))
  for (owner, place, time_zone) in [
    (Person.ann, azores, "Atlantic/Azores"),
    (Person.tia, Place.kolkata, "Asia/Kolkata"),
  ] {
    path = add_tank(clients[Int(owner)], time_zone: time_zone)
    var pair = Pair { path, saturday, model: model.Tank { owner, place, now } }
    for action in opening { pair.act(clients, owner, action) }
    pairs.push(pair)
  }

  for step in steps {
    match step {
      :by_owner(which, action) =>
        pairs[Int(which)].act(clients, pairs[Int(which)].model.owner, action)
      :by_anyone(which, person, action) => pairs[Int(which)].act(clients, person, action)
      :pass(half_hours) => {
        now += half_hours
        skip_to(saturday + 30m * now)
        for edit pair in pairs { pair.model.now = now }
      }
      :crash | :cut_power => {
        if step is :crash { kill() } else { power_loss() }
        start([])
      }
    }

    // A token only lasts 30 days.
    if now - signed_in_at > 48 * 20 {
      clients = Person.all.map(person => log_in(person.name))
      signed_in_at = now
    }

    for pair in pairs {
      pair.compare_rota(clients, pair.model.owner, pair.model.today())
    }

    if step is :pass(_) | :by_owner(_, :give_window(_, _, _) | :end_window(_)) {
      for person in Person.all { compare_visits(pairs, clients, person) }
    }
  }

  for pair in pairs {
    pair.compare_history(clients[Int(pair.model.owner)])
    for day in -1..=pair.model.today() + 3 { pair.compare_rota(clients, pair.model.owner, day) }
  }

  pairs
}

test "the server agrees with the model" (month: Month, steps: List<Step>) with scenarios {
  set_time_limit(5m)
  with_server(() => { _ = play(month, steps) })
}

test "the server and the model agree at each half hour of the day that the clocks change"
    with scenarios {
  // Sam keeps trying two doses that don't both fit, and the feeding at 23:30.
  var steps = List<Step>()
  for key in 0..80 {
    task = u8([1, 2, 5][key % 3])
    steps.extend([:by_anyone(:reef, :sam, :log(task, key, 0)), :pass(1)])
  }

  month = each(Month.all)
  with_server(() => { _ = play(month, steps) })
}

test "the server and the model agree through several busy days" (month: Month, seed: Int)
    with scenarios {
  set_time_limit(5m)
  with_server(() => { _ = play(month, busy_days(seed)) })
}

test "the busy days go past the change of clocks, and reach every outcome" with scenarios {
  month = each(Month.all)
  with_server(() => {
    for pair in play(month, busy_days(1)) {
      expect pair.model.today() >= 3
      expect Set.of(pair.model.logs.map(log => log.outcome))
        == Set.of(clearance.Outcome.all.map(outcome => "{outcome.name}"))
    }
  })
}

test "the server and the model agree while last days keep changing" (month: Month, seed: Int)
    with scenarios {
  set_time_limit(5m)
  with_server(() => { _ = play(month, changing_plans(seed)) })
}

test "the changing plans reach every conflict of a last day" with scenarios {
  with_server(() => {
    reef = play(:march, changing_plans(1))[Int(Which.reef)]
    expect reef.last_day_conflicts.keys().sorted()
      == ["already_scheduled", "canceled", "day_is_over"]
  })
}
