// Takes the same steps on the server and in model.tests, at two tanks, and compares every status,
// log, rota, visit and history. Times, days and amounts are in the model's units.
import json
import random
import time
import server/scenarios { Reply, TestClient, kill, power_loss, start, wait }
import ./clearance
import ./main { with_server }
import ./model { Additive, Food, Gap, Person, Place, Sent, Task, Verdict, Window }
import ./scenes {
  add_tank, dose, feeding, gap, grant, log_in, moment_of, put_ceiling, send_log, sign_up, task_json,
  wait_until,
}

type Month = march | october
type Which = reef | pond

type KeyNumber = Int where 0 <= it <= 99
type HalfHours = Int where 1 <= it <= 40
type TimeOfDay = Int where 0 <= it < 48
type Offset = Int where -2 <= it <= 2  // From now or today.
type WindowLength = Int where 1 <= it <= 200
type Days = Int where 1 <= it <= 3
type DaysLeft = Int where -4 <= it <= 4

// Sums of these often reach a ceiling exactly, or pass it by a thousandth.
const amounts = [1, 100, 200, 201, 1_000]
const ceilings = [0, 200, 300, 301, 1_300]

// Requests take a few milliseconds, which the model doesn't count, so these end a minute to either
// side of a half hour. state.tests has a wait that ends at the very moment of a log.
const spacing_minutes = [29, 31, 179, 721, 10_079]
type Level = Int where 0 <= it <= 4

data Plan {
  dose: (Additive, Level)?,
  food: Food = :flakes,
  at: TimeOfDay,
  closes_after: HalfHours? = none,  // It has no `until` if that would be tomorrow.
  starts: Offset = 0,
  lasts: Days? = none,
  every_days: Days = 1,
}

type Action =
  | log(task: u8, key: KeyNumber, day: Offset)
  | log_recent(u8)  // It has a new key, and counts back from the newest task.
  | resend(u8)
  | read_rota(Offset)
  | schedule(Plan)
  | schedule_twin(u8, Level, Plan)  // This and the next two count back from the newest task.
  | cancel(u8)
  | set_last_day(u8, DaysLeft?)
  | set_ceiling(Additive, Level)
  | set_spacing(feeds: Level?, gaps: List<(Additive, Additive, Level)>)
  | give_window(Person, starts: Offset, length: WindowLength)
  | end_window(Person)

type Step =
  | by_owner(Which, Action)
  | by_anyone(Which, Person, Action)
  | pass(HalfHours)
  | crash
  | cut_power

// A tank on the server, and its model. `task_ids` and `answers` are what the server sent for each
// of the model's tasks and logs, and `sent` also has the logs that weren't stored.
data Pair {
  path: Text,
  saturday: Moment,
  model: model.Tank,
  task_ids: List<Text> = [],
  answers: List<Text> = [],
  sent: List<Sent> = [],
  last_day_conflicts: Set<Text> = Set(),
}

fn Pair.moment(self, half_hours: Int) -> Moment { @saturday + 30m * half_hours }
fn Pair.date(self, day: Int) -> Text { "{time.date(@saturday + 24h * day)}" }
fn decimal(amount: Int) -> Text { "{amount / 1_000}.{(amount % 1_000).zero_pad(3)}" }

fn clock(half_hours: Int) -> Text {
  "{(half_hours / 2).zero_pad(2)}:{(half_hours % 2 * 30).zero_pad(2)}:00"
}

fn work(task: Task) -> Text {
  if task.dose is some((additive, amount)) {
    dose(additive.name, decimal(amount))
  } else {
    feeding(task.food.name)
  }
}

// Returns the position of the task that's this far back from the newest, going round.
fn Pair.recent_task(self, back: u8) -> Int { @task_ids.size - 1 - Int(back) % @task_ids.size }

fn Pair.act(edit self, clients: [TestClient], person: Person, action: Action) {
  client = clients[Int(person)]
  match action {
    :log(task, key, day) => @log(clients, Sent {
      person,
      task: Int(task) % @task_ids.size,
      key,
      day: @model.today() + day,
    })
    :log_recent(n) => @log(clients, Sent {
      person,
      task: @recent_task(n),
      key: 100 + @sent.size,
      day: @model.today(),
    })
    :resend(n) => if not @sent.is_empty() { @log(clients, @sent[Int(n) % @sent.size]) }
    :read_rota(day) => @compare_rota(clients, person, @model.today() + day)
    :schedule(plan) => @schedule(client, person, plan)
    :schedule_twin(n, level, plan) => {
      twin = @model.tasks[@recent_task(n)]
      @schedule(client, person, Plan {
        ..plan,
        dose: twin.dose.map(it => (it.0, level)),
        food: twin.food,
        at: twin.at,
      })
    }
    :cancel(n) => {
      task = @recent_task(n)
      reply = client.delete("{@path}/tasks/{@task_ids[task]}")
      @compare_write(reply, @model.cancel(person, task))
    }
    :set_last_day(n, days_left) =>
      @set_last_day(client, person, @recent_task(n), days_left.map(days => @model.today() + days))
    :set_ceiling(additive, level) => {
      reply = put_ceiling(client, @path, additive.name, decimal(ceilings[level]))
      @compare_write(reply, @model.set_ceiling(person, additive, ceilings[level]))
    }
    :set_spacing(feeds, pairs) => @set_spacing(
      client,
      person,
      feeds.map(level => spacing_minutes[level]),
      pairs.map(((one, other, level)) => Gap { one, other, minutes: spacing_minutes[level] }),
    )
    :give_window(sitter, starts, length) => {
      window = Window { starts: @model.now + starts, ends: @model.now + starts + length }
      reply =
        grant(client, @path, sitter.name, "{@moment(window.starts)}", "{@moment(window.ends)}")
      @compare_write(reply, @model.give_window(person, sitter, window))
    }
    :end_window(sitter) => {
      reply = client.delete("{@path}/sitters/{sitter.name}")
      @compare_write(reply, @model.end_window(person, sitter))
    }
  }
}

fn Pair.set_spacing(
  edit self,
  client: TestClient,
  person: Person,
  feed_minutes: Int?,
  gaps: [Gap],
) {
  listed = gaps.map(it => gap(it.one.name, it.other.name, "{it.minutes}"))
  var fields = "\"gaps\":[{listed.join(",")}]"
  if feed_minutes is some(minutes) { fields.add(",\"feed_minutes\":{minutes}") }
  reply = client.put("{@path}/spacing", "\{{fields}}")
  @compare_write(reply, @model.set_spacing(person, feed_minutes, gaps))
}

// Returns when the last of a task's waits ends, counting from the times that the server gave.
fn Pair.wait_until(self, task: Int) -> Text {
  ends = @model.waits(task).map(running => {
    logged_at = json.parse(@answers[running.log]).at("logged_at").text()
    moment_of(logged_at) + 1m * running.minutes
  })

  last = ends.max() else panic("the task has a wait")
  "{last}"
}

fn Pair.schedule(edit self, client: TestClient, person: Person, plan: Plan) {
  first_day = @model.today() + plan.starts
  task = Task {
    dose: plan.dose.map(((additive, level)) => (additive, amounts[level])),
    food: plan.food,
    at: plan.at,
    until: if plan.closes_after is some(length) and plan.at + length < 48 {
      plan.at + length
    } else {
      none
    },
    first_day,
    last_day: plan.lasts.map(days => first_day + days - 1),
    every_days: plan.every_days,
  }

  body = task_json(
    work(task),
    clock(task.at),
    @date(first_day),
    until: task.until.map(until => clock(until)),
    last_day: task.last_day.map(day => @date(day)),
    every_days: task.every_days,
  )
  reply = client.post("{@path}/tasks", body)
  @compare_write(reply, @model.schedule(person, task))
  if reply.status() == 201 { @task_ids.push(reply.text_at("id")) }
}

fn Pair.set_last_day(edit self, client: TestClient, person: Person, task: Int, last_day: Int?) {
  body: Text = if last_day is some(last) { "\{\"last_day\":\"{@date(last)}\"}" } else { `{}` }
  reply = client.put("{@path}/tasks/{@task_ids[task]}/end", body)
  @compare_write(reply, @model.set_last_day(person, task, last_day))
  if reply.status() == 409 { @last_day_conflicts.add(reply.text_at("error")) }
}

fn Pair.compare_write(self, reply: Reply, expected: Verdict) {
  expect reply.status() == expected.status
  if expected.status != 409 { return }
  expect reply.text_at("error") == expected.error
  expect expected.twins.any(twin => reply.text_at("message").contains(@task_ids[twin]))
    == (expected.error == "already_scheduled")
}

fn Pair.log(edit self, clients: [TestClient], sent: Sent) {
  @sent.push(sent)
  reply =
    send_log(clients[Int(sent.person)], @path, @task_ids[sent.task], @date(sent.day), "{sent.key}")
  position = match @model.answer(sent) {
    :stored(at) => at
    :failed(status) => {
      expect reply.status() == status and not reply.contains("outcome")
      return
    }
  }

  outcome = @model.logs[position].outcome
  expect reply.text_at("outcome") == outcome
  expect reply.status() == if outcome == "cleared" { 201 } else { 409 }
  if @answers.get(position) is some(original) {
    expect reply.body == original
    return
  }

  expect reply.text_at("task") == @task_ids[sent.task] and reply.text_at("day") == @date(sent.day)
  expect reply.text_at("by") == sent.person.name
  expect reply.json_at("work") == work(@model.tasks[sent.task])
  expect @moment(@model.now) <= moment_of(reply.text_at("logged_at")) <= Clock.now()
  expect reply.contains("wait_until") == (outcome == "too_soon")
  if outcome == "too_soon" { expect reply.text_at("wait_until") == @wait_until(sent.task) }
  @answers.push(reply.body)
}

// Returns a task's JSON on that day's rota, if it's there.
fn Pair.rota_item(self, number: Int, day: Int) -> Text? {
  (task, status) = (@model.tasks[number], try @model.task_status(number, day))
  var fields = "\"task\":\"{@task_ids[number]}\",\"at\":\"{clock(task.at)}\""
  if task.until is some(until) { fields.add(",\"until\":\"{clock(until)}\"") }
  fields.add(",\"work\":{work(task)},\"status\":\"{status}\"")
  if status == "waiting" { fields.add(",\"wait_until\":\"{@wait_until(number)}\"") }
  if status == "skip" {
    reason = if @model.is_over_ceiling(number) { "over_ceiling" } else { "too_soon" }
    fields.add(",\"reason\":\"{reason}\"")
  }

  if @model.find_cleared(number, day) is some(position) {
    answer = json.parse(@answers[position])
    for name in ["by", "logged_at"] { fields.add(",\"{name}\":\"{answer.at(name).text()}\"") }
  }

  "\{{fields}}"
}

fn Pair.compare_rota(self, clients: [TestClient], person: Person, day: Int) {
  query: Text = if day == @model.today() { "" } else { "?day={@date(day)}" }
  rota = clients[Int(person)].get("{@path}/rota{query}")
  expect rota.status() == @model.rota_status(person, day)
  if rota.status() != 200 { return }

  numbers = List.filled_by(@task_ids.size, i => i).sorted_by(i => @model.tasks[i].at)
  items = numbers.filter_map(number => @rota_item(number, day))
  totals = Additive.all.filter_map(additive => {
    (used, ceiling) =
      (decimal(@model.used(additive, day)), decimal(try @model.ceilings.get(additive)))
    "\{\"name\":\"{additive.name}\",\"unit\":\"ml\",\"used\":{used},\"daily_ceiling\":{ceiling}}"
  })

  expect rota.text_at("day") == @date(day)
  expect rota.json_at("tasks") == "[{items.join(",")}]"
  expect rota.json_at("additives") == "[{totals.join(",")}]"
}

fn Pair.compare_history(self, owner: TestClient) {
  var listed = List<Text>(), cursor = ""
  loop {
    page = owner.get("{@path}/logs?limit=7&from={cursor}")
    for i in 0..page.int_at("logs.size") { listed.push(page.json_at("logs.{i}")) }
    if page.json_at("next") == "null" { break }
    cursor = page.text_at("next")
  }

  expect listed == @answers.reversed()
}

// Both tanks are called "Reef", so it takes the owner's name to tell them apart.
fn compare_visits(pairs: [Pair], clients: [TestClient], person: Person) {
  open = pairs.filter(pair => person != pair.model.owner and pair.model.lets_in(person))
  listed = clients[Int(person)].get("/visits")
  expect listed.int_at("visits.size") == open.size
  for i, pair in open {
    expect "/tanks/{listed.text_at("visits.{i}.tank.id")}" == pair.path
    expect listed.text_at("visits.{i}.owner") == pair.model.owner.name
  }
}

// Each owner begins with these, so that a few more steps can reach a refusal.
const opening: List<Action> = [
  :set_ceiling(:iron, 2),
  :set_spacing(2, [(:iron, :iron, 1)]),
  :give_window(:sam, 0, 200),
  :schedule(Plan { dose: (:iron, 1), at: 0 }),
  :schedule(Plan { dose: (:iron, 2), at: 17 }),
  :schedule(Plan { dose: (:iron, 3), at: 18 }),
  :schedule(Plan { dose: none, food: :pellets, at: 0, closes_after: 1 }),
  :schedule(Plan { dose: none, at: 4, closes_after: 26, every_days: 2 }),
  :schedule(Plan { dose: none, at: 47 }),
]

fn skip_to(moment: Moment) {
  wait(Duration.from_ms(moment.ms() - Clock.now().ms()), jumps: 1)
}

// Returns the two tanks as they end up.
fn play(month: Month, steps: [Step]) -> List<Pair> {
  (date, azores) = match month {
    :march => ("2027-03-27T00:00:00Z", Place.azores_in_march)
    :october => ("2027-10-30T00:00:00Z", Place.azores_in_october)
  }

  saturday = moment_of(date)
  var now = 28, signed_in_at = now, pairs = List<Pair>()
  skip_to(saturday + 30m * now)
  var clients = Person.all.map(person => sign_up(person.name))
  for (owner, place, time_zone) in [
    (Person.ann, azores, "Atlantic/Azores"),
    (Person.tia, Place.kolkata, "Asia/Kolkata"),
  ] {
    path = add_tank(clients[Int(owner)], time_zone: time_zone)
    var pair = Pair { path, saturday, model: model.Tank { owner, place, now } }
    for action in opening { pair.act(clients, owner, action) }
    pairs.push(pair)
  }

  for step in steps {
    match step {
      :by_owner(which, action) =>
        pairs[Int(which)].act(clients, pairs[Int(which)].model.owner, action)
      :by_anyone(which, person, action) => pairs[Int(which)].act(clients, person, action)
      :pass(half_hours) => {
        now += half_hours
        skip_to(saturday + 30m * now)
        for edit pair in pairs { pair.model.now = now }
      }
      :crash | :cut_power => {
        if step is :crash { kill() } else { power_loss() }
        start([])
      }
    }

    // A token only lasts 30 days.
    if now - signed_in_at > 48 * 20 {
      clients = Person.all.map(person => log_in(person.name))
      signed_in_at = now
    }

    for pair in pairs {
      pair.compare_rota(clients, pair.model.owner, pair.model.today())
    }

    if step is :pass(_) | :by_owner(_, :give_window(_, _, _) | :end_window(_)) {
      for person in Person.all { compare_visits(pairs, clients, person) }
    }
  }

  for pair in pairs {
    pair.compare_history(clients[Int(pair.model.owner)])
    for day in -1..=pair.model.today() + 3 { pair.compare_rota(clients, pair.model.owner, day) }
  }

  pairs
}

test "the server agrees with the model" (month: Month, steps: List<Step>) with scenarios {
  set_time_limit(5m)
  with_server(() => { _ = play(month, steps) })
}

test "they agree at each half hour of the day that the clocks change" with scenarios {
  // Sam keeps trying two doses that don't both fit, and the feeding at 23:30.
  var steps = List<Step>()
  for key in 0..80 {
    task = u8([1, 2, 5][key % 3])
    steps.extend([:by_anyone(:reef, :sam, :log(task, key, 0)), :pass(1)])
  }

  month = each(Month.all)
  with_server(() => { _ = play(month, steps) })
}

// Generated lists are mostly short. These steps are weighted so that a long run stays busy.
fn likely_step(edit rng: random.Rng) -> Step {
  (which, person) = (Which.all[rng.below(2)], Person.all[rng.below(3)])
  (additive, level) = (Additive.all[rng.below(2)], Level(rng.below(5)))
  (number, offset) = (u8(rng.below(256)), Offset(rng.below(5) - 2))
  (opening_dose, opening_feeding) = (u8(rng.below(3)), u8(3 + rng.below(3)))
  plan = Plan {
    dose: if rng.below(4) == 0 { none } else { (additive, level) },
    food: Food.all[rng.below(2)],
    at: rng.below(48),
    closes_after: HalfHours.of(rng.below(12) - 4),
    starts: offset,
    lasts: Days.of(rng.below(6)),
    every_days: 1 + rng.below(3),
  }

  action: Action = match rng.below(124) {
    0..=9 => return :pass(1 + rng.below(12))
    10 => return :crash
    11 => return :cut_power
    12..=29 => return :by_anyone(which, person, :log(opening_dose, rng.below(100), 0))
    30..=51 => return :by_anyone(which, person, :log(number, rng.below(100), 0))
    52..=55 => return :by_anyone(which, person, :log(number, rng.below(100), offset))
    56..=65 => return :by_anyone(which, person, :read_rota(offset))
    66..=74 => :resend(number)
    75..=82 => :schedule(plan)
    83..=85 => :cancel(number % 2)  // This spares the opening doses, which press on the ceiling.
    86..=91 => :set_ceiling(additive, level)
    92..=97 => :give_window(Person.all[rng.below(3)], offset, 1 + rng.below(120))
    98..=105 => :schedule_twin(number % 3, level, plan)
    106..=115 => return :by_anyone(which, person, :log(opening_feeding, rng.below(100), 0))
    116..=121 => :set_spacing(
      Level.of(rng.below(6)),
      List.filled_by(
        rng.below(3),
        _ => (Additive.all[rng.below(2)], Additive.all[rng.below(2)], Level(rng.below(5))),
      ),
    )
    else => :end_window(Person.all[rng.below(3)])
  }

  if rng.below(4) == 0 { :by_anyone(which, person, action) } else { :by_owner(which, action) }
}

// After these, many doses fit the ceilings, so it's the spacing that holds them back.
const crowding: List<Action> = [
  :set_ceiling(:iron, 4),
  :set_ceiling(:lime, 4),
  :set_spacing(3, [(:iron, :iron, 2), (:lime, :iron, 3)]),
  :schedule(Plan { dose: (:iron, 0), at: 1 }),
  :schedule(Plan { dose: (:lime, 0), at: 1 }),
  :schedule(Plan { dose: (:lime, 0), at: 2, closes_after: 36 }),
  :schedule(Plan { dose: none, at: 1 }),
  :schedule(Plan { dose: none, food: :pellets, at: 2, closes_after: 40 }),
]

fn play_busy_days(month: Month, seed: Int) -> List<Pair> {
  var rng = random.new(seed)
  var steps = List.filled_by(300, _ => likely_step(edit rng))
  for which in Which.all {
    for action in crowding { steps.push(:by_owner(which, action)) }
  }

  for _ in 0..25 {
    for which in Which.all { steps.push(:by_owner(which, :log_recent(u8(rng.below(5))))) }
    steps.extend([likely_step(edit rng), :pass(1 + rng.below(6))])
  }

  play(month, steps)
}

test "they agree through several busy days" (month: Month, seed: Int) with scenarios {
  set_time_limit(5m)
  with_server(() => { _ = play_busy_days(month, seed) })
}

test "those days go past the change of clocks, and reach every outcome" with scenarios {
  month = each(Month.all)
  with_server(() => {
    for pair in play_busy_days(month, 1) {
      expect pair.model.today() >= 3
      expect Set.of(pair.model.logs.map(log => log.outcome))
        == Set.of(clearance.Outcome.all.map(outcome => "{outcome.name}"))
    }
  })
}

// Ann keeps adding short twins and moving their last days, while some of their turns are done.
fn play_changing_plans(month: Month, seed: Int) -> Pair {
  var rng = random.new(seed), steps = List<Step>()
  for _ in 0..20 {
    plan = Plan {
      dose: none,
      at: 1,
      starts: rng.below(3),
      lasts: 1 + rng.below(3),
      every_days: 1 + rng.below(3),
    }

    steps.push(:by_owner(:reef, :schedule(plan)))
    for _ in 0..6 {
      task = u8(rng.below(3))
      steps.push(match rng.below(16) {
        0 => :by_owner(:reef, :cancel(task))
        1..=3 => :pass(1 + rng.below(40))
        4..=8 => :by_owner(:reef, :log_recent(task))
        9 => :by_anyone(:reef, Person.all[rng.below(3)], :set_last_day(task, none))
        else => :by_owner(:reef, :set_last_day(task, rng.below(9) - 4))
      })
    }
  }

  play(month, steps)[Int(Which.reef)]
}

test "they agree while last days keep changing" (month: Month, seed: Int) with scenarios {
  set_time_limit(5m)
  with_server(() => { _ = play_changing_plans(month, seed) })
}

test "those changes reach every conflict" with scenarios {
  with_server(() => {
    expect play_changing_plans(:march, 1).last_day_conflicts.keys().sorted()
      == ["already_scheduled", "canceled", "day_is_over"]
  })
}
