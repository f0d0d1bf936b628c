// Takes one action on a tank of the server's and on its model, and compares what they answer.
import json
import time
import server/scenarios { Reply, TestClient }
import ./model { Additive, Gap, Person, Sent, Task, Verdict, Window }
import ./scenes {
  dose, feeding, gap, grant, moment_of, put_ceiling, send_log, task_json, wait_until,
}
import ./steps { Action, Plan, amounts, ceilings, spacing_minutes }

// A tank on the server, and its model. `task_ids` and `answers` are what the server sent for each
// of the model's tasks and logs, and `sent` also has the logs that weren't stored.
pub data Pair {
  path: Text,
  saturday: Moment,
  model: model.Tank,
  task_ids: List<Text> = [],
  answers: List<Text> = [],
  sent: List<Sent> = [],
  last_day_conflicts: Set<Text> = Set(),
}

fn Pair.moment(self, half_hours: Int) -> Moment { @saturday + 30m * half_hours }
fn Pair.date(self, day: Int) -> Text { "{time.date(@saturday + 24h * day)}" }
fn decimal(amount: Int) -> Text { "{amount / 1_000}.{(amount % 1_000).zero_pad(3)}" }

fn clock(half_hours: Int) -> Text {
  "{(half_hours / 2).zero_pad(2)}:{(half_hours % 2 * 30).zero_pad(2)}:00"
}

fn work(task: Task) -> Text {
  if task.dose is some((additive, amount)) {
    dose(additive.name, decimal(amount))
  } else {
    feeding(task.food.name)
  }
}

// Returns the position of the task that's this far back from the newest, going round.
fn Pair.recent_task(self, back: u8) -> Int { @task_ids.size - 1 - Int(back) % @task_ids.size }

pub fn Pair.act(edit self, clients: [TestClient], person: Person, action: Action) {
  client = clients[Int(person)]
  match action {
    :log(task, key, day) => @log(clients, Sent {
      person,
      task: Int(task) % @task_ids.size,
      key,
      day: @model.today() + day,
    })
    :log_recent(n) => @log(clients, Sent {
      person,
      task: @recent_task(n),
      key: 100 + @sent.size,
      day: @model.today(),
    })
    :resend(n) => if not @sent.is_empty() { @log(clients, @sent[Int(n) % @sent.size]) }
    :read_rota(day) => @compare_rota(clients, person, @model.today() + day)
    :schedule(plan) => @schedule(client, person, plan)
    :schedule_twin(n, level, plan) => {
      twin = @model.tasks[@recent_task(n)]
      @schedule(client, person, Plan {
        ..plan,
        dose: twin.dose.map(it => (it.0, level)),
        food: twin.food,
        at: twin.at,
      })
    }
    :cancel(n) => {
      task = @recent_task(n)
      reply = client.delete("{@path}/tasks/{@task_ids[task]}")
      @compare_write(reply, @model.cancel(person, task))
    }
    :set_last_day(n, days_left) =>
      @set_last_day(client, person, @recent_task(n), days_left.map(days => @model.today() + days))
    :set_ceiling(additive, level) => {
      reply = put_ceiling(client, @path, additive.name, decimal(ceilings[level]))
      @compare_write(reply, @model.set_ceiling(person, additive, ceilings[level]))
    }
    :set_spacing(feeds, pairs) => @set_spacing(
      client,
      person,
      feeds.map(level => spacing_minutes[level]),
      pairs.map(((one, other, level)) => Gap { one, other, minutes: spacing_minutes[level] }),
    )
    :give_window(sitter, starts, length) => {
      window = Window { starts: @model.now + starts, ends: @model.now + starts + length }
      reply =
        grant(client, @path, sitter.name, "{@moment(window.starts)}", "{@moment(window.ends)}")
      @compare_write(reply, @model.give_window(person, sitter, window))
    }
    :end_window(sitter) => {
      reply = client.delete("{@path}/sitters/{sitter.name}")
      @compare_write(reply, @model.end_window(person, sitter))
    }
  }
}

fn Pair.set_spacing(
  edit self,
  client: TestClient,
  person: Person,
  feed_minutes: Int?,
  gaps: [Gap],
) {
  listed = gaps.map(it => gap(it.one.name, it.other.name, "{it.minutes}"))
  var fields = "\"gaps\":[{listed.join(",")}]"
  if feed_minutes is some(minutes) { fields.add(",\"feed_minutes\":{minutes}") }
  reply = client.put("{@path}/spacing", "\{{fields}}")
  @compare_write(reply, @model.set_spacing(person, feed_minutes, gaps))
}

// Returns when the last of a task's waits ends, counting from the times that the server gave.
fn Pair.wait_until(self, task: Int) -> Text {
  ends = @model.waits(task).map(running => {
    logged_at = json.parse(@answers[running.log]).at("logged_at").text()
    moment_of(logged_at) + 1m * running.minutes
  })

  last = ends.max() else panic("the task has a wait")
  "{last}"
}

fn Pair.schedule(edit self, client: TestClient, person: Person, plan: Plan) {
  first_day = @model.today() + plan.starts
  task = Task {
    dose: plan.dose.map(((additive, level)) => (additive, amounts[level])),
    food: plan.food,
    at: plan.at,
    until: if plan.closes_after is some(length) and plan.at + length < 48 {
      plan.at + length
    } else {
      none
    },
    first_day,
    last_day: plan.lasts.map(days => first_day + days - 1),
    every_days: plan.every_days,
  }

  body = task_json(
    work(task),
    clock(task.at),
    @date(first_day),
    until: task.until.map(until => clock(until)),
    last_day: task.last_day.map(day => @date(day)),
    every_days: task.every_days,
  )
  reply = client.post("{@path}/tasks", body)
  @compare_write(reply, @model.schedule(person, task))
  if reply.status() == 201 { @task_ids.push(reply.text_at("id")) }
}

fn Pair.set_last_day(edit self, client: TestClient, person: Person, task: Int, last_day: Int?) {
  body: Text = if last_day is some(last) { "\{\"last_day\":\"{@date(last)}\"}" } else { `{}` }
  reply = client.put("{@path}/tasks/{@task_ids[task]}/end", body)
  @compare_write(reply, @model.set_last_day(person, task, last_day))
  if reply.status() == 409 { @last_day_conflicts.add(reply.text_at("error")) }
}

fn Pair.compare_write(self, reply: Reply, expected: Verdict) {
  expect reply.status() == expected.status
  if expected.status != 409 { return }
  expect reply.text_at("error") == expected.error
  expect expected.twins.any(twin => reply.text_at("message").contains(@task_ids[twin]))
    == (expected.error == "already_scheduled")
}

fn Pair.log(edit self, clients: [TestClient], sent: Sent) {
  @sent.push(sent)
  reply =
    send_log(clients[Int(sent.person)], @path, @task_ids[sent.task], @date(sent.day), "{sent.key}")
  position = match @model.answer(sent) {
    :stored(at) => at
    :failed(status) => {
      expect reply.status() == status and not reply.contains("outcome")
      return
    }
  }

  outcome = @model.logs[position].outcome
  expect reply.text_at("outcome") == outcome
  expect reply.status() == if outcome == "cleared" { 201 } else { 409 }
  if @answers.get(position) is some(original) {
    expect reply.body == original
    return
  }

  expect reply.text_at("task") == @task_ids[sent.task] and reply.text_at("day") == @date(sent.day)
  expect reply.text_at("by") == sent.person.name
  expect reply.json_at("work") == work(@model.tasks[sent.task])
  expect @moment(@model.now) <= moment_of(reply.text_at("logged_at")) <= Clock.now()
  expect reply.contains("wait_until") == (outcome == "too_soon")
  if outcome == "too_soon" { expect reply.text_at("wait_until") == @wait_until(sent.task) }
  @answers.push(reply.body)
}

// Returns a task's JSON on that day's rota, if it's there.
fn Pair.rota_item(self, number: Int, day: Int) -> Text? {
  (task, status) = (@model.tasks[number], try @model.task_status(number, day))
  var fields = "\"task\":\"{@task_ids[number]}\",\"at\":\"{clock(task.at)}\""
  if task.until is some(until) { fields.add(",\"until\":\"{clock(until)}\"") }
  fields.add(",\"work\":{work(task)},\"status\":\"{status}\"")
  if status == "waiting" { fields.add(",\"wait_until\":\"{@wait_until(number)}\"") }
  if status == "skip" {
    reason = if @model.is_over_ceiling(number) { "over_ceiling" } else { "too_soon" }
    fields.add(",\"reason\":\"{reason}\"")
  }

  if @model.find_cleared(number, day) is some(position) {
    answer = json.parse(@answers[position])
    for name in ["by", "logged_at"] { fields.add(",\"{name}\":\"{answer.at(name).text()}\"") }
  }

  "\{{fields}}"
}

pub fn Pair.compare_rota(self, clients: [TestClient], person: Person, day: Int) {
  query: Text = if day == @model.today() { "" } else { "?day={@date(day)}" }
  rota = clients[Int(person)].get("{@path}/rota{query}")
  expect rota.status() == @model.rota_status(person, day)
  if rota.status() != 200 { return }

  numbers = List.filled_by(@task_ids.size, i => i).sorted_by(i => @model.tasks[i].at)
  items = numbers.filter_map(number => @rota_item(number, day))
  totals = Additive.all.filter_map(additive => {
    (used, ceiling) =
      (decimal(@model.used(additive, day)), decimal(try @model.ceilings.get(additive)))
    "\{\"name\":\"{additive.name}\",\"unit\":\"ml\",\"used\":{used},\"daily_ceiling\":{ceiling}}"
  })

  expect rota.text_at("day") == @date(day)
  expect rota.json_at("tasks") == "[{items.join(",")}]"
  expect rota.json_at("additives") == "[{totals.join(",")}]"
}

pub fn Pair.compare_history(self, owner: TestClient) {
  var listed = List<Text>(), cursor = ""
  loop {
    page = owner.get("{@path}/logs?limit=7&from={cursor}")
    for i in 0..page.int_at("logs.size") { listed.push(page.json_at("logs.{i}")) }
    if page.json_at("next") == "null" { break }
    cursor = page.text_at("next")
  }

  expect listed == @answers.reversed()
}

// Both tanks are called "Reef", so it takes the owner's name to tell them apart.
pub fn compare_visits(pairs: [Pair], clients: [TestClient], person: Person) {
  open = pairs.filter(pair => person != pair.model.owner and pair.model.lets_in(person))
  listed = clients[Int(person)].get("/visits")
  expect listed.int_at("visits.size") == open.size
  for i, pair in open {
    expect "/tanks/{listed.text_at("visits.{i}.tank.id")}" == pair.path
    expect listed.text_at("visits.{i}.owner") == pair.model.owner.name
  }
}
