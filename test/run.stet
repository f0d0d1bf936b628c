// Fills a tank to every quota through the built server, kills it, and reads it all back. It runs in
// an empty folder, with the program's path in PROGRAM, a free port in PORT, and its address in URL.
import exec
import json { Json }
import settings
import tasks
import time
import unix
import web

data Login is Json { name: Text, password: Text }
data Joined is Json { token: Text }
data Row is Json { id: Text }
data Gap is Json { between: (Text, Text), minutes: Int }
data Spacing is Json { gaps: List<Gap> }
data Item is Json { status: Text, reason: Text? }
data Rota is Json { tasks: List<Item> }
data Task is Json { last_day: Text? }
data TaskList is Json { tasks: List<Task> }
data History is Json { logs: List<Row>, next: Text? }

const most_additives = 100
const most_gaps = 200
const most_tasks = 1_000
const most_logs = 100_000

// Starts the server, and waits until it says that it's ready.
fn start() -> exec.Child {
  program = settings.program("PROGRAM") else panic("PROGRAM isn't set")
  options = exec.Start { output: :pipe, error: :discard, overrides: exec.any_environment() }
  :started(server) = exec.start(program, options) else panic("the server didn't start")
  if Exec.stream(server, :output)?.next() is none { panic("the server didn't start") }
  server
}

// Returns the reply's status, whether or not it's a refusal.
fn send(api: web.Client, method: Str, path: Url, key: Str, body: Str) -> Int {
  call = web.Request { method, headers: [("idempotency-key", key)], body: :json(body) }
  api.send(path, call).status() else panic("a request got no reply")
}

// Sends the logs with these numbers, and returns their statuses.
fn send_logs(api: web.Client, tank: Str, bodies: [Text], from: Size, to: Size) -> List<Int> {
  tasks.map_index(to - from, 64, i => {
    send(api, "POST", "/tanks/{tank}/logs", (from + i).zero_pad(200), bodies[(from + i) / 100])
  })
}

// Returns a time zone where it's now about noon, so that the day can't end during the run.
fn zone_at_noon(now: Moment) -> Text {
  hours_behind = time.time_of_day(now).hour - 12
  if hours_behind < 0 { "Etc/GMT{hours_behind}" } else { "Etc/GMT+{hours_behind}" }
}

// Half of the tasks are the longest feedings, and half are the largest doses, five for each
// additive. They're a second apart, from midnight.
fn task_json(number: Int, today: time.Date) -> Text {
  work = if number % 2 == 0 {
    json.object().put("type", "feed").put("food", "🦐".repeat(200))
  } else {
    additive = "a{number / 2 % most_additives}"
    json.object().put("type", "dose").put("additive", additive).put("amount", 1_000_000)
  }

  at = time.TimeOfDay.from_ms_since_midnight(number * 1_000)
  json.object().object("work", work).put("at", "{at}").put("first_day", "{today}").finish()
}

// Each additive has the longest gap with the two after it, going round.
fn spacing_json() -> Text {
  gaps = List.filled_by(most_gaps, i => Gap {
    between: ("a{i / 2}", "a{(i / 2 + 1 + i % 2) % most_additives}"),
    minutes: 10_080,
  })

  json.object().put("feed_minutes", 10_080).put("gaps", gaps).finish()
}

fn main() {
  url = settings.url("URL") else panic("URL isn't set")
  var client = web.Client { site: web.site(url) }, server = start()
  login = Login { name: "ann", password: "a long password" }
  token = client.post_json<Joined>("/join", json.encode(login)).token
  client.auth = web.bearer_from_secret(copy token, url)
  api = take client

  now = Clock.now()
  today = time.date(now)
  new_tank = json.object().put("name", "🐠".repeat(80)).put("time_zone", zone_at_noon(now)).finish()
  tank = api.post_json<Row>("/tanks", new_tank).id
  for i in 0..most_additives {
    ceiling = `{"unit":"ml","daily_ceiling":1000000}`
    if send(api, "PUT", "/tanks/{tank}/additives/a{i}", "a{i}", ceiling) != 200 {
      panic("a ceiling was refused")
    }
  }

  ids = tasks.map_index(
    most_tasks,
    64,
    i => api.post_json<Row>("/tanks/{tank}/tasks", task_json(i, today)).id,
  )
  logs = ids.map(id => json.object().put("task", id).put("day", "{today}").finish())

  // Each task is logged 100 times, and the last two only once the tank has the most spacing. So one
  // dose of each additive is cleared, and every feeding but the last, which is too soon.
  clearable = most_tasks / 2 - 1 + most_additives
  var statuses = send_logs(api, tank, logs, 0, most_logs - 200)
  if send(api, "PUT", "/tanks/{tank}/spacing", "spacing", spacing_json()) != 200 {
    panic("the spacing was refused")
  }

  statuses += send_logs(api, tank, logs, most_logs - 200, most_logs)
  if statuses.count(it => it == 201) != clearable { panic("the wrong number were cleared") }
  if statuses.any(it => it != 201 and it != 409) { panic("a log wasn't answered") }

  // Each task is made as short as it can be, and then as long.
  for last_day in ["{today}", "9999-12-31"] {
    body = json.object().put("last_day", last_day).finish()
    answers = tasks.map_index(most_tasks, 64, i => {
      send(api, "PUT", "/tanks/{tank}/tasks/{ids[i]}/end", "{last_day}-{i}", body)
    })

    if answers.any(it => it != 200) { panic("a last day was refused") }
  }

  _ = exec.stop(server, :kill, 0s)
  server = start()

  // At the quota, a new log isn't stored, but a resent one is still answered.
  first = statuses.find(201) else panic("one was cleared")
  if send(api, "POST", "/tanks/{tank}/logs", first.zero_pad(200), logs[first / 100]) != 201
      or send(api, "POST", "/tanks/{tank}/logs", "one more", logs[0]) != 409 {
    panic("a log got the wrong answer at the quota")
  }

  listed = api.get_json<TaskList>("/tanks/{tank}/tasks").tasks
  if listed.size != most_tasks { panic("tasks are lost") }
  if listed.any(task => task.last_day != "9999-12-31") { panic("a last day is lost") }

  if api.get_json<Spacing>("/tanks/{tank}/spacing").gaps.size != most_gaps {
    panic("gaps are lost")
  }

  rota = api.get_json<Rota>("/tanks/{tank}/rota")
  if rota.tasks.count(item => item.status == "done") != clearable { panic("the rota is wrong") }
  if rota.tasks.count(item => item.reason == "too_soon") != 1 { panic("a wait is lost") }

  var stored = 0, cursor = ""
  loop {
    page = api.get_json<History>("/tanks/{tank}/logs?limit=200&from={cursor}")
    stored += page.logs.size
    cursor = page.next else break
  }

  if stored != most_logs { panic("the history has {stored} logs") }

  // On Windows, :term is a kill.
  stopped = exec.stop(server, :term, 10s)
  if stopped is not :exited(0) and Process.system() is not :windows {
    panic("the server didn't stop cleanly")
  }
}
