// Steps that the scenes share. A scene runs the real server on a simulated network, disk and clock,
// and starts on Monday 2027-03-01 just after 09:00 UTC.
import json
import time
import server/scenarios { Reply, TestClient, anonymous, as_user, wait }

pub fn sign_up(name: Str) -> TestClient {
  as_user(name).with_login(anonymous().post("/join", "name={name}&password={name}+password", :form))
}

pub fn log_in(name: Str) -> TestClient {
  as_user(name)
    .with_login(anonymous().post("/login", "name={name}&password={name}+password", :form))
}

pub fn post_password(member: TestClient, old_password: Str, new_password: Str) -> Reply {
  body = json.object().put("old_password", old_password).put("new_password", new_password)
  member.post("/password", body.finish())
}

// Returns the new tank's path.
pub fn add_tank(owner: TestClient, name: Str = "Reef", time_zone: Str = "UTC") -> Text {
  reply = owner.post("/tanks", json.object().put("name", name).put("time_zone", time_zone).finish())
  "/tanks/{reply.text_at("id")}"
}

pub fn grant(owner: TestClient, tank: Str, name: Str, starts: Str, ends: Str) -> Reply {
  owner.put("{tank}/sitters/{name}", json.object().put("starts", starts).put("ends", ends).finish())
}

// Signs up a sitter, whose window is two weeks from the start of today in UTC. So unless the scene
// has moved on, it's from 1 March until 00:00 on 15 March.
pub fn add_sitter(owner: TestClient, tank: Str, name: Str) -> TestClient {
  sitter = sign_up(name)
  starts = moment_of("{time.date(Clock.now())}T00:00:00Z")
  expect grant(owner, tank, name, "{starts}", "{starts + 24h * 14}").status() == 200
  sitter
}

pub fn moment_of(timestamp: Str) -> Moment {
  time.parse(timestamp) else panic("that's not a timestamp")
}

pub fn wait_until(timestamp: Str) {
  // `wait` drops a fraction of a millisecond, which would leave the clock just short of the target.
  wait(Duration.from_ms(moment_of(timestamp).ms() - Clock.now().ms()))
}

pub fn put_ceiling(owner: TestClient, tank: Str, additive: Str, ceiling: Str) -> Reply {
  owner.put("{tank}/additives/{additive}", `{"unit":"ml","daily_ceiling":` + ceiling + "}")
}

// Ann's tank may have 5 ml of iron a day, and Sam sits for it. A scene that needs a second sitter
// adds Tia.
pub data Household { ann: TestClient, sam: TestClient, tank: Text }

pub fn set_up_household(time_zone: Str = "UTC") -> Household {
  ann = sign_up("ann")
  tank = add_tank(ann, time_zone: time_zone)
  expect put_ceiling(ann, tank, "iron", "5").status() == 200
  Household { ann, sam: add_sitter(ann, tank, "sam"), tank }
}

pub fn gap(one: Str, other: Str, minutes: Str) -> Text {
  `{"between":[` + json.quote(one) + "," + json.quote(other) + `],"minutes":` + minutes + "}"
}

pub const reef_spacing: Text = `{"feed_minutes":360,"gaps":[`
  + gap("alk", "alk", "240")
  + ","
  + gap("alk", "calcium", "30")
  + "]}"

pub fn feeding(food: Str = "flakes") -> Text { `{"type":"feed","food":` + json.quote(food) + "}" }

pub fn dose(additive: Str, amount: Str) -> Text {
  `{"type":"dose","additive":` + json.quote(additive) + `,"amount":` + amount + "}"
}

// Returns the body for a new task, with only the optional fields that are given.
pub fn task_json(
  work: Str,
  at: Str,
  first_day: Str = "2027-03-01",
  until: Str? = none,
  last_day: Str? = none,
  every_days: Int? = none,
) -> Text {
  var body = json.object().raw("work", work).put("at", at).put("first_day", first_day)
  if until is some(clock) { body = body.put("until", clock) }
  if last_day is some(day) { body = body.put("last_day", day) }
  if every_days is some(days) { body = body.put("every_days", days) }
  body.finish()
}

// Returns the new task's id.
pub fn add_task(
  owner: TestClient,
  tank: Str,
  work: Str,
  at: Str,
  first_day: Str = "2027-03-01",
  until: Str? = none,
  last_day: Str? = none,
  every_days: Int? = none,
) -> Text {
  body = task_json(work, at, first_day, until, last_day, every_days)
  owner.post("{tank}/tasks", body).text_at("id")
}

pub fn put_last_day(owner: TestClient, tank: Str, task: Str, last_day: Str) -> Reply {
  owner.put("{tank}/tasks/{task}/end", json.object().put("last_day", last_day).finish())
}

pub fn is_error(reply: Reply, status: Int, code: Str) -> Bool {
  reply.status() == status and reply.text_at("error") == code
}

pub fn statuses(rota: Reply) -> List<Text> {
  List.filled_by(Size(rota.int_at("tasks.size")), i => rota.text_at("tasks.{i}.status"))
}

// It has a new idempotency key, unless one is given.
pub fn send_log(
  sitter: TestClient,
  tank: Str,
  task: Str,
  day: Str = "2027-03-01",
  key: Str? = none,
) -> Reply {
  new_key = "key-{Random.below(1 << 60)}"
  sitter.with_header("idempotency-key", key else new_key)
    .post("{tank}/logs", json.object().put("task", task).put("day", day).finish())
}
