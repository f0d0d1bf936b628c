// Tests that find every route by themselves. Each module's own scenes are beside it.
import server/access_test { Customer }
import server/request_search
import server/scenarios { anonymous }
import server/two_worlds
import ./scenes {
  add_sitter, add_tank, add_task, dose, feeding, gap, grant, log_in, post_password, put_ceiling,
  put_last_day, send_log, sign_up,
}

pub fn with_server(scene: fn()) { scenarios.run(main, scene) }

pub fn with_stopped_server(scene: fn()) { scenarios.run(main, autostart: false, scene) }

// A customer is an owner, their tank and its sitters. If the tests below can't make a request work,
// send that route one here.
fn set_up_customer(name: Str) -> Customer {
  // The tests can't make up a request to /password, so they need this one to copy. It keeps the
  // password that `log_in` knows, and comes first because it ends the member's tokens.
  _ = post_password(sign_up(name), "{name} password", "{name} password")
  (owner, spare) = (log_in(name), log_in(name))
  tank = add_tank(owner, "{name}'s reef")
  (sitter, dismissed) = (add_sitter(owner, tank, "{name}-a"), add_sitter(owner, tank, "{name}-b"))

  // The owner also sits for a neighbor, so that their list of visits has something in it.
  neighbor = sign_up("{name}-c")
  pond = add_tank(neighbor, "{name}'s neighbor's pond")
  _ = grant(neighbor, pond, name, "2027-03-01T00:00:00Z", "2027-03-08T00:00:00Z")

  _ = put_ceiling(owner, tank, "iron", "5")
  _ = owner.put("{tank}/spacing", `{"feed_minutes":60,"gaps":[` + gap("iron", "iron", "30") + "]}")

  // The test copies the first task. Once these are canceled, a copy is no longer a twin.
  for id in [
    add_task(owner, tank, dose("iron", "1"), "08:00"),
    add_task(owner, tank, feeding(), "08:00"),
    add_task(owner, tank, feeding(), "07:00", until: "20:00"),
  ] {
    _ = owner.delete("{tank}/tasks/{id}")
  }

  task = add_task(owner, tank, dose("iron", "3"), "09:00")
  _ = put_last_day(owner, tank, task, "2027-03-20")
  _ = send_log(sitter, tank, task)
  Customer {
    people: [owner, sitter],
    refused: [
      (sitter, "GET PUT DELETE /tanks/:tank_id/sitters/*"),
      (sitter, "PUT /tanks/:tank_id/additives/*"),
      (sitter, "PUT /tanks/:tank_id/spacing"),
      (sitter, "GET POST PUT DELETE /tanks/:tank_id/tasks/*"),
      (sitter, "GET /tanks/:tank_id/logs"),
    ],
    leavers: [
      (spare, spare.new_request("POST", "/logout", "")),
      (dismissed, owner.new_request("DELETE", "{tank}/sitters/{name}-b", "")),
    ],
  }
}

test "each route keeps customers apart" with scenarios {
  set_time_limit(5m)

  // An owner may ask any member to sit for them, including another owner's sitter.
  access_test.run(with_server, set_up_customer, [
    :shared_input("PUT /tanks/:tank_id/sitters/:name", "name"),
  ])
}

// This sends thousands of generated requests, and fails if one breaks a rule in rules.stet, causes
// a panic or gets a 500.
test "no sequence of requests breaks a rule" (seed: request_search.Seed) with scenarios {
  set_time_limit(5m)
  request_search.run(with_server, seed, set_up_customer)
}

// This runs in two worlds, and Ann adds her tank in only one. Then Bo and a guest try every route,
// and the test fails if they're sent anything different.
test "nobody else can tell that Ann has a tank" with scenarios {
  set_time_limit(5m)
  two_worlds.run(with_server, worlds => {
    (ann, bo) = (set_up_customer("ann").people[0], set_up_customer("bo").people[0])
    _ = worlds.secretly(
      owner: ann,
      outsiders: [bo, anonymous()],
      () => ann.post("/tanks", `{"name":"Nursery","time_zone":"UTC"}`),
    )
  })
}
