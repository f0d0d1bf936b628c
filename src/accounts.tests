import json
import tasks
import server/scenarios {
  Reply, TestClient, anonymous, as_user, checkpoint, count_writes_containing, kill, power_loss,
  run_command, start, stored_rows, wait,
}
import ./main { with_server, with_stopped_server }
import ./scenes {
  Household, add_tank, add_task, feeding, grant, is_error, post_password, put_ceiling, send_log,
  set_up_household, sign_up,
}

with scenarios

const code = "plenty-of-fish-2027"

// `sent` is the JSON of the code, if there is one.
fn join_with(name: Str, sent: Str?) -> Reply {
  var body = json.object().put("name", name).put("password", "{name} password")
  if sent is some(value) { body = body.raw("code", value) }
  anonymous().post("/join", body.finish())
}

test "once there's a join code, joining needs it, and logging in doesn't" {
  with_server(() => {
    ann = sign_up("ann")
    _ = add_tank(ann)
    start(["JOIN_CODE={code}"])

    expect is_error(join_with("eve", none), 403, "bad_code")
      and is_error(join_with("ann", none), 403, "bad_code")
    expect is_error(join_with("eve", `"Plenty-of-fish-2027"`), 403, "bad_code")
    for name in ["eve", "sam"] { expect join_with(name, json.quote(code)).status() == 200 }
    expect join_with("ann", json.quote(code)).text_at("error") == "taken"
    for client in [ann, scenes.log_in("ann")] {
      expect client.get("/tanks").int_at("tanks.size") == 1
    }

    // A new code shuts out only those who haven't joined yet.
    start(["JOIN_CODE=sixteen-letters!"])
    expect is_error(join_with("tom", json.quote(code)), 403, "bad_code")
    expect anonymous()
        .post("/join", "name=tom&password=tom+password&code=sixteen-letters!", :form)
        .status()
      == 200
    expect scenes.log_in("eve").get("/tanks").status() == 200
  })
}

test "the server doesn't start with a join code of under 16 characters" {
  short = each("", "fifteen-letters", "é".repeat(15))
  with_stopped_server(() => {
    ended = run_command("JOIN_CODE={short}")
    expect ended.exit_code == 2 and ended.stderr.contains("JOIN_CODE")
    expect short.is_empty() or not (ended.stdout + ended.stderr).contains(short)
  })
}

test "with no join code, anyone may join, and any code is ignored" {
  with_server(() => {
    for i, sent in [`"anything"`, `""`, "null", "5", `["a"]`, `"a\u0000b"`] {
      expect join_with("eve{i}", sent).status() == 200
    }
  })
}

type Attempt = left_out | text(Text) | cut_to(u8) | followed_by(Char) | preceded_by(Char) | odd(u8)

fn Attempt.json(self) -> Text? {
  match self {
    :left_out => none
    :text(text) => json.quote(text)
    :cut_to(size) => json.quote(code.first_bytes(Int(size) % code.size))
    :followed_by(extra) => json.quote("{code}{extra}")
    :preceded_by(extra) => json.quote("{extra}{code}")
    :odd(n) => [
      "null",
      "true",
      "2027",
      "\{}",
      "[\"{code}\"]",
      "\"{code} \"",
      "\"{code}\\u0000\"",
    ][Int(n) % 7]
  }
}

test "nothing but the exact code gets an account, and the code never comes out" (
  attempts: List<Attempt>,
) {
  with_server(() => {
    _ = sign_up("ann")
    since = checkpoint()
    start(["JOIN_CODE={code}"])
    rows = stored_rows()
    for attempt in attempts {
      if attempt == :text(code) { continue }
      (free, taken) = (join_with("eve", attempt.json()), join_with("ann", attempt.json()))
      expect is_error(free, 403, "bad_code") and taken.body == free.body and not free.contains(code)
    }

    expect stored_rows() == rows

    // The second of these is a resend, and the third finds the name taken.
    body =
      json.object().put("name", "eve").put("password", "eve password").put("code", code).finish()
    replies = ["1", "1", "2"].map(
      key => anonymous().with_header("idempotency-key", key).post("/join", body)
    )
    expect replies[0].status() == 200 and not replies.any(reply => reply.contains(code))
    expect count_writes_containing(code) == 0
    expect not since.was_logged(code) and not since.output().contains(code)
  })
}

fn login_json(name: Str, password: Str) -> Text {
  json.object().put("name", name).put("password", password).finish()
}

fn log_in_ann(password: Str) -> Reply { anonymous().post("/login", login_json("ann", password)) }

fn tanks_status(member: TestClient) -> Int { member.get("/tanks").status() }

test "nobody can join under an email address, by which no owner could find them" {
  with_server(() => {
    reply = anonymous().post("/join", `{"name":"sam@example.com","password":"a long password"}`)
    expect reply.status() == 400
  })
}

test "a name has at most 64 bytes, and no slash" {
  with_server(() => {
    for (name, status) in [("a".repeat(64), 200), ("a".repeat(65), 400), ("a/b", 400)] {
      expect anonymous().post("/join", login_json(name, "a long password")).status() == status
    }
  })
}

test "a member's 21st token ends the one that has gone unused for longest" {
  with_server(() => {
    joined = sign_up("ann")
    logins = List.filled_by(19, _ => {
      wait(1h)
      scenes.log_in("ann")
    })

    wait(1h)
    expect tanks_status(joined) == 200
    wait(1h)
    newest = scenes.log_in("ann")
    expect tanks_status(logins[0]) == 401
    for client in logins[1..] { expect tanks_status(client) == 200 }
    expect tanks_status(joined) == 200 and tanks_status(newest) == 200
  })
}

test "a new password shuts out the old one and every earlier token, and the member keeps the rest" {
  with_server(() => {
    Household { ann, sam, tank } = set_up_household()
    spare = scenes.log_in("ann")
    _ = grant(sam, add_tank(sam, "Pond"), "ann", "2027-03-01T00:00:00Z", "2027-03-08T00:00:00Z")
    task = add_task(ann, tank, feeding(), "09:00")
    first = send_log(ann, tank, task, key: "k")
    start(["JOIN_CODE={code}"])

    expect post_password(anonymous(), "ann password", "a new password").status() == 401
    expect post_password(ann, "sam password", "a new password").status() == 403
    expect post_password(ann, "ann password", "short").status() == 400
    expect tanks_status(ann) == 200 and tanks_status(spare) == 200
    expect log_in_ann("ann password").status() == 200

    changed = post_password(ann, "ann password", "a new password")
    expect changed.status() == 200
    renewed = as_user("ann").with_login(changed)
    for _ in 0..2 {
      expect tanks_status(ann) == 401 and tanks_status(spare) == 401
      expect log_in_ann("ann password").status() == 401
      expect log_in_ann("a new password").status() == 200

      expect "/tanks/{renewed.get("/tanks").text_at("tanks.0.id")}" == tank
      expect renewed.get("/visits").text_at("visits.0.tank.name") == "Pond"
      again = send_log(renewed, tank, task, key: "k")
      expect again.status() == 201 and again.body == first.body
      expect sam.get("{tank}/rota").status() == 200

      kill()
      start([])
    }
  })
}

test "a new password is checked before the old one, and may be the same as it" {
  with_server(() => {
    (ann, spare) = (sign_up("ann"), scenes.log_in("ann"))
    expect post_password(ann, "a wrong password", "short").status() == 400

    changed = post_password(ann, "ann password", "ann password")
    expect changed.status() == 200
    expect tanks_status(ann) == 401 and tanks_status(spare) == 401
    expect tanks_status(as_user("ann").with_login(changed)) == 200
    expect log_in_ann("ann password").status() == 200
  })
}

test "a new password is refused just if joining with it would be" {
  with_server(() => {
    for i, (password, status) in [
      ("", 400),
      ("kx7-zq!", 400),
      ("kx7-zq!w", 200),
      ("password", 400),
      ("🦐".repeat(7), 400),
      ("kx7-zq!w".repeat(512), 200),
      ("kx7-zq!w".repeat(512) + "a", 400),
    ] {
      expect anonymous().post("/join", login_json("eve{i}", password)).status() == status
      expect post_password(sign_up("tom{i}"), "tom{i} password", password).status() == status
    }
  })
}

test "resending an earlier request with its key doesn't get past a new password" {
  with_server(() => {
    guest = anonymous().with_header("idempotency-key", "in")
    body = login_json("ann", "ann password")
    ann = as_user("ann").with_login(guest.post("/join", body))
    expect guest.post("/login", body).status() == 200
    with_key = ann.with_header("idempotency-key", "tank")
    tank = add_tank(with_key)
    changer = ann.with_header("idempotency-key", "change")
    renewed = as_user("ann").with_login(post_password(changer, "ann password", "a new password"))

    expect guest.post("/join", body).status() == 409 and guest.post("/login", body).status() == 401
    expect post_password(changer, "ann password", "a new password").status() == 401
    expect with_key.post("/tanks", `{"name":"Reef","time_zone":"UTC"}`).status() == 401
    expect add_tank(renewed.with_header("idempotency-key", "tank")) == tank
  })
}

test "a login that races a new password doesn't outlast it" {
  with_server(() => {
    ann = sign_up("ann")
    replies = simulate(only: [], () => tasks.map_index(3, i => {
      if i == 1 {
        post_password(ann, "ann password", "a new password")
      } else {
        log_in_ann("ann password")
      }
    }))

    expect tanks_status(as_user("ann").with_login(replies[1])) == 200
    for login in [replies[0], replies[2]] {
      expect login.status() == 401 or tanks_status(as_user("eve").with_login(login)) == 401
    }
  })
}

test "when two new passwords race, only the one that got 200 works" {
  with_server(() => {
    clients = [sign_up("ann"), scenes.log_in("ann")]
    replies = simulate(only: [], () => tasks.map_index(2, i => {
      post_password(clients[i], "ann password", "new password {i}")
    }))

    expect replies.count(reply => reply.status() == 200) == 1
    for i, reply in replies {
      expect tanks_status(clients[i]) == 401
      expect log_in_ann("new password {i}").status()
        == if reply.status() == 200 { 200 } else { 401 }
    }
  })
}

test "a write that's still arriving when the password changes isn't made" {
  with_server(() => {
    Household { ann, sam, tank } = set_up_household()
    (thief, before) = (scenes.log_in("ann"), sam.get("{tank}/additives").body)
    statuses = tasks.map_index(2, i => {
      if i == 0 {
        return put_ceiling(thief.with_slow_body(10s), tank, "iron", "500").status()
      }

      wait(2s)
      post_password(ann, "ann password", "a new password").status()
    })

    // The library cancels a request whose token has ended under it, and says that nothing was done.
    expect statuses == [503, 200] and put_ceiling(thief, tank, "iron", "500").status() == 401
    expect sam.get("{tank}/additives").body == before
  })
}

test "whatever fails, the password and the tokens change together, and a 200 is kept" {
  with_server(() => {
    (ann, spare) = (sign_up("ann"), scenes.log_in("ann"))
    reply = simulate(() => post_password(ann, "ann password", "a new password"))
    has_changed = log_in_ann("a new password").status() == 200
    expect has_changed or reply.end is not :status(200)

    power_loss()
    start([])
    for status in [tanks_status(ann), tanks_status(spare), log_in_ann("ann password").status()] {
      expect status == if has_changed { 401 } else { 200 }
    }
  })
}
