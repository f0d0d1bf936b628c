import json
import server/scenarios {
  Reply, TestClient, anonymous, as_user, checkpoint, count_writes_containing, kill, run_command,
  start, stored_rows,
}
import ./main { with_server, with_stopped_server }
import ./scenes {
  Fortnight, add_tank, add_task, feeding, grant, post_password, send_log, set_up_fortnight, sign_up,
}

with scenarios

const code = "plenty-of-fish-2027"

// `sent` is the JSON of the code, if there is one.
fn join_with(name: Str, sent: Str?) -> Reply {
  more: Text = if sent is some(value) { ",\"code\":{value}" } else { "" }
  anonymous().post("/join", "\{\"name\":\"{name}\",\"password\":\"{name} password\"{more}}")
}

fn is_bad_code(reply: Reply) -> Bool {
  reply.status() == 403 and reply.text_at("error") == "bad_code"
}

test "once there's a join code, joining needs it, and logging in doesn't" {
  with_server(() => {
    ann = sign_up("ann")
    _ = add_tank(ann)
    start(["JOIN_CODE={code}"])

    expect is_bad_code(join_with("eve", none)) and is_bad_code(join_with("ann", none))
    expect is_bad_code(join_with("eve", `"Plenty-of-fish-2027"`))
    for name in ["eve", "sam"] { expect join_with(name, json.quote(code)).status() == 200 }
    expect join_with("ann", json.quote(code)).text_at("error") == "taken"
    for client in [ann, scenes.log_in("ann")] {
      expect client.get("/tanks").int_at("tanks.size") == 1
    }

    // A new code shuts out only those who haven't joined yet.
    start(["JOIN_CODE=sixteen-letters!"])
    expect is_bad_code(join_with("tom", json.quote(code)))
    expect anonymous()
        .post("/join", "name=tom&password=tom+password&code=sixteen-letters!", :form)
        .status()
      == 200
    expect scenes.log_in("eve").get("/tanks").status() == 200
  })
}

test "the server doesn't start with a join code of under 16 characters" {
  short = each("", "fifteen-letters", "é".repeat(15))
  with_stopped_server(() => {
    ended = run_command("JOIN_CODE={short}")
    expect ended.exit_code == 2 and ended.stderr.contains("JOIN_CODE")
    expect short.is_empty() or not (ended.stdout + ended.stderr).contains(short)
  })
}

test "with no join code, anyone may join, and any code is ignored" {
  with_server(() => {
    for i, sent in [`"anything"`, `""`, "null", "5", `["a"]`, `"a\u0000b"`] {
      expect join_with("eve{i}", sent).status() == 200
    }
  })
}

type Attempt = left_out | text(Text) | cut_to(u8) | followed_by(Char) | preceded_by(Char) | odd(u8)

fn Attempt.json(self) -> Text? {
  match self {
    :left_out => none
    :text(text) => json.quote(text)
    :cut_to(size) => json.quote(code.first_bytes(Int(size) % code.size))
    :followed_by(extra) => json.quote("{code}{extra}")
    :preceded_by(extra) => json.quote("{extra}{code}")
    :odd(n) => [
      "null",
      "true",
      "2027",
      "\{}",
      "[\"{code}\"]",
      "\"{code} \"",
      "\"{code}\\u0000\"",
    ][Int(n) % 7]
  }
}

test "nothing but the exact code gets an account, and the code never comes out" (
  attempts: List<Attempt>,
) {
  with_server(() => {
    _ = sign_up("ann")
    since = checkpoint()
    start(["JOIN_CODE={code}"])
    rows = stored_rows()
    for attempt in attempts {
      if attempt == :text(code) { continue }
      (free, taken) = (join_with("eve", attempt.json()), join_with("ann", attempt.json()))
      expect is_bad_code(free) and taken.body == free.body and not free.contains(code)
    }

    expect stored_rows() == rows

    // The second of these is a resend, and the third finds the name taken.
    body =
      json.object().put("name", "eve").put("password", "eve password").put("code", code).finish()
    replies = ["1", "1", "2"].map(
      key => anonymous().with_header("idempotency-key", key).post("/join", body)
    )
    expect replies[0].status() == 200 and not replies.any(reply => reply.contains(code))
    expect count_writes_containing(code) == 0
    expect not since.was_logged(code) and not since.output().contains(code)
  })
}

fn login_json(name: Str, password: Str) -> Text {
  json.object().put("name", name).put("password", password).finish()
}

fn log_in_ann(password: Str) -> Reply { anonymous().post("/login", login_json("ann", password)) }

fn tanks_status(member: TestClient) -> Int { member.get("/tanks").status() }

test "a new password shuts out the old one and every earlier token, and the member keeps the rest" {
  with_server(() => {
    Fortnight { ann, sam, tank } = set_up_fortnight()
    spare = scenes.log_in("ann")
    _ = grant(sam, add_tank(sam, "Pond"), "ann", "2027-03-01T00:00:00Z", "2027-03-08T00:00:00Z")
    task = add_task(ann, tank, feeding(), "09:00")
    first = send_log(ann, tank, task, key: "k")
    start(["JOIN_CODE={code}"])

    expect post_password(anonymous(), "ann password", "a new password").status() == 401
    expect post_password(ann, "sam password", "a new password").status() == 403
    expect post_password(ann, "ann password", "short").status() == 400
    expect tanks_status(ann) == 200 and tanks_status(spare) == 200
    expect log_in_ann("ann password").status() == 200

    changed = post_password(ann, "ann password", "a new password")
    expect changed.status() == 200
    renewed = as_user("ann").with_header("authorization", "Bearer {changed.text_at("token")}")
    for _ in 0..2 {
      expect tanks_status(ann) == 401 and tanks_status(spare) == 401
      expect log_in_ann("ann password").status() == 401
      expect log_in_ann("a new password").status() == 200

      expect "/tanks/{renewed.get("/tanks").text_at("tanks.0.id")}" == tank
      expect renewed.get("/visits").text_at("visits.0.tank.name") == "Pond"
      again = send_log(renewed, tank, task, key: "k")
      expect again.status() == 201 and again.body == first.body
      expect sam.get("{tank}/rota").status() == 200

      kill()
      start([])
    }
  })
}

test "a new password is refused just if joining with it would be" {
  with_server(() => {
    for i, (password, status) in [
      ("", 400),
      ("kx7-zq!", 400),
      ("kx7-zq!w", 200),
      ("password", 400),
      ("🦐".repeat(7), 400),
      ("kx7-zq!w".repeat(512), 200),
      ("kx7-zq!w".repeat(512) + "a", 400),
    ] {
      expect anonymous().post("/join", login_json("eve{i}", password)).status() == status
      expect post_password(sign_up("tom{i}"), "tom{i} password", password).status() == status
    }
  })
}
