import server/scenarios { Reply, TestClient, kill, start, wait }
import ./main { with_server }
import ./scenes {
  Household, add_sitter, add_tank, add_task, feeding, grant, is_error, send_log, set_up_household,
  sign_up, wait_until,
}

with scenarios

fn open_visits(sitter: TestClient) -> Int { sitter.get("/visits").int_at("visits.size") }

test "a sitter sees a tank only while their window is open" {
  with_server(() => {
    (ann, sam) = (sign_up("ann"), sign_up("sam"))
    tank = add_tank(ann)
    granted = grant(ann, tank, "sam", "2027-03-01T12:00:00+02:00", "2027-03-01T11:00:00Z")
    expect granted.text_at("starts") == "2027-03-01T10:00:00.000Z"

    wait_until("2027-03-01T09:59:59Z")
    expect open_visits(sam) == 0
    wait_until("2027-03-01T10:00:00Z")
    expect sam.get("/visits").text_at("visits.0.tank.name") == "Reef"
    wait_until("2027-03-01T10:59:59Z")
    expect open_visits(sam) == 1
    wait_until("2027-03-01T11:00:00Z")
    expect open_visits(sam) == 0
    expect ann.get("{tank}/sitters").text_at("sitters.0.name") == "sam"
  })
}

test "an owner can move a window, or end it at once" {
  with_server(() => {
    Household { ann, sam, tank } = set_up_household()
    tia = add_sitter(ann, tank, "tia")

    expect ann.delete("{tank}/sitters/SAM").status() == 204
    expect open_visits(sam) == 0 and open_visits(tia) == 1
    expect ann.delete("{tank}/sitters/sam").status() == 404

    expect grant(ann, tank, "tia", "2027-02-01T00:00:00Z", "2027-02-02T00:00:00Z").status() == 200
    expect open_visits(tia) == 0
    expect ann.get("{tank}/sitters").int_at("sitters.size") == 1
  })
}

fn book_april(client: TestClient, tank: Str) -> Reply {
  grant(client, tank, "sam", "2027-04-01T00:00:00Z", "2027-04-08T00:00:00Z")
}

test "a later visit can't be booked while the sitter's window is open" {
  with_server(() => {
    Household { ann, sam, tank } = set_up_household()
    listed = ann.get("{tank}/sitters").body
    april = book_april(ann, tank)
    expect is_error(april, 409, "visit_open")
    expect april.text_at("message").contains("Wait until it closes, or end it first.")
    in_an_hour = grant(ann, tank, "sam", "2027-03-01T10:00:00Z", "2027-04-08T00:00:00Z")
    expect is_error(in_an_hour, 409, "visit_open")
    expect ann.get("{tank}/sitters").body == listed
    expect send_log(sam, tank, add_task(ann, tank, feeding(), "09:00")).status() == 201

    // Every other refusal comes first.
    eve = sign_up("eve")
    expect book_april(sam, tank).status() == 403
    expect book_april(eve, tank).status() == 404
    expect book_april(eve, tank).body == book_april(eve, "/tanks/nowhere").body
    expect grant(ann, tank, "sam", "2027-04-08T00:00:00Z", "2027-04-01T00:00:00Z").status() == 400
  })
}

test "an open window can be lengthened, and one that hasn't begun is replaced" {
  with_server(() => {
    Household { ann, tank, .. } = set_up_household()
    expect grant(ann, tank, "sam", "2027-03-01T00:00:00Z", "2027-04-08T00:00:00Z").status() == 200
    expect ann.delete("{tank}/sitters/sam").status() == 204
    expect book_april(ann, tank).status() == 200

    may = grant(ann, tank, "sam", "2027-05-01T00:00:00Z", "2027-05-08T00:00:00Z")
    expect may.status() == 200 and may.text_at("starts") == "2027-05-01T00:00:00.000Z"
    expect ann.get("{tank}/sitters").json_at("sitters") == "[{may.body}]"
  })
}

test "a later visit can be booked from the moment that the window closes" {
  with_server(() => {
    Household { ann, tank, .. } = set_up_household()
    with_key = ann.with_header("idempotency-key", "april")
    wait_until("2027-03-14T23:59:00Z")
    expect is_error(book_april(with_key, tank), 409, "visit_open")
    wait_until("2027-03-15T00:00:00Z")
    expect book_april(with_key, tank).status() == 200
  })
}

test "a window that's already over replaces an open one at once" {
  with_server(() => {
    Household { ann, sam, tank } = set_up_household()
    expect grant(ann, tank, "sam", "2027-03-01T00:00:00Z", "2027-03-01T08:00:00Z").status() == 200
    expect sam.get("{tank}/rota").status() == 404
  })
}

test "a window that's resent with its key isn't given again until the key is a day old" {
  with_server(() => {
    Household { ann, sam, tank } = set_up_household()
    with_key = ann.with_header("idempotency-key", "w")
    (starts, ends) = ("2027-03-01T00:00:00Z", "2027-03-08T00:00:00Z")
    expect ann.delete("{tank}/sitters/sam").status() == 204
    expect grant(with_key, tank, "sam", starts, ends).status() == 200
    expect ann.delete("{tank}/sitters/sam").status() == 204

    for (delay, rota_status) in [(23h, 404), (2h, 200)] {
      wait(delay)
      expect grant(with_key, tank, "sam", starts, ends).status() == 200
      expect sam.get("{tank}/rota").status() == rota_status
    }
  })
}

test "an open window at one tank doesn't stop a later visit to another" {
  with_server(() => {
    Household { ann, sam, tank } = set_up_household()
    expect book_april(ann, add_tank(ann, "Pond")).status() == 200
    expect open_visits(sam) == 1
    expect "/tanks/{sam.get("/visits").text_at("visits.0.tank.id")}" == tank
  })
}

fn book_february(owner: TestClient, tank: Str, name: Str) -> Reply {
  grant(owner, tank, name, "2027-02-01T00:00:00Z", "2027-02-02T00:00:00Z")
}

test "a closed window counts toward a tank's 100 sitters, until the owner ends it" {
  with_server(() => {
    Household { ann, tank, .. } = set_up_household()
    for i in 1..=100 { _ = sign_up("sitter{i}") }
    for i in 1..100 { expect book_february(ann, tank, "sitter{i}").status() == 200 }

    refused = book_february(ann, tank, "sitter100")
    expect refused.status() == 409
    expect refused.text_at("message") == "A tank can have at most 100 sitters."
    expect ann.delete("{tank}/sitters/sitter1").status() == 204
    expect book_february(ann, tank, "sitter100").status() == 200
  })
}

test "only the owner grants windows, to another member, and each ends after it starts" {
  with_server(() => {
    Household { ann, sam, tank } = set_up_household()
    bo = sign_up("bo")
    (march, may) = ("2027-03-01T00:00:00Z", "2027-05-01T00:00:00Z")

    expect grant(sam, tank, "sam", march, may).status() == 403
    expect grant(bo, tank, "bo", march, may).status() == 404
    expect grant(ann, tank, "nobody", march, may).status() == 404
    expect grant(ann, tank, "ann", march, may).status() == 400
    expect grant(ann, tank, "bo", march, march).status() == 400
    expect grant(ann, tank, "bo", may, march).status() == 400
  })
}

test "a sitter's visits come in pages" {
  with_server(() => {
    (ann, sam) = (sign_up("ann"), sign_up("sam"))
    for name in ["Reef", "Pond"] {
      _ = grant(ann, add_tank(ann, name), "sam", "2027-03-01T00:00:00Z", "9999-12-31T23:59:59Z")
    }

    first = sam.get("/visits?limit=1")
    second = sam.get("/visits?limit=1&from={first.text_at("next")}")
    expect first.text_at("visits.0.tank.name") == "Reef"
    expect second.text_at("visits.0.tank.name") == "Pond" and second.json_at("next") == "null"
  })
}

test "the widest window that can be written outlasts a crash" {
  with_server(() => {
    (ann, sam) = (sign_up("ann"), sign_up("sam"))
    tank = add_tank(ann, time_zone: "Pacific/Kiritimati")
    _ = grant(ann, tank, "sam", "0000-01-01T00:00:00+23:59", "9999-12-31T23:59:59-23:59")
    kill()
    start([])
    expect sam.get("{tank}/rota?day=9999-12-31").status() == 200
  })
}

test "a visit says whose tank it is" {
  with_server(() => {
    (ann, eve) = (sign_up("ann"), sign_up("eve"))
    sam = add_sitter(ann, add_tank(ann, "Reef"), "sam")
    lookalike = add_tank(eve, "Reef")
    _ = grant(eve, lookalike, "sam", "2027-03-01T00:00:00Z", "2027-03-08T00:00:00Z")
    both = sam.get("/visits")
    expect both.int_at("visits.size") == 2
    expect both.text_at("visits.0.owner") == "ann" and both.text_at("visits.1.owner") == "eve"

    expect eve.delete("{lookalike}/sitters/sam").status() == 204
    left = sam.get("/visits")
    expect left.int_at("visits.size") == 1 and left.text_at("visits.0.owner") == "ann"
    expect not left.contains(`"eve"`)
  })
}
