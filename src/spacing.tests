import server/scenarios { power_loss, start }
import ./main { with_server }
import ./scenes {
  Household, add_tank, gap, is_error, put_ceiling, reef_spacing, set_up_household, sign_up,
  wait_until,
}

with scenarios

fn with_gaps(listed: [Text]) -> Text { `{"gaps":[` + listed.join(",") + "]}" }

test "an owner replaces all of a tank's spacing, and a sitter in their window can read it" {
  with_server(() => {
    Household { ann, sam, tank } = set_up_household()
    for additive in ["alk", "calcium"] { _ = put_ceiling(ann, tank, additive, "0") }
    expect sam.get("{tank}/spacing").body == `{"gaps":[]}`

    unsorted = with_gaps([gap("calcium", "alk", "10080"), gap("alk", "alk", "1")])
    for (sent, shown) in [
      ("\{}", `{"gaps":[]}`),
      (unsorted[..], unsorted[..]),
      (`{"feed_minutes":1}`, `{"feed_minutes":1,"gaps":[]}`),
      (`{"feed_minutes":null}`, `{"gaps":[]}`),
      (reef_spacing[..], reef_spacing[..]),
    ] {
      reply = ann.put("{tank}/spacing", sent)
      expect reply.status() == 200 and reply.body == shown
      expect sam.get("{tank}/spacing").body == shown
    }

    expect sam.put("{tank}/spacing", `{}`).status() == 403
    wait_until("2027-03-15T00:00:00Z")
    expect sam.get("{tank}/spacing").status() == 404
    expect sam.put("{tank}/spacing", `{}`).status() == 404

    power_loss()
    start([])
    expect ann.get("{tank}/spacing").body == reef_spacing
  })
}

test "spacing outlasts refused changes, and a new ceiling" {
  with_server(() => {
    ann = sign_up("ann")
    tank = add_tank(ann)
    for additive in ["alk", "calcium"] { _ = put_ceiling(ann, tank, additive, "30") }
    _ = put_ceiling(ann, add_tank(ann, "Pond"), "iron", "30")
    _ = ann.put("{tank}/spacing", reef_spacing)

    for minutes in ["0", "-1", "1.5", "10081", `"30"`] {
      expect ann.put("{tank}/spacing", with_gaps([gap("alk", "alk", minutes)])).status() == 400
      expect ann.put("{tank}/spacing", `{"feed_minutes":` + minutes + "}").status() == 400
    }

    for names in [`[]`, `["alk"]`, `["alk","alk","calcium"]`, `["alk","Alk"]`, `"alk"`] {
      body = with_gaps([`{"between":` + names + `,"minutes":30}`])
      expect ann.put("{tank}/spacing", body).status() == 400
    }

    for (one, other) in [("alk", "calcium"), ("alk", "alk"), ("alk", "iron")] {
      body =
        with_gaps([gap(one, other, "30"), gap("calcium", "calcium", "5"), gap(other, one, "40")])
      expect ann.put("{tank}/spacing", body).status() == 400
    }

    for (one, other) in [("alk", "iron"), ("iron", "alk")] {
      reply = ann.put("{tank}/spacing", with_gaps([gap(one, other, "30")]))
      expect is_error(reply, 409, "no_ceiling")
    }

    expect put_ceiling(ann, tank, "alk", "20").status() == 200
    expect ann.get("{tank}/spacing").body == reef_spacing
  })
}

test "a tank can have 200 gaps between the longest names, and no more" {
  with_server(() => {
    ann = sign_up("ann")
    tank = add_tank(ann)
    for i in 0..31 { _ = put_ceiling(ann, tank, i.zero_pad(40), "1") }
    listed =
      List.filled_by(201, i => gap((i % 10).zero_pad(40), (10 + i / 10).zero_pad(40), "10080"))
    expect ann.put("{tank}/spacing", with_gaps(listed)).status() == 400

    most = with_gaps(listed[..200])
    for _ in 0..2 {
      expect ann.with_header("idempotency-key", "1").put("{tank}/spacing", most).body == most
    }
  })
}
