// These tests break each rule in `State.rules` on purpose. The routes never do, so nothing else
// would notice if a rule were weakened or removed.

const noon = Moment.from_seconds(1_803_902_400)  // 2027-03-01, in UTC

fn put_tank(edit state: State, id: Str, owner: Str, time_zone: Str = "UTC") {
  state.tanks.put(id, Private(id, Tank { owner, name: "Reef", time_zone }))
}

// Ann has a tank, whose id is "reef".
fn sample() -> State {
  var state = State {}
  put_tank(edit state, "reef", "ann")
  state
}

// Returns the first rule that's broken when `member` makes this edit to the sample, or else "".
fn broken_rule(member: Str, make_edit: fn(edit State), now: Moment = noon) -> Text {
  before = sample()
  var after = copy before, tx = saved_state.fake_tx(member, now)
  make_edit(edit after)
  saved_state.run_rules(before, after, edit tx)
  if tx.broken_rule is some(broken) { "{broken.text()}" } else { "" }
}

test "a tank keeps its owner and its time zone" {
  rule = "a tank keeps its owner and its time zone"
  expect broken_rule("bo", state => put_tank(edit state, "reef", "bo")) == rule
  expect broken_rule("ann", state => put_tank(edit state, "reef", "ann", "Asia/Tokyo")) == rule
  expect broken_rule("ann", state => state.tanks.remove("reef")) == rule
}

test "a tank belongs to the member who added it" {
  expect broken_rule("bo", state => put_tank(edit state, "pond", "bo")) == ""
  expect broken_rule("bo", state => put_tank(edit state, "pond", "ann"))
    == "a tank belongs to the member who added it"
}

test "a member has at most 100 tanks" {
  expect broken_rule("bo", state => for i in 0..100 { put_tank(edit state, "{i}", "bo") }) == ""
  expect broken_rule("bo", state => for i in 0..101 { put_tank(edit state, "{i}", "bo") })
    == "You can have at most 100 tanks."
}
