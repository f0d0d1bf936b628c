import server/scenarios
import ./main { with_server }
import ./scenes { add_sitter, add_tank, put_ceiling, sign_up }

with scenarios

test "an owner sets and changes a ceiling, which a sitter can only read" {
  with_server(() => {
    ann = sign_up("ann")
    tank = add_tank(ann)
    sam = add_sitter(ann, tank, "sam")
    expect put_ceiling(ann, tank, "iron", "5").status() == 200
    expect put_ceiling(ann, tank, "iron", "2.5").status() == 200
    expect put_ceiling(sam, tank, "iron", "50").status() == 403
    expect sam.get("{tank}/additives").json_at("additives")
      == `[{"name":"iron","unit":"ml","daily_ceiling":2.500}]`
  })
}

test "an additive has one spelling, one unit, and a ceiling that needs no rounding" {
  with_server(() => {
    ann = sign_up("ann")
    tank = add_tank(ann)
    for ceiling in ["0", "0.001", "1000000"] {
      expect put_ceiling(ann, tank, "iron", ceiling).status() == 200
    }

    for ceiling in ["-1", "0.0005", "1000000.001", "1e40", "null"] {
      expect put_ceiling(ann, tank, "iron", ceiling).status() == 400
    }

    expect put_ceiling(ann, tank, "Iron", "5").status() == 400
    expect ann.put("{tank}/additives/iron", `{"unit":"drops","daily_ceiling":5}`).status() == 409
  })
}
