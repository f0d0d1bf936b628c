import server/scenarios { anonymous, kill, start }
import ./main { with_server }
import ./scenes { add_tank, sign_up }

with scenarios

test "an owner's tanks outlast a crash, and are listed only for them" {
  with_server(() => {
    (ann, bo) = (sign_up("ann"), sign_up("bo"))
    _ = add_tank(ann, "Reef", "Europe/Berlin")
    kill()
    start([])

    listed = ann.get("/tanks")
    expect listed.int_at("tanks.size") == 1
    expect listed.text_at("tanks.0.name") == "Reef"
    expect listed.text_at("tanks.0.time_zone") == "Europe/Berlin"
    expect bo.get("/tanks").int_at("tanks.size") == 0
    expect anonymous().get("/tanks").status() == 401
  })
}

test "a tank needs a name and a real time zone" {
  with_server(() => {
    ann = sign_up("ann")
    expect ann.post("/tanks", `{"name":"","time_zone":"UTC"}`).status() == 400
    expect ann.post("/tanks", `{"name":"Reef","time_zone":"Atlantis/Deep"}`).status() == 400
    expect ann.post("/tanks", `{"name":"Reef"}`).status() == 400
  })
}
