// Steps that the scenes share. A scene runs the real server on a simulated network, disk and clock,
// and starts on Monday 2027-03-01 just after 09:00 UTC.
import json
import server/scenarios { TestClient, anonymous, as_user }

pub fn sign_up(name: Str) -> TestClient {
  as_user(name).with_login(anonymous().post("/join", "name={name}&password={name}+password", :form))
}

pub fn log_in(name: Str) -> TestClient {
  as_user(name)
    .with_login(anonymous().post("/login", "name={name}&password={name}+password", :form))
}

// Returns the new tank's path.
pub fn add_tank(owner: TestClient, name: Str = "Reef", time_zone: Str = "UTC") -> Text {
  reply = owner.post("/tanks", json.object().put("name", name).put("time_zone", time_zone).finish())
  "/tanks/{reply.text_at("id")}"
}
