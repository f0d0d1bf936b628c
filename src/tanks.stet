// The routes for adding tanks and listing them.
import json { Json }
import tzdata
import server/http { Created, Reply, Request, Response, SignedIn }
import server/private_rows { Private }
import server/verbs { Verbs }
import ./access
import ./state { database, Name, Tank }

pub fn add_routes(edit router: http.Router<Text>) {
  router.write("POST /tanks", add)
  router.read("GET /tanks", list)
}

pub data TankView is Json { id: Text, name: Text, time_zone: Text }

pub fn view(id: Str, tank: Tank) -> TankView {
  TankView { id, name: tank.name, time_zone: tank.time_zone }
}

type ZoneName = Text where tzdata.load(it) is not none, "must be a time zone, such as Europe/Berlin"
data NewTank is Json { name: Name, time_zone: ZoneName }

fn add(caller: SignedIn<Text>, request: Request, new: NewTank) -> Response {
  database.write(request, caller, (state, tx) => {
    id = tx.new_id()
    tank = Tank { owner: tx.user_id, name: new.name, time_zone: new.time_zone }
    state.tanks.insert(id, Private(id, tank))
    Created(view(id, tank)).respond()
  })
}

data TankList is Json { tanks: List<TankView> }

fn list(caller: SignedIn<Text>, request: Request) -> TankList {
  asker = access.asker(caller)
  database.read(request, state => {
    tanks = state.tanks.all_with_key(it => it.owner, asker.id).keys().map(id => {
      viewer = access.admit(state, asker, id) else panic("an owner may see their tank")
      view(id, viewer.tank(state))
    })

    TankList { tanks }
  })
}
