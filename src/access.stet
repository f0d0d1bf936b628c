// Who may see and do what. Handlers look inside rows only through a Viewer, and don't test the
// caller themselves.
import server/http
import server/private_rows { Private, Reader }
import ./state { State, Tank }

// A signed-in member, at the time of their request.
pub check Asker { pub readonly id: Text, pub readonly now: Moment }

pub fn asker(caller: http.SignedIn<Text>) -> Asker {
  claim result.id == caller.id

  Asker { id: caller.id, now: Clock.now() }
}

// Someone who has been let in to one tank.
pub check Viewer { reader: Reader }

// Returns none if the tank doesn't exist, or they may not see it now.
pub fn admit(state: State, asker: Asker, tank_id: Str) -> Viewer? {
  claim (result is not none) == state.is_owner(asker.id, tank_id)
  claim if result is some(viewer) { viewer.reader.owner == tank_id }

  if not state.is_owner(asker.id, tank_id) { return none }
  Viewer { reader: private_rows.read_as(tank_id) }
}

pub fn Viewer.tank_id(self) -> Str { @reader.owner }

pub fn Viewer.open<T: Copy + Owned>(self, stored: Private<T>) -> T {
  stored.read(@reader) else panic("a handler only opens the rows of its viewer's tank")
}

pub fn Viewer.tank(self, state: State) -> Tank {
  @open(state.tanks.get(@tank_id()) else panic("a viewer's tank exists"))
}
