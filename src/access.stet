// Who may see and do what. Handlers look inside rows only through a Viewer, and don't test the
// caller themselves.
import error
import time { Date }
import server/http
import server/private_rows { Private, Reader }
import server/saved_state { Tx }
import ./dosing { Usage }
import ./state { contents, State, Tank }
import ./work { Work }

// A signed-in member, at the time of their request.
pub check Asker { pub readonly id: Text, pub readonly now: Moment }

pub fn asker(caller: http.SignedIn<Text>) -> Asker {
  claim result.id == caller.id
  claim any Clock.now() returned now { result.now == now }

  Asker { id: caller.id, now: Clock.now() }
}

// The member whom a change is for, at the time that it takes effect. Use this inside a change, so
// that a window can't close between the test and the edit.
pub fn writer(tx: Tx) -> Asker {
  claim result.id == tx.user_id and result.now == tx.now

  Asker { id: tx.user_id, now: tx.now }
}

// Someone who has been let in to one tank.
pub check Viewer { pub readonly reader: Reader, member: Text, is_owner: Bool }

// These are for claims. They read the rows themselves, so that a slip in the code can't change
// them.

pub spec fn owns(state: State, member: Str, tank_id: Str) -> Bool {
  state.tanks.row(tank_id) is some(tank) and contents(tank).owner == member
}

// They don't own the tank, and have no open window there. If there's no such tank, that's everyone.
pub spec fn is_outsider(state: State, member: Str, now: Moment, tank_id: Str) -> Bool {
  is_in_window = state.visits.row((tank_id, member)) is some(visit)
    and contents(visit).starts <= now
    and now < contents(visit).ends
  not owns(state, member, tank_id) and not is_in_window
}

// Each route under /tanks/ID claims that an outsider gets this. It's always the same, so it can't
// give anything away.
pub spec fn is_plain_404(refusal: error.Error) -> Bool { identical(refusal, error.not_found()) }

// Returns none if the tank doesn't exist, or they may not see it now.
pub fn admit(state: State, asker: Asker, tank_id: Str) -> Viewer? {
  claim (result is none) == is_outsider(state, asker.id, asker.now, tank_id)
  claim if result is some(viewer) {
    viewer.reader.owner == tank_id
      and viewer.member == asker.id
      and viewer.is_owner == owns(state, asker.id, tank_id)
  }

  is_owner = state.is_owner(asker.id, tank_id)
  if not is_owner and not state.is_sitting(asker.id, tank_id, asker.now) { return none }
  Viewer { reader: private_rows.read_as(tank_id), member: asker.id, is_owner }
}

// Anyone else gets 404, as if the tank didn't exist.
pub fn owner_or_sitter(state: State, asker: Asker, tank_id: Str) -> Viewer {
  error.found(admit(state, asker, tank_id))
}

pub fn owner(state: State, asker: Asker, tank_id: Str) -> Viewer {
  claim succeeds == state.is_owner(asker.id, tank_id)

  viewer = owner_or_sitter(state, asker, tank_id)
  if not viewer.is_owner {
    fail error.forbidden("Only the tank's owner can do that.", "owner_only")
  }

  viewer
}

pub fn Viewer.tank_id(self) -> Str { @reader.owner }

pub fn Viewer.open<T: Copy + Owned>(self, stored: Private<T>) -> T {
  stored.read(@reader) else panic("a handler only opens the rows of its viewer's tank")
}

pub fn Viewer.tank(self, state: State) -> Tank {
  @open(state.tanks.get(@tank_id()) else panic("a viewer's tank exists"))
}

// `name` has to come from another of the tank's rows.
pub fn Viewer.usage(self, state: State, day: Date, name: Str) -> Usage {
  additive = state.additives.get((@tank_id(), name)) else panic("an additive is never removed")
  Usage { additive: @open(additive), used: state.logbook.total(@reader, day, name) }
}

// A feeding has no ceiling.
pub fn Viewer.has_room_for(self, state: State, day: Date, work: Work) -> Bool {
  :dose(dose) = work else return true
  @usage(state, day, dose.additive).has_room_for(dose.amount)
}

// A sitter may see the rota only for the days that their window touches.
pub fn Viewer.permit_day(self, state: State, day: Date) {
  if @is_owner { return }
  visit = @open(state.visits.get((@tank_id(), @member)) else panic("a sitter has a window"))
  tank = @tank(state)
  if not (tank.local_time(visit.starts).date <= day <= tank.local_time(visit.ends - 1us).date) {
    fail error.forbidden("That day is outside your window.", "outside_window")
  }
}
