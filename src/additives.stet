// The routes for a tank's additives and their daily ceilings.
import error
import json { Json }
import server/http { Request, Response, SignedIn }
import server/private_rows { Private }
import server/verbs { Verbs }
import ./access
import ./dosing { Additive, AdditiveName, Amount, Unit }
import ./state { contents, database }

pub fn add_routes(edit router: http.Router<Text>) {
  router.write("PUT /tanks/:tank_id/additives/:name", set_ceiling)
  router.read("GET /tanks/:tank_id/additives", list)
}

data AdditiveView is Json { name: Text, unit: Text, daily_ceiling: Amount }

fn view(name: Str, additive: Additive) -> AdditiveView {
  AdditiveView { name, unit: additive.unit, daily_ceiling: additive.daily_ceiling }
}

data NewCeiling is Json { unit: Unit, daily_ceiling: Amount }

fn set_ceiling(
  caller: SignedIn<Text>,
  request: Request,
  tank_id: Str,
  name: Str,
  new: NewCeiling,
) -> Response {
  _ = error.check_field(
    "name",
    AdditiveName.of(name),
    "must be 1 to 40 lower-case letters, digits or hyphens",
  )

  database.write(request, caller, (state, tx) => {
    claim if access.is_outsider(old state, (old tx).user_id, (old tx).now, tank_id) {
      fails error.Error(e) and access.is_plain_404(e)
    }

    // The ceiling that doses are held to is the one that the owner last set.
    claim if succeeds {
      state.additives.row((tank_id, name)) is some(saved)
        and contents(saved).daily_ceiling == new.daily_ceiling
        and contents(saved).unit == new.unit
    }

    viewer = access.owner(state, access.writer(tx), tank_id)
    if state.additives.get((tank_id, name)) is some(stored)
        and viewer.open(stored).unit != new.unit {
      fail error.conflict("An additive's unit can't change.", "unit_is_fixed")
    }

    additive = Additive { unit: new.unit, daily_ceiling: new.daily_ceiling }
    state.additives.put((tank_id, name), Private(tank_id, additive))
    http.json_of(200, view(name, additive))
  })
}

data AdditiveList is Json { additives: List<AdditiveView> }

fn list(caller: SignedIn<Text>, request: Request, tank_id: Str) -> AdditiveList {
  asker = access.asker(caller)
  database.read(request, state => {
    claim if access.is_outsider(state, asker.id, asker.now, tank_id) {
      fails error.Error(e) and access.is_plain_404(e)
    }

    viewer = access.owner_or_sitter(state, asker, tank_id)
    rows = state.additives.all().under(tank_id).to_list()
    AdditiveList { additives: rows.map(((key, stored)) => view(key.1, viewer.open(stored))) }
  })
}
