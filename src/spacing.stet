// The routes for a tank's spacing.
import error
import json { Json }
import server/http { Request, Response, SignedIn }
import server/private_rows { Private }
import server/verbs { Verbs }
import ./access
import ./gaps { Gaps, Minutes, Spacing }
import ./state { contents, database }

pub fn add_routes(edit router: http.Router<Text>) {
  router.write("PUT /tanks/:tank_id/spacing", set)
  router.read("GET /tanks/:tank_id/spacing", show)
}

// This repeats `Spacing` because that type is stored. If a request were read straight into it, the
// sender could set any field that it gains later.
data NewSpacing is Json { feed_minutes: Minutes?, gaps: Gaps = [] }

fn set(caller: SignedIn<Text>, request: Request, tank_id: Str, new: NewSpacing) -> Response {
  spacing = Spacing { feed_minutes: new.feed_minutes, gaps: new.gaps }
  error.check(not spacing.repeats_a_pair(), "Two gaps are between the same additives.")

  database.write(request, caller, (state, tx) => {
    claim if access.is_outsider(old state, (old tx).user_id, (old tx).now, tank_id) {
      fails error.Error(e) and access.is_plain_404(e)
    }

    // The spacing that logs are held to is the one that the owner last set.
    claim if succeeds {
      state.spacings.row(tank_id) is some(saved) and contents(saved) == spacing
    }

    _ = access.owner(state, access.writer(tx), tank_id)
    for gap in spacing.gaps {
      (one, other) = gap.between
      if not state.additives.has((tank_id, one)) or not state.additives.has((tank_id, other)) {
        fail error.conflict("Give each additive a daily ceiling first.", "no_ceiling")
      }
    }

    state.spacings.put(tank_id, Private(tank_id, spacing))
    http.json_of(200, spacing)
  })
}

fn show(caller: SignedIn<Text>, request: Request, tank_id: Str) -> Spacing {
  asker = access.asker(caller)
  database.read(request, state => {
    claim if access.is_outsider(state, asker.id, asker.now, tank_id) {
      fails error.Error(e) and access.is_plain_404(e)
    }

    state.spacing(access.owner_or_sitter(state, asker, tank_id).reader)
  })
}
