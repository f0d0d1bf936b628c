// The routes by which an owner grants and ends visit windows, and a sitter finds their open ones.
import error
import json { Json }
import server/http { Request, Response, SignedIn }
import server/members { Member }
import server/private_rows { Private }
import server/saved_state { Tx }
import server/verbs { Verbs }
import ./access
import ./paging { Paging }
import ./state { contents, database, Visit }
import ./tanks { TankView }

pub fn add_routes(edit router: http.Router<Text>) {
  router.write("PUT /tanks/:tank_id/sitters/:name", set_window)
  router.write("DELETE /tanks/:tank_id/sitters/:name", revoke)
  router.read("GET /tanks/:tank_id/sitters", list_sitters)
  router.read("GET /visits", list_open)
}

data SitterView is Json { name: Text, starts: Moment, ends: Moment }

fn view(visit: Visit) -> SitterView {
  SitterView { name: visit.sitter_name, starts: visit.starts, ends: visit.ends }
}

fn member_named(tx: Tx, name: Str) -> Member {
  tx.members.by_name(name) else fail error.new(404, "Nobody has that name.", "no_such_member")
}

data Window is Json { starts: Moment, ends: Moment }

// A sitter has just one window at a tank, so this replaces any that they already have.
fn set_window(
  caller: SignedIn<Text>,
  request: Request,
  tank_id: Str,
  name: Str,
  window: Window,
) -> Response {
  error.check(window.starts < window.ends, "A window has to end after it starts.")
  database.write(request, caller, (state, tx) => {
    claim if access.is_outsider(old state, (old tx).user_id, (old tx).now, tank_id) {
      fails error.Error(e) and access.is_plain_404(e)
    }

    // The sitter gets just the window that the owner asked for.
    claim if succeeds {
      (old tx).members.by_name(name) is some(named)
        and state.visits.row((tank_id, named.id)) is some(stored)
        and contents(stored).starts == window.starts
        and contents(stored).ends == window.ends
    }

    viewer = access.owner(state, access.writer(tx), tank_id)
    sitter = member_named(tx, name)
    error.check(sitter.id != tx.user_id, "An owner doesn't need a window.")
    if state.visits.get((tank_id, sitter.id)) is some(current)
        and viewer.open(current).is_open_at(tx.now)
        and window.starts > tx.now {
      fail error.conflict(
        "Their window is open. Wait until it closes, or end it first.",
        "visit_open",
      )
    }

    visit = Visit { sitter_name: sitter.name, starts: window.starts, ends: window.ends }
    state.visits.put((tank_id, sitter.id), Private(tank_id, visit))
    http.json_of(200, view(visit))
  })
}

fn revoke(caller: SignedIn<Text>, request: Request, tank_id: Str, name: Str) -> Response {
  database.write(request, caller, (state, tx) => {
    claim if access.is_outsider(old state, (old tx).user_id, (old tx).now, tank_id) {
      fails error.Error(e) and access.is_plain_404(e)
    }

    // An owner who's told that a sitter is shut out can rely on it.
    claim if succeeds {
      (old tx).members.by_name(name) is some(named)
        and state.visits.row((tank_id, named.id)) is none
    }

    _ = access.owner(state, access.writer(tx), tank_id)
    sitter = member_named(tx, name)

    // A mistyped name mustn't look as if it had shut someone out.
    if not state.visits.has((tank_id, sitter.id)) {
      fail error.new(404, "They have no window at this tank.", "no_such_sitter")
    }

    state.visits.remove((tank_id, sitter.id))
    http.empty(204)
  })
}

data SitterList is Json { sitters: List<SitterView> }

fn list_sitters(caller: SignedIn<Text>, request: Request, tank_id: Str) -> SitterList {
  asker = access.asker(caller)
  database.read(request, state => {
    claim succeeds == access.owns(state, asker.id, tank_id)
    claim if access.is_outsider(state, asker.id, asker.now, tank_id) {
      fails error.Error(e) and access.is_plain_404(e)
    }

    viewer = access.owner(state, asker, tank_id)
    visits = state.visits.all().under(tank_id).values()
    SitterList { sitters: visits.map(stored => view(viewer.open(stored))) }
  })
}

data OpenVisit is Json { tank: TankView, owner: Text, starts: Moment, ends: Moment }
data OpenVisits { visits: List<OpenVisit>, next: Text? }
OpenVisits is Json { writes_null = true }

data FoundVisit { tank: TankView, owner_id: Text, visit: Visit }

fn list_open(caller: SignedIn<Text>, request: Request, paging: Paging) -> OpenVisits {
  asker = access.asker(caller)
  page = database.read(request, state => {
    claim every found in result.items {
      not access.is_outsider(state, asker.id, asker.now, found.tank.id)
    }

    rows = state.visits.all_with_key(it => it.sitter, asker.id)
    rows.page(paging.from, paging.limit, ((tank_id, _), stored) => {
      viewer = try access.admit(state, asker, tank_id)
      tank = viewer.tank(state)
      FoundVisit {
        tank: tanks.view(tank_id, tank),
        owner_id: tank.owner,
        visit: viewer.open(stored),
      }
    })
  })

  // The members are read after the visits, so that even an owner who has only just joined is there.
  accounts = database.members()
  visits = page.items.map(found => {
    owner = accounts.get(found.owner_id) else panic("an account is never deleted")
    OpenVisit {
      tank: found.tank,
      owner: owner.name,
      starts: found.visit.starts,
      ends: found.visit.ends,
    }
  })

  OpenVisits { visits, next: page.next }
}
