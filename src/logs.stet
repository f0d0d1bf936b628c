// The routes for logging a task before doing it, and for reading a tank's history.
import error
import json { Json }
import time { Date }
import server/http { Request, Response, SignedIn }
import server/saved_state { Tx }
import server/verbs { Verbs }
import ./access { Viewer }
import ./answers { deserved, has_true_wait }
import ./clearance { Outcome }
import ./logbook { Entry }
import ./paging { Paging }
import ./state { database, State }
import ./waits
import ./work { Work }

pub fn add_routes(edit router: http.Router<Text>) {
  router.write("POST /tanks/:tank_id/logs", add)
  router.read("GET /tanks/:tank_id/logs", list)
}

data EntryView is Json {
  id: Text,
  outcome: Outcome,
  task: Text,
  day: Date,
  work: Work,
  by: Text,
  logged_at: Moment,
  wait_until: Moment?,
}

fn view(id: Str, entry: Entry) -> EntryView {
  Entry { outcome, task, day, work, member_name, logged_at, wait_until, .. } = entry
  EntryView { id, outcome, task, day, work, by: member_name, logged_at, wait_until }
}

// A log names its day, so that one which is held up past midnight can't take the next day's task.
data NewLog is Json { task: Text, day: Date }

// The library's own idempotency keys don't suit logs. They expire, they forget refusals, and they'd
// repeat an answer to a sitter whose window has closed.
type Key = Text where 1 <= it.size <= 200
data Headers is http.Header { idempotency_key: Key }

fn add(caller: SignedIn<Text>, tank_id: Str, headers: Headers, log: NewLog) -> Response {
  // Only a 201 means "go ahead", and it's only sent once a cleared log has been saved.
  claim if succeeds {
    any saved_state.Database<State>.change<(Text, Entry)>(_, _) returned saved {
      result.status == if saved.1.outcome is :cleared { 201 } else { 409 }
    }
  }

  // `database.write` would discard a refusal, which belongs in the history too.
  (id, entry) = database.change(caller, (state, tx) => {
    claim if access.is_outsider(old state, (old tx).user_id, (old tx).now, tank_id) {
      fails error.Error(e) and access.is_plain_404(e)
    }

    // For everyone else, a resent log gets its original entry, and a new one what it deserves.
    claim if not access.is_outsider(old state, (old tx).user_id, (old tx).now, tank_id) {
      match (old state).logbook.original(tank_id, (old tx).user_id, headers.idempotency_key) {
        some(first) => identical(state, old state)
          and succeeds == (first.1.task == log.task and first.1.day == log.day)
          and if succeeds { result == first }
        none => match deserved(old state, tank_id, log.task, log.day, (old tx).now) {
          some(outcome) =>
            succeeds and result.1.outcome == outcome and has_true_wait(old state, result.1)
          none => fails
        }
      }
    }

    // Nobody is answered with an entry that isn't in the history, or is for some other log.
    claim if succeeds {
      state.logbook.original(tank_id, (old tx).user_id, headers.idempotency_key) == result
        and result.1.task == log.task
        and result.1.day == log.day
    }

    viewer = access.owner_or_sitter(state, access.writer(tx), tank_id)
    record_once(edit state, edit tx, viewer, headers.idempotency_key, log)
  })

  http.json(if entry.outcome is :cleared { 201 } else { 409 }, json.encode(view(id, entry)))
}

// Returns the log's id and its entry in the history, which are the original ones if it was resent.
fn record_once(
  edit state: State,
  edit tx: Tx,
  viewer: Viewer,
  key: Str,
  log: NewLog,
) -> (Text, Entry) {
  (id, entry) = state.logbook.sent_with(viewer.reader, tx.user_id, key)
    else return record(edit state, edit tx, viewer, key, log)
  if entry.task != log.task or entry.day != log.day {
    fail error.new(422, "That key was used for a different log.", "key_reused")
  }

  (id, entry)
}

// Decides on the log, and adds it to the history whether or not it's cleared.
fn record(edit state: State, edit tx: Tx, viewer: Viewer, key: Str, log: NewLog) -> (Text, Entry) {
  spec expected = deserved(old state, viewer.tank_id(), log.task, log.day, (old tx).now)
  claim succeeds == (expected is not none)
  claim if succeeds {
    result.1.outcome == expected and has_true_wait(old state, result.1)
  }

  claim if succeeds {
    result.1.tank == viewer.tank_id() and result.1.task == log.task and result.1.day == log.day
  }

  tank_id = viewer.tank_id()
  task = viewer.open(error.found(state.tasks.get((tank_id, log.task))))
  now = viewer.tank(state).local_time(tx.now)
  is_logged = state.logbook.cleared_for(viewer.reader, log.day, log.task) is not none
  is_within_ceiling = viewer.has_room_for(state, log.day, task.work)
  proof waits.no_wait_is_missed(state, tank_id, task.work, tx.now)
  wait_until = waits.find(state, viewer.reader).until(task.work, tx.now)
  outcome =
    clearance.decide(task, log.day, now, is_logged, is_within_ceiling, wait_until is not none)

  member = tx.members.get(tx.user_id) else panic("the caller is a member")

  entry = Entry {
    tank: tank_id,
    key,
    task: log.task,
    day: log.day,
    work: task.work,
    member: tx.user_id,
    member_name: member.name,
    logged_at: tx.now,
    outcome,
    wait_until: if outcome is :too_soon { wait_until } else { none },
  }

  id = tx.new_id()
  state.logbook.add(id, entry)
  (id, entry)
}

data History { logs: List<EntryView>, next: Text? }
History is Json { writes_null = true }

// The newest come first.
fn list(caller: SignedIn<Text>, request: Request, tank_id: Str, paging: Paging) -> History {
  asker = access.asker(caller)
  database.read(request, state => {
    claim succeeds == access.owns(state, asker.id, tank_id)
    claim if access.is_outsider(state, asker.id, asker.now, tank_id) {
      fails error.Error(e) and access.is_plain_404(e)
    }

    viewer = access.owner(state, asker, tank_id)
    page = state.logbook.page(viewer.reader, paging.from, paging.limit)
    History { logs: page.items.map(((id, entry)) => view(id, entry)), next: page.next }
  })
}
