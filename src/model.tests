// Compares the server's answers with a slow, plain reading of the rules, which shares no code with
// it.
import time
import server/scenarios { kill, start, wait }
import ./main { with_server }
import ./scenes { add_tank, add_task, dose, grant, put_ceiling, send_log, sign_up, wait_until }

type Person = Int where 0 <= it <= 2  // The owner, and then two sitters.
type TaskNumber = Int where 0 <= it <= 3
type KeyNumber = Int where 0 <= it <= 7
type Ceiling = Int where 0 <= it <= 8
type Hours = Int where 1 <= it <= 20

data Sent { person: Person, task: TaskNumber, key: KeyNumber, day: Int }

type Step =
  | log(Person, TaskNumber, KeyNumber)
  | resend(u8)
  | pass(Hours)
  | set_ceiling(Ceiling)
  | give_window(Hours)
  | crash

const midnight = Moment.from_seconds(1_803_895_200)  // 2027-03-01T10:00:00Z

// Each task's local hour, and its dose of iron.
const hours = [0, 9, 9, 20]
const amounts = [1, 2, 3, 2]

// `hour` counts from the tank's midnight on 1 March. The first sitter's window never closes.
data Model {
  hour: Int = 9,
  ceiling: Int = 5,
  second_window_ends: Int = 0,
  answers: List<(Sent, Text)> = [],
}

fn Model.answer(edit self, sent: Sent) -> Text {
  if sent.person == 2 and @hour >= @second_window_ends { return "404" }
  for (earlier, outcome) in @answers {
    if earlier.person == sent.person and earlier.key == sent.key {
      return if earlier == sent { outcome } else { "422" }
    }
  }

  given = @answers.filter(((earlier, outcome)) => outcome == "cleared" and earlier.day == sent.day)
  outcome: Text = if sent.day != @hour / 24 {
    "not_today"
  } else if given.any(((earlier, _)) => earlier.task == sent.task) {
    "already_logged"
  } else if @hour % 24 + 1 < hours[sent.task] {
    "too_early"
  } else if given.sum(((earlier, _)) => amounts[earlier.task]) + amounts[sent.task] > @ceiling {
    "over_ceiling"
  } else {
    "cleared"
  }

  @answers.push((sent, outcome))
  outcome
}

test "every log gets the answer that the model gives" (steps: List<Step>) with scenarios {
  set_time_limit(120s)
  with_server(() => {
    // That's 09:00 in Honolulu, whose clocks never change.
    began = "2027-03-01T19:00:00Z"
    people = [sign_up("ann"), sign_up("sam"), sign_up("tia")]
    wait_until(began)
    tank = add_tank(people[0], time_zone: "Pacific/Honolulu")
    _ = grant(people[0], tank, "sam", began, "9999-01-01T00:00:00Z")
    _ = put_ceiling(people[0], tank, "iron", "5")
    ids = List.filled_by(4, i => {
      add_task(people[0], tank, dose("iron", "{amounts[i]}"), "{hours[i].zero_pad(2)}:00")
    })

    var model = Model {}, all_sent = List<Sent>()
    for step in steps {
      match step {
        :log(person, task, key) => all_sent.push(Sent { person, task, key, day: model.hour / 24 })
        :resend(n) => {
          if all_sent.is_empty() { continue }
          all_sent.push(all_sent[Int(n) % all_sent.size])
        }
        :pass(n) => {
          wait(1h * n, jumps: 1)
          model.hour += n
        }
        :set_ceiling(ceiling) => {
          _ = put_ceiling(people[0], tank, "iron", "{ceiling}")
          model.ceiling = ceiling
        }
        :give_window(n) => {
          model.second_window_ends = model.hour + n
          _ = grant(people[0], tank, "tia", began, "{midnight + 1h * model.second_window_ends}")
        }
        :crash => {
          kill()
          start([])
        }
      }

      if step is not :log(_, _, _) | :resend(_) { continue }
      sent = all_sent[all_sent.size - 1]
      day = time.date(midnight + 24h * sent.day)
      reply = send_log(people[sent.person], tank, ids[sent.task], "{day}", "{sent.key}")
      answer = if reply.status() is 201 | 409 {
        reply.text_at("outcome")
      } else {
        "{reply.status()}"
      }

      expect answer == model.answer(sent)
    }
  })
}
