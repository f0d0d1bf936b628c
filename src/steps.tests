// The steps that agreement.tests takes, and ways to make up long runs of them. Times, days and
// amounts are in the model's units.
import random
import ./model { Additive, Food, Person }

pub type Which = reef | pond

pub type KeyNumber = Int where 0 <= it <= 99
pub type HalfHours = Int where 1 <= it <= 40
pub type TimeOfDay = Int where 0 <= it < 48
pub type Offset = Int where -2 <= it <= 2  // From now or today.
pub type WindowLength = Int where 1 <= it <= 200
pub type Days = Int where 1 <= it <= 3
pub type DaysLeft = Int where -4 <= it <= 4

// Sums of these often reach a ceiling exactly, or pass it by a thousandth.
pub const amounts = [1, 100, 200, 201, 1_000]
pub const ceilings = [0, 200, 300, 301, 1_300]

// Requests take a few milliseconds, which the model doesn't count, so these end a minute to either
// side of a half hour. state.tests has a wait that ends at the very moment of a log.
pub const spacing_minutes = [29, 31, 179, 721, 10_079]
pub type Level = Int where 0 <= it <= 4

pub data Plan {
  dose: (Additive, Level)?,
  food: Food = :flakes,
  at: TimeOfDay,
  closes_after: HalfHours? = none,  // It has no `until` if that would be tomorrow.
  starts: Offset = 0,
  lasts: Days? = none,
  every_days: Days = 1,
}

pub type Action =
  | log(task: u8, key: KeyNumber, day: Offset)
  | log_recent(u8)  // It has a new key, and counts back from the newest task.
  | resend(u8)
  | read_rota(Offset)
  | schedule(Plan)
  | schedule_twin(u8, Level, Plan)  // This and the next two count back from the newest task.
  | cancel(u8)
  | set_last_day(u8, DaysLeft?)
  | set_ceiling(Additive, Level)
  | set_spacing(feeds: Level?, gaps: List<(Additive, Additive, Level)>)
  | give_window(Person, starts: Offset, length: WindowLength)
  | end_window(Person)

pub type Step =
  | by_owner(Which, Action)
  | by_anyone(Which, Person, Action)
  | pass(HalfHours)
  | crash
  | cut_power

// Each owner begins with these, so that a few more steps can reach a refusal.
pub const opening: List<Action> = [
  :set_ceiling(:iron, 2),
  :set_spacing(2, [(:iron, :iron, 1)]),
  :give_window(:sam, 0, 200),
  :schedule(Plan { dose: (:iron, 1), at: 0 }),
  :schedule(Plan { dose: (:iron, 2), at: 17 }),
  :schedule(Plan { dose: (:iron, 3), at: 18 }),
  :schedule(Plan { dose: none, food: :pellets, at: 0, closes_after: 1 }),
  :schedule(Plan { dose: none, at: 4, closes_after: 26, every_days: 2 }),
  :schedule(Plan { dose: none, at: 47 }),
]

// Generated lists are mostly short. These steps are weighted so that a long run stays busy.
fn likely_step(edit rng: random.Rng) -> Step {
  (which, person) = (Which.all[rng.below(2)], Person.all[rng.below(3)])
  (additive, level) = (Additive.all[rng.below(2)], Level(rng.below(5)))
  (number, offset) = (u8(rng.below(256)), Offset(rng.below(5) - 2))
  (opening_dose, opening_feeding) = (u8(rng.below(3)), u8(3 + rng.below(3)))
  plan = Plan {
    dose: if rng.below(4) == 0 { none } else { (additive, level) },
    food: Food.all[rng.below(2)],
    at: rng.below(48),
    closes_after: HalfHours.of(rng.below(12) - 4),
    starts: offset,
    lasts: Days.of(rng.below(6)),
    every_days: 1 + rng.below(3),
  }

  action: Action = match rng.below(124) {
    0..=9 => return :pass(1 + rng.below(12))
    10 => return :crash
    11 => return :cut_power
    12..=29 => return :by_anyone(which, person, :log(opening_dose, rng.below(100), 0))
    30..=51 => return :by_anyone(which, person, :log(number, rng.below(100), 0))
    52..=55 => return :by_anyone(which, person, :log(number, rng.below(100), offset))
    56..=65 => return :by_anyone(which, person, :read_rota(offset))
    66..=74 => :resend(number)
    75..=82 => :schedule(plan)
    83..=85 => :cancel(number % 2)  // This spares the opening doses, which press on the ceiling.
    86..=91 => :set_ceiling(additive, level)
    92..=97 => :give_window(Person.all[rng.below(3)], offset, 1 + rng.below(120))
    98..=105 => :schedule_twin(number % 3, level, plan)
    106..=115 => return :by_anyone(which, person, :log(opening_feeding, rng.below(100), 0))
    116..=121 => :set_spacing(
      Level.of(rng.below(6)),
      List.filled_by(
        rng.below(3),
        _ => (Additive.all[rng.below(2)], Additive.all[rng.below(2)], Level(rng.below(5))),
      ),
    )
    else => :end_window(Person.all[rng.below(3)])
  }

  if rng.below(4) == 0 { :by_anyone(which, person, action) } else { :by_owner(which, action) }
}

// After these, many doses fit the ceilings, so it's the spacing that holds them back.
const crowding: List<Action> = [
  :set_ceiling(:iron, 4),
  :set_ceiling(:lime, 4),
  :set_spacing(3, [(:iron, :iron, 2), (:lime, :iron, 3)]),
  :schedule(Plan { dose: (:iron, 0), at: 1 }),
  :schedule(Plan { dose: (:lime, 0), at: 1 }),
  :schedule(Plan { dose: (:lime, 0), at: 2, closes_after: 36 }),
  :schedule(Plan { dose: none, at: 1 }),
  :schedule(Plan { dose: none, food: :pellets, at: 2, closes_after: 40 }),
]

pub fn busy_days(seed: Int) -> List<Step> {
  var rng = random.new(seed)
  var steps = List.filled_by(300, _ => likely_step(edit rng))
  for which in Which.all {
    for action in crowding { steps.push(:by_owner(which, action)) }
  }

  for _ in 0..25 {
    for which in Which.all { steps.push(:by_owner(which, :log_recent(u8(rng.below(5))))) }
    steps.extend([likely_step(edit rng), :pass(1 + rng.below(6))])
  }

  steps
}

// Ann keeps adding short twins and moving their last days, while some of their turns are done.
pub fn changing_plans(seed: Int) -> List<Step> {
  var rng = random.new(seed), steps = List<Step>()
  for _ in 0..20 {
    plan = Plan {
      dose: none,
      at: 1,
      starts: rng.below(3),
      lasts: 1 + rng.below(3),
      every_days: 1 + rng.below(3),
    }

    steps.push(:by_owner(:reef, :schedule(plan)))
    for _ in 0..6 {
      task = u8(rng.below(3))
      steps.push(match rng.below(16) {
        0 => :by_owner(:reef, :cancel(task))
        1..=3 => :pass(1 + rng.below(40))
        4..=8 => :by_owner(:reef, :log_recent(task))
        9 => :by_anyone(:reef, Person.all[rng.below(3)], :set_last_day(task, none))
        else => :by_owner(:reef, :set_last_day(task, rng.below(9) - 4))
      })
    }
  }

  steps
}
