// The stored data, and the rules that every change to it has to pass.
import server/private_rows { Private }
import server/saved_state { Tx }
import server/store

pub type Name = Text where 1 <= it.char_count() <= 80

// `owner` is a member's id, and `time_zone` is an IANA name.
pub data Tank { owner: Text, name: Name, time_zone: Text }

pub data TankIndexes { owner: store.Index<Text> }

pub TankIndexes is store.Indexes<Text, Private<Tank>> {
  fn add_keys(edit self, _id: Text, tank: Private<Tank>) {
    @owner.add(tank.read_for_index(@owner).owner)
  }
}

// Every row is private to its tank: its `Private.owner` is the tank's id, and not a member's. So
// looking inside one takes a Viewer for that tank, from access.stet.
pub type State {
  pub tanks: store.Table<Text, Private<Tank>, store.InMemory, TankIndexes> = store.Table(),
}

pub State is store.Tables

pub const database = saved_state.Database<State>.new()

// Looks inside a row of any tank. main.stet lists the only functions that may lead here.
fn unlocked<T: Copy + Owned>(stored: Private<T>) -> T {
  stored.read(private_rows.read_as(stored.owner)) else panic("a row can be read for its own tank")
}

pub fn State.is_owner(self, member: Str, tank_id: Str) -> Bool {
  @tanks.get(tank_id) is some(tank) and unlocked(tank).owner == member
}

pub State is saved_state.Stored {
  keeps_members = true

  // This runs after every change, whichever route made it. If a rule is broken, nothing is saved.
  fn rules(before: State, after: State, edit tx: Tx) {
    // A new table won't compile until it's listed here.
    State { tanks } = after

    // A new time zone would move midnight, and so could start a day's totals again.
    tank_is_fixed = tx.keeps_rule(
      "a tank keeps its owner and its time zone",
      tanks.all_old_rows(before.tanks, _ => false),
    )
    proved require tank_is_fixed

    tank_is_own = tx.keeps_rule(
      "a tank belongs to the member who added it",
      tanks.all_changes(before.tanks, (id, _, tank) => {
        tank?.owner == id and after.is_owner(tx.user_id, id)
      }),
    )
    proved require tank_is_own

    tx.guard_rule(
      "a member has at most 100 tanks",
      tanks.count_by(it => it.owner, tx.user_id) <= 100,
      message: "You can have at most 100 tanks.",
    )
  }
}
