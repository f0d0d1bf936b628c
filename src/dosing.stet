// Additives, and how much of each a tank may have in a day.

// An additive's name has only one spelling, so "Iron" and "iron" can't get a ceiling each.
pub type AdditiveName = Text
  where is_additive_name(it), "must be 1 to 40 lower-case letters, digits or hyphens"

fn is_additive_name(text: Str) -> Bool {
  1 <= text.size <= 40 and text.bytes.all(byte => byte is 'a'..='z' | '0'..='9' | '-')
}

// Amounts are exact, and in the additive's own unit.
pub type Quantity = Decimal(3)
pub type Amount = Quantity where 0 <= it <= 1_000_000
pub type Unit = Text where 1 <= it.char_count() <= 20

pub data Additive { unit: Unit, daily_ceiling: Amount }

pub type DoseAmount = Quantity where 0 < it <= 1_000_000
pub data Dose { additive: AdditiveName, amount: DoseAmount }

// How much of an additive everyone together has been cleared for on one day. That can be more than
// the ceiling, if the owner has since lowered it.
pub data Usage { additive: Additive, used: Amount }

pub fn Usage.has_room_for(self, amount: DoseAmount) -> Bool {
  @used + amount <= @additive.daily_ceiling
}
