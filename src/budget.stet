// A team's budget of false-alarm probability. All amounts are whole millionths.
import ./evidence { Chance }
import ./plans { max_stake }

// Enough for a million false alarms, and small enough for any JSON reader to keep exact.
pub type Millionths = Int where 0 <= it <= 1_000_000_000_000

// `spent` is all that the team has staked, less what its discoveries have earned back.
pub data Budget { granted: Millionths, spent: Millionths = 0 } where spent <= granted

pub fn Budget.available(self) -> Millionths { @granted - @spent }

// The most that a manager could stake now.
pub fn Budget.largest_stake(self) -> Chance { min(@available(), max_stake) }

pub fn Budget.is_affordable(self, stake: Chance) -> Bool { 1 <= stake <= @available() }

// Returns none if the team has already spent more than `granted`.
pub fn Budget.with_grant(self, granted: Millionths) -> Budget? {
  claim (result is none) == (granted < @spent)
  claim if result is some(changed) { changed.granted == granted and changed.spent == @spent }

  if granted < @spent { none } else { Budget { granted, spent: @spent } }
}

// A negative amount gives back what was charged earlier. Returns none if the team can't afford it.
pub fn Budget.after_charge(self, amount: Int) -> Budget? {
  require amount >= -@spent

  claim (result is none) == (amount > @granted - @spent)
  claim if result is some(left) { left.granted == @granted and left.spent == @spent + amount }

  if amount > @available() { none } else { Budget { granted: @granted, spent: @spent + amount } }
}
