// A team's budget of false-alarm probability. All amounts are whole millionths.

// Enough for a million false alarms, and small enough for any JSON reader to keep exact.
pub type Millionths = Int where 0 <= it <= 1_000_000_000_000

// `spent` is all that the team has staked, less what its discoveries have earned back.
pub data Budget { granted: Millionths, spent: Millionths = 0 } where spent <= granted

pub fn Budget.available(self) -> Millionths { @granted - @spent }
