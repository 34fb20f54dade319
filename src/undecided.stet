// Turns each look's own chance of passing into the chance that it's the first to pass.
//
// Looks share their earlier visitors, so they tend to pass or fail together. The variant's lead is
// taken to be a random walk, and a look to pass when the lead is high enough to give it its own
// chance. Leads are in standard deviations from the average at that look.
import ./evidence { Chance, million }
import ./normal

const cell_width = 0.025

// No cutoff is below this, and next to nothing else is.
const lowest_lead = -8.0

// A cell with less of the chance than this can't move a millionth, even with all the others.
const negligible = 1e-13

// The ways that an experiment could have gone with no win so far.
pub type Undecided {
  pub readonly chance: Chance = million,
  variance: F64 = 0.0,  // Of the lead at the last look, in purchases.
  // The chance of each range of leads, up to the last look's cutoff. The cells are lined up with
  // that, or looks that come close together would each win a part of the same cell.
  cells: List<F64> = [1.0],
  cutoff: F64 = 0.0,
}

pub fn Undecided.new() -> Undecided { Undecided {} }

// Takes the next look, and returns the chance that the experiment is won there.
pub fn Undecided.take_look(edit self, variance: F64, chance_to_pass: F64) -> Chance {
  claim result == old @chance - @chance

  if chance_to_pass <= 0.0 { return 0 }

  // This share of the variance was there at the last look, and the rest is new.
  kept = if @variance == 0.0 { 0.0 } else { @variance / variance }
  cutoff = normal.cutoff(chance_to_pass)
  size = whole(((cutoff - lowest_lead) / cell_width).ceil())
  @cells = blur(@shrink(kept.sqrt(), cutoff, size), (1.0 - kept).sqrt(), size)
  @cutoff = cutoff
  @variance = variance

  // The sum's rounding errors mustn't give back a millionth that was won earlier.
  left = (@cells.sum() * F64(million)).round().to_int(0, million) else panic("it's a chance")
  won = max(@chance - left, 0)
  @chance -= won
  won
}

// Takes a look that's sure to pass, and returns the chance that the experiment is won there.
pub fn Undecided.win_all(edit self) -> Chance {
  @cells.clear()
  replace(edit @chance, 0)
}

// Multiplies each lead by `scale`, and shares its chance between the two nearest of a new set of
// cells, which has `size` of them under `cutoff`.
fn Undecided.shrink(self, scale: F64, cutoff: F64, size: Int) -> List<F64> {
  var shrunk = List<F64>()
  for i, chance in @cells {
    if chance < negligible { continue }
    lead = scale * (@cutoff - (F64(@cells.size - i) - 0.5) * cell_width)
    position = F64(size) - 0.5 + (lead - cutoff) / cell_width
    (below, part_above) = (whole(position.floor()), position - position.floor())
    shrunk.grow_to(below + 2, 0.0)
    shrunk[below] += chance * (1.0 - part_above)
    shrunk[below + 1] += chance * part_above
  }

  shrunk
}

// Adds a normal step of this standard deviation to each lead, and keeps the first `size` cells.
fn blur(cells: [F64], deviation: F64, size: Int) -> List<F64> {
  reach = whole((5.0 * deviation / cell_width).ceil())
  weights = List.filled_by(2 * reach + 1, i => {
    (-(F64(i - reach) * cell_width / deviation).powi(2) / 2.0).exp()
  })

  total = weights.sum()
  var blurred = List.filled(size, 0.0)
  for i, chance in cells {
    (from, to, share) = (max(i - reach, 0), min(i + reach + 1, size), chance / total)
    if share == 0.0 { continue }
    for at in from..to { blurred[at] += share * weights[at - i + reach] }
  }

  blurred
}

fn whole(cells: F64) -> Int {
  cells.to_int() else panic("leads are within a few deviations")
}
