// Turns each look's own chance of passing into the chance that it's the first to pass.
//
// Looks share their earlier visitors, so they tend to pass or fail together. The variant's lead is
// taken to be a random walk, and a look to pass when the lead is high enough to give it its own
// chance. Leads are in standard deviations from the average at that look.
import ./evidence { Chance, million }
import ./normal

// Moving to a new look's cells spreads each lead by up to half a cell, which would pass for luck.
// So the real step from the last look has to span several cells, however close together they come.
const cells_per_step = 4.0

// At the narrowest, all the spreading in 100 looks moves a chance by under 0.002.
const narrowest_cell = 0.001
const widest_cell = 0.025

// No cutoff is below this, and next to nothing else is.
const lowest_lead = -8.0

// A cell with less of the chance than this can't move a millionth, even with all the others.
const negligible = 1e-13

// The ways that an experiment could have gone with no win so far.
pub type Undecided {
  pub readonly chance: Chance = million,
  variance: F64 = 0.0,       // Of the lead at the last look, in purchases.
  cells: List<F64> = [1.0],  // The chance of each of the grid's ranges of leads.
  grid: Grid = Grid { cutoff: 0.0, width: widest_cell, size: 1 },
}

// `size` ranges of leads, which end at a look's cutoff. They're lined up with that, or looks that
// come close together would each win a part of the same cell.
data Grid { cutoff: F64, width: F64, size: Int }

fn Grid.new(cutoff: F64, step: F64) -> Grid {
  width = (step / cells_per_step).clamp(narrowest_cell, widest_cell)
  Grid { cutoff, width, size: whole(((cutoff - lowest_lead) / width).ceil()) }
}

pub fn Undecided.new() -> Undecided { Undecided {} }

// Takes the next look, and returns the chance that the experiment is won there.
pub fn Undecided.take_look(edit self, variance: F64, chance_to_pass: F64) -> Chance {
  claim result == old @chance - @chance

  if chance_to_pass <= 0.0 { return 0 }

  // This share of the variance was there at the last look, and the rest is new.
  kept = if @variance == 0.0 { 0.0 } else { @variance / variance }
  step = (1.0 - kept).sqrt()
  grid = Grid(normal.cutoff(chance_to_pass), step)
  @cells = blur(@shrink(kept.sqrt(), grid), step, grid)
  @grid = grid
  @variance = variance

  // The sum's rounding errors mustn't give back a millionth that was won earlier.
  left = (@cells.sum() * F64(million)).round().to_int(0, million) else panic("it's a chance")
  won = max(@chance - left, 0)
  @chance -= won
  won
}

// Takes a look that's sure to pass, and returns the chance that the experiment is won there.
pub fn Undecided.win_all(edit self) -> Chance {
  @cells.clear()
  replace(edit @chance, 0)
}

// Multiplies each lead by `scale`, and shares its chance between the two nearest cells of a new
// grid, which may be past its cutoff. A cell that's wider than the new ones is moved in parts.
fn Undecided.shrink(self, scale: F64, grid: Grid) -> List<F64> {
  parts = whole((@grid.width / grid.width).ceil())
  var shrunk = List<F64>()
  for i, chance in @cells {
    if chance < negligible { continue }
    for part in 0..parts {
      cells_under = F64(@grid.size - i) - (F64(part) + 0.5) / F64(parts)
      lead = scale * (@grid.cutoff - cells_under * @grid.width)
      position = F64(grid.size) - 0.5 + (lead - grid.cutoff) / grid.width
      (below, part_above) = (whole(position.floor()), position - position.floor())
      shrunk.grow_to(below + 2, 0.0)
      shrunk[below] += chance / F64(parts) * (1.0 - part_above)
      shrunk[below + 1] += chance / F64(parts) * part_above
    }
  }

  shrunk
}

// Adds a normal step of this standard deviation to each lead, and keeps those under the cutoff.
fn blur(cells: [F64], deviation: F64, grid: Grid) -> List<F64> {
  reach = whole((5.0 * deviation / grid.width).ceil())
  weights = List.filled_by(2 * reach + 1, i => {
    (-(F64(i - reach) * grid.width / deviation).powi(2) / 2.0).exp()
  })

  total = weights.sum()
  var blurred = List.filled(grid.size, 0.0)
  for i, chance in cells {
    (from, to, share) = (max(i - reach, 0), min(i + reach + 1, grid.size), chance / total)
    if share == 0.0 { continue }
    for at in from..to { blurred[at] += share * weights[at - i + reach] }
  }

  blurred
}

fn whole(cells: F64) -> Int {
  cells.to_int() else panic("leads are within a few deviations")
}
