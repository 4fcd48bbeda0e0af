// Finds the densest regions of a grid that hold chosen shares of the references.
import ./angles { Pair }
import ./density { Grid }

pub type Percent = Decimal(2)
pub type Share = Percent where 0 < it <= 100

pub const whole_share = 10_000  // 100%, in a Percent's units

pub fn share_text(share: Share) -> Text { "{share.text().without_trailing_zeros()}%" }

// Such as "1.40% of the references (14 of 1,000)".
pub fn portion_text(count: Size, total: Size, things: Str) -> Text {
  percent = Percent.from_ratio(100 * count, total, :half_up) else panic("the total isn't 0")
  "{percent.text()}% of the {things} ({count.with_commas()} of {total.with_commas()})"
}

// The cells whose density is `level` or more. `held` counts the references in them, which may be
// more than the share, since cells that tie are all kept.
pub data Region { share: Share, level: Int, held: Size }

pub fn Region.holds(self, grid: Grid, pair: Pair) -> Bool { grid.density_at(pair) >= @level }

pub fn Region.fills(self, grid: Grid) -> Bool {
  grid.rows.all(row => row.all(value => value >= @level))
}

// Whether the shares go up, with none repeated.
pub spec fn is_in_order(shaded: [Region]) -> Bool {
  every later in 0..shaded.size {
    every earlier in 0..later { shaded[earlier].share < shaded[later].share }
  }
}

// Returns the highest level that at least `needed` of the densities reach.
fn level_reached_by(densities: [Int], needed: Int) -> Int {
  require 1 <= needed <= densities.size
  claim densities.count(each => each >= result) >= needed
  claim densities.count(each => each > result) < needed

  rising = densities.sorted()
  rising[rising.size - needed]
}

pub fn Region.new(grid: Grid, references: [Pair], share: Share) -> Region {
  require references.size > 0
  claim result.share == share
  claim result.held == references.count(pair => grid.density_at(pair) >= result.level)

  // The region holds its share.
  claim result.held * 10_000 >= share.units * references.size

  // At any higher level, it wouldn't.
  claim references.count(pair => grid.density_at(pair) > result.level) * 10_000
    < share.units * references.size

  densities = references.map(pair => grid.density_at(pair))
  level = level_reached_by(densities, (share.units * references.size).ceil_div(whole_share))
  Region { share, level, held: densities.count(each => each >= level) }
}

// Neighboring cells in one row, from `start` up to but not including `end`.
pub data Run { start: Size, end: Size }

pub spec fn covers(runs: [Run], column: Int) -> Bool {
  runs.any(run => run.start <= column < run.end)
}

// Returns the cells to shade in one row of the grid.
pub fn Region.runs(self, grid: Grid, row: Size) -> List<Run> {
  require row < grid.bins
  claim every run in result { run.start < run.end <= grid.bins }
  claim every column in 0..grid.bins {
    covers(result, column) == (grid.rows[row][column] >= @level)
  }

  var runs = List<Run>(), start = 0
  for column, value in grid.rows[row] {
    invariant 0 <= start <= column
    invariant every cell in start..column { grid.rows[row][cell] >= @level }
    invariant every run in runs { run.start < run.end < start }
    invariant every cell in 0..start { covers(runs, cell) == (grid.rows[row][cell] >= @level) }

    if value >= @level { continue }
    if start < column { runs.push(Run { start, end: column }) }
    start = column + 1
  }

  if start < grid.bins { runs.push(Run { start, end: grid.bins }) }
  runs
}
