// The plots that everyone shares, and the errands that take creatures to them.
import random { Rng }
import ./errand { Errand, Plot, Route, full_progress, is_wound_for, starting_progress }
import ./habits { Chore }
import ./pose { Side }
import ./sheet { Cell, Point, column_width }
import ./vocabulary { Kind }
import ./way { Way }

// Creatures keep within this many columns of their word.
const roaming_columns = 30

// Plots are this many columns apart, so that they don't overlap.
const plot_spacing = 5
const staking_tries = 3

// A plot that nobody has come back to for this many ticks returns to waste, and makes room.
const neglect_ticks = 1200

// A plot takes this many ticks to appear, or to fade away.
pub const fading_ticks = 90

// When an idle plot will be gone. Nobody can take up one that's half done, so that fades at once.
pub fn wasted_at(plot: Plot) -> Int {
  plot.left_at + (if 0 < plot.progress < full_progress { fading_ticks } else { neglect_ticks })
}

// The part of the field that a creature may go to. Both ends are included.
pub data Pasture { first_row: Int, last_row: Int, first_column: Int, last_column: Int }

// The part of this pasture that's near a word.
pub fn Pasture.around(self, home: Cell) -> Pasture {
  last_row = min(home.row + 2, @last_row)
  Pasture {
    first_row: min(max(home.row - 2, @first_row), last_row),
    last_row,
    first_column: max(home.column - roaming_columns, @first_column),
    last_column: min(home.column + roaming_columns, @last_column),
  }
}

fn Pasture.has(self, cell: Cell) -> Bool {
  @first_row <= cell.row <= @last_row and @first_column <= cell.column <= @last_column
}

// The cell that a plot is staked on, which is beside where its worker stands.
fn stake_of(plot: Plot) -> Cell {
  Cell.at(plot.place.moved(plot.side.sign * column_width, 0.0))
}

pub type Commons {
  // The plots that nobody is working, with the one that was left longest ago first.
  pub readonly idle: List<Plot> = [],
  pub readonly staked: List<Cell> = [],
  rng: Rng,
}

pub fn Commons.new(seed: Int) -> Commons { Commons { rng: random.new(seed) } }

// A creature would rather work a plot that the other way has left than stake out a new one.
pub fn Commons.errand_for(
  edit self,
  kind: Kind,
  way: Way,
  here: Point,
  pasture: Pasture,
  now: Int,
) -> Errand {
  claim is_wound_for(result, way)

  // The creature sets off from where it stands.
  claim identical(here, if way == :forward { result.film.start } else { result.film.end })

  var plot: Plot? = none
  if habits.chore_of(kind) is some(chore) {
    plot = @take_up(chore, way, pasture)
    for _ in 0..staking_tries {
      if plot is none { plot = @stake(chore, way, pasture, now) }
    }
  }

  site = plot?.place else @any_cell(pasture).middle()
  onward = Point(site.toward(@any_cell(pasture).middle(), 0.25).x, site.y)
  Errand(way, Route { here, site, onward }, plot, habits.speed(kind))
}

fn Commons.any_cell(edit self, pasture: Pasture) -> Cell {
  Cell {
    row: pasture.first_row + @rng.below(pasture.last_row - pasture.first_row + 1),
    column: pasture.first_column + @rng.below(pasture.last_column - pasture.first_column + 1),
  }
}

fn Commons.take_up(edit self, chore: Chore, way: Way, pasture: Pasture) -> Plot? {
  index = try @idle.find_where(
    plot => plot.chore == chore and plot.is_ready_for(way) and pasture.has(stake_of(plot))
  )
  @idle.remove(index)
}

fn Commons.stake(edit self, chore: Chore, way: Way, pasture: Pasture, now: Int) -> Plot? {
  var cell = @any_cell(pasture)
  cell.column -= (cell.column + cell.row * 3).floor_mod(plot_spacing)
  if not pasture.has(cell) or @staked.has(cell) { return none }

  @staked.push(cell)
  side: Side = if @rng.chance(0.5) { :left } else { :right }
  place = cell.middle().moved(-side.sign * column_width, 0.0)
  Plot { chore, place, side, progress: starting_progress(way), staked_at: now }
}

pub fn Commons.take_back(edit self, finished: Errand, now: Int) {
  if finished.plot_left() is some(plot) { @idle.push(Plot { ..plot, left_at: now }) }
}

pub fn Commons.forget_neglected(edit self, now: Int) {
  while @idle.find_where(plot => wasted_at(plot) <= now) is some(index) {
    stake = stake_of(@idle.remove(index))
    @staked.retain(cell => cell != stake)
  }
}

pub fn Commons.forget_above(edit self, row: Int) {
  @idle.retain(plot => Cell.at(plot.place).row >= row)
  @staked.retain(cell => cell.row >= row)
}
