// Works on many cells side by side, one in each lane of a few vectors.
//
// A cell's series is one long chain of dependent steps, so a single cell leaves the processor idle.

import ./cell { Cell, term_count }
import ./progress { floats_apart }

pub const lane_count = 32

pub type Lane = Int where 0 <= it < lane_count
pub type Row = [F64; lane_count]

pub const zeros: Row = [0.0; lane_count]

pub type CellLanes {
  low: Row = zeros,
  high: Row = zeros,
  mass: Row = zeros,
  integral: [Row; term_count] = [zeros; term_count],
}

pub inline fn CellLanes.new() -> CellLanes { CellLanes {} }

pub inline fn CellLanes.load(edit self, lane: Lane, cell: Cell) {
  (@low[lane], @high[lane], @mass[lane]) = (cell.low, cell.high, cell.mass)
  for term in 0..term_count { @integral[term][lane] = cell.integral[term] }
}

// Gives what `Cell.mass_below` does, in each lane.
pub inline fn CellLanes.masses_below(self, x: Row) -> Row {
  // This is Clenshaw's recurrence.
  var z = zeros, twice_z = zeros, sum = @integral[term_count - 1], previous = zeros
  for k in 0..lane_count {
    z[k] = (x[k] - @low[k]) / (@high[k] - @low[k]) * 2.0 - 1.0
    twice_z[k] = 2.0 * z[k]
  }

  for term in reverse 1..term_count - 1 {
    for k in 0..lane_count {
      (sum[k], previous[k]) = (@integral[term][k] - previous[k] + twice_z[k] * sum[k], sum[k])
    }
  }

  for k in 0..lane_count {
    // The polynomial can overshoot beside a jump, which a true integral never does.
    inside = (@integral[0][k] - previous[k] + z[k] * sum[k]).clamp(0.0, @mass[k])
    sum[k] = if x[k] <= @low[k] { 0.0 } else if x[k] >= @high[k] { @mass[k] } else { inside }
  }

  sum
}

// In each lane, a search for the place that has a given mass below it, as nearly as floats allow.
pub type Searches {
  cells: CellLanes = CellLanes {},
  goal: Row = zeros,
  // The place is between these two, whose masses miss the goal by `shortfall` and `excess`.
  low: Row = zeros,
  high: Row = zeros,
  shortfall: Row = zeros,
  excess: Row = zeros,
  // These are 1 for true and 0 for false, so that they're as wide as the other rows.
  should_halve: [u64; lane_count] = [0; lane_count],
}

pub inline fn Searches.new() -> Searches { Searches {} }

// Begins a search, or returns false if it's over already.
pub inline fn Searches.begin(edit self, lane: Lane, cell: Cell, mass: F64) -> Bool {
  @cells.load(lane, cell)
  (@low[lane], @high[lane]) = (cell.low, cell.high)
  (@goal[lane], @shortfall[lane], @excess[lane]) = (mass, mass, cell.mass - mass)
  @should_halve[lane] = 0
  is_far(mass, cell.mass - mass, cell.mass)
}

// Narrows every search once. Returns a bit for each lane, which is set if its search is over.
pub inline fn Searches.step(edit self) -> u32 {
  claim @room() < (old self).room() or (@room() == (old self).room() and result == u32.max_value())

  spec before = self
  var guess = zeros, is_stuck = [u64(0); lane_count]
  for k in 0..lane_count {
    invariant every j in 0..k { is_stuck[j] != 0 or @low[j] < guess[j] < @high[j] }

    (low, high) = (@low[k], @high[k])
    straight = low + (high - low) * (@shortfall[k] / (@shortfall[k] + @excess[k]))
    middle = low + (high - low) * 0.5

    // A straight line is usually the better guess, but only halving is sure to make progress.
    // A guess that lands on an end would change nothing, so that turn is skipped.
    halves = (@should_halve[k] != 0) | (not ((low < straight) & (straight < high)))
    guess[k] = if halves { middle } else { straight }
    is_stuck[k] = if halves & (not ((low < middle) & (middle < high))) { 1 } else { 0 }
    @should_halve[k] = if halves { 0 } else { 1 }
  }

  masses = @cells.masses_below(guess)
  for k in 0..lane_count {
    invariant every j in 0..lane_count {
      if j < k and is_stuck[j] == 0 {
        @is_narrower(before, j)
      } else {
        identical((@low[j], @high[j]), (before.low[j], before.high[j]))
      }
    }

    over = masses[k] - @goal[k]
    (is_short, is_past) = ((is_stuck[k] == 0) & (over < 0.0), (is_stuck[k] == 0) & (not over < 0.0))
    @low[k] = if is_short { guess[k] } else { @low[k] }
    @shortfall[k] = if is_short { -over } else { @shortfall[k] }
    @high[k] = if is_past { guess[k] } else { @high[k] }
    @excess[k] = if is_past { over } else { @excess[k] }
  }

  prove every j in 0..lane_count {
    if is_stuck[j] == 0 {
      @room_in(j) < before.room_in(j)
    } else {
      @room_in(j) == before.room_in(j)
    }
  }

  prove @room() < before.room() or every j in 0..lane_count { is_stuck[j] != 0 }
  @ended_lanes(is_stuck)
}

inline fn Searches.ended_lanes(self, is_stuck: [u64; lane_count]) -> u32 {
  spec are_all_stuck = every k in 0..lane_count { is_stuck[k] != 0 }
  claim if are_all_stuck { result == u32.max_value() }

  var ended: u32 = 0
  for k in 0..lane_count {
    invariant if are_all_stuck { ended == (1 << k) - 1 }

    goes_on = (is_stuck[k] == 0) & is_far(@shortfall[k], @excess[k], @cells.mass[k])
    ended |= if goes_on { 0 } else { u32(1) << k }
  }

  ended
}

// How many floats are left to search, in all the lanes.
pub spec fn Searches.room(self) -> Int {
  claim result >= 0

  range_list(0, lane_count).sum(lane => @room_in(lane))
}

spec fn Searches.room_in(self, lane: Int) -> Int {
  if 0 <= lane < lane_count { floats_apart(@low[lane], @high[lane]) } else { 0 }
}

spec fn Searches.is_narrower(self, before: Searches, lane: Lane) -> Bool {
  (low, high) = (before.low[lane], before.high[lane])
  (identical(@low[lane], low) and low < @high[lane] < high)
    or (identical(@high[lane], high) and low < @low[lane] < high)
}

pub inline fn Searches.place(self, lane: Lane) -> F64 {
  if @shortfall[lane] <= @excess[lane] { @low[lane] } else { @high[lane] }
}

inline fn is_far(shortfall: F64, excess: F64, cell_mass: F64) -> Bool {
  near = 4.0 * F64.epsilon() * cell_mass
  (shortfall > near) & (excess > near)
}
