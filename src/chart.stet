// The depth of the water.

part chart_rules

import vectors { vec2 }

import ./hull { Hull }
import ./motion { Motion, Vector, is_position }
import ./problems { Problem, check }

// A square grid of soundings. Between them the bottom slopes evenly, and beyond the grid it's as
// deep as at the nearest edge.
pub data Chart {
  // Where the first sounding is.
  southwest: Vector,
  // The meters from one sounding to the next.
  spacing: F64,
  // How many soundings are in a row.
  columns: Int,
  // Rows from west to east, the southernmost first. Each is in meters below the chart's datum, and
  // is negative on land or a ledge that dries.
  depths: List<F64>,
}

pub spec fn Chart.is_valid(self) -> Bool {
  is_position(@southwest)
    and 0.1 <= @spacing <= 1e7
    and @columns >= 1
    and @depths.size >= 1
    and @depths.size % @columns == 0
    and every depth in @depths { -1e4 <= depth <= 2e4 }
}

pub fn Chart.check(self) fails Problem {
  claim succeeds == @is_valid()

  check(:position, @southwest.x)
  check(:position, @southwest.y)
  check(:spacing, @spacing)
  if @columns < 1 or @depths.is_empty() or @depths.size % @columns != 0 { fail :bad_chart_shape }
  for depth in @depths { check(:depth, depth) }
}

fn Chart.rows(self) -> Int { @depths.size / @columns }

// Returns a place in columns (x) and rows (y) from the first sounding.
fn Chart.on_grid(self, place: Vector) -> Vector { (place - @southwest) / @spacing }

pub fn Chart.covers(self, place: Vector) -> Bool {
  at = @on_grid(place)
  0.0 <= at.x <= F64(@columns - 1) and 0.0 <= at.y <= F64(@rows() - 1)
}

// Returns the grid lines on each side of a coordinate, and how far it is from one to the other.
fn lines_around(at: F64, count: Int) -> (Int, Int, F64) {
  claim if count >= 1 { 0.0 <= result.2 <= 1.0 }

  inside = at.clamp(0.0, F64(count - 1))
  before = inside.floor().to_int() else panic("a boat's position is finite")
  (before, min(before + 1, count - 1), inside - inside.floor())
}

fn Chart.depth_on_grid(self, at: Vector) -> F64 {
  claim if @is_valid() { is_same_depth(result, @bottom_at(at)) }

  (west, east, across) = lines_around(at.x, @columns)
  (south, north, up) = lines_around(at.y, @rows())

  on_west = vec2(@depths[south * @columns + west], @depths[north * @columns + west])
  on_east = vec2(@depths[south * @columns + east], @depths[north * @columns + east])
  proof slopes_are_weights(on_west.x, on_east.x, on_west.y, on_east.y, across, up)
  between = on_west + (on_east - on_west) * across
  between.x + (between.y - between.x) * up
}

// Returns the least water under the keel, which is negative if she's sitting on the bottom.
pub fn Chart.clearance(self, hull: Hull, motion: Motion, tide_height: F64) -> F64 {
  claim if result >= 0.0 and @is_valid() and hull.is_valid() and tide_height.abs() <= 50.0 {
    @floats_both_ends(hull, motion, tide_height)
  }

  (stern, bow) = @keel_on_grid(hull, motion)
  least = @least_depth_along(stern, bow)
  proof is_deep_enough(least, @bottom_at(stern), tide_height, hull.draft)
  proof is_deep_enough(least, @bottom_at(stern + (bow - stern)), tide_height, hull.draft)
  clearance_over(least, hull, tide_height)
}

// Returns whether every part of the keel clears the bottom from the start of a step to its end.
pub fn Chart.is_passable(self, hull: Hull, from: Motion, to: Motion, tide_height: F64) -> Bool {
  claim if result {
    @clearance(hull, from, tide_height) >= 0.0 and @clearance(hull, to, tide_height) >= 0.0
  }

  (stern, bow) = @keel_on_grid(hull, from)
  (next_stern, next_bow) = @keel_on_grid(hull, to)

  // The bottom only peaks at a sounding. So the top of the patch that the keel sweeps is either
  // somewhere on its outline, or a sounding inside it. The short sides come first, since they're
  // the quickest to sound, and it's usually an end of her that touches.
  outline = [(bow, next_bow), (stern, next_stern), (next_stern, next_bow), (stern, bow)]
  outline.all(
    ((start, end)) => clearance_over(@least_depth_along(start, end), hull, tide_height) >= 0.0
  ) and clearance_over(@least_sounding_inside(outline), hull, tide_height) >= 0.0
}

fn clearance_over(depth: F64, hull: Hull, tide_height: F64) -> F64 {
  depth + tide_height - hull.draft
}

// Returns where the stern and the bow are.
fn Chart.keel_on_grid(self, hull: Hull, motion: Motion) -> (Vector, Vector) {
  to_bow = hull.to_bow(motion)
  (@on_grid(motion.position - to_bow), @on_grid(motion.position + to_bow))
}

// Returns the least sounding inside an outline on the grid, or infinity if there's none. The
// outline crosses itself when she pivots.
fn Chart.least_sounding_inside(self, outline: [(Vector, Vector); 4]) -> F64 {
  var south = F64.infinity(), north = -F64.infinity()
  for (from, to) in outline {
    (south, north) = (min(south, min(from.y, to.y)), max(north, max(from.y, to.y)))
  }

  var least = F64.infinity()
  for row in first_line_from(south, @rows())..first_line_from(north, @rows()) {
    y = F64(row)
    var crossings = [F64.infinity(); 4]
    for i, (from, to) in outline {
      if (from.y <= y) == (to.y <= y) { continue }
      crossings[i] = from.x + (to.x - from.x) * ((y - from.y) / (to.y - from.y))
    }

    // From west to east, the row goes into the outline at one crossing, and out at the next.
    crossings.sort()
    for (west, east) in [(crossings[0], crossings[1]), (crossings[2], crossings[3])] {
      for column in first_line_from(west, @columns)..first_line_from(east, @columns) {
        least = min(least, @depths[row * @columns + column])
      }
    }
  }

  least
}

// Returns the first of some grid lines that's at or past a coordinate, or their count if none is.
fn first_line_from(at: F64, count: Int) -> Int { at.ceil().to_int_clamped(0, count) }

// Returns the least depth on a straight line between two places on the grid. Within a square, the
// bottom under the line is a parabola, so the line is cut at each grid line that it crosses.
fn Chart.least_depth_along(self, from: Vector, to: Vector) -> F64 {
  claim if @is_valid() {
    is_at_most(result, @bottom_at(from)) and is_at_most(result, @bottom_at(from + (to - from)))
  }

  run = to - from

  // These are fractions of the way along.
  var start = 0.0
  var next_column = to_next_line(from.x, run.x), next_row = to_next_line(from.y, run.y)

  var start_depth = @depth_on_grid(from), least = start_depth
  proof stays_at_most(least, start_depth, @bottom_at(from))
  while start < 1.0 {
    invariant if @is_valid() {
      start_depth.abs() <= 2e5 and is_at_most(least, @bottom_at(from))
    }

    invariant if @is_valid() and not start < 1.0 { is_at_most(least, @bottom_at(from + run)) }

    end = min(min(next_column, next_row), 1.0)
    middle_depth = @depth_on_grid(from + run * ((start + end) / 2.0))
    end_depth = @depth_on_grid(from + run * end)
    least = min(least, least_of_parabola(start_depth, middle_depth, end_depth))
    proof stays_at_most(least, end_depth, @bottom_at(from + run * end))
    proof is_whole_run(run, end)

    if end == next_column { next_column += 1.0 / run.x.abs() }
    if end == next_row { next_row += 1.0 / run.y.abs() }
    (start, start_depth) = (end, end_depth)
  }

  least
}

// Returns how much of a run it takes to reach the next grid line. That's infinite for a run of 0.
fn to_next_line(at: F64, run: F64) -> F64 {
  line = if run > 0.0 { at.floor() + 1.0 } else { at.ceil() - 1.0 }
  ((line - at) / run).abs()
}

// Returns the least value on a stretch of a parabola, from its values at the ends and halfway.
fn least_of_parabola(start: F64, middle: F64, end: F64) -> F64 {
  spec is_in_range = start.abs() <= 2e5 and middle.abs() <= 2e5 and end.abs() <= 2e5
  claim if is_in_range { result <= end + 1e-4 }
  claim if is_in_range {
    every t: F64 {
      if 0.0 <= t <= 1.0 { result <= parabola(start, middle, end, t) + 1e-4 }
    }
  }

  // At the fraction t of the way, it's start - fall * t + bend * t * t.
  bend = 2.0 * (start + end - 2.0 * middle)
  fall = bend + (start - end)
  least = if 0.0 < fall < 2.0 * bend { start - fall * fall / (4.0 * bend) } else { min(start, end) }
  prove if is_in_range { least <= end + 1e-4 } by { is_least(start, middle, end, least, 1.0) }
  prove every t: F64 {
    if is_in_range and 0.0 <= t <= 1.0 { least <= parabola(start, middle, end, t) + 1e-4 }
  } by {
    is_least(start, middle, end, least, t)
  }

  least
}
