// The depth of the water.

import vectors { vec2 }

import ./hull { Hull }
import ./motion { Motion, Vector }
import ./problems { Problem, check }

// A square grid of soundings. Between them the bottom slopes evenly, and beyond the grid it's as
// deep as at the nearest edge.
pub data Chart {
  // Where the first sounding is.
  southwest: Vector,
  // The meters from one sounding to the next.
  spacing: F64,
  // How many soundings are in a row.
  columns: Int,
  // Rows from west to east, the southernmost first. Each is in meters below the chart's datum, and
  // is negative on land or a ledge that dries.
  depths: List<F64>,
}

pub fn Chart.check(self) fails Problem {
  check(:position, @southwest.x)
  check(:position, @southwest.y)
  check(:spacing, @spacing)
  if @columns < 1 or @depths.is_empty() or @depths.size % @columns != 0 { fail :bad_chart_shape }
  for depth in @depths { check(:depth, depth) }
}

fn Chart.rows(self) -> Int { @depths.size / @columns }

// Returns a place in columns (x) and rows (y) from the first sounding.
fn Chart.on_grid(self, place: Vector) -> Vector { (place - @southwest) / @spacing }

pub fn Chart.covers(self, place: Vector) -> Bool {
  at = @on_grid(place)
  0.0 <= at.x <= F64(@columns - 1) and 0.0 <= at.y <= F64(@rows() - 1)
}

// Returns the grid lines on each side of a coordinate, and how far it is from one to the other.
fn lines_around(at: F64, count: Int) -> (Int, Int, F64) {
  inside = at.clamp(0.0, F64(count - 1))
  before = inside.floor().to_int() else panic("a boat's position is finite")
  (before, min(before + 1, count - 1), inside - F64(before))
}

fn Chart.depth_at(self, place: Vector) -> F64 {
  at = @on_grid(place)
  (west, east, across) = lines_around(at.x, @columns)
  (south, north, up) = lines_around(at.y, @rows())

  on_west = vec2(@depths[south * @columns + west], @depths[north * @columns + west])
  on_east = vec2(@depths[south * @columns + east], @depths[north * @columns + east])
  between = on_west + (on_east - on_west) * across
  between.x + (between.y - between.x) * up
}

// Returns the least water under the keel, which is negative if she's sitting on the bottom.
pub fn Chart.clearance(self, hull: Hull, motion: Motion, tide_height: F64) -> F64 {
  keel = motion.on_chart(vec2(0.0, hull.length))

  // The keel is sounded more finely than the chart, so that no charted rock passes between.
  gaps = (4.0 * hull.length / @spacing).ceil().to_int() else panic("both were checked")
  var least = F64.infinity()
  for i in 0..=gaps {
    least = min(least, @depth_at(motion.position + keel * (F64(i) / F64(gaps) - 0.5)))
  }

  least + tide_height - hull.draft
}
