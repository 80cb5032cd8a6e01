import ./motion { direction }
import ../tests/helpers/drawn { Degrees }
import ../tests/helpers/samples { under_way }

const small = Chart {
  southwest: vec2(100.0, 200.0),
  spacing: 10.0,
  columns: 3,
  depths: [1.0, 2.0, 3.0, 5.0, 6.0, 9.0],
}

fn Chart.depth_at(self, place: Vector) -> F64 { @depth_on_grid(@on_grid(place)) }

test "depths slope between the soundings, in rows from the south" {
  expect small.depth_at(vec2(100.0, 200.0)) == 1.0
  expect small.depth_at(vec2(120.0, 200.0)) == 3.0
  expect small.depth_at(vec2(100.0, 210.0)) == 5.0
  expect small.depth_at(vec2(102.5, 200.0)) == 1.25
  expect small.depth_at(vec2(115.0, 205.0)) == 5.0
}

test "off the chart, the depth is that of the nearest edge" {
  expect small.depth_at(vec2(-1e7, 205.0)) == 3.0 and small.depth_at(vec2(1e7, 1e7)) == 9.0
  expect small.covers(vec2(120.0, 210.0)) and small.covers(vec2(100.0, 200.0))
  for place in [vec2(99.0, 205.0), vec2(121.0, 205.0), vec2(110.0, 199.0), vec2(110.0, 211.0)] {
    expect not small.covers(place)
  }
}

test "a rock is felt anywhere along the keel" {
  var depths = List.filled(21, 5.0)
  depths[10] = 0.0
  chart = Chart { southwest: vec2(-10.0, 0.0), spacing: 1.0, columns: 21, depths }

  for tenths in -37..=37 {
    motion = Motion { ..under_way(90.0, 0.0), position: vec2(F64(tenths) / 10.0, 0.0) }
    expect chart.clearance(samples.hull(), motion, 0.0) < 0.0
  }
}

type Depth = Int where 0 <= it <= 9

// In hundredths of the spacing. It reaches past each edge of a chart that's 6 by 5.
type Offset = Int where -100 <= it <= 600

test "the clearance is the least water along the keel, on any bottom and at any heading" (
  depths: [Depth; 30],
  east: Offset,
  north: Offset,
  heading: Degrees,
) {
  (spacing, length) = each((0.1, 1.0), (1.5, 7.6), (10.0, 7.6), (40.0, 100.0))
  southwest = vec2(-70.0, 300.0)
  chart = Chart { southwest, spacing, columns: 6, depths: depths.map(depth => F64(depth)) }
  position = southwest + vec2(F64(east), F64(north)) * (spacing / 100.0)

  // These soundings are so close that they find the top to 4 mm, which leaves 6 of the centimeter.
  var least = F64.infinity()
  for i in -10_000..=10_000 {
    place = position + direction(F64(heading)) * (length * F64(i) / 20_000.0)
    least = min(least, chart.depth_at(place))
  }

  hull = Hull { ..samples.hull(), length }
  clearance = chart.clearance(hull, Motion { ..under_way(F64(heading), 0.0), position }, 0.5)
  expect clearance.is_near(least + 0.5 - 1.4, 0.006)
}

// Her middle is 5 mm from a row of soundings, and she pivots through the line of that row. So her
// bow and her stern each sweep over it, and her middle doesn't.
test "pivoting, she hits a pinnacle that either end sweeps, and misses one beside her middle" {
  (column, north, swing) = (each(10, 40, 70), each(-0.005, 0.005), each(-0.3, 0.3))
  depths = List.filled_by(3 * 81, i => if i == 81 + column { 1.3 } else { 9.0 })
  chart = Chart { southwest: vec2(-4.0, -0.1), spacing: 0.1, columns: 81, depths }
  from = Motion { ..under_way(90.0 - swing, 0.0), position: vec2(0.0, north) }
  to = Motion { ..from, heading: 90.0 + swing }

  expect [from, to].all(motion => chart.clearance(samples.hull(), motion, 0.0) > 0.2)
  expect chart.is_passable(samples.hull(), from, to, 0.0) == (column == 40)
}

test "a chart that isn't a grid of depths is refused" {
  expect Chart { ..small, columns: each(Int.min_value(), 0, 4, 7) }.check() fails :bad_chart_shape
  expect Chart { ..small, depths: [] }.check() fails :bad_chart_shape
  expect Chart { ..small, depths: [1.0, F64.nan(), 1.0] }.check() fails :out_of_range(:depth)
  expect Chart { ..small, spacing: 0.0 }.check() fails :out_of_range(:spacing)
}
