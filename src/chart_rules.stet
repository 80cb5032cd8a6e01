// The terms that the chart's claims use, and the algebra behind them.

part of chart

// Whether the water at her bow and at her stern is as deep as she draws, to a millimeter.
pub spec fn Chart.floats_both_ends(self, hull: Hull, motion: Motion, tide_height: F64) -> Bool {
  angle = motion.heading.to_radians()
  half = vec2(angle.sin(), angle.cos()) * (hull.length * 0.5)
  stern = (motion.position - half - @southwest) / @spacing
  keel = (motion.position + half - @southwest) / @spacing - stern
  @bottom_at(stern) + tide_height >= hull.draft - 0.001
    and @bottom_at(stern + keel) + tide_height >= hull.draft - 0.001
}

// Returns the depth at a place on the grid. Each of the four soundings around it counts by how near
// it is.
spec fn Chart.bottom_at(self, at: Vector) -> F64 {
  if @columns < 1 { return F64.nan() }
  (last_column, last_row) = (@columns - 1, @depths.size / @columns - 1)
  (x, y) = (at.x.clamp(0.0, F64(last_column)), at.y.clamp(0.0, F64(last_row)))
  west = x.floor().to_int() else return F64.nan()
  south = y.floor().to_int() else return F64.nan()
  (east, north) = (min(west + 1, last_column), min(south + 1, last_row))
  weighted(
    @sounding(west, south),
    @sounding(east, south),
    @sounding(west, north),
    @sounding(east, north),
    x - x.floor(),
    y - y.floor(),
  )
}

spec fn Chart.sounding(self, column: Int, row: Int) -> F64 {
  @depths.get(row * @columns + column) else F64.nan()
}

spec fn weighted(
  southwest: F64,
  southeast: F64,
  northwest: F64,
  northeast: F64,
  across: F64,
  up: F64,
) -> F64 {
  southwest * (1.0 - across) * (1.0 - up)
    + southeast * across * (1.0 - up)
    + northwest * (1.0 - across) * up
    + northeast * across * up
}

spec fn is_depth(it: F64) -> Bool { -1e4 <= it <= 2e4 }

// These two leave room for rounding. Their limit is only there to bound it.
spec fn is_same_depth(found: F64, bottom: F64) -> Bool {
  found.is_near(bottom, 1e-6) and found.abs() <= 2e5 and bottom.abs() <= 2e5
}

spec fn is_at_most(found: F64, bottom: F64) -> Bool {
  found <= bottom + 2e-4 and bottom.abs() <= 2e5
}

proof fn slopes_are_weights(a: F64, b: F64, c: F64, d: F64, across: F64, up: F64) {
  spec south = a + (b - a) * across
  spec north = c + (d - c) * across
  spec depth = south + (north - south) * up
  claim if is_depth(a)
      and is_depth(b)
      and is_depth(c)
      and is_depth(d)
      and 0.0 <= across <= 1.0
      and 0.0 <= up <= 1.0 {
    is_same_depth(depth, weighted(a, b, c, d, across, up))
  }
}

// Returns the value at `t` of the parabola that has three values at 0, 0.5 and 1.
spec fn parabola(start: F64, middle: F64, end: F64, t: F64) -> F64 {
  start * (1.0 - t) * (1.0 - 2.0 * t) + middle * 4.0 * t * (1.0 - t) + end * t * (2.0 * t - 1.0)
}

proof fn vertex(start: F64, fall: F64, bend: F64, t: F64) {
  require start.abs() <= 2e5, 0.0 < fall < 2.0 * bend, bend <= 2e6, 0.0 <= t <= 1.0
  claim start - fall * fall / (4.0 * bend) <= start - (fall * t - bend * t * t) + 5e-5

  if bend >= 1e-5 {
    prove (fall - 2.0 * bend * t) * (fall - 2.0 * bend * t) >= 0.0
    prove fall * fall / (4.0 * bend) >= fall * t - bend * t * t - 2e-5
    prove 0.0 <= fall * fall / (4.0 * bend) <= 3e6
  } else {
    prove fall * fall >= 0.0 and 4.0 * bend > 0.0
    prove fall * fall / (4.0 * bend) >= 0.0
    prove start - fall * fall / (4.0 * bend) <= start
  }
}

proof fn no_vertex(fall: F64, bend: F64, t: F64) {
  require fall.abs() <= 3e6, bend.abs() <= 2e6, not 0.0 < fall < 2.0 * bend, 0.0 <= t <= 1.0
  claim fall * t - bend * t * t <= max(0.0, fall - bend) + 2e-5
}

proof fn is_least(start: F64, middle: F64, end: F64, least: F64, t: F64) {
  spec bend = 2.0 * (start + end - 2.0 * middle)
  spec fall = bend + (start - end)

  require start.abs() <= 2e5, middle.abs() <= 2e5, end.abs() <= 2e5, 0.0 <= t <= 1.0
  require identical(
    least,
    if 0.0 < fall < 2.0 * bend { start - fall * fall / (4.0 * bend) } else { min(start, end) },
  )

  claim least <= parabola(start, middle, end, t) + 1e-4
  claim if t == 1.0 { least <= end + 1e-4 }

  prove bend.abs() <= 2e6 and fall.abs() <= 3e6
  if 0.0 < fall < 2.0 * bend { vertex(start, fall, bend, t) } else { no_vertex(fall, bend, t) }

  prove least <= start - (fall * t - bend * t * t) + 5e-5
  prove start - (fall * t - bend * t * t) + 5e-5 <= parabola(start, middle, end, t) + 1e-4
  prove if t == 1.0 { start - (fall * t - bend * t * t) + 5e-5 <= end + 1e-4 }
}

proof fn stays_at_most(least: F64, found: F64, bottom: F64) {
  claim if is_same_depth(found, bottom) and (least <= found or least <= found + 1e-4) {
    is_at_most(least, bottom)
  }
}

proof fn is_whole_run(run: Vector, fraction: F64) {
  claim if fraction == 1.0 { identical(run * fraction, run) }

  // The prover only sees this when the 1 is written out.
  prove identical(run * 1.0, run)
}

proof fn is_deep_enough(least: F64, bottom: F64, tide_height: F64, draft: F64) {
  claim if is_at_most(least, bottom)
      and tide_height.abs() <= 50.0
      and 0.0 <= draft <= 100.0
      and least + tide_height - draft >= 0.0 {
    bottom + tide_height >= draft - 0.001
  }
}
