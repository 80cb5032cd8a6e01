// The algebra behind the claims that a sail never pulls toward its wind.

part of sail

proof fn is_a_fraction(low: F64, at: F64, high: F64) {
  claim if 0.0 <= low <= at < high <= 180.0 { 0.0 <= (at - low) / (high - low) <= 1.0 }
}

proof fn is_between(a: F64, b: F64, part: F64) {
  spec mixed = a + (b - a) * part
  claim if a.abs() <= 5.0 and b.abs() <= 5.0 and 0.0 <= part <= 1.0 {
    mixed.abs() <= 6.0 and (a < 0.0 or b < 0.0 or mixed >= -1e-13)
  }
}

proof fn attacks_are_in_range(sail: Sail) {
  spec rows = sail.coefficients
  claim if sail.is_valid() {
    every i in 0..rows.size { 0.0 <= rows[i].attack <= 180.0 }
  }
}

proof fn pushes_downwind(flow: Vector, lift: F64, drag: F64, sign: F64, area: F64, hoist: F64) {
  spec push = flow * drag - flow.perpendicular() * (lift * sign)
  spec strength = 0.5 * air_density * area * hoist * flow.length()
  spec is_in_range = is_within(flow, 200.0)
    and lift.abs() <= 6.0
    and -1e-13 <= drag <= 6.0
    and sign.abs() <= 1.0
    and 0.0 <= area <= 1e4
    and 0.0 <= hoist <= 1.0
  claim if is_in_range { (push * strength).dot(flow) >= -0.1 }

  // Lift is square to the flow, which leaves the drag, and that's never negative.
  prove if is_in_range { push.dot(flow) >= -2e-8 }
}
