test "angles go clockwise from north" {
  for (angle, expected) in [
    (0.0, vec2(0.0, 1.0)),
    (90.0, vec2(1.0, 0.0)),
    (-150.0, vec2(-0.5, -(0.75.sqrt()))),
  ] {
    expect (direction(angle) - expected).length() < 1e-15
    expect angle_from(-expected).is_near(angle, 1e-12)
  }
}

type Bearing = F64 where -1e6 <= it <= 1e6

// The prover can't follow a sine, so the claims about the rudder suppose this.
test "a direction is a unit vector" (angle: Bearing) {
  unit = direction(angle)
  expect unit.x.abs() <= 1.0 and unit.y.abs() <= 1.0 and unit.length().is_near(1.0, 1e-15)
}
