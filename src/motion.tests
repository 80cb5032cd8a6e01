test "angles go clockwise from north" {
  for (angle, expected) in [
    (0.0, vec2(0.0, 1.0)),
    (90.0, vec2(1.0, 0.0)),
    (-150.0, vec2(-0.5, -(0.75.sqrt()))),
  ] {
    expect (direction(angle) - expected).length() < 1e-15
    expect angle_from(-expected).is_near(angle, 1e-12)
  }
}

type Bearing = F64 where -1e6 <= it <= 1e6

// The prover can't follow a sine, so the claims about the rudder suppose this.
test "a direction is a unit vector" (angle: Bearing) {
  unit = direction(angle)
  expect unit.x.abs() <= 1.0 and unit.y.abs() <= 1.0 and unit.length().is_near(1.0, 1e-15)
}

test "the energy that a load adds is what she has after the step, less what she had" {
  (current, mass, inertia) = (vec2(1.0, -2.0), 100.0, 300.0)
  start = Motion {
    position: vec2(0.0, 0.0),
    heading: 70.0,
    velocity: vec2(3.0, 1.0),
    turn_rate: 20.0,
  }

  load = Load {
    force: vec2(each(-9000.0, 400.0), each(-500.0, 700.0)),
    torque: each(-8000.0, 900.0),
  }

  energies = [start, start.after(0.1, load, mass, inertia)].map(motion => {
    speed = (motion.velocity - current).length()
    0.5 * (mass * speed.powi(2) + inertia * motion.turn_rate.to_radians().powi(2))
  })

  added = load.energy_added(start.stream(current), 0.1, mass, inertia)
  expect added.is_near(energies[1] - energies[0], 1e-9)
}

test "a bearing goes clockwise from north, and is 000 at no distance" {
  angle = each(0.0, 30.0, 90.0, 180.0, 270.0, 359.0)
  expect bearing_of(direction(angle) * 7.0).is_near(angle, 1e-9)

  // A negative zero would print as "-00".
  expect bearing_of(vec2(each(0.0, -0.0, -1e-300), each(0.0, -0.0, 1.0))).bits() == 0
}
