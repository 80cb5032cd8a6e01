// The algebra behind the claims that the water and the air only take energy from the hull.

part of hull

proof fn pushes_downstream(flow: Vector, normal: Vector, strength: F64) {
  spec across = flow.dot(normal)
  claim if is_within(flow, 200.0) and is_within(normal, 1.0) and 0.0 <= strength <= 1e8 {
    (normal * (strength * across)).dot(flow) >= -0.01
      and is_within(normal * (strength * across), 1e11)
  }

  if is_within(flow, 200.0) and is_within(normal, 1.0) and 0.0 <= strength <= 1e8 {
    prove across * across >= 0.0
  }
}

proof fn takes_energy(ahead: F64, force: Vector, water: Stream) {
  spec point = vec2(0.0, ahead)
  claim if ahead.abs() <= 125.0 and water.is_moderate() { is_within(water.at(point), 200.0) }
  claim if ahead.abs() <= 125.0
      and water.is_moderate()
      and is_within(force, 1e11)
      and force.dot(water.at(point)) >= -0.01 {
    Load.at(point, force).power_in(water) <= 0.1
  }
}
