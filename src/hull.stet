// What the water and the air do to the hull.

part hull_lemmas

import vectors { vec2 }

import ./conditions { air_density }
import ./motion { Load, Motion, Stream, Vector, direction, is_within, no_load }
import ./problems { Problem, check }

const water_density = 1025.0

// The force in newtons that it takes to tow the hull straight ahead at a speed in meters a second.
pub data ResistanceRow { speed: F64, force: F64 }

pub data Hull {
  // In kilograms, with her crew and the water that she drags along.
  mass: F64,
  // From bow to stern, in meters.
  length: F64,
  // In meters. She's taken to draw this much along her whole length.
  draft: F64,
  // The underwater profile as it's seen from the side, without the rudder, in square meters.
  keel_area: F64,
  // How far the center of that profile is ahead of the middle of the hull, in meters.
  keel_ahead: F64,
  // In square meters. The rudder hangs at the stern.
  rudder_area: F64,
  // The drag area of her topsides, spars and rigging, in square meters.
  windage_area: F64,
  // Begins with a row of zeros. Past the last row, the force grows with the square of the speed.
  resistance: List<ResistanceRow>,
}

pub spec fn Hull.is_valid(self) -> Bool {
  rows = @resistance
  50.0 <= @mass <= 1e7
    and 1.0 <= @length <= 100.0
    and 0.0 <= @draft <= 100.0
    and -100.0 <= @keel_ahead <= 100.0
    and 0.0 <= @keel_area <= 1e4
    and 0.0 <= @rudder_area <= 1e4
    and 0.0 <= @windage_area <= 1e4
    and rows.size >= 2
    and rows[0].speed == 0.0
    and rows[0].force == 0.0
    and (every row in rows { 0.0 <= row.speed <= 50.0 and 0.0 <= row.force <= 1e9 })
    and every i in 1..rows.size { rows[i - 1].speed < rows[i].speed and rows[i].force > 0.0 }
}

pub fn Hull.check(self) fails Problem {
  claim succeeds == @is_valid()

  check(:mass, @mass)
  check(:length, @length)
  check(:draft, @draft)
  check(:area, @keel_area)
  check(:place_aboard, @keel_ahead)
  check(:area, @rudder_area)
  check(:area, @windage_area)
  for row in @resistance {
    check(:boat_speed, row.speed)
    check(:resistance, row.force)
  }

  rows = @resistance
  if rows.size < 2 or rows[0].speed != 0.0 or rows[0].force != 0.0 { fail :bad_resistance_table }
  for i in 1..rows.size {
    if rows[i].speed <= rows[i - 1].speed or rows[i].force == 0.0 { fail :bad_resistance_table }
  }
}

pub fn Hull.bow(self) -> Vector { vec2(0.0, @length * 0.5) }
fn Hull.stern(self) -> Vector { vec2(0.0, @length * -0.5) }

// Returns the vector from her middle to her bow, on the chart.
pub fn Hull.to_bow(self, motion: Motion) -> Vector { direction(motion.heading) * @bow().y }

// Returns her moment of inertia in a turn. A yacht's radius of gyration is about a quarter of her
// length, and the water that swings with her adds a little.
pub fn Hull.inertia(self) -> F64 { @mass * (0.28 * @length).powi(2) }

fn Hull.resistance_at(self, speed: F64) -> F64 {
  next = @resistance.partition_point(row => row.speed <= speed)
  below = @resistance[next - 1]
  above = @resistance.get(next) else return below.force * (speed / below.speed).powi(2)
  below.force + (above.force - below.force) * ((speed - below.speed) / (above.speed - below.speed))
}

// Returns the force on a flat blade whose face looks along `normal`. Water that runs along the
// blade makes it bite, by `lift_slope`. Without that it only has the drag of a plate.
fn blade_force(flow: Vector, normal: Vector, area: F64, lift_slope: F64) -> Vector {
  // **No engine.** A blade never pushes upstream.
  claim if is_within(flow, 200.0)
      and is_within(normal, 1.0)
      and 0.0 <= area <= 100.0
      and 0.0 <= lift_slope <= 3.0 {
    result.dot(flow) >= -0.01 and is_within(result, 1e11)
  }

  across = flow.dot(normal)
  along = flow.cross(normal)
  grip = lift_slope * along.abs() + plate_drag * across.abs()
  proof pushes_downstream(flow, normal, 0.5 * water_density * area * grip)
  normal * (0.5 * water_density * area * grip * across)
}

const plate_drag = 1.1
const keel_lift_slope = 1.0
const rudder_lift_slope = 2.2

// The keel is taken in strips, at these fractions of the hull's length from its center. They meet
// the water differently as she swings, which is what makes a long keel slow to turn.
const keel_strips = [-0.21, -0.07, 0.07, 0.21]

// Returns the hull's resistance, and the keel's hold against leeway and turning.
pub fn Hull.water_load(self, water: Stream) -> Load {
  along = water.at_middle.y
  var load = Load { force: vec2(0.0, @resistance_at(along.abs()).copysign(along)), torque: 0.0 }

  strip_area = @keel_area / F64(keel_strips.size)
  for fraction in keel_strips {
    point = vec2(0.0, @keel_ahead + fraction * @length)
    force = blade_force(water.at(point), vec2(1.0, 0.0), strip_area, keel_lift_slope)
    load += Load.at(point, force)
  }

  load
}

// Returns the flow past the rudder. The stern's swing is part of it.
pub fn Hull.flow_at_rudder(self, water: Stream) -> Vector {
  claim if @is_valid() and water.at_middle == vec2(0.0, 0.0) and water.radians_per_second == 0.0 {
    result == vec2(0.0, 0.0)
  }

  water.at(@stern())
}

// Returns what the rudder does at an angle. A positive one turns her to starboard when she has
// headway, and to port when she has sternway.
pub fn Hull.rudder_load(self, water: Stream, angle: F64) -> Load {
  // **Steerage.**
  claim if @flow_at_rudder(water) == vec2(0.0, 0.0) { identical(result, no_load) }

  // **No engine.** At no angle does it add to her energy through the water.
  claim if @is_valid()
      and @rudder_area <= 100.0
      and water.is_moderate()
      and is_within(direction(90.0 - angle), 1.0) {
    result.power_in(water) <= 0.1
  }

  flow = @flow_at_rudder(water)
  if flow == vec2(0.0, 0.0) { return no_load }
  force = blade_force(flow, direction(90.0 - angle), @rudder_area, rudder_lift_slope)
  proof takes_energy(@stern().y, force, water)
  Load.at(@stern(), force)
}

// The fraction of the wind at 10 m that blows on the hull and spars.
pub const wind_fraction_on_deck = 0.8

// The mast and the high bow put the windage forward, so with no way on her bow blows off.
pub fn Hull.windage_load(self, air: Stream) -> Load {
  // **No engine.**
  claim if @is_valid() and air.is_moderate() { result.power_in(air) <= 0.1 }

  center = vec2(0.0, 0.15 * @length)
  flow = air.at(center)
  force = flow * (0.5 * air_density * @windage_area * flow.length())
  proof takes_energy(center.y, force, air)
  Load.at(center, force)
}
