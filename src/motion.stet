// How a rigid boat moves on a plane.
//
// On the chart, x is east and y is north. Aboard, x is to starboard and y is ahead, measured from
// the middle of the hull. In both, an angle is in degrees clockwise from y.

import vectors { Vec2, vec2 }

import ./problems { check }

pub type Vector = Vec2<F64>

// Where a boat is, and how she's moving.
pub data Motion {
  // The middle of the hull, in meters east (x) and north (y).
  position: Vector,
  // Where the bow points, in degrees clockwise from north.
  heading: F64,
  // Over the ground, in meters a second east (x) and north (y).
  velocity: Vector,
  // In degrees a second. A turn to starboard is positive.
  turn_rate: F64,
}

// A force in the boat's own directions, in newtons, and its clockwise torque about her middle.
pub data Load { force: Vector, torque: F64 }

pub Load is vector

pub const no_load = Load { force: vec2(0.0, 0.0), torque: 0.0 }

pub fn Load.at(point: Vector, force: Vector) -> Load { Load { force, torque: force.cross(point) } }

// Returns the unit vector that points along an angle.
pub fn direction(angle: F64) -> Vector { vec2(angle.to_radians().sin(), angle.to_radians().cos()) }

// Returns the same angle, from -180 to 180.
pub fn within_half_turn(angle: F64) -> F64 { angle - 360.0 * (angle / 360.0).round() }

// Returns the compass bearing of a line on the chart, from 0 up to 360. It's 0 at no distance.
pub inline fn bearing_of(line: Vector) -> F64 {
  if line.length() == 0.0 { 0.0 } else { line.x.atan2(line.y).to_degrees().floor_mod(360.0) }
}

// Returns the angle that a flow comes from, from -180 to 180.
pub fn angle_from(flow: Vector) -> F64 { (-flow.x).atan2(-flow.y).to_degrees() }

pub spec fn is_position(place: Vector) -> Bool { -1e7 <= place.x <= 1e7 and -1e7 <= place.y <= 1e7 }

pub spec fn Motion.is_valid(self) -> Bool {
  is_position(@position)
    and -1e6 <= @heading <= 1e6
    and 0.0 <= @velocity.length() <= 50.0
    and -720.0 <= @turn_rate <= 720.0
}

pub fn Motion.check(self) {
  check(:position, @position.x)
  check(:position, @position.y)
  check(:bearing, @heading)
  check(:boat_speed, @speed())
  check(:turn_rate, @turn_rate)
}

// Returns the speed over the ground.
pub fn Motion.speed(self) -> F64 { @velocity.length() }

pub fn Motion.stopped(self) -> Motion {
  Motion { ..self, velocity: vec2(0.0, 0.0), turn_rate: 0.0 }
}

// Returns her at rest, a fraction of the way to where a step would take her.
pub fn Motion.stopped_part_way(self, next: Motion, fraction: F64) -> Motion {
  heading = (@heading + within_half_turn(next.heading - @heading) * fraction).floor_mod(360.0)
  Motion { ..@stopped(), position: @position.mix(next.position, fraction), heading }
}

// Turns a vector from the chart's directions into the boat's. It's inline, so that several calls
// can share the sine of her heading.
pub inline fn Motion.aboard(self, vector: Vector) -> Vector {
  ahead = direction(@heading)
  vec2(vector.cross(ahead), vector.dot(ahead))
}

// Turns a vector from the boat's directions into the chart's.
pub fn Motion.on_chart(self, vector: Vector) -> Vector {
  ahead = direction(@heading)
  ahead * vector.y - ahead.perpendicular() * vector.x
}

// How air or water streams past a boat, in her own directions.
pub data Stream { at_middle: Vector, radians_per_second: F64 }

// Returns what the boat feels of air or water that has this velocity over the ground.
pub fn Motion.stream(self, fluid: Vector) -> Stream {
  Stream { at_middle: @aboard(fluid - @velocity), radians_per_second: @turn_rate.to_radians() }
}

// Returns the flow past a point aboard, which includes that point's swing as the boat turns.
pub fn Stream.at(self, point: Vector) -> Vector {
  @at_middle + point.perpendicular() * @radians_per_second
}

// Returns the watts by which a load adds to her energy, as it's measured from a stream.
pub spec fn Load.power_in(self, stream: Stream) -> F64 {
  @torque * stream.radians_per_second - @force.dot(stream.at_middle)
}

// Returns the joules that a load would add to her energy in a stream, if it acted alone and didn't
// change for some seconds.
pub fn Load.energy_added(self, stream: Stream, seconds: F64, mass: F64, inertia: F64) -> F64 {
  mean_velocity = @force * (0.5 * seconds / mass) - stream.at_middle
  mean_turn = @torque * (0.5 * seconds / inertia) + stream.radians_per_second
  (@force.dot(mean_velocity) + @torque * mean_turn) * seconds
}

// Up to about 100 knots, and a turn of 57 degrees a second. It's a limit that bounds the rounding.
pub spec fn Stream.is_moderate(self) -> Bool {
  is_within(@at_middle, 50.0) and @radians_per_second.abs() <= 1.0
}

pub spec fn is_within(vector: Vector, limit: F64) -> Bool {
  vector.x.abs() <= limit and vector.y.abs() <= limit
}

// Returns the velocity over the ground of a point aboard, in the boat's directions.
pub fn Motion.velocity_of(self, point: Vector) -> Vector { -@stream(vec2(0.0, 0.0)).at(point) }

// Returns the motion after a load has acted for a short time.
pub fn Motion.after(self, seconds: F64, load: Load, mass: F64, inertia: F64) -> Motion {
  velocity = @velocity + @on_chart(load.force) * (seconds / mass)
  turn_rate = @turn_rate + (load.torque * seconds / inertia).to_degrees()

  Motion {
    position: @position + velocity * seconds,
    heading: (@heading + turn_rate * seconds).floor_mod(360.0),
    velocity,
    turn_rate,
  }
}
