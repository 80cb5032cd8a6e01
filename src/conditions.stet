// The wind and the tide.

import ./motion { Vector, angle_from, direction }
import ./problems { check }

pub const air_density = 1.225

// In meters a second. Less wind than this is a calm, which has no direction and stirs no sail.
pub const least_wind = 0.1

// Returns where a wind comes from, from -180 to 180 degrees by the compass, or none in a calm.
pub fn source_of(wind: Vector) -> F64? {
  if wind.length() < least_wind { none } else { angle_from(wind) }
}

// The wind and the tide where the boat is now.
pub data Conditions {
  // Where the wind comes from, in degrees clockwise from north.
  wind_from: F64 = 0.0,
  // In meters a second over the ground, at a height of 10 m.
  wind_speed: F64 = 0.0,
  // Where the current flows to, in degrees clockwise from north.
  current_toward: F64 = 0.0,
  // In meters a second.
  current_speed: F64 = 0.0,
  // In meters above the chart's datum.
  tide_height: F64 = 0.0,
}

pub spec fn Conditions.is_valid(self) -> Bool {
  -1e6 <= @wind_from <= 1e6
    and 0.0 <= @wind_speed <= 50.0
    and -1e6 <= @current_toward <= 1e6
    and 0.0 <= @current_speed <= 10.0
    and -50.0 <= @tide_height <= 50.0
}

pub fn Conditions.check(self) {
  check(:bearing, @wind_from)
  check(:wind_speed, @wind_speed)
  check(:bearing, @current_toward)
  check(:current_speed, @current_speed)
  check(:tide_height, @tide_height)
}

// Returns the water's velocity over the ground.
pub fn Conditions.current(self) -> Vector { direction(@current_toward) * @current_speed }

// Returns the air's velocity relative to the water. Sailors call this the true wind.
pub fn Conditions.wind_over_water(self) -> Vector {
  direction(@wind_from) * -@wind_speed - @current()
}

// Returns the air's velocity over the ground, where the sea's friction has left a fraction of the
// true wind.
pub fn Conditions.slowed_wind(self, fraction: F64) -> Vector {
  @current() + @wind_over_water() * fraction
}
