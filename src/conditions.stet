// The wind and the tide.

import ./motion { Vector, direction }
import ./problems { check }

pub const air_density = 1.225

// In meters a second. Less wind than this is a calm, which has no direction and stirs no sail.
pub const least_wind = 0.1

// The wind and the tide where the boat is now.
pub data Conditions {
  // Where the current flows to, in degrees clockwise from north.
  current_toward: F64 = 0.0,
  // In meters a second.
  current_speed: F64 = 0.0,
}

pub fn Conditions.check(self) {
  check(:bearing, @current_toward)
  check(:current_speed, @current_speed)
}

// Returns the water's velocity over the ground.
pub fn Conditions.current(self) -> Vector { direction(@current_toward) * @current_speed }
