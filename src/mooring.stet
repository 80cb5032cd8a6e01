// Picking up a mooring, and lying to it.

import ./hull { Hull }
import ./logbook { Event }
import ./motion { Load, Motion, Vector, is_position, no_load }
import ./problems { check }

pub data Mooring {
  // Where the buoy is.
  position: Vector,
  // The most meters from the bow at which the crew can catch it.
  reach: F64,
  // She has to be slower than this over the ground, in meters a second.
  speed_limit: F64,
}

// What the crew on the foredeck is told to do. Standing by leaves her as she is, moored or not.
pub type Foredeck = stand_by | pick_up | cast_off

// She's `too_fast` from when the crew tries and can't hold the buoy, until it's caught or passed.
pub type Pickup = free | too_fast | moored

// A miss is logged once the buoy is this many meters out of reach, so that hovering at the edge of
// reach is one miss.
const miss_margin = 1.0

pub spec fn Mooring.is_valid(self) -> Bool {
  is_position(@position) and 0.0 <= @reach <= 1000.0 and 0.0 <= @speed_limit <= 50.0
}

pub fn Mooring.check(self) {
  check(:position, @position.x)
  check(:position, @position.y)
  check(:reach, @reach)
  check(:boat_speed, @speed_limit)
}

// Returns the vector from her bow to the buoy, on the chart.
pub fn Mooring.from_bow(self, hull: Hull, motion: Motion) -> Vector {
  @position - (motion.position + hull.to_bow(motion))
}

// Returns how the pickup stands after a step, and what to log. The distance is from the bow, and
// the speed is over the ground.
pub fn Mooring.tend(
  self,
  pickup: Pickup,
  order: Foredeck,
  distance: F64,
  speed: F64,
) -> (Pickup, Event?) {
  if pickup == :moored {
    return if order == :cast_off { (:free, :cast_off) } else { (:moored, none) }
  }

  if order == :pick_up and distance <= @reach {
    return if speed < @speed_limit { (:moored, :caught_mooring) } else { (:too_fast, none) }
  }

  if pickup == :too_fast and distance > @reach + miss_margin { return (:free, :missed_mooring) }
  (pickup, none)
}

// The pennant's pull for each kilogram of boat, per meter of stretch and per meter a second. A
// heavier boat has a heavier mooring.
const pennant_stiffness = 4.0
const pennant_damping = 2.0

// Returns the pull of the pennant, which is as long as the crew's reach and is made fast at the
// bow.
pub fn Mooring.pennant_load(self, hull: Hull, motion: Motion) -> Load {
  line = motion.aboard(@from_bow(hull, motion))
  stretch = line.length() - @reach
  if stretch <= 0.0 { return no_load }

  toward_buoy = line / line.length()
  stretching = -motion.velocity_of(hull.bow()).dot(toward_buoy)

  // A rope can't push.
  tension = max(0.0, hull.mass * (pennant_stiffness * stretch + pennant_damping * stretching))
  Load.at(hull.bow(), toward_buoy * tension)
}
