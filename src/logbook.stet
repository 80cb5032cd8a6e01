// The log of maneuvers.

import ./motion { Vector }
import ./turns { Side }

pub type Event =
  // The side is the one that the wind comes over afterward.
  | tacked(Side)
  | gybed(Side)
  // She came head to wind, and then sailed off on the same side as before. A shot at the mooring
  // in that time excuses it.
  | failed_tack(Side)
  | ran_aground
  | floated_off
  | caught_mooring
  // The crew had the buoy within reach, but she was too fast.
  | missed_mooring
  | cast_off

pub data Entry {
  // In seconds since the boat was made.
  time: F64,
  event: Event,
  position: Vector,
  speed_over_ground: F64,
}
