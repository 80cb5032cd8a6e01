// What the student does.

import ./mooring { Foredeck }
import ./sail { Trim }

pub data Controls {
  // The blade's angle in degrees. With headway, a positive one turns her to starboard.
  rudder: F64 = 0.0,
  // One for each sail, in the order that the boat was given them.
  trims: List<Trim>,
  foredeck: Foredeck = :stand_by,
}
