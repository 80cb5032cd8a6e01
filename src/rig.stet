// Finds the wind that's felt on each of a boat's sails.

import ./conditions { Conditions }
import ./motion { Load, Motion, no_load }
import ./problems { Problem }
import ./sail { Sail, SailState, Trim }
import ./turns { Side }

pub type Rig { sails: List<Rigged> }

// The fraction is of the wind at 10 m, and is what blows at this sail's height.
type Rigged { sail: Sail, wind_fraction: F64 }

pub fn Rig.new(sails: [Sail]) -> Rig {
  for sail in sails { sail.check() }
  Rig {
    sails: sails.map(sail => Rigged { sail, wind_fraction: wind_fraction(sail.center_height) }),
  }
}

// The sea's friction slows the wind near the surface.
fn wind_fraction(height: F64) -> F64 { (height / 10.0).pow(0.11) }

pub fn Rig.check_trims(self, trims: [Trim]) fails Problem {
  if trims.size != @sails.size { fail :wrong_trim_count }
  for trim in trims { trim.check() }
}

// Returns how each sail sets.
pub fn Rig.set(
  self,
  motion: Motion,
  conditions: Conditions,
  trims: [Trim],
  windward: Side? = none,
) -> List<SailState> {
  List.filled_by(@sails.size, i => {
    Rigged { sail, wind_fraction } = @sails[i]
    air = motion.stream(conditions.slowed_wind(wind_fraction))
    sail.set_in(air.at(sail.middle()), trims[i], windward)
  })
}

pub fn Rig.load(self, states: [SailState]) -> Load {
  var total = no_load
  for i, rigged in @sails { total += rigged.sail.load(states[i]) }
  total
}
