// Finds the wind that's felt on each of a boat's sails.

import ./conditions { Conditions }
import ./motion { Load, Motion, no_load }
import ./problems { Problem }
import ./sail { BoomSide, Sail, SailState, Trim, are_to_leeward, is_only_kept_astern }

pub type Rig { sails: List<Rigged> }

// The fraction is of the wind at 10 m, and is what blows at this sail's height.
type Rigged { sail: Sail, wind_fraction: F64 }

pub spec fn Rig.sail_count(self) -> Int { @sails.size }

pub fn Rig.new(sails: [Sail]) -> Rig {
  claim succeeds == every sail in sails { sail.is_valid() }
  claim if succeeds { result.sail_count() == sails.size }

  for sail in sails { sail.check() }
  Rig {
    sails: sails.map(sail => Rigged { sail, wind_fraction: wind_fraction(sail.center_height) }),
  }
}

// The sea's friction slows the wind near the surface.
fn wind_fraction(height: F64) -> F64 { (height / 10.0).pow(0.11) }

pub fn Rig.check_trims(self, trims: [Trim]) fails Problem {
  claim succeeds == (trims.size == @sail_count() and every trim in trims { trim.is_valid() })
  claim never fails Problem.runaway

  if trims.size != @sails.size { fail :wrong_trim_count }
  for trim in trims { trim.check() }
}

// Returns how each sail sets.
pub fn Rig.set(
  self,
  motion: Motion,
  conditions: Conditions,
  trims: [Trim],
  boom_side: BoomSide?,
) -> List<SailState> {
  spec are_trims_valid = trims.size == @sail_count() and every trim in trims { trim.is_valid() }
  claim if are_trims_valid and is_only_kept_astern(boom_side) { are_to_leeward(result, trims) }

  flows = @sails.map(rigged => {
    motion.stream(conditions.slowed_wind(rigged.wind_fraction)).at(rigged.sail.middle())
  })

  var states =
    List.filled_by(@sails.size, i => { @sails[i].sail.set_in(flows[i], trims[i], boom_side) })

  for i, rigged in @sails {
    shadow = @shadow_on(i, states, trims)
    if shadow > 0.0 {
      states[i] = rigged.sail.set_in(flows[i] * (1.0 - shadow), trims[i], boom_side)
    }
  }

  states
}

// A sail's shadow begins when the wind is this many degrees off the bow, and dead downwind it takes
// this fraction of the wind.
const shadow_angle = 135.0
const deepest_shadow = 0.7

// Returns the fraction of its wind that a sail loses to one that's behind it on the same side.
fn Rig.shadow_on(self, index: Size, states: [SailState], trims: [Trim]) -> F64 {
  (sail, state) = (@sails[index].sail, states[index])
  alignment = (state.wind_angle.abs() - shadow_angle) / (180.0 - shadow_angle)
  area = sail.area * trims[index].hoist
  if alignment <= 0.0 or area == 0.0 { return 0.0 }

  var covered = 0.0
  for i, other in @sails {
    boom_angle = states[i].boom_angle
    if other.sail.pivot_ahead < sail.pivot_ahead and boom_angle * state.boom_angle > 0.0 {
      covered = max(covered, other.sail.area * trims[i].hoist * boom_angle.to_radians().sin().abs())
    }
  }

  deepest_shadow * alignment * min(covered / area, 1.0)
}

pub fn Rig.load(self, states: [SailState]) -> Load {
  var total = no_load
  for i, rigged in @sails { total += rigged.sail.load(states[i]) }
  total
}

// Returns the most watts that the sails' forces could take from a wind that has this speed at 10 m.
pub fn Rig.most_power(self, states: [SailState], wind_speed: F64) -> F64 {
  var total = 0.0
  for i, rigged in @sails {
    total += states[i].force.length() * wind_speed * rigged.wind_fraction
  }

  total
}
