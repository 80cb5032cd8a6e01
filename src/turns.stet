// Recognizes tacks and gybes, each exactly once.
//
// A turn isn't counted when the bow crosses the wind, since a wavering bow does that many times.
// It's counted when the boat is next sailing, if that's on the other side.

import ./logbook { Event }

// In degrees off the wind. The gap between these two is what absorbs a wavering bow.
const head_to_wind_angle = 20.0
const sailing_angle = 35.0

// The booms stay where they are until the wind is this far round from the bow on the other side,
// which is 15 degrees past the stern.
const gybing_angle = 165.0

pub type Side = port | starboard

pub data Sighting {
  // Where the true wind comes from, from -180 to 180 degrees off the bow. Starboard is positive.
  wind_angle: F64,
  has_headway: Bool,
}

pub fn Sighting.is_in_irons(self) -> Bool { @is_head_to_wind() and not @has_headway }

fn Sighting.is_head_to_wind(self) -> Bool { @wind_angle.abs() < head_to_wind_angle }

fn Sighting.is_sailing(self) -> Bool { @has_headway and @wind_angle.abs() >= sailing_angle }

pub type TurnWatch {
  // The side that the wind comes over, away from the booms.
  pub readonly windward: Side? = none,
  // The side that it came over when she was last sailing.
  pub readonly last_tack: Side? = none,
  // Whether the wind last changed sides across the stern.
  crossed_astern: Bool = false,
  // Whether she has been head to wind since she was last sailing.
  has_luffed: Bool = false,
}

pub fn TurnWatch.new() -> TurnWatch { TurnWatch {} }

// She leaves a mooring on whichever side she likes, and that isn't a turn.
pub fn TurnWatch.forget_tack(edit self) { @last_tack = none }

// Returns the turn that has just ended, if any.
pub fn TurnWatch.observe(edit self, sighting: Sighting) -> Event? {
  side = windward_side(@windward, sighting.wind_angle)
  if @windward != side { @crossed_astern = sighting.wind_angle.abs() > 90.0 }
  @windward = side

  if sighting.is_head_to_wind() { @has_luffed = true }
  if not sighting.is_sailing() { return none }

  turn = @turn_ending_on(side)
  (@last_tack, @has_luffed) = (side, false)
  turn
}

fn TurnWatch.turn_ending_on(self, side: Side) -> Event? {
  last_tack = try @last_tack
  if side != last_tack {
    return if @crossed_astern { :gybed(side) } else { :tacked(side) }
  }

  if @has_luffed { :failed_tack(side) } else { none }
}

fn windward_side(before: Side?, wind_angle: F64) -> Side {
  if wind_angle.abs() > gybing_angle and before is some(side) { return side }
  if wind_angle < 0.0 { :port } else { :starboard }
}
