// How one sail sets in the wind that it feels, and what force it makes.

part sail_lemmas

import vectors { vec2 }

import ./conditions { air_density, least_wind }
import ./motion { Load, Vector, angle_from, direction, is_within, within_half_turn }
import ./problems { Problem, check }
import ./turns { Side }

// A sail's coefficients of lift and drag at an angle of attack in degrees.
pub data SailRow { attack: F64, lift: F64, drag: F64 }

// Lengths are in meters.
pub data Sail {
  // In square meters.
  area: F64,
  // How far ahead of the middle of the hull it pivots, at the mast or on its stay.
  pivot_ahead: F64,
  // How far its center of effort is from that pivot, along the boom or the foot.
  center_aft: F64,
  // The height of its center of effort above the water.
  center_height: F64,
  // It flaps when it meets the wind at fewer degrees than this.
  luff_angle: F64,
  // Rises from an attack of 0 to one of 180, with no lift at either end.
  coefficients: List<SailRow>,
}

// A free sail blows out to leeward. A held one is pushed out to one side, as when the crew backs
// the jib or sets it wing and wing.
pub type Hold = free | to_port | to_starboard

pub data Trim {
  // How far the sheet lets the sail out, from 0 to 90 degrees off the centerline.
  sheet: F64,
  // How much of the sail is set, from 0 when it's lowered to 1.
  hoist: F64 = 1.0,
  hold: Hold = :free,
}

// Which side her free booms are on. Each keeps away from `windward`, even by the lee, while the
// wind that it feels is more than `aft_of` degrees off the bow. With no side, they just blow out.
pub data BoomSide { windward: Side, aft_of: F64 }

// Whether a boom keeps to a side, if at all, only with the wind within 15 degrees of the stern.
pub spec fn is_only_kept_astern(boom_side: BoomSide?) -> Bool {
  boom_side is not some(side) or side.aft_of >= 165.0
}

// What a sail feels and does. Angles are in degrees, and are positive to starboard.
pub data SailState {
  // Where the wind on this sail comes from, measured from the bow.
  wind_angle: F64,
  // In meters a second.
  wind_speed: F64,
  // Where the boom or the clew points, measured from straight aft.
  boom_angle: F64,
  // From 0 when it's full, lowered or becalmed, to 1 when it streams like a flag.
  flapping: F64,
  // Its force in newtons, to starboard (x) and ahead (y).
  force: Vector,
}

// Whether it stands out on the side that its wind comes from, more than 15 degrees from the stern.
pub spec fn SailState.is_to_windward(self) -> Bool {
  @boom_angle > 0.0 and 0.0 < @wind_angle < 165.0
    or @boom_angle < 0.0 and -165.0 < @wind_angle < 0.0
}

pub spec fn are_to_leeward(states: [SailState], trims: [Trim]) -> Bool {
  states.size == trims.size
    and every i, state in states { trims[i].hold != :free or not state.is_to_windward() }
}

pub spec fn Sail.is_valid(self) -> Bool {
  rows = @coefficients
  [first, .., last] = rows else return false
  0.0 <= @area <= 1e4
    and -100.0 <= @pivot_ahead <= 100.0
    and 0.0 <= @center_aft <= 100.0
    and 0.0 <= @center_height <= 100.0
    and 0.0 <= @luff_angle <= 90.0
    and first.attack == 0.0
    and first.lift == 0.0
    and last.attack == 180.0
    and last.lift == 0.0
    and (every row in rows { -5.0 <= row.lift <= 5.0 and 0.0 <= row.drag <= 5.0 })
    and every i in 1..rows.size { rows[i - 1].attack < rows[i].attack }
}

pub fn Sail.check(self) fails Problem {
  claim succeeds == @is_valid()

  check(:area, @area)
  check(:place_aboard, @pivot_ahead)
  check(:size_of_rig, @center_aft)
  check(:size_of_rig, @center_height)
  check(:sail_angle, @luff_angle)
  for row in @coefficients {
    check(:lift, row.lift)
    check(:drag, row.drag)
  }

  // A sail that's edge on to the wind has no side to lift toward.
  [first, .., last] = @coefficients else fail :bad_sail_table
  if (first.attack, first.lift, last.attack, last.lift) != (0.0, 0.0, 180.0, 0.0) {
    fail :bad_sail_table
  }

  for i in 1..@coefficients.size {
    if not @coefficients[i - 1].attack < @coefficients[i].attack { fail :bad_sail_table }
  }
}

pub spec fn Trim.is_valid(self) -> Bool { 0.0 <= @sheet <= 90.0 and 0.0 <= @hoist <= 1.0 }

pub fn Trim.check(self) {
  check(:sail_angle, @sheet)
  check(:hoist, @hoist)
}

// Returns the place aboard where the sail's wind is measured.
pub fn Sail.middle(self) -> Vector { vec2(0.0, @pivot_ahead - @center_aft) }

fn Sail.coefficients_at(self, attack: F64) -> (F64, F64) {
  claim if @is_valid() {
    result.0.abs() <= 6.0 and -1e-13 <= result.1 <= 6.0 and attack >= 0.0
  }

  next = @coefficients.partition_point(row => row.attack <= attack)
  below = @coefficients[next - 1]
  above = @coefficients.get(next) else return (below.lift, below.drag)
  part = (attack - below.attack) / (above.attack - below.attack)
  proof attacks_are_in_range(self)
  proof is_a_fraction(below.attack, attack, above.attack)
  proof is_between(below.lift, above.lift, part)
  proof is_between(below.drag, above.drag, part)
  (below.lift + (above.lift - below.lift) * part, below.drag + (above.drag - below.drag) * part)
}

// A sheet can only pull, so a free sail streams with the wind until the sheet stops it. With the
// wind aft it stays out on its side, until the boat gybes.
fn Trim.boom_angle(self, wind_angle: F64, boom_side: BoomSide?) -> F64 {
  match @hold {
    :free if boom_side is some(side) and wind_angle.abs() > side.aft_of => if side.windward
        == :port {
      @sheet
    } else {
      -@sheet
    }
    :free => (-wind_angle).clamp(-@sheet, @sheet)
    :to_port => -@sheet
    :to_starboard => @sheet
  }
}

fn Sail.flapping(self, attack: F64) -> F64 {
  off_edge = min(attack, 180.0 - attack)
  if off_edge < @luff_angle { 1.0 - off_edge / @luff_angle } else { 0.0 }
}

// Returns how the sail sets when the air flows past it like this.
pub fn Sail.set_in(self, flow: Vector, trim: Trim, boom_side: BoomSide?) -> SailState {
  // **No engine.** However it's trimmed, it never pulls toward the wind that it feels.
  claim if @is_valid() and trim.is_valid() and is_within(flow, 200.0) {
    result.force.dot(flow) >= -0.1
  }

  claim if trim.is_valid() and trim.hold == :free and is_only_kept_astern(boom_side) {
    not result.is_to_windward()
  }

  wind_angle = angle_from(flow)
  wind_speed = flow.length()
  boom_angle = trim.boom_angle(wind_angle, boom_side)
  attack = within_half_turn(wind_angle + boom_angle)

  (lift, drag) = @coefficients_at(attack.abs())
  push = flow * drag - flow.perpendicular() * (lift * attack.sign())
  force = push * (0.5 * air_density * @area * trim.hoist * wind_speed)
  proof pushes_downwind(flow, lift, drag, attack.sign(), @area, trim.hoist)

  is_in_wind = trim.hoist > 0.0 and wind_speed >= least_wind
  flapping = if is_in_wind { @flapping(attack.abs()) } else { 0.0 }
  SailState { wind_angle, wind_speed, boom_angle, flapping, force }
}

// The force acts out along the boom, so an eased mainsail turns the bow toward the wind.
pub fn Sail.load(self, state: SailState) -> Load {
  center = vec2(0.0, @pivot_ahead) + direction(180.0 - state.boom_angle) * @center_aft
  Load.at(center, state.force)
}
