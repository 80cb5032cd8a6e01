// Judges a shot at the mooring, and steers one for a forecast.

part shot_rules

import ./clock { step_time }
import ./mooring { Mooring }
import ./motion { Motion, Vector, bearing_of, within_half_turn }

// She has left the buoy behind once her bow is this many meters beyond both the reach and her
// nearest.
const leaving_margin = 1.0

// For this long after the call she can go away from the buoy, until she first comes nearer.
const rounding_time = 30s
const longest_shot = 300s

// The boat at a moment of a shot.
pub data Fix {
  // In seconds since the boat was made.
  time: F64,
  motion: Motion,
  speed_over_ground: F64,
  // In meters from her bow to the buoy.
  distance: F64,
  // From her bow to the buoy, from 0 up to 360 degrees clockwise from north. It's 0 at no distance.
  bearing: F64,
}

pub type Verdict =
  | caught
  | aground
  // She was within reach and slow enough, but the crew wasn't picking up.
  | untried
  // She came within reach, but was never slow enough there.
  | too_fast
  // At her nearest, the buoy bore less than 45 degrees from where it had at the call.
  | short
  | wide
  | given_up

// A shot that has ended.
pub data Shot {
  verdict: Verdict,
  // In seconds since the boat was made.
  end_time: F64,
  call: Fix,
  // The earliest fix with the least distance, among the call and the end of each step.
  nearest: Fix,
}

// A shot that's under way.
pub type Approach {
  pub readonly call: Fix,
  nearest: Fix,
  // From her bow to the buoy, at the latest fix.
  distance: F64,
  pub readonly lasted: Duration = 0s,
  // Whether any step has brought her bow nearer than it was before that step.
  has_closed: Bool = false,
  // Whether any step has ended within reach, and whether one of those was slow enough too.
  was_in_reach: Bool = false,
  could_have_caught: Bool = false,
}
  claim @lasted >= 0s

pub fn Approach.new(call: Fix) -> Approach {
  Approach { call, nearest: call, distance: call.distance }
}

// Takes the fix at the end of each step. Returns the verdict, if that step ends the shot.
pub fn Approach.observe(
  edit self,
  fix: Fix,
  mooring: Mooring,
  is_moored: Bool,
  is_aground: Bool,
) -> Verdict? {
  is_leaving = fix.distance > @distance
    and fix.distance > mooring.reach + leaving_margin
    and fix.distance > @nearest.distance + leaving_margin

  if fix.distance < @distance { @has_closed = true }
  if fix.distance < @nearest.distance { @nearest = fix }
  if fix.distance <= mooring.reach {
    @was_in_reach = true
    if fix.speed_over_ground < mooring.speed_limit { @could_have_caught = true }
  }

  @distance = fix.distance
  @lasted += step_time

  if is_moored { return :caught }
  if is_aground { return :aground }
  has_had_room = @has_closed or @lasted > rounding_time
  if is_leaving and has_had_room or @lasted >= longest_shot { @kind_of_miss() } else { none }
}

// The same call, in a form that a claim can make.
pub fn Approach.after(
  self,
  fix: Fix,
  mooring: Mooring,
  is_moored: Bool,
  is_aground: Bool,
) -> (Approach, Verdict?) {
  var approach = copy self
  verdict = approach.observe(fix, mooring, is_moored, is_aground)
  (approach, verdict)
}

fn Approach.kind_of_miss(self) -> Verdict {
  if @could_have_caught { return :untried }
  if @was_in_reach { return :too_fast }
  if within_half_turn(@nearest.bearing - @call.bearing).abs() < 45.0 { :short } else { :wide }
}

pub fn Approach.ended(self, verdict: Verdict, end_time: F64) -> Shot {
  Shot { verdict, end_time, call: @call, nearest: @nearest }
}

// Returns the rudder's angle that a forecast supposes for her next step.
pub fn rudder_to_round_up(motion: Motion, buoy: Vector) -> F64 {
  // Dead astern is always -180 degrees, which `within_half_turn` doesn't promise.
  error = (bearing_of(buoy - motion.position) - motion.heading + 180.0).floor_mod(360.0) - 180.0
  (3.0 * (error - motion.turn_rate)).clamp(-30.0, 30.0)
}
