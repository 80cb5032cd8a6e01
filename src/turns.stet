// Recognizes tacks and gybes, each exactly once.
//
// A turn isn't counted when the bow crosses the wind, since a wavering bow does that many times.
// It's counted when the boat is next sailing, if that's on the other side.

part turn_rules

import ./clock { step_time }
import ./conditions { Conditions, source_of }
import ./logbook { Event }

// In degrees off the wind. Between these two she's either wavering or pinching. It's pinching, and
// so she's sailing, once her sails have drawn for this long on one side.
const head_to_wind_angle = 20.0
const sailing_angle = 35.0
const pinching_time = 15s

// The booms stay where they are until the wind is this far round from the bow on the other side,
// which is 15 degrees past the stern.
pub const gybing_angle = 165.0

// A new try's wind is different if it has moved by more degrees than this. The extra is for
// rounding, so that a change of just 5 degrees never counts.
const same_wind_angle = 5.0 + 1e-9

pub type Side = port | starboard

pub data Sighting {
  // Where the true wind comes from, from -180 to 180 degrees off the bow. Starboard is positive.
  wind_angle: F64,
  // The same by the compass, from -180 to 180 degrees clockwise from north.
  wind_from: F64,
  has_headway: Bool,
  // Whether her sails' forces, added up, pull her ahead.
  is_pulled_ahead: Bool,
}

pub fn Sighting.is_stopped_head_to_wind(self) -> Bool { @is_head_to_wind() and not @has_headway }

fn Sighting.is_head_to_wind(self) -> Bool { @wind_angle.abs() < head_to_wind_angle }

fn Sighting.is_plainly_sailing(self) -> Bool { @has_headway and @wind_angle.abs() >= sailing_angle }

fn Sighting.is_drawing(self) -> Bool {
  @has_headway and @is_pulled_ahead and not @is_head_to_wind()
}

pub type TurnWatch {
  // The side that the wind comes over, away from the booms.
  windward: Side? = none,
  // How far round that side from the bow it was, at the last step that had a wind. By the lee,
  // that's more than 180 degrees.
  off_bow: F64 = 0.0,
  // Where it came from then, by the compass.
  wind_from: F64? = none,
  // The side that it came over when she was last sailing.
  last_tack: Side? = none,
  // Whether the wind has crossed her stern since she was last sailing, and hasn't crossed it back.
  crossed_astern: Bool = false,
  // Whether she has been head to wind since she was last sailing.
  has_luffed: Bool = false,
  // Whether a shot at the mooring has been under way since she was last sailing.
  is_excused: Bool = false,
  // How long her sails have drawn on this side without a break, up to `pinching_time`.
  drawing_time: Duration = 0s,
  // Whether she has been put back for another try, and has had no wind since.
  is_put_back: Bool = false,
}
  claim 0s <= @drawing_time <= pinching_time

// She gets a new watch whenever she starts over: at launching, on casting off, and when a new try
// has a different wind. It's on no tack, so the first side that she sails on isn't a turn.
pub fn TurnWatch.new() -> TurnWatch { TurnWatch {} }

// A shot at the mooring is a luff that she means. So when she's next sailing, it's no failed tack.
pub fn TurnWatch.excuse_luff(edit self) { @is_excused = true }

// Returns the watch for another try from here, which may be in a different wind.
pub fn TurnWatch.put_back(self) -> TurnWatch { TurnWatch { ..self, is_put_back: true } }

// Whether a new try's first wind isn't the one that she last had before the call.
fn TurnWatch.is_different_wind(self, wind_from: F64?) -> Bool {
  @wind_from is some(before)
    and wind_from is some(now)
    and same_wind_angle < (now - before).abs() < 360.0 - same_wind_angle
}

// Returns the side that her booms keep away from. There's none until a new boat has had a wind, or
// as a new try begins in a different one.
pub fn TurnWatch.windward_in(self, conditions: Conditions) -> Side? {
  if @is_put_back and @is_different_wind(source_of(conditions.wind_over_water())) { return none }
  @windward
}

// Takes each step's sighting, which is none in a calm. Returns the turn that has just ended, if
// any.
pub fn TurnWatch.observe(edit self, seen: Sighting?) -> Event? {
  // **One turn, one entry.**
  claim (result is some(:tacked(_) | :gybed(_))) == @has_turned_since(old self)

  // She remembers her last wind, through any calm.
  claim identical(@wind_from, seen?.wind_from else old @wind_from)

  // Wavering within 15 degrees of dead downwind doesn't take her off the tack that she's on.
  claim if seen is some(it)
      and it.wind_angle.abs() > 165.0
      and not @has_different_wind_since(old self)
      and old (@last_tack is not none and @windward == @last_tack) {
    @last_tack == old @last_tack and @windward == old @windward
  }

  sighting = seen else {
    @drawing_time = 0s
    return none
  }

  if @is_put_back and @is_different_wind(sighting.wind_from) {
    self = @started_over_on(side_of(sighting.wind_angle))
  }

  (@wind_from, @is_put_back) = (sighting.wind_from, false)

  side = windward_side(@windward, sighting.wind_angle)
  off_bow = angle_round(side, sighting.wind_angle)
  if @windward != side {
    // The wind went the shorter way. The sum is how far it would have had to go by the bow.
    if @off_bow + off_bow > 180.0 { @crossed_astern = not @crossed_astern }
    @drawing_time = 0s
  }

  (@windward, @off_bow) = (side, off_bow)

  @drawing_time = if sighting.is_drawing() {
    min(@drawing_time + step_time, pinching_time)
  } else {
    0s
  }

  if sighting.is_head_to_wind() { @has_luffed = true }
  if not sighting.is_plainly_sailing() and @drawing_time < pinching_time { return none }

  turn = @turn_ending_on(side)
  (@last_tack, @has_luffed, @is_excused, @crossed_astern) = (side, false, false, false)
  turn
}

// Returns the new watch for a different wind. That isn't a shift, so it has crossed neither her bow
// nor her stern. She keeps her tack only if it's on the side where she last sailed.
fn TurnWatch.started_over_on(self, side: Side) -> TurnWatch {
  fresh = TurnWatch { windward: side, is_excused: @is_excused }
  if @last_tack != side { return fresh }

  drawing_time = if @windward == side { @drawing_time } else { 0s }
  TurnWatch { ..fresh, last_tack: side, drawing_time }
}

// The same call, in a form that a claim can make.
pub fn TurnWatch.after(self, seen: Sighting?) -> (TurnWatch, Event?) {
  var watch = copy self
  turn = watch.observe(seen)
  (watch, turn)
}

fn TurnWatch.turn_ending_on(self, side: Side) -> Event? {
  last_tack = try @last_tack
  if side != last_tack {
    return if @crossed_astern { :gybed(side) } else { :tacked(side) }
  }

  if @has_luffed and not @is_excused { :failed_tack(side) } else { none }
}

fn windward_side(before: Side?, wind_angle: F64) -> Side {
  if wind_angle.abs() > gybing_angle and before is some(side) { return side }
  side_of(wind_angle)
}

fn side_of(wind_angle: F64) -> Side {
  if wind_angle < 0.0 { :port } else { :starboard }
}

// Returns how far the wind is from the bow, going round by one side, from 0 to 360 degrees.
fn angle_round(side: Side, wind_angle: F64) -> F64 {
  if side_of(wind_angle) == side { wind_angle.abs() } else { 360.0 - wind_angle.abs() }
}
