// Recognizes tacks and gybes, each exactly once.
//
// A turn isn't counted when the bow crosses the wind, since a wavering bow does that many times.
// It's counted when the boat is next sailing, if that's on the other side.

part turn_rules

import ./conditions { Conditions, source_of }
import ./logbook { Event }
import ./motion { step_time }

// In degrees off the wind. Between these two she's either wavering or pinching. It's pinching, and
// so she's sailing, once her sails have drawn for this long on one side.
const head_to_wind_angle = 20.0
const sailing_angle = 35.0
const pinching_time = 15s

// The booms stay where they are until the wind is this far round from the bow on the other side,
// which is 15 degrees past the stern.
pub const gybing_angle = 165.0

// A new try's wind is different if it has moved by more degrees than this. The extra is for
// rounding, so that a change of just 5 degrees never counts.
const same_wind_angle = 5.0 + 1e-9

pub type Side = port | starboard

pub data Sighting {
  // Where the true wind comes from, from -180 to 180 degrees off the bow. Starboard is positive.
  wind_angle: F64,
  // The same by the compass, from -180 to 180 degrees clockwise from north.
  wind_from: F64,
  has_headway: Bool,
  // Whether her sails' forces, added up, pull her ahead.
  is_pulled_ahead: Bool,
}

pub fn Sighting.is_stopped_head_to_wind(self) -> Bool { @is_head_to_wind() and not @has_headway }

fn Sighting.is_head_to_wind(self) -> Bool { @wind_angle.abs() < head_to_wind_angle }

fn Sighting.is_plainly_sailing(self) -> Bool { @has_headway and @wind_angle.abs() >= sailing_angle }

fn Sighting.is_drawing(self) -> Bool {
  @has_headway and @is_pulled_ahead and not @is_head_to_wind()
}

pub type TurnWatch {
  // The side that the wind comes over, away from the booms.
  windward: Side? = none,
  // How far round that side from the bow it was, at the last step that had a wind. By the lee,
  // that's more than 180 degrees.
  off_bow: F64 = 0.0,
  // Where it came from then, by the compass.
  wind_from: F64? = none,
  // The side that it came over when she was last sailing.
  last_tack: Side? = none,
  // Whether the wind has crossed her stern since she was last sailing, and hasn't crossed it back.
  crossed_astern: Bool = false,
  // Whether she has been head to wind since she was last sailing.
  has_luffed: Bool = false,
  // Whether a shot at the mooring has been under way since she was last sailing.
  is_excused: Bool = false,
  // How long her sails have drawn on this side without a break, up to `pinching_time`.
  drawing_time: Duration = 0s,
  // Whether she has been put back for another try, and has had no wind since.
  is_put_back: Bool = false,
}
  claim 0s <= @drawing_time <= pinching_time

// She gets a new watch whenever she starts over: at launching, on casting off, and when a new try
// has a different wind. It's on no tack, so the first side that she sails on isn't a turn.
pub fn TurnWatch.new() -> TurnWatch { TurnWatch {} }

// A shot at the mooring is a luff that she means. So when she's next sailing, it's no failed tack.
pub fn TurnWatch.excuse_luff(edit self) { @is_excused = true }

// Returns the watch for another try from here, which may be in a different wind.
pub fn TurnWatch.put_back(self) -> TurnWatch { TurnWatch { ..self, is_put_back: true } }

// Whether a new try's first wind isn't the one that she last had before the call.
fn TurnWatch.is_different_wind(self, wind_from: F64?) -> Bool {
  @wind_from is some(before)
    and wind_from is some(now)
    and same_wind_angle < (now - before).abs() < 360.0 - same_wind_angle
}

// Returns the side that her booms keep away from. There's none until a new boat has had a wind, or
// as a new try begins in a different one.
pub fn TurnWatch.windward_in(self, conditions: Conditions) -> Side? {
  if @is_put_back and @is_different_wind(source_of(conditions.wind_over_water())) { return none }
  @windward
}

pub spec fn TurnWatch.excused_if(self, is_shooting: Bool) -> TurnWatch {
  TurnWatch { ..self, is_excused: @is_excused or is_shooting }
}

// Whether she's as a new boat is, with no wind yet and no tack. A shot may have excused a luff.
pub spec fn TurnWatch.is_fresh(self) -> Bool {
  identical(self, TurnWatch { is_excused: @is_excused })
}

spec fn TurnWatch.has_turned_since(self, before: TurnWatch) -> Bool {
  before.last_tack is some(was)
    and @last_tack is some(now)
    and was != now
    and not @has_different_wind_since(before)
}

// Whether a new try has just had its first wind, more than 5 degrees from the last before the call.
spec fn TurnWatch.has_different_wind_since(self, call: TurnWatch) -> Bool {
  call.is_put_back
    and call.wind_from is some(was)
    and @wind_from is some(now)
    and 5.000000001 < (now - was).abs() < 354.999999999
}

// Takes each step's sighting, which is none in a calm. Returns the turn that has just ended, if
// any.
pub fn TurnWatch.observe(edit self, seen: Sighting?) -> Event? {
  // **One turn, one entry.**
  claim (result is some(:tacked(_) | :gybed(_))) == @has_turned_since(old self)

  // She remembers her last wind, through any calm.
  claim identical(@wind_from, seen?.wind_from else old @wind_from)

  // Wavering within 15 degrees of dead downwind doesn't take her off the tack that she's on.
  claim if seen is some(it)
      and it.wind_angle.abs() > 165.0
      and not @has_different_wind_since(old self)
      and old (@last_tack is not none and @windward == @last_tack) {
    @last_tack == old @last_tack and @windward == old @windward
  }

  sighting = seen else {
    @drawing_time = 0s
    return none
  }

  if @is_put_back and @is_different_wind(sighting.wind_from) {
    self = @started_over_on(side_of(sighting.wind_angle))
  }

  (@wind_from, @is_put_back) = (sighting.wind_from, false)

  side = windward_side(@windward, sighting.wind_angle)
  off_bow = angle_round(side, sighting.wind_angle)
  if @windward != side {
    // The wind went the shorter way. The sum is how far it would have had to go by the bow.
    if @off_bow + off_bow > 180.0 { @crossed_astern = not @crossed_astern }
    @drawing_time = 0s
  }

  (@windward, @off_bow) = (side, off_bow)

  @drawing_time = if sighting.is_drawing() {
    min(@drawing_time + step_time, pinching_time)
  } else {
    0s
  }

  if sighting.is_head_to_wind() { @has_luffed = true }
  if not sighting.is_plainly_sailing() and @drawing_time < pinching_time { return none }

  turn = @turn_ending_on(side)
  (@last_tack, @has_luffed, @is_excused, @crossed_astern) = (side, false, false, false)
  turn
}

// Returns the new watch for a different wind. That isn't a shift, so it has crossed neither her bow
// nor her stern. She keeps her tack only if it's on the side where she last sailed.
fn TurnWatch.started_over_on(self, side: Side) -> TurnWatch {
  fresh = TurnWatch { windward: side, is_excused: @is_excused }
  if @last_tack != side { return fresh }

  drawing_time = if @windward == side { @drawing_time } else { 0s }
  TurnWatch { ..fresh, last_tack: side, drawing_time }
}

// The same call, in a form that a claim can make.
pub fn TurnWatch.after(self, seen: Sighting?) -> (TurnWatch, Event?) {
  var watch = copy self
  turn = watch.observe(seen)
  (watch, turn)
}

fn TurnWatch.turn_ending_on(self, side: Side) -> Event? {
  last_tack = try @last_tack
  if side != last_tack {
    return if @crossed_astern { :gybed(side) } else { :tacked(side) }
  }

  if @has_luffed and not @is_excused { :failed_tack(side) } else { none }
}

fn windward_side(before: Side?, wind_angle: F64) -> Side {
  if wind_angle.abs() > gybing_angle and before is some(side) { return side }
  side_of(wind_angle)
}

fn side_of(wind_angle: F64) -> Side {
  if wind_angle < 0.0 { :port } else { :starboard }
}

// Returns how far the wind is from the bow, going round by one side, from 0 to 360 degrees.
fn angle_round(side: Side, wind_angle: F64) -> F64 {
  if side_of(wind_angle) == side { wind_angle.abs() } else { 360.0 - wind_angle.abs() }
}

// The rest is for proofs. It spells the angles and the time out, so that it doesn't share the
// code's slips. A voyage has a sighting for each 5 ms step, which is none in a calm.

// Whether she has headway, with the wind at least this far off the bow on a side.
spec fn has_way_on(side: Side, least_angle: F64, sighting: Sighting?) -> Bool {
  seen = sighting else return false
  off_bow = if side == :starboard { seen.wind_angle } else { -seen.wind_angle }
  seen.has_headway and least_angle <= off_bow <= 165.0
}

spec fn is_drawing_on(side: Side, sighting: Sighting?) -> Bool {
  has_way_on(side, 20.0, sighting) and sighting is some(seen) and seen.is_pulled_ahead
}

// Whether her sails have drawn on a side for the 15 seconds that end with a step.
spec fn has_drawn_on(side: Side, voyage: [Sighting?], at: Int) -> Bool {
  2999 <= at < voyage.size and every step in at - 2999..=at { is_drawing_on(side, voyage[step]) }
}

spec fn is_sailing_on(side: Side, voyage: [Sighting?], at: Int) -> Bool {
  0 <= at < voyage.size and has_way_on(side, 35.0, voyage[at]) or has_drawn_on(side, voyage, at)
}

// Whether she's becalmed, too slow or too near the wind, and hasn't drawn for long on either side.
spec fn is_wavering(voyage: [Sighting?], at: Int) -> Bool {
  if has_drawn_on(:port, voyage, at) or has_drawn_on(:starboard, voyage, at) { return false }
  if not 0 <= at < voyage.size { return false }
  seen = voyage[at] else return true
  not seen.has_headway or -35.0 < seen.wind_angle < 35.0
}

// **One turn, one entry.** At the step `start` she's sailing on one side, pinched or not. Then she
// wavers for any length of time, before and after any spells of sailing on the other. That's one
// turn if she ever sailed on the other side, and none if she didn't.
pub fn wavering_is_one_turn(
  edit watch: TurnWatch,
  from: Side,
  voyage: [Sighting?],
  start: Size,
) -> Int {
  spec to = if from == :port { Side.starboard } else { Side.port }
  proved require is_sailing_on(from, voyage, start)
  proved require every at in start + 1..voyage.size {
    is_wavering(voyage, at) or is_sailing_on(to, voyage, at)
  }

  claim result
    == if (any at in start + 1..voyage.size { is_sailing_on(to, voyage, at) }) { 1 } else { 0 }

  var turns = 0
  for at, sighting in voyage {
    invariant if watch.is_put_back { at <= start and (at == 0 or voyage[at - 1] is none) }

    // The watch has counted every step of drawing. Once she's been on the other side, it has also
    // forgotten whatever came before the voyage.
    invariant has_counted(watch, :port, voyage, at) and has_counted(watch, :starboard, voyage, at)
    invariant if at > start and (watch.windward != from or watch.last_tack != from) {
      watch.windward is some(side)
        and watch.drawing_time.micros() <= 5000 * steps_drawing_on(side, voyage, at)
    }

    invariant if (any done in start + 1..at { is_sailing_on(to, voyage, done) }) {
      turns == 1 and watch.last_tack == to
    } else {
      turns == 0 and (at <= start or watch.last_tack == from)
    }

    if watch.observe(sighting) is some(:tacked(_) | :gybed(_)) and at > start { turns += 1 }
  }

  turns
}

// Returns for how many steps in a row her sails have drawn on a side, before the step `end`.
spec fn steps_drawing_on(side: Side, voyage: [Sighting?], end: Int) -> Int {
  claim 0 <= result <= max(end, 0)
  claim if end <= voyage.size {
    every step in end - result..end { is_drawing_on(side, voyage[step]) }
  }

  claim if result < end <= voyage.size { not is_drawing_on(side, voyage[end - result - 1]) }

  if not 0 < end <= voyage.size or not is_drawing_on(side, voyage[end - 1]) { return 0 }
  steps_drawing_on(side, voyage, end - 1) + 1
}

spec fn has_counted(watch: TurnWatch, side: Side, voyage: [Sighting?], end: Int) -> Bool {
  steps = steps_drawing_on(side, voyage, end)
  steps == 0 or watch.windward == side and watch.drawing_time.micros() >= 5000 * min(steps, 3000)
}
