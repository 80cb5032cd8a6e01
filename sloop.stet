// Sails a heavy wooden sloop through wind and tide, for a game that's written in C.
//
// This file has the game's calls. It sails a Boat by `new` and `advance`, reads her by `sails`,
// `log` and `shots`, and teaches by `call_shot`, `give_up_shot`, `try_again` and `forecast`. The
// rest of the boat is in src/boat/. Wherever a rule of NOTES.md is claimed, its name is given in
// bold.

part src/boat/step, src/boat/forces, src/boat/runaway, src/boat/readings
part src/boat/rules, src/boat/step_rules, src/boat/forecast_rules

import vectors { vec2 }

import ./src/chart { Chart }
import ./src/clock { SpareTime, step_time }
import ./src/conditions { Conditions, source_of }
import ./src/controls { Controls }
import ./src/grounding { make_for }
import ./src/hull { Hull, wind_fraction_on_deck }
import ./src/logbook { Entry, Event }
import ./src/mooring { Foredeck, Mooring, Pickup }
import ./src/motion { Load, Motion, Vector, angle_from, bearing_of, direction, is_within, no_load }
import ./src/problems { Problem, check }
import ./src/rig { Rig }
import ./src/sail { BoomSide, Sail, SailState, Trim, are_to_leeward }
import ./src/shots { Approach, Fix, Shot, Verdict, rudder_to_round_up }
import ./src/turns { Sighting, TurnWatch, gybing_angle }

// What a boat is built of.
pub data Design { hull: Hull, sails: List<Sail> }

// Where she sails.
pub data Harbor { chart: Chart, mooring: Mooring }

// The boat at the end of a call of `advance`. Speeds are in meters a second.
pub data Report {
  // How long she has sailed, in seconds.
  time: F64,
  motion: Motion,
  speed_over_ground: F64,
  // Her speed ahead through the water. It's negative when she has sternway.
  headway: F64,
  // Whether she's head to wind with no headway. She never is while she's aground or moored.
  is_in_irons: Bool,
  // The least water under her keel, in meters. It's negative if the tide has left her.
  clearance: F64,
  is_aground: Bool,
  // Whether the middle of her hull is outside the soundings.
  is_off_chart: Bool,
  // In meters from the bow.
  distance_to_buoy: F64,
  is_moored: Bool,
  // Whether a shot at the mooring is under way.
  is_shooting: Bool,
}

// What she goes back to when a shot is tried again.
data Call { motion: Motion, turns: TurnWatch, pickup: Pickup }

pub type Boat {
  hull: Hull,
  rig: Rig,
  // A forecast shares the chart, which may be too large to copy several times a second.
  chart: Frozen<Chart>,
  mooring: Mooring,
  motion: Motion,
  sail_states: List<SailState> = [],
  turns: TurnWatch = TurnWatch.new(),
  // Where she last touched the bottom, or none if she's afloat.
  touched_at: Vector? = none,
  pickup: Pickup = :free,
  entries: List<Entry> = [],
  // The shot that's under way, if there is one.
  approach: Approach? = none,
  ended_shots: List<Shot> = [],
  // How she stood at the call of the latest shot, or none until there has been one.
  latest_call: Call? = none,
  time: Duration = 0s,
  spare_time: SpareTime = SpareTime.new(),
  // What the crew has been told since the last step, and will do in the next.
  spare_order: Foredeck = :stand_by,
}
  claim @hull.is_valid() and @chart.is_valid() and @mooring.is_valid()
  claim identical(@latest_call?.motion, @start_of_latest_shot())
  claim @latest_call?.pickup != :moored

// Puts a boat on the water. She keeps her own copy of the tables.
export fn Boat.new(design: Design, harbor: Harbor, start: Motion) -> Boat fails Problem {
  claim succeeds
    == (design.hull.is_valid()
      and (every sail in design.sails { sail.is_valid() })
      and harbor.chart.is_valid()
      and harbor.mooring.is_valid()
      and start.is_valid())

  claim if succeeds {
    identical((result.hull, result.chart.value), (design.hull, harbor.chart))
      and identical(result.mooring, harbor.mooring)
  }

  claim if succeeds { result.time == 0s and result.spare_time.whole == 0s }

  // She starts where she's put, free and on no tack, with an empty log and no shot.
  claim if succeeds {
    identical(result.motion, Motion { ..start, heading: start.heading.floor_mod(360.0) })
      and result.pickup == :free
      and result.spare_order == :stand_by
      and result.turns.is_fresh()
      and result.entries.is_empty()
      and result.approach is none
      and result.ended_shots.is_empty()
  }

  design.hull.check()
  rig = Rig.new(design.sails)
  harbor.chart.check()
  harbor.mooring.check()
  start.check()
  Boat {
    hull: design.hull,
    rig,
    chart: Frozen.of(harbor.chart),
    mooring: harbor.mooring,
    motion: Motion { ..start, heading: start.heading.floor_mod(360.0) },
  }
}

// Sails on for some seconds, which may be 0. Time that doesn't fill a step is kept for the next
// call, along with the foredeck's order. Bad input is refused before anything changes. After
// `runaway`, the boat is as her last good step left her.
export fn Boat.advance(
  edit self,
  conditions: Conditions,
  controls: Controls,
  seconds: F64,
) -> Report fails Problem {
  // **Same sailing, same result.** Only a runaway can fail after something has changed.
  claim if fails and not fails Problem.runaway { identical(self, old self) }

  // Bad input is refused, and nothing else is.
  claim (succeeds or fails Problem.runaway)
    == (conditions.is_valid()
      and -90.0 <= controls.rudder <= 90.0
      and controls.trims.size == @rig.sail_count()
      and (every trim in controls.trims { trim.is_valid() })
      and 0.0 <= seconds <= 3600.0)

  // Each call's time is either sailed or carried to the next, to within 0.00001 microseconds. The
  // limit of a million hours keeps her clock within a Duration's range.
  spec is_clock_in_range = 0s <= old @time <= 1_000_000h
  claim if succeeds and is_clock_in_range {
    @spare_time.is_rest_of(old @spare_time, seconds, @time.micros() - (old @time).micros())
  }

  // A call does nothing to her but take whole steps.
  claim if succeeds and is_clock_in_range { @is_steps_from(old self, conditions, controls) }

  // An order waits for the next step just when it was given in that step's time.
  claim if succeeds and is_clock_in_range {
    if @time == old @time {
      @spare_order == (old self).order_in_force(controls.foredeck)
    } else {
      @spare_order == if @spare_time.whole == 0s { Foredeck.stand_by } else { controls.foredeck }
    }
  }

  claim identical(@latest_call, old @latest_call)

  // The game is told what the rules went by.
  claim if succeeds {
    identical((result.time, result.motion), (@time.float_seconds(), @motion))
      and identical(result.distance_to_buoy, @meters_from_bow_to_buoy())
      and identical(result.speed_over_ground, @speed_over_ground())
      and result.is_moored == (@pickup == :moored)
      and result.is_aground == (@touched_at is not none)
      and result.is_shooting == (@approach is not none)
  }

  // **In irons.** Only a boat that's afloat and free can be, and then it goes by how she lies.
  claim if succeeds and (result.is_moored or result.is_aground) { not result.is_in_irons }
  claim if succeeds and not result.is_moored and not result.is_aground {
    result.is_in_irons == is_stopped_head_to_wind(result.motion, conditions)
  }

  // **To leeward.** Aground or moored, no free sail stands more than 15 degrees by the lee.
  claim if succeeds and (result.is_moored or result.is_aground) {
    are_to_leeward(@sail_states, controls.trims)
  }

  conditions.check()
  check(:rudder_angle, controls.rudder)
  @rig.check_trims(controls.trims)
  check(:elapsed_time, seconds)

  (steps, spare_time) = @spare_time.plus(seconds)
  for taken in 0..steps {
    invariant (old self).after_steps(conditions, controls, taken) is some(boat)
      and identical(self, boat)
    invariant if taken > 0 { @spare_order == :stand_by } else { identical(self, old self) }
    invariant if is_clock_in_range { @time.micros() == (old @time).micros() + 5000 * taken }

    @step(conditions, controls)
  }

  @spare_time = spare_time

  // The order was given in the next step's time too, unless this call sailed right up to its start.
  if spare_time.whole > 0s or steps == 0 { @spare_order = @order_in_force(controls.foredeck) }
  @sail_states = @set_sails(conditions, controls.trims)
  @report(conditions)
}

// Returns each sail as the last `advance` left it, or nothing before the first. The slice lasts
// until the next `advance`.
export fn Boat.sails(self) -> [SailState] { @sail_states }

// Returns every maneuver so far, oldest first. Entries are only ever added. The slice lasts until
// the next `advance`.
export fn Boat.log(self) -> [Entry] { @entries }

// Begins a shot at the mooring at once, unless one is under way. The crew still needs the order to
// pick up.
export fn Boat.call_shot(edit self) fails Problem {
  claim @differs_only_in_shots(old self, is_excused: succeeds and old @approach is none)
  claim if @pickup == :moored or @touched_at is not none {
    fails Problem.moored_or_aground
  } else {
    succeeds
  }

  claim identical(@ended_shots, old @ended_shots)
  claim if succeeds and old @approach is none {
    @approach is some(approach)
      and identical(approach, Approach.new(@fix()))
      and approach.lasted == 0s
      and identical(@latest_call, some(@call_here()))
  } else {
    identical(self, old self)
  }

  if not @is_afloat_and_free() { fail :moored_or_aground }
  if @approach is not none { return }

  @turns.excuse_luff()
  @approach = Approach.new(@fix())
  @latest_call = Call { motion: @motion, turns: @turns, pickup: @pickup }
}

// Ends the shot that's under way as `given_up`, if there is one.
export fn Boat.give_up_shot(edit self) {
  claim @differs_only_in_shots(old self, is_excused: false)
  claim identical(@latest_call, old @latest_call)
  claim if old @approach is some(approach) {
    @has_ended(approach, :given_up, old @ended_shots)
  } else {
    identical(self, old self)
  }

  @end_shot(:given_up)
}

// Gives up any shot that's under way, puts her back to her motion at the call of the latest shot,
// afloat and free, and calls a new one there. Her clock, her log and her ended shots are kept.
export fn Boat.try_again(edit self) fails Problem {
  claim if old (@approach is none and @ended_shots.is_empty()) {
    fails Problem.no_shot_called and identical(self, old self)
  } else {
    succeeds
  }

  // **Back at the call.** The new shot is called just there, so it can be tried again in its turn.
  claim if old @latest_call is some(call) {
    identical(@motion, call.motion)
      and identical(@turns, call.turns.put_back().excused_if(true))
      and @pickup == call.pickup
      and identical(@latest_call, some(@call_here()))
  }

  claim if succeeds {
    @touched_at is none and @pickup != :moored and identical(@approach, some(Approach.new(@fix())))
  }

  // **The record stands.**
  claim identical(@entries, old @entries)
  claim if old @approach is some(approach) {
    identical(@ended_shots, old @ended_shots + [approach.ended(:given_up, @time.float_seconds())])
  } else {
    identical(@ended_shots, old @ended_shots)
  }

  claim identical((@hull, @rig, @chart, @mooring), old (@hull, @rig, @chart, @mooring))
  claim identical((@time, @spare_time, @spare_order), old (@time, @spare_time, @spare_order))

  call = @latest_call else fail :no_shot_called
  @give_up_shot()
  (@motion, @touched_at) = (call.motion, none)

  // These go back with her, or the jump would be logged as a turn or a miss.
  (@turns, @pickup) = (call.turns.put_back(), call.pickup)
  @call_shot()
}

// Returns the shots that have ended, oldest first. None ever changes. The slice lasts until the
// next `advance`, `give_up_shot` or `try_again`.
export fn Boat.shots(self) -> [Shot] { @ended_shots }

// Returns how the shot that's under way, or else one called now, would end if she rounded up now.
// The conditions and trims hold throughout, and the crew is picking up. Before each 5 ms step the
// rudder is set to 3 * (E - her turn rate), at most 30 degrees either way. E is the bearing from
// her middle to the buoy less her heading, from -180 up to but not including 180.
export fn Boat.forecast(self, conditions: Conditions, trims: [Trim]) -> Shot fails Problem {
  // **Asking is free** needs no claim, since this can't edit her. **A forecast comes true.**
  claim if succeeds and @steps_return(conditions, trims) {
    any steps in 0..=60_000 { @ends_shot_in(steps, conditions, trims, result) }
  }

  // Bad input is refused first, then a boat that's moored or aground, and nothing else is.
  spec is_valid = conditions.is_valid()
    and trims.size == @rig.sail_count()
    and every trim in trims { trim.is_valid() }
  spec is_held = @pickup == :moored or @touched_at is not none
  claim (fails Problem.moored_or_aground) == (is_valid and is_held)
  claim (succeeds or fails Problem.runaway) == (is_valid and not is_held)

  conditions.check()
  @rig.check_trims(trims)

  var boat = @without_past()
  var controls = Controls { trims, foredeck: :pick_up }
  boat.call_shot()
  spec var steps = 0
  while boat.approach is not none {
    invariant steps >= 0 and identical(controls.trims[..], trims) and controls.foredeck == :pick_up
    invariant steps <= 60_000
    invariant if boat.approach is some(approach) {
      approach.lasted.micros() >= 5000 * steps and steps < 60_000
    }

    invariant boat.ended_shots.size == if boat.approach is none { 1 } else { 0 }
    invariant if @steps_return(conditions, trims) {
      @after_rounding_up(conditions, trims, steps) is some(real)
        and boat.differs_only_in_past(real)
        and identical(real.ended_shots, @ended_shots + boat.ended_shots)
    }

    controls.rudder = rudder_to_round_up(boat.motion, boat.mooring.position)
    proof if @steps_return(conditions, trims)
        and @after_rounding_up(conditions, trims, steps) is some(real) {
      step_ignores_past(boat, real, conditions, controls)
    }

    boat.step(conditions, controls)
    spec steps += 1
  }

  boat.ended_shots[0]
}

// Returns a copy of her with no log and nothing of her ended shots, so its cost doesn't grow.
fn Boat.without_past(self) -> Boat {
  latest_call = if @approach is none { none } else { @latest_call }
  Boat { ..self, entries: [], ended_shots: [], latest_call }
}
