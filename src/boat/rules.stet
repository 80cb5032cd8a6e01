// The terms that the boat's claims use. They're written out apart from the code, so that they don't
// share its slips.

part of sloop

// Both the wind and her way are taken over the water, and not over the ground.
spec fn how_she_lies(
  motion: Motion,
  conditions: Conditions,
  is_free: Bool,
  sails: Load,
) -> Sighting? {
  current = direction(conditions.current_toward) * conditions.current_speed
  wind = direction(conditions.wind_from) * -conditions.wind_speed - current
  if wind.length() < 0.1 { return none }

  ahead = direction(motion.heading)
  Sighting {
    wind_angle: (-wind.cross(ahead)).atan2(-wind.dot(ahead)).to_degrees(),
    wind_from: (-wind.x).atan2(-wind.y).to_degrees(),
    has_headway: is_free and (motion.velocity - current).dot(ahead) > 0.0,
    is_pulled_ahead: sails.force.y > 0.0,
  }
}

spec fn is_stopped_head_to_wind(motion: Motion, conditions: Conditions) -> Bool {
  seen = how_she_lies(motion, conditions, true, no_load) else return false
  -20.0 < seen.wind_angle < 20.0 and not seen.has_headway
}

// Returns her after a step, or none if she runs away.
fn Boat.after_step(self, conditions: Conditions, controls: Controls) -> Boat? {
  conditions.check() catch _ { return none }
  var boat = copy self
  boat.step(conditions, controls) catch _ { return none }
  boat
}

spec fn Boat.after_steps(self, conditions: Conditions, controls: Controls, count: Int) -> Boat? {
  decreases count

  if count <= 0 { return self }
  (try @after_steps(conditions, controls, count - 1)).after_step(conditions, controls)
}

// Whether two boats differ only in what's carried to the next step and in the sails that are shown.
spec fn Boat.sails_as(self, other: Boat) -> Bool {
  identical(self, Boat {
    ..other,
    spare_time: @spare_time,
    spare_order: @spare_order,
    sail_states: @sail_states,
  })
}

// Whether she's what another boat becomes after as many steps as their clocks differ by.
spec fn Boat.is_steps_from(self, start: Boat, conditions: Conditions, controls: Controls) -> Bool {
  elapsed = @time.micros() - start.time.micros()
  elapsed >= 0
    and elapsed % 5000 == 0
    and start.after_steps(conditions, controls, elapsed / 5000) is some(boat)
    and @sails_as(boat)
}

// Whether she's as she was, apart from her shots and a luff that has just been excused.
spec fn Boat.differs_only_in_shots(self, before: Boat, is_excused: Bool) -> Bool {
  identical(self, Boat {
    ..before,
    turns: before.turns.excused_if(is_excused),
    approach: @approach,
    ended_shots: @ended_shots,
    latest_call: @latest_call,
  })
}

// Returns her motion at the call of the shot that's under way, or else of the last that ended.
spec fn Boat.start_of_latest_shot(self) -> Motion? {
  (@approach?.call else @ended_shots.last()?.call)?.motion
}

// Returns the call of a shot that begins now.
spec fn Boat.call_here(self) -> Call { Call { motion: @motion, turns: @turns, pickup: @pickup } }

// Whether a shot has just ended with a verdict, and is listed after the earlier ones.
spec fn Boat.has_ended(self, approach: Approach, verdict: Verdict, earlier: [Shot]) -> Bool {
  @approach is none
    and identical(@ended_shots, earlier + [approach.ended(verdict, @time.float_seconds())])
}

spec fn Boat.meters_from_bow_to_buoy(self) -> F64 {
  (angle, half) = (@motion.heading.to_radians(), @hull.length * 0.5)
  east = @mooring.position.x - (@motion.position.x + angle.sin() * half)
  north = @mooring.position.y - (@motion.position.y + angle.cos() * half)
  (east * east + north * north).sqrt()
}

spec fn Boat.speed_over_ground(self) -> F64 {
  (east, north) = (@motion.velocity.x, @motion.velocity.y)
  (east * east + north * north).sqrt()
}

// The last line is true of any heading, but the prover can't follow a sine.
spec fn Boat.is_drifting(self, conditions: Conditions) -> Bool {
  current = direction(conditions.current_toward) * conditions.current_speed
  @motion.velocity == current
    and is_within(current, 10.0)
    and @motion.turn_rate == 0.0
    and is_within(direction(@motion.heading), 1.0)
}

proof fn drifting_is_no_flow(current: Vector, velocity: Vector, ahead: Vector) {
  claim if velocity == current and is_within(current, 10.0) and is_within(ahead, 1.0) {
    (current - velocity).cross(ahead) == 0.0 and (current - velocity).dot(ahead) == 0.0
  }
}
