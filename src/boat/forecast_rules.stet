// What it means for a forecast to come true, and why her log and her ended shots can be left out.

part of sloop

// Returns her after a shot is called, or none if that's refused.
fn Boat.after_call(self) -> Boat? {
  var boat = copy self
  boat.call_shot() catch _ { return none }
  boat
}

// Returns her after a shot is called, and she has taken some steps as a forecast supposes.
spec fn Boat.after_rounding_up(self, conditions: Conditions, trims: [Trim], steps: Int) -> Boat? {
  decreases steps

  if steps <= 0 { return @after_call() }
  boat = try @after_rounding_up(conditions, trims, steps - 1)
  boat.after_step(conditions, boat.supposed_controls(trims))
}

fn Boat.supposed_controls(self, trims: [Trim]) -> Controls {
  Controls { rudder: rudder_to_round_up(@motion, @mooring.position), trims, foredeck: :pick_up }
}

// Whether each step of that shot returns, which it wouldn't if her log ran out of memory.
spec fn Boat.steps_return(self, conditions: Conditions, trims: [Trim]) -> Bool {
  every steps in 0..60_000 {
    if @after_rounding_up(conditions, trims, steps) is some(boat) and boat.approach is not none {
      boat.after_step(conditions, boat.supposed_controls(trims)) returns _
    }
  }
}

// Whether rounding up for some steps leaves her with just this one more ended shot.
spec fn Boat.ends_shot_in(
  self,
  steps: Int,
  conditions: Conditions,
  trims: [Trim],
  shot: Shot,
) -> Bool {
  @after_rounding_up(conditions, trims, steps) is some(boat)
    and boat.approach is none
    and identical(boat.ended_shots, @ended_shots + [shot])
}

// Whether two boats are the same, apart from their logs and their ended shots.
spec fn Boat.differs_only_in_past(self, other: Boat) -> Bool {
  identical(self, Boat { ..other, entries: @entries, ended_shots: @ended_shots })
}

// Returns her motion after a step, and where she has then last touched the bottom.
spec fn Boat.place_after_step(
  self,
  conditions: Conditions,
  controls: Controls,
) -> (Motion, Vector?) {
  next = @driven_motion(conditions, controls)
  make_for(@chart.value, @hull, @motion, next, @touched_at, conditions.tide_height)
}

proof fn step_ignores_past(a: Boat, b: Boat, conditions: Conditions, controls: Controls) {
  require a.differs_only_in_past(b), b.after_step(conditions, controls) returns _
  claim if a.after_step(conditions, controls) is some(next) {
    b.after_step(conditions, controls) is some(other) and next.differs_only_in_past(other)
  }

  next = a.after_step(conditions, controls) else return
  other = b.after_step(conditions, controls) else return
  prove identical((next.motion, next.touched_at), a.place_after_step(conditions, controls))
  prove identical((other.motion, other.touched_at), b.place_after_step(conditions, controls))
  prove identical(next.motion, other.motion)
  prove identical(next.touched_at, other.touched_at)
  prove identical(next.turns, other.turns)
}
