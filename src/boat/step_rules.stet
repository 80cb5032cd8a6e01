// The rules that each step keeps, under their names in NOTES.md. Each compares the boat at the end
// of a step with the boat `before` it.

part of sloop

// **Pickup.**
spec fn Boat.keeps_pickup(self, before: Boat, order: Foredeck) -> Bool {
  is_trying = order == :pick_up or order == :stand_by and before.spare_order == :pick_up
  is_casting_off = order == :cast_off or before.spare_order == :cast_off
  can_catch =
    @meters_from_bow_to_buoy() <= @mooring.reach and @speed_over_ground() < @mooring.speed_limit
  is_moored = if before.pickup == :moored { not is_casting_off } else { is_trying and can_catch }

  obeyed = before.order_in_force(order)
  (@pickup == :moored) == is_moored
    and @pickup == @mooring.tend(before.pickup, obeyed, @distance_to_buoy(), @motion.speed()).0
}

// **She comes off.** She goes where her loads take her, unless the bottom is in the way. That stops
// her dead, or just stops her swing if she's aground and they drive her off.
spec fn Boat.comes_off(self, before: Boat, conditions: Conditions, controls: Controls) -> Bool {
  @has_made_for(before, before.driven_motion(conditions, controls), conditions.tide_height)
}

// Whether she has taken a step to `next`, so far as the bottom allows.
spec fn Boat.has_made_for(self, before: Boat, next: Motion, tide_height: F64) -> Bool {
  (chart, hull, from) = (before.chart, before.hull, before.motion)
  if chart.is_passable(hull, from, next, tide_height) { return identical(@motion, next) }

  unswung = Motion { ..next, heading: from.heading, turn_rate: 0.0 }
  if before.touched_at is not none and chart.is_passable(hull, from, unswung, tide_height) {
    return identical(@motion, unswung)
  }

  @touched_at is not none and @motion.velocity == vec2(0.0, 0.0) and @motion.turn_rate == 0.0
}

// Returns her motion after a step in deep water. The rudder's angle only goes to `water_load`.
spec fn Boat.driven_motion(self, conditions: Conditions, controls: Controls) -> Motion {
  air_load = @windage_load(conditions) + @sail_load(conditions, controls.trims)
  load = @water_load(conditions, controls.rudder) + (air_load + @pennant_load())
  @motion.after(5ms.float_seconds(), load, @hull.mass, @hull.inertia())
}

spec fn Boat.sail_load(self, conditions: Conditions, trims: [Trim]) -> Load {
  @rig.load(@rig.set(@motion, conditions, trims, @boom_side(conditions)))
}

// **The bottom is solid.**
spec fn Boat.keeps_bottom_solid(self, before: Boat, tide_height: F64) -> Bool {
  identical(@motion.position, before.motion.position)
      and identical(@motion.heading, before.motion.heading)
    or @chart.floats_both_ends(@hull, @motion, tide_height)
      and @chart.clearance(@hull, @motion, tide_height) >= 0.0
      and @chart.is_passable(@hull, before.motion, @motion, tide_height)
}

// **One turn, one entry.** However the step ends, the watch is shown how she lies, and just what it
// finds is logged.
spec fn Boat.keeps_one_turn_one_entry(
  self,
  before: Boat,
  conditions: Conditions,
  trims: [Trim],
) -> Bool {
  (watch, turn) = @watched_since(before, conditions, trims)
  kept = if @has_cast_off(before) { TurnWatch.new() } else { watch }
  maneuvers_in(@entries) == maneuvers_in(before.entries) + listed(turn)
    and identical(@turns, kept.excused_if(before.approach is not none))
}

// Returns what her watch makes of the step that she has just taken, and the turn that it finds.
spec fn Boat.watched_since(
  self,
  before: Boat,
  conditions: Conditions,
  trims: [Trim],
) -> (TurnWatch, Event?) {
  is_free = @touched_at is none and before.pickup != :moored
  before.turns.after(
    how_she_lies(@motion, conditions, is_free, before.sail_load(conditions, trims))
  )
}

// **No false turn.** None is logged while she's aground or moored, and she leaves a mooring as a
// new boat starts.
spec fn Boat.logs_no_false_turn(self, before: Boat) -> Bool {
  is_free = @touched_at is none and before.pickup != :moored
  (is_free or maneuvers_in(@entries) == maneuvers_in(before.entries))
    and (not @has_cast_off(before) or @turns.is_fresh())
}

spec fn Boat.has_cast_off(self, before: Boat) -> Bool {
  before.pickup == :moored and @pickup != :moored
}

spec fn maneuvers_in(entries: [Entry]) -> [Event] {
  entries
    .map(entry => entry.event)
    .filter(event => event is :tacked(_) | :gybed(_) | :failed_tack(_))
}

spec fn listed(event: Event?) -> [Event] {
  if event is some(it) { [it] } else { [] }
}

// No entry changes or goes, and each new one has the step's time.
spec fn Boat.only_adds_to_log(self, before: Boat) -> Bool {
  count = before.entries.size
  @entries.size >= count
    and identical(@entries[..count], before.entries)
    and every entry in @entries[count..] { identical(entry.time, @time.float_seconds()) }
}

// A shot that's under way is shown where the step left her, and ends just when it's judged to.
spec fn Boat.has_judged_shot(self, before: Boat) -> Bool {
  was = before.approach else return true
  (approach, due) = was.after(@fix(), @mooring, @pickup == :moored, @touched_at is not none)
  if due is some(verdict) {
    @has_ended(approach, verdict, before.ended_shots)
  } else {
    identical(@approach, some(approach))
  }
}

// **One shot, one verdict.**
spec fn Boat.keeps_one_shot_one_verdict(self, before: Boat) -> Bool {
  has_same_shots = identical(@ended_shots, before.ended_shots)
  was = before.approach else return @approach is none and has_same_shots
  if @approach is some(now) {
    now.lasted == was.lasted + 5ms and now.lasted < 300s and @pickup != :moored and has_same_shots
  } else {
    @ended_shots.last() is some(shot)
      and identical(@ended_shots, before.ended_shots + [shot])
      and (shot.verdict == :caught) == (@pickup == :moored)
  }
}
