// One 5 ms step of sailing.

part of sloop

// A step and the helpers that read its conditions are inline, so that the compiler can move sines
// of the wind and the current out of a loop of steps. That saves a tenth of the time.
inline fn Boat.step(edit self, conditions: Conditions, controls: Controls) fails Problem {
  proved require conditions.is_valid()

  // **Pickup.**
  spec is_trying =
    controls.foredeck == :pick_up or controls.foredeck == :stand_by and old @spare_order == :pick_up
  claim if succeeds and old @pickup != :moored {
    (@pickup == :moored)
      == (is_trying
        and @meters_from_bow_to_buoy() <= @mooring.reach
        and @speed_over_ground() < @mooring.speed_limit)
  }

  claim if succeeds and old @pickup == :moored {
    (@pickup != :moored) == (controls.foredeck == :cast_off or old @spare_order == :cast_off)
  }

  claim if succeeds {
    order = (old self).order_in_force(controls.foredeck)
    @pickup == @mooring.tend(old @pickup, order, @distance_to_buoy(), @motion.speed()).0
  }

  claim if succeeds { @spare_order == :stand_by }

  // **She comes off.** She goes where her loads take her, unless the bottom is in the way. That
  // stops her dead, or just stops her swing if she's aground and they drive her off.
  claim if succeeds {
    @has_made_for(old self, (old self).driven_motion(conditions, controls), conditions.tide_height)
  }

  // **The bottom is solid.**
  claim identical(@motion.position, old @motion.position)
      and identical(@motion.heading, old @motion.heading)
    or @chart.clearance(@hull, @motion, conditions.tide_height) >= 0.0
      and @chart.is_passable(@hull, old @motion, @motion, conditions.tide_height)

  claim identical(@motion.position, old @motion.position)
      and identical(@motion.heading, old @motion.heading)
    or @chart.floats_both_ends(@hull, @motion, conditions.tide_height)

  // **One turn, one entry.** The log gains a turn exactly when she's sailing on a new tack.
  claim @entries.size >= old @entries.size
    and identical(@entries[..old @entries.size], old @entries)

  // However the step ends, the watch is shown how she lies, and just what it finds is logged.
  claim if succeeds {
    (watch, turn) = @watched_since(old self, conditions, controls.trims)
    has_cast_off = old @pickup == :moored and @pickup != :moored
    kept = if has_cast_off { TurnWatch.new() } else { watch }
    maneuvers_in(@entries) == maneuvers_in(old @entries) + listed(turn)
      and identical(@turns, kept.excused_if(old @approach is not none))
  }

  claim every entry in @entries[old @entries.size..] {
    identical(entry.time, @time.float_seconds())
  }

  // No turn is logged while she's aground or moored.
  claim if @touched_at is not none or old @pickup == :moored {
    maneuvers_in(@entries) == maneuvers_in(old @entries)
  }

  // **No false turn.** She leaves a mooring as a new boat starts.
  claim if old @pickup == :moored and @pickup != :moored { @turns.is_fresh() }

  // A shot that's under way is shown where the step left her, and ends just when it's judged to.
  claim if succeeds and old @approach is some(before) {
    (approach, due) = before.after(@fix(), @mooring, @pickup == :moored, @touched_at is not none)
    if due is some(verdict) {
      @has_ended(approach, verdict, old @ended_shots)
    } else {
      identical(@approach, some(approach))
    }
  }

  // **One shot, one verdict.**
  claim if old @approach is none {
    @approach is none and identical(@ended_shots, old @ended_shots)
  }

  claim if succeeds and old @approach is some(before) {
    if @approach is some(now) {
      now.lasted == before.lasted + 5ms
        and now.lasted < 300s
        and @pickup != :moored
        and identical(@ended_shots, old @ended_shots)
    } else {
      @ended_shots.last() is some(shot)
        and identical(@ended_shots, old @ended_shots + [shot])
        and (shot.verdict == :caught) == (@pickup == :moored)
    }
  }

  claim identical((@hull, @rig, @chart, @mooring), old (@hull, @rig, @chart, @mooring))
  claim identical(@latest_call, old @latest_call)
  claim if succeeds { @time == old @time + 5ms }
  claim if fails { identical(self, old self) }

  sails = @set_sails(conditions, controls.trims)
  sail_load = @rig.load(sails)
  next = @next_motion(conditions, sails, sail_load, controls.rudder)

  // The two steps of proof keep the search for where she goes short.
  prove identical(next, @driven_motion(conditions, controls))
  @time += step_time
  @move_or_ground(next, conditions.tide_height)
  prove @has_made_for(old self, next, conditions.tide_height)
  @watch_turns(conditions, sail_load)
  @tend_mooring(@order_in_force(controls.foredeck))
  @spare_order = :stand_by
  @judge_shot()
}

// Returns what the crew will do in the next step, once they've had this order too. The latest
// counts, except that nothing takes back an order to cast off a mooring.
fn Boat.order_in_force(self, order: Foredeck) -> Foredeck {
  is_casting_off = @pickup == :moored and @spare_order == :cast_off
  if order == :stand_by or is_casting_off { @spare_order } else { order }
}

fn Boat.move_or_ground(edit self, next: Motion, tide_height: F64) {
  claim @has_made_for(old self, next, tide_height)
  claim maneuvers_in(@entries) == maneuvers_in(old @entries)

  (motion, touched_at) = make_for(@chart.value, @hull, @motion, next, @touched_at, tide_height)
  (was_aground, is_aground) = (@touched_at is not none, touched_at is not none)

  // This entry comes before she stops, so that it has the speed at which she struck.
  if is_aground and not was_aground { @record(:ran_aground) }
  (@motion, @touched_at) = (motion, touched_at)
  if was_aground and not is_aground { @record(:floated_off) }
}

inline fn Boat.watch_turns(edit self, conditions: Conditions, sail_load: Load) {
  spec watched = (old @turns).after((old self).sighting(conditions, sail_load))
  claim identical(@turns, watched.0)
  claim maneuvers_in(@entries) == maneuvers_in(old @entries) + listed(watched.1)

  if @turns.observe(@sighting(conditions, sail_load)) is some(turn) { @record(turn) }
}

fn Boat.tend_mooring(edit self, order: Foredeck) {
  claim maneuvers_in(@entries) == maneuvers_in(old @entries)

  (pickup, event) = @mooring.tend(@pickup, order, @distance_to_buoy(), @motion.speed())
  @pickup = pickup
  if event == :cast_off { @turns = TurnWatch.new() }
  if event is some(happened) { @record(happened) }
}

fn Boat.judge_shot(edit self) {
  // A shot does nothing to her but excuse a luff.
  claim @differs_only_in_shots(old self, is_excused: old @approach is not none)
  claim identical(@latest_call, old @latest_call)

  if @approach is none { return }

  // If she was sailing in this step, that used up her excuse. It has to outlast the shot.
  @turns.excuse_luff()

  fix = @fix()
  if edit @approach is some(approach)
      and approach.observe(fix, @mooring, @pickup == :moored, @touched_at is not none)
        is some(verdict) {
    @end_shot(verdict)
  }
}

fn Boat.end_shot(edit self, verdict: Verdict) {
  if @approach.take() is some(approach) {
    @ended_shots.push(approach.ended(verdict, @time.float_seconds()))
  }
}

fn Boat.record(edit self, event: Event) {
  @entries.push(Entry {
    time: @time.float_seconds(),
    event,
    position: @motion.position,
    speed_over_ground: @motion.speed(),
  })
}
