// One 5 ms step of sailing. The rules that it claims to keep are in step_rules.stet.

part of sloop

// A step and the helpers that read its conditions are inline, so that the compiler can move sines
// of the wind and the current out of a loop of steps. That saves a tenth of the time.
inline fn Boat.step(edit self, conditions: Conditions, controls: Controls) fails Problem {
  proved require conditions.is_valid()

  claim if succeeds { @keeps_pickup(old self, controls.foredeck) }
  claim if succeeds { @comes_off(old self, conditions, controls) }
  claim @keeps_bottom_solid(old self, conditions.tide_height)
  claim if succeeds {
    @keeps_one_turn_one_entry(old self, conditions, controls.trims)
  }

  claim @logs_no_false_turn(old self)
  claim @only_adds_to_log(old self)
  claim if succeeds { @has_judged_shot(old self) }
  claim if succeeds { @keeps_one_shot_one_verdict(old self) }

  claim identical((@hull, @rig, @chart, @mooring), old (@hull, @rig, @chart, @mooring))
  claim identical(@latest_call, old @latest_call)
  claim if succeeds { @time == old @time + 5ms and @spare_order == :stand_by }
  claim if fails { identical(self, old self) }

  // `step_ignores_past` goes by this.
  claim if succeeds {
    identical((@motion, @touched_at), old @place_after_step(conditions, controls))
  }

  sails = @set_sails(conditions, controls.trims)
  sail_load = @rig.load(sails)
  next = @next_motion(conditions, sails, sail_load, controls.rudder)

  // This step of proof keeps the search for where she goes short.
  prove identical(next, @driven_motion(conditions, controls))
  @time += step_time
  @move_or_ground(next, conditions.tide_height)
  @watch_turns(conditions, sail_load)
  @tend_mooring(@order_in_force(controls.foredeck))
  @spare_order = :stand_by
  @judge_shot()
}

// Returns what the crew will do in the next step, once they've had this order too. The latest
// counts, except that nothing takes back an order to cast off a mooring.
fn Boat.order_in_force(self, order: Foredeck) -> Foredeck {
  is_casting_off = @pickup == :moored and @spare_order == :cast_off
  if order == :stand_by or is_casting_off { @spare_order } else { order }
}

fn Boat.move_or_ground(edit self, next: Motion, tide_height: F64) {
  proved require -50.0 <= tide_height <= 50.0
  claim @has_made_for(old self, next, tide_height)
  claim @keeps_bottom_solid(old self, tide_height)
  claim maneuvers_in(@entries) == maneuvers_in(old @entries)

  (motion, touched_at) = make_for(@chart.value, @hull, @motion, next, @touched_at, tide_height)
  (was_aground, is_aground) = (@touched_at is not none, touched_at is not none)

  // This entry comes before she stops, so that it has the speed at which she struck.
  if is_aground and not was_aground { @record(:ran_aground) }
  (@motion, @touched_at) = (motion, touched_at)
  if was_aground and not is_aground { @record(:floated_off) }
}

inline fn Boat.watch_turns(edit self, conditions: Conditions, sail_load: Load) {
  spec watched = (old @turns).after((old self).sighting(conditions, sail_load))
  claim identical(@turns, watched.0)
  claim maneuvers_in(@entries) == maneuvers_in(old @entries) + listed(watched.1)

  if @turns.observe(@sighting(conditions, sail_load)) is some(turn) { @record(turn) }
}

fn Boat.tend_mooring(edit self, order: Foredeck) {
  claim maneuvers_in(@entries) == maneuvers_in(old @entries)

  (pickup, event) = @mooring.tend(@pickup, order, @distance_to_buoy(), @motion.speed())
  @pickup = pickup
  if event == :cast_off { @turns = TurnWatch.new() }
  if event is some(happened) { @record(happened) }
}

fn Boat.judge_shot(edit self) {
  // A shot does nothing to her but excuse a luff.
  claim @differs_only_in_shots(old self, is_excused: old @approach is not none)
  claim identical(@latest_call, old @latest_call)

  if @approach is none { return }

  // If she was sailing in this step, that used up her excuse. It has to outlast the shot.
  @turns.excuse_luff()

  fix = @fix()
  if edit @approach is some(approach)
      and approach.observe(fix, @mooring, @pickup == :moored, @touched_at is not none)
        is some(verdict) {
    @end_shot(verdict)
  }
}

fn Boat.end_shot(edit self, verdict: Verdict) {
  if @approach.take() is some(approach) {
    @ended_shots.push(approach.ended(verdict, @time.float_seconds()))
  }
}

fn Boat.record(edit self, event: Event) {
  @entries.push(Entry {
    time: @time.float_seconds(),
    event,
    position: @motion.position,
    speed_over_ground: @motion.speed(),
  })
}
