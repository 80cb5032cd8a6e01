// The sum of the forces on her.

part of sloop

// Returns where a step would take her in deep water.
inline fn Boat.next_motion(
  self,
  conditions: Conditions,
  sails: [SailState],
  sail_load: Load,
  rudder: F64,
) -> Motion fails Problem {
  water_load = @water_load(conditions, rudder)
  windage = @windage_load(conditions)
  air_load = windage + sail_load
  @check_energy(conditions, water_load, air_load, @most_wind_power(conditions, windage, sails))

  load = water_load + (air_load + @pennant_load())
  next = @motion.after(step_time.float_seconds(), load, @hull.mass, @hull.inertia())
  check_range(next)
  next
}

// Returns what the water does to her hull, keel and rudder.
inline fn Boat.water_load(self, conditions: Conditions, rudder: F64) -> Load {
  // **Steerage.** With no water moving past the rudder, it adds nothing to the other loads.
  spec stream = @motion.stream(conditions.current())
  claim if @hull.flow_at_rudder(stream) == vec2(0.0, 0.0) {
    identical(result, @hull.water_load(stream) + no_load)
  }

  // That's so whenever she's drifting with the tide and not turning, however fast it runs.
  claim if @is_drifting(conditions) { identical(result, @hull.water_load(stream) + no_load) }

  water = @motion.stream(conditions.current())
  prove if @is_drifting(conditions) { water.at_middle == vec2(0.0, 0.0) } by {
    drifting_is_no_flow(conditions.current(), @motion.velocity, direction(@motion.heading))
  }

  prove if @is_drifting(conditions) { water.radians_per_second == 0.0 }
  @hull.water_load(water) + @hull.rudder_load(water, rudder)
}

inline fn Boat.windage_load(self, conditions: Conditions) -> Load {
  @hull.windage_load(@motion.stream(conditions.slowed_wind(wind_fraction_on_deck)))
}

fn Boat.pennant_load(self) -> Load {
  if @pickup == :moored { @mooring.pennant_load(@hull, @motion) } else { no_load }
}

fn Boat.set_sails(self, conditions: Conditions, trims: [Trim]) -> List<SailState> {
  @rig.set(@motion, conditions, trims, @boom_side(conditions))
}

// Afloat, her booms keep to their side whenever the wind is aft of her beam. If she's held against
// a tide, the wind over the water can be far from the one that her sails feel. So then they only
// keep to it with the wind near her stern.
fn Boat.boom_side(self, conditions: Conditions) -> BoomSide? {
  windward = try @turns.windward_in(conditions)
  BoomSide { windward, aft_of: if @is_afloat_and_free() { 90.0 } else { gybing_angle } }
}
