// The checks for a runaway. Tables that are each in range can still describe an impossible boat.

part of sloop

// In joules. This much may be added in a step by rounding alone.
const rounding_energy = 1e-9

// **No engine.** Fails if a step would give her energy that neither the water nor the wind could.
inline fn Boat.check_energy(
  self,
  conditions: Conditions,
  water_load: Load,
  air_load: Load,
  wind_power: F64,
) fails Problem {
  (seconds, inertia) = (step_time.float_seconds(), @hull.inertia())
  water = @motion.stream(conditions.current())

  // The water would throw a dinghy with a ship's keel back faster than she came, so the tiller
  // could drive her.
  by_water = water_load.energy_added(water, seconds, @hull.mass, inertia)
  if by_water > rounding_energy { fail :runaway }

  // So could the air, on a dinghy with a ship's rig.
  by_both = (water_load + air_load).energy_added(water, seconds, @hull.mass, inertia)
  if by_both > wind_power * seconds + rounding_energy { fail :runaway }
}

// Returns the most watts that a real wind gives her. That's its force times its own speed over the
// water, which is nothing in a calm.
inline fn Boat.most_wind_power(
  self,
  conditions: Conditions,
  windage: Load,
  sails: [SailState],
) -> F64 {
  wind_speed = conditions.wind_over_water().length()
  windage.force.length() * wind_speed * wind_fraction_on_deck + @rig.most_power(sails, wind_speed)
}

// Fails if her motion has left the range that she could be launched in.
fn check_range(motion: Motion) fails Problem {
  motion.check() catch _ { fail Problem.runaway }
}
