// What can be read off a boat as she lies.

part of sloop

fn Boat.report(self, conditions: Conditions) -> Report {
  sighting = @sighting(conditions, @rig.load(@sail_states))
  Report {
    time: @time.float_seconds(),
    motion: @motion,
    speed_over_ground: @motion.speed(),
    headway: @headway(conditions),
    is_in_irons: @is_afloat_and_free()
      and sighting is some(seen)
      and seen.is_stopped_head_to_wind(),
    clearance: @chart.clearance(@hull, @motion, conditions.tide_height),
    is_aground: @touched_at is not none,
    is_off_chart: not @chart.covers(@motion.position),
    distance_to_buoy: @distance_to_buoy(),
    is_moored: @pickup == :moored,
    is_shooting: @approach is not none,
  }
}

// Returns how she lies to the wind, or none in a calm.
inline fn Boat.sighting(self, conditions: Conditions, sail_load: Load) -> Sighting? {
  spec is_free = @touched_at is none and @pickup != :moored
  claim identical(result, how_she_lies(@motion, conditions, is_free, sail_load))

  wind = conditions.wind_over_water()
  wind_from = try source_of(wind)

  // A current can run past a boat that's aground or moored, but she isn't sailing.
  has_headway = @is_afloat_and_free() and @headway(conditions) > 0.0
  Sighting {
    wind_angle: angle_from(@motion.aboard(wind)),
    wind_from,
    has_headway,
    is_pulled_ahead: sail_load.force.y > 0.0,
  }
}

inline fn Boat.fix(self) -> Fix {
  claim identical((result.time, result.motion), (@time.float_seconds(), @motion))
    and identical(result.speed_over_ground, @speed_over_ground())
    and identical(result.distance, @meters_from_bow_to_buoy())

  to_buoy = @mooring.from_bow(@hull, @motion)
  Fix {
    time: @time.float_seconds(),
    motion: @motion,
    speed_over_ground: @motion.speed(),
    distance: to_buoy.length(),
    bearing: bearing_of(to_buoy),
  }
}

fn Boat.distance_to_buoy(self) -> F64 {
  claim identical(result, @meters_from_bow_to_buoy())

  @mooring.from_bow(@hull, @motion).length()
}

inline fn Boat.headway(self, conditions: Conditions) -> F64 {
  @motion.aboard(@motion.velocity - conditions.current()).y
}

fn Boat.is_afloat_and_free(self) -> Bool { @touched_at is none and @pickup != :moored }
