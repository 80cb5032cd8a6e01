import ../tests/helpers/samples { under_way }

const north_wind = Conditions { wind_from: 0.0, wind_speed: 4.0 }
const on_port = BoomSide { windward: :port, aft_of: 90.0 }

// Returns what a sail feels at the height where the wind is measured.
fn felt(motion: Motion, conditions: Conditions) -> SailState {
  rig = Rig.new([Sail { ..samples.mainsail(), center_height: 10.0 }])
  rig.set(motion, conditions, [Trim { sheet: 45.0 }], boom_side: none)[0]
}

test "her own speed draws the wind ahead" {
  state = felt(under_way(270.0, 3.0), north_wind)
  expect state.wind_speed.is_near(5.0, 1e-9) and state.wind_angle.is_near(53.13, 0.01)
}

test "a tide that carries her through still air makes a wind" {
  state = felt(under_way(90.0, 1.5), Conditions { current_toward: 90.0, current_speed: 1.5 })
  expect state.wind_speed.is_near(1.5, 1e-9) and state.wind_angle.is_near(0.0, 1e-9)
}

test "a lower sail feels less wind, and a turn swings the jib one way and the mainsail the other" {
  rig = Rig.new(samples.sails())
  trims = samples.sheeted(20.0).trims
  still = rig.set(under_way(0.0, 0.0), north_wind, trims, boom_side: none)
  expect 3.0 < still[1].wind_speed < still[0].wind_speed < 4.0

  turning =
    rig.set(Motion { ..under_way(0.0, 0.0), turn_rate: 20.0 }, north_wind, trims, boom_side: none)
  expect turning[0].wind_angle < -2.0 and turning[1].wind_angle > 10.0
}

// Returns the wind on the mainsail and on the jib, for a boat that's stopped on the port tack.
fn wind_speeds(heading: F64, mainsail: Trim, jib: Trim) -> (F64, F64) {
  states =
    Rig.new(samples.sails()).set(under_way(heading, 0.0), north_wind, [mainsail, jib], on_port)
  (states[0].wind_speed, states[1].wind_speed)
}

test "on a run the mainsail blankets the jib, unless it's lowered or they're wing and wing" {
  eased = Trim { sheet: 80.0 }
  (clear_main, clear_jib) = wind_speeds(120.0, eased, eased)
  (main, jib) = wind_speeds(180.0, eased, eased)
  expect main.is_near(clear_main, 1e-9) and jib.is_near(0.3 * clear_jib, 1e-9)
  expect wind_speeds(180.0, eased, Trim { ..eased, hold: :to_port }).1.is_near(clear_jib, 1e-9)
  expect wind_speeds(180.0, Trim { ..eased, hoist: 0.0 }, eased).1.is_near(clear_jib, 1e-9)
}

test "a mainsail that's sheeted in blankets less, and a blanketed jib stays out by the lee" {
  (eased, hard) = (Trim { sheet: 80.0 }, Trim { sheet: 10.0 })
  expect wind_speeds(180.0, hard, eased).1 > 2.0 * wind_speeds(180.0, eased, eased).1

  states = Rig.new(samples.sails()).set(under_way(190.0, 0.0), north_wind, [eased, eased], on_port)
  expect states[1].wind_speed < 2.0 and states[1].boom_angle == 80.0
}

test "the most power is each sail's force times the wind at its height" {
  rig = Rig.new([Sail { ..samples.mainsail(), center_height: 10.0 }, samples.sails()[1]])
  states = rig.set(under_way(90.0, 0.0), north_wind, samples.sheeted(45.0).trims, boom_side: none)
  expected = states.sum(state => state.force.length() * state.wind_speed)
  expect rig.most_power(states, 4.0).is_near(expected, 1e-9)
}
