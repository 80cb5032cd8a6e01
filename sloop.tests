// Coasting and drifting

import vectors { vec2 }

import ./src/hull { ResistanceRow }
import ./src/motion { within_half_turn }
import ./src/sail { Trim }
import ./tests/helpers/boats { bound_for, launch, launch_hull, launch_over, report_in, steer }
import ./tests/helpers/drawn { Rudder }
import ./tests/helpers/samples {
  breeze, calm, casting_off, flat, in_a_tide, lowered, picking_up, sheeted, sleek_hull, under_way,
}

test "she coasts as the equation for a drag in proportion to speed says" {
  resistance = [
    ResistanceRow { speed: 0.0, force: 0.0 },
    ResistanceRow { speed: 5.0, force: 900.0 },
  ]
  var boat = launch_hull(Hull { ..sleek_hull(), resistance }, under_way(90.0, 2.0))

  // 3,600 kg against 180 N for each m/s slows by a factor of e in 20 s.
  report = boat.advance(calm, lowered, 20.0)
  expect report.headway.is_near(2.0 / 1.0.exp(), 0.001)
  expect report.motion.position.x.is_near(40.0 * (1.0 - 1.0 / 1.0.exp()), 0.01)
  expect report.motion.position.y.abs() < 1e-9
}

test "the keel stops a sideways slide far sooner than she loses her way" {
  var boat = launch(Motion { ..under_way(0.0, 0.0), velocity: vec2(1.0, 1.0) })
  report = boat.advance(calm, lowered, 10.0)
  expect report.headway > 0.7
  expect report.motion.aboard(report.motion.velocity).x.abs() < 0.02
}

test "she ends up drifting with the current" {
  var boat = launch_hull(sleek_hull(), under_way(each(0.0, 45.0, 90.0, 270.0), 0.0))
  report = boat.advance(Conditions { current_toward: 90.0, current_speed: 1.0 }, lowered, 900.0)
  expect (report.motion.velocity - vec2(1.0, 0.0)).length() < 0.01
  expect report.headway.abs() < 0.01
}

// Steering

type Bearing = F64 where 0.0 <= it <= 360.0

test "the rudder does nothing while she drifts with the tide" (
  rudders: List<Rudder>,
  heading: Bearing,
  current_toward: Bearing,
) {
  tide = Conditions { current_toward, current_speed: each(0.0, 2.0) }
  start = Motion { ..under_way(heading, 0.0), velocity: tide.current() }
  var steered = launch_hull(sleek_hull(), start), left_alone = copy steered
  for rudder in rudders {
    expect steered.advance(tide, Controls { ..lowered, rudder }, 0.1)
      == left_alone.advance(tide, lowered, 0.1)
  }
}

// Returns her rate of turn a moment after the helm is put over.
fn response(speed: F64, conditions: Conditions, rudder: F64) -> F64 {
  var boat = launch_hull(sleek_hull(), under_way(0.0, speed))
  boat.advance(conditions, Controls { ..lowered, rudder }, 0.5).motion.turn_rate
}

test "she answers the helm with headway, and the other way with sternway" {
  expect response(2.0, calm, 30.0) > 3.0 and response(2.0, calm, -30.0) < -3.0
  expect response(-1.0, calm, 30.0) < -0.5
}

test "the rudder bites as hard going astern as ahead" {
  expect response(-0.2, calm, 10.0).is_near(-response(0.2, calm, 10.0), 0.001)
}

// Returns her rate of turn one step after the helm is put over.
fn first_swing(hull: Hull) -> F64 {
  var boat = launch_hull(hull, under_way(0.0, 2.0))
  boat.advance(calm, Controls { ..lowered, rudder: 20.0 }, 0.005).motion.turn_rate
}

test "she answers the helm in proportion to her rudder's area" {
  swing = first_swing(samples.hull())
  expect swing.is_near(0.0699, 0.00005)

  rudder_area = each(0.1, 1.3, 20.0)
  expect first_swing(Hull { ..samples.hull(), rudder_area })
    .is_near(swing * rudder_area / 0.65, 1e-12)
}

test "a longer hull is slower to swing, in proportion to her length" {
  expect first_swing(Hull { ..samples.hull(), length: 15.2 }).is_near(0.0349, 0.00005)

  (swing, length) = (first_swing(samples.hull()), each(1.0, 3.8, 15.2, 100.0))
  expect first_swing(Hull { ..samples.hull(), length }).is_near(swing * 7.6 / length, 1e-12)
}

test "sliding sideways, she turns about her keel" {
  (keel_ahead, side) = each((1.0, -1.0), (-1.0, 1.0))
  hull = Hull { ..sleek_hull(), keel_ahead, rudder_area: 0.0 }
  var boat = launch_hull(hull, Motion { ..under_way(0.0, 0.0), velocity: vec2(1.0, 0.0) })
  expect boat.advance(calm, lowered, 0.5).motion.turn_rate * side > 1.0
}

test "the rudder's bite fades with her speed" {
  expect 0.0 < response(0.02, calm, 30.0) < response(2.0, calm, 30.0) / 1000.0
}

test "a current steers a boat that's stopped over the ground" {
  foul_tide = Conditions { current_toward: 180.0, current_speed: 2.0 }
  expect response(0.0, foul_tide, 30.0).is_near(response(2.0, calm, 30.0), 1e-9)
}

// Sailing

test "she sails on every point of sail, fastest on a reach" {
  speeds = [(50.0, 15.0), (90.0, 45.0), (180.0, 85.0)].map(((course, sheet)) => {
    var boat = launch(under_way(course, 1.0))
    report = steer(edit boat, course, breeze, sheeted(sheet), 120)
    expect within_half_turn(report.motion.heading - course).abs() < 5.0
    expect boat.sails().all(sail => sail.flapping == 0.0)
    report.headway
  })

  expect speeds.all(speed => 1.6 < speed < 3.2) and speeds.max() == speeds[1]
}

test "the mainsail alone turns her toward the wind, and the jib alone away from it" {
  for eased, is_luffing in [false, true] {
    var boat = launch(under_way(70.0, 1.5)), controls = sheeted(25.0)
    controls.trims[eased].sheet = 90.0
    heading = boat.advance(breeze, controls, 8.0).motion.heading
    expect if is_luffing { heading < 65.0 } else { heading > 75.0 }
    expect boat.sails()[eased].flapping == 1.0 and boat.sails()[1 - eased].flapping == 0.0
  }
}

test "a backed jib pushes her bow off when she's stopped head to wind" {
  var boat = launch(under_way(0.0, 0.0))
  trims = [Trim { sheet: 90.0 }, Trim { sheet: 35.0, hold: :to_port }]
  expect 40.0 < boat.advance(breeze, Controls { trims }, 15.0).motion.heading < 120.0
}

// In irons

test "she's in irons by her way through the water, whichever way the tide takes her" {
  (headway, north) = each((-0.2, 2.0), (0.5, -2.0))
  var boat = launch(under_way(0.0, headway + north))
  report = boat.advance(in_a_tide(breeze, vec2(0.0, north)), lowered, 0.1)
  expect report.headway.is_near(headway, 0.01) and report.is_in_irons == (headway < 0.0)
}

test "aground head to wind she isn't in irons, until she floats off" {
  var boat = launch_over(flat, under_way(0.0, 0.0))
  aground = boat.advance(breeze, lowered, 1.0)
  expect aground.is_aground and not aground.is_in_irons

  afloat = boat.advance(Conditions { ..breeze, tide_height: 1.0 }, lowered, 1.0)
  expect not afloat.is_aground and afloat.is_in_irons
}

test "moored head to wind she isn't in irons, until she casts off" {
  var boat = bound_for(0.0, 5.0, under_way(0.0, 0.0))
  held = boat.advance(breeze, picking_up(lowered), 60.0)
  expect held.is_moored and not held.is_in_irons

  free = boat.advance(breeze, casting_off(lowered), 2.0)
  expect not free.is_moored and free.is_in_irons
}

test "stopped with the wind 20 degrees or more off her bow, she isn't in irons" {
  heading = each(-90.0, -20.1, -19.9, 19.9, 20.1, 180.0)
  var boat = launch(under_way(heading, -0.1))
  expect boat.advance(breeze, lowered, 0.0).is_in_irons == (heading.abs() < 20.0)
}

// Time

test "frames too short for a microsecond add up, and 0.3 s fills 60 steps" {
  var boat = launch(under_way(0.0, 2.0))
  expect boat.advance(calm, lowered, 0.3).time == 0.3
  for _ in 0..19_990 { expect boat.advance(calm, lowered, 0.25e-6).time == 0.3 }
  for _ in 0..10 { _ = boat.advance(calm, lowered, 0.25e-6) }
  expect report_in(boat, calm).time == 0.305
}

test "a call that takes no step still shows the sails as they're now trimmed" {
  var boat = launch(under_way(60.0, 2.0))
  for (sheet, flapping) in [(20.0, 0.0), (90.0, 1.0)] {
    _ = boat.advance(breeze, sheeted(sheet), 0.0)
    expect boat.sails().map(sail => sail.flapping) == [flapping, flapping]
  }
}

// Bad input

test "a bad number is refused, and the boat is left as she was" {
  var boat = launch(under_way(0.0, 2.0))
  before = copy boat
  current_speed = each(F64.nan(), F64.infinity(), -0.1, 10.1)
  expect boat.advance(Conditions { current_speed }, lowered, 1.0) fails :out_of_range(
    :current_speed
  )
  expect boat.advance(calm, lowered, each(-0.001, 3601.0, F64.nan())) fails :out_of_range(
    :elapsed_time
  )
  expect boat.advance(calm, Controls { ..lowered, rudder: 91.0 }, 1.0) fails :out_of_range(
    :rudder_angle
  )
  expect boat.advance(Conditions { wind_speed: -1.0 }, lowered, 1.0) fails :out_of_range(
    :wind_speed
  )
  expect boat.advance(calm, sheeted(F64.nan()), 1.0) fails :out_of_range(:sail_angle)
  expect boat.advance(calm, Controls { trims: [] }, 1.0) fails :wrong_trim_count
  expect boat == before
}
