// How she coasts, steers and sails, and when she's in irons.

import vectors { vec2 }

import ../sloop { Boat, Design }
import ../src/conditions { Conditions }
import ../src/controls { Controls }
import ../src/hull { Hull, ResistanceRow }
import ../src/motion { Motion, within_half_turn }
import ../src/sail { Sail, Trim }
import ./helpers/boats { bound_for, launch, launch_hull, launch_over, logged, steer }
import ./helpers/drawn { Degrees, Leg, Rudder, Setting, Tide, percent_of }
import ./helpers/samples {
  breeze, calm, carried, casting_off, design, flat, in_a_tide, lowered, open_sea, picking_up,
  sheeted, sleek_hull, under_way,
}

// Coasting and drifting

test "she coasts as the equation for a drag in proportion to speed says" {
  resistance = [
    ResistanceRow { speed: 0.0, force: 0.0 },
    ResistanceRow { speed: 5.0, force: 900.0 },
  ]
  var boat = launch_hull(Hull { ..sleek_hull(), resistance }, under_way(90.0, 2.0))

  // 3,600 kg against 180 N for each m/s slows by a factor of e in 20 s.
  report = boat.advance(calm, lowered, 20.0)
  expect report.headway.is_near(2.0 / 1.0.exp(), 0.001)
  expect report.motion.position.x.is_near(40.0 * (1.0 - 1.0 / 1.0.exp()), 0.01)
  expect report.motion.position.y.abs() < 1e-9
}

test "the keel stops a sideways slide far sooner than she loses her way" {
  var boat = launch(Motion { ..under_way(0.0, 0.0), velocity: vec2(1.0, 1.0) })
  report = boat.advance(calm, lowered, 10.0)
  expect report.headway > 0.7
  expect report.motion.aboard(report.motion.velocity).x.abs() < 0.02
}

test "she ends up drifting with the current" {
  var boat = launch_hull(sleek_hull(), under_way(each(0.0, 45.0, 90.0, 270.0), 0.0))
  report = boat.advance(Conditions { current_toward: 90.0, current_speed: 1.0 }, lowered, 900.0)
  expect (report.motion.velocity - vec2(1.0, 0.0)).length() < 0.01
  expect report.headway.abs() < 0.01
}

// Steering

type Bearing = F64 where 0.0 <= it <= 360.0

test "the rudder does nothing while she drifts with the tide" (
  rudders: List<Rudder>,
  heading: Bearing,
  current_toward: Bearing,
) {
  tide = Conditions { current_toward, current_speed: each(0.0, 2.0) }
  start = Motion { ..under_way(heading, 0.0), velocity: tide.current() }
  var steered = launch_hull(sleek_hull(), start), left_alone = copy steered
  for rudder in rudders {
    expect steered.advance(tide, Controls { ..lowered, rudder }, 0.1)
      == left_alone.advance(tide, lowered, 0.1)
  }
}

// Returns her rate of turn a moment after the helm is put over.
fn response(speed: F64, conditions: Conditions, rudder: F64) -> F64 {
  var boat = launch_hull(sleek_hull(), under_way(0.0, speed))
  boat.advance(conditions, Controls { ..lowered, rudder }, 0.5).motion.turn_rate
}

test "she answers the helm with headway, and the other way with sternway" {
  expect response(2.0, calm, 30.0) > 3.0 and response(2.0, calm, -30.0) < -3.0
  expect response(-1.0, calm, 30.0) < -0.5
}

test "the rudder bites as hard going astern as ahead" {
  expect response(-0.2, calm, 10.0).is_near(-response(0.2, calm, 10.0), 0.001)
}

// Returns her rate of turn one step after the helm is put over.
fn first_swing(hull: Hull) -> F64 {
  var boat = launch_hull(hull, under_way(0.0, 2.0))
  boat.advance(calm, Controls { ..lowered, rudder: 20.0 }, 0.005).motion.turn_rate
}

test "she answers the helm in proportion to her rudder's area" {
  swing = first_swing(samples.hull())
  expect swing.is_near(0.0699, 0.00005)

  rudder_area = each(0.1, 1.3, 20.0)
  expect first_swing(Hull { ..samples.hull(), rudder_area })
    .is_near(swing * rudder_area / 0.65, 1e-12)
}

test "a longer hull is slower to swing, in proportion to her length" {
  expect first_swing(Hull { ..samples.hull(), length: 15.2 }).is_near(0.0349, 0.00005)

  (swing, length) = (first_swing(samples.hull()), each(1.0, 3.8, 15.2, 100.0))
  expect first_swing(Hull { ..samples.hull(), length }).is_near(swing * 7.6 / length, 1e-12)
}

test "sliding sideways, she turns about her keel" {
  (keel_ahead, side) = each((1.0, -1.0), (-1.0, 1.0))
  hull = Hull { ..sleek_hull(), keel_ahead, rudder_area: 0.0 }
  var boat = launch_hull(hull, Motion { ..under_way(0.0, 0.0), velocity: vec2(1.0, 0.0) })
  expect boat.advance(calm, lowered, 0.5).motion.turn_rate * side > 1.0
}

test "the rudder's bite fades with her speed" {
  expect 0.0 < response(0.02, calm, 30.0) < response(2.0, calm, 30.0) / 1000.0
}

test "a current steers a boat that's stopped over the ground" {
  foul_tide = Conditions { current_toward: 180.0, current_speed: 2.0 }
  expect response(0.0, foul_tide, 30.0).is_near(response(2.0, calm, 30.0), 1e-9)
}

// Sailing

test "she sails on every point of sail, fastest on a reach" {
  speeds = [(50.0, 15.0), (90.0, 45.0), (180.0, 85.0)].map(((course, sheet)) => {
    var boat = launch(under_way(course, 1.0))
    report = steer(edit boat, course, breeze, sheeted(sheet), 120)
    expect within_half_turn(report.motion.heading - course).abs() < 5.0
    expect boat.sails().all(sail => sail.flapping == 0.0)
    report.headway
  })

  expect speeds.all(speed => 1.6 < speed < 3.2) and speeds.max() == speeds[1]
}

test "the mainsail alone turns her toward the wind, and the jib alone away from it" {
  for eased, is_luffing in [false, true] {
    var boat = launch(under_way(70.0, 1.5)), controls = sheeted(25.0)
    controls.trims[eased].sheet = 90.0
    heading = boat.advance(breeze, controls, 8.0).motion.heading
    expect if is_luffing { heading < 65.0 } else { heading > 75.0 }
    expect boat.sails()[eased].flapping == 1.0 and boat.sails()[1 - eased].flapping == 0.0
  }
}

test "a backed jib pushes her bow off when she's stopped head to wind" {
  var boat = launch(under_way(0.0, 0.0))
  trims = [Trim { sheet: 90.0 }, Trim { sheet: 35.0, hold: :to_port }]
  expect 40.0 < boat.advance(breeze, Controls { trims }, 15.0).motion.heading < 120.0
}

// A boat that's afloat can't tell that the water and the air are both moving.
test "a steady tide carries her along, and changes nothing else" (
  legs: [Leg; 4],
  heading: Degrees,
  tide: Tide,
) {
  // The fraction keeps her off the exact angles at which a rounding error would swing a boom.
  start = under_way(F64(heading) + 0.37, 1.5)
  current = tide.current()
  var still = launch(start)
  var swept = launch(carried(start, current))
  for leg in legs {
    wind = Conditions { wind_from: F64(leg.wind_from), wind_speed: percent_of(leg.wind, 12.0) }
    controls = Controls { ..leg.controls(), foredeck: :stand_by }
    a = still.advance(wind, controls, 1.0)
    b = swept.advance(in_a_tide(wind, current), controls, 1.0)

    expect (b.motion.position - a.motion.position - current * a.time).length() < 1e-6
    expect within_half_turn(b.motion.heading - a.motion.heading).abs() < 1e-6
    expect b.headway.is_near(a.headway, 1e-6) and b.is_in_irons == a.is_in_irons
    expect logged(swept) == logged(still)
    for i, sail in swept.sails() {
      expect (sail.force - still.sails()[i].force).length() < 1e-3
      expect sail.flapping.is_near(still.sails()[i].flapping, 1e-6)
    }
  }
}

fn Leg.mirrored(self) -> (Conditions, Controls) {
  conditions = Conditions {
    ..@conditions(),
    wind_from: -F64(@wind_from),
    current_toward: -F64(@current_toward),
  }

  var controls = Controls { ..@controls(), rudder: -F64(@rudder) }
  for edit trim in controls.trims {
    trim.hold = match trim.hold {
      :free => :free
      :to_port => :to_starboard
      :to_starboard => :to_port
    }
  }

  (conditions, controls)
}

test "she sails the same on either tack" (legs: [Leg; 4], heading: Degrees) {
  var boat = launch(under_way(F64(heading) + 0.37, 1.5))
  var image = launch(under_way(-F64(heading) - 0.37, 1.5))
  for leg in legs {
    a = boat.advance(leg.conditions(), leg.controls(), 0.25).motion
    (conditions, controls) = leg.mirrored()
    b = image.advance(conditions, controls, 0.25).motion
    expect (a.position - vec2(-b.position.x, b.position.y)).length() < 1e-6
    expect within_half_turn(a.heading + b.heading).abs() < 1e-6
  }
}

// A main, a staysail and a jib, which share no number and no table.
fn cutter_rig() -> List<Sail> {
  var sails = samples.sails()
  sails.push(Sail { ..sails[1], area: 5.0, pivot_ahead: 5.5, center_aft: 0.9, center_height: 5.0 })
  for i, edit sail in sails {
    sail.luff_angle += 4.0 * F64(i)
    for edit row in sail.coefficients { row.drag += 0.1 * F64(i) }
  }

  sails
}

test "each sail goes by its own table and trim, in whatever order they're listed" (
  leg: Leg,
  settings: [Setting; 3],
  heading: Degrees,
) {
  (conditions, trims) = (leg.conditions(), settings.map(it => it.trim()))
  start = under_way(F64(heading) + 0.37, 1.5)
  var boat = Boat.new(Design { ..design, sails: cutter_rig() }, open_sea, start)
  var other = Boat.new(Design { ..design, sails: cutter_rig().reversed() }, open_sea, start)
  a = boat.advance(conditions, Controls { trims }, 0.1).motion
  b = other.advance(conditions, Controls { trims: trims.reversed() }, 0.1).motion

  expect (a.velocity - b.velocity).length() < 1e-9 and a.turn_rate.is_near(b.turn_rate, 1e-9)
  for i, sail in other.sails().reversed() {
    expect (sail.force - boat.sails()[i].force).length() < 1e-6
    expect sail.flapping.is_near(boat.sails()[i].flapping, 1e-9)
  }
}

// In irons

test "she's in irons by her way through the water, whichever way the tide takes her" {
  (headway, north) = each((-0.2, 2.0), (0.5, -2.0))
  var boat = launch(under_way(0.0, headway + north))
  report = boat.advance(in_a_tide(breeze, vec2(0.0, north)), lowered, 0.1)
  expect report.headway.is_near(headway, 0.01) and report.is_in_irons == (headway < 0.0)
}

test "aground head to wind she isn't in irons, until she floats off" {
  var boat = launch_over(flat, under_way(0.0, 0.0))
  aground = boat.advance(breeze, lowered, 1.0)
  expect aground.is_aground and not aground.is_in_irons

  afloat = boat.advance(Conditions { ..breeze, tide_height: 1.0 }, lowered, 1.0)
  expect not afloat.is_aground and afloat.is_in_irons
}

test "moored head to wind she isn't in irons, until she casts off" {
  var boat = bound_for(0.0, 5.0, under_way(0.0, 0.0))
  held = boat.advance(breeze, picking_up(lowered), 60.0)
  expect held.is_moored and not held.is_in_irons

  free = boat.advance(breeze, casting_off(lowered), 2.0)
  expect not free.is_moored and free.is_in_irons
}

test "stopped with the wind 20 degrees or more off her bow, she isn't in irons" {
  heading = each(-90.0, -20.1, -19.9, 19.9, 20.1, 180.0)
  var boat = launch(under_way(heading, -0.1))
  expect boat.advance(breeze, lowered, 0.0).is_in_irons == (heading.abs() < 20.0)
}
