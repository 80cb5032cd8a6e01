// Coasting and drifting

import vectors { vec2 }

import ./src/hull { ResistanceRow }
import ./src/motion { within_half_turn }
import ./src/sail { Trim }
import ./tests/helpers/boats {
  bound_for, launch, launch_hull, launch_over, motion_of, report_in, steer,
}
import ./tests/helpers/drawn { Degrees, Percent, Rudder, Setting, Tide }
import ./tests/helpers/samples {
  breeze, breeze_from, calm, carried, casting_off, design, energy, flat, in_a_tide, lowered,
  open_sea, picking_up, sheeted, sleek_hull, under_way,
}

test "she coasts as the equation for a drag in proportion to speed says" {
  resistance = [
    ResistanceRow { speed: 0.0, force: 0.0 },
    ResistanceRow { speed: 5.0, force: 900.0 },
  ]
  var boat = launch_hull(Hull { ..sleek_hull(), resistance }, under_way(90.0, 2.0))

  // 3,600 kg against 180 N for each m/s slows by a factor of e in 20 s.
  report = boat.advance(calm, lowered, 20.0)
  expect report.headway.is_near(2.0 / 1.0.exp(), 0.001)
  expect report.motion.position.x.is_near(40.0 * (1.0 - 1.0 / 1.0.exp()), 0.01)
  expect report.motion.position.y.abs() < 1e-9
}

test "the keel stops a sideways slide far sooner than she loses her way" {
  var boat = launch(Motion { ..under_way(0.0, 0.0), velocity: vec2(1.0, 1.0) })
  report = boat.advance(calm, lowered, 10.0)
  expect report.headway > 0.7
  expect report.motion.aboard(report.motion.velocity).x.abs() < 0.02
}

test "she ends up drifting with the current" {
  var boat = launch_hull(sleek_hull(), under_way(each(0.0, 45.0, 90.0, 270.0), 0.0))
  report = boat.advance(Conditions { current_toward: 90.0, current_speed: 1.0 }, lowered, 900.0)
  expect (report.motion.velocity - vec2(1.0, 0.0)).length() < 0.01
  expect report.headway.abs() < 0.01
}

// Steering

type Bearing = F64 where 0.0 <= it <= 360.0

test "the rudder does nothing while she drifts with the tide" (
  rudders: List<Rudder>,
  heading: Bearing,
  current_toward: Bearing,
) {
  tide = Conditions { current_toward, current_speed: each(0.0, 2.0) }
  start = Motion { ..under_way(heading, 0.0), velocity: tide.current() }
  var steered = launch_hull(sleek_hull(), start), left_alone = copy steered
  for rudder in rudders {
    expect steered.advance(tide, Controls { ..lowered, rudder }, 0.1)
      == left_alone.advance(tide, lowered, 0.1)
  }
}

// Returns her rate of turn a moment after the helm is put over.
fn response(speed: F64, conditions: Conditions, rudder: F64) -> F64 {
  var boat = launch_hull(sleek_hull(), under_way(0.0, speed))
  boat.advance(conditions, Controls { ..lowered, rudder }, 0.5).motion.turn_rate
}

test "she answers the helm with headway, and the other way with sternway" {
  expect response(2.0, calm, 30.0) > 3.0 and response(2.0, calm, -30.0) < -3.0
  expect response(-1.0, calm, 30.0) < -0.5
}

test "the rudder bites as hard going astern as ahead" {
  expect response(-0.2, calm, 10.0).is_near(-response(0.2, calm, 10.0), 0.001)
}

// Returns her rate of turn one step after the helm is put over.
fn first_swing(hull: Hull) -> F64 {
  var boat = launch_hull(hull, under_way(0.0, 2.0))
  boat.advance(calm, Controls { ..lowered, rudder: 20.0 }, 0.005).motion.turn_rate
}

test "she answers the helm in proportion to her rudder's area" {
  swing = first_swing(samples.hull())
  expect swing.is_near(0.0699, 0.00005)

  rudder_area = each(0.1, 1.3, 20.0)
  expect first_swing(Hull { ..samples.hull(), rudder_area })
    .is_near(swing * rudder_area / 0.65, 1e-12)
}

test "a longer hull is slower to swing, in proportion to her length" {
  expect first_swing(Hull { ..samples.hull(), length: 15.2 }).is_near(0.0349, 0.00005)

  (swing, length) = (first_swing(samples.hull()), each(1.0, 3.8, 15.2, 100.0))
  expect first_swing(Hull { ..samples.hull(), length }).is_near(swing * 7.6 / length, 1e-12)
}

test "sliding sideways, she turns about her keel" {
  (keel_ahead, side) = each((1.0, -1.0), (-1.0, 1.0))
  hull = Hull { ..sleek_hull(), keel_ahead, rudder_area: 0.0 }
  var boat = launch_hull(hull, Motion { ..under_way(0.0, 0.0), velocity: vec2(1.0, 0.0) })
  expect boat.advance(calm, lowered, 0.5).motion.turn_rate * side > 1.0
}

test "the rudder's bite fades with her speed" {
  expect 0.0 < response(0.02, calm, 30.0) < response(2.0, calm, 30.0) / 1000.0
}

test "a current steers a boat that's stopped over the ground" {
  foul_tide = Conditions { current_toward: 180.0, current_speed: 2.0 }
  expect response(0.0, foul_tide, 30.0).is_near(response(2.0, calm, 30.0), 1e-9)
}

test "working the tiller only ever slows her" (rudders: List<Rudder>) {
  var boat = launch(under_way(0.0, each(-1.0, 0.1, 3.0)))
  for rudder in rudders {
    before = energy(design.hull, motion_of(boat))
    report = boat.advance(calm, Controls { ..lowered, rudder }, 0.5)
    expect energy(design.hull, report.motion) < before
  }
}

// The air moves with the water, so there's nothing to drive her.
test "in any tide and under any sail, every step at the tiller takes energy from her" (
  tide: Tide,
  heading: Degrees,
  course: Degrees,
  strokes: [(Rudder, [Setting; 2]); 4],
) {
  (mass, speed) = (each(600.0, 3600.0), each(0.1, 3.0))
  start = Motion { ..under_way(F64(course), speed), heading: F64(heading), turn_rate: 5.0 }
  hull = Hull { ..samples.hull(), mass }
  var boat = launch_hull(hull, carried(start, tide.current()))
  for (rudder, settings) in strokes {
    controls = Controls { rudder, trims: settings.map(it => it.trim()) }
    for _ in 0..50 {
      before = energy(hull, motion_of(boat), tide.current())
      _ = boat.advance(in_a_tide(calm, tide.current()), controls, 0.005)
      expect energy(hull, motion_of(boat), tide.current()) < before
    }
  }
}

test "sculling to any rhythm never takes her faster than she began" {
  (tenths, rudder) = (each(1, 5, 10, 20, 40), each(15.0, 45.0, 90.0))
  current = vec2(1.5, -2.0)
  var boat = launch(carried(under_way(0.0, 0.5), current))
  for stroke in 0..600 / tenths {
    controls = Controls { ..lowered, rudder: if stroke % 2 == 0 { rudder } else { -rudder } }
    report = boat.advance(in_a_tide(calm, current), controls, F64(tenths) / 10.0)
    expect (report.motion.velocity - current).length() < 0.5
  }
}

test "a hull that's too light for her rudder runs away before the tiller can drive her" {
  var boat = launch_hull(Hull { ..samples.hull(), mass: 50.0 }, under_way(0.0, 12.0))
  expect boat.advance(calm, Controls { ..lowered, rudder: 30.0 }, 0.005) fails :runaway
  expect motion_of(boat) == under_way(0.0, 12.0)
}

fn expect_no_gain_at_the_tiller(mass: F64, speed: F64, rudders: [Rudder; 4]) {
  hull = Hull { ..sleek_hull(), mass }
  var boat = launch_hull(hull, under_way(0.0, speed))
  for step in 0..20 {
    before = energy(hull, motion_of(boat))
    _ = boat.advance(
      calm,
      Controls { ..lowered, rudder: rudders[step % 4] },
      0.005,
    ) catch :runaway {}
    expect energy(hull, motion_of(boat)) <= before
  }
}

test "a twitch of the tiller doesn't drive a hull of 50 kg" {
  expect_no_gain_at_the_tiller(50.0, 12.0, [0.0, 0.0, 4.0, 0.0])
}

type LightMass = Int where 50 <= it <= 400

test "however light her hull, no step that she takes at the tiller adds to her energy" (
  mass: LightMass,
  rudders: [Rudder; 4],
) {
  expect_no_gain_at_the_tiller(F64(mass), each(3.0, 6.0, 12.0, -40.0), rudders)
}

test "with no keel to stop her, a boom that's held out doesn't spin her up in a flat calm" {
  hull = Hull { ..samples.hull(), mass: 100.0, length: 2.0, keel_area: 0.0, rudder_area: 0.0 }
  var boat = launch_hull(hull, Motion { ..under_way(0.0, 0.0), turn_rate: 10.0 })
  trims = [Trim { sheet: 90.0, hold: :to_port }, Trim { sheet: 0.0, hoist: 0.0 }]
  _ = boat.advance(calm, Controls { trims }, 60.0) catch :runaway {}
  expect motion_of(boat).turn_rate <= 10.0
}

test "a hull that's too light for her windage runs away before the air can fling her" {
  (speed, conditions) = each((4.0, calm), (0.0, breeze))
  hull = Hull { ..samples.hull(), mass: 50.0, windage_area: 1e4 }
  var boat = launch_hull(hull, under_way(0.0, speed))
  expect boat.advance(conditions, lowered, 1.0) fails :runaway
  expect motion_of(boat) == under_way(0.0, speed)
}

test "a hull that's too light for her sail runs away before the wind can fling her" {
  sail = Sail { ..samples.mainsail(), area: 1e4, pivot_ahead: 0.0, center_aft: 0.0 }
  hull = Hull { ..samples.hull(), mass: 50.0 }
  var boat = Boat.new(Design { hull, sails: [sail] }, open_sea, under_way(180.0, 0.0))
  expect boat.advance(breeze, Controls { trims: [Trim { sheet: 90.0 }] }, 0.005) fails :runaway
}

// Her centerboard is down, or nearly all the way up.
fn sailing_dinghy(keel_area: F64) -> Design {
  hull = Hull {
    ..samples.hull(),
    mass: 130.0,
    length: 4.2,
    keel_area,
    keel_ahead: 0.1,
    rudder_area: 0.12,
    windage_area: 1.0,
  }

  mainsail = Sail {
    ..samples.mainsail(),
    area: 9.0,
    pivot_ahead: 1.0,
    center_aft: 1.2,
    center_height: 2.8,
  }

  jib = Sail { ..mainsail, area: 3.0, pivot_ahead: 2.0, center_aft: 0.6, center_height: 2.0 }
  Design { hull, sails: [mainsail, jib] }
}

test "neither the sloop nor a real dinghy runs away under sail, from a calm to a gale" (
  wind_from: Degrees,
  tide: Tide,
  strokes: [(Rudder, [Setting; 2]); 2],
) {
  wind_speed = each(0.0, 0.01, 0.5, 20.0)
  wind = in_a_tide(Conditions { wind_from: F64(wind_from), wind_speed }, tide.current())
  start = Motion { ..under_way(0.0, each(0.0, 2.0)), turn_rate: each(0.0, 20.0) }
  for real in [design, sailing_dinghy(0.6), sailing_dinghy(0.05)] {
    var boat = Boat.new(real, open_sea, carried(start, tide.current()))
    for (rudder, settings) in strokes {
      expect boat.advance(
        wind,
        Controls { rudder, trims: settings.map(it => it.trim()) },
        0.25,
      ) succeeds
    }
  }
}

test "neither the sloop nor a real dinghy runs away, at 40 knots in any direction" (
  course: Degrees,
  rudder: Rudder,
) {
  dinghy = Hull { ..samples.hull(), mass: 130.0, length: 4.2, keel_area: 0.6, rudder_area: 0.12 }
  var boat = launch_hull(each(samples.hull(), dinghy), Motion {
    ..under_way(F64(course), 20.0),
    heading: 0.0,
  })

  expect boat.advance(calm, Controls { ..lowered, rudder }, 0.2).speed_over_ground < 20.0
}

// Sailing

test "she sails on every point of sail, fastest on a reach" {
  speeds = [(50.0, 15.0), (90.0, 45.0), (180.0, 85.0)].map(((course, sheet)) => {
    var boat = launch(under_way(course, 1.0))
    report = steer(edit boat, course, breeze, sheeted(sheet), 120)
    expect within_half_turn(report.motion.heading - course).abs() < 5.0
    expect boat.sails().all(sail => sail.flapping == 0.0)
    report.headway
  })

  expect speeds.all(speed => 1.6 < speed < 3.2) and speeds.max() == speeds[1]
}

test "she can't sail into the wind" {
  var boat = launch(under_way(0.0, 2.0))
  controls = sheeted(each(0.0, 15.0, 90.0))
  expect steer(edit boat, 0.0, breeze, controls, 10).headway < 1.5
  expect boat.sails().all(sail => sail.flapping > 0.9)

  // She carries her way for about four lengths, and then gathers sternway.
  stopped = steer(edit boat, 0.0, breeze, controls, 40)
  expect stopped.headway < 0.0 and 25.0 < stopped.motion.position.y < 40.0
}

test "head to any wind over the water, no trim and no helm gains her any way" (
  wind_from: Degrees,
  tide: Tide,
  rudder: Rudder,
  settings: [Setting; 2],
) {
  (wind_speed, speed) = (each(0.5, 6.0, 25.0), each(0.0, 0.3, 3.0))
  wind = in_a_tide(Conditions { wind_from: F64(wind_from), wind_speed }, tide.current())
  var boat = launch(carried(under_way(F64(wind_from), speed), tide.current()))
  controls = Controls { rudder, trims: settings.map(it => it.trim()) }
  expect boat.advance(wind, controls, 0.005).headway < speed
}

test "steered into any wind over the water, she soon stops and is blown back" (
  wind_from: Degrees,
  tide: Tide,
  sheet: Percent,
) {
  wind = in_a_tide(breeze_from(F64(wind_from)), tide.current())
  var boat = launch(carried(under_way(F64(wind_from), 1.0), tide.current())), before = 1.0
  while before > 0.0 {
    report = steer(edit boat, F64(wind_from), wind, sheeted(F64(sheet) * 0.9), 1)
    expect report.headway < before - 0.01
    before = report.headway
  }

  stopped = report_in(boat, wind)
  made_good = stopped.motion.position - tide.current() * stopped.time
  expect made_good.length() < 15.0 and stopped.is_in_irons
}

test "the mainsail alone turns her toward the wind, and the jib alone away from it" {
  for eased, is_luffing in [false, true] {
    var boat = launch(under_way(70.0, 1.5)), controls = sheeted(25.0)
    controls.trims[eased].sheet = 90.0
    heading = boat.advance(breeze, controls, 8.0).motion.heading
    expect if is_luffing { heading < 65.0 } else { heading > 75.0 }
    expect boat.sails()[eased].flapping == 1.0 and boat.sails()[1 - eased].flapping == 0.0
  }
}

test "a backed jib pushes her bow off when she's stopped head to wind" {
  var boat = launch(under_way(0.0, 0.0))
  trims = [Trim { sheet: 90.0 }, Trim { sheet: 35.0, hold: :to_port }]
  expect 40.0 < boat.advance(breeze, Controls { trims }, 15.0).motion.heading < 120.0
}

// In irons

test "she's in irons by her way through the water, whichever way the tide takes her" {
  (headway, north) = each((-0.2, 2.0), (0.5, -2.0))
  var boat = launch(under_way(0.0, headway + north))
  report = boat.advance(in_a_tide(breeze, vec2(0.0, north)), lowered, 0.1)
  expect report.headway.is_near(headway, 0.01) and report.is_in_irons == (headway < 0.0)
}

test "aground head to wind she isn't in irons, until she floats off" {
  var boat = launch_over(flat, under_way(0.0, 0.0))
  aground = boat.advance(breeze, lowered, 1.0)
  expect aground.is_aground and not aground.is_in_irons

  afloat = boat.advance(Conditions { ..breeze, tide_height: 1.0 }, lowered, 1.0)
  expect not afloat.is_aground and afloat.is_in_irons
}

test "moored head to wind she isn't in irons, until she casts off" {
  var boat = bound_for(0.0, 5.0, under_way(0.0, 0.0))
  held = boat.advance(breeze, picking_up(lowered), 60.0)
  expect held.is_moored and not held.is_in_irons

  free = boat.advance(breeze, casting_off(lowered), 2.0)
  expect not free.is_moored and free.is_in_irons
}

test "stopped with the wind 20 degrees or more off her bow, she isn't in irons" {
  heading = each(-90.0, -20.1, -19.9, 19.9, 20.1, 180.0)
  var boat = launch(under_way(heading, -0.1))
  expect boat.advance(breeze, lowered, 0.0).is_in_irons == (heading.abs() < 20.0)
}

// Time

test "frames too short for a microsecond add up, and 0.3 s fills 60 steps" {
  var boat = launch(under_way(0.0, 2.0))
  expect boat.advance(calm, lowered, 0.3).time == 0.3
  for _ in 0..19_990 { expect boat.advance(calm, lowered, 0.25e-6).time == 0.3 }
  for _ in 0..10 { _ = boat.advance(calm, lowered, 0.25e-6) }
  expect report_in(boat, calm).time == 0.305
}

test "a call that takes no step still shows the sails as they're now trimmed" {
  var boat = launch(under_way(60.0, 2.0))
  for (sheet, flapping) in [(20.0, 0.0), (90.0, 1.0)] {
    _ = boat.advance(breeze, sheeted(sheet), 0.0)
    expect boat.sails().map(sail => sail.flapping) == [flapping, flapping]
  }
}

// Bad input

test "a bad number is refused, and the boat is left as she was" {
  var boat = launch(under_way(0.0, 2.0))
  before = copy boat
  current_speed = each(F64.nan(), F64.infinity(), -0.1, 10.1)
  expect boat.advance(Conditions { current_speed }, lowered, 1.0) fails :out_of_range(
    :current_speed
  )
  expect boat.advance(calm, lowered, each(-0.001, 3601.0, F64.nan())) fails :out_of_range(
    :elapsed_time
  )
  expect boat.advance(calm, Controls { ..lowered, rudder: 91.0 }, 1.0) fails :out_of_range(
    :rudder_angle
  )
  expect boat.advance(Conditions { wind_speed: -1.0 }, lowered, 1.0) fails :out_of_range(
    :wind_speed
  )
  expect boat.advance(calm, sheeted(F64.nan()), 1.0) fails :out_of_range(:sail_angle)
  expect boat.advance(calm, Controls { trims: [] }, 1.0) fails :wrong_trim_count
  expect boat == before
}

test "an impossible boat fails, and keeps her last good motion" {
  hull = Hull { ..samples.hull(), mass: 50.0, keel_area: 1000.0 }
  var boat = launch_hull(hull, Motion { ..under_way(0.0, 2.0), turn_rate: 1.0 })
  expect boat.advance(calm, lowered, 1.0) fails :runaway
  boat.advance(calm, lowered, 0.0).motion.check()
}
