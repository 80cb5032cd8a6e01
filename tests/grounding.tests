// Running aground, coming off, and the edge of the chart.

import random
import vectors { vec2 }

import ../sloop { Boat, Design, Harbor }
import ../src/chart { Chart }
import ../src/conditions { Conditions }
import ../src/controls { Controls }
import ../src/hull { Hull }
import ../src/motion { Motion, Vector, direction, within_half_turn }
import ../src/sail { Trim }
import ./helpers/boats {
  bound_for, events, expect_log, launch, launch_over, logged, motion_of, report_in, sail_on, steer,
}
import ./helpers/drawn { Degrees, Helm, any_helm_and_trims, any_weather }
import ./helpers/samples {
  breeze, calm, cove, design, flat, lowered, open_sea, sheeted, sheets_free, shoal, under_way,
}

// Running aground

// The bottom rises to the north, and is 1.4 m down at y = 26.
const beach = Chart { southwest: vec2(0.0, 0.0), spacing: 50.0, columns: 1, depths: [4.0, -1.0] }
const onshore = Conditions { wind_from: 180.0, wind_speed: 6.0 }

fn beached() -> Boat {
  var boat = launch_over(beach, under_way(0.0, 2.0))
  _ = steer(edit boat, 0.0, onshore, sheeted(80.0), 60)
  boat
}

test "she stops where her bow finds the bottom, and it's logged once" {
  boat = beached()
  report = report_in(boat, onshore)
  expect report.is_aground and report.speed_over_ground < 0.01 and 0.0 <= report.clearance < 0.01
  expect report.motion.position.y.is_near(26.0 - 3.8, 0.05)
  expect events(boat) == [:ran_aground] and boat.log()[0].speed_over_ground > 1.5
}

test "a long frame doesn't carry her over a narrow ledge, but a high tide does" {
  depths = List.filled_by(60, row => if row == 30 { 0.0 } else { 9.0 })
  ledge = Chart { southwest: vec2(0.0, 0.0), spacing: 0.5, columns: 1, depths }
  tide_height = each(0.0, 1.5)
  var boat = launch_over(ledge, under_way(0.0, 3.0))
  report = boat.advance(Conditions { tide_height }, lowered, 60.0)
  expect (report.motion.position.y > 20.0) == (tide_height > 1.4)
}

// A rock at the origin with 1 m over it, among soundings of 9 m.
fn rock(spacing: F64) -> Chart {
  depths = List.filled_by(49, i => if i == 24 { 1.0 } else { 9.0 })
  Chart { southwest: vec2(-3.0, -3.0) * spacing, spacing, columns: 7, depths }
}

// The air moves with the tide, so she drifts east without turning.
fn set_east(speed: F64) -> Conditions {
  Conditions { wind_from: 270.0, wind_speed: speed, current_toward: 90.0, current_speed: speed }
}

fn drifting_east(position: Vector, speed: F64) -> Motion {
  Motion { position, heading: 0.0, velocity: vec2(speed, 0.0), turn_rate: 0.0 }
}

test "the tide sets her sideways onto a rock" {
  var boat = launch_over(rock(10.0), drifting_east(vec2(-10.0, 1.0), 0.5))
  report = boat.advance(set_east(0.5), lowered, 40.0)
  expect report.is_aground and report.motion.position.x.is_near(-0.5, 0.02)
  expect events(boat) == [:ran_aground]
}

test "she drifts past a rock that her stern clears, or over one that the tide covers" {
  (y, tide_height) = each((4.5, 0.0), (1.0, 0.5))
  var boat = launch_over(rock(10.0), drifting_east(vec2(-10.0, y), 0.5))
  report = boat.advance(Conditions { ..set_east(0.5), tide_height }, lowered, 40.0)
  expect report.motion.position.x.is_near(10.0, 0.02) and events(boat) == []
}

// Her keel would hit only the top centimeter's width of this rock, and she moves 1.5 cm in a step.
test "a fast tide doesn't carry her over a pinnacle between two steps" {
  start = vec2(-1.0 - F64(each(0..15)) / 1000.0, 1.0)
  var boat = launch_over(rock(0.1), drifting_east(start, 3.0))
  report = boat.advance(set_east(3.0), lowered, 1.0)
  expect report.is_aground and report.motion.position.x < 0.0
}

test "striking a steep rock is one grounding" {
  heading = each(0.0, 90.0)
  position = vec2(-5.0 - F64(each(0..5)) * 0.003, 0.0)
  var boat = launch_over(rock(0.5), Motion { ..drifting_east(position, 3.0), heading })
  report = boat.advance(set_east(3.0), lowered, 3.0)
  expect report.is_aground and events(boat) == [:ran_aground]
  expect boat.log()[0].speed_over_ground.is_near(3.0, 0.01)
}

test "swinging through north onto a steep rock, she stops within that step's swing" {
  side = each(-1.0, 1.0)
  position = vec2(-0.015 * side, -3.5)
  start = Motion { ..under_way(-0.01 * side, 0.0), position, turn_rate: 90.0 * side }
  var boat = launch_over(rock(0.1), start)
  report = boat.advance(calm, lowered, 0.005)
  expect report.is_aground and 0.0 <= report.clearance < 0.1
  expect 0.1 < within_half_turn(report.motion.heading) * side < 0.2
}

test "put on top of a rock, she's aground by its full height" {
  var boat = launch_over(rock(10.0), Motion { ..under_way(0.0, 0.0), position: vec2(0.0, 1.0) })
  report = boat.advance(calm, lowered, 1.0)
  expect report.is_aground and report.clearance.is_near(-0.4, 0.01)
}

test "she's aground on a saddle between four soundings" {
  saddle = Chart {
    southwest: vec2(0.0, 0.0),
    spacing: 10.0,
    columns: 2,
    depths: [9.0, -6.3, -6.3, 9.0],
  }

  var boat = launch_over(saddle, Motion { ..under_way(45.0, 0.0), position: vec2(5.7, 5.7) })
  report = boat.advance(calm, lowered, 1.0)
  expect report.is_aground and report.clearance.is_near(-0.05, 0.01)
}

// Returns a bottom that's 9 m deep, at the finest spacing that a chart can have. It has a pinnacle
// at the sounding that's nearest to each of some places.
fn reef(places: [Vector], edit rng: random.Rng) -> Chart {
  var depths = List.filled(100 * 100, 9.0)
  for place in places {
    column = (place.x * 10.0).round().to_int() else panic("it's finite")
    row = (place.y * 10.0).round().to_int() else panic("it's finite")
    depths[(row + 50) * 100 + column + 50] = rng.float() * 9.0
  }

  Chart { southwest: vec2(-5.0, -5.0), spacing: 0.1, columns: 100, depths }
}

// Returns the least clearance at many places on the way, which is at most 2 cm too much.
fn sounded_on_the_way(chart: Chart, from: Motion, to: Motion, tide_height: F64) -> F64 {
  var least = F64.infinity()
  for i in 0..=400 {
    position = from.position.mix(to.position, F64(i) / 400.0)
    heading = from.heading + within_half_turn(to.heading - from.heading) * F64(i) / 400.0
    least =
      min(least, chart.clearance(design.hull, Motion { ..from, position, heading }, tide_height))
  }

  least
}

type Speed = Int where -7 <= it <= 7

test "however she moves, she grounds just when some part of her keel would touch" (
  seed: u32,
  heading: Degrees,
  east: Speed,
  north: Speed,
  turn_rate: Helm,
) {
  var rng = random.new(seed)

  // A rock lies off her bow, off her stern or anywhere between, or there are several.
  reefs: List<List<F64>> = [[3.8], [-3.8], [7.6 * rng.float() - 3.8], [-3.0, -0.1, 0.1, 2.0]]
  for rocks_ahead in reefs {
    position = vec2(rng.float(), rng.float()) - vec2(0.5, 0.5)
    velocity = vec2(F64(east), F64(north))
    start = Motion { position, heading: F64(heading), velocity, turn_rate: F64(turn_rate) }
    chart = reef(rocks_ahead.map(ahead => position + start.on_chart(vec2(0.0, ahead))), edit rng)
    var in_deep_water = launch(start)
    next = in_deep_water.advance(calm, lowered, 0.005).motion

    // The tide just floats her at both ends of the step, so it's the way between that decides.
    tide_height =
      0.03 - min(chart.clearance(design.hull, start, 0.0), chart.clearance(design.hull, next, 0.0))
    least = sounded_on_the_way(chart, start, next, tide_height)

    var boat = launch_over(chart, start)
    report = boat.advance(Conditions { tide_height }, lowered, 0.005)
    expect if report.is_aground { least < 0.02 } else { least > -0.01 and report.motion == next }
    expect sounded_on_the_way(chart, start, report.motion, tide_height) > -0.01

    // With 10 cm under her keel she isn't aground, so that can't be where she stops.
    if report.is_aground { expect report.clearance < 0.1 }
  }
}

// Coming off

test "an offshore wind blows her off, unless the tide has dropped" {
  var boat = beached()
  stuck = motion_of(boat).position
  report = boat.advance(Conditions { ..breeze, tide_height: -0.2 }, lowered, 60.0)
  expect report.is_aground and report.motion.position == stuck and report.clearance < -0.19

  expect not boat.advance(breeze, lowered, 20.0).is_aground
  expect motion_of(boat).position.y < stuck.y - 1.0 and events(boat) == [:ran_aground, :floated_off]
}

test "a millimeter of ebb holds her in a gale, until the tide is back" {
  gale = Conditions { ..breeze, wind_speed: 25.0 }
  var boat = bound_for(0.0, 45.0, chart: shoal)
  struck = boat.advance(breeze, sheets_free, 11.0).motion.position
  held = boat.advance(Conditions { ..gale, tide_height: -0.001 }, sheets_free, 60.0).motion.position
  expect held == struck and (held - vec2(0.0, 16.2)).length() < 0.01

  sail_on(edit boat, gale, 10.0)
  expect logged(boat) == [(:ran_aground, 10.755), (:floated_off, 73.8)]
}

test "bumping up the beach on a rising tide is one grounding" {
  var boat = beached()
  for second in 0..120 {
    _ = boat.advance(Conditions { ..onshore, tide_height: F64(second) * 0.001 }, sheeted(80.0), 1.0)
  }

  expect motion_of(boat).position.y > 23.0 and events(boat) == [:ran_aground]
}

test "a rising tide floats her off when there's 10 cm under her keel" {
  var boat = launch_over(flat, under_way(0.0, 0.0))
  for tide_height in [0.399, 0.401, 0.499] {
    expect boat.advance(Conditions { tide_height }, lowered, 1.0).is_aground
  }

  for tide_height in [0.501, 0.401] {
    expect not boat.advance(Conditions { tide_height }, lowered, 1.0).is_aground
  }

  expect_log(boat, [(:ran_aground, 0.0), (:floated_off, 3.0)])
}

test "lifted off a flat with an inch to spare, she's afloat once she has sailed a length" {
  hull = Hull { ..samples.hull(), length: each(7.6, 10.0) }
  harbor = Harbor { ..open_sea, chart: flat }
  var boat = Boat.new(Design { ..design, hull }, harbor, under_way(0.0, 0.0))
  lifted = Conditions { ..onshore, tide_height: 0.425 }
  expect boat.advance(onshore, sheeted(80.0), 10.0).is_aground
  expect not steer(edit boat, 0.0, lifted, sheeted(80.0), 30).is_aground
  expect events(boat) == [:ran_aground, :floated_off]
  expect boat.log()[1].position.length().is_near(hull.length, 0.02)
}

const jib_sheeted_in = Controls { trims: [Trim { sheet: 90.0 }, Trim { sheet: 15.0 }] }

fn touching_by_the_stern() -> Boat {
  var boat = launch_over(shoal, Motion { ..under_way(90.0, 0.0), position: vec2(0.0, 19.8) })
  report = boat.advance(breeze, jib_sheeted_in, 2.765)
  expect logged(boat) == [(:ran_aground, 2.765)]
  expect report.motion == report.motion.stopped()
  boat
}

test "a jib that swings her stern into the bottom still pulls her off" {
  var boat = touching_by_the_stern()
  expect not boat.advance(breeze, jib_sheeted_in, 60.0 - 2.765).is_aground
  expect events(boat) == [:ran_aground, :floated_off]
}

test "no sail pulls her off once the tide has left her" {
  var boat = touching_by_the_stern()
  touched = boat.advance(breeze, jib_sheeted_in, 0.0).motion
  report = boat.advance(Conditions { ..breeze, tide_height: -0.1 }, jib_sheeted_in, 600.0)
  expect report.motion == touched and events(boat) == [:ran_aground]
}

test "a backed mainsail that swings her bow into the bottom still pulls her off" {
  var boat = launch_over(shoal, Motion { ..under_way(60.0, 1.5), position: vec2(0.0, 17.6) })
  _ = boat.advance(calm, lowered, 10.0)
  trims = [Trim { sheet: 80.0, hold: :to_port }, Trim { sheet: 90.0, hoist: 0.0 }]
  expect not boat.advance(breeze, Controls { trims }, 60.0).is_aground
  expect events(boat) == [:ran_aground, :floated_off] and boat.log()[0].time == 0.675
}

// Returns a boat that has just struck an even slope, on any heading. The water is as deep as she
// draws along a line through the origin.
fn any_stranding(edit rng: random.Rng, seaward: Vector) -> Boat {
  slope = 0.01 + 0.5 * rng.float()
  corners: List<Vector> = [vec2(-1.0, -1.0), vec2(1.0, -1.0), vec2(-1.0, 1.0), vec2(1.0, 1.0)]
  depths = corners.map(corner => 1.4 + 100.0 * slope * corner.dot(seaward))
  chart = Chart { southwest: vec2(-100.0, -100.0), spacing: 200.0, columns: 2, depths }

  heading = 360.0 * rng.float()
  position = seaward * (3.8 * direction(heading).dot(seaward).abs() + 1e-7)
  var boat = launch_over(chart, Motion { position, heading, velocity: -seaward, turn_rate: 0.0 })
  expect boat.advance(calm, lowered, 0.005).is_aground
  boat
}

// The same boat, with the tide lifting her clear, shows which way she's pushed.
test "aground, she goes wherever she's pushed to seaward, and never into the bottom" (seed: u32) {
  var rng = random.new(seed)
  for _ in 0..10 {
    seaward = direction(360.0 * rng.float())
    var boat = any_stranding(edit rng, seaward)
    (weather, controls) = (any_weather(edit rng), any_helm_and_trims(edit rng))
    for _ in 0..100 {
      var lifted = copy boat
      pushed = lifted.advance(Conditions { ..weather, tide_height: 5.0 }, controls, 0.005).motion
      report = boat.advance(weather, controls, 0.005)
      now = report.motion
      if pushed.velocity.dot(seaward) > 0.0 {
        expect (now.position, now.velocity) == (pushed.position, pushed.velocity)
      }

      for ahead in [-3.8, 3.8] {
        expect (now.position + direction(now.heading) * ahead).dot(seaward) > -1e-9
      }

      if not report.is_aground { break }
    }
  }
}

// She may sail along the shore and touch again, so it's enough that she leaves the place.
test "under any sail, a wind that's straight off the shore takes her from where she struck" (
  seed: u32,
) {
  var rng = random.new(seed)
  wind = Conditions { wind_from: 360.0 * rng.float(), wind_speed: 10.0 }
  var boat = any_stranding(edit rng, -direction(wind.wind_from))
  (struck, controls) = (boat.log()[0].position, any_helm_and_trims(edit rng))
  var report = boat.advance(wind, controls, 1.0)
  while (report.motion.position - struck).length() < 1.0 {
    expect report.time < 60.0
    report = boat.advance(wind, controls, 1.0)
  }
}

// The edge of the chart

test "she's off the chart by the middle of her hull, wherever her bow and stern are" {
  outward = each(vec2(0.0, -1.0), vec2(0.0, 1.0), vec2(-1.0, 0.0), vec2(1.0, 0.0))
  (distance, heading) = (each(199.0, 201.0), each(0.0, 90.0, 180.0, 270.0))
  var boat = launch_over(cove, Motion { ..under_way(heading, 0.0), position: outward * distance })
  expect boat.advance(calm, lowered, 0.0).is_off_chart == (distance > 200.0)
}
