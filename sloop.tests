import vectors { vec2 }

import ./src/hull { ResistanceRow }
import ./src/samples { under_way }

const calm = Conditions {}
const idle = Controls {}

fn launch(start: Motion) -> Boat { Boat.new(samples.hull(), start) }

// Coasting and drifting

test "she coasts as the equation for a drag in proportion to speed says" {
  resistance = [
    ResistanceRow { speed: 0.0, force: 0.0 },
    ResistanceRow { speed: 5.0, force: 900.0 },
  ]
  var boat = Boat.new(Hull { ..samples.hull(), resistance }, under_way(90.0, 2.0))

  // 3,600 kg against 180 N for each m/s slows by a factor of e in 20 s.
  report = boat.advance(calm, idle, 20.0)
  expect report.headway.is_near(2.0 / 1.0.exp(), 0.001)
  expect report.motion.position.x.is_near(40.0 * (1.0 - 1.0 / 1.0.exp()), 0.01)
  expect report.motion.position.y.abs() < 1e-9
}

test "the keel stops a sideways slide far sooner than she loses her way" {
  var boat = launch(Motion { ..under_way(0.0, 0.0), velocity: vec2(1.0, 1.0) })
  report = boat.advance(calm, idle, 10.0)
  expect report.headway > 0.7
  expect report.motion.aboard(report.motion.velocity).x.abs() < 0.02
}

test "she ends up drifting with the current" {
  var boat = launch(under_way(each(0.0, 45.0, 90.0, 270.0), 0.0))
  report = boat.advance(Conditions { current_toward: 90.0, current_speed: 1.0 }, idle, 900.0)
  expect (report.motion.velocity - vec2(1.0, 0.0)).length() < 0.01
  expect report.headway.abs() < 0.01
}

// Steering

type Rudder = F64 where -90.0 <= it <= 90.0
type Bearing = F64 where 0.0 <= it <= 360.0

test "the rudder does nothing while she drifts with the tide" (
  rudders: List<Rudder>,
  heading: Bearing,
  current_toward: Bearing,
) {
  tide = Conditions { current_toward, current_speed: each(0.0, 2.0) }
  start = Motion { ..under_way(heading, 0.0), velocity: tide.current() }
  var steered = launch(start), left_alone = launch(start)
  for rudder in rudders {
    expect steered.advance(tide, Controls { rudder }, 0.1) == left_alone.advance(tide, idle, 0.1)
  }
}

// Returns her rate of turn a moment after the helm is put over.
fn response(speed: F64, conditions: Conditions, rudder: F64) -> F64 {
  var boat = launch(under_way(0.0, speed))
  boat.advance(conditions, Controls { rudder }, 0.5).motion.turn_rate
}

test "she answers the helm with headway, and the other way with sternway" {
  expect response(2.0, calm, 30.0) > 3.0 and response(2.0, calm, -30.0) < -3.0
  expect response(-1.0, calm, 30.0) < -0.5
}

test "the rudder's bite fades with her speed" {
  expect 0.0 < response(0.02, calm, 30.0) < response(2.0, calm, 30.0) / 1000.0
}

test "a current steers a boat that's stopped over the ground" {
  foul_tide = Conditions { current_toward: 180.0, current_speed: 2.0 }
  expect response(0.0, foul_tide, 30.0).is_near(response(2.0, calm, 30.0), 1e-9)
}

fn energy(hull: Hull, motion: Motion) -> F64 {
  0.5
    * (hull.mass * motion.speed().powi(2) + hull.inertia() * motion.turn_rate.to_radians().powi(2))
}

test "working the tiller only ever slows her" (rudders: List<Rudder>) {
  var boat = launch(under_way(0.0, each(-1.0, 0.1, 3.0)))
  for rudder in rudders {
    before = energy(boat.hull, boat.motion)
    report = boat.advance(calm, Controls { rudder }, 0.5)
    expect energy(boat.hull, report.motion) < before
  }
}

// Bad input

test "a bad number is refused, and the boat is left as she was" {
  var boat = launch(under_way(0.0, 2.0))
  before = copy boat
  current_speed = each(F64.nan(), F64.infinity(), -0.1, 10.1)
  expect boat.advance(Conditions { current_speed }, idle, 1.0) fails :out_of_range(:current_speed)
  expect boat.advance(calm, idle, each(-0.001, 3601.0, F64.nan())) fails :out_of_range(
    :elapsed_time
  )
  expect boat.advance(calm, Controls { rudder: 91.0 }, 1.0) fails :out_of_range(:rudder_angle)
  expect boat == before
}

test "an impossible boat fails, and keeps her last good motion" {
  hull = Hull { ..samples.hull(), mass: 50.0, keel_area: 1000.0 }
  var boat = Boat.new(hull, Motion { ..under_way(0.0, 2.0), turn_rate: 1.0 })
  expect boat.advance(calm, idle, 1.0) fails :runaway
  boat.advance(calm, idle, 0.0).motion.check()
}
