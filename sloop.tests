import vectors { vec2 }

import ./src/hull { ResistanceRow }
import ./src/samples { under_way }

const calm = Conditions {}

fn launch(start: Motion) -> Boat { Boat.new(samples.hull(), start) }

// Coasting and drifting

test "she coasts as the equation for a drag in proportion to speed says" {
  resistance = [
    ResistanceRow { speed: 0.0, force: 0.0 },
    ResistanceRow { speed: 5.0, force: 900.0 },
  ]
  var boat = Boat.new(Hull { ..samples.hull(), resistance }, under_way(90.0, 2.0))

  // 3,600 kg against 180 N for each m/s slows by a factor of e in 20 s.
  report = boat.advance(calm, 20.0)
  expect report.headway.is_near(2.0 / 1.0.exp(), 0.001)
  expect report.motion.position.x.is_near(40.0 * (1.0 - 1.0 / 1.0.exp()), 0.01)
  expect report.motion.position.y.abs() < 1e-9
}

test "the keel stops a sideways slide far sooner than she loses her way" {
  var boat = launch(Motion { ..under_way(0.0, 0.0), velocity: vec2(1.0, 1.0) })
  report = boat.advance(calm, 10.0)
  expect report.headway > 0.7
  expect report.motion.aboard(report.motion.velocity).x.abs() < 0.02
}

test "she ends up drifting with the current" {
  var boat = launch(under_way(each(0.0, 45.0, 90.0, 270.0), 0.0))
  report = boat.advance(Conditions { current_toward: 90.0, current_speed: 1.0 }, 900.0)
  expect (report.motion.velocity - vec2(1.0, 0.0)).length() < 0.01
  expect report.headway.abs() < 0.01
}

// Bad input

test "a bad number is refused, and the boat is left as she was" {
  var boat = launch(under_way(0.0, 2.0))
  before = copy boat
  current_speed = each(F64.nan(), F64.infinity(), -0.1, 10.1)
  expect boat.advance(Conditions { current_speed }, 1.0) fails :out_of_range(:current_speed)
  expect boat.advance(calm, each(-0.001, 3601.0, F64.nan())) fails :out_of_range(:elapsed_time)
  expect boat == before
}

test "an impossible boat fails, and keeps her last good motion" {
  hull = Hull { ..samples.hull(), mass: 50.0, keel_area: 1000.0 }
  var boat = Boat.new(hull, Motion { ..under_way(0.0, 2.0), turn_rate: 1.0 })
  expect boat.advance(calm, 1.0) fails :runaway
  boat.advance(calm, 0.0).motion.check()
}
