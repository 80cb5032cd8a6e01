// What launching and advancing show the game, and what they refuse.

import ../sloop { Boat }
import ../src/conditions { Conditions }
import ../src/controls { Controls }
import ./helpers/boats { events, launch }
import ./helpers/drawn { Leg }
import ./helpers/samples { breeze, calm, design, lowered, pool, sheeted, under_way }

test "a call that takes no step still shows the sails as they're now trimmed" {
  var boat = launch(under_way(60.0, 2.0))
  for (sheet, flapping) in [(20.0, 0.0), (90.0, 1.0)] {
    _ = boat.advance(breeze, sheeted(sheet), 0.0)
    expect boat.sails().map(sail => sail.flapping) == [flapping, flapping]
  }
}

test "in any weather, the log agrees with the report" (legs: [Leg; 4]) {
  var boat = Boat.new(design, pool, under_way(0.0, 0.4))
  for leg in legs {
    report = boat.advance(leg.conditions(), leg.controls(), 3.0)
    log = events(boat)
    groundings = log.count(it => it == :ran_aground) - log.count(it => it == :floated_off)
    catches = log.count(it => it == :caught_mooring) - log.count(it => it == :cast_off)
    expect groundings == if report.is_aground { 1 } else { 0 }
    expect catches == if report.is_moored { 1 } else { 0 }
    expect report.clearance >= 0.0 or report.is_aground
    expect boat.log().all(entry => entry.event != :caught_mooring or entry.speed_over_ground < 0.5)
  }
}

test "a bad number is refused, and the boat is left as she was" {
  var boat = launch(under_way(0.0, 2.0))
  before = copy boat
  current_speed = each(F64.nan(), F64.infinity(), -0.1, 10.1)
  expect boat.advance(Conditions { current_speed }, lowered, 1.0) fails :out_of_range(
    :current_speed
  )
  expect boat.advance(calm, lowered, each(-0.001, 3601.0, F64.nan())) fails :out_of_range(
    :elapsed_time
  )
  expect boat.advance(calm, Controls { ..lowered, rudder: 91.0 }, 1.0) fails :out_of_range(
    :rudder_angle
  )
  expect boat.advance(Conditions { wind_speed: -1.0 }, lowered, 1.0) fails :out_of_range(
    :wind_speed
  )
  expect boat.advance(calm, sheeted(F64.nan()), 1.0) fails :out_of_range(:sail_angle)
  expect boat.advance(calm, Controls { trims: [] }, 1.0) fails :wrong_trim_count
  expect boat == before
}
