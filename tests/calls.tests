// What launching and advancing show the game, and what they refuse.

import vectors { vec2 }

import ../sloop { Boat, Design, Harbor }
import ../src/chart { Chart }
import ../src/conditions { Conditions }
import ../src/controls { Controls }
import ../src/motion { Motion }
import ./helpers/boats { bound_for, buoy_at, events, launch }
import ./helpers/drawn { Leg }
import ./helpers/samples {
  breeze, calm, cove, design, lowered, pool, sheeted, sheets_free, under_way,
}

test "she's launched on a compass heading, and shows no sails until the first call" {
  var boat = bound_for(0.0, 45.0, under_way(each(-90.0, 630.0), 2.0))
  expect boat.sails().is_empty()
  expect boat.advance(breeze, sheets_free, 0.0).motion.heading == 270.0
  expect boat.sails().size == 2
}

test "a boat with no sails takes no trims, and moves as one with her sails lowered" {
  var bare = Boat.new(Design { ..design, sails: [] }, buoy_at(0.0, 45.0), under_way(0.0, 2.0))
  var rigged = bound_for(0.0, 45.0)
  motion = bare.advance(breeze, Controls { rudder: 10.0, trims: [] }, 20.0).motion
  expect (motion.position - vec2(7.8, 24.78)).length() < 0.01 and motion.heading.is_near(42.2, 0.01)
  expect motion == rigged.advance(breeze, Controls { ..lowered, rudder: 10.0 }, 20.0).motion
  expect bare.sails().is_empty()
  expect bare.advance(breeze, sheets_free, 1.0) fails :wrong_trim_count
}

test "a call that takes no step still shows the sails as they're now trimmed" {
  var boat = launch(under_way(60.0, 2.0))
  for (sheet, flapping) in [(20.0, 0.0), (90.0, 1.0)] {
    _ = boat.advance(breeze, sheeted(sheet), 0.0)
    expect boat.sails().map(sail => sail.flapping) == [flapping, flapping]
  }
}

test "in any weather, the log agrees with the report" (legs: [Leg; 4]) {
  var boat = Boat.new(design, pool, under_way(0.0, 0.4))
  for leg in legs {
    report = boat.advance(leg.conditions(), leg.controls(), 3.0)
    log = events(boat)
    groundings = log.count(it => it == :ran_aground) - log.count(it => it == :floated_off)
    catches = log.count(it => it == :caught_mooring) - log.count(it => it == :cast_off)
    expect groundings == if report.is_aground { 1 } else { 0 }
    expect catches == if report.is_moored { 1 } else { 0 }
    expect report.clearance >= 0.0 or report.is_aground
    expect boat.log().all(entry => entry.event != :caught_mooring or entry.speed_over_ground < 0.5)
  }
}

// Returns why launching is refused, or none if it isn't.
fn refusal(tables: Design, harbor: Harbor, start: Motion) -> Text? {
  _ = Boat.new(tables, harbor, start) catch problem { return problem.message() }
  none
}

test "launching reports the first thing that's wrong" {
  var tables = copy design, start = Motion { ..under_way(0.0, 2.0), turn_rate: 721.0 }
  var harbor = buoy_at(0.0, 60.0, Chart { ..cove, columns: 4 })
  tables.hull.resistance.truncate(1)
  tables.sails[0].coefficients.retain(row => row.attack <= 135.0)
  harbor.mooring.reach = -1.0
  expect refusal(tables, harbor, start)
    == "a resistance table needs a row of zeros, then rows of rising speed and positive force"

  tables.hull = design.hull
  expect refusal(tables, harbor, start)
    == "a sail table must rise from 0 to 180 degrees, with no lift at either end"

  tables.sails = design.sails
  expect refusal(tables, harbor, start)
    == "a chart needs at least one row of depths, and every row must be full"

  harbor.chart = cove
  expect refusal(tables, harbor, start) == "reach must be from 0 to 1000 m"

  harbor.mooring.reach = 2.0
  expect refusal(tables, harbor, start) == "turn_rate must be from -720 to 720 degrees/s"

  start.turn_rate = 0.0
  expect refusal(tables, harbor, start) is none
}

test "a bad number is refused, and the boat is left as she was" {
  var boat = launch(under_way(0.0, 2.0))
  before = copy boat
  current_speed = each(F64.nan(), F64.infinity(), -0.1, 10.1)
  expect boat.advance(Conditions { current_speed }, lowered, 1.0) fails :out_of_range(
    :current_speed
  )
  expect boat.advance(calm, lowered, each(-0.001, 3601.0, F64.nan())) fails :out_of_range(
    :elapsed_time
  )
  expect boat.advance(calm, Controls { ..lowered, rudder: 91.0 }, 1.0) fails :out_of_range(
    :rudder_angle
  )
  expect boat.advance(Conditions { wind_speed: -1.0 }, lowered, 1.0) fails :out_of_range(
    :wind_speed
  )
  expect boat.advance(calm, sheeted(F64.nan()), 1.0) fails :out_of_range(:sail_angle)
  expect boat.advance(calm, Controls { trims: [] }, 1.0) fails :wrong_trim_count
  expect boat == before
}
