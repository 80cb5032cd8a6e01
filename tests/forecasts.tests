// Forecasts of how a shot would end.

import random
import vectors { vec2 }

import ../sloop { Boat, Design, Harbor }
import ../src/conditions { Conditions }
import ../src/controls { Controls }
import ../src/hull { Hull }
import ../src/shots { Verdict, rudder_to_round_up }
import ./helpers/boats { bound_for }
import ./helpers/drawn { any_helm_and_order, any_outing }
import ./helpers/samples {
  breeze, calm, deep_water, design, picking_up, sample_mooring, sheeted, sheets_free, shoal,
  under_way,
}
import ./helpers/shooting { expect_shot }

// Sails as a forecast supposes, until the shot has ended or she has taken some steps. The helm is
// worked out here as a game might do it, so it rounds differently from the library's.
fn round_up(
  edit boat: Boat,
  buoy: (F64, F64),
  conditions: Conditions,
  controls: Controls = picking_up(sheets_free),
  steps: Int = 60_000,
) {
  var report = boat.advance(conditions, controls, 0.0)
  for _ in 0..steps {
    if not report.is_shooting { return }
    line = vec2(buoy.0, buoy.1) - report.motion.position
    var error = line.x.atan2(line.y).to_degrees() - report.motion.heading
    if error < -180.0 { error += 360.0 } else if error >= 180.0 { error -= 360.0 }
    rudder = (3.0 * (error - report.motion.turn_rate)).clamp(-30.0, 30.0)
    report = boat.advance(conditions, Controls { ..controls, rudder }, 0.005)
  }
}

test "a forecast says how a shot called now would end, and leaves her as she was" {
  (y, verdict, end_time, nearest) = each<(F64, Verdict, F64, F64)>(
    (20.0, :too_fast, 22.77, 0.21),
    (25.0, :caught, 23.29, 2.0),
    (30.0, :short, 50.37, 3.24),
  )

  var boat = bound_for(12.0, y, under_way(60.0, 2.0))
  forecast = boat.forecast(breeze, sheets_free.trims)
  expect_shot(forecast, verdict, end_time, nearest)
  if verdict == :too_fast {
    expect forecast.nearest.speed_over_ground.is_near(0.69, 0.01)
  }

  report = boat.advance(breeze, picking_up(sheets_free), 0.0)
  expect report.time == 0.0 and report.motion == under_way(60.0, 2.0) and not report.is_shooting
  expect boat.shots().is_empty() and boat.log().is_empty()
}

test "a forecast gives her room to round up, and stays the same as she follows it" {
  light_air = Conditions { ..breeze, wind_speed: 3.0 }
  var boat = bound_for(0.0, 20.0, under_way(110.0, 2.5))
  first = boat.forecast(light_air, sheets_free.trims)
  expect_shot(first, :caught, 63.745)

  boat.call_shot()
  var farthest = 0.0
  for _ in 0..400 {
    round_up(edit boat, (0.0, 20.0), light_air, steps: 10)
    farthest = max(farthest, boat.advance(light_air, picking_up(sheets_free), 0.0).distance_to_buoy)
  }

  expect (farthest - first.call.distance).is_near(2.01, 0.01)
  second = boat.forecast(light_air, sheets_free.trims)
  round_up(edit boat, (0.0, 20.0), light_air)
  for shot in [second, boat.shots()[0]] {
    expect_shot(shot, :caught, 63.745)
    expect shot.call == first.call and shot.call.time == 0.0
    expect shot.nearest.distance.is_near(first.nearest.distance, 1e-9)
  }
}

test "a forecast goes by the chart and the tide" {
  boat = bound_for(0.0, 36.0, chart: shoal)
  expect_shot(boat.forecast(breeze, sheets_free.trims), :aground, 10.755, nearest: 16.0)
  expect_shot(
    boat.forecast(Conditions { ..breeze, tide_height: 2.0 }, sheets_free.trims),
    :caught,
    31.715,
  )
}

test "a forecast is refused for bad numbers, before it's refused for being moored" {
  var boat = bound_for(0.0, 5.0, under_way(0.0, 0.0))
  if each(false, true) {
    expect boat.advance(calm, picking_up(sheets_free), 0.005).is_moored
  }

  expect boat.forecast(Conditions { wind_speed: F64.nan() }, []) fails :out_of_range(:wind_speed)
  expect boat.forecast(breeze, []) fails :wrong_trim_count
  expect boat.forecast(breeze, sheeted(91.0).trims) fails :out_of_range(:sail_angle)
}

test "a runaway leaves her and her shot as they were, in a forecast or in earnest" {
  hull = Hull { ..samples.hull(), mass: 50.0, windage_area: 1e4 }
  harbor = Harbor { chart: deep_water, mooring: sample_mooring }
  var boat = Boat.new(Design { ..design, hull }, harbor, under_way(0.0, 0.0))
  if each(false, true) { boat.call_shot() }
  before = copy boat
  expect boat.forecast(breeze, sheets_free.trims) fails :runaway
  expect boat.advance(breeze, picking_up(sheets_free), 1.0) fails :runaway
  expect boat == before
}

test "whatever came before, a shot that's sailed as forecast ends as forecast, to the bit" (
  seed: u32,
) {
  var rng = random.new(seed)
  outing = any_outing(edit rng)
  var boat = outing.launch()

  // These leave part of a step and an order waiting, and often a shot ended or under way.
  for _ in 0..3 {
    if rng.below(3) == 0 { boat.give_up_shot() }
    if rng.below(2) == 0 {
      boat.call_shot() catch :moored_or_aground {}
    }

    _ = boat.advance(outing.weather, any_helm_and_order(edit rng), 0.5 * rng.float())
    if rng.below(3) == 0 {
      boat.try_again() catch :no_shot_called {}
    }
  }

  var report = boat.advance(outing.weather, sheets_free, 0.0)
  var controls = Controls { ..any_helm_and_order(edit rng), foredeck: :pick_up }
  if report.is_moored or report.is_aground {
    expect boat.forecast(outing.weather, controls.trims) fails :moored_or_aground
    return
  }

  before = copy boat
  forecast = boat.forecast(outing.weather, controls.trims)
  expect boat == before

  boat.call_shot()
  while boat.shots().size == before.shots().size {
    controls.rudder = rudder_to_round_up(report.motion, outing.buoy)
    report = boat.advance(outing.weather, controls, 0.005)
  }

  expect boat.shots() == before.shots() + [forecast]
}
