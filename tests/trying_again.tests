// Trying a shot again.

import random
import vectors { vec2 }

import ../sloop { Boat }
import ../src/chart { Chart }
import ../src/conditions { Conditions }
import ../src/controls { Controls }
import ../src/logbook { Event }
import ../src/motion { Motion, Vector, within_half_turn }
import ../src/shots { Verdict }
import ./helpers/boats {
  booms, bound_for, buoy_at, events, logged, motion_of, report_in, sail_on, step_through,
}
import ./helpers/drawn { any_bearing, any_helm_and_order, any_outing, any_winds, in_any_tide }
import ./helpers/samples {
  barge, breeze, breeze_from, calm, casting_off, deep_water, picking_up, sheeted, sheets_free,
  shoal, under_way,
}
import ./helpers/shooting { after_shifts, expect_shot, shoot }

// Back at the call

// Returns her some seconds after a shot was called at the start.
fn shooting_for(y: F64, seconds: F64, chart: Chart = deep_water) -> Boat {
  var boat = bound_for(0.0, y, chart: chart)
  boat.call_shot()
  _ = boat.advance(breeze, picking_up(sheets_free), seconds)
  boat
}

test "trying again puts her back at the call, and her clock runs on" {
  var boat = shooting_for(25.0, 30.0)
  first = boat.shots()[0]
  expect_shot(first, :too_fast, 19.66)

  boat.try_again()
  report = boat.advance(breeze, picking_up(sheets_free), 0.0)
  expect report.time == 30.0 and report.motion == under_way(0.0, 2.0) and report.is_shooting
  expect report.distance_to_buoy.is_near(21.2, 0.01)

  second = shoot(edit boat)
  expect_shot(second, :too_fast, 49.66)
  expect second.call.time == 30.0 and second.nearest.time == 45.83
  expect boat.shots() == [first, second]
  expect logged(boat) == [(:missed_mooring, 19.66), (:missed_mooring, 49.66)]
}

test "trying again takes her off the mooring, with no entry" {
  var boat = shooting_for(36.0, 40.0)
  expect_shot(boat.shots()[0], :caught, 31.715)

  boat.try_again()
  expect not boat.advance(breeze, picking_up(sheets_free), 0.0).is_moored
  expect_shot(boat.forecast(breeze, sheets_free.trims), :caught, 71.715)
  expect_shot(shoot(edit boat), :caught, 71.715)
  expect logged(boat) == [(:caught_mooring, 31.715), (:caught_mooring, 71.715)]
}

test "a new try goes by the conditions that it's given" {
  var boat = shooting_for(36.0, 40.0)
  boat.try_again()
  expect_shot(shoot(edit boat, Conditions { ..breeze, current_speed: 0.5 }), :too_fast, 69.165)
}

test "trying again takes her off the ground, with no entry" {
  var boat = shooting_for(36.0, 11.0, shoal)
  expect_shot(boat.shots()[0], :aground, 10.755)

  boat.try_again()
  report = boat.advance(breeze, picking_up(sheets_free), 0.0)
  expect not report.is_aground and report.clearance.is_near(1.13, 0.01)
  expect_shot(shoot(edit boat), :aground, 21.755)
  expect logged(boat) == [(:ran_aground, 10.755), (:ran_aground, 21.755)]
}

test "striking within reach catches the buoy, and casting off leaves her aground until a new try" {
  var boat = bound_for(0.0, 21.5, under_way(0.0, 3.0), shoal)
  boat.call_shot()
  struck = boat.advance(breeze, picking_up(sheets_free), 20.0)
  expect struck.is_moored and struck.is_aground
  expect_shot(boat.shots()[0], :caught, 7.08)
  expect logged(boat) == [(:ran_aground, 7.08), (:caught_mooring, 7.08)]
  expect boat.log()[0].speed_over_ground.is_near(1.82, 0.01)
  expect boat.log()[1].speed_over_ground == 0.0

  expect boat.advance(breeze, casting_off(sheets_free), 0.005).is_aground
  expect boat.call_shot() fails :moored_or_aground

  boat.try_again()
  back = report_in(boat, breeze)
  expect back.is_shooting and not back.is_aground and not back.is_moored
  expect logged(boat) == [(:ran_aground, 7.08), (:caught_mooring, 7.08), (:cast_off, 20.005)]
}

test "put back where the tide has left, she grounds in the next step" {
  low_water = Conditions { ..breeze, tide_height: -2.0 }
  var boat = shooting_for(36.0, 11.0, shoal)
  _ = boat.advance(low_water, picking_up(sheets_free), 1.0)
  boat.try_again()
  expect_shot(shoot(edit boat, low_water), :aground, 12.005)
  expect boat.advance(low_water, picking_up(sheets_free), 0.0).motion.position == vec2(0.0, 0.0)
}

test "trying again gives up the shot that's under way, even one that has just begun" {
  var boat = shooting_for(45.0, 10.0)
  for _ in 0..2 { boat.try_again() }
  [first, second] = boat.shots() else panic("two shots have ended")
  expect_shot(first, :given_up, 10.0)
  expect (first.call.time, first.nearest.time) == (0.0, 10.0)
  expect_shot(second, :given_up, 10.0, nearest: 41.2)
  expect (second.call.time, second.nearest.time) == (10.0, 10.0)
  expect_shot(shoot(edit boat), :short, 64.145, nearest: 9.12)
}

test "it's the latest shot that's tried again" {
  var boat = shooting_for(36.0, 2.0)
  boat.give_up_shot()
  at_call = boat.advance(breeze, picking_up(sheets_free), 3.0)
  boat.call_shot()
  _ = boat.advance(breeze, picking_up(sheets_free), 3.0)
  boat.give_up_shot()
  _ = boat.advance(breeze, picking_up(sheets_free), 2.0)

  boat.try_again()
  report = boat.advance(breeze, picking_up(sheets_free), 0.0)
  expect report.motion == at_call.motion
  expect (report.motion.position - vec2(0.0, 8.71)).length() < 0.01
  expect report.speed_over_ground.is_near(1.51, 0.01)
  expect report.distance_to_buoy.is_near(23.49, 0.01)
  expect_shot(shoot(edit boat), :caught, 36.715)
}

test "trying again is refused until a shot has been called, and a forecast isn't one" {
  var boat = bound_for(0.0, 36.0)
  _ = boat.forecast(breeze, sheets_free.trims)
  _ = boat.advance(breeze, picking_up(sheets_free), 5.0)
  before = copy boat
  expect boat.try_again() fails :no_shot_called
  expect boat == before

  report = boat.advance(breeze, picking_up(sheets_free), 0.0)
  expect (report.motion.position - vec2(0.0, 8.71)).length() < 0.01
  expect not report.is_shooting and boat.shots().is_empty()
}

test "the time and the order that wait for the next step outlast trying again" {
  var boat = bound_for(0.0, 5.0, under_way(0.0, 0.0))
  boat.call_shot()
  _ = boat.advance(calm, picking_up(sheets_free), 0.003)
  boat.try_again()
  expect boat.advance(calm, sheets_free, 0.002).is_moored
}

// Turns and misses

const tacking = Controls { ..sheeted(15.0), rudder: -30.0 }

test "being put back on her old tack isn't a turn, and tacking again is" {
  var boat = bound_for(0.0, 100.0, under_way(45.0, 2.4))
  _ = boat.advance(breeze, sheeted(15.0), 1.0)
  boat.call_shot()
  _ = boat.advance(breeze, tacking, 20.0)
  expect events(boat) == [:tacked(:starboard)]

  boat.try_again()
  _ = boat.advance(breeze, sheeted(15.0), 1.0)
  expect events(boat) == [:tacked(:starboard)]
  _ = boat.advance(breeze, tacking, 20.0)
  expect events(boat) == [:tacked(:starboard), :tacked(:starboard)]
}

test "a tack that she was in the middle of at the call is logged in each try that completes it" {
  var boat = bound_for(0.0, 100.0, under_way(45.0, 2.4))
  var report = boat.advance(breeze, tacking, 1.0)
  while 10.0 < report.motion.heading < 90.0 { report = boat.advance(breeze, tacking, 0.1) }
  boat.call_shot()
  _ = boat.advance(breeze, tacking, 0.1)
  expect events(boat) == []

  for tries in 1..=2 {
    boat.try_again()
    _ = boat.advance(breeze, tacking, 15.0)
    expect events(boat) == List.filled(tries, Event.tacked(:starboard))
  }
}

test "a wind shift isn't logged again in the next try, whether it stays or is taken back" {
  var boat = after_shifts([315.0, 315.0, 45.0], (1, 2))
  boat.try_again()
  _ = boat.advance(breeze_from(each(45.0, 315.0)), picking_up(sheets_free), 1.0)
  expect logged(boat) == [(:tacked(:starboard), 2.005)]
}

test "she's put back by the lee with her booms where they were" {
  var boat = bound_for(0.0, -100.0, under_way(170.0, 2.0))
  _ = boat.advance(breeze, sheets_free, 0.005)
  by_the_lee = breeze_from(340.0)
  _ = boat.advance(by_the_lee, sheets_free, 0.005)
  booms = copy boat.sails()
  boat.call_shot()
  _ = boat.advance(by_the_lee, Controls { ..sheets_free, rudder: 30.0 }, 5.0)
  expect events(boat) == [:gybed(:starboard)]

  boat.try_again()
  _ = boat.advance(by_the_lee, sheets_free, 0.0)
  expect boat.sails() == booms
}

test "being put back from within reach isn't a miss" {
  var boat = shooting_for(25.0, 16.0)
  boat.try_again()
  expect_shot(shoot(edit boat), :too_fast, 35.66)
  expect logged(boat) == [(:missed_mooring, 35.66)]
}

test "a miss that she was in the middle of at the call is logged in the try that completes it" {
  var boat = bound_for(0.0, 25.0)
  _ = boat.advance(breeze, picking_up(sheets_free), 19.0)
  boat.call_shot()
  _ = boat.advance(breeze, sheets_free, 0.5)
  boat.try_again()
  _ = boat.advance(breeze, sheets_free, 1.0)
  expect logged(boat) == [(:missed_mooring, 20.16)]
}

// A different wind

// At the call her bow has wavered just past the wind, and she then falls back onto port.
fn called_in_stays() -> Boat {
  var boat = bound_for(0.0, 45.0, under_way(45.0, 2.0))
  sail_on(edit boat, breeze_from(0.0), 11.0, rudder: -20.0)
  sail_on(edit boat, breeze_from(0.0), 1.5, rudder: 30.0)
  boat.call_shot()
  sail_on(edit boat, breeze_from(0.0), 17.5, rudder: 30.0)
  boat
}

test "a different wind doesn't finish a tack that her bow had wavered into" {
  var boat = called_in_stays()
  for _ in 0..2 {
    boat.try_again()
    sail_on(edit boat, breeze_from(45.0), 1.0, rudder: 30.0)
  }

  expect logged(boat) == []
}

test "a different wind on the side where she last sailed leaves her on that tack" {
  var boat = called_in_stays()
  boat.try_again()
  for from in [350.0, 45.0] { sail_on(edit boat, breeze_from(from), 1.0, rudder: 30.0) }
  expect logged(boat) == [(:tacked(:starboard), 31.005)]
}

test "a different wind near her stern puts her booms to leeward, with no gybe" {
  var boat = bound_for(0.0, 45.0, under_way(270.0, 2.0))
  sail_on(edit boat, breeze_from(0.0), 1.0)
  boat.call_shot()
  sail_on(edit boat, breeze_from(0.0), 1.0)
  boat.try_again()
  sail_on(edit boat, breeze_from(100.0), 0.005, rudder: -20.0)
  expect booms(boat) == [90.0, 90.0]
  sail_on(edit boat, breeze_from(100.0), 4.995, rudder: -20.0)
  expect logged(boat) == []
}

test "in a different wind, she has a new boat's track from her first step" {
  var boat = bound_for(0.0, 45.0, under_way(270.0, 2.0))
  sail_on(edit boat, breeze_from(0.0), 1.0)
  boat.call_shot()
  boat.try_again()
  var twin = bound_for(0.0, 45.0, motion_of(boat))
  sail_on(edit boat, breeze_from(100.0), 1.0)
  sail_on(edit twin, breeze_from(100.0), 1.0)
  expect motion_of(boat) == motion_of(twin)
}

test "a try that begins in a calm doesn't log a shift again" {
  var boat = bound_for(0.0, 45.0, under_way(60.0, 2.0))
  sail_on(edit boat, breeze_from(0.0), 1.0)
  boat.call_shot()
  sail_on(edit boat, breeze_from(0.0), 1.0)
  sail_on(edit boat, breeze_from(120.0), 2.0)
  boat.try_again()
  sail_on(edit boat, calm, 0.02)
  sail_on(edit boat, breeze_from(120.0), 2.0)
  expect logged(boat) == [(:tacked(:starboard), 2.005)]
}

test "coming about in a calm is a tack in each try, if the same wind comes back" {
  var boat = bound_for(0.0, 45.0, under_way(45.0, 2.0))
  sail_on(edit boat, breeze_from(0.0), 1.0)
  boat.call_shot()
  for _ in 0..2 {
    sail_on(edit boat, calm, 20.0, rudder: -20.0)
    sail_on(edit boat, breeze_from(0.0), 1.0)
    boat.try_again()
  }

  expect logged(boat) == [(:tacked(:starboard), 21.75), (:tacked(:starboard), 42.75)]
}

test "a call of 0 seconds shows her booms in a different wind, but only a step starts her over" {
  (seconds, boom_angle, log) = each<(F64, F64, List<(Event, F64)>)>(
    (0.0, 90.0, [(:gybed(:starboard), 3.005)]),
    (0.005, -90.0, []),
  )

  var boat = bound_for(0.0, 45.0)
  for from in [200.0, 170.0] { sail_on(edit boat, breeze_from(from), 1.0) }
  expect booms(boat) == [90.0, 90.0]

  boat.call_shot()
  boat.try_again()
  sail_on(edit boat, breeze_from(150.0), seconds)
  expect booms(boat) == [-90.0, -90.0]
  sail_on(edit boat, breeze_from(170.0), 1.0)
  expect booms(boat) == [boom_angle, boom_angle]
  sail_on(edit boat, breeze_from(150.0), 1.0)
  expect logged(boat) == log
}

// These currents move the wind over the water by 4.76 and 5.71 degrees.
test "a change of current alone can make a different wind" {
  (current_speed, times) = each<(F64, List<F64>)>((0.5, [22.03, 39.715]), (0.6, [22.03]))
  controls = Controls { ..sheeted(15.0), rudder: -20.0 }
  var boat = bound_for(0.0, 45.0, under_way(45.0, 2.0))
  _ = boat.advance(breeze, controls, 9.0)
  boat.call_shot()
  _ = boat.advance(breeze, controls, 20.0)
  boat.try_again()
  _ = boat.advance(Conditions { ..breeze, current_toward: 90.0, current_speed }, controls, 20.0)
  expect logged(boat) == times.map(time => (Event.tacked(:starboard), time))
}

// Drawn voyages

// Sails for some whole steps in each of several winds. Returns her motion after each wind, and what
// she logged and where.
fn sail_about(
  edit boat: Boat,
  weather: Conditions,
  seed: u32,
) -> (List<Motion>, List<(Event, Vector)>) {
  var rng = random.new(seed), track = List<Motion>()
  count = boat.log().size
  for leg in 0..8 {
    wind_from = if leg == 0 or leg == 7 { weather.wind_from } else { 360.0 * rng.float() }
    (controls, seconds) = (any_helm_and_order(edit rng), 0.005 * F64(1 + rng.below(100)))
    track.push(boat.advance(Conditions { ..weather, wind_from }, controls, seconds).motion)
  }

  (track, boat.log()[count..].map(entry => (entry.event, entry.position)))
}

test "whatever came between, the same try has the same track and the same entries" (seed: u32) {
  var rng = random.new(seed)
  outing = any_outing(edit rng)
  var boat = outing.launch()
  _ = sail_about(edit boat, outing.weather, seed +% 1)
  boat.call_shot() catch :moored_or_aground { return }
  first = sail_about(edit boat, outing.weather, seed)
  for _ in 0..3 {
    if rng.below(2) == 0 { boat.try_again() }
    _ = sail_about(edit boat, any_outing(edit rng).weather, u32(rng.below(1000)))
    boat.try_again()
    expect sail_about(edit boat, outing.weather, seed) == first
  }
}

test "in any weather, trying again puts her back at the latest call and keeps the record" (
  seed: u32,
) {
  var rng = random.new(seed)
  var boat = any_outing(edit rng).launch(), at_call: Motion? = none
  for _ in 0..30 {
    weather = any_outing(edit rng).weather
    now = boat.advance(weather, any_helm_and_order(edit rng), 0.5 * rng.float())
    before = copy boat
    match rng.below(3) {
      0 => {
        boat.call_shot() catch :moored_or_aground { continue }
        if not now.is_shooting { at_call = now.motion }
      }
      1 => boat.give_up_shot()
      else => {
        motion = at_call else {
          expect boat.try_again() fails :no_shot_called
          expect boat == before
          continue
        }

        boat.try_again()
        report = boat.advance(weather, sheets_free, 0.0)
        expect (report.time, report.motion) == (now.time, motion)
        expect report.is_shooting and not report.is_moored and not report.is_aground
        expect boat.log() == before.log()
        expect boat.shots()[..before.shots().size] == before.shots()
        expect boat.shots()[before.shots().size..].map(shot => (shot.verdict, shot.end_time))
          == if now.is_shooting { [(Verdict.given_up, now.time)] } else { [] }
      }
    }
  }
}

// Returns a new barge that has come to a motion in one step, with the wind at an angle off her bow.
fn barge_on_a_tack(motion: Motion, wind_angle: F64) -> Boat {
  heading = motion.heading - motion.turn_rate * 0.005
  var boat = Boat.new(barge, buoy_at(0.0, 45.0), Motion { ..motion, heading })
  sail_on(edit boat, breeze_from(heading + wind_angle), 0.005)
  boat
}

// Her twin is never put back. In the same wind it has sailed on from the call. In a different one
// it's a new boat, which has only sailed on her tack if that wind is on the same side.
test "a new try has the turns and the booms of a boat that was never put back" (seed: u32) {
  var rng = random.new(seed)
  for _ in 0..30 {
    start = Motion { ..under_way(360.0 * rng.float(), 2.0), turn_rate: 200.0 * rng.float() - 100.0 }
    var boat = barge_on_a_tack(start, -90.0)
    last_wind = any_bearing(edit rng, start.heading)
    _ = step_through(edit boat, any_winds(edit rng, start.heading) + [breeze_from(last_wind)])
    sail_on(edit boat, calm, 0.005 * F64(rng.below(2)))
    turns = boat.log().count(entry => entry.event is :tacked(_) | :gybed(_))
    abeam = if turns % 2 == 0 { -90.0 } else { 90.0 }

    boat.call_shot()
    var twin = copy boat
    for _ in 0..=rng.below(2) {
      _ = step_through(edit boat, any_winds(edit rng, start.heading))
      boat.try_again()
    }

    lull = List.filled(10 * rng.below(3), in_any_tide(edit rng, calm))
    expect step_through(edit boat, lull) == step_through(edit twin, lull)

    now = motion_of(boat)
    first_wind = if rng.below(3) == 0 {
      last_wind + [-5.01, -5.0, 0.0, 5.0, 5.01][rng.below(5)]
    } else {
      any_bearing(edit rng, now.heading)
    }

    if within_half_turn(first_wind - last_wind).abs() > 5.000001 {
      wind_angle = within_half_turn(first_wind - now.heading - now.turn_rate * 0.005)
      twin = if wind_angle * abeam > 0.0 {
        barge_on_a_tack(now, abeam)
      } else {
        Boat.new(barge, buoy_at(0.0, 45.0), now)
      }

      twin.call_shot()
    }

    winds = [in_any_tide(edit rng, breeze_from(first_wind))] + any_winds(edit rng, now.heading)
    expect step_through(edit boat, winds) == step_through(edit twin, winds)
  }
}
