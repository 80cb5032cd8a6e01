// Her turns and her booms when she starts over, checked through the public calls alone.

import random

import ../sloop { Boat }
import ../src/motion { Motion, within_half_turn }
import ./helpers/boats { booms, bound_for, buoy_at, logged, motion_of, sail_on, step_through }
import ./helpers/drawn { any_bearing, any_winds, in_any_tide }
import ./helpers/samples { barge, breeze_from, calm, under_way }

// Trying again

// At the call her bow has wavered just past the wind, and she then falls back onto port.
fn called_in_stays() -> Boat {
  var boat = bound_for(0.0, 45.0, under_way(45.0, 2.0))
  sail_on(edit boat, breeze_from(0.0), 11.0, rudder: -20.0)
  sail_on(edit boat, breeze_from(0.0), 1.5, rudder: 30.0)
  boat.call_shot()
  sail_on(edit boat, breeze_from(0.0), 17.5, rudder: 30.0)
  boat
}

test "a different wind doesn't finish a tack that her bow had wavered into" {
  var boat = called_in_stays()
  for _ in 0..2 {
    boat.try_again()
    sail_on(edit boat, breeze_from(45.0), 1.0, rudder: 30.0)
  }

  expect logged(boat) == []
}

test "a different wind on the side where she last sailed leaves her on that tack" {
  var boat = called_in_stays()
  boat.try_again()
  for from in [350.0, 45.0] { sail_on(edit boat, breeze_from(from), 1.0, rudder: 30.0) }
  expect logged(boat) == [(:tacked(:starboard), 31.005)]
}

test "a different wind near her stern puts her booms to leeward, with no gybe" {
  var boat = bound_for(0.0, 45.0, under_way(270.0, 2.0))
  sail_on(edit boat, breeze_from(0.0), 1.0)
  boat.call_shot()
  sail_on(edit boat, breeze_from(0.0), 1.0)
  boat.try_again()
  sail_on(edit boat, breeze_from(100.0), 0.005, rudder: -20.0)
  expect booms(boat) == [90.0, 90.0]
  sail_on(edit boat, breeze_from(100.0), 4.995, rudder: -20.0)
  expect logged(boat) == []
}

test "in a different wind, she has a new boat's track from her first step" {
  var boat = bound_for(0.0, 45.0, under_way(270.0, 2.0))
  sail_on(edit boat, breeze_from(0.0), 1.0)
  boat.call_shot()
  boat.try_again()
  var twin = bound_for(0.0, 45.0, motion_of(boat))
  sail_on(edit boat, breeze_from(100.0), 1.0)
  sail_on(edit twin, breeze_from(100.0), 1.0)
  expect motion_of(boat) == motion_of(twin)
}

test "a try that begins in a calm doesn't log a shift again" {
  var boat = bound_for(0.0, 45.0, under_way(60.0, 2.0))
  sail_on(edit boat, breeze_from(0.0), 1.0)
  boat.call_shot()
  sail_on(edit boat, breeze_from(0.0), 1.0)
  sail_on(edit boat, breeze_from(120.0), 2.0)
  boat.try_again()
  sail_on(edit boat, calm, 0.02)
  sail_on(edit boat, breeze_from(120.0), 2.0)
  expect logged(boat) == [(:tacked(:starboard), 2.005)]
}

test "coming about in a calm is a tack in each try, if the same wind comes back" {
  var boat = bound_for(0.0, 45.0, under_way(45.0, 2.0))
  sail_on(edit boat, breeze_from(0.0), 1.0)
  boat.call_shot()
  for _ in 0..2 {
    sail_on(edit boat, calm, 20.0, rudder: -20.0)
    sail_on(edit boat, breeze_from(0.0), 1.0)
    boat.try_again()
  }

  expect logged(boat) == [(:tacked(:starboard), 21.75), (:tacked(:starboard), 42.75)]
}

// Drawn voyages

// Returns a new barge that has come to a motion in one step, with the wind at an angle off her bow.
fn barge_on_a_tack(motion: Motion, wind_angle: F64) -> Boat {
  heading = motion.heading - motion.turn_rate * 0.005
  var boat = Boat.new(barge, buoy_at(0.0, 45.0), Motion { ..motion, heading })
  sail_on(edit boat, breeze_from(heading + wind_angle), 0.005)
  boat
}

// Her twin is never put back. In the same wind it has sailed on from the call. In a different one
// it's a new boat, which has only sailed on her tack if that wind is on the same side.
test "a new try has the turns and the booms of a boat that was never put back" (seed: u32) {
  var rng = random.new(seed)
  for _ in 0..30 {
    start = Motion { ..under_way(360.0 * rng.float(), 2.0), turn_rate: 200.0 * rng.float() - 100.0 }
    var boat = barge_on_a_tack(start, -90.0)
    last_wind = any_bearing(edit rng, start.heading)
    _ = step_through(edit boat, any_winds(edit rng, start.heading) + [breeze_from(last_wind)])
    sail_on(edit boat, calm, 0.005 * F64(rng.below(2)))
    turns = boat.log().count(entry => entry.event is :tacked(_) | :gybed(_))
    abeam = if turns % 2 == 0 { -90.0 } else { 90.0 }

    boat.call_shot()
    var twin = copy boat
    for _ in 0..=rng.below(2) {
      _ = step_through(edit boat, any_winds(edit rng, start.heading))
      boat.try_again()
    }

    lull = List.filled(10 * rng.below(3), in_any_tide(edit rng, calm))
    expect step_through(edit boat, lull) == step_through(edit twin, lull)

    now = motion_of(boat)
    first_wind = if rng.below(3) == 0 {
      last_wind + [-5.01, -5.0, 0.0, 5.0, 5.01][rng.below(5)]
    } else {
      any_bearing(edit rng, now.heading)
    }

    if within_half_turn(first_wind - last_wind).abs() > 5.000001 {
      wind_angle = within_half_turn(first_wind - now.heading - now.turn_rate * 0.005)
      twin = if wind_angle * abeam > 0.0 {
        barge_on_a_tack(now, abeam)
      } else {
        Boat.new(barge, buoy_at(0.0, 45.0), now)
      }

      twin.call_shot()
    }

    winds = [in_any_tide(edit rng, breeze_from(first_wind))] + any_winds(edit rng, now.heading)
    expect step_through(edit boat, winds) == step_through(edit twin, winds)
  }
}
