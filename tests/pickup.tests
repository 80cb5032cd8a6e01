// Catching the mooring, lying to it and casting off. The sample buoy is at (0, 30).

import random
import vectors { vec2 }

import ../sloop { Boat, Harbor }
import ../src/conditions { Conditions }
import ../src/controls { Controls }
import ../src/logbook { Event }
import ../src/mooring { Foredeck, Mooring }
import ../src/motion { Motion, direction, within_half_turn }
import ../src/sail { Hold, Trim }
import ./helpers/boats { bound_for, events, launch, logged, motion_of, steer, step_through }
import ./helpers/drawn { Degrees, any_bearing, any_winds }
import ./helpers/samples {
  breeze, breeze_from, calm, casting_off, design, in_a_tide, lowered, open_sea, picking_up,
  sample_mooring, sheeted, sheets_free, under_way,
}

// Catching it

test "shooting into the wind, she falls short, catches the buoy or overruns it" {
  (speed, expected) =
    each<(F64, List<Event>)>((1.2, []), (1.9, [:caught_mooring]), (3.0, [:missed_mooring]))
  var boat = launch(under_way(0.0, speed))
  _ = steer(edit boat, 0.0, breeze, picking_up(sheets_free), 45)
  expect events(boat) == expected
}

test "the speed that counts is over the ground, and not through the water" {
  start = Motion { ..under_way(0.0, 1.0), position: vec2(0.0, 23.0) }
  var drifting = launch(start)
  report = drifting.advance(Conditions { current_speed: 1.0 }, picking_up(sheets_free), 10.0)
  expect report.headway.abs() < 0.1 and events(drifting) == [:missed_mooring]

  var stemming = launch(Motion { ..start, position: vec2(0.0, 25.0), velocity: vec2(0.0, 0.2) })
  foul_tide = Conditions { current_toward: 180.0, current_speed: 1.5 }
  held = stemming.advance(foul_tide, picking_up(sheets_free), 0.1)
  expect held.headway > 1.5 and held.is_moored
}

test "a crew that tries once, too fast, has missed when the buoy is past" {
  var boat = launch(Motion { ..under_way(0.0, 2.0), position: vec2(0.0, 25.0) })
  _ = boat.advance(calm, picking_up(sheets_free), 0.005)
  _ = boat.advance(calm, lowered, 5.0)
  expect events(boat) == [:missed_mooring]
}

test "reach is from the bow" {
  heading = each(0.0, 90.0, 180.0)
  var boat = launch(Motion { ..under_way(heading, 0.0), position: vec2(-3.0, 30.0) })
  expect boat.advance(calm, picking_up(sheets_free), 1.0).is_moored == (heading == 90.0)
}

// The distance is the one at the end of the step. The air and the water move with her, so her speed
// through the water is always 0.
test "from any side, a millimeter or a millimeter a second decides whether she's caught" (
  heading: Degrees,
  bearing: Degrees,
  course: Degrees,
) {
  (distance, speed) = (each(1.999, 2.001), each(0.499, 0.501))
  velocity = direction(F64(course)) * speed
  bow = vec2(0.0, 30.0) + direction(F64(bearing)) * distance
  position = bow - direction(F64(heading)) * 3.8 - velocity * 0.005
  var boat = launch(Motion { position, heading: F64(heading), velocity, turn_rate: 0.0 })
  report = boat.advance(in_a_tide(calm, velocity), picking_up(sheets_free), 0.005)
  expect report.is_moored == (distance < 2.0 and speed < 0.5)
}

// This crew can catch the buoy at any moment, and the slack pennant lets her sail on.
fn launch_within_reach(start: Motion) -> Boat {
  mooring = Mooring { ..sample_mooring, reach: 1000.0, speed_limit: 50.0 }
  Boat.new(design, Harbor { ..open_sea, mooring }, start)
}

test "a tack that ends in the step when she catches the buoy is logged first" {
  var boat = launch_within_reach(under_way(50.0, 2.0))
  _ = boat.advance(breeze, sheeted(15.0), 1.0)
  _ = boat.advance(breeze_from(100.0), picking_up(sheets_free), 0.005)
  expect events(boat) == [:tacked(:starboard), :caught_mooring]
}

// Orders to the foredeck

// The first of these frames is too short to fill a step.
test "at 240 frames a second, an order that's given for one frame is obeyed" {
  var boat = launch(Motion { ..under_way(0.0, 0.0), position: vec2(0.0, 26.0) })
  for (foredeck, is_moored) in [(Foredeck.pick_up, true), (Foredeck.cast_off, false)] {
    _ = boat.advance(calm, Controls { ..lowered, foredeck }, 1.0 / 240.0)
    for _ in 0..5 {
      expect boat.advance(calm, lowered, 1.0 / 240.0).is_moored == is_moored
    }
  }
}

type Milliseconds = Int where 0 <= it <= 12

data Order { foredeck: Foredeck, lasts: Milliseconds }

// Returns the log of a boat that lies still beside the buoy. After each 5 ms, the crew casts off if
// they've been told to in that time, or picks up if that's the last order that they've had.
fn obeyed(orders: [Order]) -> List<(Event, F64)> {
  var told = List.filled(orders.sum(it => it.lasts) / 5 + 1, List<Foredeck>()), now = 0
  for order in orders {
    for instant in now..now + max(order.lasts, 1) {
      if order.foredeck != :stand_by { told[instant / 5].push(order.foredeck) }
    }

    now += order.lasts
  }

  var log = List<(Event, F64)>(), was_moored = false
  for step, heard in told {
    is_moored = if was_moored { not heard.has(:cast_off) } else { heard.last() == :pick_up }
    time = ((step + 1) * 5ms).float_seconds()
    if is_moored != was_moored {
      log.push((if is_moored { :caught_mooring } else { :cast_off }, time))
    }

    was_moored = is_moored
  }

  log
}

test "however brief an order, and at any frame rate, the crew obeys it in that step" (
  orders: [Order; 8],
) {
  is_cut_into_frames = each(false, true)
  var boat = launch(Motion { ..under_way(0.0, 0.0), position: vec2(0.0, 26.0) })
  for order in orders {
    controls = Controls { ..lowered, foredeck: order.foredeck }
    frames = if is_cut_into_frames { max(order.lasts, 1) } else { 1 }
    for _ in 0..frames {
      _ = boat.advance(calm, controls, F64(order.lasts / frames) / 1000.0)
    }
  }

  _ = boat.advance(calm, lowered, 0.02)
  expect logged(boat) == obeyed(orders)
}

// Lying to it

fn moored() -> Boat {
  var boat = launch(Motion { ..under_way(0.0, 0.0), position: vec2(0.0, 26.0) })
  _ = boat.advance(breeze, picking_up(sheets_free), 1.0)
  boat
}

test "on the mooring she swings to the tide, and no turn is logged" {
  var boat = moored()
  for current_toward in [270.0, 30.0, 150.0, 270.0] {
    tide = Conditions { wind_speed: 2.0, current_toward, current_speed: 1.5 }
    report = boat.advance(tide, lowered, 300.0)
    expect report.is_moored and report.distance_to_buoy < 2.1
    expect within_half_turn(report.motion.heading - current_toward).abs() > 160.0
  }

  expect events(boat) == [:caught_mooring]
}

// Casting off

test "she casts off on either tack without a turn" {
  var boat = launch(Motion { ..under_way(45.0, 0.3), position: vec2(-2.7, 27.3) })
  _ = boat.advance(breeze, picking_up(sheets_free), 120.0)
  trims = [Trim { sheet: 90.0 }, Trim { sheet: 35.0, hold: :to_starboard }]
  _ = boat.advance(breeze, Controls { trims, foredeck: :cast_off }, 30.0)
  report = steer(edit boat, 280.0, breeze, sheeted(40.0), 60)
  expect not report.is_moored and report.headway > 2.0
  expect events(boat) == [:caught_mooring, :cast_off]
}

test "being moored, even for one step, starts the 15 seconds of pinching again" {
  (seconds, turns) = each<(Int, List<Event>)>((10, []), (16, [:tacked(:starboard)]))
  var boat = launch_within_reach(under_way(30.0, 1.8))
  _ = steer(edit boat, 30.0, breeze, sheeted(8.0), 10)
  for foredeck in [Foredeck.pick_up, :cast_off] {
    _ = boat.advance(breeze, Controls { ..sheeted(8.0), foredeck }, 0.005)
  }

  _ = steer(edit boat, 30.0, breeze, sheeted(8.0), seconds)
  expect steer(edit boat, 300.0, breeze, sheeted(15.0), 90).headway > 2.0
  expect events(boat) == [:caught_mooring, :cast_off] + turns
}

// With the wind against the tide she lies stern to it, and it crosses her stern on the mooring.
fn left_stern_to_wind(hold: Hold, rudder: F64, seconds: F64) -> List<Event> {
  before = Conditions {
    wind_from: 195.0,
    wind_speed: 4.0,
    current_toward: 180.0,
    current_speed: 1.0,
  }

  after = Conditions { ..before, wind_from: 165.0 }
  var boat = bound_for(0.0, 5.0, under_way(0.0, 0.0))
  _ = boat.advance(before, picking_up(lowered), 60.0)
  _ = boat.advance(after, picking_up(lowered), 600.0)

  trims = List.filled(2, Trim { sheet: 80.0, hold })
  _ = boat.advance(after, Controls { rudder, trims, foredeck: :cast_off }, seconds)
  events(boat)
}

test "a shift across her stern on the mooring isn't a gybe when she leaves" {
  expect left_stern_to_wind(each(Hold.free, :to_port), 20.0, 10.0) == [:caught_mooring, :cast_off]
}

test "a gybe that she makes as she leaves the mooring is logged" {
  expect left_stern_to_wind(:free, -20.0, 30.0) == [:caught_mooring, :cast_off, :gybed(:port)]
}

test "whatever winds she lay in, she leaves a mooring just as a new boat starts" (seed: u32) {
  var rng = random.new(seed)
  for _ in 0..20 {
    var boat = bound_for(0.0, 5.0, under_way(0.0, 0.4))
    _ = step_through(edit boat, any_winds(edit rng, 0.0))
    if rng.below(2) == 0 {
      boat.call_shot()
      boat.try_again()
    }

    expect boat.advance(calm, picking_up(lowered), 0.005).is_moored
    _ = step_through(edit boat, any_winds(edit rng, 0.0))
    report = boat.advance(breeze_from(any_bearing(edit rng, 0.0)), casting_off(lowered), 0.005)

    var twin = bound_for(0.0, 5.0, report.motion)
    winds = any_winds(edit rng, 0.0)
    expect step_through(edit boat, winds) == step_through(edit twin, winds)
    expect motion_of(boat) == motion_of(twin)
  }
}
