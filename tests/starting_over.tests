// Her turns and her booms when she starts over, checked through the public calls alone.

import vectors { vec2 }

import ../sloop { Boat, Design, Harbor }
import ../src/conditions { Conditions }
import ../src/controls { Controls }
import ../src/logbook { Event }
import ../src/mooring { Mooring }
import ../src/samples { sheeted, under_way }

const design = Design { hull: samples.hull(), sails: samples.sails() }
const calm = Conditions {}

fn buoy_at(y: F64) -> Harbor {
  mooring = Mooring { ..samples.mooring(), position: vec2(0.0, y) }
  Harbor { chart: samples.deep_water(), mooring }
}

fn launch(heading: F64) -> Boat { Boat.new(design, buoy_at(45.0), under_way(heading, 2.0)) }

fn wind(wind_from: F64) -> Conditions { Conditions { wind_from, wind_speed: 6.0 } }

fn sail(edit boat: Boat, conditions: Conditions, seconds: F64, rudder: F64 = 0.0) {
  _ = boat.advance(conditions, Controls { ..sheeted(90.0), rudder }, seconds)
}

fn logged(boat: Boat) -> List<(Event, F64)> { boat.log().map(entry => (entry.event, entry.time)) }

fn booms(boat: Boat) -> List<F64> { boat.sails().map(state => state.boom_angle) }

// Trying again

// At the call her bow has wavered just past the wind, and she then falls back onto port.
fn called_in_stays() -> Boat {
  var boat = launch(45.0)
  sail(edit boat, wind(0.0), 11.0, rudder: -20.0)
  sail(edit boat, wind(0.0), 1.5, rudder: 30.0)
  boat.call_shot()
  sail(edit boat, wind(0.0), 17.5, rudder: 30.0)
  boat
}

test "a different wind doesn't finish a tack that her bow had wavered into" {
  var boat = called_in_stays()
  for _ in 0..2 {
    boat.try_again()
    sail(edit boat, wind(45.0), 1.0, rudder: 30.0)
  }

  expect logged(boat) == []
}

test "a different wind on the side where she last sailed leaves her on that tack" {
  var boat = called_in_stays()
  boat.try_again()
  for from in [350.0, 45.0] { sail(edit boat, wind(from), 1.0, rudder: 30.0) }
  expect logged(boat) == [(:tacked(:starboard), 31.005)]
}

test "a different wind near her stern puts her booms to leeward, with no gybe" {
  var boat = launch(270.0)
  sail(edit boat, wind(0.0), 1.0)
  boat.call_shot()
  sail(edit boat, wind(0.0), 1.0)
  boat.try_again()
  sail(edit boat, wind(100.0), 0.005, rudder: -20.0)
  expect booms(boat) == [90.0, 90.0]
  sail(edit boat, wind(100.0), 4.995, rudder: -20.0)
  expect logged(boat) == []
}

test "a try that begins in a calm doesn't log a shift again" {
  var boat = launch(60.0)
  sail(edit boat, wind(0.0), 1.0)
  boat.call_shot()
  sail(edit boat, wind(0.0), 1.0)
  sail(edit boat, wind(120.0), 2.0)
  boat.try_again()
  sail(edit boat, calm, 0.02)
  sail(edit boat, wind(120.0), 2.0)
  expect logged(boat) == [(:tacked(:starboard), 2.005)]
}

test "coming about in a calm is a tack in each try, if the same wind comes back" {
  var boat = launch(45.0)
  sail(edit boat, wind(0.0), 1.0)
  boat.call_shot()
  for _ in 0..2 {
    sail(edit boat, calm, 20.0, rudder: -20.0)
    sail(edit boat, wind(0.0), 1.0)
    boat.try_again()
  }

  expect logged(boat) == [(:tacked(:starboard), 21.75), (:tacked(:starboard), 42.75)]
}
