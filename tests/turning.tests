// The tacks, gybes and failed tacks in her log.

import vectors { vec2 }

import ../sloop { Boat }
import ../src/conditions { Conditions }
import ../src/controls { Controls }
import ../src/logbook { Event }
import ../src/motion { Vector, within_half_turn }
import ../src/sail { Hold, Trim }
import ../src/turns { Side }
import ./helpers/boats { events, expect_log, launch, steer }
import ./helpers/drawn { Degrees, Tide }
import ./helpers/samples {
  barge, breeze, breeze_from, calm, carried, in_a_tide, lowered, open_sea, sheeted, sheets_free,
  under_way,
}

// Turning through the wind

test "with way on she tacks, and it's logged once" {
  var boat = launch(under_way(50.0, 2.3))
  report = steer(edit boat, 310.0, breeze, sheeted(15.0), 60)
  expect report.headway > 2.0 and events(boat) == [:tacked(:starboard)]
  expect 8.0 < boat.log()[0].time < 20.0 and boat.log()[0].speed_over_ground < 1.3
}

test "a timid tack leaves her in irons, and a backed jib gets her out on either side" {
  var boat = launch(under_way(50.0, 2.0))
  report = steer(edit boat, 0.0, breeze, sheeted(15.0), 50)
  expect report.is_in_irons and events(boat) == []

  (hold, course, expected) = each<(Hold, F64, Event)>(
    (:to_port, 70.0, :failed_tack(:port)),
    (:to_starboard, 290.0, :tacked(:starboard)),
  )

  _ = boat.advance(
    breeze,
    Controls { trims: [Trim { sheet: 90.0 }, Trim { sheet: 35.0, hold }] },
    15.0,
  )
  expect not steer(edit boat, course, breeze, sheeted(30.0), 60).is_in_irons
  expect events(boat) == [expected]
}

test "a wind that crosses her bow ten times in stays makes one tack" {
  var boat = launch(under_way(50.0, 2.5)), crossings = 0, was_to_port = true
  _ = steer(edit boat, 0.0, breeze, sheeted(15.0), 8)
  for i in 0..10 {
    shifted = Conditions { ..breeze, wind_from: if i % 2 == 0 { 25.0 } else { -15.0 } }
    _ = steer(edit boat, 0.0, shifted, sheeted(15.0), 1)
    is_to_port = boat.sails()[0].wind_angle < 0.0
    if is_to_port != was_to_port { crossings += 1 }
    was_to_port = is_to_port
  }

  _ = steer(edit boat, 300.0, breeze, sheeted(20.0), 90)
  expect crossings == 10 and events(boat) == [:tacked(:starboard)]
}

test "the boom stays put by the lee, and crosses when the gybe is logged" {
  var boat = launch(under_way(160.0, 2.0))
  for course in [188.0, 172.0, 188.0] {
    _ = steer(edit boat, course, breeze, sheeted(80.0), 20)
    expect boat.sails()[0].boom_angle == 80.0 and events(boat) == []
  }

  for course in [210.0, 172.0] {
    _ = steer(edit boat, course, breeze, sheeted(80.0), 20)
    expect boat.sails()[0].boom_angle == -80.0 and events(boat) == [:gybed(:starboard)]
  }
}

test "a turn in a flat calm isn't a turn through the wind" {
  var boat = launch(under_way(50.0, 3.0))
  expect steer(edit boat, 300.0, calm, lowered, 60).motion.heading.is_near(300.0, 5.0)
  expect events(boat) == []
}

test "a wind shift is a turn in 0.1 m/s of wind over the water, and not in less" {
  (wind_speed, current) = (each(0.099, 0.101), vec2(1.0, -0.5))
  var boat = launch(carried(under_way(0.0, 1.0), current))
  for wind_from in [300.0, 60.0] {
    _ = boat.advance(in_a_tide(Conditions { wind_from, wind_speed }, current), lowered, 0.1)
  }

  expect events(boat) == if wind_speed > 0.1 { [:tacked(:starboard)] } else { [] }
}

// The count of circles comes from the heading alone, and knows nothing of how turns are detected.
test "sailing in circles logs a tack and a gybe for each, in turn" {
  rudder = each(-30.0, 30.0)
  var boat = launch(under_way(90.0, 2.5)), heading = 90.0, swung = 0.0
  for _ in 0..3000 {
    if swung.abs() >= 3.0 * 360.0 { break }
    sheet = within_half_turn(heading).abs() / 2.0
      - if within_half_turn(heading).abs() > 20.0 { 10.0 } else { 0.0 }
    controls = Controls { ..sheeted(sheet), rudder }
    now = boat.advance(breeze, controls, 0.2).motion.heading
    (swung, heading) = (swung + within_half_turn(now - heading), now)
  }

  expect swung.abs() >= 3.0 * 360.0 and boat.log().size == 6
  for i, entry in boat.log() {
    side: Side = if i % 2 == 0 { :starboard } else { :port }
    expect entry.event == if (i % 2 == 0) == (rudder < 0.0) { :tacked(side) } else { :gybed(side) }
  }
}

// Wind shifts

// Returns the log after a second of the wind from each bearing, where none is a calm.
fn log_of_shifts(winds_from: [F64?]) -> List<(Event, F64)> {
  var boat = launch(under_way(0.0, 2.0))
  for wind in winds_from {
    conditions = if wind is some(wind_from) { breeze_from(wind_from) } else { calm }
    _ = boat.advance(conditions, sheeted(45.0), 1.0)
  }

  boat.log().map(entry => (entry.event, entry.time))
}

test "a wind that jumps the shorter way across her bow makes a tack" {
  expect log_of_shifts([315.0, 95.0]) == [(:tacked(:starboard), 1.005)]
  expect log_of_shifts([260.0, 70.0]) == [(:tacked(:starboard), 1.005)]
}

test "a wind that jumps the shorter way across her stern makes a gybe" {
  expect log_of_shifts([190.0, 85.0]) == [(:gybed(:starboard), 1.005)]
  expect log_of_shifts([170.0, 275.0]) == [(:gybed(:port), 1.005)]
}

test "a wind that comes back on her other side after a calm has gone the shorter way" {
  expect log_of_shifts([315.0, none, 95.0]) == [(:tacked(:starboard), 2.005)]
  expect log_of_shifts([190.0, none, 85.0]) == [(:gybed(:starboard), 2.005)]
}

test "across a calm the name goes by the wind's two angles, however she swung" {
  var boat = launch(under_way(120.0, 3.0))
  _ = boat.advance(breeze, lowered, 0.1)

  // Her bow swings through north, where the wind was and will be.
  _ = steer(edit boat, 0.0, calm, lowered, 20)
  _ = steer(edit boat, 270.0, calm, lowered, 40)
  _ = boat.advance(breeze, lowered, 0.1)
  expect events(boat) == [:gybed(:starboard)]
}

test "a wind that jumps forward from by the lee makes a gybe" {
  expect log_of_shifts([210.0, 170.0, 60.0]) == [(:gybed(:starboard), 2.005)]
}

type OffBow = Int where 35 <= it <= 164
type OffBowOrAhead = Int where 0 <= it <= 164

// Returns the tacks and gybes of a boat that's too heavy to swing, in a wind that comes from each
// of some angles off her bow for a step.
fn turns_as_the_wind_goes(angles: [F64], heading: F64, current: Vector) -> List<Event> {
  var boat = Boat.new(barge, open_sea, carried(under_way(heading, 2.0), current))
  for angle in angles {
    wind = Conditions { wind_from: heading + angle, wind_speed: 6.0 }
    _ = boat.advance(in_a_tide(wind, current), sheeted(45.0), 0.005)
  }

  events(boat).filter(event => event is :tacked(_) | :gybed(_))
}

test "a shift of less than a half turn has the same name at once as over a second" (
  before: OffBow,
  after: OffBowOrAhead,
  heading: Degrees,
  tide: Tide,
) {
  // The fractions keep the shift from being just a half turn.
  (side, sign) = each((Side.starboard, 1.0), (Side.port, -1.0))
  (from, to) = (-sign * (F64(before) + 0.2), sign * (F64(after) + 0.3))
  swing = within_half_turn(to - from)
  passes_stern = (from + swing).abs() > 180.0

  // The wind ends abeam, so that she's sailing even if the shift left her head to wind.
  for steps in [1, 200] {
    angles = List.filled_by(steps + 1, i => from + swing * F64(i) / F64(steps)) + [sign * 90.0]
    expect turns_as_the_wind_goes(angles, F64(heading), tide.current())
      == [if passes_stern { :gybed(side) } else { :tacked(side) }]
  }
}

// Pinching

fn pinched_onto_starboard() -> Boat {
  var boat = launch(under_way(45.0, 2.0))
  _ = steer(edit boat, 45.0, breeze, sheeted(8.0), 20)
  _ = steer(edit boat, 330.0, breeze, sheeted(8.0), 90)
  boat
}

test "a student who pinches has each tack logged" {
  var boat = pinched_onto_starboard()
  for course in [30.0, 330.0, 30.0] { _ = steer(edit boat, course, breeze, sheeted(8.0), 90) }
  expect_log(boat, [
    (:tacked(:starboard), 43.3),
    (:tacked(:port), 134.9),
    (:tacked(:starboard), 225.0),
    (:tacked(:port), 315.0),
  ])
}

test "bearing away after a pinched tack adds nothing" {
  var boat = pinched_onto_starboard()
  _ = steer(edit boat, 300.0, breeze, sheeted(15.0), 60)
  expect_log(boat, [(:tacked(:starboard), 43.3)])
}

test "the first tack that she sails on can be a pinched one" {
  var boat = launch(under_way(30.0, 1.4))
  _ = steer(edit boat, 30.0, breeze, sheeted(8.0), 60)
  _ = steer(edit boat, 300.0, breeze, sheeted(15.0), 90)
  expect_log(boat, [(:tacked(:starboard), 74.0)])
}

test "coasting past the wind with her sheets free isn't a tack" {
  var boat = launch(under_way(50.0, 2.5))
  _ = steer(edit boat, 50.0, breeze, sheeted(15.0), 1)
  report = steer(edit boat, 333.0, breeze, sheets_free, 32)
  expect report.headway > 0.0 and 329.0 < report.motion.heading < 340.0
  expect events(boat) == []
}

test "a moment of calm, or with no sail up, starts the 15 seconds again" {
  (conditions, controls) = each((calm, sheeted(8.0)), (breeze, lowered))
  var boat = launch(under_way(45.0, 2.0))
  _ = steer(edit boat, 45.0, breeze, sheeted(8.0), 20)
  _ = steer(edit boat, 330.0, breeze, sheeted(8.0), 20)
  _ = boat.advance(conditions, controls, 0.005)
  _ = steer(edit boat, 330.0, breeze, sheeted(8.0), 30)
  expect_log(boat, [(:tacked(:starboard), 55.0)])
}

test "aground with her sails drawing and the tide running past, she isn't pinching" {
  var boat = launch(under_way(0.0, 2.0))
  _ = boat.advance(breeze_from(315.0), sheeted(8.0), 0.1)

  // Over the water, this wind is 28 degrees off the starboard bow.
  ebb = Conditions {
    ..breeze,
    wind_from: 26.0,
    current_toward: 180.0,
    current_speed: 0.5,
    tide_height: -19.0,
  }

  report = boat.advance(ebb, sheeted(8.0), 20.0)
  expect report.headway > 0.0 and boat.sails().all(sail => sail.force.y > 0.0)
  expect events(boat) == [:ran_aground]
}

// Sailing in a tide

// She tacks, pinches back, misses stays, and bears away to gybe.
fn every_turn_in(current: Vector) -> Boat {
  conditions = in_a_tide(breeze, current)
  var boat = launch(carried(under_way(50.0, 2.3), current))
  for (course, sheet, seconds) in [(310.0, 15.0, 40), (30.0, 8.0, 50), (10.0, 15.0, 10)] {
    _ = steer(edit boat, course, conditions, sheeted(sheet), seconds)
  }

  for (course, sheet) in [(70.0, 30.0), (160.0, 80.0), (220.0, 80.0)] {
    _ = steer(edit boat, course, conditions, sheeted(sheet), 30)
  }

  boat
}

test "in a tide, each turn is logged when it would be in still water" {
  current = each(vec2(3.0, 0.0), vec2(-3.0, 0.0), vec2(0.0, 3.0), vec2(0.5, -6.0))
  (still, swept) = (every_turn_in(vec2(0.0, 0.0)), every_turn_in(current))
  expect events(still)
    == [:tacked(:starboard), :tacked(:port), :failed_tack(:port), :gybed(:starboard)]
  expect events(swept) == events(still)
  for i, entry in still.log() {
    expect swept.log()[i].time.is_near(entry.time, 0.006)
    expect (swept.log()[i].position - entry.position - current * entry.time).length() < 0.05
  }
}

test "in still air, the tide makes a wind that she can sail and tack in" {
  flood = Conditions { current_toward: 0.0, current_speed: 5.0 }
  var boat = launch(carried(under_way(50.0, 2.0), vec2(0.0, 5.0)))
  expect steer(edit boat, 50.0, flood, sheeted(15.0), 60).headway > 1.7
  expect steer(edit boat, 310.0, flood, sheeted(15.0), 60).headway > 1.7
  expect events(boat) == [:tacked(:starboard)]
}

test "a wind that only keeps up with the tide is a calm, and no turn is logged" {
  var boat = launch(carried(under_way(50.0, 3.0), vec2(0.0, -2.0)))
  ebb = Conditions { wind_speed: 2.0, current_toward: 180.0, current_speed: 2.0 }
  expect steer(edit boat, 300.0, ebb, lowered, 60).motion.heading.is_near(300.0, 5.0)
  expect events(boat) == []
}
