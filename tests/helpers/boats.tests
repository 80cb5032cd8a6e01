// Launching a boat, sailing her and reading her, through the game's calls alone.

import vectors { vec2 }

import ../../sloop { Boat, Design, Harbor, Report }
import ../../src/chart { Chart }
import ../../src/conditions { Conditions }
import ../../src/controls { Controls }
import ../../src/hull { Hull }
import ../../src/logbook { Event }
import ../../src/mooring { Mooring }
import ../../src/motion { Motion, within_half_turn }
import ./samples {
  calm, deep_water, design, lowered, open_sea, sample_mooring, sheets_free, under_way,
}

// Launching

pub fn launch(start: Motion) -> Boat { Boat.new(design, open_sea, start) }

pub fn launch_hull(hull: Hull, start: Motion) -> Boat {
  Boat.new(Design { ..design, hull }, open_sea, start)
}

pub fn launch_over(chart: Chart, start: Motion) -> Boat {
  Boat.new(design, Harbor { ..open_sea, chart }, start)
}

// The reach is 2 m, and the set speed is 0.5 m/s.
pub fn buoy_at(x: F64, y: F64, chart: Chart = deep_water) -> Harbor {
  Harbor { chart, mooring: Mooring { ..sample_mooring, position: vec2(x, y) } }
}

// Launches her with the buoy at a place.
pub fn bound_for(
  x: F64,
  y: F64,
  start: Motion = under_way(0.0, 2.0),
  chart: Chart = deep_water,
) -> Boat {
  Boat.new(design, buoy_at(x, y, chart), start)
}

// Sailing

// Sails on with her sheets free.
pub fn sail_on(edit boat: Boat, conditions: Conditions, seconds: F64, rudder: F64 = 0.0) {
  _ = boat.advance(conditions, Controls { ..sheets_free, rudder }, seconds)
}

// Holds a course for some seconds, as a helmsman would.
pub fn steer(
  edit boat: Boat,
  course: F64,
  conditions: Conditions,
  controls: Controls,
  seconds: Int,
) -> Report {
  var report = report_in(boat, conditions)
  for _ in 0..seconds * 10 {
    error = within_half_turn(course - report.motion.heading)
    rudder = (3.0 * error - 2.0 * report.motion.turn_rate).clamp(-35.0, 35.0)
    report = boat.advance(conditions, Controls { ..controls, rudder }, 0.1)
  }

  report
}

// Takes a step in each wind. Returns what each step logs, and the sides that it leaves her booms
// on.
pub fn step_through(edit boat: Boat, winds: [Conditions]) -> List<(List<Event>, List<F64>)> {
  winds.map(conditions => {
    count = boat.log().size
    sail_on(edit boat, conditions, 0.005)
    (boat.log()[count..].map(entry => entry.event), booms(boat).map(angle => angle.sign()))
  })
}

// Reading

// Returns what a call of 0 seconds would report of a boat with two sails.
pub fn report_in(boat: Boat, conditions: Conditions) -> Report {
  var twin = copy boat
  twin.advance(conditions, lowered, 0.0)
}

pub fn motion_of(boat: Boat) -> Motion { report_in(boat, calm).motion }

pub fn booms(boat: Boat) -> List<F64> { boat.sails().map(state => state.boom_angle) }

pub fn events(boat: Boat) -> List<Event> { boat.log().map(entry => entry.event) }

pub fn logged(boat: Boat) -> List<(Event, F64)> {
  boat.log().map(entry => (entry.event, entry.time))
}

// Expects exactly these entries, each within half a second of its time.
pub fn expect_log(boat: Boat, expected: [(Event, F64)]) {
  expect events(boat) == expected.map(((event, _)) => event)
  for i, (_, time) in expected { expect boat.log()[i].time.is_near(time, 0.5) }
}
