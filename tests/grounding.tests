// Lying aground and coming off, checked through the public calls alone.

import vectors { vec2 }

import ../sloop { Boat, Design, Harbor }
import ../src/chart { Chart }
import ../src/conditions { Conditions }
import ../src/controls { Controls }
import ../src/logbook { Event }
import ../src/motion { Motion }
import ../src/sail { Trim }
import ../src/samples { under_way }

const design = Design { hull: samples.hull(), sails: samples.sails() }
const calm = Conditions {}
const offshore = Conditions { wind_from: 0.0, wind_speed: 6.0 }

// The bottom rises to the north, and is as deep as she draws at y = 20.
const shoal = Chart { southwest: vec2(0.0, 0.0), spacing: 40.0, columns: 1, depths: [2.8, 0.0] }

fn launch_over(chart: Chart, start: Motion) -> Boat {
  Boat.new(design, Harbor { chart, mooring: samples.mooring() }, start)
}

fn events(boat: Boat) -> List<Event> { boat.log().map(entry => entry.event) }

// Coming off

const jib_sheeted_in = Controls { trims: [Trim { sheet: 90.0 }, Trim { sheet: 15.0 }] }

fn touching_by_the_stern() -> Boat {
  var boat = launch_over(shoal, Motion { ..under_way(90.0, 0.0), position: vec2(0.0, 19.8) })
  report = boat.advance(offshore, jib_sheeted_in, 2.765)
  expect boat.log().map(entry => (entry.event, entry.time)) == [(:ran_aground, 2.765)]
  expect report.motion == report.motion.stopped()
  boat
}

test "a jib that swings her stern into the bottom still pulls her off" {
  var boat = touching_by_the_stern()
  expect not boat.advance(offshore, jib_sheeted_in, 60.0 - 2.765).is_aground
  expect events(boat) == [:ran_aground, :floated_off]
}

test "no sail pulls her off once the tide has left her" {
  var boat = touching_by_the_stern()
  touched = boat.advance(offshore, jib_sheeted_in, 0.0).motion
  report = boat.advance(Conditions { ..offshore, tide_height: -0.1 }, jib_sheeted_in, 600.0)
  expect report.motion == touched and events(boat) == [:ran_aground]
}

test "a backed mainsail that swings her bow into the bottom still pulls her off" {
  var boat = launch_over(shoal, Motion { ..under_way(60.0, 1.5), position: vec2(0.0, 17.6) })
  _ = boat.advance(calm, samples.lowered(), 10.0)
  trims = [Trim { sheet: 80.0, hold: :to_port }, Trim { sheet: 90.0, hoist: 0.0 }]
  expect not boat.advance(offshore, Controls { trims }, 60.0).is_aground
  expect events(boat) == [:ran_aground, :floated_off] and boat.log()[0].time == 0.675
}
