// Running aground, and coming off.

import vectors { vec2 }

import ./chart { Chart }
import ./hull { Hull }
import ./motion { Motion, Vector }

// She's aground until she has this many meters under her keel, or is a length from where she last
// touched. So bumping along the bottom is one grounding.
const clearance_to_float_off = 0.1

// The most times that a step is halved to find where she stops. No part of any hull moves 4 m in a
// step, and no chart rises 500 km in a meter, so 25 bring her within `clearance_to_float_off` of
// the bottom. The rest are a margin, which is free since the search ends as soon as she's there.
const most_halvings = 40

// Returns her motion after a step toward `next`, and where she has then last touched the bottom,
// which is none if she's afloat.
//
// The bottom stops her dead, just short of where she'd touch. So she can be backed off again, but
// not once the tide has dropped. What pushes her off may also swing an end of her into the bottom,
// and then she slides off without swinging.
pub fn make_for(
  chart: Chart,
  hull: Hull,
  from: Motion,
  next: Motion,
  touched_at: Vector?,
  tide_height: F64,
) -> (Motion, Vector?) {
  // **The bottom is solid.**
  claim identical(result.0, from.stopped()) or chart.is_passable(hull, from, result.0, tide_height)

  slid = Motion { ..next, heading: from.heading, turn_rate: 0.0 }
  (motion, last_touch) = if chart.is_passable(hull, from, next, tide_height) {
    (next, touched_at)
  } else if touched_at is not none and chart.is_passable(hull, from, slid, tide_height) {
    (slid, some(slid.position))
  } else {
    stop = stopped_short_of(chart, hull, from, next, tide_height)
    return (stop, stop.position)
  }

  has_floated_off =
    last_touch is some(place) and is_clear_of(chart, hull, motion, place, tide_height)
  (motion, if has_floated_off { none } else { last_touch })
}

fn is_clear_of(chart: Chart, hull: Hull, motion: Motion, place: Vector, tide_height: F64) -> Bool {
  chart.clearance(hull, motion, tide_height) >= clearance_to_float_off
    or (motion.position - place).length() >= hull.length
}

// Returns where the bottom stops her on the way to `next`. On a steep rock the step can begin with
// plenty under her keel. Then she goes part of the way, or she'd count as floating off at once.
fn stopped_short_of(
  chart: Chart,
  hull: Hull,
  from: Motion,
  next: Motion,
  tide_height: F64,
) -> Motion {
  claim identical(result, from.stopped()) or chart.is_passable(hull, from, result, tide_height)
  claim result.velocity == vec2(0.0, 0.0) and result.turn_rate == 0.0

  var stop = from.stopped(), reached = 0.0, blocked = 1.0
  for _ in 0..most_halvings {
    if chart.clearance(hull, stop, tide_height) < clearance_to_float_off { break }
    halfway = (reached + blocked) / 2.0
    nearer = from.stopped_part_way(next, halfway)
    if chart.is_passable(hull, from, nearer, tide_height) {
      (stop, reached) = (nearer, halfway)
    } else {
      blocked = halfway
    }
  }

  stop
}
