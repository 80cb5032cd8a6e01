// Calling shots at the mooring, and checking how they end.

import ../../sloop { Boat }
import ../../src/conditions { Conditions }
import ../../src/controls { Controls }
import ../../src/shots { Shot, Verdict }
import ./boats { bound_for }
import ./samples { breeze, breeze_from, picking_up, sheets_free }

// Calls a shot, and sails with the rudder amidships until it has ended.
pub fn shoot(
  edit boat: Boat,
  conditions: Conditions = breeze,
  controls: Controls = picking_up(sheets_free),
) -> Shot {
  count = boat.shots().size
  boat.call_shot()
  while boat.advance(conditions, controls, 1.0).is_shooting { expect boat.shots().size == count }
  expect boat.shots().size == count + 1
  boat.shots()[count]
}

pub fn expect_shot(shot: Shot, verdict: Verdict, end_time: F64, nearest: F64? = none) {
  expect (shot.verdict, shot.end_time) == (verdict, end_time)
  if nearest is some(distance) { expect shot.nearest.distance.is_near(distance, 0.01) }
}

// Returns her after a second of the wind from each bearing. A shot is called and given up at the
// two seconds in `shot`.
pub fn after_shifts(winds_from: [F64], shot: (Int, Int)?) -> Boat {
  var boat = bound_for(0.0, 100.0)
  for second, wind_from in winds_from {
    if shot is some((called, given_up)) {
      if second == called { boat.call_shot() }
      if second == given_up { boat.give_up_shot() }
    }

    _ = boat.advance(breeze_from(wind_from), picking_up(sheets_free), 1.0)
  }

  boat
}
