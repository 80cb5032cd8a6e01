// Where her free sails stand while she's aground or moored.

import random
import vectors { vec2 }

import ../sloop { Boat }
import ../src/conditions { Conditions }
import ../src/controls { Controls }
import ../src/motion { Motion }
import ./helpers/boats { launch_over }
import ./helpers/drawn { any_helm_and_trims, any_weather }
import ./helpers/samples { calm, deep_water, flat, lowered, sheeted, under_way }

test "aground in a cross tide, her free sails stand to leeward of the wind that they feel" {
  var boat = launch_over(flat, under_way(0.0, 0.0))
  cross_tide = Conditions {
    wind_from: 120.0,
    wind_speed: 2.0,
    current_toward: 270.0,
    current_speed: 2.0,
  }

  _ = boat.advance(cross_tide, sheeted(60.0), 60.0)
  expect boat.sails().map(sail => (sail.boom_angle, sail.flapping)) == [(-60.0, 0.0), (-60.0, 0.0)]
}

// Returns a boat at rest that's either aground or moored.
fn held_fast(is_moored: Bool) -> Boat {
  start = Motion { ..under_way(0.0, 0.0), position: vec2(0.0, if is_moored { 26.0 } else { 0.0 }) }
  var boat = launch_over(if is_moored { deep_water } else { flat }, start)
  report = boat.advance(calm, Controls { ..lowered, foredeck: :pick_up }, 0.005)
  expect (report.is_moored, report.is_aground) == (is_moored, not is_moored)
  boat
}

test "aground or moored in any weather, no free sail is more than 15 degrees by the lee" (
  seed: u32,
) {
  var rng = random.new(seed), boat = held_fast(each(false, true))
  for _ in 0..40 {
    controls = any_helm_and_trims(edit rng)
    _ = boat.advance(any_weather(edit rng), controls, 0.02 * rng.float())
    for i, sail in boat.sails() {
      if controls.trims[i].hold == :free and sail.wind_angle.abs() < 165.0 {
        expect sail.boom_angle * sail.wind_angle <= 0.0
      }
    }
  }
}

test "aground or moored, her booms stay put until the wind is 15 degrees past her stern" {
  var boat = held_fast(each(false, true))
  for (wind_from, boom_angle) in [(150.0, -60.0), (194.0, -60.0), (196.0, 60.0), (166.0, 60.0)] {
    _ = boat.advance(Conditions { wind_from, wind_speed: 6.0 }, sheeted(60.0), 0.005)
    expect boat.sails().all(sail => sail.boom_angle == boom_angle)
  }
}
