// Lying aground and coming off, checked through the public calls alone.

import random
import vectors { vec2 }

import ../sloop { Boat }
import ../src/chart { Chart }
import ../src/conditions { Conditions }
import ../src/controls { Controls }
import ../src/motion { Motion, Vector, direction }
import ../src/sail { Trim }
import ./helpers/boats { events, launch_over, logged }
import ./helpers/drawn { any_helm_and_trims, any_weather }
import ./helpers/samples { breeze, calm, deep_water, flat, lowered, sheeted, shoal, under_way }

// Coming off

const jib_sheeted_in = Controls { trims: [Trim { sheet: 90.0 }, Trim { sheet: 15.0 }] }

fn touching_by_the_stern() -> Boat {
  var boat = launch_over(shoal, Motion { ..under_way(90.0, 0.0), position: vec2(0.0, 19.8) })
  report = boat.advance(breeze, jib_sheeted_in, 2.765)
  expect logged(boat) == [(:ran_aground, 2.765)]
  expect report.motion == report.motion.stopped()
  boat
}

test "a jib that swings her stern into the bottom still pulls her off" {
  var boat = touching_by_the_stern()
  expect not boat.advance(breeze, jib_sheeted_in, 60.0 - 2.765).is_aground
  expect events(boat) == [:ran_aground, :floated_off]
}

test "no sail pulls her off once the tide has left her" {
  var boat = touching_by_the_stern()
  touched = boat.advance(breeze, jib_sheeted_in, 0.0).motion
  report = boat.advance(Conditions { ..breeze, tide_height: -0.1 }, jib_sheeted_in, 600.0)
  expect report.motion == touched and events(boat) == [:ran_aground]
}

test "a backed mainsail that swings her bow into the bottom still pulls her off" {
  var boat = launch_over(shoal, Motion { ..under_way(60.0, 1.5), position: vec2(0.0, 17.6) })
  _ = boat.advance(calm, lowered, 10.0)
  trims = [Trim { sheet: 80.0, hold: :to_port }, Trim { sheet: 90.0, hoist: 0.0 }]
  expect not boat.advance(breeze, Controls { trims }, 60.0).is_aground
  expect events(boat) == [:ran_aground, :floated_off] and boat.log()[0].time == 0.675
}

// Returns a boat that has just struck an even slope, on any heading. The water is as deep as she
// draws along a line through the origin.
fn any_stranding(edit rng: random.Rng, seaward: Vector) -> Boat {
  slope = 0.01 + 0.5 * rng.float()
  corners: List<Vector> = [vec2(-1.0, -1.0), vec2(1.0, -1.0), vec2(-1.0, 1.0), vec2(1.0, 1.0)]
  depths = corners.map(corner => 1.4 + 100.0 * slope * corner.dot(seaward))
  chart = Chart { southwest: vec2(-100.0, -100.0), spacing: 200.0, columns: 2, depths }

  heading = 360.0 * rng.float()
  position = seaward * (3.8 * direction(heading).dot(seaward).abs() + 1e-7)
  var boat = launch_over(chart, Motion { position, heading, velocity: -seaward, turn_rate: 0.0 })
  expect boat.advance(calm, lowered, 0.005).is_aground
  boat
}

// The same boat, with the tide lifting her clear, shows which way she's pushed.
test "aground, she goes wherever she's pushed to seaward, and never into the bottom" (seed: u32) {
  var rng = random.new(seed)
  for _ in 0..10 {
    seaward = direction(360.0 * rng.float())
    var boat = any_stranding(edit rng, seaward)
    (weather, controls) = (any_weather(edit rng), any_helm_and_trims(edit rng))
    for _ in 0..100 {
      var lifted = copy boat
      pushed = lifted.advance(Conditions { ..weather, tide_height: 5.0 }, controls, 0.005).motion
      report = boat.advance(weather, controls, 0.005)
      now = report.motion
      if pushed.velocity.dot(seaward) > 0.0 {
        expect (now.position, now.velocity) == (pushed.position, pushed.velocity)
      }

      for ahead in [-3.8, 3.8] {
        expect (now.position + direction(now.heading) * ahead).dot(seaward) > -1e-9
      }

      if not report.is_aground { break }
    }
  }
}

// She may sail along the shore and touch again, so it's enough that she leaves the place.
test "under any sail, a wind that's straight off the shore takes her from where she struck" (
  seed: u32,
) {
  var rng = random.new(seed)
  wind = Conditions { wind_from: 360.0 * rng.float(), wind_speed: 10.0 }
  var boat = any_stranding(edit rng, -direction(wind.wind_from))
  (struck, controls) = (boat.log()[0].position, any_helm_and_trims(edit rng))
  var report = boat.advance(wind, controls, 1.0)
  while (report.motion.position - struck).length() < 1.0 {
    expect report.time < 60.0
    report = boat.advance(wind, controls, 1.0)
  }
}

// Her sails

test "aground in a cross tide, her free sails stand to leeward of the wind that they feel" {
  var boat = launch_over(flat, under_way(0.0, 0.0))
  cross_tide = Conditions {
    wind_from: 120.0,
    wind_speed: 2.0,
    current_toward: 270.0,
    current_speed: 2.0,
  }

  _ = boat.advance(cross_tide, sheeted(60.0), 60.0)
  expect boat.sails().map(sail => (sail.boom_angle, sail.flapping)) == [(-60.0, 0.0), (-60.0, 0.0)]
}

// Returns a boat at rest that's either aground or moored.
fn held_fast(is_moored: Bool) -> Boat {
  start = Motion { ..under_way(0.0, 0.0), position: vec2(0.0, if is_moored { 26.0 } else { 0.0 }) }
  var boat = launch_over(if is_moored { deep_water } else { flat }, start)
  report = boat.advance(calm, Controls { ..lowered, foredeck: :pick_up }, 0.005)
  expect (report.is_moored, report.is_aground) == (is_moored, not is_moored)
  boat
}

test "aground or moored in any weather, no free sail is more than 15 degrees by the lee" (
  seed: u32,
) {
  var rng = random.new(seed), boat = held_fast(each(false, true))
  for _ in 0..40 {
    controls = any_helm_and_trims(edit rng)
    _ = boat.advance(any_weather(edit rng), controls, 0.02 * rng.float())
    for i, sail in boat.sails() {
      if controls.trims[i].hold == :free and sail.wind_angle.abs() < 165.0 {
        expect sail.boom_angle * sail.wind_angle <= 0.0
      }
    }
  }
}

test "aground or moored, her booms stay put until the wind is 15 degrees past her stern" {
  var boat = held_fast(each(false, true))
  for (wind_from, boom_angle) in [(150.0, -60.0), (194.0, -60.0), (196.0, 60.0), (166.0, 60.0)] {
    _ = boat.advance(Conditions { wind_from, wind_speed: 6.0 }, sheeted(60.0), 0.005)
    expect boat.sails().all(sail => sail.boom_angle == boom_angle)
  }
}
