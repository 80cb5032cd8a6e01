import vectors { vec2 }

import ../tests/helpers/samples { sample_mooring, under_way }

fn off(distance: F64, speed: F64 = 1.0, bearing: F64 = 0.0) -> Fix {
  Fix { time: 0.0, motion: under_way(0.0, speed), speed_over_ground: speed, distance, bearing }
}

// Returns how a shot ends, if it does. The first fix is the call, and times are counts of steps.
// The reach is 2 m, and the set speed is 0.5 m/s.
fn judged(fixes: [Fix]) -> Shot? {
  var approach = Approach.new(fixes[0])
  for step in 1..fixes.size {
    fix = Fix { ..fixes[step], time: F64(step) }
    if approach.observe(fix, sample_mooring, false, false) is some(verdict) {
      return approach.ended(verdict, fix.time)
    }
  }

  none
}

fn shot_by(distances: [F64]) -> Shot? { judged(distances.map(distance => off(distance))) }

test "a shot ends more than a meter beyond both her nearest and the reach" {
  expect shot_by([9.0, 5.0, 6.0, 6.001])?.end_time == 3.0
  expect shot_by([9.0, 0.5, 3.0, 3.001])?.end_time == 3.0
}

test "she has 30 seconds to round up, or until a step first brings her nearer" {
  expect shot_by(List.filled_by(7000, step => 9.0 + F64(step)))?.end_time == 6001.0
  expect shot_by([9.0, 12.0, 12.0, 13.0]) is none
  expect shot_by([9.0, 12.0, 11.0, 11.0, 11.001])?.end_time == 4.0
}

test "a shot in which she never leaves ends at 300 seconds" {
  expect shot_by([9.0] + List.filled(61_000, 20.0))?.end_time == 60_000.0
}

test "her nearest is the earliest of a tie, and can be the call or the last step" {
  expect shot_by([9.0, 5.0, 5.5, 5.0, 7.0])?.nearest.time == 1.0
  expect shot_by([5.0, 5.5, 5.0, 7.0])?.nearest.time == 0.0
  expect shot_by(List.filled(60_000, 9.0) + [8.0])?.nearest.time == 60_000.0
}

test "moored comes before aground, and both come before leaving" {
  var approach = Approach.new(off(9.0))
  expect approach.observe(off(5.0), sample_mooring, false, false) is none
  is_moored = each(false, true)
  expect approach.observe(off(7.0), sample_mooring, is_moored, true)
    == if is_moored { Verdict.caught } else { Verdict.aground }
}

test "the reach itself is within reach, and the set speed itself is too fast" {
  expect judged([off(9.0), off(2.0, 0.499), off(1.0), off(4.0)])?.verdict == :untried
  expect judged([off(9.0), off(2.0, 0.5), off(2.5, 0.1), off(4.0)])?.verdict == :too_fast
  expect judged([off(9.0), off(2.001, 0.1), off(4.0)])?.verdict == :short
}

test "being within reach at the call alone doesn't count" {
  expect judged([off(2.0, 0.1), off(2.2), off(2.1), off(4.0)])?.verdict == :short
}

test "she's wide once the bearing has swung 45 degrees, the shorter way round" {
  (call, nearest, verdict) = each<(F64, F64, Verdict)>(
    (0.0, 44.9, :short),
    (0.0, 45.0, :wide),
    (0.0, 315.1, :short),
    (0.0, 315.0, :wide),
    (340.0, 24.9, :short),
    (340.0, 25.0, :wide),
    (170.0, 190.0, :short),
    (90.0, 270.0, :wide),
  )

  fixes = [off(9.0, bearing: call), off(5.0, bearing: nearest), off(7.0, bearing: 100.0)]
  expect judged(fixes)?.verdict == verdict
}

test "a forecast turns her to port for a buoy that's dead astern" {
  (heading, astern) = each(
    (0.0, vec2(0.0, -9.0)),
    (90.0, vec2(-9.0, 0.0)),
    (180.0, vec2(0.0, 9.0)),
    (270.0, vec2(9.0, 0.0)),
  )

  expect rudder_to_round_up(under_way(heading, 1.0), astern) == -30.0
  expect rudder_to_round_up(under_way(heading + 0.001, 1.0), astern) == 30.0
}
