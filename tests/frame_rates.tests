// Her clock, and the same sailing at any frame rate.

import ../sloop { Boat }
import ./helpers/boats { launch, report_in }
import ./helpers/drawn { Leg }
import ./helpers/samples { breeze, calm, design, lowered, pool, sheeted, under_way }

test "frames too short for a microsecond add up, and 0.3 s fills 60 steps" {
  var boat = launch(under_way(0.0, 2.0))
  expect boat.advance(calm, lowered, 0.3).time == 0.3
  for _ in 0..19_990 { expect boat.advance(calm, lowered, 0.25e-6).time == 0.3 }
  for _ in 0..10 { _ = boat.advance(calm, lowered, 0.25e-6) }
  expect report_in(boat, calm).time == 0.305
}

test "in any weather, the frame rate changes neither the track nor the log" (legs: [Leg; 4]) {
  var whole = Boat.new(design, pool, under_way(0.0, 0.4)), framed = copy whole
  for leg in legs {
    (conditions, controls) = (leg.conditions(), leg.controls())
    for seconds in [0.0167, 0.0003, 0.0, 0.983] {
      _ = framed.advance(conditions, controls, seconds)
    }

    expect framed.advance(conditions, controls, 1.0) == whole.advance(conditions, controls, 2.0)
    expect framed.log() == whole.log() and framed.sails() == whole.sails()
  }
}

type FrameRate = Int where 1 <= it <= 1000

test "at any frame rates, her clock and her place are within a step of the game's time" (
  rates: [FrameRate; 3],
) {
  controls = sheeted(45.0)
  var framed = launch(under_way(90.0, 2.0)), whole = copy framed, total = 0.0
  for rate in rates {
    for _ in 0..min(5 * rate, 999) {
      total += 1.0 / F64(rate)
      expect framed.advance(breeze, controls, 1.0 / F64(rate)).time.is_near(total, 0.005)
    }
  }

  (a, b) = (framed.advance(breeze, controls, 0.0), whole.advance(breeze, controls, total))
  step = max(a.speed_over_ground, b.speed_over_ground) * 0.005
  expect (a.motion.position - b.motion.position).length() <= step + 1e-9
}
