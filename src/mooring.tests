import vectors { vec2 }

import ../tests/helpers/samples { sample_mooring, under_way }

test "the buoy is caught at the edge of reach, but not at the speed limit" {
  expect sample_mooring.tend(:free, :pick_up, 2.0, 0.499) == (:moored, :caught_mooring)
  expect sample_mooring.tend(:free, :pick_up, 2.001, 0.0) == (:free, none)
  expect sample_mooring.tend(:free, :pick_up, 0.0, 0.5) == (:too_fast, none)
}

test "it's only caught when the crew tries" {
  expect sample_mooring.tend(:free, each(Foredeck.stand_by, Foredeck.cast_off), 0.0, 0.0)
    == (:free, none)
}

test "a fast approach isn't a miss until the buoy is well out of reach" {
  expect sample_mooring.tend(:too_fast, :pick_up, 1.0, 0.4) == (:moored, :caught_mooring)
  expect sample_mooring.tend(:too_fast, :pick_up, 2.9, 0.4) == (:too_fast, none)
  expect sample_mooring.tend(:too_fast, :pick_up, 3.1, 0.4) == (:free, :missed_mooring)
}

test "a miss is logged even if the crew has stopped trying" {
  expect sample_mooring.tend(:too_fast, each(Foredeck.all), 3.001, 1.0) == (:free, :missed_mooring)
}

// Returns how hard the pennant pulls her ahead, with the buoy some meters off the bow.
fn pull(distance: F64, headway: F64) -> F64 {
  motion = Motion { ..under_way(0.0, headway), position: vec2(0.0, 30.0 - 3.8 - distance) }
  sample_mooring.pennant_load(samples.hull(), motion).force.y
}

test "the pennant is slack within reach, and pulls harder as it's stretched or snubbed" {
  expect pull(each(0.0, 1.0, 1.999), each(-1.0, 0.0, 1.0)) == 0.0
  expect 0.0 < pull(2.001, 0.0) < pull(2.1, 0.0) < pull(2.1, -0.5)
}

test "the pennant doesn't push her back as she rides up to the buoy" {
  expect pull(2.01, 1.0) == 0.0
}
