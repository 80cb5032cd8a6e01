import ./samples

const buoy = samples.mooring()

test "the buoy is caught at the edge of reach, but not at the speed limit" {
  expect buoy.tend(:free, :pick_up, 2.0, 0.499) == (:moored, :caught_mooring)
  expect buoy.tend(:free, :pick_up, 2.001, 0.0) == (:free, none)
  expect buoy.tend(:free, :pick_up, 0.0, 0.5) == (:too_fast, none)
}

test "it's only caught when the crew tries" {
  expect buoy.tend(:free, each(Foredeck.stand_by, Foredeck.cast_off), 0.0, 0.0) == (:free, none)
}

test "a fast approach isn't a miss until the buoy is well out of reach" {
  expect buoy.tend(:too_fast, :pick_up, 1.0, 0.4) == (:moored, :caught_mooring)
  expect buoy.tend(:too_fast, :pick_up, 2.9, 0.4) == (:too_fast, none)
  expect buoy.tend(:too_fast, :pick_up, 3.1, 0.4) == (:free, :missed_mooring)
}
