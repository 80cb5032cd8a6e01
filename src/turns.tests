// Returns the turns of a boat that has headway throughout.
fn turns(wind_angles: [F64]) -> List<Event> {
  turns_in(wind_angles.map(wind_angle => Sighting { wind_angle, has_headway: true }))
}

fn turns_in(sightings: [Sighting]) -> List<Event> {
  var watch = TurnWatch.new(), found = List<Event>()
  for sighting in sightings {
    if watch.observe(sighting) is some(turn) { found.push(turn) }
  }

  found
}

test "a tack is complete at 35 degrees on the new side" {
  expect turns([45.0, 10.0, -10.0, -34.9]) == []
  expect turns([45.0, 10.0, -10.0, -35.0]) == [:tacked(:port)]
  expect turns([-45.0, 0.0, 45.0, 0.0, -45.0]) == [:tacked(:starboard), :tacked(:port)]
}

test "a tack that falls back is logged once, as failed" {
  expect turns([45.0, 10.0, -30.0, 10.0, 36.0, 34.0, 36.0, 21.0, 45.0])
    == [:failed_tack(:starboard)]
}

test "pinching isn't a failed tack" { expect turns([45.0, 20.0, 45.0]) == [] }

test "a gybe is complete when the booms cross" {
  expect turns([150.0, 180.0, -166.0, 170.0, -180.0]) == []
  expect turns([150.0, 180.0, -165.0, 166.0, -160.0, 175.0]) == [:gybed(:port)]
}

test "the first tack that she sails on isn't a turn" {
  expect turns([5.0, -5.0, each(45.0, -45.0)]) == []
  expect turns([-175.0, -150.0]) == []
}

fn stopped(wind_angle: F64) -> Sighting { Sighting { wind_angle, has_headway: false } }
fn moving(wind_angle: F64) -> Sighting { Sighting { wind_angle, has_headway: true } }

test "in irons, no swing counts until she has headway again" {
  swings = [moving(45.0), stopped(0.0), stopped(-70.0), stopped(70.0), stopped(-70.0)]
  expect turns_in(swings) == []
  expect turns_in(swings + [moving(-70.0)]) == [:tacked(:port)]
  expect turns_in(swings + [stopped(0.0), moving(70.0)]) == [:failed_tack(:starboard)]
}

test "missing stays and wearing round is a failed tack and a gybe" {
  expect turns([45.0, -5.0, 60.0, 179.0, -150.0, -45.0])
    == [:failed_tack(:starboard), :gybed(:port)]
}

type Waver = Int where -34 <= it <= 34

// The bow is swung from side to side, with wavers in the wind's eye and on the new course.
test "each tack is logged once, however the bow wavers" (tacks: List<(List<Waver>, List<Waver>)>) {
  var angles: List<F64> = [45.0], expected = List<Event>()
  for i, (in_stays, on_course) in tacks {
    sign = if i % 2 == 0 { -1.0 } else { 1.0 }
    for waver in in_stays { angles.push(F64(waver)) }
    angles.push(sign * 54.0)
    for waver in on_course { angles.push(sign * F64(54 + waver)) }
    expected.push(:tacked(if i % 2 == 0 { :port } else { :starboard }))
  }

  expect turns(angles) == expected
}
