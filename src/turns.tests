// Returns the turns of a boat that has headway throughout.
fn turns(wind_angles: [F64]) -> List<Event> { turns_seen(wind_angles.map(moving)) }

fn turns_seen(sightings: [Sighting]) -> List<Event> {
  var watch = TurnWatch.new(), found = List<Event>()
  for sighting in sightings {
    if watch.observe(sighting) is some(turn) { found.push(turn) }
  }

  found
}

test "a tack is complete at 35 degrees on the new side" {
  expect turns([45.0, 10.0, -10.0, -34.9]) == []
  expect turns([45.0, 10.0, -10.0, -35.0]) == [:tacked(:port)]
  expect turns([-45.0, 0.0, 45.0, 0.0, -45.0]) == [:tacked(:starboard), :tacked(:port)]
}

test "a tack that falls back is logged once, as failed" {
  expect turns([45.0, 10.0, -30.0, 10.0, 36.0, 34.0, 36.0, 21.0, 45.0])
    == [:failed_tack(:starboard)]
}

test "pinching isn't a failed tack" { expect turns([45.0, 20.0, 45.0]) == [] }

test "a gybe is complete when the booms cross" {
  expect turns([150.0, 180.0, -166.0, 170.0, -180.0]) == []
  expect turns([150.0, 180.0, -165.0, 166.0, -160.0, 175.0]) == [:gybed(:port)]
}

test "a jump of just a half turn crosses her bow, and any more crosses her stern" {
  expect turns([-60.0, 120.0]) == [:tacked(:starboard)]
  expect turns([-60.0, 120.1]) == [:gybed(:starboard)]
}

test "by the lee, the wind is more than 180 degrees round from her bow" {
  expect turns([-150.0, 170.0, 5.0, 45.0]) == [:gybed(:starboard)]
  expect turns([150.0, -170.0, -5.0, -45.0]) == [:gybed(:port)]
}

test "the first tack that she sails on isn't a turn" {
  expect turns([5.0, -5.0, each(45.0, -45.0)]) == []
  expect turns([-175.0, -150.0]) == []
}

// The same, for a boat that's put back for another try between two runs of steps. The wind is from
// north in the first.
fn turns_in_new_try(before_call: [F64], after: [F64?], wind_from: F64) -> List<Event> {
  var watch = TurnWatch.new()
  for wind_angle in before_call { _ = watch.observe(moving(wind_angle)) }
  watch = watch.put_back()
  after.filter_map(step => watch.observe(step.map(angle => Sighting {
    ..moving(angle),
    wind_from,
  })))
}

test "a new try in a different wind on her other side starts on no tack" {
  wind_from = each(5.1, -5.1, 180.0)
  expect turns_in_new_try([45.0], [each(-10.0, -45.0, -160.0), -60.0], wind_from) == []
  expect turns_in_new_try([45.0], [none, -45.0], wind_from) == []
  expect turns_in_new_try([45.0], [-45.0, 45.0], wind_from) == [:tacked(:starboard)]
  expect turns_in_new_try([45.0, 2.0], [-3.1, -45.0], wind_from) == []
  expect turns_in_new_try([150.0, -167.0], [-161.9], wind_from) == []
}

test "in the same wind, her own swing across it as a new try begins is a turn" {
  wind_from = each(0.0, 5.0, -5.0)
  expect turns_in_new_try([45.0, 2.0], [-3.0, -45.0], wind_from) == [:tacked(:port)]
  expect turns_in_new_try([45.0], [none, -45.0], wind_from) == [:tacked(:port)]
  expect turns_in_new_try([150.0, -167.0], [-162.0], wind_from) == [:gybed(:port)]
}

test "a shift after a new try's first wind is a turn" {
  expect turns_in_new_try([45.0], [each(45.0, 25.0), -45.0], each(0.0, 20.0)) == [:tacked(:port)]
}

test "in a different wind, a crossing of her stern before the call doesn't name her next turn" {
  expect turns_in_new_try([160.0, -30.0], [30.0, -45.0], 0.0) == [:gybed(:port)]
  expect turns_in_new_try([160.0, -30.0], [30.0, -45.0], 60.0) == [:tacked(:port)]
}

test "on no tack in a different wind, her 15 seconds of pinching start again" {
  pinching = List.filled(2999, 30.0)
  expect turns_in_new_try(pinching, [30.0, -45.0], 0.0) == [:tacked(:port)]
  expect turns_in_new_try(pinching, [24.0, -45.0], -6.0) == []
}

fn stopped(wind_angle: F64) -> Sighting { Sighting { ..moving(wind_angle), has_headway: false } }

fn moving(wind_angle: F64) -> Sighting {
  Sighting { wind_angle, wind_from: 0.0, has_headway: true, is_pulled_ahead: true }
}

test "in irons, no swing counts until she has headway again" {
  swings = [moving(45.0), stopped(0.0), stopped(-70.0), stopped(70.0), stopped(-70.0)]
  expect turns_seen(swings) == []
  expect turns_seen(swings + [moving(-70.0)]) == [:tacked(:port)]
  expect turns_seen(swings + [stopped(0.0), moving(70.0)]) == [:failed_tack(:starboard)]
}

test "a gybe without headway is still a gybe, if her bow then wavers across the wind" {
  swings = [170.0, -160.0, -90.0, -10.0, 5.0, -10.0].map(stopped)
  expect turns_seen([moving(150.0)] + swings + [moving(-45.0)]) == [:gybed(:port)]
}

test "a tack without headway is still a tack, if her stern then swings across the wind and back" {
  swings = [0.0, -90.0, -170.0, 160.0, -160.0].map(stopped)
  expect turns_seen([moving(45.0)] + swings + [moving(-150.0)]) == [:tacked(:port)]
}

test "a wind that has been right round her since she last sailed counts both stern crossings" {
  expect turns([-160.0, 30.0, -30.0, 160.0]) == [:tacked(:starboard)]
  expect turns([-160.0, 30.0, -30.0, -35.0, 160.0]) == [:gybed(:starboard)]
}

test "missing stays and wearing round is a failed tack and a gybe" {
  expect turns([45.0, -5.0, 60.0, 179.0, -150.0, -45.0])
    == [:failed_tack(:starboard), :gybed(:port)]
}

type Waver = Int where -34 <= it <= 34

// The bow is swung from side to side, with wavers in the wind's eye and on the new course.
test "each tack is logged once, however the bow wavers" (tacks: List<(List<Waver>, List<Waver>)>) {
  var angles: List<F64> = [45.0], expected = List<Event>()
  for i, (in_stays, on_course) in tacks {
    sign = if i % 2 == 0 { -1.0 } else { 1.0 }
    for waver in in_stays { angles.push(F64(waver)) }
    angles.push(sign * 54.0)
    for waver in on_course { angles.push(sign * F64(54 + waver)) }
    expected.push(:tacked(if i % 2 == 0 { :port } else { :starboard }))
  }

  expect turns(angles) == expected
}

// A model, from the rule's words

table Heading  | off_bow: F64 {
  head_to_wind | 19.9
  pinched_hard | 20.0
  pinched      | 34.9
  full         | 35.0
}

type Hindrance = calm | no_headway | no_pull
type Fives = Int where 1 <= it <= 4

// She holds a heading for some multiple of 5 seconds.
data Spell { side: Side, heading: Heading, hindrance: Hindrance?, fives: Fives }

fn Spell.sighting(self) -> Sighting? {
  if @hindrance == :calm { return none }
  Sighting {
    wind_angle: if @side == :port { -@heading.off_bow } else { @heading.off_bow },
    wind_from: 0.0,
    has_headway: @hindrance != :no_headway,
    is_pulled_ahead: @hindrance != :no_pull,
  }
}

// Returns what should be logged, and at which step. There's a spell for each 5 seconds.
fn modeled_log(spells: [Spell]) -> List<(Event, Int)> {
  var log = List<(Event, Int)>(), tack: Side? = none, has_luffed = false
  for i, spell in spells {
    if spell.hindrance != :calm and spell.heading == :head_to_wind { has_luffed = true }

    is_full = spell.heading == :full and spell.hindrance is none | some(:no_pull)
    has_drawn = i >= 2 and spells[i - 2..i + 1].all(it => {
      it.side == spell.side and it.heading != :head_to_wind and it.hindrance is none
    })

    if not is_full and not has_drawn { continue }

    step = if is_full { i * 1000 } else { i * 1000 + 999 }
    if tack is some(side) and side != spell.side { log.push((:tacked(spell.side), step)) }
    if tack == spell.side and has_luffed { log.push((:failed_tack(spell.side), step)) }
    (tack, has_luffed) = (spell.side, false)
  }

  log
}

test "each tack and failed tack is logged at the step when she's first sailing" (
  voyage: [Spell; 12],
) {
  spells = voyage.flat_map(spell => List.filled(spell.fives, spell))
  var watch = TurnWatch.new(), log = List<(Event, Int)>()
  for step in 0..spells.size * 1000 {
    if watch.observe(spells[step / 1000].sighting()) is some(turn) { log.push((turn, step)) }
  }

  expect log == modeled_log(spells)
}
