// Only wind and tide drive her, and tables that would let anything else do it are a runaway.

import random
import vectors { vec2 }

import ../sloop { Boat, Design }
import ../src/conditions { Conditions }
import ../src/controls { Controls }
import ../src/hull { Hull, ResistanceRow }
import ../src/motion { Motion }
import ../src/sail { Sail, Trim }
import ./helpers/boats { launch, launch_hull, motion_of, report_in, steer }
import ./helpers/drawn { Degrees, Helm, Leg, Percent, Rudder, Setting, Tide }
import ./helpers/samples {
  breeze, breeze_from, calm, carried, design, energy, in_a_tide, lowered, open_sea, pool, sheeted,
  sleek_hull, under_way,
}

// At the tiller

test "working the tiller only ever slows her" (rudders: List<Rudder>) {
  var boat = launch(under_way(0.0, each(-1.0, 0.1, 3.0)))
  for rudder in rudders {
    before = energy(design.hull, motion_of(boat))
    report = boat.advance(calm, Controls { ..lowered, rudder }, 0.5)
    expect energy(design.hull, report.motion) < before
  }
}

// The air moves with the water, so there's nothing to drive her.
test "in any tide and under any sail, every step at the tiller takes energy from her" (
  tide: Tide,
  heading: Degrees,
  course: Degrees,
  strokes: [(Rudder, [Setting; 2]); 4],
) {
  (mass, speed) = (each(600.0, 3600.0), each(0.1, 3.0))
  start = Motion { ..under_way(F64(course), speed), heading: F64(heading), turn_rate: 5.0 }
  hull = Hull { ..samples.hull(), mass }
  var boat = launch_hull(hull, carried(start, tide.current()))
  for (rudder, settings) in strokes {
    controls = Controls { rudder, trims: settings.map(it => it.trim()) }
    for _ in 0..50 {
      before = energy(hull, motion_of(boat), tide.current())
      _ = boat.advance(in_a_tide(calm, tide.current()), controls, 0.005)
      expect energy(hull, motion_of(boat), tide.current()) < before
    }
  }
}

test "sculling to any rhythm never takes her faster than she began" {
  (tenths, rudder) = (each(1, 5, 10, 20, 40), each(15.0, 45.0, 90.0))
  current = vec2(1.5, -2.0)
  var boat = launch(carried(under_way(0.0, 0.5), current))
  for stroke in 0..600 / tenths {
    controls = Controls { ..lowered, rudder: if stroke % 2 == 0 { rudder } else { -rudder } }
    report = boat.advance(in_a_tide(calm, current), controls, F64(tenths) / 10.0)
    expect (report.motion.velocity - current).length() < 0.5
  }
}

fn expect_no_gain_at_the_tiller(mass: F64, speed: F64, rudders: [Rudder; 4]) {
  hull = Hull { ..sleek_hull(), mass }
  var boat = launch_hull(hull, under_way(0.0, speed))
  for step in 0..20 {
    before = energy(hull, motion_of(boat))
    _ = boat.advance(
      calm,
      Controls { ..lowered, rudder: rudders[step % 4] },
      0.005,
    ) catch :runaway {}
    expect energy(hull, motion_of(boat)) <= before
  }
}

test "a twitch of the tiller doesn't drive a hull of 50 kg" {
  expect_no_gain_at_the_tiller(50.0, 12.0, [0.0, 0.0, 4.0, 0.0])
}

type LightMass = Int where 50 <= it <= 400

test "however light her hull, no step that she takes at the tiller adds to her energy" (
  mass: LightMass,
  rudders: [Rudder; 4],
) {
  expect_no_gain_at_the_tiller(F64(mass), each(3.0, 6.0, 12.0, -40.0), rudders)
}

test "with no keel to stop her, a boom that's held out doesn't spin her up in a flat calm" {
  hull = Hull { ..samples.hull(), mass: 100.0, length: 2.0, keel_area: 0.0, rudder_area: 0.0 }
  var boat = launch_hull(hull, Motion { ..under_way(0.0, 0.0), turn_rate: 10.0 })
  trims = [Trim { sheet: 90.0, hold: :to_port }, Trim { sheet: 0.0, hoist: 0.0 }]
  _ = boat.advance(calm, Controls { trims }, 60.0) catch :runaway {}
  expect motion_of(boat).turn_rate <= 10.0
}

test "in a flat calm, no work at the sheets or the tiller gets her moving" (legs: List<Leg>) {
  var boat = launch(under_way(30.0, 0.0))
  for leg in legs {
    expect boat.advance(calm, leg.controls(), 0.1).motion == under_way(30.0, 0.0)
  }
}

// Returns a size from `low` to `high`. Each power of ten is as likely as any other.
fn any_size(edit rng: random.Rng, low: F64, high: F64) -> F64 {
  low * (high / low).pow(rng.float())
}

fn any_design(edit rng: random.Rng) -> Design {
  hull = Hull {
    ..samples.hull(),
    mass: any_size(edit rng, 50.0, 1e4),
    length: any_size(edit rng, 1.0, 20.0),
    keel_area: any_size(edit rng, 1e-6, 10.0),
    rudder_area: any_size(edit rng, 1e-6, 1.0),
    windage_area: any_size(edit rng, 0.01, 1e4),
  }

  var sails = samples.sails()
  for edit sail in sails {
    sail.area = any_size(edit rng, 1.0, 1e4)
    sail.center_aft = any_size(edit rng, 0.5, 20.0)
  }

  Design { hull, sails }
}

// The air moves with the water, so there's nothing to drive her.
test "whatever her tables and trim, no step that she takes in still air adds to her energy" (
  seed: u32,
  leg: Leg,
  turn_rate: Helm,
) {
  var rng = random.new(seed)
  current = leg.conditions().current()
  for _ in 0..50 {
    tables = any_design(edit rng)
    start = Motion { ..under_way(0.0, any_size(edit rng, 0.001, 10.0)), turn_rate: F64(turn_rate) }
    var boat = Boat.new(tables, open_sea, carried(start, current))
    var before = energy(tables.hull, start)
    for _ in 0..10 {
      report = boat.advance(in_a_tide(calm, current), leg.controls(), 0.005) catch :runaway {
        break
      }

      after = energy(tables.hull, report.motion, current)
      expect after <= before + 1e-8
      before = after
    }
  }
}

// Into the wind

test "she can't sail into the wind" {
  var boat = launch(under_way(0.0, 2.0))
  controls = sheeted(each(0.0, 15.0, 90.0))
  expect steer(edit boat, 0.0, breeze, controls, 10).headway < 1.5
  expect boat.sails().all(sail => sail.flapping > 0.9)

  // She carries her way for about four lengths, and then gathers sternway.
  stopped = steer(edit boat, 0.0, breeze, controls, 40)
  expect stopped.headway < 0.0 and 25.0 < stopped.motion.position.y < 40.0
}

test "head to any wind over the water, no trim and no helm gains her any way" (
  wind_from: Degrees,
  tide: Tide,
  rudder: Rudder,
  settings: [Setting; 2],
) {
  (wind_speed, speed) = (each(0.5, 6.0, 25.0), each(0.0, 0.3, 3.0))
  wind = in_a_tide(Conditions { wind_from: F64(wind_from), wind_speed }, tide.current())
  var boat = launch(carried(under_way(F64(wind_from), speed), tide.current()))
  controls = Controls { rudder, trims: settings.map(it => it.trim()) }
  expect boat.advance(wind, controls, 0.005).headway < speed
}

test "steered into any wind over the water, she soon stops and is blown back" (
  wind_from: Degrees,
  tide: Tide,
  sheet: Percent,
) {
  wind = in_a_tide(breeze_from(F64(wind_from)), tide.current())
  var boat = launch(carried(under_way(F64(wind_from), 1.0), tide.current())), before = 1.0
  while before > 0.0 {
    report = steer(edit boat, F64(wind_from), wind, sheeted(F64(sheet) * 0.9), 1)
    expect report.headway < before - 0.01
    before = report.headway
  }

  stopped = report_in(boat, wind)
  made_good = stopped.motion.position - tide.current() * stopped.time
  expect made_good.length() < 15.0 and stopped.is_in_irons
}

// Runaways

test "a hull that's too light for her rudder runs away before the tiller can drive her" {
  var boat = launch_hull(Hull { ..samples.hull(), mass: 50.0 }, under_way(0.0, 12.0))
  expect boat.advance(calm, Controls { ..lowered, rudder: 30.0 }, 0.005) fails :runaway
  expect motion_of(boat) == under_way(0.0, 12.0)
}

test "a hull that's too light for her windage runs away before the air can fling her" {
  (speed, conditions) = each((4.0, calm), (0.0, breeze))
  hull = Hull { ..samples.hull(), mass: 50.0, windage_area: 1e4 }
  var boat = launch_hull(hull, under_way(0.0, speed))
  expect boat.advance(conditions, lowered, 1.0) fails :runaway
  expect motion_of(boat) == under_way(0.0, speed)
}

test "a hull that's too light for her sail runs away before the wind can fling her" {
  sail = Sail { ..samples.mainsail(), area: 1e4, pivot_ahead: 0.0, center_aft: 0.0 }
  hull = Hull { ..samples.hull(), mass: 50.0 }
  var boat = Boat.new(Design { hull, sails: [sail] }, open_sea, under_way(180.0, 0.0))
  expect boat.advance(breeze, Controls { trims: [Trim { sheet: 90.0 }] }, 0.005) fails :runaway
}

// Her centerboard is down, or nearly all the way up.
fn sailing_dinghy(keel_area: F64) -> Design {
  hull = Hull {
    ..samples.hull(),
    mass: 130.0,
    length: 4.2,
    keel_area,
    keel_ahead: 0.1,
    rudder_area: 0.12,
    windage_area: 1.0,
  }

  mainsail = Sail {
    ..samples.mainsail(),
    area: 9.0,
    pivot_ahead: 1.0,
    center_aft: 1.2,
    center_height: 2.8,
  }

  jib = Sail { ..mainsail, area: 3.0, pivot_ahead: 2.0, center_aft: 0.6, center_height: 2.0 }
  Design { hull, sails: [mainsail, jib] }
}

test "neither the sloop nor a real dinghy runs away under sail, from a calm to a gale" (
  wind_from: Degrees,
  tide: Tide,
  strokes: [(Rudder, [Setting; 2]); 2],
) {
  wind_speed = each(0.0, 0.01, 0.5, 20.0)
  wind = in_a_tide(Conditions { wind_from: F64(wind_from), wind_speed }, tide.current())
  start = Motion { ..under_way(0.0, each(0.0, 2.0)), turn_rate: each(0.0, 20.0) }
  for real in [design, sailing_dinghy(0.6), sailing_dinghy(0.05)] {
    var boat = Boat.new(real, open_sea, carried(start, tide.current()))
    for (rudder, settings) in strokes {
      expect boat.advance(
        wind,
        Controls { rudder, trims: settings.map(it => it.trim()) },
        0.25,
      ) succeeds
    }
  }
}

test "neither the sloop nor a real dinghy runs away, at 40 knots in any direction" (
  course: Degrees,
  rudder: Rudder,
) {
  dinghy = Hull { ..samples.hull(), mass: 130.0, length: 4.2, keel_area: 0.6, rudder_area: 0.12 }
  var boat = launch_hull(each(samples.hull(), dinghy), Motion {
    ..under_way(F64(course), 20.0),
    heading: 0.0,
  })

  expect boat.advance(calm, Controls { ..lowered, rudder }, 0.2).speed_over_ground < 20.0
}

test "an impossible boat fails, and keeps her last good motion" {
  hull = Hull { ..samples.hull(), mass: 50.0, keel_area: 1000.0 }
  var boat = launch_hull(hull, Motion { ..under_way(0.0, 2.0), turn_rate: 1.0 })
  expect boat.advance(calm, lowered, 1.0) fails :runaway
  boat.advance(calm, lowered, 0.0).motion.check()
}

// A panic would end the game, so even an absurd boat has to be sailed or refused.
test "any boat whose numbers are in range sails or runs away" (picks: [Bool; 13], leg: Leg) {
  lows = [50.0, 1.0, 0.0, 0.0, -100.0, 0.0, 0.0, 1e-300, 1e-300, 0.0, -100.0, 0.0, 0.0]
  highs = [1e7, 100.0, 1.0, 1e4, 100.0, 1e4, 1e4, 50.0, 1e9, 1e4, 100.0, 100.0, 90.0]
  n = List.filled_by(13, i => if picks[i] { highs[i] } else { lows[i] })

  hull = Hull {
    mass: n[0],
    length: n[1],
    draft: n[2],
    keel_area: n[3],
    keel_ahead: n[4],
    rudder_area: n[5],
    windage_area: n[6],
    resistance: [
      ResistanceRow { speed: 0.0, force: 0.0 },
      ResistanceRow { speed: n[7], force: n[8] },
    ],
  }

  sail = Sail {
    ..samples.mainsail(),
    area: n[9],
    pivot_ahead: n[10],
    center_aft: n[11],
    center_height: n[11],
    luff_angle: n[12],
  }

  var boat = Boat.new(Design { hull, sails: [sail, samples.mainsail()] }, pool, under_way(0.0, 0.4))
  _ = boat.advance(leg.conditions(), leg.controls(), 0.2) catch :runaway {}

  report = boat.advance(leg.conditions(), leg.controls(), 0.0)
  expect report.motion.position.is_finite() and report.headway.is_finite()
  expect boat.sails().all(state => state.force.is_finite() and 0.0 <= state.flapping <= 1.0)
}
