// Generated voyages, checked through the public calls alone.

import random
import vectors { vec2 }

import ../sloop { Boat, Design }
import ../src/conditions { Conditions }
import ../src/controls { Controls }
import ../src/hull { Hull, ResistanceRow }
import ../src/motion { Motion, within_half_turn }
import ../src/sail { Sail }
import ./helpers/boats { events, launch, logged }
import ./helpers/drawn { Degrees, Helm, Leg, Setting, Tide, percent_of }
import ./helpers/samples {
  breeze, calm, carried, design, energy, in_a_tide, open_sea, pool, sheeted, under_way,
}

test "in any weather, the frame rate changes neither the track nor the log" (legs: [Leg; 4]) {
  var whole = Boat.new(design, pool, under_way(0.0, 0.4)), framed = copy whole
  for leg in legs {
    (conditions, controls) = (leg.conditions(), leg.controls())
    for seconds in [0.0167, 0.0003, 0.0, 0.983] {
      _ = framed.advance(conditions, controls, seconds)
    }

    expect framed.advance(conditions, controls, 1.0) == whole.advance(conditions, controls, 2.0)
    expect framed.log() == whole.log() and framed.sails() == whole.sails()
  }
}

test "in any weather, the log agrees with the report" (legs: [Leg; 4]) {
  var boat = Boat.new(design, pool, under_way(0.0, 0.4))
  for leg in legs {
    report = boat.advance(leg.conditions(), leg.controls(), 3.0)
    log = events(boat)
    groundings = log.count(it => it == :ran_aground) - log.count(it => it == :floated_off)
    catches = log.count(it => it == :caught_mooring) - log.count(it => it == :cast_off)
    expect groundings == if report.is_aground { 1 } else { 0 }
    expect catches == if report.is_moored { 1 } else { 0 }
    expect report.clearance >= 0.0 or report.is_aground
    expect boat.log().all(entry => entry.event != :caught_mooring or entry.speed_over_ground < 0.5)
  }
}

// A boat that's afloat can't tell that the water and the air are both moving.
test "a steady tide carries her along, and changes nothing else" (
  legs: [Leg; 4],
  heading: Degrees,
  tide: Tide,
) {
  // The fraction keeps her off the exact angles at which a rounding error would swing a boom.
  start = under_way(F64(heading) + 0.37, 1.5)
  current = tide.current()
  var still = launch(start)
  var swept = launch(carried(start, current))
  for leg in legs {
    wind = Conditions { wind_from: F64(leg.wind_from), wind_speed: percent_of(leg.wind, 12.0) }
    controls = Controls { ..leg.controls(), foredeck: :stand_by }
    a = still.advance(wind, controls, 1.0)
    b = swept.advance(in_a_tide(wind, current), controls, 1.0)

    expect (b.motion.position - a.motion.position - current * a.time).length() < 1e-6
    expect within_half_turn(b.motion.heading - a.motion.heading).abs() < 1e-6
    expect b.headway.is_near(a.headway, 1e-6) and b.is_in_irons == a.is_in_irons
    expect logged(swept) == logged(still)
    for i, sail in swept.sails() {
      expect (sail.force - still.sails()[i].force).length() < 1e-3
      expect sail.flapping.is_near(still.sails()[i].flapping, 1e-6)
    }
  }
}

fn Leg.mirrored(self) -> (Conditions, Controls) {
  conditions = Conditions {
    ..@conditions(),
    wind_from: -F64(@wind_from),
    current_toward: -F64(@current_toward),
  }

  var controls = Controls { ..@controls(), rudder: -F64(@rudder) }
  for edit trim in controls.trims {
    trim.hold = match trim.hold {
      :free => :free
      :to_port => :to_starboard
      :to_starboard => :to_port
    }
  }

  (conditions, controls)
}

test "she sails the same on either tack" (legs: [Leg; 4], heading: Degrees) {
  var boat = launch(under_way(F64(heading) + 0.37, 1.5))
  var image = launch(under_way(-F64(heading) - 0.37, 1.5))
  for leg in legs {
    a = boat.advance(leg.conditions(), leg.controls(), 0.25).motion
    (conditions, controls) = leg.mirrored()
    b = image.advance(conditions, controls, 0.25).motion
    expect (a.position - vec2(-b.position.x, b.position.y)).length() < 1e-6
    expect within_half_turn(a.heading + b.heading).abs() < 1e-6
  }
}

// A main, a staysail and a jib, which share no number and no table.
fn cutter_rig() -> List<Sail> {
  var sails = samples.sails()
  sails.push(Sail { ..sails[1], area: 5.0, pivot_ahead: 5.5, center_aft: 0.9, center_height: 5.0 })
  for i, edit sail in sails {
    sail.luff_angle += 4.0 * F64(i)
    for edit row in sail.coefficients { row.drag += 0.1 * F64(i) }
  }

  sails
}

test "each sail goes by its own table and trim, in whatever order they're listed" (
  leg: Leg,
  settings: [Setting; 3],
  heading: Degrees,
) {
  (conditions, trims) = (leg.conditions(), settings.map(it => it.trim()))
  start = under_way(F64(heading) + 0.37, 1.5)
  var boat = Boat.new(Design { ..design, sails: cutter_rig() }, open_sea, start)
  var other = Boat.new(Design { ..design, sails: cutter_rig().reversed() }, open_sea, start)
  a = boat.advance(conditions, Controls { trims }, 0.1).motion
  b = other.advance(conditions, Controls { trims: trims.reversed() }, 0.1).motion

  expect (a.velocity - b.velocity).length() < 1e-9 and a.turn_rate.is_near(b.turn_rate, 1e-9)
  for i, sail in other.sails().reversed() {
    expect (sail.force - boat.sails()[i].force).length() < 1e-6
    expect sail.flapping.is_near(boat.sails()[i].flapping, 1e-9)
  }
}

type FrameRate = Int where 1 <= it <= 1000

test "at any frame rates, her clock and her place are within a step of the game's time" (
  rates: [FrameRate; 3],
) {
  controls = sheeted(45.0)
  var framed = launch(under_way(90.0, 2.0)), whole = copy framed, total = 0.0
  for rate in rates {
    for _ in 0..min(5 * rate, 999) {
      total += 1.0 / F64(rate)
      expect framed.advance(breeze, controls, 1.0 / F64(rate)).time.is_near(total, 0.005)
    }
  }

  (a, b) = (framed.advance(breeze, controls, 0.0), whole.advance(breeze, controls, total))
  step = max(a.speed_over_ground, b.speed_over_ground) * 0.005
  expect (a.motion.position - b.motion.position).length() <= step + 1e-9
}

test "in a flat calm, no work at the sheets or the tiller gets her moving" (legs: List<Leg>) {
  var boat = launch(under_way(30.0, 0.0))
  for leg in legs {
    expect boat.advance(calm, leg.controls(), 0.1).motion == under_way(30.0, 0.0)
  }
}

// A panic would end the game, so even an absurd boat has to be sailed or refused.
test "any boat whose numbers are in range sails or runs away" (picks: [Bool; 13], leg: Leg) {
  lows = [50.0, 1.0, 0.0, 0.0, -100.0, 0.0, 0.0, 1e-300, 1e-300, 0.0, -100.0, 0.0, 0.0]
  highs = [1e7, 100.0, 1.0, 1e4, 100.0, 1e4, 1e4, 50.0, 1e9, 1e4, 100.0, 100.0, 90.0]
  n = List.filled_by(13, i => if picks[i] { highs[i] } else { lows[i] })

  hull = Hull {
    mass: n[0],
    length: n[1],
    draft: n[2],
    keel_area: n[3],
    keel_ahead: n[4],
    rudder_area: n[5],
    windage_area: n[6],
    resistance: [
      ResistanceRow { speed: 0.0, force: 0.0 },
      ResistanceRow { speed: n[7], force: n[8] },
    ],
  }

  sail = Sail {
    ..samples.mainsail(),
    area: n[9],
    pivot_ahead: n[10],
    center_aft: n[11],
    center_height: n[11],
    luff_angle: n[12],
  }

  var boat = Boat.new(Design { hull, sails: [sail, samples.mainsail()] }, pool, under_way(0.0, 0.4))
  _ = boat.advance(leg.conditions(), leg.controls(), 0.2) catch :runaway {}

  report = boat.advance(leg.conditions(), leg.controls(), 0.0)
  expect report.motion.position.is_finite() and report.headway.is_finite()
  expect boat.sails().all(state => state.force.is_finite() and 0.0 <= state.flapping <= 1.0)
}

// Returns a size from `low` to `high`. Each power of ten is as likely as any other.
fn any_size(edit rng: random.Rng, low: F64, high: F64) -> F64 {
  low * (high / low).pow(rng.float())
}

fn any_design(edit rng: random.Rng) -> Design {
  hull = Hull {
    ..samples.hull(),
    mass: any_size(edit rng, 50.0, 1e4),
    length: any_size(edit rng, 1.0, 20.0),
    keel_area: any_size(edit rng, 1e-6, 10.0),
    rudder_area: any_size(edit rng, 1e-6, 1.0),
    windage_area: any_size(edit rng, 0.01, 1e4),
  }

  var sails = samples.sails()
  for edit sail in sails {
    sail.area = any_size(edit rng, 1.0, 1e4)
    sail.center_aft = any_size(edit rng, 0.5, 20.0)
  }

  Design { hull, sails }
}

// The air moves with the water, so there's nothing to drive her.
test "whatever her tables and trim, no step that she takes in still air adds to her energy" (
  seed: u32,
  leg: Leg,
  turn_rate: Helm,
) {
  var rng = random.new(seed)
  current = leg.conditions().current()
  for _ in 0..50 {
    tables = any_design(edit rng)
    start = Motion { ..under_way(0.0, any_size(edit rng, 0.001, 10.0)), turn_rate: F64(turn_rate) }
    var boat = Boat.new(tables, open_sea, carried(start, current))
    var before = energy(tables.hull, start)
    for _ in 0..10 {
      report = boat.advance(in_a_tide(calm, current), leg.controls(), 0.005) catch :runaway {
        break
      }

      after = energy(tables.hull, report.motion, current)
      expect after <= before + 1e-8
      before = after
    }
  }
}
