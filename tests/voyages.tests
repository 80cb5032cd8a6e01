// Generated voyages, checked through the public calls alone.

import vectors { vec2 }

import ../sloop { Boat, Design }
import ../src/conditions { Conditions }
import ../src/controls { Controls }
import ../src/motion { within_half_turn }
import ../src/sail { Sail }
import ./helpers/boats { events, launch, logged }
import ./helpers/drawn { Degrees, Leg, Setting, Tide, percent_of }
import ./helpers/samples { breeze, carried, design, in_a_tide, open_sea, pool, sheeted, under_way }

test "in any weather, the frame rate changes neither the track nor the log" (legs: [Leg; 4]) {
  var whole = Boat.new(design, pool, under_way(0.0, 0.4)), framed = copy whole
  for leg in legs {
    (conditions, controls) = (leg.conditions(), leg.controls())
    for seconds in [0.0167, 0.0003, 0.0, 0.983] {
      _ = framed.advance(conditions, controls, seconds)
    }

    expect framed.advance(conditions, controls, 1.0) == whole.advance(conditions, controls, 2.0)
    expect framed.log() == whole.log() and framed.sails() == whole.sails()
  }
}

test "in any weather, the log agrees with the report" (legs: [Leg; 4]) {
  var boat = Boat.new(design, pool, under_way(0.0, 0.4))
  for leg in legs {
    report = boat.advance(leg.conditions(), leg.controls(), 3.0)
    log = events(boat)
    groundings = log.count(it => it == :ran_aground) - log.count(it => it == :floated_off)
    catches = log.count(it => it == :caught_mooring) - log.count(it => it == :cast_off)
    expect groundings == if report.is_aground { 1 } else { 0 }
    expect catches == if report.is_moored { 1 } else { 0 }
    expect report.clearance >= 0.0 or report.is_aground
    expect boat.log().all(entry => entry.event != :caught_mooring or entry.speed_over_ground < 0.5)
  }
}

// A boat that's afloat can't tell that the water and the air are both moving.
test "a steady tide carries her along, and changes nothing else" (
  legs: [Leg; 4],
  heading: Degrees,
  tide: Tide,
) {
  // The fraction keeps her off the exact angles at which a rounding error would swing a boom.
  start = under_way(F64(heading) + 0.37, 1.5)
  current = tide.current()
  var still = launch(start)
  var swept = launch(carried(start, current))
  for leg in legs {
    wind = Conditions { wind_from: F64(leg.wind_from), wind_speed: percent_of(leg.wind, 12.0) }
    controls = Controls { ..leg.controls(), foredeck: :stand_by }
    a = still.advance(wind, controls, 1.0)
    b = swept.advance(in_a_tide(wind, current), controls, 1.0)

    expect (b.motion.position - a.motion.position - current * a.time).length() < 1e-6
    expect within_half_turn(b.motion.heading - a.motion.heading).abs() < 1e-6
    expect b.headway.is_near(a.headway, 1e-6) and b.is_in_irons == a.is_in_irons
    expect logged(swept) == logged(still)
    for i, sail in swept.sails() {
      expect (sail.force - still.sails()[i].force).length() < 1e-3
      expect sail.flapping.is_near(still.sails()[i].flapping, 1e-6)
    }
  }
}

fn Leg.mirrored(self) -> (Conditions, Controls) {
  conditions = Conditions {
    ..@conditions(),
    wind_from: -F64(@wind_from),
    current_toward: -F64(@current_toward),
  }

  var controls = Controls { ..@controls(), rudder: -F64(@rudder) }
  for edit trim in controls.trims {
    trim.hold = match trim.hold {
      :free => :free
      :to_port => :to_starboard
      :to_starboard => :to_port
    }
  }

  (conditions, controls)
}

test "she sails the same on either tack" (legs: [Leg; 4], heading: Degrees) {
  var boat = launch(under_way(F64(heading) + 0.37, 1.5))
  var image = launch(under_way(-F64(heading) - 0.37, 1.5))
  for leg in legs {
    a = boat.advance(leg.conditions(), leg.controls(), 0.25).motion
    (conditions, controls) = leg.mirrored()
    b = image.advance(conditions, controls, 0.25).motion
    expect (a.position - vec2(-b.position.x, b.position.y)).length() < 1e-6
    expect within_half_turn(a.heading + b.heading).abs() < 1e-6
  }
}

// A main, a staysail and a jib, which share no number and no table.
fn cutter_rig() -> List<Sail> {
  var sails = samples.sails()
  sails.push(Sail { ..sails[1], area: 5.0, pivot_ahead: 5.5, center_aft: 0.9, center_height: 5.0 })
  for i, edit sail in sails {
    sail.luff_angle += 4.0 * F64(i)
    for edit row in sail.coefficients { row.drag += 0.1 * F64(i) }
  }

  sails
}

test "each sail goes by its own table and trim, in whatever order they're listed" (
  leg: Leg,
  settings: [Setting; 3],
  heading: Degrees,
) {
  (conditions, trims) = (leg.conditions(), settings.map(it => it.trim()))
  start = under_way(F64(heading) + 0.37, 1.5)
  var boat = Boat.new(Design { ..design, sails: cutter_rig() }, open_sea, start)
  var other = Boat.new(Design { ..design, sails: cutter_rig().reversed() }, open_sea, start)
  a = boat.advance(conditions, Controls { trims }, 0.1).motion
  b = other.advance(conditions, Controls { trims: trims.reversed() }, 0.1).motion

  expect (a.velocity - b.velocity).length() < 1e-9 and a.turn_rate.is_near(b.turn_rate, 1e-9)
  for i, sail in other.sails().reversed() {
    expect (sail.force - boat.sails()[i].force).length() < 1e-6
    expect sail.flapping.is_near(boat.sails()[i].flapping, 1e-9)
  }
}

type FrameRate = Int where 1 <= it <= 1000

test "at any frame rates, her clock and her place are within a step of the game's time" (
  rates: [FrameRate; 3],
) {
  controls = sheeted(45.0)
  var framed = launch(under_way(90.0, 2.0)), whole = copy framed, total = 0.0
  for rate in rates {
    for _ in 0..min(5 * rate, 999) {
      total += 1.0 / F64(rate)
      expect framed.advance(breeze, controls, 1.0 / F64(rate)).time.is_near(total, 0.005)
    }
  }

  (a, b) = (framed.advance(breeze, controls, 0.0), whole.advance(breeze, controls, total))
  step = max(a.speed_over_ground, b.speed_over_ground) * 0.005
  expect (a.motion.position - b.motion.position).length() <= step + 1e-9
}
