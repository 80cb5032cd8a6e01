// Shots at the mooring: their verdicts, and the failed tacks that they excuse.

import random

import ../sloop { Report }
import ../src/chart { Chart }
import ../src/conditions { Conditions }
import ../src/controls { Controls }
import ../src/motion { Vector, direction }
import ../src/shots { Fix, Verdict }
import ./helpers/boats { bound_for, events, logged }
import ./helpers/drawn { any_helm_and_order, any_outing }
import ./helpers/samples { breeze, breeze_from, calm, picking_up, sheets_free, shoal, under_way }
import ./helpers/shooting { after_shifts, expect_shot, shoot }

// Verdicts

test "a good shot is caught, and a second call changes nothing" {
  var boat = bound_for(0.0, 36.0)
  if each(false, true) {
    boat.call_shot()
    _ = boat.advance(breeze, picking_up(sheets_free), 10.0)
  }

  shot = shoot(edit boat)
  expect_shot(shot, :caught, 31.715, nearest: 2.0)
  expect shot.nearest.speed_over_ground.is_near(0.31, 0.01)
  expect shot.call == Fix {
    time: 0.0,
    motion: under_way(0.0, 2.0),
    speed_over_ground: 2.0,
    distance: 32.2,
    bearing: 0.0,
  }

  expect boat.call_shot() fails :moored_or_aground
  expect boat.forecast(breeze, sheets_free.trims) fails :moored_or_aground
}

test "the same shot is untried if the crew stands by" {
  var boat = bound_for(0.0, 36.0)
  shot = shoot(edit boat, controls: sheets_free)
  expect_shot(shot, :untried, 61.41, nearest: 0.12)
  expect shot.nearest.time == 44.28
}

test "overrunning the buoy is too fast, and the log still has its miss" {
  var boat = bound_for(0.0, 25.0)
  shot = shoot(edit boat)
  expect_shot(shot, :too_fast, 19.66, nearest: 0.0)
  expect shot.nearest.time == 15.83 and shot.nearest.speed_over_ground.is_near(0.865, 0.01)
  expect logged(boat) == [(:missed_mooring, 19.66)]
  expect boat.log()[0].speed_over_ground.is_near(0.705, 0.01)
}

test "a fair tide makes a good shot too fast" {
  var boat = bound_for(0.0, 36.0)
  expect_shot(shoot(edit boat, Conditions { ..breeze, current_speed: 0.5 }), :too_fast, 29.165)
}

test "stopping with the buoy still ahead is short" {
  var boat = bound_for(0.0, 45.0)
  shot = shoot(edit boat)
  expect_shot(shot, :short, 54.145, nearest: 9.12)
  expect shot.nearest.time == 44.28
}

test "passing the buoy on either side is wide" {
  (x, bearing) = each((5.0, 90.0), (-5.0, 270.0))
  var boat = bound_for(x, 20.0)
  shot = shoot(edit boat)
  expect_shot(shot, :wide, 13.975, nearest: 5.0)
  expect shot.nearest.time == 10.755 and shot.nearest.speed_over_ground.is_near(1.12, 0.01)
  expect shot.nearest.bearing.is_near(bearing, 0.1)
}

test "becalmed, she's short 300 seconds after the call" {
  var boat = bound_for(0.0, 36.0, under_way(0.0, 0.0))
  for end_time in [300.0, 600.0] {
    shot = shoot(edit boat, calm)
    expect_shot(shot, :short, end_time)
    expect shot.nearest == shot.call
  }
}

test "sailing away, she's short just after 30 seconds" {
  var boat = bound_for(0.0, 36.0, under_way(180.0, 2.0))
  expect_shot(shoot(edit boat), :short, 30.005)
}

test "a shot ends when she runs aground, and there's no other until she floats" {
  var boat = bound_for(0.0, 36.0, chart: shoal)
  expect_shot(shoot(edit boat), :aground, 10.755, nearest: 16.0)
  expect boat.call_shot() fails :moored_or_aground
  expect boat.forecast(breeze, sheets_free.trims) fails :moored_or_aground

  expect not boat.advance(
    Conditions { tide_height: 1.0 },
    picking_up(sheets_free),
    0.005,
  ).is_shooting
  expect boat.call_shot() succeeds
}

test "a shot is caught if she takes the ground and the buoy in the same step" {
  var boat = bound_for(0.0, 5.0, under_way(0.0, 2.0), Chart { ..shoal, depths: [1.0] })
  expect_shot(shoot(edit boat), :caught, 0.005)
  expect logged(boat) == [(:ran_aground, 0.005), (:caught_mooring, 0.005)]
}

test "a shot is given up at once, and a catch after that doesn't change it" {
  var boat = bound_for(0.0, 36.0)
  boat.give_up_shot()
  expect boat.shots().is_empty()

  boat.call_shot()
  expect boat.advance(breeze, picking_up(sheets_free), 0.0).is_shooting
  _ = boat.advance(breeze, picking_up(sheets_free), 2.003)
  for _ in 0..2 { boat.give_up_shot() }
  shot = boat.shots()[0]
  expect_shot(shot, :given_up, 2.0)
  expect not boat.advance(breeze, picking_up(sheets_free), 0.0).is_shooting
  expect boat.advance(breeze, picking_up(sheets_free), 60.0).is_moored and boat.shots() == [shot]
}

// Failed tacks

const two_luffs = [315.0, 0.0, 315.0, 0.0, 315.0]

test "sailing off after a shot isn't a failed tack, but the next luff is" {
  expect logged(after_shifts(two_luffs, none))
    == [(:failed_tack(:port), 2.005), (:failed_tack(:port), 4.005)]

  boat = after_shifts(two_luffs, (1, 2))
  expect boat.shots().map(shot => (shot.verdict, shot.end_time)) == [(:given_up, 2.0)]
  expect logged(boat) == [(:failed_tack(:port), 4.005)]
}

test "a tack is still logged, in a shot or after it" {
  expect logged(after_shifts([315.0, 0.0, 45.0], (1, each(2, 3)))) == [(:tacked(:starboard), 2.005)]
}

test "every luff in a shot is excused, though she sails between them" {
  expect logged(after_shifts(two_luffs, (0, 4))) == []
}

test "a shot of no length excuses a luff from before its call" {
  expect logged(after_shifts(two_luffs, (2, 2))) == [(:failed_tack(:port), 4.005)]
}

test "the excuse lasts until she's sailing after the shot's end, and no longer" {
  expect logged(after_shifts([315.0, 0.0, 0.0, 315.0], (0, 1))) == []
  expect logged(after_shifts([315.0, 315.0, 0.0, 315.0], (0, 1))) == [(:failed_tack(:port), 3.005)]
}

test "sailing in the step that ends a shot doesn't use up the excuse" {
  abeam = breeze_from(270.0)
  var boat = bound_for(0.0, 5.0)
  boat.call_shot()
  while boat.advance(abeam, sheets_free, 0.005).is_shooting {}
  for wind in [breeze, abeam] { _ = boat.advance(wind, sheets_free, 0.1) }
  expect logged(boat) == []

  for wind in [breeze, abeam] { _ = boat.advance(wind, sheets_free, 0.1) }
  expect events(boat) == [:failed_tack(:port)]
}

// Drawn voyages

// A slow model of the rules. It takes the report at the call and after each step so far, and
// returns the verdict that's due now, with the report at her nearest.
fn modeled_end(reports: [Report], buoy: Vector) -> (Verdict?, Report) {
  step = reports.size - 1
  (now, distances) = (reports[step], reports.map(it => it.distance_to_buoy))
  least = distances.min() else panic("there's a call")
  nearest = reports[distances.find(least) else panic("it's one of them")]
  if now.is_moored { return (:caught, nearest) }
  if now.is_aground { return (:aground, nearest) }

  has_left = step > 0
    and distances[step] > max(distances[step - 1], max(2.0, least) + 1.0)
    and (step > 6000 or any i in 1..step { distances[i] < distances[i - 1] })
  if not has_left and step < 60_000 { return (none, nearest) }

  in_reach = reports[1..].filter(it => it.distance_to_buoy <= 2.0)
  if in_reach.any(it => it.speed_over_ground < 0.5) { return (:untried, nearest) }
  if not in_reach.is_empty() { return (:too_fast, nearest) }

  lines =
    [reports[0], nearest].map(it => buoy - it.motion.position - direction(it.motion.heading) * 3.8)
  (if lines[0].dot(lines[1]) > lines[0].cross(lines[1]).abs() { :short } else { :wide }, nearest)
}

fn expect_fix(fix: Fix, report: Report, buoy: Vector) {
  expect (fix.time, fix.motion) == (report.time, report.motion)
  expect (fix.speed_over_ground, fix.distance)
    == (report.speed_over_ground, report.distance_to_buoy)
  bow = fix.motion.position + direction(fix.motion.heading) * 3.8
  expect (bow + direction(fix.bearing) * fix.distance - buoy).length() < 1e-9
  expect 0.0 <= fix.bearing < 360.0
}

test "however she's sailed, each shot ends once, when and as the rules say" (seed: u32) {
  var rng = random.new(seed)
  outing = any_outing(edit rng)
  var boat = outing.launch(), controls = sheets_free
  for _ in 0..6 {
    if not boat.shots().is_empty() and rng.below(3) == 0 { boat.try_again() }
    var reports: List<Report> = [boat.advance(outing.weather, controls, 0.0)]
    controls = any_helm_and_order(edit rng)
    if reports[0].is_moored or reports[0].is_aground {
      expect boat.call_shot() fails :moored_or_aground
      _ = boat.advance(outing.weather, Controls { ..controls, foredeck: :cast_off }, 0.5)
      continue
    }

    earlier = copy boat.shots()
    boat.call_shot()
    while reports.size <= 1200 and boat.shots().size == earlier.size {
      reports.push(boat.advance(outing.weather, controls, 0.005))
      expect reports.last()?.is_shooting == (modeled_end(reports, outing.buoy).0 is none)
    }

    boat.give_up_shot()
    shot = boat.shots()[earlier.size]
    (verdict, nearest) = modeled_end(reports, outing.buoy)
    expect boat.shots() == earlier + [shot]
    expect shot.verdict == (verdict else :given_up) and shot.end_time == reports.last()?.time
    expect_fix(shot.call, reports[0], outing.buoy)
    expect_fix(shot.nearest, nearest, outing.buoy)
  }
}

test "shots change neither her track nor her log, apart from failed tacks" (seed: u32) {
  var rng = random.new(seed)
  outing = any_outing(edit rng)
  var boat = outing.launch(), plain = outing.launch()
  for _ in 0..40 {
    match rng.below(5) {
      0 => boat.call_shot() catch :moored_or_aground {}
      1 => boat.give_up_shot()
      else => {}
    }

    weather = Conditions { ..outing.weather, wind_from: 360.0 * rng.float() }
    (controls, seconds) = (any_helm_and_order(edit rng), 0.3 * rng.float())
    expect Report { ..boat.advance(weather, controls, seconds), is_shooting: false }
      == plain.advance(weather, controls, seconds)
  }

  expect boat.log()
    == plain.log().filter(entry => entry.event is not :failed_tack(_) or boat.log().has(entry))
}
