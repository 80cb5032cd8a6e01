import ../tests/helpers/samples

// Sets the mainsail in a wind of 5 m/s that comes from an angle off the bow.
fn main_in(wind_angle: F64, trim: Trim) -> SailState {
  samples.mainsail().set_in(direction(wind_angle) * -5.0, trim, boom_side: none)
}

test "on a beam wind, lift drives her ahead and drag pushes her to leeward" {
  state = main_in(90.0, Trim { sheet: 65.0 })
  newtons = 0.5 * 1.225 * 22.0 * 25.0
  expect state.wind_angle.is_near(90.0, 1e-9) and state.wind_speed.is_near(5.0, 1e-9)
  expect state.boom_angle == -65.0 and state.flapping == 0.0
  expect state.force.y.is_near(1.3 * newtons, 1e-6) and state.force.x.is_near(-0.3 * newtons, 1e-6)
}

test "a sail that's eased too far flaps, and then streams without driving" {
  expect main_in(50.0, Trim { sheet: 44.0 }).flapping.is_near(0.5, 1e-9)

  loose = main_in(50.0, Trim { sheet: 80.0 })
  expect loose.flapping == 1.0 and loose.boom_angle.is_near(-50.0, 1e-9) and loose.force.y < 0.0
}

test "a sail flaps by its own luff angle" {
  (luff_angle, flapping) = each((0.0, 0.0), (5.0, 0.0), (24.0, 0.75))
  sail = Sail { ..samples.mainsail(), luff_angle }
  state = sail.set_in(direction(50.0) * -5.0, Trim { sheet: 44.0 }, boom_side: none)
  expect state.flapping.is_near(flapping, 1e-9)
}

test "no sheet can stop a sail from flapping head to wind" {
  expect main_in(0.0, Trim { sheet: each(0.0, 20.0, 90.0) }).flapping == 1.0
}

test "a sail that's lowered or becalmed neither flaps nor pulls" {
  lowered = main_in(0.0, Trim { sheet: 20.0, hoist: 0.0 })
  becalmed = samples.mainsail().set_in(vec2(0.0, 0.0), Trim { sheet: 20.0 }, boom_side: none)
  for state in [lowered, becalmed] { expect state.flapping == 0.0 and state.force.length() == 0.0 }
}

test "any scrap of sail flaps in 0.1 m/s of wind, and none does in less" {
  (speed, hoist) = (each(0.099, 0.101), each(0.01, 1.0))
  state = samples.mainsail().set_in(vec2(0.0, -speed), Trim { sheet: 20.0, hoist }, boom_side: none)
  expect state.flapping == if speed > 0.1 { 1.0 } else { 0.0 }
}

test "a sail flaps when it's edge on to a wind from astern, too" {
  expect main_in(174.0, Trim { sheet: 0.0 }).flapping.is_near(0.5, 1e-9)
  expect main_in(167.0, Trim { sheet: 0.0 }).flapping == 0.0
}

test "a reefed sail pulls by how much of it is set" {
  (full, reefed) = (Trim { sheet: 65.0 }, Trim { sheet: 65.0, hoist: 0.25 })
  expect (main_in(90.0, reefed).force * 4.0 - main_in(90.0, full).force).length() < 1e-9
}

test "a boom that's held out against the wind pushes her astern" {
  state = main_in(0.0, Trim { sheet: 80.0, hold: each(Hold.to_port, Hold.to_starboard) })
  expect state.flapping == 0.0 and state.force.y < -300.0
}

type WindAngle = F64 where 0.0 <= it <= 179.0
type Sheet = F64 where 0.0 <= it <= 90.0

test "a sail sets the same on either tack" (wind_angle: WindAngle, sheet: Sheet) {
  starboard = main_in(wind_angle, Trim { sheet }).force
  port = main_in(-wind_angle, Trim { sheet }).force
  expect port.x.is_near(-starboard.x, 1e-6) and port.y.is_near(starboard.y, 1e-6)
}

test "a sail table that's short, unsorted or lifts edge on is refused" {
  rows = each<List<(F64, F64)>>(
    [],
    [(0.0, 0.0)],
    [(0.0, 0.0), (90.0, 0.0)],
    [(0.0, 0.5), (180.0, 0.0)],
    [(0.0, 0.0), (60.0, 1.0), (30.0, 1.0), (180.0, 0.0)],
    [(0.0, 0.0), (F64.nan(), 1.0), (180.0, 0.0)],
  )

  coefficients = rows.map(((attack, lift)) => SailRow { attack, lift, drag: 0.1 })
  expect Sail { ..samples.mainsail(), coefficients }.check() fails :bad_sail_table
}
