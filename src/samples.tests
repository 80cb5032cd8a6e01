// A 25-foot sloop for the tests.

import vectors { vec2 }

import ./chart { Chart }
import ./conditions { Conditions }
import ./controls { Controls }
import ./hull { Hull, ResistanceRow }
import ./mooring { Mooring }
import ./motion { Motion, Vector, direction }
import ./sail { Sail, SailRow, Trim }

pub fn hull() -> Hull {
  rows = [
    (0.0, 0.0),
    (0.5, 20.0),
    (1.0, 65.0),
    (2.0, 260.0),
    (2.5, 480.0),
    (3.0, 1050.0),
    (3.5, 2600.0),
  ]

  Hull {
    mass: 3600.0,
    length: 7.6,
    draft: 1.4,
    keel_area: 6.0,
    keel_ahead: 0.5,
    rudder_area: 0.65,
    windage_area: 2.5,
    resistance: rows.map(((speed, force)) => ResistanceRow { speed, force }),
  }
}

fn canvas() -> List<SailRow> {
  rows = [
    (0.0, 0.0, 0.08),
    (5.0, 0.1, 0.08),
    (15.0, 0.95, 0.15),
    (25.0, 1.3, 0.3),
    (35.0, 1.25, 0.5),
    (60.0, 0.75, 0.95),
    (90.0, 0.0, 1.2),
    (135.0, -0.7, 0.7),
    (180.0, 0.0, 0.1),
  ]
  rows.map(((attack, lift, drag)) => SailRow { attack, lift, drag })
}

pub fn mainsail() -> Sail {
  Sail {
    area: 22.0,
    pivot_ahead: 1.3,
    center_aft: 2.2,
    center_height: 4.5,
    luff_angle: 12.0,
    coefficients: canvas(),
  }
}

// The mainsail, and then the jib.
pub fn sails() -> List<Sail> {
  [
    mainsail(),
    Sail { ..mainsail(), area: 8.0, pivot_ahead: 4.2, center_aft: 1.1, center_height: 3.2 },
  ]
}

pub fn sheeted(sheet: F64) -> Controls { Controls { trims: [Trim { sheet }, Trim { sheet }] } }

pub fn lowered() -> Controls {
  Controls { trims: List.filled(2, Trim { sheet: 0.0, hoist: 0.0 }) }
}

pub fn deep_water() -> Chart {
  Chart { southwest: vec2(0.0, 0.0), spacing: 1.0, columns: 1, depths: [20.0] }
}

pub fn mooring() -> Mooring {
  Mooring { position: vec2(0.0, 30.0), reach: 2.0, speed_limit: 0.5 }
}

// A boat at the origin that's going where she points.
pub fn under_way(heading: F64, speed: F64) -> Motion {
  Motion { position: vec2(0.0, 0.0), heading, velocity: direction(heading) * speed, turn_rate: 0.0 }
}

// Returns the weather in which the water moves at a velocity, and the air moves with it. So the
// wind over the water is the one that `still` has.
pub fn in_a_tide(still: Conditions, current: Vector) -> Conditions {
  upwind = direction(still.wind_from) * still.wind_speed - current
  Conditions {
    wind_from: upwind.x.atan2(upwind.y).to_degrees(),
    wind_speed: upwind.length(),
    current_toward: current.x.atan2(current.y).to_degrees(),
    current_speed: current.length(),
    tide_height: still.tide_height,
  }
}

// Returns the same motion through the water, when that water moves at a velocity.
pub fn carried(motion: Motion, current: Vector) -> Motion {
  Motion { ..motion, velocity: motion.velocity + current }
}
