// A 25-foot sloop for the tests, with the waters, weather and controls that they share.

import vectors { vec2 }

import ../../sloop { Design, Harbor }
import ../../src/chart { Chart }
import ../../src/conditions { Conditions }
import ../../src/controls { Controls }
import ../../src/hull { Hull, ResistanceRow }
import ../../src/mooring { Mooring }
import ../../src/motion { Motion, Vector, direction }
import ../../src/sail { Sail, SailRow, Trim }

// Boats

pub fn hull() -> Hull {
  rows = [
    (0.0, 0.0),
    (0.5, 20.0),
    (1.0, 65.0),
    (2.0, 260.0),
    (2.5, 480.0),
    (3.0, 1050.0),
    (3.5, 2600.0),
  ]

  Hull {
    mass: 3600.0,
    length: 7.6,
    draft: 1.4,
    keel_area: 6.0,
    keel_ahead: 0.5,
    rudder_area: 0.65,
    windage_area: 2.5,
    resistance: rows.map(((speed, force)) => ResistanceRow { speed, force }),
  }
}

fn canvas() -> List<SailRow> {
  rows = [
    (0.0, 0.0, 0.08),
    (5.0, 0.1, 0.08),
    (15.0, 0.95, 0.15),
    (25.0, 1.3, 0.3),
    (35.0, 1.25, 0.5),
    (60.0, 0.75, 0.95),
    (90.0, 0.0, 1.2),
    (135.0, -0.7, 0.7),
    (180.0, 0.0, 0.1),
  ]
  rows.map(((attack, lift, drag)) => SailRow { attack, lift, drag })
}

pub fn mainsail() -> Sail {
  Sail {
    area: 22.0,
    pivot_ahead: 1.3,
    center_aft: 2.2,
    center_height: 4.5,
    luff_angle: 12.0,
    coefficients: canvas(),
  }
}

// The mainsail, and then the jib.
pub fn sails() -> List<Sail> {
  [
    mainsail(),
    Sail { ..mainsail(), area: 8.0, pivot_ahead: 4.2, center_aft: 1.1, center_height: 3.2 },
  ]
}

pub const design = Design { hull: hull(), sails: sails() }

// She's so heavy that she keeps her way and her swing, whatever the wind does.
pub const barge = Design { ..design, hull: Hull { ..hull(), mass: 1e7 } }

// A hull that the air has no hold on, for the tests of what the water does alone.
pub fn sleek_hull() -> Hull { Hull { ..hull(), windage_area: 0.0 } }

// Waters

pub const deep_water = Chart { southwest: vec2(0.0, 0.0), spacing: 1.0, columns: 1, depths: [20.0] }

// The bottom rises to the north, and is as deep as she draws at y = 20.
pub const shoal = Chart { southwest: vec2(0.0, 0.0), spacing: 40.0, columns: 1, depths: [2.8, 0.0] }

// It takes 0.4 m of tide to float her here.
pub const flat = Chart { ..shoal, depths: [1.0] }

// The cove of hosts/c/old_sloop.h, whose edges are 200 m from the origin.
pub const cove = Chart {
  southwest: vec2(-200.0, -200.0),
  spacing: 100.0,
  columns: 5,
  depths: [
    [12.0, 12.0, 12.0, 12.0, 12.0],
    [10.0, 10.0, 10.0, 9.0, 6.0],
    [8.0, 8.0, 8.0, 6.0, -1.0],
    [4.0, 5.0, 5.0, 4.0, 2.0],
    [-2.0, -1.0, -1.0, -2.0, -3.0],
  ].flat_map(row => copy row[..]),
}

pub const sample_mooring = Mooring { position: vec2(0.0, 30.0), reach: 2.0, speed_limit: 0.5 }
pub const open_sea = Harbor { chart: deep_water, mooring: sample_mooring }

// A pool that's small enough for a short voyage to find both the bank and the buoy.
pub const pool = Harbor {
  chart: Chart {
    southwest: vec2(-20.0, -20.0),
    spacing: 20.0,
    columns: 3,
    depths: [0.0, 0.0, 0.0, 0.0, 5.0, 5.0, 0.0, 0.0, 0.0],
  },
  mooring: Mooring { position: vec2(0.0, 6.0), reach: 2.0, speed_limit: 0.5 },
}

// Weather

pub fn breeze_from(wind_from: F64) -> Conditions { Conditions { wind_from, wind_speed: 6.0 } }

pub const breeze = breeze_from(0.0)
pub const calm = Conditions {}

// Returns the weather in which the water moves at a velocity, and the air moves with it. So the
// wind over the water is the one that `still` has.
pub fn in_a_tide(still: Conditions, current: Vector) -> Conditions {
  upwind = direction(still.wind_from) * still.wind_speed - current
  Conditions {
    wind_from: upwind.x.atan2(upwind.y).to_degrees(),
    wind_speed: upwind.length(),
    current_toward: current.x.atan2(current.y).to_degrees(),
    current_speed: current.length(),
    tide_height: still.tide_height,
  }
}

// Controls. The rudder is amidships, and the crew stands by unless they're given an order.

pub fn sheeted(sheet: F64) -> Controls { Controls { trims: [Trim { sheet }, Trim { sheet }] } }

pub const sheets_free = sheeted(90.0)
pub const lowered = Controls { trims: List.filled(2, Trim { sheet: 0.0, hoist: 0.0 }) }

pub fn picking_up(controls: Controls) -> Controls { Controls { ..controls, foredeck: :pick_up } }
pub fn casting_off(controls: Controls) -> Controls { Controls { ..controls, foredeck: :cast_off } }

// Motions

// A boat at the origin that's going where she points.
pub fn under_way(heading: F64, speed: F64) -> Motion {
  Motion { position: vec2(0.0, 0.0), heading, velocity: direction(heading) * speed, turn_rate: 0.0 }
}

// Returns the same motion through the water, when that water moves at a velocity.
pub fn carried(motion: Motion, current: Vector) -> Motion {
  Motion { ..motion, velocity: motion.velocity + current }
}

// Returns her energy through water that moves at a velocity.
pub fn energy(hull: Hull, motion: Motion, current: Vector = vec2(0.0, 0.0)) -> F64 {
  (speed, turn) = ((motion.velocity - current).length(), motion.turn_rate.to_radians())
  0.5 * (hull.mass * speed.powi(2) + hull.inertia() * turn.powi(2))
}
