// A 25-foot sloop for the tests.

import vectors { vec2 }

import ./hull { Hull, ResistanceRow }
import ./motion { Motion, direction }

pub fn hull() -> Hull {
  rows = [
    (0.0, 0.0),
    (0.5, 20.0),
    (1.0, 65.0),
    (2.0, 260.0),
    (2.5, 480.0),
    (3.0, 1050.0),
    (3.5, 2600.0),
  ]

  Hull {
    mass: 3600.0,
    length: 7.6,
    keel_area: 6.0,
    keel_ahead: 0.2,
    rudder_area: 0.55,
    resistance: rows.map(((speed, force)) => ResistanceRow { speed, force }),
  }
}

// A boat at the origin that's going where she points.
pub fn under_way(heading: F64, speed: F64) -> Motion {
  Motion { position: vec2(0.0, 0.0), heading, velocity: direction(heading) * speed, turn_rate: 0.0 }
}
