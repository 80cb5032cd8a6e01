// What the generated tests draw, either as parameters or from a seed.

import random
import vectors { vec2 }

import ../../sloop { Boat }
import ../../src/conditions { Conditions }
import ../../src/controls { Controls }
import ../../src/mooring { Foredeck }
import ../../src/motion { Motion, Vector, direction }
import ../../src/sail { Hold, Trim }
import ./boats { bound_for }
import ./samples { breeze_from, calm, in_a_tide, sheeted, shoal, under_way }

pub type Degrees = Int where 0 <= it <= 359
pub type Percent = Int where 0 <= it <= 100
pub type Helm = Int where -90 <= it <= 90
pub type Rudder = F64 where -90.0 <= it <= 90.0

pub fn percent_of(percent: Percent, whole: F64) -> F64 { F64(percent) / 100.0 * whole }

// In tenths of a meter a second, so the tide runs at up to 19 knots.
pub type Drift = Int where -70 <= it <= 70

pub data Tide { east: Drift, north: Drift }

pub fn Tide.current(self) -> Vector { vec2(F64(@east), F64(@north)) / 10.0 }

pub data Setting { sheet: Percent, hoist: Percent, hold: Hold }

pub fn Setting.trim(self) -> Trim {
  Trim { sheet: percent_of(@sheet, 90.0), hoist: percent_of(@hoist, 1.0), hold: @hold }
}

pub data Leg {
  wind_from: Degrees,
  wind: Percent,
  current_toward: Degrees,
  current: Percent,
  tide: Percent,
  rudder: Helm,
  settings: [Setting; 2],
  foredeck: Foredeck,
}

// Up to a hurricane, against a tide of ten knots.
pub fn Leg.conditions(self) -> Conditions {
  Conditions {
    wind_from: F64(@wind_from),
    wind_speed: percent_of(@wind, 50.0),
    current_toward: F64(@current_toward),
    current_speed: percent_of(@current, 5.0),
    tide_height: percent_of(@tide, 3.0),
  }
}

pub fn Leg.controls(self) -> Controls {
  Controls { rudder: F64(@rudder), trims: @settings.map(it => it.trim()), foredeck: @foredeck }
}

pub fn any_weather(edit rng: random.Rng) -> Conditions {
  Conditions {
    wind_from: 360.0 * rng.float(),
    wind_speed: 10.0 * rng.float(),
    current_toward: 360.0 * rng.float(),
    current_speed: 2.0 * rng.float().powi(3),
  }
}

pub fn any_helm_and_trims(edit rng: random.Rng) -> Controls {
  trims = List.filled_by(2, _ => {
    Trim { sheet: 90.0 * rng.float(), hoist: rng.float(), hold: Hold.all[rng.below(3)] }
  })

  Controls { rudder: 60.0 * rng.float() - 30.0, trims }
}

pub fn any_helm_and_order(edit rng: random.Rng) -> Controls {
  Controls {
    ..sheeted(90.0 * rng.float()),
    rudder: 60.0 * rng.float() - 30.0,
    foredeck: Foredeck.all[rng.below(3)],
  }
}

// Returns where a wind comes from. It's often near her bow or her stern.
pub fn any_bearing(edit rng: random.Rng, heading: F64) -> F64 {
  spread = [10.0, 40.0, 180.0][rng.below(3)]
  heading + 180.0 * F64(rng.below(2)) + spread * (rng.float() - 0.5)
}

// The wind over the water stays the same, though the one over the ground doesn't.
pub fn in_any_tide(edit rng: random.Rng, still: Conditions) -> Conditions {
  in_a_tide(still, direction(360.0 * rng.float()) * rng.float())
}

// Returns the weather for a few steps.
pub fn any_winds(edit rng: random.Rng, heading: F64) -> List<Conditions> {
  List.filled_by(rng.below(8), _ => {
    still = if rng.below(5) == 0 { calm } else { breeze_from(any_bearing(edit rng, heading)) }
    in_any_tide(edit rng, still)
  })
}

// A buoy that's ahead of her or close by, in shifty light air and a tide, over the foot of the
// shoal.
pub data Outing { buoy: Vector, start: Motion, weather: Conditions }

pub fn any_outing(edit rng: random.Rng) -> Outing {
  start = under_way(360.0 * rng.float(), 0.2 + 1.8 * rng.float())
  buoy = direction(start.heading) * (12.0 * rng.float())
    + direction(360.0 * rng.float()) * (5.0 * rng.float())
  weather = Conditions {
    wind_from: 360.0 * rng.float(),
    wind_speed: 3.0 + 6.0 * rng.float(),
    current_toward: 360.0 * rng.float(),
    current_speed: 0.3 * rng.float(),
    tide_height: -rng.float(),
  }

  Outing { buoy, start, weather }
}

pub fn Outing.launch(self) -> Boat { bound_for(@buoy.x, @buoy.y, @start, shoal) }
