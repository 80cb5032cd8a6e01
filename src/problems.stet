// What the library refuses, and why.

// The ranges are far wider than any sloop needs. They catch a NaN, an unset field or a wrong unit.
pub table Quantity | low: F64 | high: F64 | unit: Str {
  position         | -1e7     | 1e7       | "m"
  bearing          | -1e6     | 1e6       | "degrees"
  boat_speed       | 0.0      | 50.0      | "m/s"
  turn_rate        | -720.0   | 720.0     | "degrees/s"
  elapsed_time     | 0.0      | 3600.0    | "s"
  wind_speed       | 0.0      | 50.0      | "m/s"
  current_speed    | 0.0      | 10.0      | "m/s"
  tide_height      | -50.0    | 50.0      | "m"
  rudder_angle     | -90.0    | 90.0      | "degrees"
  mass             | 50.0     | 1e7       | "kg"
  length           | 1.0      | 100.0     | "m"
  area             | 0.0      | 1e4       | "square meters"
  place_aboard     | -100.0   | 100.0     | "m"
  resistance       | 0.0      | 1e9       | "N"
  draft            | 0.0      | 100.0     | "m"
  depth            | -1e4     | 2e4       | "m"
  spacing          | 0.1      | 1e7       | "m"
  reach            | 0.0      | 1000.0    | "m"
  size_of_rig      | 0.0      | 100.0     | "m"
  sail_angle       | 0.0      | 90.0      | "degrees"
  hoist            | 0.0      | 1.0       | "of the sail"
  lift             | -5.0     | 5.0       | "as a coefficient"
  drag             | 0.0      | 5.0       | "as a coefficient"
}

pub type Problem =
  | out_of_range(Quantity)
  | bad_resistance_table
  | bad_sail_table
  | bad_chart_shape
  | wrong_trim_count
  | runaway
  | moored_or_aground
  | no_shot_called

pub Problem is Shown {
  fn text(self) -> Text {
    match self {
      :out_of_range(it) => "{it.name} must be from {it.low} to {it.high} {it.unit}"
      :bad_resistance_table =>
        "a resistance table needs a row of zeros, then rows of rising speed and positive force"
      :bad_sail_table => "a sail table must rise from 0 to 180 degrees, with no lift at either end"
      :bad_chart_shape => "a chart needs at least one row of depths, and every row must be full"
      :wrong_trim_count => "the controls need one trim for each sail"
      :runaway => "the boat's motion left the range that can be simulated, so check her tables"
      :moored_or_aground => "she can't shoot for the mooring while she's moored or aground"
      :no_shot_called => "there's no shot to try again, since none has been called"
    }
  }
}

// Says what's wrong, in English.
export fn Problem.message(self) -> Text { "{self}" }

pub fn check(quantity: Quantity, value: F64) fails Problem {
  claim succeeds == (quantity.low <= value <= quantity.high)

  if not quantity.low <= value <= quantity.high { fail :out_of_range(quantity) }
}
