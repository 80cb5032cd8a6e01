import ../tests/helpers/samples

test "resistance follows the table, and then the square of the speed" {
  hull = samples.hull()
  expect hull.resistance_at(0.0) == 0.0
  expect hull.resistance_at(1.0) == 65.0
  expect hull.resistance_at(1.5) == 162.5
  expect hull.resistance_at(3.5) == 2600.0
  expect hull.resistance_at(7.0) == 10400.0
}

test "a resistance table that's short, unsorted or not from rest is refused" {
  rows = each<List<(F64, F64)>>(
    [],
    [(0.0, 0.0)],
    [(1.0, 5.0), (2.0, 9.0)],
    [(0.0, 5.0), (2.0, 9.0)],
    [(0.0, 0.0), (2.0, 0.0)],
    [(0.0, 0.0), (2.0, 9.0), (1.0, 5.0)],
    [(0.0, 0.0), (1.0, 5.0), (1.0, 9.0)],
  )

  resistance = rows.map(((speed, force)) => ResistanceRow { speed, force })
  expect Hull { ..samples.hull(), resistance }.check() fails :bad_resistance_table
}
