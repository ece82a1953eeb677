// Four cells in a row, where only those side by side are rivals.
fn row_of_four(installed: [Identity?]) -> Assignment {
  var rivals = CellGraph(4)
  for cell in 1..4 { rivals.link(cell - 1, cell) }
  Assignment(Constraints { rivals, installed, pool: [1, 2] })
}

test "giving an identity takes it from the cell's rivals, and from nobody else" {
  var row = row_of_four([none, none, none, 9])
  expect row.give(0, 1) == [] and row.give(2, 1) == []
  expect row.taken_around(1) == Set.of([u16(1)])
  expect row.give(1, 1) == [0, 2]
  expect row.identities == [none, 1, none, 9]
  expect row.unassigned() == [0, 2]
}

test "installed identities stay, even if they clash" {
  row = row_of_four([1, 1, none, 1])
  expect row.identities == [1, 1, none, 1]
  expect row.clashes() == [(0, 1)]
  expect row.constraints.rules_out(2, 1) and not row.constraints.rules_out(2, 2)
}
