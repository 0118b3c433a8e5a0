// The frames that are kept of a draft which sets X of each of these.
fn kept_of(values: [(Text, Int)]) -> List<Text> {
  rows = Map.of(
    values,
    ((id, x)) => (id, drafts.Row { base_revision: 1, values: Map.of_pairs([(Axis.x, x)]) }),
  )
  sample().frame_changes("mill", Draft { rows, distances: Map(), reason: "Worn" }).keys()
}

test "a draft comes to the frames that it would change, in the table's order" {
  expect kept_of([("g59", 3), ("g54", 3)]) == ["g54", "g59"]
  expect kept_of([("g59", 3), ("g54", 1)]) == ["g59"]
  expect kept_of([("g59", 1), ("g54", 1)]) fails error.Error { status: 400, .. }
  expect kept_of([("g59", 11), ("g54", 3)]) fails error.Error { status: 400, .. }
  expect kept_of([("g58", 3), ("g54", 3)]) fails error.Error { status: 404, .. }
}
