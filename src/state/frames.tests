test "of two older frames that look alike, either may keep its name or take a free one" {
  var state = sample(), tx = saved_state.fake_tx(account("boss").id, now, Role.admin.rank)
  state.frames.put(g59, Frame { name: "G54\u{200b}" })
  state.rename_frame(edit tx, g54, "G54")
  expect state.rename_frame(edit tx, g54, "g54") fails error.Error { status: 409, .. }
  state.rename_frame(edit tx, g59, "G59")
  expect [g54, g59].map(key => Text(state.frame(key).name)) == ["G54", "G59"]
}
