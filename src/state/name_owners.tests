// An approval's frame, the name that it saved, and the frame that should own "Vise" after it.
const older_history: List<(Text, Name?, Text)> = [
  ("g54", none, "g54"),
  ("g59", "vise", "g59"),
  ("g59", "G59", "g59"),
  ("g54", none, "g54"),
  ("g59", none, "g54"),
  ("g59", "VISE\u{2800}", "g59"),
  ("g54", "Vise", "g54"),
]

test "in older data, a name belongs to the frame in the history's latest line that has it" {
  var state = sample()
  state.former_owners.clear()
  state.frames.put(g54, Frame { ..state.frame(g54), first_name: "Vise" })
  for i, (frame_id, frame_name, owner) in older_history {
    change = FrameChange { ..change_of_x(1), frame_name }
    status = Status.approved(Signature { ..signature("bo"), id: "{i}" })

    // They were proposed in the opposite order.
    state.proposals.put("old {9 - i}", Proposal { ..from_ann([(frame_id, change)]), status })
    for key in [g54, g59] {
      expect state.is_anothers_name(key, state.frame(key), "Vise") == (key.1 != owner)
    }
  }
}
