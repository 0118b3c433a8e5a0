// Who owns a frame's name. It belongs to the last frame of its machine that had offsets while so
// named, and `State.former_owners` has that frame once it's been renamed.
part of state

// The machine's id, and a name's `appearance`. These are saved, so a change to that function needs
// a new version of the keys of `State.former_owners`.
pub type NameKey = (Text, Text)

// For a frame that's about to give up its name.
fn State.record_former_owner(edit self, key: FrameKey, frame: Frame) {
  if not frame.offsets.is_empty() { @former_owners.put((key.0, appearance(frame.name)), key.1) }
}

fn State.require_not_anothers_name(self, key: FrameKey, frame: Frame, name: Str) {
  if @is_anothers_name(key, frame, name) {
    fail error.conflict(
      "That name last stood for another frame's offsets, so giving it to this frame would change them with no approval."
    )
  }
}

// Whether this free name would put the frame's offsets where another frame's last stood.
fn State.is_anothers_name(self, key: FrameKey, frame: Frame, name: Str) -> Bool {
  wanted: NameKey = (key.0, appearance(name))
  if frame.offsets.is_empty() or wanted.1 == appearance(frame.name) { return false }

  // Earlier builds kept no former owners.
  owner = @former_owners.get(wanted) else @last_in_history(wanted)
  owner is not none and owner != key.1
}

// The own id of the frame in the latest line of the history that has this name, which is free.
fn State.last_in_history(self, name: NameKey) -> Text? {
  var latest = @proposals.all_by(it => it.named).under(name).reversed().limit(1).values()
  for key in @frames.all_with_key(it => it.first_name, name).keys() {
    latest.append(@proposals.all_by(it => it.unnamed).under(key.1).reversed().limit(1).values())
  }

  proposal = try latest.max_by(it => it.approver().id)
  proposal.frames.keys().last_where(id => appearance(@name_in(proposal, id)) == name.1)
}

// Indexes an approved proposal's lines for `last_in_history`.
fn add_line_keys(
  edit named: store.Index<(Text, Text, Text)>,
  edit unnamed: store.Index<(Text, Text)>,
  proposal: Proposal,
  approver: Signature,
) {
  for frame_id, change in proposal.frames {
    match change.frame_name {
      some(name) => named.add((proposal.machine_id, appearance(name), approver.id))
      none => unnamed.add((frame_id, approver.id))
    }
  }
}
