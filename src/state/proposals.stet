// Proposals as they're saved, and the ways to find them.
part of state

// A proposal that its own proposer rejected is shown as withdrawn.
pub type Status = pending | approved(Signature) | rejected(Signature)

// What a proposal does to one frame. `old_offsets` and `frame_name` are the frame's at
// `base_revision`. Proposals from before frames could be renamed have no `frame_name`.
pub data FrameChange {
  base_revision: Int,
  old_offsets: Offsets,
  changes: Offsets,
  frame_name: Name? = none,
}

// What the frame was called when this change was proposed.
pub fn FrameChange.name_of(self, frame: Frame) -> Text { @frame_name else frame.original_name() }

pub const max_frames_per_proposal = 50

// By the frames' own ids, in the order that the machine's table had.
pub type FrameChanges = Map<Text, FrameChange> where 1 <= it.size <= max_frames_per_proposal

pub data Proposal {
  machine_id: Text,
  frames: FrameChanges,
  reason: Reason,
  proposer: Signature,
  status: Status = :pending,
}

pub fn Proposal.approver(self) -> Signature {
  :approved(signature) = @status else panic("the history has only approved proposals")
  signature
}

spec fn Proposal.change_at(self, key: FrameKey) -> FrameChange? {
  if key.0 == @machine_id { @frames.get(key.1) } else { none }
}

// A machine's history is its approved proposals themselves, so the two can't disagree.
pub data ProposalIndexes {
  pending: store.Index<Text>,
  pending_from: store.Index<Text>,
  pending_on: store.Index<(Text, Int)>,  // a frame's own id, and the revision that's proposed on
  history: store.Index<(Text, Text)>,

  // These two serve only `State.last_in_history`, which finds a name's owner in older data. They
  // order the lines of the history by the approver's signature too.
  named: store.Index<(Text, Text, Text)>,  // under a `NameKey`
  unnamed: store.Index<(Text, Text)>,  // under a frame's own id, if the line has no `frame_name`
}

pub ProposalIndexes is store.Indexes<Text, Proposal> {
  fn add_keys(edit self, id: Text, proposal: Proposal) {
    match proposal.status {
      :pending => {
        @pending.add(id)  // Ids sort by age.
        @pending_from.add(proposal.proposer.member_id)
        add_frame_keys(edit @pending_on, proposal)
      }
      :approved(approver) => {
        @history.add((proposal.machine_id, approver.id))
        add_line_keys(edit @named, edit @unnamed, proposal, approver)
      }
      :rejected(_) => {}
    }
  }
}

// With this loop or `add_line_keys`'s in `add_keys` itself, a proof couldn't tell what the other
// indexes hold.
fn add_frame_keys(edit index: store.Index<(Text, Int)>, proposal: Proposal) {
  for frame_id, change in proposal.frames { index.add((frame_id, change.base_revision)) }
}

// For an id that comes from a request, so it fails with 404.
pub fn State.proposal(self, id: Str) -> Proposal { error.found(@proposals.get(id)) }

pub fn State.machine_of(self, proposal: Proposal) -> Machine {
  @machines.get(proposal.machine_id) else panic("machines are never removed")
}

pub fn State.frame_of(self, proposal: Proposal, frame_id: Str) -> Frame {
  @frames.get((proposal.machine_id, frame_id)) else panic("frames are never removed")
}

// What the proposal calls one of its frames.
pub fn State.name_in(self, proposal: Proposal, frame_id: Str) -> Text {
  change = proposal.frames.get(frame_id) else panic("the frame is one of the proposal's")
  change.name_of(@frame_of(proposal, frame_id))
}

// One edited frame makes the whole proposal stale.
pub fn State.is_stale(self, proposal: Proposal) -> Bool {
  proposal.frames.any((id, change) => approval.is_stale(change, @frame_of(proposal, id)))
}

// The oldest pending proposals that include this frame and aren't stale, with their ids.
pub fn State.fresh_proposals(self, key: FrameKey, most: Int) -> List<(Text, Proposal)> {
  var found = List<(Text, Proposal)>()
  for row in @proposals.all_with_key(it => it.pending_on, (key.1, @frame(key).revision)) {
    if found.size == most { break }
    proposal = row.value()
    if not @is_stale(proposal) { found.push((row.key(), proposal)) }
  }

  found
}

pub type History = store.Iter<Text, Proposal, store.InMemory, store.ByIndex<(Text, Text)>>

// The machine's approved proposals, in the order of their approvals.
pub fn State.history(self, machine_id: Str) -> History {
  @proposals.all_by(it => it.history).under(machine_id)
}
