// The rules for writing a proposal, deciding on it and applying it.
part of rules

pub inline fn keep_for_proposals(before: State, after: State, edit tx: Tx) {
  on_base_revision = tx.keeps_rule(
    "an approval needs the revision that was proposed on",
    is_on_base_revision(before, after),
  )
  proved require on_base_revision

  only_by_approval = tx.keeps_rule(
    "a frame changes only by an approval or a rename",
    changes_only_by_approval_or_rename(before, after),
  )
  proved require only_by_approval

  two_technicians =
    tx.keeps_rule("a change takes two technicians", takes_two_technicians(before, after, tx))
  proved require two_technicians

  still_technician = tx.keeps_rule(
    "the proposer is still a technician at the approval",
    proposer_is_still_technician(before, after, tx),
  )
  proved require still_technician

  signed_truly = tx.keeps_rule(
    "a signature has its account's name and the time of the change",
    is_signed_truly(before, after, tx),
  )
  proved require signed_truly

  named_axes =
    tx.keeps_rule("an approval sets just the axes that it names", sets_named_axes(before, after))
  proved require named_axes

  from_frame =
    tx.keeps_rule("a proposal starts from the frame as it is", starts_from_frame(before, after))
  proved require from_frame

  decided_once =
    tx.keeps_rule("a proposal is never edited, and is decided once", is_decided_once(before, after))
  proved require decided_once
}

// The revision goes up, so no other proposal that's based on the old one can follow.
fn is_on_base_revision(before: State, after: State) -> Bool {
  all_approvals(before, after, (id, change, old_frame, new_frame) => {
    old_frame.revision == change.base_revision
      and new_frame.revision == old_frame.revision + 1
      and new_frame.last_proposal == id
  })
}

// `only_renames` tests what a rename does.
fn changes_only_by_approval_or_rename(before: State, after: State) -> Bool {
  after.frames.all_changes(before.frames, (key, old_frame, new_frame) => {
    frame = new_frame else return false
    was = old_frame else return frame.offsets.is_empty()
    if frame.name != was.name { return true }

    frame.last_proposal is some(id)
      and before.proposals.get(id)?.status == :pending
      and after.proposals.get(id) is some(proposal)
      and proposal.status is :approved(_)
      and proposal.machine_id == key.0
      and proposal.frames.has(key.1)
  })
}

fn takes_two_technicians(before: State, after: State, tx: Tx) -> Bool {
  after.proposals.all_changes(before.proposals, (_, _, saved) => {
    proposal = saved else return true
    tx.role >= Role.technician.rank and match proposal.status {
      :pending => proposal.proposer.member_id == tx.user_id
      :approved(by) => by.member_id == tx.user_id and proposal.proposer.member_id != tx.user_id
      :rejected(by) => by.member_id == tx.user_id
    }
  })
}

fn proposer_is_still_technician(before: State, after: State, tx: Tx) -> Bool {
  after.proposals.all_changes(before.proposals, (_, _, saved) => {
    proposal = saved else return true
    if proposal.status is not :approved(_) { return true }

    tx.members.get(proposal.proposer.member_id) is some(proposer)
      and proposer.role >= Role.technician.rank
  })
}

// The history shows these names and times.
fn is_signed_truly(before: State, after: State, tx: Tx) -> Bool {
  after.proposals.all_changes(before.proposals, (_, _, saved) => {
    proposal = saved else return true
    signature = match proposal.status {
      :pending => proposal.proposer
      :approved(by) | :rejected(by) => by
    }

    signature.at == tx.now and tx.members.get(signature.member_id)?.name == signature.name
  })
}

fn sets_named_axes(before: State, after: State) -> Bool {
  all_approvals(before, after, (_, change, old_frame, new_frame) => {
    Axis.all.all(
      axis => new_frame.offsets.get(axis)
        == (change.changes.get(axis) else old_frame.offsets.get(axis))
    )
  })
}

// The reviewer is shown this name and these old values, and the history keeps them.
fn starts_from_frame(before: State, after: State) -> Bool {
  after.proposals.all_changes(before.proposals, (_, old_proposal, saved) => {
    if old_proposal is not none { return true }

    saved is some(proposal)
      and proposal.status is :pending
      and proposal.frames.all((frame_id, change) => {
        after.frames.get((proposal.machine_id, frame_id)) is some(frame)
          and change.base_revision == frame.revision
          and change.old_offsets == frame.offsets
          and change.frame_name == frame.name
      })
  })
}

fn is_decided_once(before: State, after: State) -> Bool {
  after.proposals.all_changes(before.proposals, (_, old_proposal, saved) => {
    was = old_proposal else return true
    was.status is :pending
      and saved is some(proposal)
      and proposal == Proposal { ..was, status: proposal.status }
  })
}

// Tests every frame of each proposal that the change approves, as it was before and after. So a
// proposal that's only partly applied breaks the rules.
fn all_approvals(
  before: State,
  after: State,
  rule: fn(Text, FrameChange, Frame, Frame) -> Bool,
) -> Bool {
  after.proposals.all_changes(before.proposals, (id, _, saved) => {
    proposal = saved else return true
    if proposal.status is not :approved(_) { return true }

    proposal.frames.all((frame_id, change) => {
      before.frames.get((proposal.machine_id, frame_id)) is some(old_frame)
        and after.frames.get((proposal.machine_id, frame_id)) is some(new_frame)
        and rule(id, change, old_frame, new_frame)
    })
  })
}
