// Proposals as earlier builds saved them, and how they're converted as the data opens.
part of state

// A proposal as it was saved when it could have only one frame.
data ProposalV1 {
  frame: FrameKey,
  base_revision: Int,
  old_offsets: Offsets,
  changes: Offsets,
  reason: Reason,
  proposer: Signature,
  status: Status = :pending,
}

pub ProposalV1 is store.Row

pub Proposal is store.Row {
  version = 2

  fn upgrade(take old: ProposalV1) -> Proposal {
    change = FrameChange {
      base_revision: old.base_revision,
      old_offsets: old.old_offsets,
      changes: old.changes,
      frame_name: none,
    }

    var frames = Map<Text, FrameChange>()
    frames[old.frame.1] = change
    Proposal {
      machine_id: old.frame.0,
      frames,
      reason: old.reason,
      proposer: old.proposer,
      status: old.status,
    }
  }
}
