// How a proposal is approved or rejected.
part of state

// Why this technician can't approve the proposal now, or none if they can.
pub fn State.refusal(
  self,
  proposal: Proposal,
  approver_id: Str,
  accounts: Members,
) -> approval.Refusal? {
  proposer_role = access.role_of(accounts, proposal.proposer.member_id)
  if approval.refusal(proposal, approver_id, proposer_role) is some(refusal) { return refusal }

  limits = @machine_of(proposal).limits
  for frame_id, change in proposal.frames {
    frame = @frame_of(proposal, frame_id)
    if approval.frame_refusal(change, frame, limits) is some(refusal) { return refusal }
  }

  none
}

pub fn State.approve(edit self, edit tx: Tx, confirmed: Confirmed, id: Str) {
  claim succeeds == (confirmed.member_id == old tx.user_id and (old self).is_approvable(id, old tx))
  claim if fails { identical(self, old self) }
  claim if succeeds { @has_applied(id, old self) }
  claim if succeeds and (old self).is_within_limits() { @is_within_limits() }

  approver = confirmed.signature(edit tx)
  proposal = @proposal(id)
  if @refusal(proposal, approver.member_id, tx.members) is some(refusal) { fail refusal.error() }

  for frame_id, change in proposal.frames {
    invariant every key: FrameKey {
      if proposal.change_at(key) is some(done) and not _rest.has(key.1) {
        is_applied(id, done, (old @frames).row(key), @frames.row(key))
      } else {
        identical(@frames.row(key), (old @frames).row(key))
      }
    }

    var frame = @frame_of(proposal, frame_id)
    frame.offsets = approval.applied(frame.offsets, change.changes)
    frame.revision += 1
    frame.last_proposal = id
    @frames.put((proposal.machine_id, frame_id), frame)
  }

  @proposals.put(id, Proposal { ..proposal, status: :approved(approver) })
}

// All that an approval needs, but the password. This repeats `refusal` on purpose, with its
// lookups.
spec fn State.is_approvable(self, id: Str, tx: Tx) -> Bool {
  tx.role >= Role.technician.rank
    and @proposals.row(id) is some(proposal)
    and proposal.status is :pending
    and proposal.proposer.member_id != tx.user_id
    and tx.members.get(proposal.proposer.member_id) is some(proposer)
    and proposer.role >= Role.technician.rank
    and every frame_id, change in proposal.frames {
      @frames.row((proposal.machine_id, frame_id))?.revision == change.base_revision
        and @allows(proposal.machine_id, change.changes)
    }
}

// Since `before`, this proposal has been approved and each of its frames given its values and its
// next revision, and no other row has changed.
spec fn State.has_applied(self, id: Str, before: State) -> Bool {
  before.proposals.row(id) is some(proposal)
    and @proposals.row(id)?.status is some(:approved(_))
    and (every key: FrameKey {
      if proposal.change_at(key) is some(change) {
        is_applied(id, change, before.frames.row(key), @frames.row(key))
      } else {
        identical(@frames.row(key), before.frames.row(key))
      }
    })
    and @proposals.differs_only_at(before.proposals, id)
    and identical(@machines, before.machines)
    and identical(@limits_record, before.limits_record)
}

spec fn is_applied(id: Str, change: FrameChange, was: Frame?, now: Frame?) -> Bool {
  was is some(old_frame)
    and now is some(frame)
    and frame.name == old_frame.name
    and frame.revision == old_frame.revision + 1
    and frame.last_proposal == id
    and every axis: Axis {
      frame.offsets.get(axis) == (change.changes.get(axis) else old_frame.offsets.get(axis))
    }
}

pub fn State.reject(edit self, edit tx: Tx, id: Str) {
  claim succeeds
    == (old tx.role >= Role.technician.rank and (old @proposals).row(id)?.status == :pending)
  claim if succeeds { @proposals.row(id)?.status is some(:rejected(_)) }
  claim identical(@frames, old @frames)

  technician = access.signature(edit tx, :technician)
  proposal = @proposal(id)
  if proposal.status is not :pending { fail approval.Refusal.already_decided.error() }
  @proposals.put(id, Proposal { ..proposal, status: :rejected(technician) })
}
