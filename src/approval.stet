// Whether a proposal may be approved, and what that does to its frame.
import error
import ./access { Role }
import ./axes { Axis, Limits, Offsets }
import ./state { Frame, Proposal }

pub type Refusal =
  | already_decided
  | own_proposal
  | proposer_lost_role
  | frame_changed
  | outside_limits(Axis)

// This goes by the revision and not the values, so a change that was undone still counts.
pub fn is_stale(proposal: Proposal, frame: Frame) -> Bool {
  frame.revision != proposal.base_revision
}

// Why this technician can't approve the proposal, or none if they can.
pub fn refusal(
  proposal: Proposal,
  frame: Frame,
  limits: Limits,
  approver_id: Str,
  proposer_role: Role,
) -> Refusal? {
  // A proposal is refused for these reasons, and for no others.
  claim (result is none)
    == (proposal.status is :pending
      and frame.revision == proposal.base_revision
      and approver_id != proposal.proposer.member_id
      and proposer_role is :technician | :admin
      and every axis, value in proposal.changes {
        limits.get(axis) is some(travel) and travel.min <= value <= travel.max
      })

  if proposal.status is not :pending { return :already_decided }
  if approver_id == proposal.proposer.member_id { return :own_proposal }
  if not proposer_role.includes(:technician) { return :proposer_lost_role }
  if is_stale(proposal, frame) { return :frame_changed }
  if axes.axis_outside(limits, proposal.changes) is some(axis) { return :outside_limits(axis) }
  none
}

pub fn Refusal.error(self) -> error.Error {
  match self {
    :already_decided => error.conflict("This proposal has already been decided.")
    :own_proposal =>
      error.forbidden("You wrote this proposal, so another technician has to approve it.")
    :proposer_lost_role => error.conflict(
      "Whoever wrote this proposal is no longer a technician, so it can't be approved."
    )
    :frame_changed => error.conflict(
      "The frame has changed since this proposal was written, so it can't be approved."
    )
    :outside_limits(axis) =>
      error.conflict("The new value of {axis.letter} is outside the machine's travel limits.")
  }
}

// `offsets`, with the axes that `changes` names set to their new values.
pub fn applied(offsets: Offsets, changes: Offsets) -> Offsets {
  claim every axis: Axis {
    result.get(axis) == (changes.get(axis) else offsets.get(axis))
  }

  claim every axis, value in result { changes.get(axis) == value or offsets.get(axis) == value }

  var updated = copy offsets
  for axis, value in changes { updated[axis] = value }
  updated
}
