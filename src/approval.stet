// Whether a proposal may be approved, and what that does to its frames.
import error
import ./access { Role }
import ./axes { Axis, Limits, Offsets }
import ./state { Frame, FrameChange, Proposal }

pub type Refusal =
  | already_decided
  | own_proposal
  | proposer_lost_role
  | frame_changed(frame_name: Text)
  | outside_limits(frame_name: Text, axis: Axis)

// This goes by the revision and not the values, so a change that was undone still counts.
pub fn is_stale(change: FrameChange, frame: Frame) -> Bool {
  frame.revision != change.base_revision
}

// Why this technician can't approve the proposal, whatever its frames are like.
pub fn refusal(proposal: Proposal, approver_id: Str, proposer_role: Role) -> Refusal? {
  // A proposal is refused for these reasons and those of `frame_refusal`, and for no others.
  claim (result is none)
    == (proposal.status is :pending
      and approver_id != proposal.proposer.member_id
      and proposer_role is :technician | :admin)

  if proposal.status is not :pending { return :already_decided }
  if approver_id == proposal.proposer.member_id { return :own_proposal }
  if not proposer_role.includes(:technician) { return :proposer_lost_role }
  none
}

// Why this frame stops its whole proposal from being approved, if it does.
pub fn frame_refusal(change: FrameChange, frame: Frame, limits: Limits) -> Refusal? {
  claim (result is none)
    == (frame.revision == change.base_revision and every axis, value in change.changes {
      limits.get(axis) is some(travel) and travel.min <= value <= travel.max
    })

  if is_stale(change, frame) { return :frame_changed(change.name_of(frame)) }
  :outside_limits(change.name_of(frame), try axes.axis_outside(limits, change.changes))
}

pub fn Refusal.error(self) -> error.Error {
  match self {
    :already_decided => error.conflict("This proposal has already been decided.")
    :own_proposal =>
      error.forbidden("You wrote this proposal, so another technician has to approve it.")
    :proposer_lost_role => error.conflict(
      "Whoever wrote this proposal is no longer a technician, so it can't be approved."
    )
    :frame_changed(frame_name) => naming(
      frame_name,
      error.conflict(
        "The frame has changed since this proposal was written, so it can't be approved."
      ),
    )
    :outside_limits(frame_name, axis) => naming(
      frame_name,
      error.conflict("The new value of {axis.letter} is outside the machine's travel limits."),
    )
  }
}

// A page shows the frame's name before the message, and the log leaves it out.
fn naming(frame_name: Str, take failure: error.Error) -> error.Error {
  error.with_field(failure, frame_name, logged_as: "a frame")
}

// `offsets`, with the axes that `changes` names set to their new values.
pub fn applied(offsets: Offsets, changes: Offsets) -> Offsets {
  claim every axis: Axis {
    result.get(axis) == (changes.get(axis) else offsets.get(axis))
  }

  claim every axis, value in result { changes.get(axis) == value or offsets.get(axis) == value }

  var updated = copy offsets
  for axis, value in changes { updated[axis] = value }
  updated
}
