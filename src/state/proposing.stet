// How a draft becomes a saved proposal.
part of state

const max_pending_per_technician = 1_000

// Returns the new proposal's id.
pub fn State.propose(
  edit self,
  edit tx: Tx,
  confirmed: Confirmed,
  machine_id: Str,
  draft: Draft,
) -> Text {
  claim succeeds
    == (confirmed.member_id == old tx.user_id
      and (old self).is_proposable(machine_id, draft, old tx))
  claim if succeeds {
    @proposals.row(result) is some(proposal)
      and proposal.machine_id == machine_id
      and proposal.reason == draft.reason
      and (old self).comes_to(machine_id, draft, proposal.frames)
  }

  proposer = confirmed.signature(edit tx)
  frames = @frame_changes(machine_id, draft)
  if @proposals.count_by(it => it.pending_from, proposer.member_id) >= max_pending_per_technician {
    fail error.conflict(
      "You have {max_pending_per_technician} proposals waiting. Withdraw one first."
    )
  }

  id = tx.new_id()
  @proposals.insert(id, Proposal { machine_id, frames, reason: draft.reason, proposer })
  id
}

// What the draft would do to each of its frames, apart from those that it wouldn't change.
fn State.frame_changes(self, machine_id: Str, draft: Draft) -> FrameChanges {
  claim succeeds == @is_sound(machine_id, draft)
  claim if succeeds { @comes_to(machine_id, draft, result) }

  limits = @machine(machine_id).limits
  frame_ids = @in_table_order(machine_id, draft.rows.keys())

  // The values were chosen from what the form showed, so that's the revision that they're based on.
  for id, row in draft.rows {
    if @frame((machine_id, id)).revision != row.base_revision {
      fail error.conflict("A frame changed while you were writing.")
    }
  }

  var frames = Map<Text, FrameChange>()
  for at, id in frame_ids {
    invariant every i in 0..at { @has_outcome(machine_id, draft, frames, frame_ids[i]) }
    invariant every kept, _ in frames { @has_outcome(machine_id, draft, frames, kept) }
    invariant every i in 0..at {
      draft.rows.get(frame_ids[i]) is some(row)
        and @frames.row((machine_id, frame_ids[i])) is some(frame)
        and draft.fits(row, frame, limits)
    }

    row = draft.rows.get(id) else panic("these are the draft's own ids")
    frame = @frame((machine_id, id))
    kept = draft.change(row, frame, limits) catch failure { fail blame.on_frame(id, failure) }
    if kept is some(change) { frames[id] = change }
  }

  error.check(not frames.is_empty(), "Give a new value for at least one axis.")
  frames
}

// All that a proposal needs, but the password.
spec fn State.is_proposable(self, machine_id: Str, draft: Draft, tx: Tx) -> Bool {
  tx.role >= Role.technician.rank
    and @is_sound(machine_id, draft)
    and @proposals.rows_with(it => it.pending_from, tx.user_id).size() < 1_000
}

// Every chosen frame is as its row showed it and gets values that it may have, and one would
// change.
spec fn State.is_sound(self, machine_id: Str, draft: Draft) -> Bool {
  @machines.row(machine_id) is some(machine)
    and (every id, row in draft.rows {
      @frames.row((machine_id, id)) is some(frame)
        and frame.revision == row.base_revision
        and draft.fits(row, frame, machine.limits)
    })
    and any id, row in draft.rows {
      @frames.row((machine_id, id)) is some(frame) and draft.alters(row, frame)
    }
}

// `frames` has just the chosen frames that would change, each with the values that were asked for.
spec fn State.comes_to(
  self,
  machine_id: Str,
  draft: Draft,
  frames: Map<Text, FrameChange>,
) -> Bool {
  (every id, _ in draft.rows { @has_outcome(machine_id, draft, frames, id) })
    and every id, _ in frames { @has_outcome(machine_id, draft, frames, id) }
}

spec fn State.has_outcome(
  self,
  machine_id: Str,
  draft: Draft,
  frames: Map<Text, FrameChange>,
  id: Text,
) -> Bool {
  draft.rows.get(id) is some(row)
    and @frames.row((machine_id, id)) is some(frame)
    and row.base_revision == frame.revision
    and draft.comes_to(row, frame, frames.get(id))
}
