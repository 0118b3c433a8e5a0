// The rules in NOTES.md, as tests of a change from `before` to `after`. `State.rules` runs them.
//
// They don't call the code that decides or applies an approval, so that one slip can't change both.
import server/saved_state { Tx }
import ./access { Role }
import ./axes { Axis, Limits, Offsets }
import ./state { Frame, FrameChange, FrameKey, LimitsKey, Proposal, State }
import ./text_rules { appearance }

// Tests every frame of each proposal that the change approves, as it was before and after. So a
// proposal that's only partly applied breaks the rules.
fn all_approvals(
  before: State,
  after: State,
  rule: fn(Text, FrameChange, Frame, Frame) -> Bool,
) -> Bool {
  after.proposals.all_changes(before.proposals, (id, _, saved) => {
    proposal = saved else return true
    if proposal.status is not :approved(_) { return true }

    proposal.frames.all((frame_id, change) => {
      before.frames.get((proposal.machine_id, frame_id)) is some(old_frame)
        and after.frames.get((proposal.machine_id, frame_id)) is some(new_frame)
        and rule(id, change, old_frame, new_frame)
    })
  })
}

// The revision goes up, so no other proposal that's based on the old one can follow.
pub fn is_on_base_revision(before: State, after: State) -> Bool {
  all_approvals(before, after, (id, change, old_frame, new_frame) => {
    old_frame.revision == change.base_revision
      and new_frame.revision == old_frame.revision + 1
      and new_frame.last_proposal == id
  })
}

// `only_renames` tests what a rename does.
pub fn changes_only_by_approval_or_rename(before: State, after: State) -> Bool {
  after.frames.all_changes(before.frames, (key, old_frame, new_frame) => {
    frame = new_frame else return false
    was = old_frame else return frame.offsets.is_empty()
    if frame.name != was.name { return true }

    frame.last_proposal is some(id)
      and before.proposals.get(id)?.status == :pending
      and after.proposals.get(id) is some(proposal)
      and proposal.status is :approved(_)
      and proposal.machine_id == key.0
      and proposal.frames.has(key.1)
  })
}

pub fn takes_two_technicians(before: State, after: State, tx: Tx) -> Bool {
  after.proposals.all_changes(before.proposals, (_, _, saved) => {
    proposal = saved else return true
    tx.role >= Role.technician.rank and match proposal.status {
      :pending => proposal.proposer.member_id == tx.user_id
      :approved(by) => by.member_id == tx.user_id and proposal.proposer.member_id != tx.user_id
      :rejected(by) => by.member_id == tx.user_id
    }
  })
}

pub fn proposer_is_still_technician(before: State, after: State, tx: Tx) -> Bool {
  after.proposals.all_changes(before.proposals, (_, _, saved) => {
    proposal = saved else return true
    if proposal.status is not :approved(_) { return true }

    tx.members.get(proposal.proposer.member_id) is some(proposer)
      and proposer.role >= Role.technician.rank
  })
}

// The history shows these names and times.
pub fn is_signed_truly(before: State, after: State, tx: Tx) -> Bool {
  after.proposals.all_changes(before.proposals, (_, _, saved) => {
    proposal = saved else return true
    signature = match proposal.status {
      :pending => proposal.proposer
      :approved(by) | :rejected(by) => by
    }

    signature.at == tx.now and tx.members.get(signature.member_id)?.name == signature.name
  })
}

pub fn sets_named_axes(before: State, after: State) -> Bool {
  all_approvals(before, after, (_, change, old_frame, new_frame) => {
    Axis.all.all(
      axis => new_frame.offsets.get(axis)
        == (change.changes.get(axis) else old_frame.offsets.get(axis))
    )
  })
}

// This can be broken by changing a frame, or by changing its machine.
pub fn stays_within_limits(before: State, after: State) -> Bool {
  frames_fit = after.frames.all_changes(before.frames, ((machine_id, _), _, saved) => {
    frame = saved else return true
    after.machines.get(machine_id) is some(machine) and fits(frame.offsets, machine.limits)
  })

  frames_fit and after.machines.all_changes(before.machines, (id, old_machine, saved) => {
    machine = saved else return false
    if old_machine is none { return true }  // Any frames that it has are new too.

    after.frames.all().under(id).values().all(frame => fits(frame.offsets, machine.limits))
  })
}

fn fits(offsets: Offsets, limits: Limits) -> Bool {
  offsets.all(
    (axis, value) => limits.get(axis) is some(travel) and travel.min <= value <= travel.max
  )
}

// The reviewer is shown this name and these old values, and the history keeps them.
pub fn starts_from_frame(before: State, after: State) -> Bool {
  after.proposals.all_changes(before.proposals, (_, old_proposal, saved) => {
    if old_proposal is not none { return true }

    saved is some(proposal)
      and proposal.status is :pending
      and proposal.frames.all((frame_id, change) => {
        after.frames.get((proposal.machine_id, frame_id)) is some(frame)
          and change.base_revision == frame.revision
          and change.old_offsets == frame.offsets
          and change.frame_name == frame.name
      })
  })
}

pub fn is_decided_once(before: State, after: State) -> Bool {
  after.proposals.all_changes(before.proposals, (_, old_proposal, saved) => {
    was = old_proposal else return true
    was.status is :pending
      and saved is some(proposal)
      and proposal == Proposal { ..was, status: proposal.status }
  })
}

// The history shows each machine's name as it is now, and a frame's original name for a proposal
// that has none of its own. Other rules forbid a removal.
pub fn keeps_names(before: State, after: State) -> Bool {
  after.machines.all_changes(before.machines, (_, was, now) => is_same_name(was?.name, now?.name))
    and after.frames.all_changes(
      before.frames,
      (_, was, now) => is_same_name(was?.original_name(), now?.original_name()),
    )
}

fn is_same_name(was: Str?, now: Str?) -> Bool { was is none or now is none or now == was }

// Tests each frame that the change renames, as it was before and after.
fn all_renames(before: State, after: State, rule: fn(FrameKey, Frame, Frame) -> Bool) -> Bool {
  after.frames.all_changes(before.frames, (key, old_frame, saved) => {
    was = old_frame else return true
    frame = saved else return true
    frame.name == was.name or rule(key, was, frame)
  })
}

pub fn is_renamed_by_admin(before: State, after: State, tx: Tx) -> Bool {
  all_renames(before, after, (_, _, _) => tx.role >= Role.admin.rank)
}

// The revision goes up, so no proposal that was written for the old name can follow.
pub fn only_renames(before: State, after: State) -> Bool {
  all_renames(before, after, (_, was, frame) => {
    frame.revision == was.revision + 1
      and frame.offsets == was.offsets
      and frame.last_proposal == was.last_proposal
  })
}

// Older data may have two names that look alike, so this tests only those that are new.
pub fn gives_free_names(before: State, after: State) -> Bool {
  after.frames.all_changes(before.frames, (key, old_frame, saved) => {
    frame = saved else return true
    if old_frame?.name == frame.name { return true }

    alike = after.frames.all_with_key(it => it.appearance, (key.0, appearance(frame.name)))
    alike.keys().all(other => other == key)
  })
}

// A name that's in use is left to the rule above, and the rule below keeps the owners true.
pub fn respects_owners(before: State, after: State) -> Bool {
  all_renames(before, after, (key, was, frame) => {
    name = appearance(frame.name)
    owner = before.former_owners.get((key.0, name)) else return true
    owner == key.1 or frame.offsets.is_empty() or name == appearance(was.name)
  })
}

pub fn records_owners(before: State, after: State) -> Bool {
  are_saved = all_renames(before, after, (key, was, _) => {
    was.offsets.is_empty() or after.former_owners.get((key.0, appearance(was.name))) == key.1
  })

  are_saved
    and after.former_owners.all_changes(before.former_owners, ((machine_id, name), _, saved) => {
      saved is some(frame_id)
        and before.frames.get((machine_id, frame_id)) is some(was)
        and not was.offsets.is_empty()
        and appearance(was.name) == name
    })
}

pub fn is_set_up_by_admin(before: State, after: State, tx: Tx) -> Bool {
  after.machines.all_changes(before.machines, (_, _, _) => tx.role >= Role.admin.rank)
}

// This is how a limits form is known to be out of date, whichever route changed the limits.
pub fn raises_machine_revision(before: State, after: State) -> Bool {
  after.machines.all_changes(before.machines, (_, old_machine, saved) => {
    was = old_machine else return true
    machine = saved else return true
    machine.revision > was.revision
  })
}

// The rule after this one tests what the entry says.
pub fn records_limits(before: State, after: State) -> Bool {
  after.machines.all_changes(before.machines, (id, old_machine, saved) => {
    machine = saved else return true
    key: LimitsKey = (id, machine.revision)
    old_machine?.limits == machine.limits
      or (after.limits_record.has(key) and not before.limits_record.has(key))
  })
}

pub fn adds_true_entries(before: State, after: State, tx: Tx) -> Bool {
  after.limits_record.all_changes(before.limits_record, ((id, revision), old_entry, saved) => {
    if old_entry is not none { return false }

    saved is some(entry)
      and after.machines.get(id) is some(machine)
      and revision == machine.revision
      and entry.new_limits == machine.limits
      and entry.admin.member_id == tx.user_id
      and tx.members.get(tx.user_id)?.name == entry.admin.name
      and entry.admin.at == tx.now
      and match before.machines.get(id) {
        some(was) => entry.old_limits == was.limits and was.limits != machine.limits
        none => entry.old_limits.is_empty()
      }
  })
}

pub fn frames_are_added_by_technician(before: State, after: State, tx: Tx) -> Bool {
  after.frames.all_changes(
    before.frames,
    (_, old_frame, _) => old_frame is not none or tx.role >= Role.technician.rank,
  )
}
