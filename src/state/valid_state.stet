// What's proved of all of the stored rows together. None of this runs.
part of state

// This is true of a new shop, and every change keeps it true.
spec fn State.is_valid(self) -> Bool {
  @is_within_limits()
    and @shows_true_old_values()
    and @agrees_with_history()
    and @knows_latest_approvals()
    and @has_one_approval_per_revision()
    and @record_gives_limits_in_force()
}

spec fn State.is_within_limits(self) -> Bool {
  every key: FrameKey {
    if @frames.row(key) is some(frame) { @allows(key.0, frame.offsets) }
  }
}

// While a proposal's revision is current, its old values are the ones that it would replace, and it
// calls the frame by its present name.
spec fn State.shows_true_old_values(self) -> Bool {
  every id: Text {
    every key: FrameKey {
      if @proposals.row(id) is some(proposal) and proposal.change_at(key) is some(change) {
        @frames.row(key) is some(frame)
          and change.base_revision <= frame.revision
          and if change.base_revision == frame.revision {
            change.old_offsets == frame.offsets and change.name_of(frame) == frame.name
          }
      }
    }
  }
}

// A frame has no values until its first approval, and then those that its latest one left it with.
spec fn State.agrees_with_history(self) -> Bool {
  every key: FrameKey {
    if @frames.row(key) is some(frame) {
      if frame.last_proposal is some(id) {
        @proposals.row(id) is some(latest)
          and latest.status is :approved(_)
          and latest.change_at(key) is some(change)
          and change.base_revision < frame.revision
          and every axis: Axis {
            frame.offsets.get(axis) == (change.changes.get(axis) else change.old_offsets.get(axis))
          }
      } else {
        frame.offsets.is_empty()
      }
    }
  }
}

// No approval of a frame was based on a later revision than the one that it holds as its latest.
spec fn State.knows_latest_approvals(self) -> Bool {
  every id: Text {
    every key: FrameKey {
      if @approved_base(id, key) is some(base) {
        @frames.row(key) is some(frame)
          and frame.last_proposal is some(latest_id)
          and @approved_base(latest_id, key) is some(latest_base)
          and base <= latest_base
      }
    }
  }
}

// Of two approvals on one revision, the second would overwrite what its reviewer hadn't seen.
spec fn State.has_one_approval_per_revision(self) -> Bool {
  every id: Text {
    every key: FrameKey {
      if @approved_base(id, key) is some(base) {
        @frames.row(key) is some(frame) and base < frame.revision and every other_id: Text {
          if other_id != id { @approved_base(other_id, key) != base }
        }
      }
    }
  }
}

// The frame's revision that this proposal was based on, if it has that frame and was approved.
spec fn State.approved_base(self, id: Text, key: FrameKey) -> Int? {
  if @proposals.row(id) is some(proposal) and proposal.status is :approved(_) {
    proposal.change_at(key)?.base_revision
  } else {
    none
  }
}

// What an entry says of an axis is in force, unless a later entry shows that axis changing.
spec fn State.record_gives_limits_in_force(self) -> Bool {
  every key: LimitsKey {
    if @limits_record.row(key) is some(entry) {
      @machines.row(key.0) is some(machine) and key.1 <= machine.revision and every axis: Axis {
        entry.new_limits.get(axis) == machine.limits.get(axis) or any revision: Int {
          revision > key.1
            and @limits_record.row((key.0, revision)) is some(later)
            and later.old_limits.get(axis) != later.new_limits.get(axis)
        }
      }
    }
  }
}

// Each proposal that `before` has still calls its frames what it did there.
spec fn State.keeps_proposed_names(self, before: State) -> Bool {
  every id: Text {
    every key: FrameKey {
      if before.proposed_name(id, key) is some(name) { @proposed_name(id, key) == name }
    }
  }
}

spec fn State.proposed_name(self, id: Text, key: FrameKey) -> Text? {
  if @proposals.row(id) is some(proposal)
      and proposal.change_at(key) is some(change)
      and @frames.row(key) is some(frame) {
    change.name_of(frame)
  } else {
    none
  }
}

pub proof fn new_state_is_valid() { claim State {}.is_valid() }

pub proof fn history_has_just_the_approved(state: State, machine_id: Str, id: Text) {
  claim state.history(machine_id).keys().has(id)
    == (state.proposals.row(id) is some(proposal)
      and proposal.status is :approved(_)
      and proposal.machine_id == machine_id)
}

// The claim on `propose` counts these rows, so nothing else can use up a technician's quota.
pub proof fn quota_counts_only_their_pending(state: State, member_id: Text, id: Text) {
  claim if state.proposals.rows_with(it => it.pending_from, member_id).has(id) {
    state.proposals.row(id) is some(proposal)
      and proposal.status is :pending
      and proposal.proposer.member_id == member_id
  }
}
