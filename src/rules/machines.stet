// The rules for machines, their travel limits and the record of those.
part of rules

pub inline fn keep_for_machines(before: State, after: State, edit tx: Tx) {
  by_admin = tx.keeps_rule("only an admin sets up a machine", is_set_up_by_admin(before, after, tx))
  proved require by_admin

  new_revision =
    tx.keeps_rule("saving a machine raises its revision", raises_machine_revision(before, after))
  proved require new_revision

  on_record = tx.keeps_rule("every change of limits is on record", records_limits(before, after))
  proved require on_record

  true_entries = tx.keeps_rule(
    "an entry tells of a real change of limits, and is never edited",
    adds_true_entries(before, after, tx),
  )
  proved require true_entries
}

fn is_set_up_by_admin(before: State, after: State, tx: Tx) -> Bool {
  after.machines.all_changes(before.machines, (_, _, _) => tx.role >= Role.admin.rank)
}

// This is how a limits form is known to be out of date, whichever route changed the limits.
fn raises_machine_revision(before: State, after: State) -> Bool {
  after.machines.all_changes(before.machines, (_, old_machine, saved) => {
    was = old_machine else return true
    machine = saved else return true
    machine.revision > was.revision
  })
}

// `adds_true_entries` tests what the entry says.
fn records_limits(before: State, after: State) -> Bool {
  after.machines.all_changes(before.machines, (id, old_machine, saved) => {
    machine = saved else return true
    key: LimitsKey = (id, machine.revision)
    old_machine?.limits == machine.limits
      or (after.limits_record.has(key) and not before.limits_record.has(key))
  })
}

fn adds_true_entries(before: State, after: State, tx: Tx) -> Bool {
  after.limits_record.all_changes(before.limits_record, ((id, revision), old_entry, saved) => {
    if old_entry is not none { return false }

    saved is some(entry)
      and after.machines.get(id) is some(machine)
      and revision == machine.revision
      and entry.new_limits == machine.limits
      and entry.admin.member_id == tx.user_id
      and tx.members.get(tx.user_id)?.name == entry.admin.name
      and entry.admin.at == tx.now
      and match before.machines.get(id) {
        some(was) => entry.old_limits == was.limits and was.limits != machine.limits
        none => entry.old_limits.is_empty()
      }
  })
}

// This can be broken by changing a frame, or by changing its machine. `State.rules` keeps it
// directly, since its proof needs `State.is_valid`.
pub fn stays_within_limits(before: State, after: State) -> Bool {
  frames_fit = after.frames.all_changes(before.frames, ((machine_id, _), _, saved) => {
    frame = saved else return true
    after.machines.get(machine_id) is some(machine) and fits(frame.offsets, machine.limits)
  })

  frames_fit and after.machines.all_changes(before.machines, (id, old_machine, saved) => {
    machine = saved else return false
    if old_machine is none { return true }  // Any frames that it has are new too.

    after.frames.all().under(id).values().all(frame => fits(frame.offsets, machine.limits))
  })
}

fn fits(offsets: Offsets, limits: Limits) -> Bool {
  offsets.all(
    (axis, value) => limits.get(axis) is some(travel) and travel.min <= value <= travel.max
  )
}
