// The rules for adding and renaming frames, and for who owns a name.
part of rules

pub inline fn keep_for_frames(before: State, after: State, edit tx: Tx) {
  by_technician = tx.keeps_rule(
    "only a technician adds a frame",
    frames_are_added_by_technician(before, after, tx),
  )
  proved require by_technician

  same_names = tx.keeps_rule(
    "a machine keeps its name, and a frame its original one",
    keeps_names(before, after),
  )
  proved require same_names

  renamed_by_admin =
    tx.keeps_rule("only an admin renames a frame", is_renamed_by_admin(before, after, tx))
  proved require renamed_by_admin

  just_renamed = tx.keeps_rule(
    "a rename raises the frame's revision, and keeps its offsets",
    only_renames(before, after),
  )
  proved require just_renamed

  free_name = tx.keeps_rule(
    "a frame is given a name that its machine's other frames don't have",
    gives_free_names(before, after),
  )
  proved require free_name

  own_name = tx.keeps_rule(
    "a frame that has offsets isn't renamed to a name that belongs to another",
    respects_owners(before, after),
  )
  proved require own_name

  true_owners = tx.keeps_rule(
    "a name's former owner is the last frame to leave it with offsets",
    records_owners(before, after),
  )
  proved require true_owners
}

fn frames_are_added_by_technician(before: State, after: State, tx: Tx) -> Bool {
  after.frames.all_changes(
    before.frames,
    (_, old_frame, _) => old_frame is not none or tx.role >= Role.technician.rank,
  )
}

// The history shows each machine's name as it is now, and a frame's original name for a proposal
// that has none of its own. Other rules forbid a removal.
fn keeps_names(before: State, after: State) -> Bool {
  after.machines.all_changes(before.machines, (_, was, now) => is_same_name(was?.name, now?.name))
    and after.frames.all_changes(
      before.frames,
      (_, was, now) => is_same_name(was?.original_name(), now?.original_name()),
    )
}

fn is_same_name(was: Str?, now: Str?) -> Bool { was is none or now is none or now == was }

fn is_renamed_by_admin(before: State, after: State, tx: Tx) -> Bool {
  all_renames(before, after, (_, _, _) => tx.role >= Role.admin.rank)
}

// The revision goes up, so no proposal that was written for the old name can follow.
fn only_renames(before: State, after: State) -> Bool {
  all_renames(before, after, (_, was, frame) => {
    frame.revision == was.revision + 1
      and frame.offsets == was.offsets
      and frame.last_proposal == was.last_proposal
  })
}

// Older data may have two names that look alike, so this tests only those that are new.
fn gives_free_names(before: State, after: State) -> Bool {
  after.frames.all_changes(before.frames, (key, old_frame, saved) => {
    frame = saved else return true
    if old_frame?.name == frame.name { return true }

    alike = after.frames.all_with_key(it => it.appearance, (key.0, appearance(frame.name)))
    alike.keys().all(other => other == key)
  })
}

// A name that's in use is left to `gives_free_names`, and `records_owners` keeps the owners true.
fn respects_owners(before: State, after: State) -> Bool {
  all_renames(before, after, (key, was, frame) => {
    name = appearance(frame.name)
    owner = before.former_owners.get((key.0, name)) else return true
    owner == key.1 or frame.offsets.is_empty() or name == appearance(was.name)
  })
}

fn records_owners(before: State, after: State) -> Bool {
  are_saved = all_renames(before, after, (key, was, _) => {
    was.offsets.is_empty() or after.former_owners.get((key.0, appearance(was.name))) == key.1
  })

  are_saved
    and after.former_owners.all_changes(before.former_owners, ((machine_id, name), _, saved) => {
      saved is some(frame_id)
        and before.frames.get((machine_id, frame_id)) is some(was)
        and not was.offsets.is_empty()
        and appearance(was.name) == name
    })
}

// Tests each frame that the change renames, as it was before and after.
fn all_renames(before: State, after: State, rule: fn(FrameKey, Frame, Frame) -> Bool) -> Bool {
  after.frames.all_changes(before.frames, (key, old_frame, saved) => {
    was = old_frame else return true
    frame = saved else return true
    frame.name == was.name or rule(key, was, frame)
  })
}
