// Fixture frames, and how they're added and renamed.
part of state

// The machine's id, and then the frame's own.
pub type FrameKey = (Text, Text)

// `revision` goes up by one with each approved change and each rename. `last_proposal` is the
// latest approved change's id. `first_name` is none until the frame is renamed.
pub data Frame {
  name: Name,
  revision: Int = 0,
  offsets: Offsets = Offsets(),
  last_proposal: Text? = none,
  first_name: Name? = none,
}

pub fn Frame.original_name(self) -> Name { @first_name else @name }

pub data FrameIndexes {
  name: store.Index<(Text, Text)>,
  appearance: store.Index<NameKey>,  // not unique, since older data may have names that look alike

  // This serves only `State.last_in_history`, which finds a name's owner in older data.
  first_name: store.Index<NameKey>,
}

pub FrameIndexes is store.Indexes<FrameKey, Frame> {
  fn add_keys(edit self, key: FrameKey, frame: Frame) {
    @name.add_unique((key.0, unicode.name_key(frame.name)))
    @appearance.add((key.0, appearance(frame.name)))
    if frame.first_name is some(first) { @first_name.add((key.0, appearance(first))) }
  }
}

// For an id that comes from a request, so it fails with 404.
pub fn State.frame(self, key: FrameKey) -> Frame { error.found(@frames.get(key)) }

// These frames of the machine, in the order of its table. Fails with 404 if it lacks any of them.
pub fn State.in_table_order(self, machine_id: Str, frame_ids: [Text]) -> List<Text> {
  claim succeeds == every id in frame_ids { @frames.row((machine_id, id)) is not none }
  claim if succeeds {
    every id: Text { result.has(id) == frame_ids.has(id) }
  }

  var keyed = List<(Text, Text)>()
  for id in frame_ids {
    keyed.push((unicode.name_key(@frame((machine_id, id)).name), id))
  }

  keyed.sort()
  keyed.map(pair => pair.1)
}

// A machine's page shows all of its frames at once.
const max_frames_per_machine = 1_000

// The frame starts with no values, since it takes two people to set one.
pub fn State.add_frame(edit self, edit tx: Tx, machine_id: Str, name: Name) -> FrameKey {
  access.require_role(tx, :technician)
  if not @machines.has(machine_id) { fail error.not_found() }
  if @frames.count_under(machine_id) >= max_frames_per_machine {
    fail error.conflict("A machine can have at most {max_frames_per_machine} frames.")
  }

  key: FrameKey = (machine_id, tx.new_id())
  @require_free_name(key, name)
  @frames.insert(key, Frame { name })
  key
}

// The revision goes up, so what was written or reviewed for one name can't be applied to another.
pub fn State.rename_frame(edit self, edit tx: Tx, key: FrameKey, name: Name) {
  claim succeeds
    == (old tx.role >= Role.admin.rank
      and (old @frames).row(key) is some(was)
      and (name == was.name
        or ((old self).is_free_name(key, name)
          and not (old self).is_anothers_name(key, was, name))))
  claim if succeeds {
    (old @frames).row(key) is some(was)
      and @frames.row(key) is some(now)
      and now.name == name
      and now.offsets == was.offsets
      and if name == was.name { identical(self, old self) }
  }

  claim @frames.differs_only_at(old @frames, key) and identical(@proposals, old @proposals)

  access.require_role(tx, :admin)
  frame = @frame(key)
  if name == frame.name { return }

  @require_free_name(key, name)
  @require_not_anothers_name(key, frame, name)
  @record_former_owner(key, frame)

  revision = frame.revision + 1
  @frames.put(key, Frame { ..frame, name, revision, first_name: frame.original_name() })
}

// Fails unless the name can be seen, and told from those of the machine's other frames.
fn State.require_free_name(self, key: FrameKey, name: Str) {
  claim succeeds == @is_free_name(key, name)

  require_visible(name)
  alike = @frames.all_with_key(it => it.appearance, (key.0, appearance(name))).keys()
  if alike.any(other => other != key) {
    fail error.conflict("This machine already has a frame with that name.")
  }
}

spec fn State.is_free_name(self, key: FrameKey, name: Str) -> Bool {
  not appearance(name).is_empty() and every other: FrameKey {
    if other.0 == key.0 and other != key and @frames.row(other) is some(frame) {
      appearance(frame.name) != appearance(name)
    }
  }
}
