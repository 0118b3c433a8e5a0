// The stored data, and the rules that it follows. Rows are kept in memory, and each change is
// synced to a log on disk before its response is sent.
import error
import unicode
import server/saved_state { Tx }
import server/store
import ./access
import ./axes { Limits, Offsets }

pub type Name = Text where is_name(it), "must be one line of 1 to 60 characters"

fn is_name(text: Str) -> Bool {
  1 <= unicode.trim(text).size
    and text.char_count() <= 60
    and not text.chars.any(c => c.is_unsafe_to_print())
}

pub data Machine { name: Name, limits: Limits }

pub data MachineIndexes { name: store.Index<Text> }

pub MachineIndexes is store.Indexes<Text, Machine> {
  fn add_keys(edit self, _id: Text, machine: Machine) {
    @name.add_unique(unicode.name_key(machine.name))
  }
}

// The machine's id, and then the frame's own.
pub type FrameKey = (Text, Text)

// `revision` goes up by one with each approved change.
pub data Frame { name: Name, revision: Int = 0, offsets: Offsets = Offsets() }

pub data FrameIndexes { name: store.Index<(Text, Text)> }

pub FrameIndexes is store.Indexes<FrameKey, Frame> {
  fn add_keys(edit self, key: FrameKey, frame: Frame) {
    @name.add_unique((key.0, unicode.name_key(frame.name)))
  }
}

// A machine's page shows all of its frames at once.
const max_frames_per_machine = 1_000

// Other modules can only change these tables through the methods below.
pub type State {
  pub readonly machines: store.Table<Text, Machine, store.InMemory, MachineIndexes> = store.Table(),
  pub readonly frames: store.Table<FrameKey, Frame, store.InMemory, FrameIndexes> = store.Table(),
}

pub State is store.Tables

pub const database = saved_state.Database<State>.new()

pub fn State.machine(self, id: Str) -> Machine { error.found(@machines.get(id)) }
pub fn State.frame(self, key: FrameKey) -> Frame { error.found(@frames.get(key)) }

// Returns the new machine's id.
pub fn State.add_machine(edit self, edit tx: Tx, take machine: Machine) -> Text {
  access.require_role(tx, :admin)
  id = tx.new_id()
  if @machines.has_conflict(id, machine) { fail error.conflict("Another machine has that name.") }
  @machines.insert(id, machine)
  id
}

// The frame starts with no values, since it takes two people to set one.
pub fn State.add_frame(edit self, edit tx: Tx, machine_id: Str, name: Name) -> FrameKey {
  access.require_role(tx, :technician)
  if not @machines.has(machine_id) { fail error.not_found() }
  if @frames.count_under(machine_id) >= max_frames_per_machine {
    fail error.conflict("A machine can have at most {max_frames_per_machine} frames.")
  }

  key: FrameKey = (machine_id, tx.new_id())
  frame = Frame { name }
  if @frames.has_conflict(key, frame) {
    fail error.conflict("This machine already has a frame with that name.")
  }

  @frames.insert(key, frame)
  key
}

pub State is saved_state.Stored {
  keeps_members = true

  // This runs after every change, whichever route made it. If a rule is broken, nothing is saved.
  fn rules(before: State, after: State, edit tx: Tx) {
    State { machines, frames: _ } = after

    by_admin = machines.all_changes(before.machines, (_, _, _) => tx.role >= access.Role.admin.rank)
    tx.guard_rule("only an admin sets up a machine", by_admin)
  }
}
