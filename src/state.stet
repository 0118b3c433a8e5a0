// The stored data, and the rules that it follows. Rows are kept in memory, and each change is
// synced to a log on disk before its response is sent.
import error
import unicode
import server/saved_state { Tx }
import server/store
import ./access
import ./axes { Limits }

pub type Name = Text where is_name(it), "must be one line of 1 to 60 characters"

fn is_name(text: Str) -> Bool {
  1 <= unicode.trim(text).size
    and text.char_count() <= 60
    and not text.chars.any(c => c.is_unsafe_to_print())
}

pub data Machine { name: Name, limits: Limits }

pub data MachineIndexes { name: store.Index<Text> }

pub MachineIndexes is store.Indexes<Text, Machine> {
  fn add_keys(edit self, _id: Text, machine: Machine) {
    @name.add_unique(unicode.name_key(machine.name))
  }
}

// Other modules can only change these tables through the methods below.
pub type State {
  pub readonly machines: store.Table<Text, Machine, store.InMemory, MachineIndexes> = store.Table(),
}

pub State is store.Tables

pub const database = saved_state.Database<State>.new()

pub fn State.machine(self, id: Str) -> Machine { error.found(@machines.get(id)) }

// Returns the new machine's id.
pub fn State.add_machine(edit self, edit tx: Tx, take machine: Machine) -> Text {
  access.require_role(tx, :admin)
  id = tx.new_id()
  if @machines.has_conflict(id, machine) { fail error.conflict("Another machine has that name.") }
  @machines.insert(id, machine)
  id
}

pub State is saved_state.Stored {
  keeps_members = true

  // This runs after every change, whichever route made it. If a rule is broken, nothing is saved.
  fn rules(before: State, after: State, edit tx: Tx) {
    State { machines } = after

    by_admin = machines.all_changes(before.machines, (_, _, _) => tx.role >= access.Role.admin.rank)
    tx.guard_rule("only an admin sets up a machine", by_admin)
  }
}
