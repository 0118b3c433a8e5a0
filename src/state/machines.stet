// Machines, their travel limits and the record of those.
part of state

// `revision` goes up by one each time that the limits are saved.
pub data Machine { name: Name, limits: Limits, revision: Int = 0 }

// `appearance` isn't a unique index, because the store wouldn't open on older data that has two
// names which look alike.
pub data MachineIndexes { name: store.Index<Text>, appearance: store.Index<Text> }

pub MachineIndexes is store.Indexes<Text, Machine> {
  fn add_keys(edit self, _id: Text, machine: Machine) {
    @name.add_unique(unicode.name_key(machine.name))
    @appearance.add(appearance(machine.name))
  }
}

// The machine's id, and the revision that the change gave it.
pub type LimitsKey = (Text, Int)

// All of a machine's limits, before and after an admin changed some. A new machine had none.
pub data LimitsEntry { admin: Signature, old_limits: Limits, new_limits: Limits }

// For an id that comes from a request, so it fails with 404.
pub fn State.machine(self, id: Str) -> Machine { error.found(@machines.get(id)) }

// Returns the new machine's id.
pub fn State.add_machine(edit self, edit tx: Tx, take machine: Machine) -> Text {
  claim if succeeds { @machines.row(result) == old machine }

  admin = access.signature(edit tx, :admin)
  require_visible(machine.name)
  if @machines.count_by(it => it.appearance, appearance(machine.name)) > 0 {
    fail error.conflict("Another machine has that name.")
  }

  id = tx.new_id()
  entry = LimitsEntry { admin, old_limits: Limits(), new_limits: machine.limits }
  @limits_record.insert((id, machine.revision), entry)
  @machines.insert(id, machine)
  id
}

// Pending proposals are left alone, since an approval checks the limits again.
pub fn State.set_limits(
  edit self,
  edit tx: Tx,
  machine_id: Str,
  base_revision: Int,
  limits: Limits,
) {
  claim if succeeds { (old @machines).row(machine_id)?.revision == base_revision }
  claim if succeeds { @machines.row(machine_id)?.limits == limits }
  claim if succeeds { @machines.differs_only_at(old @machines, machine_id) }
  claim if succeeds {
    every key: FrameKey {
      if key.0 == machine_id and @frames.row(key) is some(frame) {
        @allows(machine_id, frame.offsets)
      }
    }
  }

  admin = access.signature(edit tx, :admin)
  machine = @machine(machine_id)

  // The form sends every limit, so an old one would put back those that have changed since.
  if base_revision != machine.revision {
    fail error.conflict(
      "The limits changed after you opened this form. Reload the machine's page, and try again."
    )
  }

  if @axis_outside(machine_id, limits) is some(axis) {
    fail error.conflict(
      "A frame's offset in {axis.letter} would be outside those limits. It has to be changed first."
    )
  }

  revision = machine.revision + 1
  @machines.put(machine_id, Machine { ..machine, limits, revision })
  if limits != machine.limits {
    entry = LimitsEntry { admin, old_limits: machine.limits, new_limits: limits }
    @limits_record.insert((machine_id, revision), entry)
  }
}

// An axis on which one of the machine's frames has a value that these limits don't allow.
fn State.axis_outside(self, machine_id: Str, limits: Limits) -> Axis? {
  for frame in @frames.all().under(machine_id).values() {
    if axes.axis_outside(limits, frame.offsets) is some(axis) { return axis }
  }

  none
}

spec fn State.allows(self, machine_id: Str, offsets: Offsets) -> Bool {
  @machines.row(machine_id) is some(machine) and every axis, value in offsets {
    machine.limits.get(axis) is some(travel) and travel.min <= value <= travel.max
  }
}
