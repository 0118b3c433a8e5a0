// These tests break each rule in rules.stet on purpose. The routes never do, so nothing else would
// notice if a rule were weakened or removed.
import ./access { Role }
import ./axes { Travel }

const g54: FrameKey = ("mill", "g54")

fn signature(name: Str) -> Signature {
  Signature { id: "1", member_id: name, name, at: Moment.epoch() }
}

fn limits_up_to(max: axes.Microns) -> Limits {
  Map.of_pairs([(Axis.x, Travel { min: 0, max }), (Axis.y, Travel { min: 0, max })])
}

const at_first: Offsets = Map.of_pairs([(Axis.x, 1), (Axis.y, 2)])

// Ann's proposal to set X.
fn setting_x(value: axes.Microns, base_revision: Int = 1) -> Proposal {
  changes: Offsets = Map.of_pairs([(Axis.x, value)])
  Proposal {
    frame: g54,
    base_revision,
    old_offsets: at_first,
    changes,
    reason: "Worn",
    proposer: signature("ann"),
  }
}

fn sample() -> State {
  var state = State {}
  state.machines.put("mill", Machine { name: "Mill", limits: limits_up_to(10) })
  state.frames.put(g54, Frame { name: "G54", revision: 1, offsets: at_first })
  state.proposals.put("good", setting_x(5))
  state.proposals.put("twin", setting_x(5))
  state.proposals.put("stale", setting_x(5, base_revision: 0))
  state.proposals.put("too far", setting_x(11))
  state.proposals.put("decided", Proposal { ..setting_x(5), status: :rejected(signature("bo")) })
  state
}

// The name of the rule that refuses this edit of the sample, or "" if none does.
fn broken_by(user: Str, role: Role, make_edit: fn(edit State)) -> Text {
  before = sample()
  var after = copy before, tx = saved_state.fake_tx(user, Moment.epoch(), role.rank)
  make_edit(edit after)
  saved_state.run_rules(before, after, edit tx)
  "{tx.broken_rule else return ""}"
}

// Approves a proposal with none of the checks.
fn State.force(edit self, id: Str, approver: Str) {
  proposal = @proposals.get(id) else panic("the sample has it")
  @proposals.put(id, Proposal { ..proposal, status: :approved(signature(approver)) })
  offsets = approval.applied(at_first, proposal.changes)
  @frames.put(g54, Frame { name: "G54", revision: 2, offsets, last_proposal: id })
}

// The rule that refuses Bo's approval of the good proposal, if it comes with this edit of the
// frame.
fn broken_by_approval_with(edit_frame: fn(edit Frame)) -> Text {
  broken_by("bo", :technician, state => {
    state.force("good", "bo")
    _ = state.frames.update(g54, edit_frame)
  })
}

test "the rules let a proper approval and a proper proposal through" {
  expect broken_by("bo", :technician, state => state.force("good", "bo")) == ""
  expect broken_by("ann", :technician, state => state.proposals.put("new", setting_x(3))) == ""
}

test "an approval needs the revision that was proposed on, and uses it up" {
  rule = "an approval needs the revision that was proposed on"
  expect broken_by("bo", :technician, state => state.force("stale", "bo")) == rule
  expect broken_by_approval_with(frame => frame.revision = 1) == rule
  expect broken_by("bo", :technician, state => for id in ["good", "twin"] { state.force(id, "bo") })
    == rule
}

test "a frame changes only by an approval" {
  rule = "a frame changes only by an approval"
  frame = Frame { name: "G55", revision: 2, offsets: at_first, last_proposal: "good" }
  expect broken_by("boss", :admin, state => state.frames.put(g54, frame)) == rule
  expect broken_by("boss", :admin, state => state.frames.put(("mill", "g55"), frame)) == rule
  expect broken_by("boss", :admin, state => state.frames.remove(g54)) == rule
}

test "a change takes two technicians, who each sign for themselves" {
  rule = "a change takes two technicians"
  expect broken_by("ann", :admin, state => state.force("good", "ann")) == rule
  expect broken_by("cy", :technician, state => state.force("good", "bo")) == rule
  expect broken_by("olga", :operator, state => state.force("good", "olga")) == rule
  expect broken_by("bo", :technician, state => state.proposals.put("new", setting_x(3))) == rule
}

test "an approval sets just the axes that it names" {
  rule = "an approval sets just the axes that it names"
  expect broken_by_approval_with(frame => frame.offsets[each(Axis.x, Axis.y)] = 6) == rule
  expect broken_by_approval_with(frame => frame.offsets.retain((axis, _) => axis == :x)) == rule
}

test "every offset is within the travel limits" {
  rule = "every offset is within the travel limits"
  expect broken_by("bo", :technician, state => state.force("too far", "bo")) == rule
  expect broken_by("boss", :admin, state => state.machines.put("mill", Machine {
    name: "Mill",
    limits: limits_up_to(1),
  })) == rule

  expect broken_by("boss", :admin, state => state.machines.remove("mill")) == rule
}

test "a proposal starts from the frame as it is" {
  proposal =
    each(setting_x(3, base_revision: 2), Proposal { ..setting_x(3), old_offsets: Offsets() })
  expect broken_by("ann", :technician, state => state.proposals.put("new", proposal))
    == "a proposal starts from the frame as it is"
}

test "a proposal is never edited, and is decided once" {
  rule = "a proposal is never edited, and is decided once"
  expect broken_by("ann", :technician, state => state.proposals.put("good", setting_x(6))) == rule
  expect broken_by("ann", :technician, state => state.proposals.put("decided", setting_x(5)))
    == rule
  expect broken_by("ann", :technician, state => state.proposals.remove("decided")) == rule
}

test "only an admin sets up a machine" {
  machine = Machine { name: "Mill", limits: limits_up_to(99) }
  expect broken_by("ann", :technician, state => state.machines.put("mill", machine))
    == "only an admin sets up a machine"
}

test "a machine or a frame keeps its name" {
  rule = "a machine or a frame keeps its name"
  machine = Machine { name: "Lathe", limits: limits_up_to(10) }
  expect broken_by("boss", :admin, state => state.machines.put("mill", machine)) == rule
  expect broken_by_approval_with(frame => frame.name = "G55") == rule
}
