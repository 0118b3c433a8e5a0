// These tests break each rule in rules/ on purpose. The routes never do, so nothing else would
// notice if a rule were weakened or removed.
import clock { FakeRandom }
import server/members
import ./access { Role }
import ./axes { Travel }

const g54: FrameKey = ("mill", "g54")
const g59: FrameKey = ("mill", "g59")

const now = Moment.from_seconds(1_800_000_000)

const crew: List<(Text, Role)> = [
  ("boss", :admin),
  ("ann", :technician),
  ("bo", :technician),
  ("cy", :technician),
  ("olga", :operator),
]

// The crew's accounts, which get the same ids at every call.
fn accounts() -> Members {
  with Random = FakeRandom.new() {
    var tx = saved_state.fake_tx("", now)
    for (name, role) in crew {
      id = members.add_account(edit tx, name, members.no_password(), database).id
      members.set_role(edit tx, id, role.rank, members.allowed_by_app(), database)
    }

    tx.members
  }
}

fn account(name: Str) -> members.Member { accounts().by_name(name) else panic("the crew has it") }

fn signature(name: Str) -> Signature {
  Signature { id: "1", member_id: account(name).id, name, at: now }
}

fn limits_up_to(max: axes.Microns) -> Limits {
  Map.of_pairs([(Axis.x, Travel { min: 0, max }), (Axis.y, Travel { min: 0, max })])
}

const at_first: Offsets = Map.of_pairs([(Axis.x, 1), (Axis.y, 2)])

fn change_of_x(value: axes.Microns, base_revision: Int = 1) -> FrameChange {
  changes = Map.of_pairs([(Axis.x, value)])
  FrameChange { base_revision, old_offsets: at_first, changes, frame_name: "G54" }
}

fn from_ann(frames: [(Text, FrameChange)]) -> Proposal {
  Proposal {
    machine_id: "mill",
    frames: Map.of_pairs(frames),
    reason: "Worn",
    proposer: signature("ann"),
  }
}

// Ann's proposal to set X of G54.
fn setting_x(value: axes.Microns, base_revision: Int = 1) -> Proposal {
  from_ann([("g54", change_of_x(value, base_revision))])
}

// Her proposal of a proper change to G54, and this one to G59.
fn with_g59(change: FrameChange) -> Proposal {
  from_ann([("g54", change_of_x(5)), ("g59", FrameChange { ..change, frame_name: "G59" })])
}

fn sample() -> State {
  var state = State {}
  state.limits_record.put(("mill", 0), LimitsEntry {
    admin: signature("boss"),
    old_limits: Limits(),
    new_limits: limits_up_to(10),
  })

  state.machines.put("mill", Machine { name: "Mill", limits: limits_up_to(10) })
  state.frames.put(g54, Frame { name: "G54", revision: 1, offsets: at_first })
  state.frames.put(g59, Frame { name: "G59", revision: 1, offsets: at_first })
  state.former_owners.put(("mill", "vise"), "g59")
  state.former_owners.put(("mill", "chuck"), "g54")
  state.proposals.put("pair", with_g59(change_of_x(6)))
  state.proposals.put("half stale", with_g59(change_of_x(6, base_revision: 0)))
  state.proposals.put("half too far", with_g59(change_of_x(11)))
  state.proposals.put("good", setting_x(5))
  state.proposals.put("twin", setting_x(5))
  state.proposals.put("the boss's", Proposal { ..setting_x(5), proposer: signature("boss") })
  state.proposals.put("Olga's", Proposal { ..setting_x(5), proposer: signature("olga") })
  state.proposals.put("stale", setting_x(5, base_revision: 0))
  state.proposals.put("too far", setting_x(11))
  state.proposals.put("decided", Proposal { ..setting_x(5), status: :rejected(signature("bo")) })
  state
}

// The name of the rule that refuses this edit of the sample, or "" if none does.
fn broken_by(user: Str, make_edit: fn(edit State)) -> Text {
  before = sample()
  var after = copy before, tx = saved_state.fake_tx(account(user).id, now, account(user).role)
  tx.members = accounts()
  make_edit(edit after)
  saved_state.run_rules(before, after, edit tx)
  "{tx.broken_rule else return ""}"
}

// The rules in rules/proposals.stet

// Approves a proposal with none of the checks.
fn State.force(edit self, id: Str, approver: Str) {
  proposal = @proposals.get(id) else panic("the sample has it")
  @proposals.put(id, Proposal { ..proposal, status: :approved(signature(approver)) })
  for frame_id, change in proposal.frames {
    offsets = approval.applied(at_first, change.changes)
    frame = Frame { ..@frame_of(proposal, frame_id), revision: 2, offsets, last_proposal: id }
    @frames.put(("mill", frame_id), frame)
  }
}

// The rule that refuses Bo's approval of the good proposal, if it comes with this edit of the
// frame.
fn broken_by_approval_with(edit_frame: fn(edit Frame)) -> Text {
  broken_by("bo", state => {
    state.force("good", "bo")
    _ = state.frames.update(g54, edit_frame)
  })
}

test "the rules let a proper approval and a proper proposal through" {
  expect broken_by("bo", state => state.force("good", "bo")) == ""
  expect broken_by("ann", state => state.proposals.put("new", setting_x(3))) == ""
}

test "an approval needs the revision that was proposed on, and uses it up" {
  rule = "an approval needs the revision that was proposed on"
  expect broken_by("bo", state => state.force("stale", "bo")) == rule
  expect broken_by_approval_with(frame => frame.revision = 1) == rule
  expect broken_by("bo", state => for id in ["good", "twin"] { state.force(id, "bo") }) == rule
}

test "a proposal is applied to all of its frames, and no others" {
  expect broken_by("bo", state => state.force("pair", "bo")) == ""

  left_out = each(g54, g59)
  expect broken_by("bo", state => {
    state.force("pair", "bo")
    state.frames.put(left_out, sample().frame(left_out))
  }) == "an approval needs the revision that was proposed on"

  expect broken_by("bo", state => {
    state.force("good", "bo")
    state.frames.put(g59, Frame { ..state.frame(g54), name: "G59" })
  }) == "a frame changes only by an approval or a rename"
}

test "the rules for an approval hold for each of its frames" {
  expect broken_by("bo", state => state.force("half stale", "bo"))
    == "an approval needs the revision that was proposed on"
  expect broken_by("bo", state => state.force("half too far", "bo"))
    == "every offset is within the travel limits"
  expect broken_by("bo", state => {
    state.force("pair", "bo")
    _ = state.frames.update(g59, frame => frame.offsets[Axis.x] = 5)
  }) == "an approval sets just the axes that it names"
}

test "a frame changes only by an approval or a rename" {
  rule = "a frame changes only by an approval or a rename"
  frame = Frame { name: "G54", revision: 2, offsets: at_first, last_proposal: "good" }
  expect broken_by("boss", state => state.frames.put(g54, frame)) == rule
  expect broken_by("boss", state => state.frames.put(("mill", "g55"), frame)) == rule
  expect broken_by("boss", state => state.frames.remove(g54)) == rule
}

test "a change takes two technicians, who each sign for themselves" {
  rule = "a change takes two technicians"
  expect broken_by("ann", state => state.force("good", "ann")) == rule
  expect broken_by("boss", state => state.force("the boss's", "boss")) == rule
  expect broken_by("cy", state => state.force("good", "bo")) == rule
  expect broken_by("olga", state => state.force("good", "olga")) == rule
  expect broken_by("bo", state => state.proposals.put("new", setting_x(3))) == rule
}

test "the proposer is still a technician at the approval" {
  expect broken_by("bo", state => state.force("Olga's", "bo"))
    == "the proposer is still a technician at the approval"
  expect broken_by("bo", state => state.force("the boss's", "bo")) == ""
}

test "a signature has its account's name and the time of the change" {
  rule = "a signature has its account's name and the time of the change"
  true_one = signature("bo")
  false_one = each(
    Signature { ..true_one, name: "cy" },
    Signature { ..true_one, at: now - 1ms },
    Signature { ..true_one, at: now + 1ms },
  )

  proposal = Proposal { ..setting_x(3), proposer: false_one }
  expect broken_by("bo", state => state.proposals.put("new", proposal)) == rule

  decision = each(Status.approved(false_one), Status.rejected(false_one))
  expect broken_by("bo", state => {
    if decision is :approved(_) { state.force("good", "bo") }
    state.proposals.put("good", Proposal { ..setting_x(5), status: decision })
  }) == rule
}

test "an approval sets just the axes that it names" {
  rule = "an approval sets just the axes that it names"
  expect broken_by_approval_with(frame => frame.offsets[each(Axis.x, Axis.y)] = 6) == rule
  expect broken_by_approval_with(frame => frame.offsets.retain((axis, _) => axis == :x)) == rule
}

test "a proposal starts from the frame as it is" {
  change =
    each(change_of_x(3, base_revision: 2), FrameChange { ..change_of_x(3), old_offsets: Offsets() })
  proposal = each(from_ann([("g54", change)]), with_g59(change))
  expect broken_by("ann", state => state.proposals.put("new", proposal))
    == "a proposal starts from the frame as it is"
}

test "a proposal has the name of each of its frames" {
  expect broken_by("ann", state => state.proposals.put("new", with_g59(change_of_x(3)))) == ""

  change = FrameChange { ..change_of_x(3), frame_name: each(none, some("G54")) }
  proposal = from_ann([("g54", change_of_x(3)), ("g59", change)])
  expect broken_by("ann", state => state.proposals.put("new", proposal))
    == "a proposal starts from the frame as it is"
}

test "a proposal is never edited, and is decided once" {
  rule = "a proposal is never edited, and is decided once"
  expect broken_by("ann", state => state.proposals.put("good", setting_x(6))) == rule
  expect broken_by("ann", state => state.proposals.put("decided", setting_x(5))) == rule
  expect broken_by("ann", state => state.proposals.remove("decided")) == rule
}

// The rules in rules/frames.stet

// The rule that refuses this rename of G54, if it comes with this edit of the frame.
fn broken_by_rename(user: Str, name: Name, edit_frame: fn(edit Frame)) -> Text {
  var frame = Frame { name, revision: 2, offsets: at_first, first_name: "G54" }
  edit_frame(edit frame)
  broken_by(user, state => {
    state.frames.put(g54, frame)
    state.former_owners.put(("mill", "g54"), "g54")
  })
}

test "only a technician adds a frame" {
  (key, frame): (FrameKey, Frame) = (("mill", "g55"), Frame { name: "G55" })
  expect broken_by("olga", state => state.frames.put(key, frame))
    == "only a technician adds a frame"
  expect broken_by("ann", state => state.frames.put(key, frame)) == ""
}

test "a machine keeps its name, and a frame its original one" {
  rule = "a machine keeps its name, and a frame its original one"
  machine = Machine { name: "Lathe", limits: limits_up_to(10) }
  expect broken_by("boss", state => state.machines.put("mill", machine)) == rule
  expect broken_by_approval_with(frame => frame.name = "G55") == rule
  expect broken_by_approval_with(frame => frame.first_name = "G55") == rule
  expect broken_by_rename("boss", "G55", frame => frame.first_name = none) == rule
}

test "only an admin renames a frame" {
  expect broken_by_rename("boss", "G55", _ => {}) == ""
  expect broken_by_rename(each("ann", "olga"), "G55", _ => {}) == "only an admin renames a frame"
}

test "a rename raises the frame's revision, and keeps its offsets" {
  rule = "a rename raises the frame's revision, and keeps its offsets"
  expect broken_by_rename("boss", "G55", frame => frame.revision = 1) == rule
  expect broken_by_rename("boss", "G55", frame => frame.offsets[Axis.x] = 5) == rule
  expect broken_by_rename("boss", "G55", frame => frame.last_proposal = "good") == rule
}

test "a frame is given a name that its machine's other frames don't have" {
  rule = "a frame is given a name that its machine's other frames don't have"
  expect broken_by_rename("boss", "g54", _ => {}) == ""
  expect broken_by_rename("boss", "g59\u{200b}", _ => {}) == rule
  expect broken_by("ann", state => state.frames.put(("mill", "twin"), Frame {
    name: "G59\u{200b}",
  })) == rule
}

test "a frame that has offsets isn't renamed to a name that belongs to another" {
  expect broken_by_rename("boss", "Chuck", _ => {}) == ""
  expect broken_by_rename("boss", "Vise", _ => {})
    == "a frame that has offsets isn't renamed to a name that belongs to another"
}

test "a name's former owner is the last frame to leave it with offsets" {
  rule = "a name's former owner is the last frame to leave it with offsets"
  renamed = Frame { name: "G55", revision: 2, offsets: at_first, first_name: "G54" }
  expect broken_by("boss", state => state.frames.put(g54, renamed)) == rule
  expect broken_by("boss", state => state.former_owners.remove(("mill", "vise"))) == rule
  expect broken_by("boss", state => state.former_owners.put(("mill", "vise"), "g54")) == rule
}

// The rules in rules/machines.stet

// The boss widens the sample's limits.
fn widening() -> LimitsEntry {
  LimitsEntry {
    admin: signature("boss"),
    old_limits: limits_up_to(10),
    new_limits: limits_up_to(99),
  }
}

fn State.widen(edit self, entry: LimitsEntry?) {
  @machines.put("mill", Machine { name: "Mill", limits: limits_up_to(99), revision: 1 })
  if entry is some(recorded) { @limits_record.put(("mill", 1), recorded) }
}

test "only an admin sets up a machine" {
  machine = Machine { name: "Mill", limits: limits_up_to(99) }
  expect broken_by("ann", state => state.machines.put("mill", machine))
    == "only an admin sets up a machine"
}

test "saving a machine raises its revision" {
  machine = Machine { name: "Mill", limits: limits_up_to(99) }
  expect broken_by("boss", state => state.machines.put("mill", machine))
    == "saving a machine raises its revision"
  expect broken_by("boss", state => state.widen(widening())) == ""
}

test "every change of limits is on record" {
  rule = "every change of limits is on record"
  machine = Machine { name: "Mill", limits: limits_up_to(10), revision: 1 }
  expect broken_by("boss", state => state.widen(none)) == rule
  expect broken_by("boss", state => state.machines.put("lathe", Machine {
    ..machine,
    name: "Lathe",
  })) == rule

  expect broken_by("boss", state => state.machines.put("mill", machine)) == ""
}

const true_entries = "an entry tells of a real change of limits, and is never edited"

test "an entry has the true limits, admin and time" {
  (entry, boss) = (widening(), signature("boss"))
  false_one = each(
    LimitsEntry { ..entry, old_limits: limits_up_to(11) },
    LimitsEntry { ..entry, old_limits: Limits() },
    LimitsEntry { ..entry, new_limits: limits_up_to(11) },
    LimitsEntry { ..entry, admin: Signature { ..boss, member_id: account("cy").id } },
    LimitsEntry { ..entry, admin: Signature { ..boss, name: "cy" } },
    LimitsEntry { ..entry, admin: Signature { ..boss, at: now - 1ms } },
  )

  expect broken_by("boss", state => state.widen(false_one)) == true_entries
}

test "a new machine's entry has no old limits" {
  (old_limits, rule): (Limits, Str) = each((Limits(), ""), (limits_up_to(10), true_entries))
  expect broken_by("boss", state => {
    state.machines.put("lathe", Machine { name: "Lathe", limits: limits_up_to(99) })
    state.limits_record.put(("lathe", 0), LimitsEntry { ..widening(), old_limits })
  }) == rule
}

test "an entry is never edited, removed or made up" {
  expect broken_by("boss", state => state.limits_record.remove(("mill", 0))) == true_entries
  expect broken_by("boss", state => state.limits_record.put(("mill", 0), widening()))
    == true_entries
  expect broken_by("boss", state => {
    state.widen(widening())
    state.limits_record.put(("mill", 2), widening())
  }) == true_entries

  expect broken_by("boss", state => {
    state.machines.put("mill", Machine { name: "Mill", limits: limits_up_to(10), revision: 1 })
    state.limits_record.put(("mill", 1), LimitsEntry { ..widening(), new_limits: limits_up_to(10) })
  }) == true_entries
}

test "every offset is within the travel limits" {
  rule = "every offset is within the travel limits"
  expect broken_by("bo", state => state.force("too far", "bo")) == rule
  expect broken_by("boss", state => {
    state.machines.put("mill", Machine { name: "Mill", limits: limits_up_to(1), revision: 1 })
    state.limits_record.put(("mill", 1), LimitsEntry { ..widening(), new_limits: limits_up_to(1) })
  }) == rule

  expect broken_by("boss", state => state.machines.remove("mill")) == rule
}
