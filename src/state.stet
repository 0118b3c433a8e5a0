// The stored data, and the changes that can be made to it. Rows are kept in memory, and each change
// is synced to a log on disk before its response is sent.
part valid_state

import error
import unicode
import server/members { Members }
import server/saved_state { Tx }
import server/store
import ./access { Role }
import ./approval
import ./axes { Axis, Limits, Offsets }
import ./proposing/blame
import ./proposing/drafts { Draft }
import ./rules
import ./signing { Confirmed }
import ./text_rules { appearance, Name, Reason, require_visible }

// `revision` goes up by one each time that the limits are saved.
pub data Machine { name: Name, limits: Limits, revision: Int = 0 }

// Here and for frames, `appearance` isn't a unique index, because the store wouldn't open on older
// data that has two names which look alike.
pub data MachineIndexes { name: store.Index<Text>, appearance: store.Index<Text> }

pub MachineIndexes is store.Indexes<Text, Machine> {
  fn add_keys(edit self, _id: Text, machine: Machine) {
    @name.add_unique(unicode.name_key(machine.name))
    @appearance.add(appearance(machine.name))
  }
}

// The machine's id, and then the frame's own.
pub type FrameKey = (Text, Text)

// `revision` goes up by one with each approved change and each rename. `last_proposal` is the
// latest approved change's id. `first_name` is none until the frame is renamed.
pub data Frame {
  name: Name,
  revision: Int = 0,
  offsets: Offsets = Offsets(),
  last_proposal: Text? = none,
  first_name: Name? = none,
}

pub fn Frame.original_name(self) -> Name { @first_name else @name }

// The machine's id, and a name's `appearance`. These are saved, so a change to that function needs
// a new version of the keys of `State.former_owners`.
pub type NameKey = (Text, Text)

pub data FrameIndexes {
  name: store.Index<(Text, Text)>,
  appearance: store.Index<NameKey>,
  first_name: store.Index<NameKey>,
}

pub FrameIndexes is store.Indexes<FrameKey, Frame> {
  fn add_keys(edit self, key: FrameKey, frame: Frame) {
    @name.add_unique((key.0, unicode.name_key(frame.name)))
    @appearance.add((key.0, appearance(frame.name)))
    if frame.first_name is some(first) { @first_name.add((key.0, appearance(first))) }
  }
}

// Who did something, and when. Later signatures have later ids, even if the clock is set back.
pub data Signature { id: Text, member_id: Text, name: Text, at: Moment }

// The machine's id, and the revision that the change gave it.
pub type LimitsKey = (Text, Int)

// All of a machine's limits, before and after an admin changed some. A new machine had none.
pub data LimitsEntry { admin: Signature, old_limits: Limits, new_limits: Limits }

// A proposal that its own proposer rejected is shown as withdrawn.
pub type Status = pending | approved(Signature) | rejected(Signature)

// What a proposal does to one frame. `old_offsets` and `frame_name` are the frame's at
// `base_revision`. Proposals from before frames could be renamed have no `frame_name`.
pub data FrameChange {
  base_revision: Int,
  old_offsets: Offsets,
  changes: Offsets,
  frame_name: Name? = none,
}

// What the frame was called when this change was proposed.
pub fn FrameChange.name_of(self, frame: Frame) -> Text { @frame_name else frame.original_name() }

pub const max_frames_per_proposal = 50

// By the frames' own ids, in the order that the machine's table had.
pub type FrameChanges = Map<Text, FrameChange> where 1 <= it.size <= max_frames_per_proposal

pub data Proposal {
  machine_id: Text,
  frames: FrameChanges,
  reason: Reason,
  proposer: Signature,
  status: Status = :pending,
}

pub fn Proposal.approver(self) -> Signature {
  :approved(signature) = @status else panic("the history has only approved proposals")
  signature
}

pub Proposal is store.Row {
  version = 2

  fn upgrade(take old: ProposalV1) -> Proposal {
    change = FrameChange {
      base_revision: old.base_revision,
      old_offsets: old.old_offsets,
      changes: old.changes,
      frame_name: none,
    }

    var frames = Map<Text, FrameChange>()
    frames[old.frame.1] = change
    Proposal {
      machine_id: old.frame.0,
      frames,
      reason: old.reason,
      proposer: old.proposer,
      status: old.status,
    }
  }
}

// A proposal as it was saved when it could have only one frame.
data ProposalV1 {
  frame: FrameKey,
  base_revision: Int,
  old_offsets: Offsets,
  changes: Offsets,
  reason: Reason,
  proposer: Signature,
  status: Status = :pending,
}

pub ProposalV1 is store.Row

// A machine's history is its approved proposals themselves, so the two can't disagree.
pub data ProposalIndexes {
  pending: store.Index<Text>,
  pending_from: store.Index<Text>,
  pending_on: store.Index<(Text, Int)>,  // a frame's own id, and the revision that's proposed on
  history: store.Index<(Text, Text)>,

  // These two order the lines of the history by the approver's signature too.
  named: store.Index<(Text, Text, Text)>,  // under a `NameKey`
  unnamed: store.Index<(Text, Text)>,  // under a frame's own id, if the line has no `frame_name`
}

pub ProposalIndexes is store.Indexes<Text, Proposal> {
  fn add_keys(edit self, id: Text, proposal: Proposal) {
    match proposal.status {
      :pending => {
        @pending.add(id)  // Ids sort by age.
        @pending_from.add(proposal.proposer.member_id)
        add_frame_keys(edit @pending_on, proposal)
      }
      :approved(approver) => {
        @history.add((proposal.machine_id, approver.id))
        add_line_keys(edit @named, edit @unnamed, proposal, approver)
      }
      :rejected(_) => {}
    }
  }
}

// With these loops in `add_keys` itself, a proof couldn't tell what the other indexes hold.
fn add_frame_keys(edit index: store.Index<(Text, Int)>, proposal: Proposal) {
  for frame_id, change in proposal.frames { index.add((frame_id, change.base_revision)) }
}

fn add_line_keys(
  edit named: store.Index<(Text, Text, Text)>,
  edit unnamed: store.Index<(Text, Text)>,
  proposal: Proposal,
  approver: Signature,
) {
  for frame_id, change in proposal.frames {
    match change.frame_name {
      some(name) => named.add((proposal.machine_id, appearance(name), approver.id))
      none => unnamed.add((frame_id, approver.id))
    }
  }
}

const max_pending_per_technician = 1_000

// A machine's page shows all of its frames at once.
const max_frames_per_machine = 1_000

// Other modules can only change these tables through the methods below.
pub type State {
  pub readonly machines: store.Table<Text, Machine, store.InMemory, MachineIndexes> = store.Table(),
  pub readonly frames: store.Table<FrameKey, Frame, store.InMemory, FrameIndexes> = store.Table(),
  pub readonly proposals: store.Table<Text, Proposal, store.InMemory, ProposalIndexes> =
    store.Table(),
  pub readonly limits_record: store.Table<LimitsKey, LimitsEntry> = store.Table(),

  // The own id of the last frame that had offsets when it was renamed from each name.
  pub readonly former_owners: store.Table<NameKey, Text> = store.Table(),
  counters: store.Table<Text, Int> = store.Table(),
}

pub State is store.Tables

pub const database = saved_state.Database<State>.new()

// These three are for ids that come from a request, and fail with 404.
pub fn State.machine(self, id: Str) -> Machine { error.found(@machines.get(id)) }
pub fn State.frame(self, key: FrameKey) -> Frame { error.found(@frames.get(key)) }
pub fn State.proposal(self, id: Str) -> Proposal { error.found(@proposals.get(id)) }

pub fn State.machine_of(self, proposal: Proposal) -> Machine {
  @machines.get(proposal.machine_id) else panic("machines are never removed")
}

pub fn State.frame_of(self, proposal: Proposal, frame_id: Str) -> Frame {
  @frames.get((proposal.machine_id, frame_id)) else panic("frames are never removed")
}

// What the proposal calls one of its frames.
pub fn State.name_in(self, proposal: Proposal, frame_id: Str) -> Text {
  change = proposal.frames.get(frame_id) else panic("the frame is one of the proposal's")
  change.name_of(@frame_of(proposal, frame_id))
}

// These frames of the machine, in the order of its table. Fails with 404 if it lacks any of them.
pub fn State.in_table_order(self, machine_id: Str, frame_ids: [Text]) -> List<Text> {
  claim succeeds == every id in frame_ids { @frames.row((machine_id, id)) is not none }
  claim if succeeds {
    every id: Text { result.has(id) == frame_ids.has(id) }
  }

  var keyed = List<(Text, Text)>()
  for id in frame_ids {
    keyed.push((unicode.name_key(@frame((machine_id, id)).name), id))
  }

  keyed.sort()
  keyed.map(pair => pair.1)
}

// One edited frame makes the whole proposal stale.
pub fn State.is_stale(self, proposal: Proposal) -> Bool {
  proposal.frames.any((id, change) => approval.is_stale(change, @frame_of(proposal, id)))
}

// The oldest pending proposals that include this frame and aren't stale, with their ids.
pub fn State.fresh_proposals(self, key: FrameKey, most: Int) -> List<(Text, Proposal)> {
  var found = List<(Text, Proposal)>()
  for row in @proposals.all_with_key(it => it.pending_on, (key.1, @frame(key).revision)) {
    if found.size == most { break }
    proposal = row.value()
    if not @is_stale(proposal) { found.push((row.key(), proposal)) }
  }

  found
}

pub type History = store.Iter<Text, Proposal, store.InMemory, store.ByIndex<(Text, Text)>>

// The machine's approved proposals, in the order of their approvals.
pub fn State.history(self, machine_id: Str) -> History {
  @proposals.all_by(it => it.history).under(machine_id)
}

// Goes up with every change by someone who has a role, which is how open pages know to refresh.
pub fn State.version(self) -> Int { @counters.get("version") else 0 }

// Returns the new machine's id.
pub fn State.add_machine(edit self, edit tx: Tx, take machine: Machine) -> Text {
  claim if succeeds { @machines.row(result) == old machine }

  admin = access.signature(edit tx, :admin)
  require_visible(machine.name)
  if @machines.count_by(it => it.appearance, appearance(machine.name)) > 0 {
    fail error.conflict("Another machine has that name.")
  }

  id = tx.new_id()
  entry = LimitsEntry { admin, old_limits: Limits(), new_limits: machine.limits }
  @limits_record.insert((id, machine.revision), entry)
  @machines.insert(id, machine)
  id
}

// Pending proposals are left alone, since an approval checks the limits again.
pub fn State.set_limits(
  edit self,
  edit tx: Tx,
  machine_id: Str,
  base_revision: Int,
  limits: Limits,
) {
  claim if succeeds { (old @machines).row(machine_id)?.revision == base_revision }
  claim if succeeds { @machines.row(machine_id)?.limits == limits }
  claim if succeeds { @machines.differs_only_at(old @machines, machine_id) }
  claim if succeeds {
    every key: FrameKey {
      if key.0 == machine_id and @frames.row(key) is some(frame) {
        @allows(machine_id, frame.offsets)
      }
    }
  }

  admin = access.signature(edit tx, :admin)
  machine = @machine(machine_id)

  // The form sends every limit, so an old one would put back those that have changed since.
  if base_revision != machine.revision {
    fail error.conflict(
      "The limits changed after you opened this form. Reload the machine's page, and try again."
    )
  }

  if @axis_outside(machine_id, limits) is some(axis) {
    fail error.conflict(
      "A frame's offset in {axis.letter} would be outside those limits. It has to be changed first."
    )
  }

  revision = machine.revision + 1
  @machines.put(machine_id, Machine { ..machine, limits, revision })
  if limits != machine.limits {
    entry = LimitsEntry { admin, old_limits: machine.limits, new_limits: limits }
    @limits_record.insert((machine_id, revision), entry)
  }
}

// An axis on which one of the machine's frames has a value that these limits don't allow.
fn State.axis_outside(self, machine_id: Str, limits: Limits) -> Axis? {
  for frame in @frames.all().under(machine_id).values() {
    if axes.axis_outside(limits, frame.offsets) is some(axis) { return axis }
  }

  none
}

// The frame starts with no values, since it takes two people to set one.
pub fn State.add_frame(edit self, edit tx: Tx, machine_id: Str, name: Name) -> FrameKey {
  access.require_role(tx, :technician)
  if not @machines.has(machine_id) { fail error.not_found() }
  if @frames.count_under(machine_id) >= max_frames_per_machine {
    fail error.conflict("A machine can have at most {max_frames_per_machine} frames.")
  }

  key: FrameKey = (machine_id, tx.new_id())
  @require_free_name(key, name)
  @frames.insert(key, Frame { name })
  key
}

// The revision goes up, so what was written or reviewed for one name can't be applied to another.
pub fn State.rename_frame(edit self, edit tx: Tx, key: FrameKey, name: Name) {
  claim succeeds
    == (old tx.role >= Role.admin.rank
      and (old @frames).row(key) is some(was)
      and (name == was.name
        or ((old self).is_free_name(key, name)
          and not (old self).is_anothers_name(key, was, name))))
  claim if succeeds {
    (old @frames).row(key) is some(was)
      and @frames.row(key) is some(now)
      and now.name == name
      and now.offsets == was.offsets
      and if name == was.name { identical(self, old self) }
  }

  claim @frames.differs_only_at(old @frames, key) and identical(@proposals, old @proposals)

  access.require_role(tx, :admin)
  frame = @frame(key)
  if name == frame.name { return }

  @require_free_name(key, name)
  if @is_anothers_name(key, frame, name) {
    fail error.conflict(
      "That name last stood for another frame's offsets, so giving it to this frame would change them with no approval."
    )
  }

  if not frame.offsets.is_empty() { @former_owners.put((key.0, appearance(frame.name)), key.1) }

  revision = frame.revision + 1
  @frames.put(key, Frame { ..frame, name, revision, first_name: frame.original_name() })
}

// Whether this free name would put the frame's offsets where another frame's last stood.
fn State.is_anothers_name(self, key: FrameKey, frame: Frame, name: Str) -> Bool {
  wanted: NameKey = (key.0, appearance(name))
  if frame.offsets.is_empty() or wanted.1 == appearance(frame.name) { return false }

  // Earlier builds kept no former owners.
  owner = @former_owners.get(wanted) else @last_in_history(wanted)
  owner is not none and owner != key.1
}

// The own id of the frame in the latest line of the history that has this name, which is free.
fn State.last_in_history(self, name: NameKey) -> Text? {
  var latest = @proposals.all_by(it => it.named).under(name).reversed().limit(1).values()
  for key in @frames.all_with_key(it => it.first_name, name).keys() {
    latest.append(@proposals.all_by(it => it.unnamed).under(key.1).reversed().limit(1).values())
  }

  proposal = try latest.max_by(it => it.approver().id)
  proposal.frames.keys().last_where(id => appearance(@name_in(proposal, id)) == name.1)
}

// Fails unless the name can be seen, and told from those of the machine's other frames.
fn State.require_free_name(self, key: FrameKey, name: Str) {
  claim succeeds == @is_free_name(key, name)

  require_visible(name)
  alike = @frames.all_with_key(it => it.appearance, (key.0, appearance(name))).keys()
  if alike.any(other => other != key) {
    fail error.conflict("This machine already has a frame with that name.")
  }
}

spec fn State.is_free_name(self, key: FrameKey, name: Str) -> Bool {
  not appearance(name).is_empty() and every other: FrameKey {
    if other.0 == key.0 and other != key and @frames.row(other) is some(frame) {
      appearance(frame.name) != appearance(name)
    }
  }
}

// Returns the new proposal's id.
pub fn State.propose(
  edit self,
  edit tx: Tx,
  confirmed: Confirmed,
  machine_id: Str,
  draft: Draft,
) -> Text {
  claim succeeds
    == (confirmed.member_id == old tx.user_id
      and (old self).is_proposable(machine_id, draft, old tx))
  claim if succeeds {
    @proposals.row(result) is some(proposal)
      and proposal.machine_id == machine_id
      and proposal.reason == draft.reason
      and (old self).comes_to(machine_id, draft, proposal.frames)
  }

  proposer = confirmed.signature(edit tx)
  frames = @frame_changes(machine_id, draft)
  if @proposals.count_by(it => it.pending_from, proposer.member_id) >= max_pending_per_technician {
    fail error.conflict(
      "You have {max_pending_per_technician} proposals waiting. Withdraw one first."
    )
  }

  id = tx.new_id()
  @proposals.insert(id, Proposal { machine_id, frames, reason: draft.reason, proposer })
  id
}

// What the draft would do to each of its frames, apart from those that it wouldn't change.
fn State.frame_changes(self, machine_id: Str, draft: Draft) -> FrameChanges {
  claim succeeds == @is_sound(machine_id, draft)
  claim if succeeds { @comes_to(machine_id, draft, result) }

  limits = @machine(machine_id).limits
  frame_ids = @in_table_order(machine_id, draft.rows.keys())

  // The values were chosen from what the form showed, so that's the revision that they're based on.
  for id, row in draft.rows {
    if @frame((machine_id, id)).revision != row.base_revision {
      fail error.conflict("A frame changed while you were writing.")
    }
  }

  var frames = Map<Text, FrameChange>()
  for at, id in frame_ids {
    invariant every i in 0..at { @has_outcome(machine_id, draft, frames, frame_ids[i]) }
    invariant every kept, _ in frames { @has_outcome(machine_id, draft, frames, kept) }
    invariant every i in 0..at {
      draft.rows.get(frame_ids[i]) is some(row)
        and @frames.row((machine_id, frame_ids[i])) is some(frame)
        and draft.fits(row, frame, limits)
    }

    row = draft.rows.get(id) else panic("these are the draft's own ids")
    frame = @frame((machine_id, id))
    kept = draft.change(row, frame, limits) catch failure { fail blame.on_frame(id, failure) }
    if kept is some(change) { frames[id] = change }
  }

  error.check(not frames.is_empty(), "Give a new value for at least one axis.")
  frames
}

// All that a proposal needs, but the password.
spec fn State.is_proposable(self, machine_id: Str, draft: Draft, tx: Tx) -> Bool {
  tx.role >= Role.technician.rank
    and @is_sound(machine_id, draft)
    and @proposals.rows_with(it => it.pending_from, tx.user_id).size() < 1_000
}

// Every chosen frame is as its row showed it and gets values that it may have, and one would
// change.
spec fn State.is_sound(self, machine_id: Str, draft: Draft) -> Bool {
  @machines.row(machine_id) is some(machine)
    and (every id, row in draft.rows {
      @frames.row((machine_id, id)) is some(frame)
        and frame.revision == row.base_revision
        and draft.fits(row, frame, machine.limits)
    })
    and any id, row in draft.rows {
      @frames.row((machine_id, id)) is some(frame) and draft.alters(row, frame)
    }
}

// `frames` has just the chosen frames that would change, each with the values that were asked for.
spec fn State.comes_to(
  self,
  machine_id: Str,
  draft: Draft,
  frames: Map<Text, FrameChange>,
) -> Bool {
  (every id, _ in draft.rows { @has_outcome(machine_id, draft, frames, id) })
    and every id, _ in frames { @has_outcome(machine_id, draft, frames, id) }
}

spec fn State.has_outcome(
  self,
  machine_id: Str,
  draft: Draft,
  frames: Map<Text, FrameChange>,
  id: Text,
) -> Bool {
  draft.rows.get(id) is some(row)
    and @frames.row((machine_id, id)) is some(frame)
    and row.base_revision == frame.revision
    and draft.comes_to(row, frame, frames.get(id))
}

// Why this technician can't approve the proposal now, or none if they can.
pub fn State.refusal(
  self,
  proposal: Proposal,
  approver_id: Str,
  accounts: Members,
) -> approval.Refusal? {
  proposer_role = access.role_of(accounts, proposal.proposer.member_id)
  if approval.refusal(proposal, approver_id, proposer_role) is some(refusal) { return refusal }

  limits = @machine_of(proposal).limits
  for frame_id, change in proposal.frames {
    frame = @frame_of(proposal, frame_id)
    if approval.frame_refusal(change, frame, limits) is some(refusal) { return refusal }
  }

  none
}

pub fn State.approve(edit self, edit tx: Tx, confirmed: Confirmed, id: Str) {
  claim succeeds == (confirmed.member_id == old tx.user_id and (old self).is_approvable(id, old tx))
  claim if fails { identical(self, old self) }
  claim if succeeds { @has_applied(id, old self) }
  claim if succeeds and (old self).is_within_limits() { @is_within_limits() }

  approver = confirmed.signature(edit tx)
  proposal = @proposal(id)
  if @refusal(proposal, approver.member_id, tx.members) is some(refusal) { fail refusal.error() }

  for frame_id, change in proposal.frames {
    invariant every key: FrameKey {
      if proposal.change_at(key) is some(done) and not _rest.has(key.1) {
        is_applied(id, done, (old @frames).row(key), @frames.row(key))
      } else {
        identical(@frames.row(key), (old @frames).row(key))
      }
    }

    var frame = @frame_of(proposal, frame_id)
    frame.offsets = approval.applied(frame.offsets, change.changes)
    frame.revision += 1
    frame.last_proposal = id
    @frames.put((proposal.machine_id, frame_id), frame)
  }

  @proposals.put(id, Proposal { ..proposal, status: :approved(approver) })
}

// All that an approval needs, but the password. This repeats `refusal` on purpose, with its
// lookups.
spec fn State.is_approvable(self, id: Str, tx: Tx) -> Bool {
  tx.role >= Role.technician.rank
    and @proposals.row(id) is some(proposal)
    and proposal.status is :pending
    and proposal.proposer.member_id != tx.user_id
    and tx.members.get(proposal.proposer.member_id) is some(proposer)
    and proposer.role >= Role.technician.rank
    and every frame_id, change in proposal.frames {
      @frames.row((proposal.machine_id, frame_id))?.revision == change.base_revision
        and @allows(proposal.machine_id, change.changes)
    }
}

spec fn State.allows(self, machine_id: Str, offsets: Offsets) -> Bool {
  @machines.row(machine_id) is some(machine) and every axis, value in offsets {
    machine.limits.get(axis) is some(travel) and travel.min <= value <= travel.max
  }
}

// Since `before`, this proposal has been approved and each of its frames given its values and its
// next revision, and no other row has changed.
spec fn State.has_applied(self, id: Str, before: State) -> Bool {
  before.proposals.row(id) is some(proposal)
    and @proposals.row(id)?.status is some(:approved(_))
    and (every key: FrameKey {
      if proposal.change_at(key) is some(change) {
        is_applied(id, change, before.frames.row(key), @frames.row(key))
      } else {
        identical(@frames.row(key), before.frames.row(key))
      }
    })
    and @proposals.differs_only_at(before.proposals, id)
    and identical(@machines, before.machines)
    and identical(@limits_record, before.limits_record)
}

spec fn is_applied(id: Str, change: FrameChange, was: Frame?, now: Frame?) -> Bool {
  was is some(old_frame)
    and now is some(frame)
    and frame.name == old_frame.name
    and frame.revision == old_frame.revision + 1
    and frame.last_proposal == id
    and every axis: Axis {
      frame.offsets.get(axis) == (change.changes.get(axis) else old_frame.offsets.get(axis))
    }
}

spec fn Proposal.change_at(self, key: FrameKey) -> FrameChange? {
  if key.0 == @machine_id { @frames.get(key.1) } else { none }
}

pub fn State.reject(edit self, edit tx: Tx, id: Str) {
  claim succeeds
    == (old tx.role >= Role.technician.rank and (old @proposals).row(id)?.status == :pending)
  claim if succeeds { @proposals.row(id)?.status is some(:rejected(_)) }
  claim identical(@frames, old @frames)

  technician = access.signature(edit tx, :technician)
  proposal = @proposal(id)
  if proposal.status is not :pending { fail approval.Refusal.already_decided.error() }
  @proposals.put(id, Proposal { ..proposal, status: :rejected(technician) })
}

pub State is saved_state.Stored {
  keeps_members = true

  fn add_to_change(before: State, edit after: State, edit tx: Tx) {
    // Anyone can sign up and sign in, and that mustn't set every open page fetching.
    if tx.role < Role.operator.rank { return }
    after.counters.put("version", before.version() + 1)
  }

  // These run on every change, and if one is broken nothing is saved. They're also proved for every
  // route, including any that's added later.
  fn rules(before: State, after: State, edit tx: Tx) {
    // A new table won't compile until it's listed here, as a reminder to give it a rule.
    State {
      machines: _,
      frames: _,
      proposals: _,
      limits_record: _,
      former_owners: _,
      counters: _,
    } = after

    on_base_revision = tx.keeps_rule(
      "an approval needs the revision that was proposed on",
      rules.is_on_base_revision(before, after),
    )
    proved require on_base_revision

    only_by_approval = tx.keeps_rule(
      "a frame changes only by an approval or a rename",
      rules.changes_only_by_approval_or_rename(before, after),
    )
    proved require only_by_approval

    two_technicians = tx.keeps_rule(
      "a change takes two technicians",
      rules.takes_two_technicians(before, after, tx),
    )
    proved require two_technicians

    still_technician = tx.keeps_rule(
      "the proposer is still a technician at the approval",
      rules.proposer_is_still_technician(before, after, tx),
    )
    proved require still_technician

    signed_truly = tx.keeps_rule(
      "a signature has its account's name and the time of the change",
      rules.is_signed_truly(before, after, tx),
    )
    proved require signed_truly

    named_axes = tx.keeps_rule(
      "an approval sets just the axes that it names",
      rules.sets_named_axes(before, after),
    )
    proved require named_axes

    from_frame = tx.keeps_rule(
      "a proposal starts from the frame as it is",
      rules.starts_from_frame(before, after),
    )
    proved require from_frame

    decided_once = tx.keeps_rule(
      "a proposal is never edited, and is decided once",
      rules.is_decided_once(before, after),
    )
    proved require decided_once

    by_admin =
      tx.keeps_rule("only an admin sets up a machine", rules.is_set_up_by_admin(before, after, tx))
    proved require by_admin

    by_technician = tx.keeps_rule(
      "only a technician adds a frame",
      rules.frames_are_added_by_technician(before, after, tx),
    )
    proved require by_technician

    same_names = tx.keeps_rule(
      "a machine keeps its name, and a frame its original one",
      rules.keeps_names(before, after),
    )
    proved require same_names

    renamed_by_admin =
      tx.keeps_rule("only an admin renames a frame", rules.is_renamed_by_admin(before, after, tx))
    proved require renamed_by_admin

    just_renamed = tx.keeps_rule(
      "a rename raises the frame's revision, and keeps its offsets",
      rules.only_renames(before, after),
    )
    proved require just_renamed

    free_name = tx.keeps_rule(
      "a frame is given a name that its machine's other frames don't have",
      rules.gives_free_names(before, after),
    )
    proved require free_name

    own_name = tx.keeps_rule(
      "a frame that has offsets isn't renamed to a name that belongs to another",
      rules.respects_owners(before, after),
    )
    proved require own_name

    true_owners = tx.keeps_rule(
      "a name's former owner is the last frame to leave it with offsets",
      rules.records_owners(before, after),
    )
    proved require true_owners

    new_revision = tx.keeps_rule(
      "saving a machine raises its revision",
      rules.raises_machine_revision(before, after),
    )
    proved require new_revision

    on_record =
      tx.keeps_rule("every change of limits is on record", rules.records_limits(before, after))
    proved require on_record

    true_entries = tx.keeps_rule(
      "an entry tells of a real change of limits, and is never edited",
      rules.adds_true_entries(before, after, tx),
    )
    proved require true_entries

    // An approval doesn't check the axes that it leaves alone, so this rule's proof needs to know
    // that they were within the limits already.
    within_limits = rules.stays_within_limits(before, after)
    tx.guard_rule("every offset is within the travel limits", within_limits)
    if not tx.skips_proof {
      proved require if before.is_valid() { within_limits }
      proved require if before.is_valid() { after.is_valid() }
      proved require if before.is_valid() { after.keeps_proposed_names(before) }
    }
  }
}
