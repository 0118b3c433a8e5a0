// The stored data. Rows are kept in memory, and each change is synced to a log on disk before its
// response is sent. Each subject's rows, and the changes that can be made to them, are in a part.
part state/machines, state/frames, state/name_owners
part state/proposals, state/older_proposals, state/proposing, state/deciding
part state/valid_state

import error
import unicode
import server/members { Members }
import server/saved_state { Tx }
import server/store
import ./access { Role }
import ./approval
import ./axes { Axis, Limits, Offsets }
import ./proposing/blame
import ./proposing/drafts { Draft }
import ./rules
import ./signing { Confirmed }
import ./text_rules { appearance, Name, Reason, require_visible }

// Who did something, and when. Later signatures have later ids, even if the clock is set back.
pub data Signature { id: Text, member_id: Text, name: Text, at: Moment }

// Other modules can only change these tables through the methods in the parts.
pub type State {
  pub readonly machines: store.Table<Text, Machine, store.InMemory, MachineIndexes> = store.Table(),
  pub readonly frames: store.Table<FrameKey, Frame, store.InMemory, FrameIndexes> = store.Table(),
  pub readonly proposals: store.Table<Text, Proposal, store.InMemory, ProposalIndexes> =
    store.Table(),
  pub readonly limits_record: store.Table<LimitsKey, LimitsEntry> = store.Table(),

  // The own id of the last frame that had offsets when it was renamed from each name.
  pub readonly former_owners: store.Table<NameKey, Text> = store.Table(),
  counters: store.Table<Text, Int> = store.Table(),
}

pub State is store.Tables

pub const database = saved_state.Database<State>.new()

// Goes up with every change by someone who has a role, which is how open pages know to refresh.
pub fn State.version(self) -> Int { @counters.get("version") else 0 }

pub State is saved_state.Stored {
  keeps_members = true

  fn add_to_change(before: State, edit after: State, edit tx: Tx) {
    // Anyone can sign up and sign in, and that mustn't set every open page fetching.
    if tx.role < Role.operator.rank { return }
    after.counters.put("version", before.version() + 1)
  }

  // These run on every change, and if one is broken nothing is saved. They're also proved for every
  // route, including any that's added later.
  fn rules(before: State, after: State, edit tx: Tx) {
    // A new table won't compile until it's listed here, as a reminder to give it a rule.
    State {
      machines: _,
      frames: _,
      proposals: _,
      limits_record: _,
      former_owners: _,
      counters: _,
    } = after

    on_base_revision = tx.keeps_rule(
      "an approval needs the revision that was proposed on",
      rules.is_on_base_revision(before, after),
    )
    proved require on_base_revision

    only_by_approval = tx.keeps_rule(
      "a frame changes only by an approval or a rename",
      rules.changes_only_by_approval_or_rename(before, after),
    )
    proved require only_by_approval

    two_technicians = tx.keeps_rule(
      "a change takes two technicians",
      rules.takes_two_technicians(before, after, tx),
    )
    proved require two_technicians

    still_technician = tx.keeps_rule(
      "the proposer is still a technician at the approval",
      rules.proposer_is_still_technician(before, after, tx),
    )
    proved require still_technician

    signed_truly = tx.keeps_rule(
      "a signature has its account's name and the time of the change",
      rules.is_signed_truly(before, after, tx),
    )
    proved require signed_truly

    named_axes = tx.keeps_rule(
      "an approval sets just the axes that it names",
      rules.sets_named_axes(before, after),
    )
    proved require named_axes

    from_frame = tx.keeps_rule(
      "a proposal starts from the frame as it is",
      rules.starts_from_frame(before, after),
    )
    proved require from_frame

    decided_once = tx.keeps_rule(
      "a proposal is never edited, and is decided once",
      rules.is_decided_once(before, after),
    )
    proved require decided_once

    by_admin =
      tx.keeps_rule("only an admin sets up a machine", rules.is_set_up_by_admin(before, after, tx))
    proved require by_admin

    by_technician = tx.keeps_rule(
      "only a technician adds a frame",
      rules.frames_are_added_by_technician(before, after, tx),
    )
    proved require by_technician

    same_names = tx.keeps_rule(
      "a machine keeps its name, and a frame its original one",
      rules.keeps_names(before, after),
    )
    proved require same_names

    renamed_by_admin =
      tx.keeps_rule("only an admin renames a frame", rules.is_renamed_by_admin(before, after, tx))
    proved require renamed_by_admin

    just_renamed = tx.keeps_rule(
      "a rename raises the frame's revision, and keeps its offsets",
      rules.only_renames(before, after),
    )
    proved require just_renamed

    free_name = tx.keeps_rule(
      "a frame is given a name that its machine's other frames don't have",
      rules.gives_free_names(before, after),
    )
    proved require free_name

    own_name = tx.keeps_rule(
      "a frame that has offsets isn't renamed to a name that belongs to another",
      rules.respects_owners(before, after),
    )
    proved require own_name

    true_owners = tx.keeps_rule(
      "a name's former owner is the last frame to leave it with offsets",
      rules.records_owners(before, after),
    )
    proved require true_owners

    new_revision = tx.keeps_rule(
      "saving a machine raises its revision",
      rules.raises_machine_revision(before, after),
    )
    proved require new_revision

    on_record =
      tx.keeps_rule("every change of limits is on record", rules.records_limits(before, after))
    proved require on_record

    true_entries = tx.keeps_rule(
      "an entry tells of a real change of limits, and is never edited",
      rules.adds_true_entries(before, after, tx),
    )
    proved require true_entries

    // An approval doesn't check the axes that it leaves alone, so this rule's proof needs to know
    // that they were within the limits already.
    within_limits = rules.stays_within_limits(before, after)
    tx.guard_rule("every offset is within the travel limits", within_limits)
    if not tx.skips_proof {
      proved require if before.is_valid() { within_limits }
      proved require if before.is_valid() { after.is_valid() }
      proved require if before.is_valid() { after.keeps_proposed_names(before) }
    }
  }
}
