// The stored data. Rows are kept in memory, and each change is synced to a log on disk before its
// response is sent. Each subject's rows, and the changes that can be made to them, are in a part.
part state/machines, state/frames, state/name_owners
part state/proposals, state/older_proposals, state/proposing, state/deciding
part state/valid_state

import error
import unicode
import server/members { Members }
import server/saved_state { Tx }
import server/store
import ./access { Role }
import ./approval
import ./axes { Axis, Limits, Offsets }
import ./proposing/blame
import ./proposing/drafts { Draft }
import ./rules
import ./signing { Confirmed }
import ./text_rules { appearance, Name, Reason, require_visible }

// Who did something, and when. Later signatures have later ids, even if the clock is set back.
pub data Signature { id: Text, member_id: Text, name: Text, at: Moment }

// Other modules can only change these tables through the methods in the parts.
pub type State {
  pub readonly machines: store.Table<Text, Machine, store.InMemory, MachineIndexes> = store.Table(),
  pub readonly frames: store.Table<FrameKey, Frame, store.InMemory, FrameIndexes> = store.Table(),
  pub readonly proposals: store.Table<Text, Proposal, store.InMemory, ProposalIndexes> =
    store.Table(),
  pub readonly limits_record: store.Table<LimitsKey, LimitsEntry> = store.Table(),

  // The own id of the last frame that had offsets when it was renamed from each name.
  pub readonly former_owners: store.Table<NameKey, Text> = store.Table(),
  counters: store.Table<Text, Int> = store.Table(),
}

pub State is store.Tables

pub const database = saved_state.Database<State>.new()

// Goes up with every change by someone who has a role, which is how open pages know to refresh.
pub fn State.version(self) -> Int { @counters.get("version") else 0 }

pub State is saved_state.Stored {
  keeps_members = true

  fn add_to_change(before: State, edit after: State, edit tx: Tx) {
    // Anyone can sign up and sign in, and that mustn't set every open page fetching.
    if tx.role < Role.operator.rank { return }
    after.counters.put("version", before.version() + 1)
  }

  // These run on every change, and if one is broken nothing is saved. They're also proved for every
  // route, including any that's added later.
  fn rules(before: State, after: State, edit tx: Tx) {
    // A new table won't compile until it's listed here, as a reminder to give it a rule.
    State {
      machines: _,
      frames: _,
      proposals: _,
      limits_record: _,
      former_owners: _,
      counters: _,
    } = after

    rules.keep_for_proposals(before, after, edit tx)
    rules.keep_for_frames(before, after, edit tx)
    rules.keep_for_machines(before, after, edit tx)

    // An approval doesn't check the axes that it leaves alone, so this rule's proof needs to know
    // that they were within the limits already.
    within_limits = rules.stays_within_limits(before, after)
    tx.guard_rule("every offset is within the travel limits", within_limits)
    if not tx.skips_proof {
      proved require if before.is_valid() { within_limits }
      proved require if before.is_valid() { after.is_valid() }
      proved require if before.is_valid() { after.keeps_proposed_names(before) }
    }
  }
}
