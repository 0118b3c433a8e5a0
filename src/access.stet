// Who is asking, and what their role lets them do. Everyone with a role sees the same shop, so no
// row is private.
import error
import server/http { SignedIn }
import server/members { Member, Members }
import server/saved_state { Tx }
import server/verbs
import ./state { database, Signature }

const operator_rank = 1
const technician_rank = 2
const admin_rank = 3

// Each role may do all that those with a lower rank may. Accounts store the rank.
pub table Role | rank: Int       | title: Str {
  no_access    | 0               | "No access"
  operator     | operator_rank   | "Operator"
  technician   | technician_rank | "Technician"
  admin        | admin_rank      | "Admin"
}

pub fn Role.with_rank(rank: Int) -> Role {
  Role.all.first_where(role => role.rank == rank) else panic("only these ranks are ever given")
}

pub fn Role.includes(self, other: Role) -> Bool { @rank >= other.rank }

pub fn role_of(accounts: Members, member_id: Str) -> Role {
  Role.with_rank(account(accounts, member_id).role)
}

fn account(accounts: Members, member_id: Str) -> Member {
  accounts.get(member_id) else panic("accounts are never removed")
}

// A handler's first parameter, which turns away anyone with a lower role.
pub type Operator = verbs.HasRole<Text, operator_rank>
pub type Technician = verbs.HasRole<Text, technician_rank>
pub type Admin = verbs.HasRole<Text, admin_rank>

// The person whom a page is for.
pub data Viewer { id: Text, name: Text, role: Role }

pub fn viewer(caller: SignedIn<Text>) -> Viewer {
  member = account(database.members(), caller.id)
  Viewer { id: member.id, name: member.name, role: Role.with_rank(caller.role) }
}

pub fn Viewer.has_role(self, least: Role) -> Bool { @role.includes(least) }

// Fails unless the change is made by someone who has this role, or a higher one.
pub fn require_role(tx: Tx, least: Role) {
  if tx.role < least.rank { fail error.forbidden("Your role doesn't allow that.") }
}

// Signs for whoever is making the change. Fails unless they have this role, or a higher one.
pub fn signature(edit tx: Tx, least: Role) -> Signature {
  require_role(tx, least)
  Signature {
    id: tx.new_id(),
    member_id: tx.user_id,
    name: account(tx.members, tx.user_id).name,
    at: tx.now,
  }
}
