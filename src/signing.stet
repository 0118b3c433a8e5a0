// Technicians share a computer, so being signed in isn't enough to propose or approve. Each time,
// they also give their password.
import error
import markup { Html }
import server/account { Password }
import server/http { Request, SignedIn }
import server/members
import server/saved_state { Tx }
import ./access { Viewer }
import ./state { database, Signature }

// This account's password came with the request. Only `confirm` makes one, and it can't be kept.
pub check Confirmed { pub member_id: Text }

// Why a password wasn't accepted. The page that asked for it comes back with this.
pub data Refused { status: u16, problem: Text }

// For a route under `members.slow`, where a guess that comes too soon waits its turn.
pub fn confirm(request: Request, caller: SignedIn<Text>, password: Password?) -> Confirmed {
  claim if succeeds {
    result.member_id == caller.id and any members.confirm_password(_, by, checked, _) returned _ {
      by.id == caller.id and identical(some(checked), password)
    }
  }

  given = password else fail Refused { status: 403, problem: "Enter your password." }
  members.confirm_password(request, caller, given, database) catch failure {
    // A guess may have waited, and the page mustn't go to someone who has since lost their role.
    if not access.role_of(database.members(), caller.id).includes(:technician) {
      fail error.forbidden("Your role doesn't allow that.")
    }

    fail Refused { status: failure.status, problem: explanation(failure) else fail failure }
  }

  Confirmed { member_id: caller.id }
}

// Fails unless the change is made by the one whose password it was, and they're a technician.
pub fn Confirmed.signature(self, edit tx: Tx) -> Signature {
  if @member_id != tx.user_id {
    fail error.forbidden("That password was for another account.")
  }

  access.signature(edit tx, :technician)
}

fn explanation(failure: error.Error) -> Str? {
  match failure.status {
    403 => "That isn't your password, so nothing was saved."
    429 => "There have been too many wrong passwords. Wait a minute, and try again."
    else => none
  }
}

// Browsers ignore autocomplete="off", but with "new-password" they don't fill in a saved one.
pub fn field(viewer: Viewer) -> Html {
  """
    <label>Password for {viewer.name} <input name="password" type="password" autocomplete="new-password" required></label>
    """
}
