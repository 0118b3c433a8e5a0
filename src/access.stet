// Who is asking.
import server/http { SignedIn }
import ./state { database }

// The person whom a page is for.
pub data Viewer { id: Text, name: Text }

pub fn viewer(caller: SignedIn<Text>) -> Viewer {
  member = database.members().get(caller.id) else panic("accounts are never removed")
  Viewer { id: member.id, name: member.name }
}
