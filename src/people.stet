// The page where admins give people their roles.
import error
import markup { Html }
import server/http { Request, Response }
import server/members { Member }
import server/saved_state { Tx }
import server/verbs { Verbs }
import ./access { Admin, Role, Viewer }
import ./layout { Paging }
import ./state { database }

pub fn add_routes(edit router: http.Router<Text>) {
  router.read("GET /people", list)
  router.write("POST /people/:id/role", set_role)
}

fn list(admin: Admin, paging: Paging) -> Response {
  viewer = access.viewer(admin.caller)
  page = database.members().list(paging.from, layout.page_size)
  rows = page.items.map(member => row(viewer, member))
  layout.member_page(
    viewer,
    "People",
    """
      <p>Operators see offsets and history. Technicians also propose and review changes. Admins also set up machines and people.</p>
      <p><strong>Give each person a role on one account only.</strong> With two, they could approve their own proposals.</p>
      <table><thead><tr><th>Name</th><th>Role</th></tr></thead><tbody>{rows}</tbody></table>
      {layout.next_page_link(page.next)}
      """,
  )
}

fn row(viewer: Viewer, member: Member) -> Html {
  current = Role.with_rank(member.role)
  if member.id == viewer.id {
    return "<tr><th>{member.name}</th><td>{current.title} (you)</td></tr>"
  }

  options = Role.all.map(role => role_option(role, is_selected: role == current))
  """
    <tr><th>{member.name}</th><td><form method="post" action="/people/{member.id}/role">
      <select name="role" aria-label="Role of {member.name}">{options}</select> <button>Save</button>
    </form></td></tr>
    """
}

fn role_option(role: Role, is_selected: Bool) -> Html {
  "<option value='{role.name}' selected={is_selected}>{role.title}</option>"
}

data RoleForm is http.Form { role: Role }

fn set_role(admin: Admin, request: Request, id: Str, form: RoleForm) -> Response {
  database.write(request, admin.caller, (_, tx) => {
    give_role(edit tx, id, form.role)
    http.redirect("/people")
  })
}

// One admin may lower another, who may have left the site. Nobody changes their own role, so
// there's always an admin left. A claim in main.stet makes this the only way to give a role.
pub fn give_role(edit tx: Tx, id: Str, role: Role) {
  claim before members.set_role(_, member_id, rank, _, _) {
    old tx.role >= Role.admin.rank
      and member_id != old tx.user_id
      and member_id == id
      and rank == role.rank
  }

  claim if succeeds { members.set_role returned _ }

  access.require_role(tx, :admin)
  if id == tx.user_id { fail error.forbidden("You can't change your own role.") }
  members.set_role(edit tx, id, role.rank, members.allowed_by_app(), database)
}
