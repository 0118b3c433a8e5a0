// The pages for machines.
import markup { Html }
import server/http { Request, Response, SignedIn }
import server/verbs { Verbs }
import ./access { Operator }
import ./layout
import ./state { database }

pub fn add_routes(edit router: http.Router<Text>) { router.read("GET /", list) }

fn list(operator: Operator, request: Request) -> Response {
  viewer = access.viewer(operator.caller)
  database.read(request, state => {
    var items = List<Html>()
    for machine in state.machines.all().values() { items.push("<li>{machine.name}</li>") }
    content: Html = if items.is_empty() {
      "<p>There are no machines yet.</p>"
    } else {
      "<ul>{items}</ul>"
    }

    layout.member_page(viewer, "Machines", content)
  })
}
