// The pages for machines.
import format
import markup { Html }
import server/http { Request, Response }
import server/verbs { Verbs }
import ./access { Admin, Operator }
import ./axes { Axis, Limits }
import ./frames
import ./layout
import ./limits_form { LimitsForm }
import ./live
import ./state { database, Machine, State }
import ./text_rules { Name }

pub fn add_routes(edit router: http.Router<Text>) {
  router.read("GET /", list)
  router.write("POST /machines", add)
  router.read("GET /machines/:id", show)
  router.write("POST /machines/:id/limits", set_limits)
}

fn list(operator: Operator, request: Request) -> Response {
  viewer = access.viewer(operator.caller)
  database.read(request, state => {
    items =
      state.machines.all_by(it => it.name).to_list().map(((id, machine)) => list_item(id, machine))
    var content: Html = if items.is_empty() {
      "<p>There are no machines yet.</p>"
    } else {
      "<ul>{items}</ul>"
    }

    if viewer.has_role(:admin) { content.add(new_machine_form()) }
    layout.member_page(viewer, "Machines", content)
  })
}

fn list_item(id: Str, machine: Machine) -> Html {
  "<li><a href='/machines/{id}'>{machine.name}</a></li>"
}

fn new_machine_form() -> Html {
  """
    <details><summary>Add a machine</summary>
      <form method="post" action="/machines">
        <label>Name <input name="name" maxlength="60" required></label>
        {limits_form.fields(Limits())}
        <button>Add the machine</button>
      </form>
    </details>
    """
}

data NewMachine is http.Form { name: Name, travel: format.Flat<LimitsForm> }

fn add(admin: Admin, request: Request, form: NewMachine) -> Response {
  claim before State.add_machine(_, _, added) {
    added.name == form.name and added.limits == form.travel.value.limits()
  }

  machine = Machine { name: form.name, limits: form.travel.value.limits() }
  database.write(request, admin.caller, (state, tx) => {
    id = state.add_machine(edit tx, machine)
    http.redirect("/machines/{id}")
  })
}

fn show(operator: Operator, request: Request, id: Str) -> Response {
  viewer = access.viewer(operator.caller)
  database.read(request, state => {
    machine = state.machine(id)
    overview: Html = """
      <h2>Offsets</h2>
      {frames.offset_table(state, id)}
      <p><a href="/machines/{id}/history">History</a> · <a href="/machines/{id}/history.csv">Download the history as CSV</a></p>
      {limits_table(machine.limits)}
      <p><a href="/machines/{id}/limits">Changes of limits</a></p>
      """
    var content = live.region("/machines/{id}", [overview])
    if viewer.has_role(:technician) {
      content.add("<p><a href='/machines/{id}/propose'>Propose a change to several frames</a></p>")
      content.add(frames.new_frame_form(id))
    }

    if viewer.has_role(:admin) { content.add(change_limits_form(id, machine)) }
    layout.member_page(viewer, machine.name, content)
  })
}

pub fn limits_table(limits: Limits) -> Html {
  var rows = List<Html>()
  for axis in Axis.all {
    travel = limits.get(axis) else continue
    rows.push(
      "<tr><th>{axis.letter}</th>{layout.microns_cell(travel.min)}{layout.microns_cell(travel.max)}</tr>"
    )
  }

  """
    <h2>Travel limits</h2>
    <table>
      <thead><tr><th>Axis</th><th>Lowest (µm)</th><th>Highest (µm)</th></tr></thead>
      <tbody>{rows}</tbody>
    </table>
    """
}

fn change_limits_form(id: Str, machine: Machine) -> Html {
  """
    <details><summary>Change the travel limits</summary>
      <form method="post" action="/machines/{id}/limits">
        <input type="hidden" name="revision" value="{machine.revision}">
        {limits_form.fields(machine.limits)}
        <button>Save the limits</button>
      </form>
    </details>
    """
}

// `revision` is the one that the machine had when the form was filled with its limits.
data NewLimits is http.Form { revision: Int, travel: format.Flat<LimitsForm> }

fn set_limits(admin: Admin, request: Request, id: Str, form: NewLimits) -> Response {
  claim before State.set_limits(_, _, machine_id, base_revision, given) {
    machine_id == id and base_revision == form.revision and given == form.travel.value.limits()
  }

  limits = form.travel.value.limits()
  database.write(request, admin.caller, (state, tx) => {
    state.set_limits(edit tx, id, form.revision, limits)
    http.redirect("/machines/{id}")
  })
}
