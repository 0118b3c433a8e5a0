// The pages for fixture frames.
import markup { Html }
import server/http { Request, Response }
import server/verbs { Verbs }
import ./access { Admin, Operator, Technician, Viewer }
import ./axes { Axis }
import ./layout
import ./live
import ./proposing/one_frame
import ./proposing/sending { Problem }
import ./proposing/typing { Contents }
import ./state { database, Frame, FrameKey, Proposal, State }
import ./text_rules { Name }

pub fn add_routes(edit router: http.Router<Text>) {
  router.write("POST /machines/:machine_id/frames", add)
  router.read("GET /machines/:machine_id/frames/:id", show)
  router.write("POST /machines/:machine_id/frames/:id/name", rename)
}

pub fn path(key: FrameKey) -> Href { "/machines/{key.0}/frames/{key.1}" }

// The live offsets of all of a machine's frames.
pub fn offset_table(state: State, machine_id: Str) -> Html {
  frames = state.frames.all_by(it => it.name).under(machine_id).to_list()
  if frames.is_empty() { return "<p>This machine has no frames yet.</p>" }

  shown = axes.axes_of(state.machine(machine_id).limits)
  headings = shown.map(axis => layout.axis_heading(axis))
  rows = frames.map(((key, frame)) => offset_row(key, frame, shown))
  """
    <table>
      <thead><tr><th>Frame</th>{headings}<th>Revision</th></tr></thead>
      <tbody>{rows}</tbody>
    </table>
    """
}

fn offset_row(key: FrameKey, frame: Frame, shown: [Axis]) -> Html {
  cells = shown.map(axis => layout.microns_cell(frame.offsets.get(axis)))
  "<tr><th><a href='{path(key)}'>{frame.name}</a></th>{cells}<td class='number'>{frame.revision}</td></tr>"
}

pub fn new_frame_form(machine_id: Str) -> Html {
  """
    <details><summary>Add a frame</summary>
      <form method="post" action="/machines/{machine_id}/frames">
        <label>Name, such as G54 <input name="name" maxlength="60" required></label>
        <p>It will have no values until a proposal for it is approved.</p>
        <button>Add the frame</button>
      </form>
    </details>
    """
}

data NameForm is http.Form { name: Name }

fn add(technician: Technician, request: Request, machine_id: Str, form: NameForm) -> Response {
  database.write(request, technician.caller, (state, tx) => {
    http.redirect(path(state.add_frame(edit tx, machine_id, form.name)))
  })
}

fn rename_form(key: FrameKey, frame: Frame) -> Html {
  """
    <details><summary>Rename</summary>
      <form method="post" action="/machines/{key.0}/frames/{key.1}/name">
        <label>Name <input name="name" maxlength="60" value="{frame.name}" required></label>
        <p>Any pending proposals that include this frame will become stale. Its history keeps the names that it had.</p>
        <button>Rename the frame</button>
      </form>
    </details>
    """
}

fn rename(admin: Admin, request: Request, machine_id: Str, id: Str, form: NameForm) -> Response {
  claim before State.rename_frame(_, _, renamed, name) {
    renamed.0 == machine_id and renamed.1 == id and name == form.name
  }

  key: FrameKey = (machine_id, id)
  database.write(request, admin.caller, (state, tx) => {
    state.rename_frame(edit tx, key, form.name)
    http.redirect(path(key))
  })
}

fn show(operator: Operator, request: Request, machine_id: Str, id: Str) -> Response {
  viewer = access.viewer(operator.caller)
  key: FrameKey = (machine_id, id)
  database.read(request, state => {
    page(state, viewer, key, Contents.blank(state, machine_id, [id]), problem: none)
  })
}

// `contents` and `problem` are those of the page's form for a proposal.
pub fn page(
  state: State,
  viewer: Viewer,
  key: FrameKey,
  contents: Contents,
  problem: Problem?,
) -> Response {
  parts = [current_values(state, key), pending_proposals(state, key)]
  alert = layout.alert(problem.map(it => one_frame.explanation(it)))
  var content: Html = "{alert}{live.region(path(key), parts)}"
  if viewer.has_role(:technician) {
    content.add(one_frame.html(state, viewer, key, contents, problem))
  }

  if viewer.has_role(:admin) { content.add(rename_form(key, state.frame(key))) }
  layout.member_page(viewer, title(state, key), content, problem?.status() else 200)
}

fn title(state: State, key: FrameKey) -> Text {
  "{state.frame(key).name} on {state.machine(key.0).name}"
}

fn current_values(state: State, key: FrameKey) -> Html {
  (machine, frame) = (state.machine(key.0), state.frame(key))
  var rows = List<Html>()
  for axis in Axis.all {
    travel = machine.limits.get(axis) else continue
    cells =
      [frame.offsets.get(axis), travel.min, travel.max].map(value => layout.microns_cell(value))
    rows.push("<tr><th>{axis.letter}</th>{cells}</tr>")
  }

  """
    <p>This frame of <a href="/machines/{key.0}">{machine.name}</a> is called <strong>{frame.name}</strong>, and is at revision {frame.revision}.</p>
    <table>
      <thead><tr><th>Axis</th><th>Offset (µm)</th><th>Lowest (µm)</th><th>Highest (µm)</th></tr></thead>
      <tbody>{rows}</tbody>
    </table>
    """
}

const max_proposals_shown = 20

// Any approval for this frame would make these stale.
fn pending_proposals(state: State, key: FrameKey) -> Html {
  found = state.fresh_proposals(key, most: max_proposals_shown + 1)
  if found.is_empty() { return "" }

  items =
    found.first_items(max_proposals_shown).map(((id, proposal)) => proposal_item(id, proposal))
  more: Html = if found.size > max_proposals_shown {
    "<p>There are more than these, which are the oldest {max_proposals_shown}.</p>"
  } else {
    ""
  }

  """
    <h2>Pending proposals</h2>
    <p>Once any change to this frame is approved, the other proposals that include it become stale.</p>
    <ul>{items}</ul>{more}
    """
}

fn proposal_item(id: Str, proposal: Proposal) -> Html {
  count = proposal.frames.size.with_noun("frame", "frames")
  "<li><a href='/proposals/{id}'>A change to {count}</a>, proposed by {layout.signed(proposal.proposer)}</li>"
}
