// The pages where technicians review proposals.
import markup { Html }
import server/http { Request, Response }
import server/verbs { Verbs }
import ./access { Operator, Technician, Viewer }
import ./approval
import ./axes { Axis, Microns }
import ./frames
import ./layout
import ./state { database, Frame, Proposal, Signature, State }

pub fn add_routes(edit router: http.Router<Text>) {
  router.read("GET /proposals/:id", show)
  router.write("POST /proposals/:id/approve", approve)
}

fn show(operator: Operator, request: Request, id: Str) -> Response {
  viewer = access.viewer(operator.caller)
  database.read(request, state => proposal_page(state, viewer, id))
}

fn approve(technician: Technician, request: Request, id: Str) -> Response {
  database.write(request, technician.caller, (state, tx) => {
    state.approve(edit tx, id)
    http.redirect("/proposals/{id}")
  })
}

fn proposal_page(state: State, viewer: Viewer, id: Str) -> Response {
  proposal = state.proposal(id)
  machine_id = proposal.frame.0
  layout.member_page(
    viewer,
    "Proposal for {frames.title(state, proposal.frame)}",
    """
      {summary(state, proposal)}
      {actions(state, viewer, id)}
      <h2>Live offsets of <a href="/machines/{machine_id}">{state.machine(machine_id).name}</a></h2>
      {frames.offset_table(state, machine_id)}
      """,
  )
}

fn actions(state: State, viewer: Viewer, id: Str) -> Html {
  proposal = state.proposal(id)
  if proposal.status is not :pending or not viewer.has_role(:technician) { return "" }
  if state.refusal(proposal, viewer.id) is some(refusal) {
    return "<p>{refusal.error().public_message()}</p>"
  }

  "<form method='post' action='/proposals/{id}/approve'><button>Approve and apply</button></form>"
}

// Who wants what, and why, with the old and new values side by side.
fn summary(state: State, proposal: Proposal) -> Html {
  rows =
    axes.axes_of(state.machine(proposal.frame.0).limits).map(axis => comparison(proposal, axis))
  """
    <p>Proposed by {signed(proposal.proposer)}, for revision {proposal.base_revision}.</p>
    <blockquote>{proposal.reason}</blockquote>
    <table>
      <thead><tr><th>Axis</th><th>Old (µm)</th><th>New (µm)</th><th>Moves (µm)</th></tr></thead>
      <tbody>{rows}</tbody>
    </table>
    {standing(proposal, state.frame(proposal.frame))}
    """
}

fn standing(proposal: Proposal, frame: Frame) -> Html {
  match proposal.status {
    :pending if approval.is_stale(proposal, frame) => "<p class='alert'>The frame was edited after this was written, and is now at revision {frame.revision}.</p>"
    :pending => "<p class='good'>The frame hasn't been edited since this was written.</p>"
    :approved(approver) => "<p class='good'>Approved by {signed(approver)}.</p>"
  }
}

fn signed(signature: Signature) -> Html {
  "<strong>{signature.name}</strong> at {layout.time_text(signature.at)}"
}

fn comparison(proposal: Proposal, axis: Axis) -> Html {
  from = proposal.old_offsets.get(axis)
  old_cell = layout.microns_cell(from)
  to = proposal.changes.get(axis)
    else return "<tr><th>{axis.letter}</th>{old_cell}{old_cell}<td class='number unset'>unchanged</td></tr>"

  "<tr class='changed'><th>{axis.letter}</th>{old_cell}{layout.microns_cell(to)}<td class='number'>{move_text(from, to)}</td></tr>"
}

fn move_text(from: Microns?, to: Microns) -> Text {
  microns = axes.distance(from, to) else return "first value"
  if microns > 0 { "+{microns}" } else { "{microns}" }
}
