// The pages where technicians review proposals.
import markup { Html }
import server/account { Password }
import server/http { Request, Response }
import server/members { Members }
import server/verbs { Verbs }
import ./access { Operator, Technician, Viewer }
import ./approval
import ./axes { Axis, Microns }
import ./frames
import ./layout { Paging }
import ./live
import ./signing
import ./state { database, FrameChange, Proposal, State }

pub fn add_routes(edit router: http.Router<Text>) {
  router.read("GET /proposals", list)
  router.read("GET /proposals/:id", show)
  router.with(members.slow, group => group.write("POST /proposals/:id/approve", approve))
  router.write("POST /proposals/:id/reject", reject)
}

fn list(operator: Operator, request: Request, paging: Paging) -> Response {
  viewer = access.viewer(operator.caller)
  database.read(request, state => {
    page = state.proposals
      .all_by(it => it.pending)
      .page(paging.from, layout.page_size, (id, proposal) => card(state, id, proposal))
    content: Html = if page.items.is_empty() {
      layout.empty_page(paging, "No proposals are waiting.")
    } else {
      "{page.items}{layout.next_page_link(page.next)}"
    }

    layout.member_page(viewer, "Pending proposals", live.region("/proposals?from={paging.from}", [
      content,
    ]))
  })
}

// A card has no buttons, so that a click can't land on the wrong proposal when the list moves.
fn card(state: State, id: Str, proposal: Proposal) -> Html {
  """
    <article>
      <h2><a href="/proposals/{id}">{subject(state, proposal)}</a></h2>
      {summary(state, proposal)}
    </article>
    """
}

fn subject(state: State, proposal: Proposal) -> Text {
  machine = state.machine_of(proposal)
  match proposal.frames.keys() {
    [frame_id] => "{state.name_in(proposal, frame_id)} on {machine.name}"
    else => "{proposal.frames.size} frames on {machine.name}"
  }
}

fn show(operator: Operator, request: Request, id: Str) -> Response {
  viewer = access.viewer(operator.caller)
  accounts = database.members()
  database.read(request, state => proposal_page(state, accounts, viewer, id, refused: none))
}

data ApprovalForm is http.Form { password: Password? }

fn approve(technician: Technician, request: Request, id: Str, form: ApprovalForm) -> Response {
  confirmed = signing.confirm(
    request, technician.caller, form.password,
  ) catch signing.Refused(refused) {
    (viewer, accounts) = (access.viewer(technician.caller), database.members())
    return database.read(request, state => proposal_page(state, accounts, viewer, id, refused))
  }

  database.write(request, technician.caller, (state, tx) => {
    state.approve(edit tx, confirmed, id)
    http.redirect("/proposals/{id}")
  })
}

fn reject(technician: Technician, request: Request, id: Str) -> Response {
  database.write(request, technician.caller, (state, tx) => {
    state.reject(edit tx, id)
    http.redirect("/proposals/{id}")
  })
}

fn proposal_page(
  state: State,
  accounts: Members,
  viewer: Viewer,
  id: Str,
  refused: signing.Refused?,
) -> Response {
  proposal = state.proposal(id)
  machine_id = proposal.machine_id
  offsets: Html = """
    <h2>Live offsets of <a href="/machines/{machine_id}">{state.machine_of(proposal).name}</a></h2>
    {frames.offset_table(state, machine_id)}
    """

  parts = [summary(state, proposal), actions(state, accounts, viewer, id), offsets]
  title = "Proposal for {subject(state, proposal)}"
  content: Html = "{layout.alert(refused?.problem)}{live.region("/proposals/{id}", parts)}"
  layout.member_page(viewer, title, content, refused?.status else 200)
}

// This mustn't change while the proposal can be approved, or a half-typed password would be lost.
fn actions(state: State, accounts: Members, viewer: Viewer, id: Str) -> Html {
  proposal = state.proposal(id)
  if proposal.status is not :pending or not viewer.has_role(:technician) { return "" }

  approve_form: Html = match state.refusal(proposal, viewer.id, accounts) {
    none => "<form method='post' action='/proposals/{id}/approve'>{signing.field(viewer)}<button>Approve and apply</button></form>"
    some(refusal) => "<p>{refusal.error().public_message()}</p>"
  }

  label = if viewer.id == proposal.proposer.member_id { "Withdraw" } else { "Reject" }
  """
    <div class="actions">
      {approve_form}
      <form method="post" action="/proposals/{id}/reject"><button class="quiet">{label}</button></form>
    </div>
    """
}

// Who wants what, and why, with the old and new values side by side.
fn summary(state: State, proposal: Proposal) -> Html {
  // No frame is changed without the reviewer having been shown it.
  claim every frame_id, change in proposal.frames {
    any frame_section(_, _, id, shown) returned _ { id == frame_id and identical(shown, change) }
  }

  sections = proposal.frames.map((id, change) => frame_section(state, proposal, id, change))
  """
    <p>Proposed by {layout.signed(proposal.proposer)}.</p>
    <blockquote>{proposal.reason}</blockquote>
    {largest_move_line(state, proposal)}
    {sections}
    {standing(state, proposal)}
    """
}

// A dropped digit is easy to miss among many frames.
fn largest_move_line(state: State, proposal: Proposal) -> Html {
  move =
    largest_move(proposal) else return "<p>Nothing moves, apart from getting a first value.</p>"
  name = state.name_in(proposal, move.frame_id)
  "<p>Largest move: <strong>{with_sign(move.microns)} µm, on {move.axis.letter} of {name}</strong></p>"
}

data Move { frame_id: Text, axis: Axis, microns: Int }

// The first that's shown wins a tie.
fn largest_move(proposal: Proposal) -> Move? {
  claim if result is some(move) {
    move.microns != 0
      and proposal.frames.get(move.frame_id) is some(change)
      and moved(change, move.axis) == move.microns
  }

  claim every _, change in proposal.frames {
    every axis: Axis { moved(change, axis).abs() <= size_of(result) }
  }

  var largest: Move? = none
  for frame_id, change in proposal.frames {
    spec so_far = size_of(largest)
    for i, axis in Axis.all {
      invariant size_of(largest) >= so_far
      invariant every done: Axis {
        if Int(done) < i { moved(change, done).abs() <= size_of(largest) }
      }

      to = change.changes.get(axis) else continue
      microns = axes.distance(change.old_offsets.get(axis), to) else continue
      if microns.abs() > (largest?.microns else 0).abs() {
        largest = Move { frame_id, axis, microns }
      }
    }
  }

  largest
}

spec fn size_of(move: Move?) -> Int { (move?.microns else 0).abs() }

// A first value doesn't count as a move.
spec fn moved(change: FrameChange, axis: Axis) -> Int {
  if change.old_offsets.get(axis) is some(from) and change.changes.get(axis) is some(to) {
    to - from
  } else {
    0
  }
}

fn frame_section(state: State, proposal: Proposal, frame_id: Str, change: FrameChange) -> Html {
  // Nor is any of its axes.
  claim every axis, _ in change.changes { comparison(_, axis) returned _ }

  frame = state.frame_of(proposal, frame_id)
  mark: Html = if proposal.status is :pending and approval.is_stale(change, frame) {
    "<p class='alert'>The frame was edited after this was written, and is now at revision {frame.revision}.</p>"
  } else {
    ""
  }

  name = change.name_of(frame)
  renamed: Html = if name == frame.name {
    ""
  } else {
    "<p>It's now called <strong>{frame.name}</strong>.</p>"
  }

  // The machine may have lost an axis since the proposal named it.
  limits = state.machine_of(proposal).limits
  shown = Axis.all.filter(axis => limits.has(axis) or change.changes.has(axis))
  rows = shown.map(axis => comparison(change, axis))
  """
    <section>
      <h3>{name}, for revision {change.base_revision}</h3>{mark}{renamed}
      <table>
        <thead><tr><th>Axis</th><th>Old (µm)</th><th>New (µm)</th><th>Moves (µm)</th></tr></thead>
        <tbody>{rows}</tbody>
      </table>
    </section>
    """
}

fn standing(state: State, proposal: Proposal) -> Html {
  match proposal.status {
    :pending if state.is_stale(proposal) =>
      "<p class='alert'>This proposal is stale, so none of it can be applied.</p>"
    :pending if proposal.frames.size > 1 =>
      "<p class='good'>None of these frames has been edited since this was written.</p>"
    :pending => "<p class='good'>The frame hasn't been edited since this was written.</p>"
    :approved(approver) => "<p class='good'>Approved by {layout.signed(approver)}.</p>"
    :rejected(by) if by.member_id == proposal.proposer.member_id =>
      "<p class='alert'>Withdrawn by {layout.signed(by)}.</p>"
    :rejected(by) => "<p class='alert'>Rejected by {layout.signed(by)}.</p>"
  }
}

fn comparison(change: FrameChange, axis: Axis) -> Html {
  claim if change.changes.get(axis) is some(new_value) {
    any move_text(start, end) returned _ {
      start == change.old_offsets.get(axis) and end == new_value
    }
  }

  from = change.old_offsets.get(axis)
  old_cell = layout.microns_cell(from)
  to = change.changes.get(axis)
    else return "<tr><th>{axis.letter}</th>{old_cell}{old_cell}<td class='number unset'>unchanged</td></tr>"

  "<tr class='changed'><th>{axis.letter}</th>{old_cell}{layout.microns_cell(to)}<td class='number'>{move_text(from, to)}</td></tr>"
}

fn move_text(from: Microns?, to: Microns) -> Text {
  claim if from is some(start) { result.to_int() == to - start } else { result == "first value" }

  with_sign(axes.distance(from, to) else return "first value")
}

fn with_sign(microns: Int) -> Text {
  if microns > 0 { "+{microns}" } else { "{microns}" }
}
