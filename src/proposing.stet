// The pages where a technician chooses several frames of a machine, and proposes one change to
// them.
import error
import markup { Html }
import server/http { Request, Response }
import server/members
import server/verbs { Verbs }
import ./access { Technician, Viewer }
import ./drafts { Draft, Row, Typed }
import ./frames_form { Contents, FramesForm }
import ./layout
import ./live
import ./machines
import ./signing
import ./state { database, Frame, max_frames_per_proposal, State }

pub fn add_routes(edit router: http.Router<Text>) {
  router.read("GET /machines/:id/propose", show)
  router.with(members.slow, group => group.write("POST /machines/:id/proposals", propose))
}

// `chosen` tells a list that was sent with nothing ticked from one that's being opened.
data Choice is http.Query { frame: List<Text> = [], chosen: Bool = false }

fn show(technician: Technician, request: Request, id: Str, choice: Choice) -> Response {
  viewer = access.viewer(technician.caller)
  ticked = Set.of(choice.frame)
  database.read(request, state => {
    if not 1 <= ticked.size <= max_frames_per_proposal {
      is_opening = ticked.is_empty() and not choice.chosen
      problem = if is_opening { none } else { some(frames_form.wrong_count()) }
      return choice_page(state, viewer, id, ticked, problem)
    }

    var rows = Map<Text, Row>()
    for frame_id in ticked {
      rows[frame_id] = Row { base_revision: state.frame((id, frame_id)).revision, values: Typed() }
    }

    form_page(state, viewer, id, Contents { rows }, 200, problem: none)
  })
}

fn choice_page(
  state: State,
  viewer: Viewer,
  id: Str,
  ticked: Set<Text>,
  problem: error.Error?,
) -> Response {
  frames = state.frames.all_by(it => it.name).under(id).to_list()
  boxes = frames.map(((key, frame)) => checkbox(key.1, frame, is_ticked: ticked.has(key.1)))
  form: Html = if frames.is_empty() {
    "<p>This machine has no frames yet.</p>"
  } else {
    """
      <form method="get" action="/machines/{id}/propose">
        <input type="hidden" name="chosen" value="true">
        <p>Choose up to {max_frames_per_proposal} frames. They'll be reviewed together, and either all changed or none.</p>
        <div class="choices">{boxes}</div>
        <button>Continue</button>
      </form>
      """
  }

  content: Html = "{layout.alert(problem?.public_message())}{form}"
  layout.member_page(viewer, title(state, id), content, problem?.status else 200)
}

fn checkbox(frame_id: Str, frame: Frame, is_ticked: Bool) -> Html {
  "<label><input type='checkbox' name='frame' value='{frame_id}' checked={is_ticked}>{frame.name}</label>"
}

fn title(state: State, id: Str) -> Text { "Propose a change on {state.machine(id).name}" }

fn propose(technician: Technician, request: Request, id: Str, form: FramesForm) -> Response {
  claim before State.propose(_, _, _, machine_id, proposed) {
    machine_id == id and proposed == form.draft()
  }

  draft = form.draft()
  typed = Contents { rows: draft.rows, distances: draft.distances, reason: draft.reason }
  viewer = access.viewer(technician.caller)
  confirmed = signing.confirm(
    request, technician.caller, form.password,
  ) catch signing.Refused(why) {
    return database.read(
      request,
      state => form_page(state, viewer, id, typed, why.status, why.problem),
    )
  }

  database.write(request, technician.caller, (state, tx) => {
    http.redirect("/proposals/{state.propose(edit tx, confirmed, id, draft)}")
  }) catch failure {
    if failure.status is not 400 | 409 { fail failure }
    database.read(request, state => refused_page(state, viewer, id, typed, failure))
  }
}

// A row moves on to its frame's present revision only on a page that names the frame as changed.
fn refused_page(
  state: State,
  viewer: Viewer,
  id: Str,
  typed: Contents,
  failure: error.Error,
) -> Response {
  var contents = copy typed, names = List<Text>()
  for frame_id in state.in_table_order(id, typed.rows.keys()) {
    edit row = contents.rows.get(frame_id) else panic("these are the form's own ids")
    if not state.is_outdated((id, frame_id), row) { continue }

    frame = state.frame((id, frame_id))
    row.base_revision = frame.revision
    contents.edited.push(frame_id)
    names.push(frame.name)
  }

  if names.is_empty() {
    return form_page(state, viewer, id, typed, failure.status, failure.public_message())
  }

  problem =
    "{names.join(", ")} changed while you were writing. Check the new offsets, and send this again."
  form_page(state, viewer, id, contents, 409, problem)
}

// Only the limits are live. The offsets stay as they were shown, since the draft is based on those.
fn form_page(
  state: State,
  viewer: Viewer,
  id: Str,
  contents: Contents,
  status: u16,
  problem: Str?,
) -> Response {
  form = frames_form.html(state, viewer, id, contents)
  query = contents.rows.map((frame_id, _) => "frame={frame_id}").join("&")
  address = Href.on_this_site("/machines/{id}/propose?{query}") else panic("ids are hex digits")
  limits = live.region(address, [machines.limits_table(state.machine(id).limits)])
  layout.member_page(viewer, title(state, id), "{layout.alert(problem)}{form}{limits}", status)
}
