// The pages where a technician chooses several frames of a machine, and proposes one change to
// them.
import error
import markup { Html }
import server/http { Request, Response }
import server/members
import server/verbs { Verbs }
import ./access { Technician, Viewer }
import ./frames_form { FramesForm }
import ./layout
import ./live
import ./machines
import ./sending { Problem }
import ./state { database, Frame, max_frames_per_proposal, State }
import ./typing { Contents, FormRow }

pub fn add_routes(edit router: http.Router<Text>) {
  router.read("GET /machines/:id/propose", show)
  router.with(members.slow, group => group.write("POST /machines/:id/proposals", propose))
}

// `chosen` tells a list that was sent with nothing ticked from one that's being opened.
data Choice is http.Query { frame: List<Text> = [], chosen: Bool = false }

fn show(technician: Technician, request: Request, id: Str, choice: Choice) -> Response {
  viewer = access.viewer(technician.caller)
  ticked = Set.of(choice.frame)
  database.read(request, state => {
    if not 1 <= ticked.size <= max_frames_per_proposal {
      is_opening = ticked.is_empty() and not choice.chosen
      problem = if is_opening { none } else { some(frames_form.wrong_count()) }
      return choice_page(state, viewer, id, ticked, problem)
    }

    var rows = Map<Text, FormRow>()
    for frame_id in ticked {
      rows[frame_id] = FormRow { base_revision: state.frame((id, frame_id)).revision }
    }

    form_page(state, viewer, id, Contents { rows }, problem: none)
  })
}

fn choice_page(
  state: State,
  viewer: Viewer,
  id: Str,
  ticked: Set<Text>,
  problem: error.Error?,
) -> Response {
  frames = state.frames.all_by(it => it.name).under(id).to_list()
  boxes = frames.map(((key, frame)) => checkbox(key.1, frame, is_ticked: ticked.has(key.1)))
  form: Html = if frames.is_empty() {
    "<p>This machine has no frames yet.</p>"
  } else {
    """
      <form method="get" action="/machines/{id}/propose">
        <input type="hidden" name="chosen" value="true">
        <p>Choose up to {max_frames_per_proposal} frames. They'll be reviewed together, and either all changed or none.</p>
        <div class="choices">{boxes}</div>
        <button>Continue</button>
      </form>
      """
  }

  content: Html = "{layout.alert(problem?.public_message())}{form}"
  layout.member_page(viewer, title(state, id), content, problem?.status else 200)
}

fn checkbox(frame_id: Str, frame: Frame, is_ticked: Bool) -> Html {
  "<label><input type='checkbox' name='frame' value='{frame_id}' checked={is_ticked}>{frame.name}</label>"
}

fn title(state: State, id: Str) -> Text { "Propose a change on {state.machine(id).name}" }

fn propose(technician: Technician, request: Request, id: Str, form: FramesForm) -> Response {
  claim before State.propose(_, _, _, machine_id, proposed) {
    machine_id == id and proposed == form.contents().draft()
  }

  contents = form.contents()
  viewer = access.viewer(technician.caller)
  sending.send(technician, request, id, contents, form.password, (state, problem) => {
    form_page(state, viewer, id, contents, problem)
  })
}

fn explanation(state: State, id: Str, problem: Problem) -> Text {
  match problem {
    :frames_changed(revisions) => {
      changed = state.in_table_order(id, revisions.keys())
      names = changed.map(frame_id => state.frame((id, frame_id)).name).join(", ")
      "{names} changed while you were writing. Check the new offsets, and send this again."
    }
    :refused(_, some(frame_name), message) => "{frame_name}: {message}"
    :refused(_, none, message) => message
  }
}

// Only the limits are live. The offsets stay as they were shown, since the draft is based on those.
fn form_page(
  state: State,
  viewer: Viewer,
  id: Str,
  contents: Contents,
  problem: Problem?,
) -> Response {
  form = frames_form.html(state, viewer, id, contents, problem)
  query = contents.rows.map((frame_id, _) => "frame={frame_id}").join("&")
  address = Href.on_this_site("/machines/{id}/propose?{query}") else panic("ids are hex digits")
  limits = live.region(address, [machines.limits_table(state.machine(id).limits)])
  alert = layout.alert(if problem is some(found) { explanation(state, id, found) } else { none })
  layout.member_page(viewer, title(state, id), "{alert}{form}{limits}", problem?.status() else 200)
}
