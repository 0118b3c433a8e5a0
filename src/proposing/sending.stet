// What happens when either form for a proposal is sent, and why one comes back.
import error
import server/account { Password }
import server/http { Request, Response }
import ../access { Technician }
import ../signing
import ../state { database, State }
import ./drafts { Row }
import ./typing { Contents }

// Only `frames_changed` has new revisions, by the frames' own ids. So a form can't move on to one
// unless its page is also saying that the frame changed.
pub type Problem =
  | frames_changed(revisions: Map<Text, Int>)
  | unsigned(signing.Refused)
  | refused(error.Error)

pub fn Problem.status(self) -> u16 {
  match self {
    :frames_changed(_) => 409
    :unsigned(why) => why.status
    :refused(failure) => failure.status
  }
}

// The frame's revision now, if this problem is that it changed.
pub fn Problem.new_revision(self, frame_id: Str) -> Int? {
  :frames_changed(revisions) = self else return none
  revisions.get(frame_id)
}

// Saves the proposal, or else has `form_page` show its form again.
pub fn send(
  technician: Technician,
  request: Request,
  machine_id: Str,
  contents: Contents,
  password: Password?,
  form_page: pure fn(State, Problem) -> Response fails error.Error,
) -> Response {
  draft = contents.draft() catch slip {
    return database.read(request, state => form_page(state, :refused(slip)))
  }

  confirmed = signing.confirm(request, technician.caller, password) catch signing.Refused(why) {
    return database.read(request, state => form_page(state, :unsigned(why)))
  }

  database.write(request, technician.caller, (state, tx) => {
    http.redirect("/proposals/{state.propose(edit tx, confirmed, machine_id, draft)}")
  }) catch failure {
    if failure.status is not 400 | 409 { fail failure }
    database.read(
      request,
      state => form_page(state, problem(state, machine_id, draft.rows, failure)),
    )
  }
}

// A frame may have changed since the failure too, so this looks at them afresh.
fn problem(state: State, machine_id: Str, rows: Map<Text, Row>, failure: error.Error) -> Problem {
  claim if succeeds {
    every id, row in rows {
      state.frames.row((machine_id, id)) is some(frame)
        and result.new_revision(id)
          == if frame.revision == row.base_revision { none } else { some(frame.revision) }
    }
  }

  var revisions = Map<Text, Int>()
  for id, row in rows {
    revision = state.frame((machine_id, id)).revision
    if revision != row.base_revision { revisions[id] = revision }
  }

  if not revisions.is_empty() { return :frames_changed(revisions) }
  :refused(failure)
}
