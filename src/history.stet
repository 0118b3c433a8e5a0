// A machine's approved changes, as a page and as a CSV file.
import csv
import markup { Html }
import time
import server/http { Request, Response }
import server/sheets
import server/verbs { Verbs }
import ./access { Operator }
import ./axes { Axis }
import ./layout { Paging }
import ./state { database, FrameChange, Proposal, State }

pub fn add_routes(edit router: http.Router<Text>) {
  router.read("GET /machines/:id/history", show)
  router.stream("GET /machines/:id/history.csv", download)
}

fn show(operator: Operator, request: Request, id: Str, paging: Paging) -> Response {
  viewer = access.viewer(operator.caller)
  database.read(request, state => {
    machine = state.machine(id)
    newest_first = state.history(id).reversed()
    page = newest_first.page(
      paging.from,
      layout.page_size,
      (proposal_id, proposal) => frame_rows(state, proposal_id, proposal),
    )
    changes: Html = if page.items.is_empty() {
      layout.empty_page(paging, "No changes have been approved yet.")
    } else {
      """
        <table>
          <thead><tr><th>Approved</th><th>Frame</th><th>Revision</th><th>New values (µm)</th><th>Proposed by</th><th>Approved by</th></tr></thead>
          <tbody>{page.items}</tbody>
        </table>
        """
    }

    layout.member_page(
      viewer,
      "History of {machine.name}",
      """
        <p><a href="/machines/{id}">Live offsets</a> · <a href="/machines/{id}/limits">Changes of limits</a> · <a href="/machines/{id}/history.csv">Download all of the history as CSV</a></p>
        {changes}{layout.next_page_link(page.next)}
        """,
    )
  })
}

// A line for each frame. Together they're one item of the list, so no page has just some of them.
fn frame_rows(state: State, id: Str, proposal: Proposal) -> Html {
  lines = proposal.frames.map(
    (frame_id, change) => row(id, proposal, state.name_in(proposal, frame_id), change)
  )
  "{lines}"
}

fn row(id: Str, proposal: Proposal, frame_name: Str, change: FrameChange) -> Html {
  signature = proposal.approver()
  values = Axis.all.filter_map(axis => "{axis.letter} {try change.changes.get(axis)}").join(", ")
  """
    <tr>
      <th><a href="/proposals/{id}">{layout.time_text(signature.at)}</a></th>
      <td>{frame_name}</td><td class="number">{change.base_revision + 1}</td>
      <td>{values}</td><td>{proposal.proposer.name}</td><td>{signature.name}</td>
    </tr>
    """
}

// What people wrote is `:words`, so that a spreadsheet doesn't take it for a number or a formula.
table Column   | format: csv.ColumnFormat {
  approved_at  | :general
  machine      | :words
  frame        | :words
  revision     | :general
  axis         | :general
  old_microns  | :general
  new_microns  | :general
  move_microns | :general
  proposed_by  | :words
  proposed_at  | :general
  approved_by  | :words
  reason       | :words
}

// The file has a row for each axis that a change named, with the oldest change first.
// A history never stops growing, so it's sent in batches. It only grows at its end, so none is
// missed.
fn download(_: Operator, edit out: http.Stream, id: Str) {
  machine = database.state().machine(id)
  var sheet = csv.Writer.for_people(',', Column.all.map(column => column.format))
  sheet.write_row(Column.all.map(column => Text(column.name)))

  file = http.bytes(200, sheets.content_type, []).as_attachment("{machine.name} offset history.csv")
  out.send_with(file, to => {
    to.add("\u{feff}")  // Without this mark, Excel misreads letters outside ASCII.
    to.add(sheet.take_text())
    var cursor: Text? = ""
    while cursor is some(from) {
      batch = database.state().history(id).page(from, changes_per_batch, (_, proposal) => proposal)
      for proposal in batch.items {
        write_rows(edit sheet, database.state(), proposal)
        to.add(sheet.take_text())
      }

      cursor = batch.next
    }
  })
}

const changes_per_batch = 100

fn write_rows(edit sheet: csv.Writer, state: State, proposal: Proposal) {
  machine = state.machine_of(proposal)
  for frame_id, change in proposal.frames {
    frame_name = state.name_in(proposal, frame_id)
    for axis in Axis.all {
      sheet.write_row(axis_row(machine.name, frame_name, proposal, change, axis) else continue)
    }
  }
}

// The file's row for one axis of an approved change, or none if it didn't name that axis.
fn axis_row(
  machine_name: Str,
  frame_name: Str,
  proposal: Proposal,
  change: FrameChange,
  axis: Axis,
) -> List<Text>? {
  spec old_value = change.old_offsets.get(axis)
  claim (result is not none) == change.changes.has(axis)
  claim if result is some(cells) and change.changes.get(axis) is some(new_value) {
    cells[Int(Column.axis)] == axis.letter
      and cells[Int(Column.old_microns)].to_int() == old_value
      and cells[Int(Column.new_microns)].to_int() == new_value
      and cells[Int(Column.move_microns)].to_int() == old_value.map(start => new_value - start)
  }

  claim if result is some(cells) and proposal.status is :approved(by) {
    cells[Int(Column.proposed_by)] == proposal.proposer.name
      and cells[Int(Column.approved_by)] == by.name
  }

  signature = proposal.approver()
  to = try change.changes.get(axis)
  from = change.old_offsets.get(axis)
  Column.all.map<Text>(column => match column {
    :approved_at => time.format_ms(signature.at)
    :machine => machine_name
    :frame => frame_name
    :revision => "{change.base_revision + 1}"
    :axis => axis.letter
    :old_microns => number_or_blank(from)
    :new_microns => "{to}"
    :move_microns => number_or_blank(axes.distance(from, to))
    :proposed_by => proposal.proposer.name
    :proposed_at => time.format_ms(proposal.proposer.at)
    :approved_by => signature.name
    :reason => proposal.reason
  })
}

fn number_or_blank(number: Int?) -> Text { "{number else return ""}" }
