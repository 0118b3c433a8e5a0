// The page that tells who changed a machine's travel limits, and when.
import markup { Html }
import server/http { Request, Response }
import server/verbs { Verbs }
import ./access { Operator }
import ./axes { Axis, Travel }
import ./layout { Paging }
import ./state { database, LimitsEntry }

pub fn add_routes(edit router: http.Router<Text>) { router.read("GET /machines/:id/limits", show) }

fn show(operator: Operator, request: Request, id: Str, paging: Paging) -> Response {
  viewer = access.viewer(operator.caller)
  database.read(request, state => {
    machine = state.machine(id)
    newest_first = state.limits_record.all().under(id).reversed()
    page = newest_first.page(paging.from, layout.page_size, (_, entry) => card(entry))
    entries: Html = if page.items.is_empty() {
      layout.empty_page(paging, "The limits haven't changed since this record began.")
    } else {
      "{page.items}"
    }

    layout.member_page(
      viewer,
      "Changes of limits on {machine.name}",
      """
        <p><a href="/machines/{id}">Live offsets</a> · <a href="/machines/{id}/history">History</a></p>
        {entries}{layout.next_page_link(page.next)}
        """,
    )
  })
}

fn card(entry: LimitsEntry) -> Html {
  deed = if entry.old_limits.is_empty() { "Set up" } else { "Changed" }
  rows = changed_axes(entry).map(axis => row(entry, axis))
  """
    <article>
      <p>{deed} by {layout.signed(entry.admin)}.</p>
      <table>
        <thead><tr><th>Axis</th><th>Old lowest (µm)</th><th>Old highest (µm)</th><th>New lowest (µm)</th><th>New highest (µm)</th></tr></thead>
        <tbody>{rows}</tbody>
      </table>
    </article>
    """
}

fn changed_axes(entry: LimitsEntry) -> List<Axis> {
  claim every axis: Axis {
    result.has(axis) == (entry.old_limits.get(axis) != entry.new_limits.get(axis))
  }

  Axis.all.filter(axis => entry.old_limits.get(axis) != entry.new_limits.get(axis))
}

fn row(entry: LimitsEntry, axis: Axis) -> Html {
  (old_ends, new_ends) = (ends(entry.old_limits.get(axis)), ends(entry.new_limits.get(axis)))
  "<tr><th>{axis.letter}</th>{old_ends}{new_ends}</tr>"
}

fn ends(travel: Travel?) -> Html {
  given = travel else return "<td class='number unset'>none</td><td class='number unset'>none</td>"
  "{layout.microns_cell(given.min)}{layout.microns_cell(given.max)}"
}
