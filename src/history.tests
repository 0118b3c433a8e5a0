import server/scenarios { move_clock, power_loss, start, wait }
import ./testing/forms { open_form, open_own_form }
import ./testing/pages { between, destination, next_page }
import ./testing/shop {
  add_frame, approve, mill, reject, send_approval, send_proposal, send_rejection, set_role, Setup,
  three_frames, vf2, with_shop,
}

with scenarios

test "an operator downloads a row for each axis of each approved change" {
  with_shop(mill, site => {
    site.change("G54", "z=-300&x=100")
    site.change("G54", "x=-40")
    file = site.olga.get("{site.machine}/history.csv")
    expect file.header("content-type") == sheets.content_type
    expect file.header("content-disposition").contains("Mill offset history.csv")
    expect file.body.contains(
      "approved_at,machine,frame,revision,axis,old_microns,new_microns,move_microns,proposed_by,proposed_at,approved_by,reason"
    )

    history = site.csv_cells()
    expect history.map(cells => cells[1..9].join(",")) == [
      "Mill,G54,1,X,,100,,ann",
      "Mill,G54,1,Z,,-300,,ann",
      "Mill,G54,2,X,100,-40,-140,ann",
    ]
    expect history.all(cells => cells[0].starts_with("2027-03-01T09:00") and cells[9] <= cells[0])
    expect history.all(cells => cells[10..].join(",") == "bo,Probed the vise")
  })
}

test "the history has only this machine's approved changes" {
  with_shop(mill, site => {
    other = site.at_new_machine(Setup { ..mill, name: "Other" })
    other.change("G54", "x=1")
    _ = site.propose(site.ann, "G54", "x=2")
    reject(site.bo, site.propose(site.ann, "G54", "x=3"))

    expect site.csv_cells().is_empty() and other.csv_rows().size == 1
    expect site.olga.get("{site.machine}/history").contains("No changes have been approved yet.")
    expect site.olga.get("/machines/nothing/history.csv").status() == 404
  })
}

test "the history is in the order of approval, even if the clock is set back" {
  with_shop(mill, site => {
    written_first =
      destination(send_proposal(site.ann, add_frame(site.ann, site.machine, "G55"), "x=2"))
    site.change("G54", "x=1")
    move_clock(-1h)
    expect send_approval(site.bo, written_first).status() == 303

    expect site.csv_cells().map(cells => cells[2]) == ["G54", "G55"]
    expect between(site.olga.get("{site.machine}/history").body, "<td>G55", "<td>G54")
      .contains("X 2")
  })
}

test "a reason can't run as a formula, or as markup" {
  with_shop(mill, site => {
    reason = `=SUM(1,2) "<b>"`
    proposal = destination(
      site.ann.post(
        "{site.frame("G54")}/proposals",
        "revision=0&x=1&reason={reason.percent_encode()}&password=ann+password",
        :form,
      )
    )
    expect not site.bo.get(proposal).body.contains("<b>")
    expect send_approval(site.bo, proposal).status() == 303
    expect site.csv_cells()[0][11] == "'{reason}"
  })
}

test "a history of several batches and pages has each change once, in order" {
  with_shop(mill, site => {
    count = changes_per_batch + 1
    for i in 0..count { site.change("G54", "x={i}") }
    expect site.csv_cells().map(cells => cells[6]) == List.filled_by(count, i => "{i}")

    var newest_first = List<Text>(), cursor = ""
    for _ in 0..count.ceil_div(layout.page_size) {
      page = site.olga.get("{site.machine}/history?from={cursor}").body
      newest_first.append(page.split_text("<td>X ").list()[1..].map(rest => Text(rest.cut('<').0)))
      cursor = if page.contains("Next page") { between(page, "href='?from=", "'") } else { "" }
    }

    expect cursor == "" and newest_first.reversed() == List.filled_by(count, i => "{i}")
  })
}

test "a page of the history has all of a proposal's lines, or none" {
  with_shop(Setup { ..three_frames, changes: [] }, site => {
    form = open_form(site.ann, site.machine, ["G54", "G55"])
      .typed("New X of G54", "10")
      .typed("New Z of G54", "-100")
      .typed("New X of G55", "20")
      .typed("New Z of G55", "-200")
    approve(site.bo, destination(form.send()))
    var all_three = open_form(site.ann, site.machine, ["G54", "G55", "G56"])
    for name in ["G54", "G55", "G56"] { all_three = all_three.typed("New X of {name}", "777") }
    approve(site.bo, destination(all_three.send()))
    for i in 1..layout.page_size { site.change("G54", "y={i}") }

    first = site.olga.get("{site.machine}/history").body
    second = site.olga.get("{site.machine}/history{next_page(first)}").body
    expect (first.count("X 777"), second.count("X 777")) == (3, 0)
    expect second.contains("X 10, Z -100") and second.contains("X 20, Z -200")
  })
}

test "an approved change stays as it was, whatever happens to its people, its frame and its machine" {
  with_shop(mill, site => {
    proposal = site.propose(site.ann, "G54", "x=100")
    expect send_approval(site.bo, proposal).status() == 303
    first = site.csv_cells()

    expect send_rejection(site.bo, proposal).status() == 409
    site.change("G54", "x=1")
    site.rename("G54", "G55")
    site.set_limits("x_min=0&x_max=1")
    for name in ["ann", "bo"] { set_role(site.boss, name, :no_access) }
    wait(400h)
    power_loss()
    start([])

    expect site.csv_cells().first_items(1) == first
  })
}

test "the CSV guards names and reasons that look like formulas or numbers, and not its own numbers" {
  with_shop(Setup { ..vf2, name: "=VF-2" }, site => {
    site.rename("G54", "007")
    form = open_own_form(site.ann, site.frame("007"))
      .typed("New X", "-100005")
      .typed("reason", "-5 probed")
    approve(site.bo, destination(form.send()))

    [_, _, last] = site.csv_cells() else panic("three changes were approved")
    expect last[1..8] == ["'=VF-2", "'007", "3", "X", "-100000", "-100005", "-5"]
    expect last[11] == "'-5 probed"
    expect site.olga.get("{site.machine}/history").contains("<td>007</td>")
  })
}
