// How a rename gets on with proposals, the history and other renames.
import tasks
import server/scenarios { power_loss, start }
import ./testing/forms { open_form }
import ./testing/pages { alert, all_between, destination, frame_names, largest_move, section }
import ./testing/shop { add_frame, hire, mill, send_approval, send_rename, Shop, with_shop }

with scenarios

test "a proposal for G54 can't land on what's now G55, even once the names are put back" {
  with_shop(mill, site => {
    _ = add_frame(site.ann, site.machine, "G55")
    proposal = site.propose(site.ann, "G54", "x=1")
    for (name, new_name) in [("G54", "Spare"), ("G55", "G54"), ("Spare", "G55")] {
      site.rename(name, new_name)
    }

    refused = send_approval(site.bo, proposal)
    expect refused.status() == 409 and alert(refused).starts_with("G54: The frame has changed")
    for page in [proposal, "/proposals"] {
      expect site.bo.get(page).contains("G54 on Mill")
      expect section(site.bo.get(page).body, "G54").contains("The frame was edited after")
    }

    site.rename("G54", "Spare")
    site.rename("G55", "G54")
    expect send_approval(site.bo, proposal).status() == 409
    expect site.csv_rows().is_empty()
  })
}

test "a form that was opened before a rename comes back, with the new name" {
  with_shop(mill, site => {
    form = open_form(site.ann, site.machine, ["G54"]).typed("New X of G54", "1")
    site.rename("G54", "G55")

    own_form = "revision=0&reason=Worn&x=1&password=ann+password"
    own_refused = site.ann.post("{site.frame("G55")}/proposals", own_form, :form)
    expect own_refused.status() == 409 and own_refused.contains("G55 on Mill")
    refused = form.send()
    expect refused.status() == 409 and alert(refused).starts_with("G55 changed while")

    expect send_approval(site.bo, destination(form.after(refused).send())).status() == 303
    expect site.csv_rows() == ["G55,2,X,,1,"]
  })
}

fn history(site: Shop) -> List<Text> {
  ["history", "history.csv"].map(page => Text(site.olga.get("{site.machine}/{page}").body))
}

test "an approved change keeps the names and the order that its frames had" {
  with_shop(mill, site => {
    _ = add_frame(site.ann, site.machine, "G55")
    site.change("G54", "x=1")
    form = open_form(site.ann, site.machine, ["G54", "G55"])
    proposal = destination(form.typed("New X of G54", "2").typed("New X of G55", "3").send())
    expect send_approval(site.bo, proposal).status() == 303
    approved = history(site)

    site.rename("G54", "G56")
    site.rename("G55", "G53")
    _ = add_frame(site.ann, site.machine, "G54")
    power_loss()
    start([])
    expect history(site) == approved
    review = site.olga.get(proposal).body
    expect all_between(review, "<h3>", ",") == ["G54", "G55"]
    expect largest_move(review) == "+1 µm, on X of G54"

    site.change("G56", "x=4")
    site.rename("G56", "G57")
    expect site.csv_rows() == ["G54,1,X,,1,", "G54,2,X,1,2,1", "G55,1,X,,3,", "G56,4,X,2,4,2"]
  })
}

test "an approval at the same moment as a rename comes before it, or is refused" {
  with_shop(mill, site => {
    proposal = site.propose(site.ann, "G54", "x=1")
    frame = site.frame("G54")
    (approved, renamed) = simulate(
      only: [],
      () => tasks.all(
        () => send_approval(site.bo, proposal).status(),
        () => send_rename(site.boss, frame, "G55").status(),
      ),
    )

    expect renamed == 303
    if approved == 303 {
      expect site.offsets("G55") == ["1", "not set", "not set", "2"]
      expect site.csv_rows() == ["G54,1,X,,1,"]
    } else {
      expect approved == 409 and site.csv_rows().is_empty()
      expect site.offsets("G55") == ["not set", "not set", "not set", "1"]
    }
  })
}

test "of two renames to names that look alike at the same moment, just one takes effect" {
  with_shop(mill, site => {
    frame = site.frame("G54")
    (other, cy) = (add_frame(site.ann, site.machine, "G55"), hire(site.boss, "cy", :admin))
    statuses = simulate(
      only: [],
      () => tasks.all(
        () => send_rename(site.boss, frame, "Vise 1").status(),
        () => send_rename(cy, other, "Vise  1").status(),
      ),
    )

    names = frame_names(site.olga.get(site.machine).body)
    if statuses == (303, 409) {
      expect names == ["G55", "Vise 1"]
    } else {
      expect statuses == (409, 303) and names == ["G54", "Vise  1"]
    }
  })
}
