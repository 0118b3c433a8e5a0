// Renaming a frame: who may, which names it may take, and what that does to proposals and the
// history. state/name_owners.tests has who owns a name in older data.
import random
import tasks
import server/scenarios { kill, power_loss, start }
import ./testing/forms { open_form }
import ./testing/pages {
  alert, all_between, between, destination, frame_names, largest_move, section,
}
import ./testing/shop {
  add_frame, add_machine, approve, hire, mill, send_approval, send_proposal, send_rename, Setup,
  Shop, vf2, vf2_limits, with_shop,
}

with scenarios

const misnamed = Setup {
  name: "VF-2",
  limits: vf2_limits(["x"]),
  frames: ["G45", "G53", "G56 vice"],
}

fn names_in(site: Shop) -> List<Text> { frame_names(site.olga.get(site.machine).body) }

fn expect_g54_in_its_place(site: Shop, frame: Str) {
  expect between(site.boss.get(frame).body, "<h1>", "</h1>") == "G54 on VF-2"
  live = between(site.olga.get(site.machine).body, `<div id="live">`, "<script")
  expect frame_names(live) == ["G53", "G54", "G56 vice"]
  boxes = all_between(site.ann.get("{site.machine}/propose").body, "<label><input", "</label>")
  expect boxes.map(box => between(box, ">", "<")) == ["G53", "G54", "G56 vice"]
}

test "a rename is news to open pages, puts the frame in its new place, and survives a kill" {
  with_shop(misnamed, site => {
    _ = site.at_new_machine(Setup { ..mill, name: "VF-4" })
    (frame, events) = (site.frame("G45"), site.olga.stream("/events"))
    _ = events.read_for(2s)
    expect names_in(site) == ["G45", "G53", "G56 vice"]

    site.rename("G45", "G54")
    expect not events.read_for(2s).is_empty()
    expect_g54_in_its_place(site, frame)
    kill()
    start([])
    expect_g54_in_its_place(site, frame)
  })
}

test "a frame's new name may differ from its own in just the case, or not at all" {
  with_shop(misnamed, site => {
    for name in ["g56 vise", "G56 vise", "G56 vise"] {
      site.rename(names_in(site)[2], name)
      expect names_in(site) == ["G45", "G53", name]
    }
  })
}

test "a new name follows the rules for a new frame's" {
  with_shop(misnamed, site => {
    site.rename("G45", "G54")
    site.rename("G56 vice", "G56 vise")
    for name in ["g54", "G56  vise", "G54\u{200b}"] {
      expect send_rename(site.boss, site.frame("G53"), name).status() == 409
    }

    for name in ["", "G".repeat(61), "\u{200b}"] {
      expect send_rename(site.boss, site.frame("G53"), name).status() == 400
    }

    expect names_in(site) == ["G53", "G54", "G56 vise"]
  })
}

test "only an admin renames a frame, and only at its own machine's address" {
  with_shop(misnamed, site => {
    (g53, vf4) = (site.frame("G53"), site.at_new_machine(Setup { ..mill, name: "VF-4" }))
    expect site.boss.get(g53).contains("Rename")
    for person in [site.ann, site.olga] {
      page = person.get(g53)
      expect page.status() == 200 and not page.contains("Rename")
      expect send_rename(person, g53, "G58").status() == 403
    }

    astray = vf4.frame("G54").replace(vf4.machine, site.machine)
    expect send_rename(site.boss, astray, "G58").status() == 404
    expect names_in(site) == ["G45", "G53", "G56 vice"] and names_in(vf4) == ["G54"]
  })
}

test "an admin's form has the frame's name, and a rename keeps its offsets" {
  with_shop(mill, site => {
    site.change("G54", "x=1")
    frame = site.frame("G54")
    site.rename("G54", `"Vise" <b>`)
    form = between(site.boss.get(frame).body, "<summary>Rename", "</form>")
    expect between(form, `action="`, `"`) == "{frame}/name"
    expect form.contains(`name="name" maxlength="60" value="&quot;Vise&quot; &lt;b&gt;"`)

    expect destination(send_rename(site.boss, frame, "G55")) == frame
    expect site.offsets("G55") == ["1", "not set", "not set", "3"]
  })
}

test "a frame may take a name that's been given up, or one from another machine" {
  with_shop(mill, site => {
    _ = add_frame(site.ann, add_machine(site.boss, "Other"), "G55")
    site.rename("G54", "G55")
    expect site.ann.post("{site.machine}/frames", "name=G55", :form).status() == 409
    _ = add_frame(site.ann, site.machine, "G56")
    site.rename("G56", "G54")
  })
}

test "sending the very same name leaves the frame and its proposals as they were" {
  with_shop(mill, site => {
    proposal = site.propose(site.ann, "G54", "x=1")
    page = site.boss.get(site.frame("G54")).body
    site.rename("G54", "G54")
    expect site.boss.get(site.frame("G54")).body == page
    expect send_approval(site.bo, proposal).status() == 303
  })
}

test "a change that's proposed after a rename has only the new name" {
  with_shop(misnamed, site => {
    site.rename("G45", "G54")
    proposal = site.propose(site.ann, "G54", "x=-381000")
    approve(site.bo, proposal)

    for page in [proposal, "{site.machine}/history", "{site.machine}/history.csv"] {
      text = site.olga.get(page).body
      expect text.contains("G54") and not text.contains("G45")
    }

    expect all_between(site.olga.get(proposal).body, "<h3>", ",") == ["G54"]
    expect site.offsets("G54")[0] == "-381000"
  })
}

test "a proposal for G54 can't land on what's now G55, even once the names are put back" {
  with_shop(mill, site => {
    _ = add_frame(site.ann, site.machine, "G55")
    proposal = site.propose(site.ann, "G54", "x=1")
    for (name, new_name) in [("G54", "Spare"), ("G55", "G54"), ("Spare", "G55")] {
      site.rename(name, new_name)
    }

    refused = send_approval(site.bo, proposal)
    expect refused.status() == 409 and alert(refused).starts_with("G54: The frame has changed")
    for page in [proposal, "/proposals"] {
      expect site.bo.get(page).contains("G54 on Mill")
      expect section(site.bo.get(page).body, "G54").contains("The frame was edited after")
    }

    site.rename("G54", "Spare")
    site.rename("G55", "G54")
    expect send_approval(site.bo, proposal).status() == 409
    expect site.csv_rows().is_empty()
  })
}

test "a form that was opened before a rename comes back, with the new name" {
  with_shop(mill, site => {
    form = open_form(site.ann, site.machine, ["G54"]).typed("New X of G54", "1")
    site.rename("G54", "G55")

    own_form = "revision=0&reason=Worn&x=1&password=ann+password"
    own_refused = site.ann.post("{site.frame("G55")}/proposals", own_form, :form)
    expect own_refused.status() == 409 and own_refused.contains("G55 on Mill")
    refused = form.send()
    expect refused.status() == 409 and alert(refused).starts_with("G55 changed while")

    expect send_approval(site.bo, destination(form.after(refused).send())).status() == 303
    expect site.csv_rows() == ["G55,2,X,,1,"]
  })
}

fn history(site: Shop) -> List<Text> {
  ["history", "history.csv"].map(page => Text(site.olga.get("{site.machine}/{page}").body))
}

test "an approved change keeps the names and the order that its frames had" {
  with_shop(mill, site => {
    _ = add_frame(site.ann, site.machine, "G55")
    site.change("G54", "x=1")
    form = open_form(site.ann, site.machine, ["G54", "G55"])
    proposal = destination(form.typed("New X of G54", "2").typed("New X of G55", "3").send())
    expect send_approval(site.bo, proposal).status() == 303
    approved = history(site)

    site.rename("G54", "G56")
    site.rename("G55", "G53")
    _ = add_frame(site.ann, site.machine, "G54")
    power_loss()
    start([])
    expect history(site) == approved
    review = site.olga.get(proposal).body
    expect all_between(review, "<h3>", ",") == ["G54", "G55"]
    expect largest_move(review) == "+1 µm, on X of G54"

    site.change("G56", "x=4")
    site.rename("G56", "G57")
    expect site.csv_rows() == ["G54,1,X,,1,", "G54,2,X,1,2,1", "G55,1,X,,3,", "G56,4,X,2,4,2"]
  })
}

test "an approval at the same moment as a rename comes before it, or is refused" {
  with_shop(mill, site => {
    proposal = site.propose(site.ann, "G54", "x=1")
    frame = site.frame("G54")
    (approved, renamed) = simulate(
      only: [],
      () => tasks.all(
        () => send_approval(site.bo, proposal).status(),
        () => send_rename(site.boss, frame, "G55").status(),
      ),
    )

    expect renamed == 303
    if approved == 303 {
      expect site.offsets("G55") == ["1", "not set", "not set", "2"]
      expect site.csv_rows() == ["G54,1,X,,1,"]
    } else {
      expect approved == 409 and site.csv_rows().is_empty()
      expect site.offsets("G55") == ["not set", "not set", "not set", "1"]
    }
  })
}

test "of two renames to names that look alike at the same moment, just one takes effect" {
  with_shop(mill, site => {
    frame = site.frame("G54")
    (other, cy) = (add_frame(site.ann, site.machine, "G55"), hire(site.boss, "cy", :admin))
    statuses = simulate(
      only: [],
      () => tasks.all(
        () => send_rename(site.boss, frame, "Vise 1").status(),
        () => send_rename(cy, other, "Vise  1").status(),
      ),
    )

    names = names_in(site)
    if statuses == (303, 409) {
      expect names == ["G55", "Vise 1"]
    } else {
      expect statuses == (409, 303) and names == ["G54", "Vise  1"]
    }
  })
}

test "of a rename and a new frame that want one name at the same moment, just one gets it" {
  set_time_limit(5m)
  with_shop(misnamed, site => {
    g53 = site.frame("G53")
    statuses = simulate(
      only: [],
      () => tasks.all(
        () => send_rename(site.boss, g53, "G57").status(),
        () => site.ann.post("{site.machine}/frames", "name=G57", :form).status(),
      ),
    )

    if statuses == (303, 409) {
      expect names_in(site) == ["G45", "G56 vice", "G57"]
    } else {
      expect statuses == (409, 303) and names_in(site) == ["G45", "G53", "G56 vice", "G57"]
    }
  })
}

test "whatever fails, a rename is saved with its revision or not at all" {
  set_time_limit(5m)
  with_shop(mill, site => {
    proposal = site.propose(site.ann, "G54", "x=1")
    frame = site.frame("G54")
    reply = simulate(() => send_rename(site.boss, frame, "G55"))

    is_saved = names_in(site) == ["G55"]
    if reply.end is :status(303) { expect is_saved }
    expect send_approval(site.bo, proposal).status() == if is_saved { 409 } else { 303 }
  })
}

// A name belongs to the last frame of its machine that had offsets while so named.
fn expect_owned(site: Shop, name: Str, wanted: Str) {
  refused = send_rename(site.boss, site.frame(name), wanted)
  expect refused.status() == 409
  expect alert(refused).starts_with("That name last stood for another frame's offsets")
}

test "two frames with offsets can't swap names" {
  with_shop(vf2, site => {
    site.rename("G54", "spare")
    for name in ["G54", "g54", " G54\u{2800}"] { expect_owned(site, "G55", name) }
    kill()
    start([])
    for name in ["G54", "g54"] { expect_owned(site, "G55", name) }

    site.rename("spare", "G54")
    expect site.offsets("G54") == ["-100000", "not set", "not set", "3"]
    expect site.offsets("G55") == ["-400000", "not set", "not set", "1"]
  })
}

test "a name that the history never had has an owner too, and an approval gives a name a new one" {
  with_shop(vf2, site => {
    site.rename("G54", "vise")
    site.rename("vise", "old")
    expect_owned(site, "G55", "vise")

    _ = add_frame(site.ann, site.machine, "G54")
    expect site.offsets("G54") == ["not set", "not set", "not set", "0"]
    site.change("G54", "x=-250000")
    site.rename("G54", "new")
    expect_owned(site, "old", "G54")
    site.rename("new", "G54")
  })
}

test "a name doesn't belong to a frame that had no offsets, or to one of another machine" {
  with_shop(vf2, site => {
    _ = add_frame(site.ann, site.machine, "G56")
    site.rename("G56", "G57")
    site.rename("G55", "G56")

    elsewhere = site.at_new_machine(Setup { ..mill, name: "Other" })
    elsewhere.change("G54", "x=1")
    elsewhere.rename("G54", "G55")
  })
}

test "a frame with no offsets may borrow a name, and that doesn't change whose it is" {
  with_shop(vf2, site => {
    site.rename("G54", "spare")
    _ = add_frame(site.ann, site.machine, "G56")
    site.rename("G56", "G54")
    in_use = send_rename(site.boss, site.frame("spare"), "G54")
    expect in_use.status() == 409
    expect alert(in_use) == "This machine already has a frame with that name."

    site.rename("G54", "G56")
    expect_owned(site, "G55", "G54")
    site.rename("spare", "G54")
    expect site.offsets("G54") == ["-100000", "not set", "not set", "3"]
  })
}

// A row of the machine's table, with its name in lower case.
data Seen { path: Text, name: Text, has_offsets: Bool }

fn table_of(site: Shop) -> List<Seen> {
  all_between(site.olga.get(site.machine).body, "<tr><th><a href='", "</tr>").map(row => Seen {
    path: row.cut('\'').0,
    name: between(row, ">", "<").lower_ascii(),
    has_offsets: row.count("not set") < 3,
  })
}

// This knows only what an operator would, who looked at the table after every change.
test "only an approval puts one frame's offsets under a name that last stood for another's" {
  set_time_limit(5m)
  var rng = random.new(each(0..12))
  with_shop(vf2, site => {
    names: List<Text> = ["G54", "g54", "G55", "G56", "G57", "vise", "Vise", "spare", "old"]
    var stood_for = Map<Text, Text>()
    for _ in 0..60 {
      rows = table_of(site)
      for row in rows {
        if row.has_offsets { stood_for[row.name] = row.path }
      }

      (frame, name) = (rows[rng.below(rows.size)], names[rng.below(names.size)])
      holder = rows.first_where(row => row.name == name.lower_ascii())
      match rng.below(8) {
        0 if holder is none and rows.size < 5 => _ = add_frame(site.ann, site.machine, name)
        1 if not frame.has_offsets =>
          approve(site.bo, destination(send_proposal(site.ann, frame.path, "y=-1")))
        else => {
          is_in_use = holder is some(row) and row.path != frame.path
          misleads = frame.has_offsets
            and stood_for.get(name.lower_ascii()) is some(path)
            and path != frame.path
          expect send_rename(site.boss, frame.path, name).status()
            == if is_in_use or misleads { 409 } else { 303 }
        }
      }
    }
  })
}

test "a frame that gets its first offsets as it's renamed doesn't take them to another's name" {
  with_shop(vf2, site => {
    site.rename("G54", "spare")
    g56 = add_frame(site.ann, site.machine, "G56")
    proposal = site.propose(site.ann, "G56", "x=-1")
    statuses = simulate(
      only: [],
      () => tasks.all(
        () => send_approval(site.bo, proposal).status(),
        () => send_rename(site.boss, g56, "G54").status(),
      ),
    )

    if statuses == (303, 409) {
      expect site.offsets("G56")[0] == "-1"
    } else {
      expect statuses == (409, 303) and site.offsets("G54")[0] == "not set"
    }
  })
}
