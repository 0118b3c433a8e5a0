import server/scenarios
import ./testing/forms { open_form }
import ./testing/pages { alert, between, cells, destination, inputs, linked_proposals }
import ./testing/shop {
  add_frame, add_machine, mill, reject, send_proposal, six_axis_limits, with_shop,
}

with scenarios

test "a new frame has no values" {
  with_shop(mill, site => {
    expect site.offsets("G54") == ["not set", "not set", "not set", "0"]
    expect cells(site.olga.get(site.frame("G54")).body, "Z") == ["not set", "-500", "-10"]
  })
}

test "a frame's name is its own on its machine, and other machines don't show it" {
  with_shop(mill, site => {
    expect site.bo.post("{site.machine}/frames", "name=g54", :form).status() == 409

    other = add_machine(site.boss, "Other")
    expect site.olga.get(other).contains("This machine has no frames yet.")
    expect site.olga.get(site.frame("G54").replace(site.machine, other)).status() == 404
    _ = add_frame(site.bo, other, "G54")
  })
}

test "adding a frame takes a technician and a machine" {
  with_shop(mill, site => {
    expect site.olga.post("{site.machine}/frames", "name=G55", :form).status() == 403
    expect site.ann.post("/machines/nothing/frames", "name=G55", :form).status() == 404
  })
}

test "a proposal may reach the travel limits, and not pass them" {
  with_shop(mill, site => {
    for values in ["x=-1000", "x=1000", "z=-10"] { _ = site.propose(site.ann, "G54", values) }
    for values in ["x=-1001", "x=1001", "z=0", "x=5&u=0"] {
      reply = send_proposal(site.ann, site.frame("G54"), values)
      expect reply.status() == 400 and reply.contains("is outside the machine's travel limits")
    }
  })
}

test "a refused proposal comes back with what was typed" {
  with_shop(mill, site => {
    reply = send_proposal(site.ann, site.frame("G54"), "x=7&y=9999")
    expect alert(reply) == "That value of Y is outside the machine's travel limits."
    expect reply.body.contains("aria-label='New X' value='7'") and reply.contains("Probed the vise")
  })
}

test "a proposal needs a technician, whole microns and a reason" {
  with_shop(mill, site => {
    path = "{site.frame("G54")}/proposals"
    expect not site.olga.get(site.frame("G54")).contains("Propose a change")
    expect site.olga.post(path, "revision=0&reason=Worn&x=1&password=olga+password", :form).status()
      == 403
    for form in ["reason=Worn&x=", "reason=Worn&x=1.5", "reason=+&x=1", "x=1"] {
      expect site.ann.post(path, "revision=0&{form}&password=ann+password", :form).status() == 400
    }
  })
}

test "a form that was opened before the frame changed comes back, with the new revision" {
  with_shop(mill, site => {
    site.change("G54", "x=1")
    reply = site.bo.post(
      "{site.frame("G54")}/proposals",
      "revision=0&reason=Worn&y=7&password=bo+password",
      :form,
    )
    expect reply.status() == 409 and reply.contains("The frame changed while you were writing.")
    expect reply.body.contains(`name="revision" value="1"`) and cells(reply.body, "X")[0] == "1"
  })
}

test "a proposal has to move something" {
  with_shop(mill, site => {
    site.change("G54", "x=1")
    expect send_proposal(site.ann, site.frame("G54"), "x=1").status() == 400
  })
}

test "a technician may have 1,000 proposals pending, of however many frames, and no more" {
  set_time_limit(120s)
  with_shop(mill, site => {
    (path, form) =
      ("{site.frame("G54")}/proposals", "revision=0&reason=Worn&x=1&password=ann+password")
    _ = add_frame(site.ann, site.machine, "G55")
    pair = open_form(site.ann, site.machine, ["G54", "G55"])
      .typed("New X of G54", "1")
      .typed("New X of G55", "1")
    expect pair.send().status() == 303
    for _ in 1..1_000 { expect site.ann.post(path, form, :form).status() == 303 }
    refused = site.ann.post(path, form, :form)
    expect refused.status() == 409 and refused.contains("Withdraw one first.")

    pair_refused = pair.send()
    expect pair_refused.status() == 409 and pair_refused.contains("Withdraw one first.")
    expect pair.comes_back_in(pair_refused)
  })
}

test "a frame's page links to the oldest 20 proposals that could still be spoiled" {
  with_shop(mill, site => {
    _ = site.propose(site.ann, "G54", "x=1")
    site.change("G54", "y=1")
    reject(site.bo, site.propose(site.ann, "G54", "x=1"))
    _ = destination(send_proposal(site.ann, add_frame(site.ann, site.machine, "G55"), "x=1"))

    var links = List<Text>()
    for count in 0..=21 {
      page = site.olga.get(site.frame("G54")).body
      expect linked_proposals(page) == links.first_items(20)
      expect page.contains("There are more") == (count > 20)

      author = if count % 2 == 0 { site.ann } else { site.bo }
      links.push("{site.propose(author, "G54", "x={count}")} by {author.name}")
    }
  })
}

test "each field of the forms goes to its own axis" {
  with_shop(mill, site => {
    site.set_limits(six_axis_limits)
    site.change("G54", "x=1&y=2&z=3&u=4&v=5&w=6")
    expect site.offsets("G54") == ["1", "2", "3", "4", "5", "6", "1"]

    page = site.olga.get(site.frame("G54")).body
    for i, letter in ["X", "Y", "Z", "U", "V", "W"] {
      expect cells(page, letter) == ["{i + 1}", "-{i + 1}", "{i + 11}"]
    }
  })
}

// The test above and the proofs go by the fields' names, which nobody sees.
test "each input of the proposal form is on its own axis's row" {
  with_shop(mill, site => {
    site.set_limits(six_axis_limits)
    form = between(site.ann.get(site.frame("G54")).body, "Propose a change", "</form>")
    expect between(form, `action="`, `"`) == "{site.frame("G54")}/proposals"

    refused = send_proposal(site.ann, site.frame("G54"), "x=91&y=92&z=93&u=94&v=95&w=96").body
    for i, letter in ["X", "Y", "Z", "U", "V", "W"] {
      expect inputs(form, letter) == ["{letter.lower_ascii()}="]
      expect inputs(between(refused, "Propose a change", "</form>"), letter)
        == ["{letter.lower_ascii()}={91 + i}"]
    }
  })
}
