import server/scenarios
import ../testing/pages { between, cells, inputs }
import ../testing/shop { mill, send_proposal, six_axis_limits, with_shop }

with scenarios

test "each field of the forms goes to its own axis" {
  with_shop(mill, site => {
    site.set_limits(six_axis_limits)
    site.change("G54", "x=1&y=2&z=3&u=4&v=5&w=6")
    expect site.offsets("G54") == ["1", "2", "3", "4", "5", "6", "1"]

    page = site.olga.get(site.frame("G54")).body
    for i, letter in ["X", "Y", "Z", "U", "V", "W"] {
      expect cells(page, letter) == ["{i + 1}", "-{i + 1}", "{i + 11}"]
    }
  })
}

// The test above and the proofs go by the fields' names, which nobody sees.
test "each input of the proposal form is on its own axis's row" {
  with_shop(mill, site => {
    site.set_limits(six_axis_limits)
    form = between(site.ann.get(site.frame("G54")).body, "Propose a change", "</form>")
    expect between(form, `action="`, `"`) == "{site.frame("G54")}/proposals"

    refused = send_proposal(site.ann, site.frame("G54"), "x=91&y=92&z=93&u=94&v=95&w=96").body
    for i, letter in ["X", "Y", "Z", "U", "V", "W"] {
      expect inputs(form, letter) == ["{letter.lower_ascii()}="]
      expect inputs(between(refused, "Propose a change", "</form>"), letter)
        == ["{letter.lower_ascii()}={91 + i}"]
    }
  })
}

test "a proposal needs a technician, whole microns and a reason" {
  with_shop(mill, site => {
    path = "{site.frame("G54")}/proposals"
    expect not site.olga.get(site.frame("G54")).contains("Propose a change")
    expect site.olga.post(path, "revision=0&reason=Worn&x=1&password=olga+password", :form).status()
      == 403
    for form in ["reason=Worn&x=", "reason=Worn&x=1.5", "reason=+&x=1", "x=1"] {
      expect site.ann.post(path, "revision=0&{form}&password=ann+password", :form).status() == 400
    }
  })
}

test "a proposal may reach the travel limits, and not pass them" {
  with_shop(mill, site => {
    for values in ["x=-1000", "x=1000", "z=-10"] { _ = site.propose(site.ann, "G54", values) }
    for values in ["x=-1001", "x=1001", "z=0", "x=5&u=0"] {
      reply = send_proposal(site.ann, site.frame("G54"), values)
      expect reply.status() == 400 and reply.contains("is outside the machine's travel limits")
    }
  })
}

test "a proposal has to move something" {
  with_shop(mill, site => {
    site.change("G54", "x=1")
    expect send_proposal(site.ann, site.frame("G54"), "x=1").status() == 400
  })
}
