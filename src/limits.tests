// Changing a machine's travel limits. limits_record.tests has the record of those changes.
import tasks
import server/scenarios
import ./testing/forms { open_form, open_limits }
import ./testing/pages { alert, between, cells, destination, inputs, limits_entries }
import ./testing/shop {
  approve, hire, mill, send_approval, send_limits, Shop, six_axis_limits, tombstone, with_shop,
}

with scenarios

test "limits can be narrowed as far as the live offsets, and no further" {
  with_shop(mill, site => {
    site.change("G54", "x=100")
    expect send_limits(site.ann, site.machine, 0, "x_min=0&x_max=100").status() == 403
    expect send_limits(site.boss, site.machine, 0, "x_min=0&x_max=99").status() == 409
    expect send_limits(site.boss, site.machine, 0, "y_min=0&y_max=100").status() == 409
    expect send_limits(site.boss, site.machine, 0, "x_min=0&x_max=100").status() == 303
    expect cells(site.olga.get(site.frame("G54")).body, "X") == ["100", "0", "100"]
  })
}

test "the limits form starts with each limit in its own place, so saving it moves none" {
  with_shop(mill, site => {
    site.set_limits(six_axis_limits)
    form = between(site.boss.get(site.machine).body, "Change the travel limits", "</form>")
    fields = ["X", "Y", "Z", "U", "V", "W"].flat_map(letter => inputs(form, letter))
    expect fields.join("&") == six_axis_limits
  })
}

test "an approval goes by the limits as they are now" {
  with_shop(mill, site => {
    (too_far, lost_axis) =
      (site.propose(site.ann, "G54", "x=100"), site.propose(site.ann, "G54", "y=1"))
    site.set_limits("x_min=0&x_max=99")
    for proposal in [too_far, lost_axis] {
      expect send_approval(site.bo, proposal).contains("is outside the machine's travel limits")
    }

    expect cells(site.bo.get(lost_axis).body, "Y") == ["not set", "1", "first value"]
    expect site.offsets("G54") == ["not set", "0"]
  })
}

test "one frame outside new limits holds up its whole proposal, until they're put back" {
  with_shop(tombstone, site => {
    site.change("G55", "z=-312500")
    proposal = destination(
      open_form(site.ann, site.machine, ["G54", "G55"]).typed("Move all Z by", "-10").send()
    )
    _ = destination(open_limits(site.boss, site.machine).save("z_min", -312_505))
    refused = send_approval(site.bo, proposal)
    expect refused.status() == 409
    expect alert(refused).starts_with("G55: The new value of Z is outside")
    expect site.offsets("G54") == ["-381000", "-312450", "1"]

    _ = destination(open_limits(site.boss, site.machine).save("z_min", -508_000))
    approve(site.bo, proposal)
    expect site.offsets("G54") == ["-381000", "-312460", "2"]
    expect site.offsets("G55") == ["-200000", "-312510", "3"]
  })
}

test "when limits are narrowed during an approval that passes them, one of the two is refused" {
  with_shop(mill, site => {
    proposal = site.propose(site.ann, "G54", "x=100")
    (approved, narrowed) = simulate(
      only: [],
      () => tasks.all(
        () => send_approval(site.bo, proposal).status(),
        () => send_limits(site.boss, site.machine, 0, "x_min=0&x_max=99").status(),
      ),
    )

    expect [approved, narrowed].sorted() == [303, 409]
  })
}

test "a form that was opened before another admin narrowed a limit can't widen it again" {
  with_shop(mill, site => {
    too_deep = site.propose(site.ann, "G54", "z=-400")
    old_form = open_limits(site.boss, site.machine)
    cy = hire(site.boss, "cy", :admin)
    expect open_limits(cy, site.machine).save("z_min", -100).status() == 303

    reply = old_form.save("x_max", 900)
    expect send_approval(site.bo, too_deep).status() == 409
    expect cells(site.olga.get(site.machine).body, "Z") == ["-100", "-10"]
    expect reply.status() == 409 and reply.contains("changed after you opened this form")
  })
}

test "of two admins who save the limits at the same time, one is refused" {
  with_shop(mill, site => {
    forms =
      [site.boss, hire(site.boss, "cy", :admin)].map(admin => open_limits(admin, site.machine))
    statuses = simulate(only: [], () => tasks.map_index(2, i => forms[i].save("x_max", i).status()))
    expect statuses.sorted() == [303, 409]
    expect cells(site.olga.get(site.machine).body, "X")[1]
      == if statuses[0] == 303 { "0" } else { "1" }

    entries = limits_entries(site.olga.get("{site.machine}/limits"))
    expect entries.size == 2
      and entries[0].starts_with(
        if statuses[0] == 303 { "Changed by boss" } else { "Changed by cy" }
      )
  })
}

type Tab = Int where 0 <= it <= 2
type LimitField = x_min | x_max | y_min | y_max | z_min | z_max
type FormStep = reload(Tab) | save(Tab, LimitField)
type FormSteps = List<FormStep> where it.size <= 8

// The limits that the mill's page shows, in the order of `LimitField`.
fn shown_limits(site: Shop) -> List<Text> {
  page = site.olga.get(site.machine).body
  ["X", "Y", "Z"].flat_map(letter => cells(page, letter))
}

test "however old its form is, a save moves no limit but the one that was typed" (
  steps: FormSteps,
) {
  with_shop(mill, site => {
    admins = [site.boss, site.boss, hire(site.boss, "cy", :admin)]
    var forms = admins.map(admin => open_limits(admin, site.machine))
    var is_current = [true; 3]
    for i, step in steps {
      match step {
        :reload(tab) => {
          forms[tab] = open_limits(admins[tab], site.machine)
          is_current[tab] = true
        }
        :save(tab, field) => {
          typed = if field.name.ends_with("min") { -100 - i } else { 100 + i }
          var expected = shown_limits(site)
          status = forms[tab].save(field.name, typed).status()
          if status == 303 { expected[Int(field)] = "{typed}" }
          expect shown_limits(site) == expected

          expect status == if is_current[tab] { 303 } else { 409 }
          if status == 303 { is_current = [false; 3] }
        }
      }
    }
  })
}
