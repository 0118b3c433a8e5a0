// How many proposals one technician may have pending.
import server/scenarios
import ../testing/forms { open_form }
import ../testing/shop { add_frame, mill, with_shop }

with scenarios

test "a technician may have 1,000 proposals pending, of however many frames, and no more" {
  set_time_limit(120s)
  with_shop(mill, site => {
    (path, form) =
      ("{site.frame("G54")}/proposals", "revision=0&reason=Worn&x=1&password=ann+password")
    _ = add_frame(site.ann, site.machine, "G55")
    pair = open_form(site.ann, site.machine, ["G54", "G55"])
      .typed("New X of G54", "1")
      .typed("New X of G55", "1")
    expect pair.send().status() == 303
    for _ in 1..1_000 { expect site.ann.post(path, form, :form).status() == 303 }
    refused = site.ann.post(path, form, :form)
    expect refused.status() == 409 and refused.contains("Withdraw one first.")

    pair_refused = pair.send()
    expect pair_refused.status() == 409 and pair_refused.contains("Withdraw one first.")
    expect pair.comes_back_in(pair_refused)
  })
}
