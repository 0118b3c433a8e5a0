// What a proposal's form holds when it comes back.
import server/scenarios
import ./shop { alert, cells, destination, open_own_form, vf2_limits, with_vf2 }

with scenarios

test "a frame's own form keeps a value for an axis that the machine has lost, until it's cleared" {
  with_vf2((site, _) => {
    form = open_own_form(site.ann, site.frame).typed("New X", "-100020").typed("New Z", "-300000")
    limits = "revision=0&{vf2_limits(["x", "y"])}"
    _ = destination(site.boss.post("{site.mill}/limits", limits, :form))

    mistyped = form.send_with("password=a+wrong+one")
    expect mistyped.status() == 403 and form.comes_back_in(mistyped)
    refused = form.after(mistyped).send()
    expect refused.status() == 400 and form.comes_back_in(refused) and site.has_none_pending()
    expect alert(refused) == "That value of Z is outside the machine's travel limits."

    review = site.bo.get(destination(form.after(refused).typed("New Z", "").send())).body
    expect cells(review, "X") == ["-100000", "-100020", "-20"] and not review.contains("-300000")
  })
}
