// The owner's cases for passwords and the record of limits, in order. test/older_data.py has the
// one about data from an earlier build.
import server/scenarios { Reply, TestClient, as_user, kill, start }
import ./testing/forms { open_limits }
import ./testing/pages { between, destination, inputs, limits_entries, live_parts }
import ./testing/shop {
  add_frame, reject, send_approval, send_limits, Setup, Shop, sign_up, with_shop,
}

with scenarios

const x_travel = "x_min=-762000&x_max=0"

const probed_vf2 = Setup {
  name: "VF-2",
  limits: "{x_travel}&z_min=-508000&z_max=0",
  frames: ["G54"],
  changes: [("G54", "x=-381000&z=-312450")],
}

fn propose_with(technician: TestClient, site: Shop, fields: Str, password: Str) -> Reply {
  technician.post(
    "{site.frame("G54")}/proposals",
    "reason=re-probed&{fields}&password={password}",
    :form,
  )
}

// Returns the proposal's path.
fn ann_mistypes_her_password(site: Shop) -> Text {
  refused = propose_with(site.ann, site, "revision=1&z=-312455", "a+wrong+one")
  expect refused.status() == 403 and not refused.contains("a wrong one")
  expect site.olga.get("/proposals").contains("No proposals are waiting.")

  form = between(refused.body, "Propose a change", "</form>")
  expect inputs(form, "Z") == ["z=-312455"] and form.contains(`value="re-probed"`)
  expect not between(form, "Password for ann", ">").contains("value")
  destination(propose_with(site.ann, site, "revision=1&z=-312455", "ann+password"))
}

fn ann_tries_to_approve_it(site: Shop, proposal: Str) {
  for form in ["password=ann+password", ""] {
    expect site.bo.post("{proposal}/approve", form, :form).status() == 403
  }

  own = send_approval(site.ann, proposal)
  expect own.status() == 403 and own.contains("You wrote this proposal")
  expect site.olga.get("/proposals").contains(proposal)
  expect site.offsets("G54") == ["-381000", "-312450", "1"]
}

// live.js leaves a part of the page alone if it comes back the same.
fn bo_approves_as_a_frame_is_added(site: Shop, proposal: Str) {
  opened = live_parts(site.bo.get(proposal).body)
  _ = add_frame(site.ann, site.machine, "G55")
  fresh = live_parts(site.bo.get(proposal).body)
  expect fresh[2].contains("G55") and fresh[1] == opened[1] and fresh[1].contains("Password for bo")

  expect send_approval(site.bo, proposal).status() == 303
  expect site.offsets("G54") == ["-381000", "-312455", "2"]
  expect site.olga.get("{site.machine}/history")
    .contains("<td>Z -312455</td><td>ann</td><td>bo</td>")
}

fn the_right_password_overrides_nothing(site: Shop) {
  (first, second) =
    (site.propose(site.ann, "G54", "x=-381010"), site.propose(site.ann, "G54", "z=-312460"))
  expect send_approval(site.bo, first).status() == 303
  expect send_approval(site.bo, second).status() == 409
  expect site.offsets("G54") == ["-381010", "-312455", "3"]
  reject(site.bo, second)
}

// Returns his new session.
fn boss_changes_his_password(site: Shop) -> TestClient {
  changed = site.boss.post("/password", "current=boss+password&password=a+new+password", :form)
  boss = as_user("boss").with_login(changed)
  expect propose_with(boss, site, "revision=3&x=-1", "boss+password").status() == 403
  expect propose_with(boss, site, "revision=3&x=-1", "a+new+password").status() == 303
  boss
}

fn boss_widens_z_and_puts_it_back(site: Shop, boss: TestClient) {
  for (field, typed, status) in [
    ("z_min", -900_000, 303),
    ("z_min", -900_000, 303),
    ("x_min", -1_000, 409),
  ] {
    expect open_limits(boss, site.machine).save(field, typed).status() == status
  }

  put_back = "{x_travel}&y_min=-406000&y_max=0&z_min=-508000&z_max=0"
  expect send_limits(boss, site.machine, 2, put_back).status() == 303

  page = site.olga.get("{site.machine}/limits")
  expect limits_entries(page) == [
    "Changed by boss at 2027-03-01 09:00 UTC: Y none none -406000 0, Z -900000 0 -508000 0",
    "Changed by boss at 2027-03-01 09:00 UTC: Z -508000 0 -900000 0",
    "Set up by boss at 2027-03-01 09:00 UTC: X none none -762000 0, Z none none -508000 0",
  ]

  kill()
  start([])
  expect site.olga.get("{site.machine}/limits").body == page.body
}

fn a_newcomer_looks_for_the_record(site: Shop) {
  newcomer = sign_up("newcomer")
  (real, made_up) =
    (newcomer.get("{site.machine}/limits"), newcomer.get("/machines/nothing/limits"))
  expect (real.status(), made_up.status()) == (403, 403) and real.body == made_up.body
}

test "a day at the VF-2" {
  with_shop(probed_vf2, site => {
    proposal = ann_mistypes_her_password(site)
    ann_tries_to_approve_it(site, proposal)
    bo_approves_as_a_frame_is_added(site, proposal)
    the_right_password_overrides_nothing(site)
    boss_widens_z_and_puts_it_back(site, boss_changes_his_password(site))
    a_newcomer_looks_for_the_record(site)
  })
}
