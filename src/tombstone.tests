// The owner's cases for a proposal of several frames, in order.
import tasks
import server/scenarios { kill, start, wait }
import ./testing/forms { choose, open_form, open_limits, OpenForm }
import ./testing/pages {
  alert, all_between, between, cells, destination, largest_move, linked_proposals, section,
}
import ./testing/shop {
  add_frame, approve, reject, send_approval, send_proposal, Setup, Shop, six_axis_limits, with_shop,
}

with scenarios

data Tombstone { site: Shop }

const four_frames = Setup {
  name: "VF-2",
  limits: "x_min=-762000&x_max=0&z_min=-508000&z_max=0",
  frames: ["G57", "G56", "G55", "G54"],
  changes: [
    ("G54", "x=-381000&z=-312450"),
    ("G55", "x=-200000&z=-312400"),
    ("G56", "x=-20&z=-300000"),
  ],
}

fn Tombstone.links(self, name: Str) -> List<Text> {
  linked_proposals(@site.olga.get(@site.frame(name)).body)
}

fn Tombstone.form(self, names: [Text]) -> OpenForm { open_form(@site.ann, @site.machine, names) }

// Bo proposes these values on the frame's own form, and Ann approves them.
fn Tombstone.change(self, name: Str, values: Str) {
  proposal = destination(send_proposal(@site.bo, @site.frame(name), values))
  approve(@site.ann, proposal)
}

// The frame's X, Z and revision.
fn Tombstone.offsets(self, name: Str) -> Text { @site.offsets(name).join(" ") }

// Returns the proposal's path.
fn Tombstone.ann_moves_two_frames(self) -> Text {
  form = @form(["G54", "G55"]).typed("Move all X by", "+35").typed("New Z of G55", "-312460")
  proposal = destination(form.send())

  review = @site.bo.get(proposal).body
  expect cells(section(review, "G54"), "X") == ["-381000", "-380965", "+35"]
  expect cells(section(review, "G54"), "Z") == ["-312450", "-312450", "unchanged"]
  expect cells(section(review, "G55"), "X") == ["-200000", "-199965", "+35"]
  expect cells(section(review, "G55"), "Z") == ["-312400", "-312460", "-60"]

  list = @site.bo.get("/proposals").body
  expect list.count("<article>") == 1 and list.contains("2 frames on VF-2")
  for page in [review, list] { expect largest_move(page) == "-60 µm, on Z of G55" }
  for name in ["G54", "G55"] { expect @links(name) == ["{proposal} by ann"] }
  expect @links("G56").is_empty()
  expect send_approval(@site.ann, proposal).status() == 403
  proposal
}

fn Tombstone.bo_approves_it_once(self, proposal: Str) {
  wait(1h)
  expect send_approval(@site.bo, proposal).status() == 303
  expect send_approval(@site.bo, proposal).status() == 409
  @expect_both_moved(proposal)
  kill()
  start([])
  @expect_both_moved(proposal)
}

fn Tombstone.expect_both_moved(self, proposal: Str) {
  expect ["G54", "G55", "G56"].map(name => @offsets(name))
    == ["-380965 -312450 2", "-199965 -312460 2", "-20 -300000 1"]

  lines = all_between(@site.olga.get("{@site.machine}/history").body, "<th><a ", "</tr>")
  expect lines.size == 5 and lines[..2].all(line => line.contains(proposal))
  expect lines[..2].map(line => cells("{line}</tr>", "2027-03-01 10:00 UTC").join(";"))
    == ["G54;2;X -380965;ann;bo", "G55;2;X -199965, Z -312460;ann;bo"]
  expect @site.csv_rows()[6..]
    == ["G54,2,X,-381000,-380965,35", "G55,2,X,-200000,-199965,35", "G55,2,Z,-312400,-312460,-60"]
}

fn Tombstone.four_forms_are_refused(self) {
  for (form, problem) in [
    (@form(["G54", "G56"]).typed("Move all X by", "35"), "G56: X would be 15,"),
    (@form(["G54", "G57"]).typed("Move all X by", "35"), "G57: X has no value"),
    (
      @form(["G54", "G55"]).typed("Move all X by", "35").typed("New X of G55", "-1"),
      "G55: X has both",
    ),
    (@form(["G54", "G55"]).typed("Move all X by", "0"), "Give a new value"),
  ] {
    refused = form.send()
    expect refused.status() == 400 and alert(refused).starts_with(problem)
    expect form.comes_back_in(refused) and @site.has_none_pending()
  }
}

fn Tombstone.one_frame_goes_stale(self) {
  proposal = destination(@form(["G54", "G55", "G56"]).typed("Move all Z by", "-10").send())
  expect largest_move(@site.bo.get(proposal).body) == "-10 µm, on Z of G54"
  expect @links("G54") == ["{proposal} by ann"]

  @change("G56", "x=-25")
  review = @site.bo.get(proposal).body
  expect ["G54", "G55", "G56"].map(name => section(review, name).contains("was edited"))
    == [false, false, true]
  expect review.contains("This proposal is stale") and @links("G54").is_empty()

  refused = send_approval(@site.bo, proposal)
  expect refused.status() == 409 and alert(refused).starts_with("G56: The frame has changed")
  expect [@offsets("G54"), @offsets("G55")] == ["-380965 -312450 2", "-199965 -312460 2"]
  reject(@site.ann, proposal)
  expect @site.bo.get(proposal).contains("Withdrawn by")
}

// Returns the proposal's path.
fn Tombstone.a_frame_changes_as_ann_types(self) -> Text {
  form = @form(["G54", "G55"]).typed("Move all Z by", "-10")
  @change("G55", "z=-312500")

  mistyped = form.send_with("password=a+wrong+one")
  expect mistyped.status() == 403
  outdated = form.after(mistyped).send()
  expect outdated.status() == 409 and alert(outdated).starts_with("G55 changed while")
  expect cells(outdated.body, "G55") == ["-199965", "-312500"]

  proposal = destination(form.after(outdated).send())
  review = @site.bo.get(proposal).body
  expect ["G54", "G55"].map(name => cells(section(review, name), "Z")[1]) == ["-312460", "-312510"]
  proposal
}

fn Tombstone.boss_narrows_z_and_puts_it_back(self, proposal: Str) {
  _ = destination(open_limits(@site.boss, @site.machine).save("z_min", -312_505))
  refused = send_approval(@site.bo, proposal)
  expect refused.status() == 409
    and alert(refused).starts_with("G55: The new value of Z is outside")
  expect @offsets("G54") == "-380965 -312450 2"

  _ = destination(open_limits(@site.boss, @site.machine).save("z_min", -508_000))
  expect send_approval(@site.bo, proposal).status() == 303
  expect [@offsets("G54"), @offsets("G55")] == ["-380965 -312460 3", "-199965 -312510 4"]
}

fn Tombstone.each_approves_the_others_at_once(self) {
  form = @form(["G54", "G56", "G57"])
    .typed("New X of G54", "-380965")
    .typed("New X of G56", "-30")
    .typed("New X of G57", "-100000")
  anns = destination(form.send())
  review = @site.bo.get(anns).body
  expect all_between(review, "<h3>", ",") == ["G56", "G57"]
  expect largest_move(review) == "-5 µm, on X of G56"

  bos = destination(
    open_form(@site.bo, @site.machine, ["G55", "G56"]).typed("Move all Z by", "1").send()
  )
  statuses = simulate(
    only: [],
    () => tasks.all(
      () => send_approval(@site.bo, anns).status(),
      () => send_approval(@site.ann, bos).status(),
    ),
  )

  offsets = ["G55", "G56", "G57"].map(name => @offsets(name))
  if statuses == (303, 409) {
    expect offsets == ["-199965 -312510 4", "-30 -300000 3", "-100000 not set 1"]
  } else {
    expect statuses == (409, 303)
    expect offsets == ["-199965 -312509 5", "-25 -299999 3", "not set not set 0"]
  }
}

test "a tombstone is re-seated" {
  set_time_limit(5m)
  with_shop(four_frames, site => {
    tombstone = Tombstone { site }
    tombstone.bo_approves_it_once(tombstone.ann_moves_two_frames())
    tombstone.four_forms_are_refused()
    tombstone.one_frame_goes_stale()
    tombstone.boss_narrows_z_and_puts_it_back(tombstone.a_frame_changes_as_ann_types())
    tombstone.each_approves_the_others_at_once()
  })
}

test "a proposal may set every axis of 50 frames, all of one machine" {
  set_time_limit(120s)
  with_shop(four_frames, elsewhere => {
    site = elsewhere.at_new_machine(Setup { name: "Big", limits: six_axis_limits, frames: [] })
    names = List.filled_by(51, i => "P{i.zero_pad(2)}")
    ids = names.map(name => between("{add_frame(site.ann, site.machine, name)}/", "/frames/", "/"))

    var form = open_form(site.ann, site.machine, names[..50]).typed("reason", "🔧".repeat(500))
    var expected = List<Text>()
    for i, name in names[..50] {
      for j, letter in ["X", "Y", "Z", "U", "V", "W"] {
        form = form.typed("New {letter} of {name}", "{(i + j) % 11}")
        expected.push("{name},1,{letter},,{(i + j) % 11},")
      }
    }

    expect form.typed("frame", between("{elsewhere.frame("G54")}/", "/frames/", "/"))
        .send()
        .status()
      == 404
    approve(site.bo, destination(form.send()))
    expect site.csv_rows() == expected

    too_many = choose(site.ann, site.machine, names)
    expect too_many.status() == 400 and too_many.body.count(" checked") == 51
    expect choose(site.ann, site.machine, []).status() == 400
    for count in [0, 51] {
      rows = ids[..count].map(id => "frame={id}&revision=1&x=11&").join("")
      reply =
        site.ann.post("{site.machine}/proposals", "{rows}reason=Worn&password=ann+password", :form)
      expect reply.status() == 400 and alert(reply) == "Choose 1 to 50 frames."
    }

    expect site.olga.get("{site.machine}/propose").status() == 403
    expect OpenForm { ..form, technician: site.olga }.send().status() == 403
  })
}
