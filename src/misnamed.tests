// The owner's cases for renaming a frame, in order.
import tasks
import server/scenarios { kill, start }
import ./testing/pages { all_between, between, frame_names }
import ./testing/shop { mill, send_approval, send_rename, Setup, Shop, vf2_limits, with_shop }

with scenarios

const misnamed_vf2 = Setup {
  name: "VF-2",
  limits: vf2_limits(["x"]),
  frames: ["G45", "G53", "G56 vice"],
}

data Misnamed { site: Shop, vf4: Shop }

fn Misnamed.names(self) -> List<Text> { frame_names(@site.olga.get(@site.machine).body) }

fn Misnamed.boss_renames_g45(self) {
  events = @site.olga.stream("/events")
  _ = events.read_for(2s)
  expect @names() == ["G45", "G53", "G56 vice"]

  @site.rename("G45", "G54")
  expect not events.read_for(2s).is_empty()
  @expect_g54_in_its_place()
  kill()
  start([])
  @expect_g54_in_its_place()
}

fn Misnamed.expect_g54_in_its_place(self) {
  expect between(@site.boss.get(@site.frame("G54")).body, "<h1>", "</h1>") == "G54 on VF-2"
  live = between(@site.olga.get(@site.machine).body, `<div id="live">`, "<script")
  expect frame_names(live) == ["G53", "G54", "G56 vice"]
  boxes = all_between(@site.ann.get("{@site.machine}/propose").body, "<label><input", "</label>")
  expect boxes.map(box => between(box, ">", "<")) == ["G53", "G54", "G56 vice"]
}

fn Misnamed.boss_corrects_the_vise(self) {
  for name in ["g56 vise", "G56 vise", "G56 vise"] {
    @site.rename(@names()[2], name)
    expect @names() == ["G53", "G54", name]
  }
}

fn Misnamed.six_names_are_refused(self) {
  for name in ["g54", "G56  vise", "G54\u{200b}"] {
    expect send_rename(@site.boss, @site.frame("G53"), name).status() == 409
  }

  for name in ["", "G".repeat(61), "\u{200b}"] {
    expect send_rename(@site.boss, @site.frame("G53"), name).status() == 400
  }

  expect @names() == ["G53", "G54", "G56 vise"]
}

fn Misnamed.others_try(self) {
  expect @site.boss.get(@site.frame("G53")).contains("Rename")
  for person in [@site.ann, @site.olga] {
    page = person.get(@site.frame("G53"))
    expect page.status() == 200 and not page.contains("Rename")
    expect send_rename(person, @site.frame("G53"), "G58").status() == 403
  }

  expect send_rename(@site.boss, @vf4.frame("G54").replace(@vf4.machine, @site.machine), "G58")
      .status()
    == 404
  expect @names() == ["G53", "G54", "G56 vise"]
  expect frame_names(@site.olga.get(@vf4.machine).body) == ["G54"]
}

fn Misnamed.both_want_g57(self) {
  g53 = @site.frame("G53")
  statuses = simulate(
    only: [],
    () => tasks.all(
      () => send_rename(@site.boss, g53, "G57").status(),
      () => @site.ann.post("{@site.machine}/frames", "name=G57", :form).status(),
    ),
  )

  if statuses == (303, 409) {
    expect @names() == ["G54", "G56 vise", "G57"]
  } else {
    expect statuses == (409, 303) and @names() == ["G53", "G54", "G56 vise", "G57"]
  }
}

fn Misnamed.g54_gets_a_value(self) {
  proposal = @site.propose(@site.ann, "G54", "x=-381000")
  expect send_approval(@site.bo, proposal).status() == 303

  for page in [proposal, "{@site.machine}/history", "{@site.machine}/history.csv"] {
    text = @site.olga.get(page).body
    expect text.contains("G54") and not text.contains("G45")
  }

  expect all_between(@site.olga.get(proposal).body, "<h3>", ",") == ["G54"]
  expect @site.offsets("G54")[0] == "-381000"
}

test "frames' names are put right" {
  set_time_limit(5m)
  with_shop(misnamed_vf2, site => {
    misnamed = Misnamed { site, vf4: site.at_new_machine(Setup { ..mill, name: "VF-4" }) }
    misnamed.boss_renames_g45()
    misnamed.boss_corrects_the_vise()
    misnamed.six_names_are_refused()
    misnamed.others_try()
    misnamed.both_want_g57()
    misnamed.g54_gets_a_value()
  })
}
