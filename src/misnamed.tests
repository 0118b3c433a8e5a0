// The owner's cases for renaming a frame, in order.
import tasks
import server/scenarios { kill, start }
import ./testing/pages { all_between, between, destination, frame_names }
import ./testing/shop {
  add_frame, add_mill, hire, rename, send_approval, send_rename, Shop, sign_in, with_server,
}

with scenarios

// The site's own frame is the one that starts as G45.
data Misnamed { site: Shop, g53: Text, vice: Text, vf4: Text, vf4_frame: Text }

fn Misnamed.new() -> Misnamed {
  boss = sign_in("boss")
  (ann, bo) = (hire(boss, "ann", :technician), hire(boss, "bo", :technician))
  mill = destination(boss.post("/machines", "name=VF-2&x_min=-762000&x_max=0", :form))
  vf4 = add_mill(boss, "VF-4")
  frame = add_frame(ann, mill, "G45")
  Misnamed {
    site: Shop { boss, ann, bo, olga: hire(boss, "olga", :operator), mill, frame },
    g53: add_frame(ann, mill, "G53"),
    vice: add_frame(ann, mill, "G56+vice"),
    vf4,
    vf4_frame: add_frame(ann, vf4, "G54"),
  }
}

fn Misnamed.names(self) -> List<Text> { frame_names(@site.olga.get(@site.mill).body) }

fn Misnamed.boss_renames_g45(self) {
  events = @site.olga.stream("/events")
  _ = events.read_for(2s)
  expect @names() == ["G45", "G53", "G56 vice"]

  rename(@site.boss, @site.frame, "G54")
  expect not events.read_for(2s).is_empty()
  @expect_g54_in_its_place()
  kill()
  start([])
  @expect_g54_in_its_place()
}

fn Misnamed.expect_g54_in_its_place(self) {
  expect between(@site.boss.get(@site.frame).body, "<h1>", "</h1>") == "G54 on VF-2"
  live = between(@site.olga.get(@site.mill).body, `<div id="live">`, "<script")
  expect frame_names(live) == ["G53", "G54", "G56 vice"]
  boxes = all_between(@site.ann.get("{@site.mill}/propose").body, "<label><input", "</label>")
  expect boxes.map(box => between(box, ">", "<")) == ["G53", "G54", "G56 vice"]
}

fn Misnamed.boss_corrects_the_vise(self) {
  for name in ["g56 vise", "G56 vise", "G56 vise"] {
    rename(@site.boss, @vice, name)
    expect @names() == ["G53", "G54", name]
  }
}

fn Misnamed.six_names_are_refused(self) {
  for name in ["g54", "G56  vise", "G54\u{200b}"] {
    expect send_rename(@site.boss, @g53, name).status() == 409
  }

  for name in ["", "G".repeat(61), "\u{200b}"] {
    expect send_rename(@site.boss, @g53, name).status() == 400
  }

  expect @names() == ["G53", "G54", "G56 vise"]
}

fn Misnamed.others_try(self) {
  expect @site.boss.get(@g53).contains("Rename")
  for person in [@site.ann, @site.olga] {
    page = person.get(@g53)
    expect page.status() == 200 and not page.contains("Rename")
    expect send_rename(person, @g53, "G58").status() == 403
  }

  expect send_rename(@site.boss, @vf4_frame.replace(@vf4, @site.mill), "G58").status() == 404
  expect @names() == ["G53", "G54", "G56 vise"]
  expect frame_names(@site.olga.get(@vf4).body) == ["G54"]
}

fn Misnamed.both_want_g57(self) {
  statuses = simulate(
    only: [],
    () => tasks.all(
      () => send_rename(@site.boss, @g53, "G57").status(),
      () => @site.ann.post("{@site.mill}/frames", "name=G57", :form).status(),
    ),
  )

  if statuses == (303, 409) {
    expect @names() == ["G54", "G56 vise", "G57"]
  } else {
    expect statuses == (409, 303) and @names() == ["G53", "G54", "G56 vise", "G57"]
  }
}

fn Misnamed.g54_gets_a_value(self) {
  proposal = @site.propose(@site.ann, "x=-381000")
  expect send_approval(@site.bo, proposal).status() == 303

  for page in [proposal, "{@site.mill}/history", "{@site.mill}/history.csv"] {
    text = @site.olga.get(page).body
    expect text.contains("G54") and not text.contains("G45")
  }

  expect all_between(@site.olga.get(proposal).body, "<h3>", ",") == ["G54"]
  expect @site.offsets()[0] == "-381000"
}

test "frames' names are put right" {
  set_time_limit(5m)
  with_server(() => {
    misnamed = Misnamed()
    misnamed.boss_renames_g45()
    misnamed.boss_corrects_the_vise()
    misnamed.six_names_are_refused()
    misnamed.others_try()
    misnamed.both_want_g57()
    misnamed.g54_gets_a_value()
  })
}
