// A name belongs to the last frame of its machine that had offsets while so named.
import server/scenarios { kill, start }
import ./shop { Shop, add_frame, alert, rename, send_rename, with_vf2 }

with scenarios

fn expect_owned(site: Shop, frame: Str, name: Str) {
  refused = send_rename(site.boss, frame, name)
  expect refused.status() == 409
  expect alert(refused).starts_with("That name last stood for another frame's offsets")
}

test "two frames with offsets can't swap names" {
  with_vf2((site, g55) => {
    rename(site.boss, site.frame, "spare")
    for name in ["G54", "g54", " G54\u{2800}"] { expect_owned(site, g55, name) }
    kill()
    start([])
    for name in ["G54", "g54"] { expect_owned(site, g55, name) }

    rename(site.boss, site.frame, "G54")
    expect site.offsets_of("G54") == ["-100000", "not set", "not set", "3"]
    expect site.offsets_of("G55") == ["-400000", "not set", "not set", "1"]
  })
}

test "a name that the history never had has an owner too, and an approval gives a name a new one" {
  with_vf2((site, g55) => {
    for name in ["vise", "old"] { rename(site.boss, site.frame, name) }
    expect_owned(site, g55, "vise")

    added = add_frame(site.ann, site.mill, "G54")
    expect site.offsets_of("G54") == ["not set", "not set", "not set", "0"]
    Shop { ..site, frame: added }.change("x=-250000")
    rename(site.boss, added, "new")
    expect_owned(site, site.frame, "G54")
    rename(site.boss, added, "G54")
  })
}

test "a name doesn't belong to a frame that had no offsets, or to one of another machine" {
  with_vf2((site, g55) => {
    rename(site.boss, add_frame(site.ann, site.mill, "G56"), "G57")
    rename(site.boss, g55, "G56")

    elsewhere = add_frame(site.ann, shop.add_mill(site.boss, "Other"), "G54")
    Shop { ..site, frame: elsewhere }.change("x=1")
    rename(site.boss, elsewhere, "G55")
  })
}
