import server/scenarios
import ./shop { add_frame, add_mill, cells, with_shop }

with scenarios

test "a new frame has no values" {
  with_shop(site => {
    expect site.offsets() == ["not set", "not set", "not set", "0"]
    expect cells(site.olga.get(site.frame).body, "Z") == ["not set", "-500", "-10"]
  })
}

test "a frame's name is its own on its machine, and other machines don't show it" {
  with_shop(site => {
    expect site.bo.post("{site.mill}/frames", "name=g54", :form).status() == 409

    other = add_mill(site.boss, "Other")
    expect site.olga.get(other).contains("This machine has no frames yet.")
    expect site.olga.get(site.frame.replace(site.mill, other)).status() == 404
    _ = add_frame(site.bo, other, "G54")
  })
}

test "adding a frame takes a technician and a machine" {
  with_shop(site => {
    expect site.olga.post("{site.mill}/frames", "name=G55", :form).status() == 403
    expect site.ann.post("/machines/nothing/frames", "name=G55", :form).status() == 404
  })
}
