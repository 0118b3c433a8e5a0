import server/scenarios
import ./testing/pages { cells, destination, linked_proposals }
import ./testing/shop { add_frame, add_machine, mill, reject, send_proposal, with_shop }

with scenarios

test "a new frame has no values" {
  with_shop(mill, site => {
    expect site.offsets("G54") == ["not set", "not set", "not set", "0"]
    expect cells(site.olga.get(site.frame("G54")).body, "Z") == ["not set", "-500", "-10"]
  })
}

test "a frame's name is its own on its machine, and other machines don't show it" {
  with_shop(mill, site => {
    expect site.bo.post("{site.machine}/frames", "name=g54", :form).status() == 409

    other = add_machine(site.boss, "Other")
    expect site.olga.get(other).contains("This machine has no frames yet.")
    expect site.olga.get(site.frame("G54").replace(site.machine, other)).status() == 404
    _ = add_frame(site.bo, other, "G54")
  })
}

test "adding a frame takes a technician and a machine" {
  with_shop(mill, site => {
    expect site.olga.post("{site.machine}/frames", "name=G55", :form).status() == 403
    expect site.ann.post("/machines/nothing/frames", "name=G55", :form).status() == 404
  })
}

test "a frame's page links to the oldest 20 proposals that could still be spoiled" {
  with_shop(mill, site => {
    _ = site.propose(site.ann, "G54", "x=1")
    site.change("G54", "y=1")
    reject(site.bo, site.propose(site.ann, "G54", "x=1"))
    _ = destination(send_proposal(site.ann, add_frame(site.ann, site.machine, "G55"), "x=1"))

    var links = List<Text>()
    for count in 0..=21 {
      page = site.olga.get(site.frame("G54")).body
      expect linked_proposals(page) == links.first_items(20)
      expect page.contains("There are more") == (count > 20)

      author = if count % 2 == 0 { site.ann } else { site.bo }
      links.push("{site.propose(author, "G54", "x={count}")} by {author.name}")
    }
  })
}
