import server/scenarios { OpenStream, TestClient, anonymous }
import ./testing/forms { open_limits }
import ./testing/pages { between, cells, linked_proposals, live_parts, section }
import ./testing/shop {
  add_frame, approve, mill, reject, send_approval, send_proposal, set_role, sign_in, sign_up,
  tombstone, with_shop,
}

with scenarios

fn has_news(events: OpenStream) -> Bool { not events.read_for(2s).is_empty() }

// Does what live.js does at an event, and returns the page's new live region.
fn refreshed(client: TestClient, page: Str) -> Text {
  address = between(between(page, `id="not-live"`, "Reload"), `href="`, `"`)
  between(client.get(address).body, `<div id="live">`, "<script")
}

test "an open page hears of each change to a proposal, a frame or a machine" {
  with_shop(mill, site => {
    events = site.olga.stream("/events")
    expect has_news(events) and not has_news(events)

    (first, second) = (site.propose(site.ann, "G54", "x=1"), site.propose(site.ann, "G54", "x=2"))
    expect has_news(events)
    _ = send_approval(site.bo, first)
    expect has_news(events)
    expect send_approval(site.bo, second).status() == 409
    expect not has_news(events)
    reject(site.bo, second)
    expect has_news(events)
    site.set_limits("x_min=0&x_max=9")
    expect has_news(events)
  })
}

test "an open review comes to show the new offsets, and that its proposal is stale" {
  with_shop(mill, site => {
    proposal = site.propose(site.ann, "G54", "x=1")
    (review, pending) = (site.boss.get(proposal).body, site.boss.get("/proposals").body)
    (machine, frame) = (site.boss.get(site.machine).body, site.boss.get(site.frame("G54")).body)
    refused_form = send_proposal(site.boss, site.frame("G54"), "x=9999").body
    site.change("G54", "y=7")

    for page in [review, pending] {
      expect refreshed(site.boss, page).contains("The frame was edited after")
    }

    for page in [review, machine] {
      expect cells(refreshed(site.boss, page), "G54") == ["not set", "7", "not set", "1"]
    }

    for page in [frame, refused_form] {
      expect cells(refreshed(site.boss, page), "Y")[0] == "7"

      // A refresh mustn't move a half-written proposal on to the new revision.
      expect not refreshed(site.boss, page).contains("<input")
    }
  })
}

test "an open frame's page comes to link to a new proposal, until that's stale" {
  with_shop(mill, site => {
    page = site.bo.get(site.frame("G54")).body
    proposal = site.propose(site.ann, "G54", "x=1")
    expect linked_proposals(refreshed(site.bo, page)) == ["{proposal} by ann"]
    expect live_parts(refreshed(site.bo, page)).size == live_parts(page).size

    site.change("G54", "y=7")
    expect linked_proposals(refreshed(site.bo, page)).is_empty()
  })
}

test "open pages come to show a frame's new name" {
  with_shop(mill, site => {
    (review, frame) =
      (site.bo.get(site.propose(site.ann, "G54", "x=1")).body, site.bo.get(site.frame("G54")).body)
    expect not review.contains("now called")
    site.rename("G54", "G55")

    expect refreshed(site.bo, frame).contains("is called <strong>G55</strong>")
    expect section(refreshed(site.bo, review), "G54").contains("now called <strong>G55<")
    expect not buttons(refreshed(site.bo, review)).contains("/approve")
  })
}

fn buttons(review: Str) -> Text { live_parts(review)[1] }

test "an open review's buttons are replaced only when it can no longer be approved, or can again" {
  with_shop(mill, site => {
    proposal = site.propose(site.ann, "G54", "x=100")
    review = site.bo.get(proposal).body
    expect buttons(review).contains("{proposal}/approve")

    _ = add_frame(site.ann, site.machine, "G55")
    site.set_limits("x_min=0&x_max=100")
    expect refreshed(site.bo, review).contains("G55")
    expect buttons(refreshed(site.bo, review)) == buttons(review)

    expect open_limits(site.boss, site.machine).save("x_max", 99).status() == 303
    expect not refreshed(site.bo, review).contains("{proposal}/approve")
    expect open_limits(site.boss, site.machine).save("x_max", 100).status() == 303
    expect buttons(refreshed(site.bo, review)) == buttons(review)

    set_role(site.boss, "bo", :operator)
    expect buttons(refreshed(site.bo, review)) == "</div>"
  })
}

// live.js leaves a part of the page alone if it comes back the same.
test "a password that's being typed outlasts a new frame, and then approves the proposal" {
  with_shop(tombstone, site => {
    proposal = site.propose(site.ann, "G54", "z=-312455")
    opened = site.bo.get(proposal).body
    _ = add_frame(site.ann, site.machine, "G58")
    fresh = site.bo.get(proposal).body
    expect live_parts(fresh)[2].contains("G58")
    expect buttons(fresh) == buttons(opened) and buttons(fresh).contains("Password for bo")

    approve(site.bo, proposal)
    expect site.offsets("G54") == ["-381000", "-312455", "2"]
    expect site.olga.get("{site.machine}/history")
      .contains("<td>Z -312455</td><td>ann</td><td>bo</td>")
  })
}

test "news takes a role, and stops when that's lost" {
  with_shop(mill, site => {
    expect anonymous().get("/live.js").contains("EventSource")
    expect anonymous().get("/events").status() == 401

    events = site.olga.stream("/events")
    set_role(site.boss, "olga", :no_access)
    _ = events.wait_for_close(1m)
    expect site.olga.get("/events").status() == 403
  })
}

test "a stranger who signs in doesn't make open pages fetch themselves" {
  with_shop(mill, site => {
    _ = sign_up("stranger")
    events = site.olga.stream("/events")
    expect has_news(events)

    _ = sign_in("stranger")
    expect not has_news(events)
  })
}

test "nothing that someone without a role does is news, but a change of role is" {
  with_shop(mill, site => {
    proposal = site.propose(site.ann, "G54", "x=1")
    events = site.olga.stream("/events")
    expect has_news(events)
    set_role(site.boss, "ann", :no_access)
    expect has_news(events)

    (path, form, status): (Text, Text, Int) = each(
      ("/join", "name=cy&password=cy+password", 303),
      ("/login", "name=ann&password=ann+password", 303),
      ("/login", "name=ann&password=a+wrong+guess", 401),
      ("/password", "current=ann+password&password=a+new+password", 303),
      ("/logout", "", 303),
      ("{proposal}/reject", "", 403),
    )

    expect site.ann.post(path, form, :form).status() == status
    expect not has_news(events)
  })
}
