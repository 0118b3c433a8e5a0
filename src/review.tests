import tasks
import server/scenarios
import ./testing/pages { cells, destination, next_page }
import ./testing/shop {
  add_frame, mill, role_path, send_approval, send_proposal, send_rejection, set_role, with_shop,
}

with scenarios

test "an approval sets the axes that are named, and leaves the others" {
  with_shop(mill, site => {
    site.change("G54", "x=100&y=200&z=-300")
    proposal = site.propose(site.bo, "G54", "x=-40&z=-290")
    page = site.ann.get(proposal)
    expect cells(page.body, "X") == ["100", "-40", "-140"]
    expect cells(page.body, "Y") == ["200", "200", "unchanged"]
    expect cells(page.body, "Z") == ["-300", "-290", "+10"]
    expect page.contains("The frame hasn't been edited") and page.contains("{proposal}/approve")

    expect destination(send_approval(site.ann, proposal)) == proposal
    expect site.offsets("G54") == ["-40", "200", "-290", "2"]
    expect site.olga.get(proposal).contains("Approved by <strong>ann</strong>")
  })
}

test "a card and a review page give the largest move, by size, and the first shown wins a tie" {
  with_shop(mill, site => {
    site.change("G54", "x=100&z=-300")
    (values, expected): (Text, Text) = each(
      ("x=110&z=-311", "-11 µm, on Z of G54"),
      ("x=112&z=-311", "+12 µm, on X of G54"),
      ("z=-290&x=90", "-10 µm, on X of G54"),
      ("y=2000&z=-299", "+1 µm, on Z of G54"),
      ("y=2000", "none"),
      ("x=100&y=2000", "none"),
    )

    for path in [site.propose(site.ann, "G54", values), "/proposals"] {
      expect pages.largest_move(site.olga.get(path).body) == expected
    }
  })
}

test "an approval is refused once the frame has changed, even on another axis" {
  with_shop(mill, site => {
    proposal = site.propose(site.ann, "G54", "x=100")
    site.change("G54", "y=5")
    page = site.bo.get(proposal)
    expect page.contains("The frame was edited after") and not page.contains("{proposal}/approve")

    refused = send_approval(site.bo, proposal)
    expect refused.status() == 409 and refused.contains("G54: The frame has changed")
    expect site.offsets("G54") == ["not set", "5", "not set", "1"]
    expect site.bo.get(proposal).body == page.body
  })
}

test "a change that was undone still refuses an approval" {
  with_shop(mill, site => {
    site.change("G54", "x=1")
    proposal = site.propose(site.ann, "G54", "y=100")
    site.change("G54", "x=2")
    site.change("G54", "x=1")
    expect send_approval(site.bo, proposal).status() == 409
  })
}

test "a change to another frame doesn't get in the way" {
  with_shop(mill, site => {
    other = add_frame(site.ann, site.machine, "G55")
    proposal = destination(send_proposal(site.ann, other, "x=9"))
    site.change("G54", "x=1")
    expect send_approval(site.bo, proposal).status() == 303
    expect site.offsets("G54") == ["1", "not set", "not set", "1"]
  })
}

test "nobody approves their own proposal, and an operator approves none" {
  with_shop(mill, site => {
    for proposer in [site.ann, site.boss] {
      proposal = site.propose(proposer, "G54", "x=100")
      for refused in [proposer, site.olga] {
        expect not refused.get(proposal).contains("{proposal}/approve")
        expect send_approval(refused, proposal).status() == 403
      }
    }

    expect site.offsets("G54") == ["not set", "not set", "not set", "0"]
  })
}

test "a proposal is applied once" {
  with_shop(mill, site => {
    proposal = site.propose(site.ann, "G54", "x=100")
    expect send_approval(site.bo, proposal).status() == 303
    expect send_approval(site.boss, proposal).contains("already been decided")
    expect site.offsets("G54") == ["100", "not set", "not set", "1"]
  })
}

test "of several approvals for one frame at the same time, just one takes effect" {
  with_shop(mill, site => {
    proposals = [site.propose(site.ann, "G54", "x=1"), site.propose(site.ann, "G54", "y=2")]
    approvers = [site.bo, site.boss]
    statuses = simulate(only: [], () => {
      tasks.map_index(4, i => send_approval(approvers[i / 2], proposals[i % 2]).status())
    })

    expect statuses.sorted() == [303, 409, 409, 409]
    expect site.offsets("G54")
      == if statuses[0] == 303 or statuses[2] == 303 {
        ["1", "not set", "not set", "1"]
      } else {
        ["not set", "2", "not set", "1"]
      }
  })
}

test "a proposal that's rejected or withdrawn can't be approved, and changes nothing" {
  with_shop(mill, site => {
    for (technician, outcome) in [(site.bo, "Rejected by"), (site.ann, "Withdrawn by")] {
      proposal = site.propose(site.ann, "G54", "x=100")
      expect send_rejection(site.olga, proposal).status() == 403
      shop.reject(technician, proposal)
      expect site.olga.get(proposal).contains(outcome)
      expect send_approval(site.bo, proposal).status() == 409
    }

    expect site.offsets("G54") == ["not set", "not set", "not set", "0"]
  })
}

test "when a proposal is approved and rejected at the same time, just one of those holds" {
  with_shop(mill, site => {
    proposal = site.propose(site.ann, "G54", "x=100")
    (approved, rejected) = simulate(
      only: [],
      () => tasks.all(
        () => send_approval(site.bo, proposal).status(),
        () => send_rejection(site.ann, proposal).status(),
      ),
    )

    expect [approved, rejected].sorted() == [303, 409]
    expect site.offsets("G54")[0] == if approved == 303 { "100" } else { "not set" }
  })
}

test "the list has the pending proposals, and says which are stale" {
  with_shop(mill, site => {
    expect site.bo.get("/proposals").contains("No proposals are waiting.")
    stale = site.propose(site.ann, "G54", "x=1")
    site.change("G54", "x=2")
    fresh = site.propose(site.ann, "G54", "x=5")

    [_, first, second] = site.bo.get("/proposals").body
        .split_text("<article>")
        .map(card => Text(card)) else {
      panic("two proposals are pending")
    }

    expect first.contains(stale) and first.contains("The frame was edited after")
    expect second.contains(fresh) and second.contains("The frame hasn't been edited")
    expect cells(second, "X") == ["2", "5", "+3"]
  })
}

test "a long list goes on to another page" {
  with_shop(mill, site => {
    proposals = List.filled_by(layout.page_size + 1, i => site.propose(site.ann, "G54", "x={i}"))
    first = site.bo.get("/proposals").body
    second = site.bo.get("/proposals{next_page(first)}").body
    expect proposals.filter(proposal => not first.contains(proposal)) == proposals.last_items(1)
    expect proposals.filter(proposal => second.contains(proposal)) == proposals.last_items(1)
  })
}

test "a later page that has emptied doesn't say that no proposals are waiting" {
  with_shop(mill, site => {
    proposals = List.filled_by(layout.page_size + 1, i => site.propose(site.ann, "G54", "x={i}"))
    second = "/proposals{next_page(site.bo.get("/proposals").body)}"
    shop.reject(site.bo, proposals[layout.page_size])
    expect not site.bo.get(second).contains("No proposals are waiting.")
  })
}

test "whichever are decided, each open page of the list says truly whether any are waiting" {
  with_shop(mill, site => {
    size = layout.page_size
    proposals = List.filled_by(size + 2, i => site.propose(site.ann, "G54", "x={i}"))
    second = "/proposals{next_page(site.bo.get("/proposals").body)}"

    (left_on_first, left_on_second) = (each(0, 1, size), each(0, 1, 2))
    for proposal in proposals[left_on_first..size] + proposals[size + left_on_second..] {
      shop.reject(site.bo, proposal)
    }

    left = left_on_first + left_on_second
    for (path, cards) in [(Text("/proposals"), min(left, size)), (second, left_on_second)] {
      page = site.bo.get(path).body
      expect page.count("<article>") == cards
      if left > 0 { expect not page.contains("No proposals are waiting.") }
      if left > 0 and cards == 0 { expect page.contains("<a href='?from='>") }
    }

    expect site.bo.get("/proposals?from=").contains("No proposals are waiting.") == (left == 0)
  })
}

test "both people have to be technicians at the time of the approval" {
  with_shop(mill, site => {
    proposal = site.propose(site.ann, "G54", "x=100")
    set_role(site.boss, "bo", :operator)
    expect send_approval(site.bo, proposal).status() == 403

    set_role(site.boss, "ann", :operator)
    refused = send_approval(site.boss, proposal)
    expect refused.status() == 409 and refused.contains("no longer a technician")
    expect site.offsets("G54") == ["not set", "not set", "not set", "0"]
  })
}

test "when either person loses their role during an approval, it's applied whole or refused" {
  with_shop(mill, site => {
    proposal = site.propose(site.ann, "G54", "x=100")
    (name, refusal) = each(("ann", 409), ("bo", 403))
    role_path = role_path(site.boss, name)
    (approved, lowered) = simulate(
      only: [],
      () => tasks.all(
        () => send_approval(site.bo, proposal).status(),
        () => site.boss.post(role_path, "role=operator", :form).status(),
      ),
    )

    expect lowered == 303
    expect (approved, site.offsets("G54")[0])
      == if site.olga.get(proposal).contains("Approved by") {
        (303, "100")
      } else {
        (refusal, "not set")
      }
  })
}

test "approving a proposal that doesn't exist gets 404, whatever the password" {
  with_shop(mill, site => {
    for form in ["password=a+wrong+one", "password=bo+password"] {
      expect site.bo.post("/proposals/nothing/approve", form, :form).status() == 404
    }
  })
}
