import server/scenarios
import ./testing/pages { cells, next_page }
import ./testing/shop { mill, with_shop }

with scenarios

test "a proposal is shown beside the old values, and changes nothing yet" {
  with_shop(mill, site => {
    page = site.bo.get(site.propose(site.ann, "G54", "x=250&y=&z=-20"))
    expect page.contains("<strong>ann</strong> at 2027-03-01 09:00 UTC")
      and page.contains("Probed the vise")
    expect cells(page.body, "X") == ["not set", "250", "first value"]
    expect cells(page.body, "Y") == ["not set", "not set", "unchanged"]
    expect site.offsets("G54") == ["not set", "not set", "not set", "0"]
  })
}

test "a card and a review page give the largest move, by size, and the first shown wins a tie" {
  with_shop(mill, site => {
    site.change("G54", "x=100&z=-300")
    (values, expected): (Text, Text) = each(
      ("x=110&z=-311", "-11 µm, on Z of G54"),
      ("x=112&z=-311", "+12 µm, on X of G54"),
      ("z=-290&x=90", "-10 µm, on X of G54"),
      ("y=2000&z=-299", "+1 µm, on Z of G54"),
      ("y=2000", "none"),
      ("x=100&y=2000", "none"),
    )

    for path in [site.propose(site.ann, "G54", values), "/proposals"] {
      expect pages.largest_move(site.olga.get(path).body) == expected
    }
  })
}

test "the list has the pending proposals, and says which are stale" {
  with_shop(mill, site => {
    expect site.bo.get("/proposals").contains("No proposals are waiting.")
    stale = site.propose(site.ann, "G54", "x=1")
    site.change("G54", "x=2")
    fresh = site.propose(site.ann, "G54", "x=5")

    [_, first, second] = site.bo.get("/proposals").body
        .split_text("<article>")
        .map(card => Text(card)) else {
      panic("two proposals are pending")
    }

    expect first.contains(stale) and first.contains("The frame was edited after")
    expect second.contains(fresh) and second.contains("The frame hasn't been edited")
    expect cells(second, "X") == ["2", "5", "+3"]
  })
}

test "a long list goes on to another page" {
  with_shop(mill, site => {
    proposals = List.filled_by(layout.page_size + 1, i => site.propose(site.ann, "G54", "x={i}"))
    first = site.bo.get("/proposals").body
    second = site.bo.get("/proposals{next_page(first)}").body
    expect proposals.filter(proposal => not first.contains(proposal)) == proposals.last_items(1)
    expect proposals.filter(proposal => second.contains(proposal)) == proposals.last_items(1)
  })
}

test "a later page that has emptied doesn't say that no proposals are waiting" {
  with_shop(mill, site => {
    proposals = List.filled_by(layout.page_size + 1, i => site.propose(site.ann, "G54", "x={i}"))
    second = "/proposals{next_page(site.bo.get("/proposals").body)}"
    shop.reject(site.bo, proposals[layout.page_size])
    expect not site.bo.get(second).contains("No proposals are waiting.")
  })
}

test "whichever are decided, each open page of the list says truly whether any are waiting" {
  with_shop(mill, site => {
    size = layout.page_size
    proposals = List.filled_by(size + 2, i => site.propose(site.ann, "G54", "x={i}"))
    second = "/proposals{next_page(site.bo.get("/proposals").body)}"

    (left_on_first, left_on_second) = (each(0, 1, size), each(0, 1, 2))
    for proposal in proposals[left_on_first..size] + proposals[size + left_on_second..] {
      shop.reject(site.bo, proposal)
    }

    left = left_on_first + left_on_second
    for (path, cards) in [(Text("/proposals"), min(left, size)), (second, left_on_second)] {
      page = site.bo.get(path).body
      expect page.count("<article>") == cards
      if left > 0 { expect not page.contains("No proposals are waiting.") }
      if left > 0 and cards == 0 { expect page.contains("<a href='?from='>") }
    }

    expect site.bo.get("/proposals?from=").contains("No proposals are waiting.") == (left == 0)
  })
}
