// Approving and rejecting proposals. signing.tests has the passwords, and limits.tests the limits.
import tasks
import server/scenarios { kill, start, wait }
import ./testing/forms { open_form }
import ./testing/pages { alert, all_between, cells, destination, largest_move, section }
import ./testing/shop {
  add_frame, approve, mill, reject, role_path, send_approval, send_proposal, send_rejection,
  set_role, Shop, three_frames, tombstone, with_shop,
}

with scenarios

test "an approval sets the axes that are named, and leaves the others" {
  with_shop(mill, site => {
    site.change("G54", "x=100&y=200&z=-300")
    proposal = site.propose(site.bo, "G54", "x=-40&z=-290")
    page = site.ann.get(proposal)
    expect cells(page.body, "X") == ["100", "-40", "-140"]
    expect cells(page.body, "Y") == ["200", "200", "unchanged"]
    expect cells(page.body, "Z") == ["-300", "-290", "+10"]
    expect page.contains("The frame hasn't been edited") and page.contains("{proposal}/approve")

    expect destination(send_approval(site.ann, proposal)) == proposal
    expect site.offsets("G54") == ["-40", "200", "-290", "2"]
    expect site.olga.get(proposal).contains("Approved by <strong>ann</strong>")
  })
}

test "an approval is refused once the frame has changed, even on another axis" {
  with_shop(mill, site => {
    proposal = site.propose(site.ann, "G54", "x=100")
    site.change("G54", "y=5")
    page = site.bo.get(proposal)
    expect page.contains("The frame was edited after") and not page.contains("{proposal}/approve")

    refused = send_approval(site.bo, proposal)
    expect refused.status() == 409 and refused.contains("G54: The frame has changed")
    expect site.offsets("G54") == ["not set", "5", "not set", "1"]
    expect site.bo.get(proposal).body == page.body
  })
}

test "a change that was undone still refuses an approval" {
  with_shop(mill, site => {
    site.change("G54", "x=1")
    proposal = site.propose(site.ann, "G54", "y=100")
    site.change("G54", "x=2")
    site.change("G54", "x=1")
    expect send_approval(site.bo, proposal).status() == 409
  })
}

test "a change to another frame doesn't get in the way" {
  with_shop(mill, site => {
    other = add_frame(site.ann, site.machine, "G55")
    proposal = destination(send_proposal(site.ann, other, "x=9"))
    site.change("G54", "x=1")
    expect send_approval(site.bo, proposal).status() == 303
    expect site.offsets("G54") == ["1", "not set", "not set", "1"]
  })
}

test "nobody approves their own proposal, and an operator approves none" {
  with_shop(mill, site => {
    for proposer in [site.ann, site.boss] {
      proposal = site.propose(proposer, "G54", "x=100")
      for refused in [proposer, site.olga] {
        expect not refused.get(proposal).contains("{proposal}/approve")
        expect send_approval(refused, proposal).status() == 403
      }
    }

    expect site.offsets("G54") == ["not set", "not set", "not set", "0"]
  })
}

test "approving a proposal that doesn't exist gets 404, whatever the password" {
  with_shop(mill, site => {
    for form in ["password=a+wrong+one", "password=bo+password"] {
      expect site.bo.post("/proposals/nothing/approve", form, :form).status() == 404
    }
  })
}

test "a proposal is applied once" {
  with_shop(mill, site => {
    proposal = site.propose(site.ann, "G54", "x=100")
    expect send_approval(site.bo, proposal).status() == 303
    expect send_approval(site.boss, proposal).contains("already been decided")
    expect site.offsets("G54") == ["100", "not set", "not set", "1"]
  })
}

test "of several approvals for one frame at the same time, just one takes effect" {
  with_shop(mill, site => {
    proposals = [site.propose(site.ann, "G54", "x=1"), site.propose(site.ann, "G54", "y=2")]
    approvers = [site.bo, site.boss]
    statuses = simulate(only: [], () => {
      tasks.map_index(4, i => send_approval(approvers[i / 2], proposals[i % 2]).status())
    })

    expect statuses.sorted() == [303, 409, 409, 409]
    expect site.offsets("G54")
      == if statuses[0] == 303 or statuses[2] == 303 {
        ["1", "not set", "not set", "1"]
      } else {
        ["not set", "2", "not set", "1"]
      }
  })
}

test "a proposal that's rejected or withdrawn can't be approved, and changes nothing" {
  with_shop(mill, site => {
    for (technician, outcome) in [(site.bo, "Rejected by"), (site.ann, "Withdrawn by")] {
      proposal = site.propose(site.ann, "G54", "x=100")
      expect send_rejection(site.olga, proposal).status() == 403
      reject(technician, proposal)
      expect site.olga.get(proposal).contains(outcome)
      expect send_approval(site.bo, proposal).status() == 409
    }

    expect site.offsets("G54") == ["not set", "not set", "not set", "0"]
  })
}

test "when a proposal is approved and rejected at the same time, just one of those holds" {
  with_shop(mill, site => {
    proposal = site.propose(site.ann, "G54", "x=100")
    (approved, rejected) = simulate(
      only: [],
      () => tasks.all(
        () => send_approval(site.bo, proposal).status(),
        () => send_rejection(site.ann, proposal).status(),
      ),
    )

    expect [approved, rejected].sorted() == [303, 409]
    expect site.offsets("G54")[0] == if approved == 303 { "100" } else { "not set" }
  })
}

test "both people have to be technicians at the time of the approval" {
  with_shop(mill, site => {
    proposal = site.propose(site.ann, "G54", "x=100")
    set_role(site.boss, "bo", :operator)
    expect send_approval(site.bo, proposal).status() == 403

    set_role(site.boss, "ann", :operator)
    refused = send_approval(site.boss, proposal)
    expect refused.status() == 409 and refused.contains("no longer a technician")
    expect site.offsets("G54") == ["not set", "not set", "not set", "0"]
  })
}

test "when either person loses their role during an approval, it's applied whole or refused" {
  with_shop(mill, site => {
    proposal = site.propose(site.ann, "G54", "x=100")
    (name, refusal) = each(("ann", 409), ("bo", 403))
    role_path = role_path(site.boss, name)
    (approved, lowered) = simulate(
      only: [],
      () => tasks.all(
        () => send_approval(site.bo, proposal).status(),
        () => site.boss.post(role_path, "role=operator", :form).status(),
      ),
    )

    expect lowered == 303
    expect (approved, site.offsets("G54")[0])
      == if site.olga.get(proposal).contains("Approved by") {
        (303, "100")
      } else {
        (refusal, "not set")
      }
  })
}

// This runs many times, with a crash, a power loss, a full disk or a failed sync at each write.
test "whatever fails, an approval is saved whole or not at all, and an acknowledged one is kept" {
  set_time_limit(5m)
  with_shop(mill, site => {
    proposal = site.propose(site.ann, "G54", "x=1&y=2")
    reply = simulate(() => send_approval(site.bo, proposal))

    is_saved = site.olga.get(proposal).contains("Approved by")
    if reply.end is :status(303) { expect is_saved }
    if not is_saved {
      expect site.offsets("G54") == ["not set", "not set", "not set", "0"]
        and site.csv_rows().is_empty()
    }

    expect send_approval(site.bo, proposal).status() == if is_saved { 409 } else { 303 }
    expect site.offsets("G54") == ["1", "2", "not set", "1"]
    expect site.csv_cells().map(row => row[3..9].join(",")) == ["1,X,,1,,ann", "1,Y,,2,,ann"]
  })
}

// Each frame's offsets and revision, with spaces between them.
fn rows_of(site: Shop, names: [Text]) -> List<Text> {
  names.map(name => site.offsets(name).join(" "))
}

fn expect_both_moved(site: Shop, proposal: Str) {
  expect rows_of(site, ["G54", "G55", "G56"])
    == ["-380965 -312450 2", "-199965 -312460 2", "-20 -300000 1"]

  lines = all_between(site.olga.get("{site.machine}/history").body, "<th><a ", "</tr>")
  expect lines.size == 5 and lines[..2].all(line => line.contains(proposal))
  expect lines[..2].map(line => cells("{line}</tr>", "2027-03-01 10:00 UTC").join(";"))
    == ["G54;2;X -380965;ann;bo", "G55;2;X -199965, Z -312460;ann;bo"]
  expect site.csv_rows()[6..]
    == ["G54,2,X,-381000,-380965,35", "G55,2,X,-200000,-199965,35", "G55,2,Z,-312400,-312460,-60"]
}

test "a proposal of several frames is applied once, to just those, and survives a kill" {
  with_shop(tombstone, site => {
    form = open_form(site.ann, site.machine, ["G54", "G55"])
    proposal =
      destination(form.typed("Move all X by", "+35").typed("New Z of G55", "-312460").send())
    wait(1h)
    approve(site.bo, proposal)
    expect send_approval(site.bo, proposal).status() == 409
    expect_both_moved(site, proposal)
    kill()
    start([])
    expect_both_moved(site, proposal)
  })
}

test "one edited frame makes its whole proposal stale, and the refusal names it" {
  with_shop(tombstone, site => {
    names: List<Text> = ["G54", "G55", "G56"]
    proposal =
      destination(open_form(site.ann, site.machine, names).typed("Move all Z by", "-10").send())
    expect largest_move(site.bo.get(proposal).body) == "-10 µm, on Z of G54"
    expect site.links("G54") == ["{proposal} by ann"]

    approve(site.ann, site.propose(site.bo, "G56", "x=-25"))
    review = site.bo.get(proposal).body
    expect names.map(name => section(review, name).contains("was edited")) == [false, false, true]
    expect review.contains("This proposal is stale") and site.links("G54").is_empty()

    refused = send_approval(site.bo, proposal)
    expect refused.status() == 409 and alert(refused).starts_with("G56: The frame has changed")
    expect rows_of(site, ["G54", "G55"]) == ["-381000 -312450 1", "-200000 -312400 1"]
    reject(site.ann, proposal)
    expect site.bo.get(proposal).contains("Withdrawn by")
  })
}

// Returns the path of Ann's proposal to set X of all three frames.
fn set_every_x(site: Shop) -> Text {
  var form = open_form(site.ann, site.machine, ["G54", "G55", "G56"])
  for name in ["G54", "G55", "G56"] { form = form.typed("New X of {name}", "777") }
  destination(form.send())
}

test "whatever fails, a proposal is applied to all of its frames or to none" {
  set_time_limit(5m)
  with_shop(three_frames, site => {
    proposal = set_every_x(site)
    reply = simulate(() => send_approval(site.bo, proposal))

    is_saved = site.olga.get(proposal).contains("Approved by")
    if reply.end is :status(303) { expect is_saved }
    expect ["G54", "G55", "G56"].map(name => site.offsets(name)[0])
      == if is_saved { ["777", "777", "777"] } else { ["10", "20", "not set"] }
    expect site.csv_rows().size == if is_saved { 7 } else { 4 }

    expect send_approval(site.bo, proposal).status() == if is_saved { 409 } else { 303 }
    expect site.csv_rows()[4..] == ["G54,2,X,10,777,767", "G55,2,X,20,777,757", "G56,1,X,,777,"]
  })
}

test "no page or download that's read during an approval shows it partly applied" {
  set_time_limit(5m)
  with_shop(three_frames, site => {
    proposal = set_every_x(site)
    (path, new_value): (Text, Text) = each(
      (site.machine, ">777<"),
      ("{site.machine}/history", "X 777"),
      ("{site.machine}/history.csv", ",777,"),
    )

    (_, counts) = simulate(
      only: [],
      () => tasks.all(
        () => destination(send_approval(site.bo, proposal)),
        () => List.filled_by(3, _ => site.olga.get(path).body.count(new_value)),
      ),
    )

    expect counts.all(count => count is 0 | 3)
    expect site.olga.get(path).body.count(new_value) == 3
  })
}

test "of two proposals that share a frame and are approved at once, one is applied whole" {
  set_time_limit(5m)
  with_shop(three_frames, site => {
    anns = destination(
      open_form(site.ann, site.machine, ["G54", "G55"]).typed("Move all X by", "1").send()
    )
    form = open_form(site.bo, site.machine, ["G55", "G56"])
      .typed("New X of G55", "7")
      .typed("New X of G56", "8")
    bos = destination(form.send())
    statuses = simulate(
      only: [],
      () => tasks.all(
        () => send_approval(site.bo, anns).status(),
        () => send_approval(site.ann, bos).status(),
      ),
    )

    expect (statuses, ["G54", "G55", "G56"].map(name => site.offsets(name)[0]).join(" ")) is (
      (303, 409),
      "11 21 not set",
    ) | ((409, 303), "10 7 8")
  })
}

test "of two technicians' proposals that are approved at once, the refused one changes no revision" {
  set_time_limit(5m)
  with_shop(tombstone, site => {
    form = open_form(site.ann, site.machine, ["G54", "G56", "G57"])
      .typed("New X of G54", "-381000")
      .typed("New X of G56", "-25")
      .typed("New X of G57", "-100000")
    anns = destination(form.send())
    review = site.bo.get(anns).body
    expect all_between(review, "<h3>", ",") == ["G56", "G57"]
    expect largest_move(review) == "-5 µm, on X of G56"

    bos = destination(
      open_form(site.bo, site.machine, ["G55", "G56"]).typed("Move all Z by", "1").send()
    )
    statuses = simulate(
      only: [],
      () => tasks.all(
        () => send_approval(site.bo, anns).status(),
        () => send_approval(site.ann, bos).status(),
      ),
    )

    offsets = rows_of(site, ["G55", "G56", "G57"])
    if statuses == (303, 409) {
      expect offsets == ["-200000 -312400 1", "-25 -300000 2", "-100000 not set 1"]
    } else {
      expect statuses == (409, 303)
      expect offsets == ["-200000 -312399 2", "-20 -299999 2", "not set not set 0"]
    }
  })
}
