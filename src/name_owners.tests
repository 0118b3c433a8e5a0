// A name belongs to the last frame of its machine that had offsets while so named.
import random
import tasks
import server/scenarios { kill, start }
import ./testing/pages { alert, all_between, between, destination }
import ./testing/shop {
  add_frame, approve, mill, send_approval, send_proposal, send_rename, Setup, Shop, vf2, with_shop,
}

with scenarios

fn expect_owned(site: Shop, name: Str, wanted: Str) {
  refused = send_rename(site.boss, site.frame(name), wanted)
  expect refused.status() == 409
  expect alert(refused).starts_with("That name last stood for another frame's offsets")
}

test "two frames with offsets can't swap names" {
  with_shop(vf2, site => {
    site.rename("G54", "spare")
    for name in ["G54", "g54", " G54\u{2800}"] { expect_owned(site, "G55", name) }
    kill()
    start([])
    for name in ["G54", "g54"] { expect_owned(site, "G55", name) }

    site.rename("spare", "G54")
    expect site.offsets("G54") == ["-100000", "not set", "not set", "3"]
    expect site.offsets("G55") == ["-400000", "not set", "not set", "1"]
  })
}

test "a name that the history never had has an owner too, and an approval gives a name a new one" {
  with_shop(vf2, site => {
    site.rename("G54", "vise")
    site.rename("vise", "old")
    expect_owned(site, "G55", "vise")

    _ = add_frame(site.ann, site.machine, "G54")
    expect site.offsets("G54") == ["not set", "not set", "not set", "0"]
    site.change("G54", "x=-250000")
    site.rename("G54", "new")
    expect_owned(site, "old", "G54")
    site.rename("new", "G54")
  })
}

test "a name doesn't belong to a frame that had no offsets, or to one of another machine" {
  with_shop(vf2, site => {
    _ = add_frame(site.ann, site.machine, "G56")
    site.rename("G56", "G57")
    site.rename("G55", "G56")

    elsewhere = site.at_new_machine(Setup { ..mill, name: "Other" })
    elsewhere.change("G54", "x=1")
    elsewhere.rename("G54", "G55")
  })
}

// A row of the machine's table, with its name in lower case.
data Seen { path: Text, name: Text, has_offsets: Bool }

fn table_of(site: Shop) -> List<Seen> {
  all_between(site.olga.get(site.machine).body, "<tr><th><a href='", "</tr>").map(row => Seen {
    path: row.cut('\'').0,
    name: between(row, ">", "<").lower_ascii(),
    has_offsets: row.count("not set") < 3,
  })
}

// This knows only what an operator would, who looked at the table after every change.
test "only an approval puts one frame's offsets under a name that last stood for another's" {
  set_time_limit(5m)
  var rng = random.new(each(0..12))
  with_shop(vf2, site => {
    names: List<Text> = ["G54", "g54", "G55", "G56", "G57", "vise", "Vise", "spare", "old"]
    var stood_for = Map<Text, Text>()
    for _ in 0..60 {
      rows = table_of(site)
      for row in rows {
        if row.has_offsets { stood_for[row.name] = row.path }
      }

      (frame, name) = (rows[rng.below(rows.size)], names[rng.below(names.size)])
      holder = rows.first_where(row => row.name == name.lower_ascii())
      match rng.below(8) {
        0 if holder is none and rows.size < 5 => _ = add_frame(site.ann, site.machine, name)
        1 if not frame.has_offsets =>
          approve(site.bo, destination(send_proposal(site.ann, frame.path, "y=-1")))
        else => {
          is_in_use = holder is some(row) and row.path != frame.path
          misleads = frame.has_offsets
            and stood_for.get(name.lower_ascii()) is some(path)
            and path != frame.path
          expect send_rename(site.boss, frame.path, name).status()
            == if is_in_use or misleads { 409 } else { 303 }
        }
      }
    }
  })
}

test "a frame that gets its first offsets as it's renamed doesn't take them to another's name" {
  with_shop(vf2, site => {
    site.rename("G54", "spare")
    g56 = add_frame(site.ann, site.machine, "G56")
    proposal = site.propose(site.ann, "G56", "x=-1")
    statuses = simulate(
      only: [],
      () => tasks.all(
        () => send_approval(site.bo, proposal).status(),
        () => send_rename(site.boss, g56, "G54").status(),
      ),
    )

    if statuses == (303, 409) {
      expect site.offsets("G56")[0] == "-1"
    } else {
      expect statuses == (409, 303) and site.offsets("G54")[0] == "not set"
    }
  })
}

test "a frame with no offsets may borrow a name, and that doesn't change whose it is" {
  with_shop(vf2, site => {
    site.rename("G54", "spare")
    _ = add_frame(site.ann, site.machine, "G56")
    site.rename("G56", "G54")
    in_use = send_rename(site.boss, site.frame("spare"), "G54")
    expect in_use.status() == 409
    expect alert(in_use) == "This machine already has a frame with that name."

    site.rename("G54", "G56")
    expect_owned(site, "G55", "G54")
    site.rename("spare", "G54")
    expect site.offsets("G54") == ["-100000", "not set", "not set", "3"]
  })
}
