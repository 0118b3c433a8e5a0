import server/scenarios
import ../testing/forms { choose, open_form, OpenForm }
import ../testing/pages {
  alert, all_between, between, cells, destination, inputs, largest_move, section,
}
import ../testing/shop {
  add_frame, add_machine, approve, mill, send_approval, Setup, six_axis_limits, three_frames,
  tombstone, vf2, with_shop,
}

with scenarios

test "only a technician is led to the frames, and has to choose some of this machine's" {
  with_shop(three_frames, site => {
    path = "{site.machine}/propose"
    expect site.ann.get(site.machine).contains(path)
      and not site.olga.get(site.machine).contains(path)
    expect site.ann.get(path).status() == 200 and site.olga.get(path).status() == 403
    expect site.ann.get("/machines/nothing/propose").status() == 404
    expect site.ann.get("{path}?frame=nothing").status() == 404

    refused = choose(site.ann, site.machine, [])
    expect refused.status() == 400 and alert(refused) == "Choose 1 to 50 frames."
    expect site.ann.get("{add_machine(site.boss, "Other")}/propose").contains("no frames yet")
  })
}

test "each chosen frame has a row with its live offsets, and each field is saved for its own cell" {
  with_shop(three_frames, site => {
    site.set_limits(
      "x_min=0&x_max=99&y_min=0&y_max=99&z_min=-200&z_max=99&u_min=0&u_max=99&v_min=0&v_max=99&w_min=0&w_max=99"
    )
    var form = open_form(site.ann, site.machine, ["G56", "G55"])
    expect cells(form.page, "G55") == ["20", "not set", "-200", "not set", "not set", "not set"]
    expect inputs(form.page, "G55")[2..] == ["x=", "y=", "z=", "u=", "v=", "w="]
    expect not form.page.contains("G54")

    for i, letter in ["X", "Y", "Z", "U", "V", "W"] {
      form = form.typed("New {letter} of G55", "5{i}").typed("New {letter} of G56", "6{i}")
    }

    approve(site.bo, destination(form.send()))
    expect site.offsets("G55") == ["50", "51", "52", "53", "54", "55", "2"]
    expect site.offsets("G56") == ["60", "61", "62", "63", "64", "65", "1"]

    form = open_form(site.ann, site.machine, ["G55", "G56"])
    expect inputs(form.page, "Move all by") == "xyzuvw".char_list().map(axis => "move_{axis}=")
    for i, letter in ["X", "Y", "Z", "U", "V", "W"] {
      form = form.typed("Move all {letter} by", "+{i + 1}")
    }

    approve(site.bo, destination(form.send()))
    expect site.offsets("G55") == ["51", "53", "55", "57", "59", "61", "3"]
    expect site.offsets("G56") == ["61", "63", "65", "67", "69", "71", "2"]
  })
}

test "a proposal's frames are everywhere in the table's order, however they were sent" {
  with_shop(mill, site => {
    ids = ["é", "g9", "G10", "Z", "a b", "a"].map(name => {
      Text(add_frame(site.ann, site.machine, name).cut_last('/').1 else "")
    })

    rows = ids.map(id => "frame={id}&revision=0&x=1").join("&")
    proposal = destination(
      site.ann.post("{site.machine}/proposals", "{rows}&reason=New&password=ann+password", :form)
    )
    form = site.ann.get("{site.machine}/propose?frame={ids.join("&frame=")}").body
    (review, list) = (site.bo.get(proposal).body, site.bo.get("/proposals").body)
    approve(site.bo, proposal)

    in_order: List<Text> = ["a", "a b", "G10", "g9", "Z", "é"]
    table = between(site.olga.get(site.machine).body, "<tbody>", "</tbody>")
    expect all_between(table, "<th><a ", "</a>")
        .map(link => between(link, ">", "<"))
        .filter(name => name != "G54")
      == in_order
    expect all_between(form, "<span>", "<") == in_order
    for page in [review, list] { expect all_between(page, "<h3>", ",") == in_order }
    expect all_between(site.olga.get("{site.machine}/history").body, "  <td>", "<")
        .filter(cell => cell != "X 1")
      == in_order
    expect site.csv_rows().map(row => Text(row.cut(',').0)) == in_order
  })
}

test "a value outside the limits is refused by name, however far out, and the form is kept" {
  with_shop(three_frames, site => {
    form = open_form(site.ann, site.machine, ["G54", "G55"])
      .typed("New X of G54", "11")
      .typed("New Z of G55", each("-9", "-501", "-2000000000", "9223372036854775807"))
    refused = form.send()
    expect refused.status() == 400 and form.comes_back_in(refused)
    expect alert(refused) == "G55: That value of Z is outside the machine's travel limits."
    expect site.has_none_pending()
  })
}

test "one proposal may move all of its frames by a distance, and give one of them a new value" {
  with_shop(tombstone, site => {
    form = open_form(site.ann, site.machine, ["G54", "G55"])
    proposal =
      destination(form.typed("Move all X by", "+35").typed("New Z of G55", "-312460").send())

    review = site.bo.get(proposal).body
    expect cells(section(review, "G54"), "X") == ["-381000", "-380965", "+35"]
    expect cells(section(review, "G54"), "Z") == ["-312450", "-312450", "unchanged"]
    expect cells(section(review, "G55"), "X") == ["-200000", "-199965", "+35"]
    expect cells(section(review, "G55"), "Z") == ["-312400", "-312460", "-60"]

    list = site.bo.get("/proposals").body
    expect list.count("<article>") == 1 and list.contains("2 frames on VF-2")
    for page in [review, list] { expect largest_move(page) == "-60 µm, on Z of G55" }
    for name in ["G54", "G55"] { expect site.links(name) == ["{proposal} by ann"] }
    expect site.links("G56").is_empty()
    expect send_approval(site.ann, proposal).status() == 403
  })
}

test "a distance needs a value to move from, room to move, and no new value beside it" {
  with_shop(tombstone, site => {
    for (other, distance, new_x, problem) in [
      ("G56", "35", "", "G56: X would be 15,"),
      ("G57", "35", "", "G57: X has no value"),
      ("G55", "35", "-1", "G55: X has both"),
      ("G55", "0", "", "Give a new value"),
    ] {
      form = open_form(site.ann, site.machine, ["G54", other])
        .typed("Move all X by", distance)
        .typed("New X of {other}", new_x)
      refused = form.send()
      expect refused.status() == 400 and alert(refused).starts_with(problem)
      expect form.comes_back_in(refused) and site.has_none_pending()
    }
  })
}

test "a distance of 0 is blank, so it needs no value to move from, and allows a new one" {
  with_shop(three_frames, site => {
    form = open_form(site.ann, site.machine, ["G55", "G56"])
      .typed("Move all X by", "0")
      .typed("Move all Z by", "0")
    approve(site.bo, destination(form.typed("New X of G55", "21").send()))
    expect site.csv_rows()[4..] == ["G55,2,X,20,21,1"]
  })
}

test "a distance may take a frame to its limit, and no further" {
  with_shop(three_frames, site => {
    form = open_form(site.ann, site.machine, ["G54", "G55"])
    for distance in ["980", "-1010"] {
      _ = destination(form.typed("Move all X by", distance).send())
    }

    (distance, problem): (Text, Text) = each(
      ("981", "G55: X would be 1001,"),
      ("-1011", "G54: X would be -1001,"),
      ("9223372036854775807", "G54: X would be 9223372036854775817,"),
    )

    too_far = form.typed("Move all X by", distance)
    refused = too_far.send()
    expect refused.status() == 400 and alert(refused).starts_with(problem)
    expect too_far.comes_back_in(refused)
  })
}

test "a distance may cross the whole of the longest travel" {
  with_shop(mill, site => {
    site.set_limits("x_min=-1000000000&x_max=1000000000")
    site.change("G54", "x=1000000000")
    form = open_form(site.ann, site.machine, ["G54"]).typed("Move all X by", "-2000000000")
    approve(site.bo, destination(form.send()))
    expect site.offsets("G54") == ["-1000000000", "2"]
  })
}

test "a form whose rows don't line up is refused, so no value goes to the wrong frame" {
  with_shop(three_frames, site => {
    ids = open_form(site.ann, site.machine, ["G54", "G55"]).fields
      .filter(field => field.name == "frame")
    (g54, g55) = ("frame={ids[0].value}", "frame={ids[1].value}")
    rows = each(
      "{g54}&revision=1&{g55}&revision=1&x=5",
      "{g54}&revision=1&x=5&x=6",
      "{g54}&revision=1&x=5&{g55}&x=6",
      "{g54}&revision=1&x=5&{g54}&revision=1&x=6",
      "",
    )

    reply =
      site.ann.post("{site.machine}/proposals", "{rows}&reason=Worn&password=ann+password", :form)
    expect reply.status() == 400 and site.has_none_pending()
  })
}

test "a frame that wouldn't change is left out, and one that would keeps all that was typed for it" {
  with_shop(vf2, site => {
    form = open_form(site.ann, site.machine, ["G54", "G55"])
      .typed("New X of G54", "-100000")
      .typed("New Z of G54", "-5")
      .typed("New X of G55", "-400000")
    proposal = destination(form.send())
    review = site.bo.get(proposal).body
    expect all_between(review, "<h3>", ",") == ["G54"] and largest_move(review) == "none"
    expect cells(review, "X") == ["-100000", "-100000", "0"]
    expect cells(review, "Z") == ["not set", "-5", "first value"]

    approve(site.bo, proposal)
    expect site.csv_rows()[2..] == ["G54,2,X,-100000,-100000,0", "G54,2,Z,,-5,"]
    expect site.offsets("G55") == ["-400000", "not set", "not set", "1"]
  })
}

test "a frame that's chosen twice gets one row, and a form that has it twice gets an error page" {
  with_shop(vf2, site => {
    (first, second) =
      ("frame={site.frame("G54").last_bytes(32)}", "frame={site.frame("G55").last_bytes(32)}")
    page = site.ann.get("{site.machine}/propose?{second}&{first}&{second}")
    expect page.status() == 200 and all_between(page.body, "<span>", "<") == ["G54", "G55"]

    rows = "{first}&revision=1&x=-1&{first}&revision=1&x=-2"
    refused =
      site.ann.post("{site.machine}/proposals", "{rows}&reason=Worn&password=ann+password", :form)
    expect refused.status() == 400 and alert(refused) == "A frame can be chosen only once."
    expect not refused.contains("<form")
  })
}

test "a proposal may set every axis of 50 frames, all of one machine" {
  set_time_limit(120s)
  with_shop(tombstone, elsewhere => {
    site = elsewhere.at_new_machine(Setup { name: "Big", limits: six_axis_limits, frames: [] })
    names = List.filled_by(51, i => "P{i.zero_pad(2)}")
    ids = names.map(name => between("{add_frame(site.ann, site.machine, name)}/", "/frames/", "/"))

    var form = open_form(site.ann, site.machine, names[..50]).typed("reason", "🔧".repeat(500))
    var expected = List<Text>()
    for i, name in names[..50] {
      for j, letter in ["X", "Y", "Z", "U", "V", "W"] {
        form = form.typed("New {letter} of {name}", "{(i + j) % 11}")
        expected.push("{name},1,{letter},,{(i + j) % 11},")
      }
    }

    expect form.typed("frame", between("{elsewhere.frame("G54")}/", "/frames/", "/"))
        .send()
        .status()
      == 404
    approve(site.bo, destination(form.send()))
    expect site.csv_rows() == expected

    too_many = choose(site.ann, site.machine, names)
    expect too_many.status() == 400 and too_many.body.count(" checked") == 51
    expect choose(site.ann, site.machine, []).status() == 400
    for count in [0, 51] {
      rows = ids[..count].map(id => "frame={id}&revision=1&x=11&").join("")
      reply =
        site.ann.post("{site.machine}/proposals", "{rows}reason=Worn&password=ann+password", :form)
      expect reply.status() == 400 and alert(reply) == "Choose 1 to 50 frames."
    }

    expect site.olga.get("{site.machine}/propose").status() == 403
    expect OpenForm { ..form, technician: site.olga }.send().status() == 403
  })
}
