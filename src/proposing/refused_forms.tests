// What a proposal's form holds when it comes back. signing.tests has more on wrong passwords.
import tasks
import server/scenarios { Reply }
import ../testing/forms { open_form, open_own_form, OpenForm }
import ../testing/pages { alert, all_between, between, cells, destination, section }
import ../testing/shop {
  add_machine, approve, mill, password, send_approval, send_proposal, send_rename, Shop,
  three_frames, tombstone, vf2, vf2_limits, with_shop,
}

with scenarios

test "a frame's own form keeps a value for an axis that the machine has lost, until it's cleared" {
  with_shop(vf2, site => {
    form =
      open_own_form(site.ann, site.frame("G54")).typed("New X", "-100020").typed("New Z", "-300000")
    keep_axes(site, ["x", "y"])

    mistyped = form.send_with("password=a+wrong+one")
    expect mistyped.status() == 403 and form.comes_back_in(mistyped)
    refused = form.after(mistyped).send()
    expect refused.status() == 400 and form.comes_back_in(refused) and site.has_none_pending()
    expect alert(refused) == "That value of Z is outside the machine's travel limits."

    review = site.bo.get(destination(form.after(refused).typed("New Z", "").send())).body
    expect cells(review, "X") == ["-100000", "-100020", "-20"] and not review.contains("-300000")
  })
}

test "a refused proposal comes back with what was typed" {
  with_shop(mill, site => {
    reply = send_proposal(site.ann, site.frame("G54"), "x=7&y=9999")
    expect alert(reply) == "That value of Y is outside the machine's travel limits."
    expect reply.body.contains("aria-label='New X' value='7'") and reply.contains("Probed the vise")
  })
}

test "a form that was opened before the frame changed comes back, with the new revision" {
  with_shop(mill, site => {
    site.change("G54", "x=1")
    reply = site.bo.post(
      "{site.frame("G54")}/proposals",
      "revision=0&reason=Worn&y=7&password=bo+password",
      :form,
    )
    expect reply.status() == 409 and reply.contains("The frame changed while you were writing.")
    expect reply.body.contains(`name="revision" value="1"`) and cells(reply.body, "X")[0] == "1"
  })
}

test "the form for several frames keeps a value for an axis that the machine has lost" {
  with_shop(three_frames, site => {
    form = open_form(site.ann, site.machine, ["G54", "G55"])
      .typed(each("New Y of G55", "Move all Y by"), "7")
    site.set_limits("x_min=0&x_max=99&z_min=-200&z_max=0")
    refused = form.send()
    expect refused.status() == 400 and form.comes_back_in(refused)
  })
}

test "the form for several frames names each that has changed, even one that would be left out" {
  with_shop(three_frames, site => {
    form = open_form(site.ann, site.machine, ["G54", "G55", "G56"])
      .typed("New X of G55", each("21", "9999"))
    meanwhile = open_form(site.bo, site.machine, ["G54", "G56"])
      .typed("New Y of G54", "1")
      .typed("New Y of G56", "2")
    approve(site.boss, destination(meanwhile.send()))

    refused = form.send()
    expect refused.status() == 409 and alert(refused).starts_with("G54, G56 changed while")
    expect cells(refused.body, "G56") == ["not set", "2", "not set"]
    expect all_between(refused.body, "<tr class='changed'><th><span>", "<") == ["G54", "G56"]
    expect site.has_none_pending()

    again = form.after(refused)
    expect again.typing() == form.typing()
    expect site.bo.get(destination(again.typed("New X of G55", "21").send()))
      .contains("G55 on Mill")
  })
}

test "a distance that's sent again after its frame changed is added to the new offsets" {
  with_shop(tombstone, site => {
    form = open_form(site.ann, site.machine, ["G54", "G55"]).typed("Move all Z by", "-10")
    approve(site.ann, site.propose(site.bo, "G55", "z=-312500"))

    mistyped = form.send_with("password=a+wrong+one")
    expect mistyped.status() == 403
    outdated = form.after(mistyped).send()
    expect outdated.status() == 409 and alert(outdated).starts_with("G55 changed while")
    expect cells(outdated.body, "G55") == ["-200000", "-312500"]

    review = site.bo.get(destination(form.after(outdated).send())).body
    expect ["G54", "G55"].map(name => cells(section(review, name), "Z")[1])
      == ["-312460", "-312510"]
  })
}

type Form = own | several

// The form for several frames has G54 and G55.
fn Form.open(self, site: Shop) -> OpenForm {
  match self {
    :own => open_own_form(site.ann, site.frame("G54"))
    :several => open_form(site.ann, site.machine, ["G54", "G55"])
  }
}

// Each line of fields in either form.
table Line  | form: Form | before_axis: Str | after_axis: Str {
  own       | :own       | "New"            | ""
  g54       | :several   | "New"            | " of G54"
  g55       | :several   | "New"            | " of G55"
  distances | :several   | "Move all"       | " by"
}

// How a message about one of its fields begins.
table Line.subject(self) -> Str {
  :own       => "That value of"
  :g54       => "G54: That value of"
  :g55       => "G55: That value of"
  :distances => "The distance for"
}

fn Line.label(self, letter: Str) -> Text { "{@before_axis} {letter}{@after_axis}" }

type Meanwhile = nothing | loses_z | loses_y_and_z | renamed | approved

fn Meanwhile.happen(self, site: Shop) {
  match self {
    :nothing => {}
    :loses_z => keep_axes(site, ["x", "y"])
    :loses_y_and_z => keep_axes(site, ["x"])
    :renamed => site.rename("G54", "Vise")
    :approved => site.change("G54", "x=-100001")
  }
}

fn keep_axes(site: Shop, kept: [Text]) { site.set_limits(vf2_limits(kept)) }

// The fields that aren't blank, by their frame's id and their name. A rename may move a frame's
// row, and changes its labels.
fn filled_in(form: OpenForm) -> Map<(Text, Text), Text> {
  var filled = Map<(Text, Text), Text>(), frame = ""
  for field in form.fields {
    if field.name == "frame" { frame = field.value }
    if field.name == "reason" { frame = "" }
    if not field.value.is_empty() { filled[(frame, field.name)] = field.value }
  }

  filled
}

// Returns the form that came back.
fn expect_back(form: OpenForm, refusal: Reply) -> OpenForm {
  back = form.after(refusal)
  var expected = filled_in(form)
  if refusal.status() == 409 and alert(refusal).contains("changed while you were writing") {
    for key, value in filled_in(back) {
      if key.1 == "revision" { expected[key] = value }
    }
  }

  expect filled_in(back) == expected
  back
}

test "a form that's refused has all that was typed, whatever happened meanwhile" {
  set_time_limit(5m)
  with_shop(vf2, site => {
    line = each(Line.all)
    var form = line.form.open(site).typed(line.label("X"), each("-20", "999999"))
    form = form.typed(line.label(each("Y", "Z")), each("0", "-300000"))
    each(Meanwhile.all).happen(site)

    form = expect_back(form, form.send_with("password=a+wrong+one"))
    for _ in 0..2 {
      reply = form.send()
      if reply.status() == 303 { break }
      form = expect_back(form, reply)
    }
  })
}

// A refusal waits until the changes before it are on the disk, and that's when a frame can change.
test "a form that's refused just as its frame changes moves on only if it says so" {
  set_time_limit(5m)
  with_shop(vf2, site => {
    line = each(Line.own, Line.g54)
    form = line.form.open(site).typed(line.label("X"), "5")
    proposal = each(none, some(site.propose(site.ann, "G54", "y=-1")))
    frame = site.frame("G54")
    scenarios.set_disk_fault(:slow(10ms))
    (_, reply, _) = simulate(
      only: [],
      () => tasks.all(
        () => add_machine(site.boss, "Other"),
        () => form.send(),
        () => match proposal {
          some(path) => destination(send_approval(site.bo, path))
          none => destination(send_rename(site.boss, frame, "Vise"))
        },
      ),
    )

    expect reply.status() == if alert(reply).contains("changed while") { 409 } else { 400 }
    _ = expect_back(form, reply)
  })
}

test "a decimal point or a bad reason gets the form back, with what's wrong and where" {
  with_shop(vf2, site => {
    both = Form.several.open(site).typed("New X of G54", "-100020")
    good = both.typed("New X of G55", "-400020").typed("reason", "re-seated")
    (form, problem): (OpenForm, Text) = each(
      (good.typed("New X of G55", "-400020.0"), "G55: That value of X has to be a whole number"),
      (good.typed("reason", "re-\tseated"), "The reason has to be one line, with no tabs"),
      (good.typed("reason", " "), "The reason needs a character that can be seen."),
      (good.typed("Move all Y by", "1.5"), "The distance for Y has to be a whole number"),
      (Form.own.open(site).typed("New X", "-100020.0"), "That value of X has to be a whole number"),
    )

    refused = form.send()
    expect refused.status() == 400 and form.comes_back_in(refused)
    expect alert(refused).starts_with(problem)
    expect not refused.contains("ann password") and site.has_none_pending()
  })
}

// A slip is refused before the password is tried, and before the frames are looked at.
fn expect_slip(site: Shop, form: OpenForm, subject: Str) {
  site.change("G54", "x=-100001")
  for password in ["password=a+wrong+one", password(site.ann)] {
    refused = form.send_with(password)
    expect refused.status() == 400 and form.comes_back_in(refused)
    expect alert(refused).starts_with(subject) and not refused.contains("ann password")
  }

  expect site.has_none_pending()
}

const bad_numbers: List<Text> = [
  "-381000.0",
  "-381.000",
  "-381,000",
  "-381 000",
  "-5.",
  "-1e3",
  "\u{2212}5",
  "-",
  " ",
  "5 µm",
  "\r",
  "null",
  `'"><b>&amp;`,
  "-9223372036854775809",
]

test "a number that can't be read, in any field of either form, gets the form back as it was" {
  set_time_limit(5m)
  with_shop(vf2, site => {
    (line, letter) = (each(Line.all), each("X", "Z"))
    form = line.form.open(site)
      .typed(line.label("Y"), "-007")
      .typed(line.label(letter), each(bad_numbers))
    expect_slip(site, form, "{line.subject()} {letter} ")
  })
}

test "a value that's over a kilometer is a slip too, in either form" {
  with_shop(vf2, site => {
    line = each(Line.own, Line.g55)
    form = line.form.open(site).typed(line.label("Z"), each("1000000001", "-1000000001"))
    expect_slip(site, form, "{line.subject()} Z is outside")
  })
}

test "a reason that can't be accepted gets either form back as it was" {
  with_shop(vf2, site => {
    line = each(Line.own, Line.g55)
    reason = each<Text>(
      "",
      " ",
      "\u{a0}",
      "\t",
      "a\tb",
      "a\r\nb",
      "a\u{202e}b",
      "a\u{1b}",
      "<'&\">\t",
      "é".repeat(501),
    )
    form = line.form.open(site).typed(line.label("X"), "+0").typed("reason", reason)
    expect_slip(site, form, "The reason ")
  })
}

test "whatever is typed into either form, it's saved or comes back as it was" (
  typed: List<(Line, Text)>,
  reason: Text,
) {
  with_shop(vf2, site => {
    for (line, text) in typed {
      form = line.form.open(site).typed(line.label("X"), text).typed("reason", reason)
      reply = form.send()
      expect reply.status() == 303 or (reply.status() == 400 and form.comes_back_in(reply))
    }
  })
}

test "a number may still have a plus sign, zeros before it, or spaces around it" {
  with_shop(vf2, site => {
    line = each(Line.own, Line.g54)
    (typed, saved) = each(("+0", "0"), ("-007", "-7"), (" -5\t", "-5"))
    proposal = destination(line.form.open(site).typed(line.label("X"), typed).send())
    expect cells(site.bo.get(proposal).body, "X")[1] == saved
  })
}

// The labels of the fields that a page marks as invalid.
fn marked(page: Reply) -> List<Text> {
  all_between(page.body, "<input", ">")
    .filter(input => input.contains("aria-invalid='true'"))
    .map(input => between(input, "aria-label='", "'"))
}

test "a form with several slips tells of them one at a time, from the top, and marks them all" {
  with_shop(vf2, site => {
    var form = Form.several.open(site)
      .typed("Move all Y by", "1.5")
      .typed("New X of G54", "-007")
      .typed("New Z of G54", "-3,000")
      .typed("New X of G55", "abc")
      .typed("reason", " ")
    slips: List<(Text, Text, Text)> = [
      ("Move all Y by", "The distance for Y ", ""),
      ("New Z of G54", "G54: That value of Z ", "-3000"),
      ("New X of G55", "G55: That value of X ", "-400020"),
    ]

    for i, (label, subject, correction) in slips {
      refused = form.send()
      expect refused.status() == 400 and alert(refused).starts_with(subject)
      expect marked(refused) == slips[i..].map(slip => slip.0)
      form = form.after(refused).typed(label, correction)
    }

    refused = form.send()
    expect refused.status() == 400 and alert(refused).starts_with("The reason ")
    expect marked(refused).is_empty()
  })
}

test "a form is refused for a slip, then its password, then a changed frame, and then the limits" {
  with_shop(vf2, site => {
    var form = Form.own.open(site)
    site.change("G54", "y=-1")
    for (x, password, status, revision, problem) in [
      ("5.0", "a+wrong+one", 400, "1", "That value of X has to be a whole number"),
      ("5", "a+wrong+one", 403, "1", "That isn't your password"),
      ("5", "ann+password", 409, "2", "The frame changed while you were writing"),
      ("5", "ann+password", 400, "2", "That value of X is outside the machine's travel limits."),
    ] {
      refused = form.typed("New X", x).send_with("password={password}")
      expect refused.status() == status and alert(refused).starts_with(problem)
      form = form.after(refused)
      expect filled_in(form).get(("", "revision")) == revision
    }

    expect form.typed("New X", "-5").send().status() == 303
  })
}

test "either form gets 404 under another machine's address, whatever else is wrong with it" {
  with_shop(vf2, site => {
    line = each(Line.own, Line.g54)
    form = line.form.open(site)
    action = form.action.replace(site.machine, add_machine(site.boss, "Other"))
    for (x, password) in [("1.5", "ann+password"), ("-1", "a+wrong+one"), ("-1", "ann+password")] {
      astray = OpenForm { ..form, action }.typed(line.label("X"), x)
      expect astray.send_with("password={password}").status() == 404
    }
  })
}

test "the form for several frames says which header is at fault, when no frame is" {
  with_shop(vf2, site => {
    form = Form.several.open(site).typed("New X of G54", "-1")
    refused = OpenForm { ..form, technician: site.ann.with_header("idempotency-key", " ") }.send()
    expect refused.status() == 400 and form.comes_back_in(refused)
    expect alert(refused) == "idempotency-key: must be sent once, and can't be empty"
  })
}
