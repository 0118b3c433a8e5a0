import tasks
import server/scenarios { checkpoint, count_writes_containing, wait }
import ./testing/forms { open_form, open_limits, open_own_form }
import ./testing/pages { between, destination, form_revision, inputs, live_parts }
import ./testing/shop {
  approve, mill, reject, send_approval, send_proposal, set_role, Shop, sign_in, three_frames,
  tombstone, with_shop,
}

with scenarios

const no_values: List<Text> = ["not set", "not set", "not set", "0"]

test "an approval with a wrong, empty or missing password gets its page back, and changes nothing" {
  with_shop(mill, site => {
    proposal = site.propose(site.ann, "G54", "x=100")
    page = site.bo.get(proposal).body
    expect between(page, "{proposal}/approve", "</form>")
      .contains(`Password for bo <input name="password" type="password"`)

    (form, problem): (Text, Text) = each(
      ("password=ann+password", "That isn't your password"),
      ("password=BO+PASSWORD", "That isn't your password"),
      ("password=bo+password+", "That isn't your password"),
      ("password=bo+password%00", "That isn't your password"),
      ("password={"x".repeat(60_000)}", "That isn't your password"),
      ("password=", "Enter your password."),
      ("", "Enter your password."),
    )

    reply = site.bo.post("{proposal}/approve", form, :form)
    expect reply.status() == 403 and reply.contains(problem)
    expect reply.body.cut_text(`id="not-live"`).1 == page.cut_text(`id="not-live"`).1
    expect site.offsets("G54") == no_values and site.bo.get(proposal).body == page
    expect send_approval(site.bo, proposal).status() == 303
  })
}

test "an approval with no form at all is refused for its password" {
  with_shop(mill, site => {
    path = "{site.propose(site.ann, "G54", "x=100")}/approve"
    reply = each(site.bo.call_with_bytes("POST", path, []), site.bo.post(path, ""))
    expect reply.status() == 403 and reply.contains("Enter your password.")
  })
}

test "each approval needs the password, however lately it was given" {
  with_shop(mill, site => {
    site.change("G54", "x=1")
    proposal = site.propose(site.ann, "G54", "x=2")
    expect sign_in("bo").post("{proposal}/approve", "", :form).status() == 403
    expect site.bo.post("{proposal}/approve", "", :form).status() == 403
  })
}

test "at Bo's open session, Ann's password doesn't approve her proposal, nor does it at her own" {
  with_shop(tombstone, site => {
    proposal = site.propose(site.ann, "G54", "z=-312455")
    for form in ["password=ann+password", ""] {
      expect site.bo.post("{proposal}/approve", form, :form).status() == 403
    }

    own = send_approval(site.ann, proposal)
    expect own.status() == 403 and own.contains("You wrote this proposal")
    expect site.olga.get("/proposals").contains(proposal)
    expect site.offsets("G54") == ["-381000", "-312450", "1"]
  })
}

test "the right password doesn't make a stale proposal good, and rejecting it takes none" {
  with_shop(tombstone, site => {
    first = site.propose(site.ann, "G54", "x=-381010")
    second = site.propose(site.ann, "G54", "z=-312460")
    approve(site.bo, first)
    expect send_approval(site.bo, second).status() == 409
    expect site.offsets("G54") == ["-381010", "-312450", "2"]
    reject(site.bo, second)
  })
}

// Uses up Bo's quick tries, so that his next password waits for over a second.
fn guess_at_bo(site: Shop, proposal: Str) {
  for i in 0..5 {
    expect site.bo.post("{proposal}/approve", "password=guess+{i}", :form).status() == 403
  }
}

test "guesses wait after the fifth, and after the tenth there's one try every half minute" {
  with_shop(mill, site => {
    proposal = site.propose(site.ann, "G54", "x=100")
    began = Clock.now()
    guess_at_bo(site, proposal)
    expect Clock.now() - began < 1s
    guess_at_bo(site, proposal)
    expect Clock.now() - began > 7s

    expect send_approval(site.bo, proposal).status() == 429
    wait(30s)
    expect send_approval(site.bo, proposal).status() == 303
  })
}

test "guesses at the same time get no more tries, and those that are turned away are told why" {
  with_shop(mill, site => {
    path = "{site.propose(site.ann, "G54", "x=100")}/approve"
    replies = tasks.map_index(20, i => site.bo.post(path, "password=guess+{i}", :form))
    turned_away = replies.filter(reply => reply.status() != 403)
    expect turned_away.size >= 10
    for reply in turned_away {
      expect reply.status() == 429 and reply.contains("too many wrong") and reply.contains(path)
    }
  })
}

type Meanwhile = frame_changes | limits_narrow | withdrawn | ann_leaves | bo_leaves | bo_signs_out

test "an approval is judged when it's saved, and not before its password has waited" {
  with_shop(mill, site => {
    proposal = site.propose(site.ann, "G54", "x=100")
    guess_at_bo(site, proposal)

    meanwhile = each(Meanwhile.all)
    (reply, _) = tasks.all(
      () => send_approval(site.bo, proposal),
      () => {
        wait(500ms)
        match meanwhile {
          :frame_changes => approve(site.boss, site.propose(site.ann, "G54", "y=1"))
          :limits_narrow => _ = destination(open_limits(site.boss, site.machine).save("x_max", 99))
          :withdrawn => reject(site.ann, proposal)
          :ann_leaves => set_role(site.boss, "ann", :operator)
          :bo_leaves => set_role(site.boss, "bo", :operator)
          :bo_signs_out => _ = destination(site.bo.post("/logout", "", :form))
        }
      },
    )

    expect reply.status() == match meanwhile {
      :bo_signs_out => 401
      :bo_leaves => 403
      else => 409
    }

    expect site.offsets("G54")[0] == "not set"
  })
}

test "someone who loses their role while a guess waits isn't shown the page" {
  with_shop(mill, site => {
    proposal = site.propose(site.ann, "G54", "x=100")
    guess_at_bo(site, proposal)
    (reply, _) = tasks.all(
      () => site.bo.post("{proposal}/approve", "password=a+guess", :form),
      () => {
        wait(500ms)
        set_role(site.boss, "bo", :no_access)
      },
    )

    expect reply.status() == 403 and not reply.contains("G54")
  })
}

test "a password that's replaced while its approval is on the way doesn't sign it" {
  with_shop(mill, site => {
    proposal = site.propose(site.ann, "G54", "x=100")
    elsewhere = sign_in("bo")
    guess_at_bo(site, proposal)
    (changed, approved) = tasks.all(
      () => elsewhere.post("/password", "current=bo+password&password=a+new+password", :form),
      () => {
        wait(500ms)
        send_approval(site.bo, proposal)
      },
    )

    expect (changed.status(), approved.status()) == (303, 403)
    expect site.offsets("G54") == no_values
  })
}

test "a proposal with a wrong, empty or missing password comes back as it was, without the password" {
  with_shop(mill, site => {
    (field, problem): (Text, Text) = each(
      ("&password=bo+password", "That isn't your password"),
      ("&password=", "Enter your password."),
      ("", "Enter your password."),
    )

    reply = site.ann.post(
      "{site.frame("G54")}/proposals",
      "revision=0&reason=Worn&x=7&z=-20{field}",
      :form,
    )
    expect reply.status() == 403 and reply.contains(problem)
    expect site.bo.get("/proposals").contains("No proposals are waiting.")

    form = between(reply.body, "Propose a change", "</form>")
    expect ["X", "Y", "Z"].flat_map(letter => inputs(form, letter)) == ["x=7", "y=", "z=-20"]
    expect form.contains(`value="Worn"`)
    expect between(form, "Password for ann <input ", ">")
      == `name="password" type="password" autocomplete="new-password" required`
  })
}

test "a mistyped password isn't in the page that comes back, and the right one then saves the form" {
  with_shop(tombstone, site => {
    form = open_own_form(site.ann, site.frame("G54"))
      .typed("New Z", "-312455")
      .typed("reason", "re-probed")
    refused = form.send_with("password=a+wrong+one")
    expect refused.status() == 403 and not refused.contains("a wrong one")
    expect site.has_none_pending()

    back = between(refused.body, "Propose a change", "</form>")
    expect inputs(back, "Z") == ["z=-312455"] and back.contains(`value="re-probed"`)
    expect not between(back, "Password for ann", ">").contains("value")
    expect form.send().status() == 303
  })
}

test "once a password is changed, only the new one signs a proposal" {
  with_shop(tombstone, site => {
    changed = site.boss.post("/password", "current=boss+password&password=a+new+password", :form)
    boss = scenarios.as_user("boss").with_login(changed)
    form = open_own_form(boss, site.frame("G54")).typed("New X", "-1")
    expect form.send_with("password=boss+password").status() == 403
    expect form.send_with("password=a+new+password").status() == 303
  })
}

test "a wrong, empty or missing password gets the form for several frames back, on its revisions" {
  with_shop(three_frames, site => {
    form = open_form(site.ann, site.machine, ["G54", "G55"])
      .typed("New X of G55", "21")
      .typed("Move all Z by", "-1")
    site.change("G54", "y=1")
    refused = form.send_with(each("password=bo+password", "password=", ""))
    expect refused.status() == 403 and form.comes_back_in(refused)
    expect not refused.contains("bo password") and site.has_none_pending()

    // The script clears the password when the page is left.
    expect refused.contains("/live.js")
    address = between(between(refused.body, `id="not-live"`, "Reload"), `href="`, `"`)
    expect live_parts(site.ann.get(address.replace("&amp;", "&")).body) == live_parts(refused.body)
  })
}

test "a wrong password doesn't move a proposal on to a revision that its writer hasn't been told of" {
  with_shop(mill, site => {
    site.change("G54", "x=1")
    var revision = 0
    for (password, status, next_revision) in [("a+guess", 403, 0), ("bo+password", 409, 1)] {
      form = "revision={revision}&reason=Worn&y=7&password={password}"
      reply = site.bo.post("{site.frame("G54")}/proposals", form, :form)
      revision = form_revision(reply.body)
      expect reply.status() == status and revision == next_revision
    }
  })
}

test "a proposal shares the count of wrong guesses, and is judged when it's saved" {
  with_shop(mill, site => {
    proposal = site.propose(site.ann, "G54", "x=100")
    frame = site.frame("G54")
    guess_at_bo(site, proposal)
    (reply, _) = tasks.all(
      () => send_proposal(site.bo, frame, "y=1"),
      () => {
        wait(500ms)
        expect send_approval(site.boss, proposal).status() == 303
      },
    )

    expect reply.status() == 409 and reply.contains("The frame changed while you were writing.")
  })
}

test "the form for several frames shares the count too, and comes back from a try that's too soon" {
  with_shop(mill, site => {
    proposal = site.propose(site.ann, "G54", "x=100")
    form = open_form(site.bo, site.machine, ["G54"]).typed("New Y of G54", "1")
    guess_at_bo(site, proposal)
    for _ in 0..5 { expect form.send_with("password=a+guess").status() == 403 }

    refused = form.send()
    expect refused.status() == 429 and form.comes_back_in(refused)
  })
}

test "no page, log or file holds a password, whether it's right or wrong" {
  with_shop(mill, site => {
    secret = "Qx7-secret-of-bo"
    changed = site.bo.post("/password", "current=bo+password&password={secret}", :form)
    bo = scenarios.as_user("bo").with_login(changed)
    proposal = site.propose(site.ann, "G54", "x=100")
    since = checkpoint()
    row = "frame={site.frame("G54").last_bytes(32)}&revision=0&reason=Worn"

    for (path, form, status) in [
      ("{site.frame("G54")}/proposals", "revision=0&reason=Worn&x=1&password={secret}x", 403),
      ("{site.frame("G54")}/proposals", "revision=0&reason=Worn&x=9999&password={secret}", 400),
      ("{site.frame("G54")}/proposals", "revision=0&reason=Worn&x=1.5&password={secret}", 400),
      ("{site.frame("G54")}/proposals", "revision=0&reason=Worn&x=1&password={secret}", 303),
      ("{site.machine}/proposals", "{row}&x=1&password={secret}x", 403),
      ("{site.machine}/proposals", "{row}&x=9999&password={secret}", 400),
      ("{site.machine}/proposals", "{row}&x=1.5&password={secret}", 400),
      ("{site.machine}/proposals", "{row}&x=1&password={secret}", 303),
      ("{proposal}/approve", "password={secret}x", 403),
      ("{proposal}/approve", "password={secret}&password={secret}", 400),
      ("{proposal}/approve", "password={secret}", 303),
      ("{proposal}/approve", "password={secret}", 409),
    ] {
      reply = bo.post(path, form, :form)
      expect reply.status() == status and not reply.contains(secret)
    }

    wait(10s)
    expect since.was_logged("/approve") and since.places_reached(secret).is_empty()
    expect count_writes_containing("Worn") > 0 and count_writes_containing(secret) == 0
  })
}
