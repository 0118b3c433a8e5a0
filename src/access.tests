// Who may use each route, and what those who may not can learn.
import server/access_test { Customer }
import server/scenarios { anonymous }
import server/two_worlds
import ./testing/forms { open_form }
import ./testing/pages { destination }
import ./testing/shop {
  add_frame, add_machine, approve, hire, mill, password, reject, send_limits, send_proposal,
  send_rename, set_role, sign_in, sign_up, six_axis_limits, with_server, with_shop,
}

with scenarios

test "another site's form can't approve for a technician who's signed in" {
  with_shop(mill, site => {
    proposal = site.propose(site.ann, "G54", "x=1")
    var browser = anonymous().with_cookies()
    _ = browser.post("/login", "name=bo&password=bo+password")
    expect browser.post_cross_site("{proposal}/approve", "password=bo+password").status() == 403
    expect browser.post("{proposal}/approve", "password=bo+password").contains("Approved by")
  })
}

// Anyone can make an account, so a count or a refusal mustn't tell them about the shop either.
test "someone without a role can't tell what's in the shop" {
  set_time_limit(5m)
  two_worlds.run(with_server, worlds => {
    boss = sign_in("boss")
    (ann, newcomer, leaver) =
      (hire(boss, "ann", :technician), sign_up("newcomer"), hire(boss, "leaver", :admin))
    set_role(boss, "leaver", :no_access)
    outsiders = [newcomer, leaver, anonymous()]
    added = worlds.secretly(owner: boss, outsiders, () => {
      machine = add_machine(boss, "Mill")
      reply = ann.post("{machine}/frames", "name=G54", :form)
      frame = destination(reply)
      approve(boss, destination(send_proposal(ann, frame, "x=1")))
      _ = destination(send_proposal(ann, frame, "x=2"))
      reply
    })

    // A form with a slip comes back with no password, and shows the frame's offsets.
    (machine, frame_id) =
      (destination(added).cut_text("/frames/").0, destination(added).last_bytes(32))
    for outsider in outsiders {
      for x in ["3", "3.0"] {
        form = "frame={frame_id}&revision=1&x={x}&reason=Worn&{password(outsider)}"
        for path in [machine, destination(added)] {
          _ = outsider.post("{path}/proposals", form, :form)
        }
      }
    }
  })
}

// Sends each route a request that works, for generated requests to start from.
pub fn set_up_crew(name: Str) -> Customer {
  boss = sign_in("boss")
  admin = hire(boss, "{name}-admin", :admin)
  (first, second) = (hire(boss, "{name}-one", :technician), hire(boss, "{name}-two", :technician))
  (operator, newcomer) = (hire(boss, "{name}-operator", :operator), sign_up("{name}-new"))

  machine = add_machine(admin, "{name} mill", six_axis_limits)
  frame = add_frame(first, machine, "{name} vise")
  approve(second, destination(send_proposal(first, frame, "x=1&y=2&z=3&u=4&v=5&w=6")))
  reject(second, destination(send_proposal(first, frame, "x=2")))
  for values in ["x=3", "y=3"] { _ = destination(send_proposal(second, frame, values)) }
  _ = destination(send_rename(admin, add_frame(first, machine, "{name} chuk"), "{name} chuck"))
  both = open_form(first, machine, ["{name} chuck", "{name} vise"])
  _ = destination(
    both.typed("New X of {name} chuck", "4").typed("New Y of {name} vise", "4").send()
  )
  _ = destination(send_limits(admin, machine, 0, six_axis_limits))

  passwords = "current={name}-spare+password&password=a+new+password"
  _ = destination(sign_up("{name}-spare").post("/password", passwords, :form))

  own_account = "/login /join /logout /account /password /live.js /healthz"
  Customer {
    people: [admin, first, second, operator, newcomer],
    refused: [
      (newcomer, "/* except {own_account}"),
      (operator, "POST /* except {own_account}"),
      (operator, "/people/*"),
      (operator, "GET /machines/:id/propose"),
      (first, "/people/*"),
      (first, "POST /machines"),
      (first, "POST /machines/:id/limits"),
      (first, "POST /machines/:machine_id/frames/:id/name"),
    ],
  }
}

// Everyone works in one shop, so this tests only the roles.
test "each route refuses the roles that may not use it" {
  set_time_limit(5m)
  access_test.run(with_server, set_up_crew, [:shared("/*")])
}
