// Tests of the server as a whole: against a plain model, under faults, and with generated requests.
import csv
import tasks
import server/access_test { Customer }
import server/request_search
import server/scenarios { anonymous, power_loss, start }
import ./shop {
  add_frame, add_mill, cells, destination, hire, send_approval, send_proposal, sign_in, sign_up,
  with_server, with_shop,
}

type Person = ann | bo
type Value = Int where -3 <= it <= 3
type Reach = Int where 1 <= it <= 3
type Age = Int where 0 <= it <= 2  // 0 is the newest proposal.

type Action =
  | propose(Person, Value?, Value?)
  | approve(Person, Age)
  | propose_and_approve(Value?, Value?)
  | reject(Person, Age)
  | set_reach(Reach)
  | lose_power

type Actions = List<Action> where it.size <= 16

// The model is written from SPEC.md and NOTES.md, and calls none of the server's code. It has one
// frame with two axes, which may each be up to `reach` from zero.
data Model {
  values: [Int?; 2] = [none, none],
  revision: Int = 0,
  reach: Int = 3,
  proposals: List<ModelProposal> = [],
  history: List<Text> = [],
}

data ModelProposal {
  path: Text,
  by: Person,
  revision: Int,
  values: [Int?; 2],
  is_pending: Bool = true,
}

fn are_within(values: [Int?], reach: Int) -> Bool {
  values.all(value => (value else 0).abs() <= reach)
}

fn shown(value: Int?, blank: Str = "") -> Text { "{value else return blank}" }
fn limits(reach: Int) -> Text { "x_min=-{reach}&x_max={reach}&y_min=-{reach}&y_max={reach}" }

fn client(site: shop.Shop, person: Person) -> scenarios.TestClient {
  if person == :ann { site.ann } else { site.bo }
}

fn Model.propose(edit self, site: shop.Shop, by: Person, values: [Int?; 2]) {
  reply = send_proposal(client(site, by), site.frame, "x={shown(values[0])}&y={shown(values[1])}")
  moves = [0, 1].any(axis => values[axis] is not none and values[axis] != @values[axis])
  if moves and are_within(values, @reach) {
    @proposals.push(ModelProposal { path: destination(reply), by, revision: @revision, values })
  } else {
    expect reply.status() == 400
  }
}

fn Model.approve(edit self, site: shop.Shop, by: Person, age: Age) {
  edit proposal = @proposals.get(@proposals.size - 1 - age) else return
  expected = if proposal.is_pending and proposal.by == by {
    403
  } else if proposal.is_pending
      and proposal.revision == @revision
      and are_within(proposal.values, @reach) {
    303
  } else {
    409
  }

  expect send_approval(client(site, by), proposal.path).status() == expected
  if expected != 303 { return }

  proposal.is_pending = false
  @revision += 1
  for axis, letter in ["X", "Y"] {
    value = proposal.values[axis] else continue
    moved = shown(@values[axis].map(was => value - was))
    @history.push("{@revision},{letter},{shown(@values[axis])},{value},{moved},{proposal.by}")
    @values[axis] = value
  }
}

fn Model.reject(edit self, site: shop.Shop, by: Person, age: Age) {
  edit proposal = @proposals.get(@proposals.size - 1 - age) else return
  status = client(site, by).post("{proposal.path}/reject", "", :form).status()
  expect status == if proposal.is_pending { 303 } else { 409 }
  proposal.is_pending = false
}

fn Model.set_reach(edit self, site: shop.Shop, reach: Reach) {
  status = site.boss.post("{site.mill}/limits", limits(reach), :form).status()
  expect status == if are_within(@values, reach) { 303 } else { 409 }
  if status == 303 { @reach = reach }
}

fn history_rows(site: shop.Shop) -> List<Text> {
  file = site.olga.get("{site.mill}/history.csv").body
  csv.rows(file, ',')[1..].map(row => row[3..9].join(","))
}

fn Model.compare(self, site: shop.Shop) {
  expect site.offsets()
    == [shown(@values[0], "not set"), shown(@values[1], "not set"), "{@revision}"]
  expect history_rows(site) == @history

  pending = site.olga.get("/proposals").body
  expect @proposals.all(proposal => pending.contains(proposal.path) == proposal.is_pending)
  stale = @proposals.count(proposal => proposal.is_pending and proposal.revision != @revision)
  expect pending.count("The frame was edited after") == stale
}

test "the server agrees with a plain model" (actions: Actions) with scenarios {
  set_time_limit(5m)
  with_shop(site => {
    var model = Model {}
    model.set_reach(site, 2)
    for action in actions {
      match action {
        :propose(by, x, y) => model.propose(site, by, [x, y])
        :approve(by, age) => model.approve(site, by, age)
        :propose_and_approve(x, y) => {
          model.propose(site, :ann, [x, y])
          model.approve(site, :bo, 0)
        }
        :reject(by, age) => model.reject(site, by, age)
        :set_reach(reach) => model.set_reach(site, reach)
        :lose_power => {
          power_loss()
          start([])
        }
      }

      model.compare(site)
    }
  })
}

// This runs many times, with a crash, a power loss, a full disk or a failed sync at each write.
test "whatever fails, an approval is saved whole or not at all, and an acknowledged one is kept"
    with scenarios {
  set_time_limit(5m)
  with_shop(site => {
    proposal = site.propose(site.ann, "x=1&y=2")
    reply = simulate(() => send_approval(site.bo, proposal))

    is_saved = site.olga.get(proposal).contains("Approved by")
    if reply.end is :status(303) { expect is_saved }
    if not is_saved {
      expect site.offsets() == ["not set", "not set", "not set", "0"]
        and history_rows(site).is_empty()
    }

    expect send_approval(site.bo, proposal).status() == if is_saved { 409 } else { 303 }
    expect site.offsets() == ["1", "2", "not set", "1"]
    expect history_rows(site) == ["1,X,,1,,ann", "1,Y,,2,,ann"]
  })
}

test "another site's form can't approve for a technician who's signed in" with scenarios {
  with_shop(site => {
    proposal = site.propose(site.ann, "x=1")
    var browser = anonymous().with_cookies()
    _ = browser.post("/login", "name=bo&password=bo+password")
    expect browser.post_cross_site("{proposal}/approve", "").status() == 403
    expect browser.post("{proposal}/approve", "").contains("Approved by")
  })
}

// Sends each route a request that works, for the next two tests to start from.
fn set_up_crew(name: Str) -> Customer {
  boss = sign_in("boss")
  admin = hire(boss, "{name}-admin", :admin)
  (first, second) = (hire(boss, "{name}-one", :technician), hire(boss, "{name}-two", :technician))
  (operator, newcomer) = (hire(boss, "{name}-operator", :operator), sign_up("{name}-new"))

  mill = destination(admin.post("/machines", "name={name}+mill&{shop.six_axis_limits}", :form))
  frame = add_frame(first, mill, "{name}+vise")
  _ = destination(
    send_approval(second, destination(send_proposal(first, frame, "x=1&y=2&z=3&u=4&v=5&w=6")))
  )
  _ = destination(
    second.post("{destination(send_proposal(first, frame, "x=2"))}/reject", "", :form)
  )
  for values in ["x=3", "y=3"] { _ = destination(send_proposal(second, frame, values)) }
  _ = destination(admin.post("{mill}/limits", shop.six_axis_limits, :form))

  passwords = "current={name}-spare+password&password=a+new+password"
  _ = destination(sign_up("{name}-spare").post("/password", passwords, :form))

  own_account = "/login /join /logout /account /password /live.js /healthz"
  Customer {
    people: [admin, first, second, operator, newcomer],
    refused: [
      (newcomer, "/* except {own_account}"),
      (operator, "POST /* except {own_account}"),
      (operator, "/people/*"),
      (first, "/people/*"),
      (first, "POST /machines"),
      (first, "POST /machines/:id/limits"),
    ],
  }
}

// Everyone works in one shop, so this tests only the roles.
test "each route refuses the roles that may not use it" with scenarios {
  set_time_limit(5m)
  access_test.run(with_server, set_up_crew, [:shared("/*")])
}

test "no sequence of requests breaks a rule or gets a 500" (seed: request_search.Seed)
    with scenarios {
  set_time_limit(5m)
  request_search.run(with_server, seed, set_up_crew)
}
