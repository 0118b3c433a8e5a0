// Runs the real server on a simulated network, disk and clock, sets up a shop, and acts in it.
import server/scenarios { Reply, TestClient, anonymous, as_user }
import ../access { Role }
import ../main
import ./pages {
  between, cells, csv_body, destination, form_revision, frame_link, linked_proposals,
}

pub fn with_server(scene: fn()) {
  scenarios.run(main.main, settings: ["ADMIN_NAME=boss", "ADMIN_PASSWORD=boss password"], scene)
}

pub fn sign_up(name: Str) -> TestClient {
  as_user(name).with_login(anonymous().post("/join", "name={name}&password={name}+password", :form))
}

pub fn sign_in(name: Str) -> TestClient {
  as_user(name)
    .with_login(anonymous().post("/login", "name={name}&password={name}+password", :form))
}

// The form field with the password that this person joined with.
pub fn password(person: TestClient) -> Text { "password={person.name}+password" }

// The path that sets this person's role.
pub fn role_path(admin: TestClient, name: Str) -> Text {
  between(between(admin.get("/people").body, "<th>{name}</th>", "</tr>"), `action="`, `"`)
}

pub fn set_role(admin: TestClient, name: Str, role: Role) {
  expect admin.post(role_path(admin, name), "role={role.name}", :form).status() == 303
}

pub fn hire(admin: TestClient, name: Str, role: Role) -> TestClient {
  person = sign_up(name)
  set_role(admin, name, role)
  person
}

pub const mill_limits = "x_min=-1000&x_max=1000&y_min=-2000&y_max=2000&z_min=-500&z_max=-10"

pub const six_axis_limits = "x_min=-1&x_max=11&y_min=-2&y_max=12&z_min=-3&z_max=13&u_min=-4&u_max=14&v_min=-5&v_max=15&w_min=-6&w_max=16"

// VF-2's limits, for just these axes.
pub fn vf2_limits(axes: [Text]) -> Text {
  axes.map(axis => "{axis}_min=-762000&{axis}_max=0").join("&")
}

// Returns the machine's path.
pub fn add_machine(admin: TestClient, name: Str, limits: Str = mill_limits) -> Text {
  destination(admin.post("/machines", "name={name.percent_encode()}&{limits}", :form))
}

// `revision` is the one that the machine had when the form was opened.
pub fn send_limits(admin: TestClient, machine: Str, revision: Int, limits: Str) -> Reply {
  admin.post("{machine}/limits", "revision={revision}&{limits}", :form)
}

// Returns the frame's path.
pub fn add_frame(technician: TestClient, machine: Str, name: Str) -> Text {
  destination(technician.post("{machine}/frames", "name={name.percent_encode()}", :form))
}

pub fn send_rename(admin: TestClient, frame: Str, name: Str) -> Reply {
  admin.post("{frame}/name", "name={name.percent_encode()}", :form)
}

// Opens the frame's page and sends its form, with `values` such as "x=5&z=-20".
pub fn send_proposal(technician: TestClient, frame: Str, values: Str) -> Reply {
  revision = form_revision(technician.get(frame).body)
  technician.post(
    "{frame}/proposals",
    "revision={revision}&reason=Probed+the+vise&{values}&{password(technician)}",
    :form,
  )
}

pub fn send_approval(technician: TestClient, proposal: Str) -> Reply {
  technician.post("{proposal}/approve", password(technician), :form)
}

pub fn approve(technician: TestClient, proposal: Str) {
  expect destination(send_approval(technician, proposal)) == proposal
}

pub fn send_rejection(technician: TestClient, proposal: Str) -> Reply {
  technician.post("{proposal}/reject", "", :form)
}

pub fn reject(technician: TestClient, proposal: Str) {
  expect destination(send_rejection(technician, proposal)) == proposal
}

// A machine as a test first finds it. Its frames are added in this order, and then each of
// `changes` is approved, such as ("G54", "x=5").
pub data Setup { name: Text, limits: Text, frames: List<Text>, changes: List<(Text, Text)> = [] }

pub const mill = Setup { name: "Mill", limits: mill_limits, frames: ["G54"] }

pub const vf2 = Setup {
  name: "VF-2",
  limits: vf2_limits(["x", "y", "z"]),
  frames: ["G54", "G55"],
  changes: [("G54", "x=-100000"), ("G55", "x=-400000")],
}

// G56 has no values, and is added before G55.
pub const three_frames = Setup {
  ..mill,
  frames: ["G54", "G56", "G55"],
  changes: [("G54", "x=10&z=-100"), ("G55", "x=20&z=-200")],
}

// VF-2 with only X and Z, and a fixture of four faces. G57 has no values.
pub const tombstone = Setup {
  name: "VF-2",
  limits: "x_min=-762000&x_max=0&z_min=-508000&z_max=0",
  frames: ["G57", "G56", "G55", "G54"],
  changes: [
    ("G54", "x=-381000&z=-312450"),
    ("G55", "x=-200000&z=-312400"),
    ("G56", "x=-20&z=-300000"),
  ],
}

// An admin, two technicians and an operator, at the machine that has this path. The methods take a
// frame by the name that it has at the time.
pub data Shop { boss: TestClient, ann: TestClient, bo: TestClient, olga: TestClient, machine: Text }

pub fn with_shop(setup: Setup, scene: fn(Shop)) {
  with_server(() => {
    boss = sign_in("boss")
    (ann, bo) = (hire(boss, "ann", :technician), hire(boss, "bo", :technician))
    olga = hire(boss, "olga", :operator)
    site = Shop { boss, ann, bo, olga, machine: add_machine(boss, setup.name, setup.limits) }
    site.set_up_frames(setup)
    scene(site)
  })
}

// The same people, at a machine that they've just set up.
pub fn Shop.at_new_machine(self, setup: Setup) -> Shop {
  site = Shop { ..self, machine: add_machine(@boss, setup.name, setup.limits) }
  site.set_up_frames(setup)
  site
}

fn Shop.set_up_frames(self, setup: Setup) {
  for name in setup.frames { _ = add_frame(@ann, @machine, name) }
  for (name, values) in setup.changes { @change(name, values) }
}

// The frame's path. This reads the machine's page, so call it before a race or a fault begins.
pub fn Shop.frame(self, name: Str) -> Text { frame_link(@olga.get(@machine).body, name) }

// The frame's value on each axis and then its revision, as the machine's page shows them.
pub fn Shop.offsets(self, name: Str) -> List<Text> { cells(@olga.get(@machine).body, name) }

pub fn Shop.has_none_pending(self) -> Bool {
  @olga.get("/proposals").contains("No proposals are waiting.")
}

// The cells of the machine's CSV, without its header.
pub fn Shop.csv_cells(self) -> List<List<Text>> { csv_body(@olga.get("{@machine}/history.csv")) }

// Each row of the machine's CSV, as "FRAME,REVISION,AXIS,OLD,NEW,MOVE".
pub fn Shop.csv_rows(self) -> List<Text> { @csv_cells().map(row => row[2..8].join(",")) }

// Returns the proposal's path.
pub fn Shop.propose(self, technician: TestClient, name: Str, values: Str) -> Text {
  destination(send_proposal(technician, @frame(name), values))
}

// Ann proposes these values, and Bo approves them.
pub fn Shop.change(self, name: Str, values: Str) { approve(@bo, @propose(@ann, name, values)) }

pub fn Shop.rename(self, name: Str, new_name: Str) {
  frame = @frame(name)
  expect destination(send_rename(@boss, frame, new_name)) == frame
}

// The boss replaces all of the machine's limits.
pub fn Shop.set_limits(self, limits: Str) {
  revision = form_revision(@boss.get(@machine).body)
  expect destination(send_limits(@boss, @machine, revision, limits)) == @machine
}

// The proposals that the frame's page links to, each as "PATH by NAME".
pub fn Shop.links(self, name: Str) -> List<Text> { linked_proposals(@olga.get(@frame(name)).body) }
