// Runs the real server on a simulated network, disk and clock, sets up a shop, and acts in it.
import csv
import server/scenarios { Reply, TestClient, anonymous, as_user }
import ../access { Role }
import ../main
import ./pages { between, cells, destination }

pub fn with_server(scene: fn()) {
  scenarios.run(main.main, settings: ["ADMIN_NAME=boss", "ADMIN_PASSWORD=boss password"], scene)
}

pub fn sign_up(name: Str) -> TestClient {
  as_user(name).with_login(anonymous().post("/join", "name={name}&password={name}+password", :form))
}

pub fn sign_in(name: Str) -> TestClient {
  as_user(name)
    .with_login(anonymous().post("/login", "name={name}&password={name}+password", :form))
}

// The form field with the password that this person joined with.
pub fn password(person: TestClient) -> Text { "password={person.name}+password" }

// The path that sets this person's role.
pub fn role_path(admin: TestClient, name: Str) -> Text {
  between(between(admin.get("/people").body, "<th>{name}</th>", "</tr>"), `action="`, `"`)
}

pub fn set_role(admin: TestClient, name: Str, role: Role) {
  expect admin.post(role_path(admin, name), "role={role.name}", :form).status() == 303
}

pub fn hire(admin: TestClient, name: Str, role: Role) -> TestClient {
  person = sign_up(name)
  set_role(admin, name, role)
  person
}

pub const mill_limits = "x_min=-1000&x_max=1000&y_min=-2000&y_max=2000&z_min=-500&z_max=-10"

pub const six_axis_limits = "x_min=-1&x_max=11&y_min=-2&y_max=12&z_min=-3&z_max=13&u_min=-4&u_max=14&v_min=-5&v_max=15&w_min=-6&w_max=16"

// Returns the machine's path.
pub fn add_mill(admin: TestClient, name: Str) -> Text {
  destination(admin.post("/machines", "name={name}&{mill_limits}", :form))
}

// Returns the frame's path.
pub fn add_frame(technician: TestClient, machine: Str, name: Str) -> Text {
  destination(technician.post("{machine}/frames", "name={name}", :form))
}

pub fn send_rename(admin: TestClient, frame: Str, name: Str) -> Reply {
  admin.post("{frame}/name", "name={name.percent_encode()}", :form)
}

pub fn rename(admin: TestClient, frame: Str, name: Str) {
  expect destination(send_rename(admin, frame, name)) == frame
}

// A shop with two technicians, an operator, and a mill with one frame that has no values yet.
pub data Shop {
  boss: TestClient,
  ann: TestClient,
  bo: TestClient,
  olga: TestClient,
  mill: Text,
  frame: Text,
}

pub fn with_shop(scene: fn(Shop)) {
  with_server(() => {
    boss = sign_in("boss")
    (ann, bo) = (hire(boss, "ann", :technician), hire(boss, "bo", :technician))
    mill = add_mill(boss, "Mill")
    frame = add_frame(ann, mill, "G54")
    scene(Shop { boss, ann, bo, olga: hire(boss, "olga", :operator), mill, frame })
  })
}

// The same people with VF-2, whose G54 is at X -100000 and G55 at X -400000. The shop's own frame
// is G54, and the scene also gets the path of G55.
pub fn with_vf2(scene: fn(Shop, Text)) {
  with_server(() => {
    boss = sign_in("boss")
    (ann, bo) = (hire(boss, "ann", :technician), hire(boss, "bo", :technician))
    mill = destination(boss.post("/machines", "name=VF-2&{vf2_limits(["x", "y", "z"])}", :form))
    (frame, g55) = (add_frame(ann, mill, "G54"), add_frame(ann, mill, "G55"))
    site = Shop { boss, ann, bo, olga: hire(boss, "olga", :operator), mill, frame }
    site.change("x=-100000")
    Shop { ..site, frame: g55 }.change("x=-400000")
    scene(site, g55)
  })
}

// VF-2's limits, for just these axes.
pub fn vf2_limits(axes: [Text]) -> Text {
  axes.map(axis => "{axis}_min=-762000&{axis}_max=0").join("&")
}

// The frame's X, Y, Z and revision, as the mill's page shows them.
pub fn Shop.offsets(self) -> List<Text> { @offsets_of("G54") }

pub fn Shop.offsets_of(self, name: Str) -> List<Text> { cells(@olga.get(@mill).body, name) }

pub fn Shop.has_none_pending(self) -> Bool {
  @olga.get("/proposals").contains("No proposals are waiting.")
}

// The mill's CSV, with each row as "FRAME,REVISION,AXIS,OLD,NEW,MOVE".
pub fn Shop.csv_rows(self) -> List<Text> {
  csv.rows(@olga.get("{@mill}/history.csv").body, ',')[1..].map(row => row[2..8].join(","))
}

// Opens the frame's page and sends its form, with `values` such as "x=5&z=-20".
pub fn send_proposal(technician: TestClient, frame: Str, values: Str) -> Reply {
  revision = between(technician.get(frame).body, `name="revision" value="`, `"`)
  technician.post(
    "{frame}/proposals",
    "revision={revision}&reason=Probed+the+vise&{values}&{password(technician)}",
    :form,
  )
}

// Returns the proposal's path.
pub fn Shop.propose(self, technician: TestClient, values: Str) -> Text {
  destination(send_proposal(technician, @frame, values))
}

pub fn send_approval(technician: TestClient, proposal: Str) -> Reply {
  technician.post("{proposal}/approve", password(technician), :form)
}

// Ann proposes these values, and Bo approves them.
pub fn Shop.change(self, values: Str) {
  expect send_approval(@bo, @propose(@ann, values)).status() == 303
}
