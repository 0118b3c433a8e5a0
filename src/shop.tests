// Helpers for the tests that run the real server, on a simulated network, disk and clock.
import csv
import server/scenarios { Reply, TestClient, anonymous, as_user }
import ./access { Role }
import ./main

pub fn with_server(scene: fn()) {
  scenarios.run(main.main, settings: ["ADMIN_NAME=boss", "ADMIN_PASSWORD=boss password"], scene)
}

pub fn sign_up(name: Str) -> TestClient {
  as_user(name).with_login(anonymous().post("/join", "name={name}&password={name}+password", :form))
}

pub fn sign_in(name: Str) -> TestClient {
  as_user(name)
    .with_login(anonymous().post("/login", "name={name}&password={name}+password", :form))
}

// The form field with the password that this person joined with.
pub fn password(person: TestClient) -> Text { "password={person.name}+password" }

// The text between the first `start` and the `end` that follows it.
pub fn between(text: Str, start: Str, end: Str) -> Text {
  rest = text.cut_text(start).1 else panic("the page lacks {start}")
  rest.cut_text(end).0
}

pub fn all_between(text: Str, start: Str, end: Str) -> List<Text> {
  text.split_text(start).list()[1..].map(rest => Text(rest.cut_text(end).0))
}

// Why a request was refused, as its page says.
pub fn alert(reply: Reply) -> Text {
  between(reply.body, "role='alert'>", "</p>").replace("&#39;", "'")
}

// The path that sets this person's role.
pub fn role_path(admin: TestClient, name: Str) -> Text {
  between(between(admin.get("/people").body, "<th>{name}</th>", "</tr>"), `action="`, `"`)
}

pub fn set_role(admin: TestClient, name: Str, role: Role) {
  expect admin.post(role_path(admin, name), "role={role.name}", :form).status() == 303
}

pub fn hire(admin: TestClient, name: Str, role: Role) -> TestClient {
  person = sign_up(name)
  set_role(admin, name, role)
  person
}

// The page that a form which was saved leads to.
pub fn destination(reply: Reply) -> Text {
  expect reply.status() == 303
  reply.header("location")
}

// The cells of the first table row that begins with `heading`, without their markup.
pub fn cells(page: Str, heading: Str) -> List<Text> {
  between(page, ">{heading}</", "</tr>")
    .split_text("<td")
    .list()[1..]
    .map(cell => between(cell, ">", "<"))
}

// The frames in a page's table of offsets.
pub fn frame_names(page: Str) -> List<Text> {
  all_between(page, "<tr><th><a ", "/a>").map(link => between(link, ">", "<"))
}

// The inputs on the first table row that begins with `heading`, each as "name=value".
pub fn inputs(form: Str, heading: Str) -> List<Text> {
  between(form, ">{heading}</", "</tr>").split_text("<input").list()[1..].map(input => {
    value = if input.contains("value='") { between(input, "value='", "'") } else { "" }
    "{between(input, "name='", "'")}={value}"
  })
}

// One frame's part of a card or a review page.
pub fn section(page: Str, frame_name: Str) -> Text {
  between(page, "<h3>{frame_name},", "</section>")
}

// What a card or a review page gives above its first table, such as "-60 µm, on Z of G55".
pub fn largest_move(page: Str) -> Text {
  top = page.cut_text("<table>").0
  if top.contains("Nothing moves") { return "none" }
  between(top, "Largest move: <strong>", "</strong>")
}

// The proposals that a frame's page links to, each as "PATH by NAME".
pub fn linked_proposals(page: Str) -> List<Text> {
  page.split_text("<li>").list()[1..].map(item => {
    "{between(item, "href='", "'")} by {between(item, "<strong>", "<")}"
  })
}

// The parts of a page's live region. A review's are its summary, its buttons and the live offsets.
pub fn live_parts(page: Str) -> List<Text> {
  page.split_text("<div class='part'>").list()[1..].map(part => Text(part))
}

pub const mill_limits = "x_min=-1000&x_max=1000&y_min=-2000&y_max=2000&z_min=-500&z_max=-10"

pub const six_axis_limits = "x_min=-1&x_max=11&y_min=-2&y_max=12&z_min=-3&z_max=13&u_min=-4&u_max=14&v_min=-5&v_max=15&w_min=-6&w_max=16"

// Returns the machine's path.
pub fn add_mill(admin: TestClient, name: Str) -> Text {
  destination(admin.post("/machines", "name={name}&{mill_limits}", :form))
}

// A machine's limits form, as it stays in a browser until the page is loaded again.
pub data OpenLimits { admin: TestClient, action: Text, fields: Map<Text, Text> }

pub fn open_limits(admin: TestClient, machine: Str) -> OpenLimits {
  form = between(admin.get(machine).body, "Change the travel limits", "</form>").replace("'", `"`)
  fields = Map.of(form.split_text("<input").list()[1..], input => {
    value = if input.contains(`value="`) { between(input, `value="`, `"`) } else { "" }
    (between(input, `name="`, `"`), value)
  })

  OpenLimits { admin, action: between(form, `action="`, `"`), fields }
}

// Types a value into one field, and sends the whole form.
pub fn OpenLimits.save(self, field: Str, typed: Int) -> Reply {
  sent =
    @fields.map((name, value) => if name == field { "{name}={typed}" } else { "{name}={value}" })
  @admin.post(@action, sent.join("&"), :form)
}

// A page of a machine's record of limits, with each entry as "Changed by … at …: X 0 1 0 2, Y …".
pub fn limits_entries(page: Reply) -> List<Text> {
  expect page.status() == 200
  page.body.split_text("<article>").list()[1..].map(card => {
    heading = between(card, "<p>", ".</p>").replace("<strong>", "").replace("</strong>", "")
    body = between(card, "<tbody>", "</tbody>")
    letters = body.split_text("<th>").list()[1..].map(row => Text(row.cut('<').0))
    rows = letters.map(letter => "{letter} {cells(body, letter).join(" ")}")
    "{heading}: {rows.join(", ")}"
  })
}

// Returns the frame's path.
pub fn add_frame(technician: TestClient, machine: Str, name: Str) -> Text {
  destination(technician.post("{machine}/frames", "name={name}", :form))
}

pub fn send_rename(admin: TestClient, frame: Str, name: Str) -> Reply {
  admin.post("{frame}/name", "name={name.percent_encode()}", :form)
}

pub fn rename(admin: TestClient, frame: Str, name: Str) {
  expect destination(send_rename(admin, frame, name)) == frame
}

// A shop with two technicians, an operator, and a mill with one frame that has no values yet.
pub data Shop {
  boss: TestClient,
  ann: TestClient,
  bo: TestClient,
  olga: TestClient,
  mill: Text,
  frame: Text,
}

pub fn with_shop(scene: fn(Shop)) {
  with_server(() => {
    boss = sign_in("boss")
    (ann, bo) = (hire(boss, "ann", :technician), hire(boss, "bo", :technician))
    mill = add_mill(boss, "Mill")
    frame = add_frame(ann, mill, "G54")
    scene(Shop { boss, ann, bo, olga: hire(boss, "olga", :operator), mill, frame })
  })
}

// The same people with VF-2, whose G54 is at X -100000 and G55 at X -400000. The shop's own frame
// is G54, and the scene also gets the path of G55.
pub fn with_vf2(scene: fn(Shop, Text)) {
  with_server(() => {
    boss = sign_in("boss")
    (ann, bo) = (hire(boss, "ann", :technician), hire(boss, "bo", :technician))
    mill = destination(boss.post("/machines", "name=VF-2&{vf2_limits(["x", "y", "z"])}", :form))
    (frame, g55) = (add_frame(ann, mill, "G54"), add_frame(ann, mill, "G55"))
    site = Shop { boss, ann, bo, olga: hire(boss, "olga", :operator), mill, frame }
    site.change("x=-100000")
    Shop { ..site, frame: g55 }.change("x=-400000")
    scene(site, g55)
  })
}

// VF-2's limits, for just these axes.
pub fn vf2_limits(axes: [Text]) -> Text {
  axes.map(axis => "{axis}_min=-762000&{axis}_max=0").join("&")
}

// The frame's X, Y, Z and revision, as the mill's page shows them.
pub fn Shop.offsets(self) -> List<Text> { @offsets_of("G54") }

pub fn Shop.offsets_of(self, name: Str) -> List<Text> { cells(@olga.get(@mill).body, name) }

pub fn Shop.has_none_pending(self) -> Bool {
  @olga.get("/proposals").contains("No proposals are waiting.")
}

// The mill's CSV, with each row as "FRAME,REVISION,AXIS,OLD,NEW,MOVE".
pub fn Shop.csv_rows(self) -> List<Text> {
  csv.rows(@olga.get("{@mill}/history.csv").body, ',')[1..].map(row => row[2..8].join(","))
}

// Opens the frame's page and sends its form, with `values` such as "x=5&z=-20".
pub fn send_proposal(technician: TestClient, frame: Str, values: Str) -> Reply {
  revision = between(technician.get(frame).body, `name="revision" value="`, `"`)
  technician.post(
    "{frame}/proposals",
    "revision={revision}&reason=Probed+the+vise&{values}&{password(technician)}",
    :form,
  )
}

// Returns the proposal's path.
pub fn Shop.propose(self, technician: TestClient, values: Str) -> Text {
  destination(send_proposal(technician, @frame, values))
}

pub fn send_approval(technician: TestClient, proposal: Str) -> Reply {
  technician.post("{proposal}/approve", password(technician), :form)
}

// Ann proposes these values, and Bo approves them.
pub fn Shop.change(self, values: Str) {
  expect send_approval(@bo, @propose(@ann, values)).status() == 303
}

// Ticks these frames on the machine's list, and sends it.
pub fn choose(technician: TestClient, machine: Str, names: [Text]) -> Reply {
  list = between(technician.get("{machine}/propose").body, `<form method="get"`, "</form>")
  boxes = all_between(list, "<label>", "</label>")
  ticked = names.map(name => {
    box = boxes.first_where(box => box.ends_with(">{name}")) else panic("the list lacks {name}")
    field_of(box)
  })

  query = encoded([field_of(between(list, "<input", ">"))] + ticked)
  technician.get("{between(list, `action="`, `"`)}?{query}")
}

pub data Field { name: Text, label: Text, value: Text }

fn field_of(input: Str) -> Field {
  name = attribute(input, "name")
  label = attribute(input, "aria-label")
  value = attribute(input, "value")

  // A browser empties a number field that holds "abc" or "+5". In one that began as 1.5, it then
  // accepts 2.5, and not 2.
  if attribute(input, "type") == "number" {
    expect value.is_empty() or value.trim_prefix("-").to_u64() is not none
  }

  Field { name, label, value }
}

fn attribute(tag: Str, name: Str) -> Text {
  escaped = (tag.replace("'", `"`).cut_text(" {name}=\"").1 else return "").cut('"').0
  escaped
    .replace("&quot;", `"`)
    .replace("&#39;", "'")
    .replace("&#13;", "\r")
    .replace("&lt;", "<")
    .replace("&gt;", ">")
    .replace("&amp;", "&")
}

fn encoded(fields: [Field]) -> Text {
  fields.map(field => "{field.name}={field.value.percent_encode()}").join("&")
}

// Either form for a proposal, as it stays in a browser. `fields` has all but the password.
pub data OpenForm { technician: TestClient, page: Text, action: Text, fields: List<Field> }

fn form_in(technician: TestClient, reply: Reply) -> OpenForm {
  form = between(between(reply.body, "<main>", "</main>"), "<form", "</form>")
  fields = all_between(form, "<input", ">").map(input => field_of(input))
  expect fields.last() == Field { name: "password", label: "", value: "" }
  OpenForm {
    technician,
    page: reply.body,
    action: attribute(form, "action"),
    fields: fields[..fields.size - 1],
  }
}

// Chooses these frames, and gives a reason.
pub fn open_form(technician: TestClient, machine: Str, names: [Text]) -> OpenForm {
  form_in(technician, choose(technician, machine, names)).typed("reason", "Re-seated")
}

// Opens the form on a frame's own page, and gives a reason.
pub fn open_own_form(technician: TestClient, frame: Str) -> OpenForm {
  form_in(technician, technician.get(frame)).typed("reason", "Re-seated")
}

// Types into the field that has this label or name.
pub fn OpenForm.typed(take self, label: Str, value: Str) -> OpenForm {
  at = @fields.find_where(field => field.label == label or field.name == label)
    else panic("the form lacks {label}")
  var fields = copy @fields
  fields[at].value = value
  OpenForm { ..self, fields }
}

pub fn OpenForm.send(self) -> Reply { @send_with(password(@technician)) }

pub fn OpenForm.send_with(self, password_field: Str) -> Reply {
  @technician.post(@action, "{encoded(@fields)}&{password_field}", :form)
}

// The form that came back with a refusal.
pub fn OpenForm.after(self, refusal: Reply) -> OpenForm { form_in(@technician, refusal) }

pub fn OpenForm.comes_back_in(self, refusal: Reply) -> Bool { @after(refusal).fields == @fields }

// Its fields, without the hidden revisions.
pub fn OpenForm.typing(self) -> List<Field> { @fields.filter(field => field.name != "revision") }
