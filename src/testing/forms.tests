// A stand-in for a browser's forms, which stay as they were opened until they're sent.
import server/scenarios { Reply, TestClient }
import ./pages { all_between, between }
import ./shop { password }

// A machine's limits form, as it stays in a browser until the page is loaded again.
pub data OpenLimits { admin: TestClient, action: Text, fields: Map<Text, Text> }

pub fn open_limits(admin: TestClient, machine: Str) -> OpenLimits {
  form = between(admin.get(machine).body, "Change the travel limits", "</form>").replace("'", `"`)
  fields = Map.of(form.split_text("<input").list()[1..], input => {
    value = if input.contains(`value="`) { between(input, `value="`, `"`) } else { "" }
    (between(input, `name="`, `"`), value)
  })

  OpenLimits { admin, action: between(form, `action="`, `"`), fields }
}

// Types a value into one field, and sends the whole form.
pub fn OpenLimits.save(self, field: Str, typed: Int) -> Reply {
  sent =
    @fields.map((name, value) => if name == field { "{name}={typed}" } else { "{name}={value}" })
  @admin.post(@action, sent.join("&"), :form)
}

// Ticks these frames on the machine's list, and sends it.
pub fn choose(technician: TestClient, machine: Str, names: [Text]) -> Reply {
  list = between(technician.get("{machine}/propose").body, `<form method="get"`, "</form>")
  boxes = all_between(list, "<label>", "</label>")
  ticked = names.map(name => {
    box = boxes.first_where(box => box.ends_with(">{name}")) else panic("the list lacks {name}")
    field_of(box)
  })

  query = encoded([field_of(between(list, "<input", ">"))] + ticked)
  technician.get("{between(list, `action="`, `"`)}?{query}")
}

pub data Field { name: Text, label: Text, value: Text }

fn field_of(input: Str) -> Field {
  name = attribute(input, "name")
  label = attribute(input, "aria-label")
  value = attribute(input, "value")

  // A browser empties a number field that holds "abc" or "+5". In one that began as 1.5, it then
  // accepts 2.5, and not 2.
  if attribute(input, "type") == "number" {
    expect value.is_empty() or value.trim_prefix("-").to_u64() is not none
  }

  Field { name, label, value }
}

fn attribute(tag: Str, name: Str) -> Text {
  escaped = (tag.replace("'", `"`).cut_text(" {name}=\"").1 else return "").cut('"').0
  escaped
    .replace("&quot;", `"`)
    .replace("&#39;", "'")
    .replace("&#13;", "\r")
    .replace("&lt;", "<")
    .replace("&gt;", ">")
    .replace("&amp;", "&")
}

fn encoded(fields: [Field]) -> Text {
  fields.map(field => "{field.name}={field.value.percent_encode()}").join("&")
}

// Either form for a proposal, as it stays in a browser. `fields` has all but the password.
pub data OpenForm { technician: TestClient, page: Text, action: Text, fields: List<Field> }

fn form_in(technician: TestClient, reply: Reply) -> OpenForm {
  form = between(between(reply.body, "<main>", "</main>"), "<form", "</form>")
  fields = all_between(form, "<input", ">").map(input => field_of(input))
  expect fields.last() == Field { name: "password", label: "", value: "" }
  OpenForm {
    technician,
    page: reply.body,
    action: attribute(form, "action"),
    fields: fields[..fields.size - 1],
  }
}

// Chooses these frames, and gives a reason.
pub fn open_form(technician: TestClient, machine: Str, names: [Text]) -> OpenForm {
  form_in(technician, choose(technician, machine, names)).typed("reason", "Re-seated")
}

// Opens the form on a frame's own page, and gives a reason.
pub fn open_own_form(technician: TestClient, frame: Str) -> OpenForm {
  form_in(technician, technician.get(frame)).typed("reason", "Re-seated")
}

// Types into the field that has this label or name.
pub fn OpenForm.typed(take self, label: Str, value: Str) -> OpenForm {
  at = @fields.find_where(field => field.label == label or field.name == label)
    else panic("the form lacks {label}")
  var fields = copy @fields
  fields[at].value = value
  OpenForm { ..self, fields }
}

pub fn OpenForm.send(self) -> Reply { @send_with(password(@technician)) }

pub fn OpenForm.send_with(self, password_field: Str) -> Reply {
  @technician.post(@action, "{encoded(@fields)}&{password_field}", :form)
}

// The form that came back with a refusal.
pub fn OpenForm.after(self, refusal: Reply) -> OpenForm { form_in(@technician, refusal) }

pub fn OpenForm.comes_back_in(self, refusal: Reply) -> Bool { @after(refusal).fields == @fields }

// Its fields, without the hidden revisions.
pub fn OpenForm.typing(self) -> List<Field> { @fields.filter(field => field.name != "revision") }
