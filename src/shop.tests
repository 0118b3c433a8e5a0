// Helpers for the tests that run the real server, on a simulated network, disk and clock.
import server/scenarios { TestClient, anonymous, as_user }
import ./access { Role }
import ./main

pub fn with_server(scene: fn()) {
  scenarios.run(main.main, settings: ["ADMIN_NAME=boss", "ADMIN_PASSWORD=boss password"], scene)
}

pub fn sign_up(name: Str) -> TestClient {
  as_user(name).with_login(anonymous().post("/join", "name={name}&password={name}+password", :form))
}

pub fn sign_in(name: Str) -> TestClient {
  as_user(name)
    .with_login(anonymous().post("/login", "name={name}&password={name}+password", :form))
}

// The text between the first `start` and the `end` that follows it.
pub fn between(text: Str, start: Str, end: Str) -> Text {
  rest = text.cut_text(start).1 else panic("the page lacks {start}")
  rest.cut_text(end).0
}

// The path that sets this person's role.
pub fn role_path(admin: TestClient, name: Str) -> Text {
  between(between(admin.get("/people").body, "<th>{name}</th>", "</tr>"), `action="`, `"`)
}

pub fn set_role(admin: TestClient, name: Str, role: Role) {
  expect admin.post(role_path(admin, name), "role={role.name}", :form).status() == 303
}

pub fn hire(admin: TestClient, name: Str, role: Role) -> TestClient {
  person = sign_up(name)
  set_role(admin, name, role)
  person
}
