// A service where one technician proposes changes to a machine's work offsets, and a second one
// approves them. NOTES.md lists the rules that must always hold.

import cores
import error
import settings
import system
import server/auth
import server/config
import server/http
import server/members
import server/saved_state
import ./access { Role }
import ./accounts
import ./frames
import ./history
import ./layout
import ./limits_record
import ./live
import ./machines
import ./people
import ./proposing/one_frame
import ./proposing/several_frames
import ./review
import ./state { database }

// Only an admin gives roles, apart from the admin whom the settings name.
claim never uses members.set_role except [people.give_role]

fn add_routes(edit router: http.Router<Text>) {
  accounts.add_routes(edit router)
  frames.add_routes(edit router)
  history.add_routes(edit router)
  limits_record.add_routes(edit router)
  live.add_routes(edit router)
  machines.add_routes(edit router)
  one_frame.add_routes(edit router)
  people.add_routes(edit router)
  review.add_routes(edit router)
  several_frames.add_routes(edit router)
  router.health("/healthz", () => true)
}

fn identify(request: http.SignInRequest) -> auth.SignIn<Text> {
  members.identify_caller(request, database.members())
}

fn error_page(request: http.Request, failure: error.Error) -> http.Response {
  if failure.status == 401 {
    return accounts.login_page(
      401,
      destination: if request.method == "GET" { request.path } else { "/" },
    )
  }

  title = if failure.status == 404 { "Not found" } else { "That didn't work" }
  layout.public_page(
    title,
    """
      {layout.alert(explanation(failure))}
      <p>Go back, or go to <a href="/">the machines</a>, <a href="/proposals">the pending proposals</a> or <a href="/account">your account</a>.</p>
      """,
    failure.status,
  )
}

// The library's refusals about accounts have a code, but no words for people.
fn explanation(failure: error.Error) -> Text {
  match failure.client_code() {
    "taken" => "Another account has that name."
    "bad_name" => "A name has to be short, with no slashes or invisible characters."
    "bad_password" if failure.status == 403 => "That isn't your current password."
    "bad_password" => "Choose a password of at least 8 characters that isn't a common one."
    else => failure.public_message()
  }
}

// HOSTS lists the names that the server answers to, and DATA is the folder for its data.
fn main() {
  system.private_file_modes()  // so that this machine's other users can't read what it saves
  host = settings.host("HOST") else "127.0.0.1"
  port = settings.port("PORT") else 8080

  http_config = http.Config {
    max_body: 65_536,
    logged_params: ["id"],  // The log shows each write's :id, so it mustn't be a secret.
  }

  // Check the settings first, since opening the data may upgrade it, and that can't be undone.
  http_config.validate(host)
  options = saved_state.Options { members: members.Options { token_transport: :cookie } }
  with saved_state.Store = database.open(options) {
    members.add_admin_from_env("ADMIN_NAME", "ADMIN_PASSWORD", database, Role.admin.rank)

    // Up to four cores serve requests. They share what's provided above, and each has its own
    // copy of anything that's created inside this call.
    cores.each(config.core_count(port), _ => {
      http.serve(
        host,
        port,
        http_config,
        identify,
        error_page,
        add_routes,
        store: database.upkeep(),
      )
    })
  }
}
