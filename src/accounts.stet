// Making an account, signing in and out, and changing a password.
import error
import markup { Html }
import server/account { Password }
import server/http { Anyone, NoLimit, Request, Response, SignedIn }
import server/members
import server/verbs { Verbs }
import ./access
import ./layout
import ./state { database }

pub fn add_routes(edit router: http.Router<Text>) {
  router.read("GET /login", (_: Anyone) => login_page(200, destination: "/"))
  router.read("GET /join", join_page)
  router.read("GET /account", account_page)
  router.write("POST /logout", log_out)

  // These hash a password, so they get a longer time limit. server/members limits their rate.
  router.with(members.slow, group => {
    group.write("POST /join", join)
    group.write("POST /login", log_in)
    group.write("POST /password", change_password)
  })
}

// `destination` is the path to go to after signing in.
pub fn login_page(status: u16, destination: Str, problem: Str? = none) -> Response {
  layout.public_page(
    "Sign in",
    """
      {layout.alert(problem)}
      <form method="post" action="/login">
        <input type="hidden" name="destination" value="{destination}">
        <label>Name <input name="name" autocomplete="username" required autofocus></label>
        <label>Password <input name="password" type="password" autocomplete="current-password" required></label>
        <button>Sign in</button>
      </form>
      <p>New here? <a href="/join">Make an account</a>.</p>
      """,
    status,
  )
}

data LoginForm is http.Form { name: Text, password: Password, destination: Text = "/" }

fn log_in(_: Anyone<NoLimit>, request: Request, form: LoginForm) -> Response {
  destination: Href = Href.on_this_site(form.destination) else "/"
  login = members.Login(form.name, form.password)
  members.log_in(
    request,
    login,
    database,
    (_, _) => http.redirect(destination),
  ) catch error.Error { status: 401, .. } {
    login_page(401, form.destination, "That name or password is wrong.")
  }
}

fn log_out(caller: SignedIn<Text>, request: Request) -> Response {
  members.log_out(request, caller, database, http.redirect("/login"))
}

fn join_page(_: Anyone) -> Response {
  layout.public_page(
    "Make an account",
    """
      <form method="post" action="/join">
        <label>Name, as it will appear in the history <input name="name" autocomplete="username" required></label>
        <label>Password <input name="password" type="password" autocomplete="new-password" minlength="8" required></label>
        <button>Make the account</button>
      </form>
      """,
  )
}

data JoinForm is http.Form { name: Text, password: Password }

fn join(_: Anyone<NoLimit>, request: Request, form: JoinForm) -> Response {
  // A page would show these as one. server/members refuses other spaces, and invisible characters.
  error.check(not form.name.contains("  "), "A name can't have two spaces in a row.")
  login = members.Login(form.name, form.password)
  members.sign_up_and_log_in(request, login, database, (_, _) => http.redirect("/account"))
}

fn account_page(caller: SignedIn<Text>) -> Response {
  viewer = access.viewer(caller)
  standing: Html = if viewer.has_role(:operator) {
    "<p>Your role is <strong>{viewer.role.title}</strong>.</p>"
  } else {
    "<p>You have no access yet. Ask an admin to give <strong>{viewer.name}</strong> a role.</p>"
  }

  layout.member_page(
    viewer,
    "Your account",
    """
      {standing}
      <h2>Change your password</h2>
      <form method="post" action="/password">
        <label>Current password <input name="current" type="password" autocomplete="current-password" required></label>
        <label>New password <input name="password" type="password" autocomplete="new-password" minlength="8" required></label>
        <button>Change it, and sign out everywhere else</button>
      </form>
      """,
  )
}

data PasswordForm is http.Form { current: Password, password: Password }

fn change_password(caller: SignedIn<Text>, request: Request, form: PasswordForm) -> Response {
  members.new_password(
    request,
    caller,
    form.current,
    form.password,
    database,
    (_, _) => http.redirect("/"),
  )
}
