import server/scenarios { anonymous }
import ./testing/shop { sign_in, sign_up, with_server }

with scenarios

test "a stranger is asked to sign in, and is then sent to the page that they wanted" {
  with_server(() => {
    _ = sign_up("ann")
    var browser = anonymous().with_cookies()
    asked = browser.get("/account")
    expect asked.status() == 401 and asked.contains(`name="destination" value="/account"`)

    wrong = browser.post("/login", "name=ann&password=a+wrong+guess&destination=/account")
    expect wrong.status() == 401 and wrong.contains("That name or password is wrong.")

    expect browser.post("/login", "name=ann&password=ann+password&destination=/account").status()
      == 200
    expect browser.path == "/account"
    _ = browser.post("/logout", "")
    expect browser.get("/account").status() == 401
  })
}

test "signing in never leads to another site" {
  with_server(() => {
    _ = sign_up("ann")
    for destination in ["https://example.com/", "//example.com/"] {
      reply = anonymous()
        .post("/login", "name=ann&password=ann+password&destination={destination}", :form)
      expect reply.header("location") == "/"
    }
  })
}

test "a name belongs to one account" {
  with_server(() => {
    _ = sign_up("ann")
    expect anonymous().post("/join", "name=ANN&password=another+password", :form).status() == 409
  })
}

test "a new password needs the current one, and ends the other sessions" {
  with_server(() => {
    ann = sign_up("ann")
    elsewhere = sign_in("ann")
    expect ann.post("/password", "current=a+wrong+guess&password=a+new+password", :form).status()
      == 403
    expect ann.post("/password", "current=ann+password&password=a+new+password", :form).status()
      == 303
    expect elsewhere.get("/account").status() == 401
    expect anonymous().post("/login", "name=ann&password=a+new+password", :form).status() == 303
  })
}

test "a refusal about an account says what to do" {
  with_server(() => {
    ann = sign_up("ann")
    for (path, form, words) in [
      ("/join", "name=ann&password=another+password", "Another account has that name."),
      ("/join", "name=a/b&password=another+password", "no slashes"),
      ("/join", "name=bo&password=password", "isn't a common one"),
      ("/password", "current=a+wrong+guess&password=a+new+password", "isn't your current password"),
    ] {
      expect ann.post(path, form, :form).contains(words)
    }
  })
}
