// These tests run the real server on a simulated network, disk and clock.
import server/scenarios { anonymous, as_user }

test "a new shop has no machines" with scenarios {
  scenarios.run(main, () => {
    ann = as_user("ann")
      .with_login(anonymous().post("/join", "name=ann&password=ann+password", :form))
    expect ann.get("/").contains("There are no machines yet.")
    expect anonymous().get("/").status() == 401
  })
}
