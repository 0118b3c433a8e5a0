import tasks
import server/scenarios
import ./testing/shop { hire, role_path, sign_in, sign_up, with_server }

with scenarios

test "an account sees nothing of the shop until it has a role, or after it loses it" {
  with_server(() => {
    (boss, ann) = (sign_in("boss"), sign_up("ann"))
    expect ann.get("/").status() == 403
    expect ann.get("/account").contains("You have no access yet.")

    shop.set_role(boss, "ann", :operator)
    expect ann.get("/").status() == 200

    shop.set_role(boss, "ann", :no_access)
    expect ann.get("/").status() == 403
  })
}

test "only an admin gives roles, and never to themselves" {
  with_server(() => {
    boss = sign_in("boss")
    (ann, bo) = (hire(boss, "ann", :technician), hire(boss, "bo", :admin))
    expect ann.get("/people").status() == 403
    expect ann.post(role_path(boss, "ann"), "role=admin", :form).status() == 403
    expect bo.post(role_path(boss, "bo"), "role=operator", :form).status() == 403
    expect boss.post("/people/nobody/role", "role=operator", :form).status() == 404
  })
}

test "when two admins lower each other at once, one is left" {
  with_server(() => {
    boss = sign_in("boss")
    bo = hire(boss, "bo", :admin)
    admins = [boss, bo]
    paths = [role_path(boss, "bo"), role_path(bo, "boss")]
    _ = simulate(
      only: [],
      () => tasks.map_index(2, i => admins[i].post(paths[i], "role=operator", :form)),
    )
    expect admins.count(admin => admin.get("/people").status() == 200) == 1
  })
}
