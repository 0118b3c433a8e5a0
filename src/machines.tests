import server/scenarios { anonymous }
import ./testing/pages { cells }
import ./testing/shop { add_machine, hire, mill_limits, sign_in, with_server }

with scenarios

test "a new shop has no machines" {
  with_server(() => {
    expect sign_in("boss").get("/").contains("There are no machines yet.")
    expect anonymous().get("/").status() == 401
  })
}

test "an admin adds a machine, and an operator sees its limits" {
  with_server(() => {
    boss = sign_in("boss")
    olga = hire(boss, "olga", :operator)
    machine = add_machine(boss, "Mill <1>")
    expect olga.get("/").body.contains("{machine}'>Mill &lt;1&gt;</a>")
    expect cells(olga.get(machine).body, "Z") == ["-500", "-10"]
    expect olga.get("/machines/nothing").status() == 404
  })
}

test "a technician can't add a machine" {
  with_server(() => {
    ann = hire(sign_in("boss"), "ann", :technician)
    expect ann.post("/machines", "name=Mill&{mill_limits}", :form).status() == 403
  })
}

test "a machine needs a name of its own, and limits that make sense" {
  with_server(() => {
    boss = sign_in("boss")
    _ = add_machine(boss, "Mill")
    expect boss.post("/machines", "name=+MILL&{mill_limits}", :form).status() == 409
    for form in [
      "name=+&x_min=0&x_max=1",
      "name=a%0Ab&x_min=0&x_max=1",
      "name=Lathe&x_min=&x_max=",
      "name=Lathe&x_min=0&x_max=",
      "name=Lathe&x_min=1&x_max=0",
      "name=Lathe&x_min=0&x_max=1.5",
      "name=Lathe&x_min=0&x_max=1000000001",
    ] {
      expect boss.post("/machines", form, :form).status() == 400
    }
  })
}
