import server/scenarios { kill, move_clock, power_loss, start, wait }
import ./testing/forms { open_limits }
import ./testing/pages { cells, destination, limits_entries, next_page }
import ./testing/shop {
  add_machine, hire, mill, send_limits, set_role, Shop, sign_up, tombstone, with_shop,
}

with scenarios

const set_up = "Set up by boss at 2027-03-01 09:00 UTC: X none none -1000 1000, Y none none -2000 2000, Z none none -500 -10"

fn entries(site: Shop) -> List<Text> { limits_entries(site.olga.get("{site.machine}/limits")) }

test "a machine's page and its history lead to its own record, which begins with its creation" {
  with_shop(mill, site => {
    expect open_limits(site.boss, add_machine(site.boss, "Other")).save("x_max", 5).status() == 303
    for path in [site.machine, "{site.machine}/history"] {
      expect site.olga.get(path).contains("<a href=\"{site.machine}/limits\">")
    }

    expect entries(site) == [set_up]
    expect site.olga.get("/machines/nothing/limits").status() == 404
  })
}

test "an entry has its admin, its time and just the axes that changed, and stays as it was" {
  with_shop(mill, site => {
    cy = hire(site.boss, "cy", :admin)
    wait(2h)
    limits = "x_min=-1000&x_max=1000&z_min=-500&z_max=-9&w_min=0&w_max=0"
    expect send_limits(cy, site.machine, 0, limits).status() == 303
    move_clock(-1h)
    expect open_limits(site.boss, site.machine).save("x_min", -1).status() == 303

    set_role(site.boss, "cy", :no_access)
    power_loss()
    start([])
    expect entries(site) == [
      "Changed by boss at 2027-03-01 10:00 UTC: X -1000 1000 -1 1000",
      "Changed by cy at 2027-03-01 11:00 UTC: Y -2000 2000 none none, Z -500 -10 -500 -9, W none none 0 0",
      set_up,
    ]
  })
}

test "a save that's refused, or changes no limit, makes no entry" {
  with_shop(mill, site => {
    site.change("G54", "x=100")
    old_form = open_limits(site.boss, site.machine)
    expect old_form.save("x_max", 99).status() == 409
    expect old_form.save("x_max", -1001).status() == 400
    expect old_form.save("x_max", 1000).status() == 303
    expect old_form.save("x_max", 500).status() == 409
    expect send_limits(site.ann, site.machine, 1, "x_min=0&x_max=500").status() == 403
    expect entries(site) == [set_up]
  })
}

test "a limit that's widened and put back leaves both changes on record, through a kill" {
  with_shop(tombstone, site => {
    for (field, typed, status) in [
      ("z_min", -900_000, 303),
      ("z_min", -900_000, 303),
      ("x_min", -1_000, 409),
    ] {
      expect open_limits(site.boss, site.machine).save(field, typed).status() == status
    }

    put_back = "{tombstone.limits}&y_min=-406000&y_max=0"
    expect send_limits(site.boss, site.machine, 2, put_back).status() == 303

    page = site.olga.get("{site.machine}/limits")
    expect limits_entries(page) == [
      "Changed by boss at 2027-03-01 09:00 UTC: Y none none -406000 0, Z -900000 0 -508000 0",
      "Changed by boss at 2027-03-01 09:00 UTC: Z -508000 0 -900000 0",
      "Set up by boss at 2027-03-01 09:00 UTC: X none none -762000 0, Z none none -508000 0",
    ]

    kill()
    start([])
    expect site.olga.get("{site.machine}/limits").body == page.body
  })
}

test "someone without a role can't tell a machine's record from one that doesn't exist" {
  with_shop(mill, site => {
    newcomer = sign_up("newcomer")
    real = newcomer.get("{site.machine}/limits")
    made_up = newcomer.get("/machines/nothing/limits")
    expect (real.status(), made_up.status()) == (403, 403) and real.body == made_up.body
  })
}

test "a long record has each entry once, newest first, though it grows while it's read" {
  with_shop(mill, site => {
    for i in 0..=layout.page_size {
      _ = destination(open_limits(site.boss, site.machine).save("x_max", i))
    }

    first = site.olga.get("{site.machine}/limits")
    expect open_limits(site.boss, site.machine).save("x_max", 999).status() == 303
    second = site.olga.get("{site.machine}/limits{next_page(first.body)}")

    all = limits_entries(first) + limits_entries(second)
    expect limits_entries(first).size == layout.page_size and not second.contains("Next page")
    expect all.map(entry => Text(entry.cut_last(' ').1 else "")).reversed()
      == ["-10"] + List.filled_by(layout.page_size + 1, i => "{i}")
  })
}

test "whatever fails, new limits are saved with their entry or not at all" {
  set_time_limit(5m)
  with_shop(mill, site => {
    form = open_limits(site.boss, site.machine)
    reply = simulate(() => form.save("x_max", 5))

    is_saved = cells(site.olga.get(site.machine).body, "X") == ["-1000", "5"]
    if reply.end is :status(303) { expect is_saved }
    expect limits_entries(site.olga.get("{site.machine}/limits")).size
      == if is_saved { 2 } else { 1 }
  })
}
