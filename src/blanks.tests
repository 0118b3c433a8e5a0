// Characters that show nothing, in names and reasons.
import server/account
import server/scenarios
import ./proposing/typing { Contents, FormRow }
import ./testing/forms { open_form, open_own_form }
import ./testing/pages { alert }
import ./testing/shop { password, send_rename, vf2, vf2_limits, with_shop }
import ./text_rules { appearance }

with scenarios

test "a blank Braille pattern doesn't make a name, or another name" {
  with_shop(vf2, site => {
    (name, status): (Text, Int) = each(("G54\u{2800}", 409), ("\u{2800}", 400))
    expect site.ann.post("{site.machine}/frames", "name={name.percent_encode()}", :form).status()
      == status
    expect send_rename(site.boss, site.frame("G55"), name).status() == status

    machine = "name={name.replace("G54", "VF-2").percent_encode()}&{vf2_limits(["x"])}"
    expect site.boss.post("/machines", machine, :form).status() == status
  })
}

test "a reason that can't be seen gets either form back" {
  with_shop(vf2, site => {
    form = each(
      open_own_form(site.ann, site.frame("G54")).typed("New X", "-100020"),
      open_form(site.ann, site.machine, ["G54", "G55"]).typed("New X of G55", "-400020"),
    ).typed("reason", each("\u{200b}", "\u{2800}"))
    for password in ["password=a+wrong+one", password(site.ann)] {
      refused = form.send_with(password)
      expect refused.status() == 400 and form.comes_back_in(refused) and site.has_none_pending()
      expect alert(refused) == "The reason needs a character that can be seen."
    }
  })
}

fn is_reason(text: Str) -> Bool {
  rows = Map.of_pairs([(Text("g54"), FormRow { base_revision: 0 })])
  _ = Contents { rows, reason: text }.draft() catch _ { return false }
  true
}

// The server library keeps a list of its own, for accounts' names.
test "names, reasons and accounts agree on what can be seen, for every character" {
  set_time_limit(5m)
  for code in 0..=0x10ffff {
    c = Char.of(u32(code)) else continue
    if c.is_unsafe_to_print() { continue }

    can_be_seen = account.is_visible_name("{c}")
    expect (code, is_reason("{c}")) == (code, can_be_seen)
    expect (code, appearance("G54{c}") != appearance("G54")) == (code, can_be_seen)
  }
}

test "a blank that takes up room counts as a space" {
  expect appearance("Vise\u{2800}1") == appearance("Vise 1")
}
