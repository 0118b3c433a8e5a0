// Names that a page would show alike, and names and reasons that it would show as blank.
import server/account
import server/scenarios { TestClient, anonymous }
import ./proposing/typing { Contents, FormRow }
import ./testing/forms { open_form, open_own_form }
import ./testing/pages { alert }
import ./testing/shop {
  add_frame, mill, mill_limits, password, send_rename, vf2, vf2_limits, with_shop,
}
import ./text_rules { appearance }

with scenarios

test "two frames can't have names that a page shows alike" {
  with_shop(mill, site => {
    _ = add_frame(site.ann, site.machine, "Vise 1")
    expect site.bo.post("{site.machine}/frames", "name=Vise++1", :form).status() == 409
  })
}

test "a blank Braille pattern doesn't make a name, or another name" {
  with_shop(vf2, site => {
    (name, status): (Text, Int) = each(("G54\u{2800}", 409), ("\u{2800}", 400))
    expect site.ann.post("{site.machine}/frames", "name={name.percent_encode()}", :form).status()
      == status
    expect send_rename(site.boss, site.frame("G55"), name).status() == status

    machine = "name={name.replace("G54", "VF-2").percent_encode()}&{vf2_limits(["x"])}"
    expect site.boss.post("/machines", machine, :form).status() == status
  })
}

test "a reason that can't be seen gets either form back" {
  with_shop(vf2, site => {
    form = each(
      open_own_form(site.ann, site.frame("G54")).typed("New X", "-100020"),
      open_form(site.ann, site.machine, ["G54", "G55"]).typed("New X of G55", "-400020"),
    ).typed("reason", each("\u{200b}", "\u{2800}"))
    for password in ["password=a+wrong+one", password(site.ann)] {
      refused = form.send_with(password)
      expect refused.status() == 400 and form.comes_back_in(refused) and site.has_none_pending()
      expect alert(refused) == "The reason needs a character that can be seen."
    }
  })
}

fn is_reason(text: Str) -> Bool {
  rows = Map.of_pairs([(Text("g54"), FormRow { base_revision: 0 })])
  _ = Contents { rows, reason: text }.draft() catch _ { return false }
  true
}

// The server library keeps a list of its own, for accounts' names.
test "names, reasons and accounts agree on what can be seen, for every character" {
  set_time_limit(5m)
  for code in 0..=0x10ffff {
    c = Char.of(u32(code)) else continue
    if c.is_unsafe_to_print() { continue }

    can_be_seen = account.is_visible_name("{c}")
    expect (code, is_reason("{c}")) == (code, can_be_seen)
    expect (code, appearance("G54{c}") != appearance("G54")) == (code, can_be_seen)
  }
}

test "a blank that takes up room counts as a space" {
  expect appearance("Vise\u{2800}1") == appearance("Vise 1")
}

// Ways to type "Vise 1" that a browser shows no differently.
type Gap = Int where 0 <= it <= 6
type Invisible = Int where 0 <= it <= 6
type Space = Int where 0 <= it <= 4
type Insertions = List<(Gap, Invisible)> where it.size <= 3
data Disguise { space: Space, insertions: Insertions, is_padded: Bool }

const invisibles: List<Text> = [
  "\u{ad}",
  "\u{200b}",
  "\u{200d}",
  "\u{2060}",
  "\u{fe0f}",
  "\u{feff}",
  "\u{fff9}",
]

const spaces: List<Text> = [" ", "  ", "\u{a0}", " \u{202f}", "\u{2800}"]

fn Disguise.spell(self, parts: [Text]) -> Text {
  var name = ""
  for gap in 0..=6 {
    for (at, invisible) in @insertions {
      if at == gap { name.add(invisibles[invisible]) }
    }

    if parts.get(gap) is some(part) {
      name.add(if part == " " { spaces[@space] } else { part })
    }
  }

  if @is_padded { " {name} " } else { name }
}

test "no two frames, machines or accounts look alike, and no name or reason looks blank" (
  first: Disguise,
  second: Disguise,
) {
  with_shop(mill, site => {
    letters: List<Text> = ["V", "i", "s", "e", " ", "1"]
    for path in ["{site.machine}/frames", "/machines"] {
      expect add_named(site.boss, path, first.spell(letters)) == 303
      expect add_named(site.boss, path, second.spell(letters)) == 409
      expect add_named(site.boss, path, second.spell(letters[..4] + ["1"])) == 303
      expect add_named(site.boss, path, second.spell([" "])) == 400
    }

    expect add_named(site.boss, "{site.frame("G54")}/name", second.spell(letters)) == 409
    expect add_named(site.boss, "{site.frame("G54")}/name", second.spell([" "])) == 400

    form = open_own_form(site.ann, site.frame("G54")).typed("New X", "1")
    expect form.typed("reason", second.spell([" "])).send().status() == 400
    expect form.typed("reason", second.spell(letters)).send().status() == 303

    // An account's name has to be typed plainly.
    expect add_named(anonymous(), "/join", "Vise 1") == 303
    name = second.spell(letters)
    expect add_named(anonymous(), "/join", name) == if name == "Vise 1" { 409 } else { 400 }
  })
}

// Each form ignores the fields that are for the others.
fn add_named(client: TestClient, path: Str, name: Str) -> Int {
  form = "name={name.percent_encode()}&password=a+fine+password&{mill_limits}"
  client.post(path, form, :form).status()
}
