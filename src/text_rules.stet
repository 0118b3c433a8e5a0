// What a name or a reason may be, and which names count as the same.
import error
import unicode

pub type Name = Text where is_line(it, 60), "must be one line of 1 to 60 characters"

pub type Reason = Text
  where is_line(it, max_reason_chars), "must be one line of 1 to 500 characters"

pub const max_reason_chars = 500

// Older data may have reasons that can't be seen.
pub type NewReason = Reason where is_visible(it)

fn is_line(text: Str, max_chars: Int) -> Bool {
  1 <= unicode.trim(text).size
    and text.char_count() <= max_chars
    and not text.chars.any(c => c.is_unsafe_to_print())
}

// The same for names that a page shows alike, or that differ only in case. A browser hides
// invisible characters, and shows a run of spaces as one.
pub fn appearance(name: Str) -> Text {
  var visible = ""
  for c in name.chars {
    match c {
      '\u{2800}' => visible.push(' ')  // the blank Braille pattern
      '\u{fff9}'..='\u{fffb}' => {}    // the marks around an annotation
      else => if not unicode.is_default_ignorable(c) { visible.push_char(c) }
    }
  }

  unicode.name_key(unicode.words(visible).join(" "))
}

pub fn is_visible(text: Str) -> Bool { not appearance(text).is_empty() }

pub fn require_visible(name: Str) {
  error.check(is_visible(name), "A name needs a character that can be seen.")
}
