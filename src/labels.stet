// Text that people type from a sheet's label, such as a name or a barcode.
import unicode

// Removes the spaces at either end, and leaves one between words.
pub fn tidy(typed: Str) -> Text {
  var tidied = "", follows_space = false
  for char in unicode.trim(typed).chars {
    if not char.is_space() {
      if follows_space { tidied.push(' ') }
      tidied.push_char(char)
    }

    follows_space = char.is_space()
  }

  tidied
}

// These come along with pasted text. They're saved with it, since some scripts need them.
fn is_invisible(char: Char) -> Bool { unicode.is_default_ignorable(char) }

pub fn has_invisible(typed: Str) -> Bool { not typed.is_ascii() and typed.chars.any(is_invisible) }

pub fn without_invisible(typed: Str) -> Text {
  var kept = ""
  for char in typed.chars {
    if not is_invisible(char) { kept.push_char(char) }
  }

  kept
}

// Writes each invisible character as its code, as in "K000101<U+200B>".
pub fn spell_out(typed: Str) -> Text {
  var spelled = ""
  for char in typed.chars {
    spelled.add(if is_invisible(char) { "<U+{Int(char).hex(4).upper_ascii()}>" } else { "{char}" })
  }

  spelled
}

// The part of a text that counts when it's compared, searched or put in order. Tidying comes last,
// since an invisible character may stand between two spaces.
pub fn visible(typed: Str) -> Text {
  if has_invisible(typed) { tidy(without_invisible(typed)) } else { tidy(typed) }
}

// Two spellings have the same key if they differ only in case, spacing or invisible characters.
pub fn key(typed: Str) -> Text { unicode.name_key(visible(typed)) }

pub fn is_blank(typed: Str) -> Bool {
  typed.chars.all(char => char.is_space() or is_invisible(char))
}

expect tidy("  Aster \t amellus\u{a0}L. ") == "Aster amellus L."
expect key("ASTER  amellus") == key("Aster amellus")
expect key("Isoëtes") != key("Isoetes")
expect is_blank(" \u{a0}") and not is_blank(" a")
expect spell_out("ë\u{ad} \u{e0041}") == "ë<U+00AD> <U+E0041>"
