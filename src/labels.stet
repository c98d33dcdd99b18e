// Text that people type from a sheet's label, such as a name or a barcode.
import unicode

// Removes the spaces at either end, and leaves one between words.
pub fn tidy(typed: Str) -> Text {
  var tidied = "", follows_space = false
  for char in unicode.trim(typed).chars {
    if not char.is_space() {
      if follows_space { tidied.push(' ') }
      tidied.push_char(char)
    }

    follows_space = char.is_space()
  }

  tidied
}

// Two spellings have the same key if they differ only in case or spacing.
pub fn key(typed: Str) -> Text { unicode.name_key(tidy(typed)) }

pub fn is_blank(typed: Str) -> Bool { unicode.trim(typed).is_empty() }

expect tidy("  Aster \t amellus\u{a0}L. ") == "Aster amellus L."
expect key("ASTER  amellus") == key("Aster amellus")
expect key("Isoëtes") != key("Isoetes")
expect is_blank(" \u{a0}") and not is_blank(" a")
