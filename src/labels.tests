// The claims about names, barcodes and sheets take these functions as given.

// Random text is seldom spaced oddly, so this also draws from the spaces that get pasted in.
table Piece | text: Str  | is_space: Bool {
  space     | " "        | true
  tab       | "\t"       | true
  line      | "\r\n"     | true
  no_break  | "\u{a0}"   | true
  wide      | "\u{3000}" | true
  letter    | "a"        | false
  capital   | "Ë"        | false
  accent    | "\u{308}"  | false
  hyphen    | "-"        | false
  zero      | "0"        | false
}

test "tidying keeps each word as it was, with one space between them" (pieces: List<Piece>) {
  typed = pieces.map(piece => piece.text).join("")
  words = pieces
    .split_where(piece => piece.is_space)
    .filter(word => not word.is_empty())
    .map(word => word.map(piece => piece.text).join(""))
  expect tidy(typed) == words.join(" ")
  expect is_blank(typed) == words.is_empty()
}

// A record is filed under its tidied text, and looked up by what's typed or what's in the file.
test "tidied text is found by what was typed, and is read back unchanged" (typed: Text) {
  expect tidy(tidy(typed)) == tidy(typed)
  expect key(tidy(typed)) == key(typed)
  expect is_blank(tidy(typed)) == is_blank(typed)
}

test "a key ignores case in any alphabet, and how an accent was typed" {
  expect key("ISOËTES") == key("Isoëtes")
  expect key("Isoe\u{308}tes") == key("Isoëtes")
}

test "a key keeps punctuation, leading zeros and the breaks between words" {
  expect key("Aster novae-angliae") != key(each("Aster novaeangliae", "Aster novae angliae"))
  expect key("H001") != key(each("H1", "H 001"))
}

test "no invisible character counts, wherever it is" {
  ranges = unicode.property_ranges("Default_Ignorable_Code_Point") else panic("it's a property")
  plain = "Isoe\u{308}tes L.".char_list()
  for range in ranges.chunks(2) {
    for code in range[0]..=range[1] {
      mark = Char.of(u32(code)) else panic("it's a character")
      expect is_blank("{mark}") and is_blank(" {mark} {mark}") and not is_blank("{mark}a")
      expect key("{mark} Isoëtes {mark} L. {mark}") == key("Isoëtes L.")
      for at in 0..=plain.size {
        typed = (plain[..at] + [mark] + plain[at..]).map(char => "{char}").join("")
        expect key(typed) == key("Isoëtes L.") and tidy(typed) == typed
      }
    }
  }
}

test "every other character counts" (char: Char) {
  if not unicode.is_default_ignorable(char) {
    expect key("a{char}b") != key("ab") and is_blank("{char}") == char.is_space()
  }
}
