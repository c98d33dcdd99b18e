// The claims about names, barcodes and sheets take these functions as given.

// Random text is seldom spaced oddly, so this also draws from the spaces that get pasted in.
table Piece | text: Str  | is_space: Bool {
  space     | " "        | true
  tab       | "\t"       | true
  line      | "\r\n"     | true
  no_break  | "\u{a0}"   | true
  wide      | "\u{3000}" | true
  letter    | "a"        | false
  capital   | "Ë"        | false
  accent    | "\u{308}"  | false
  hyphen    | "-"        | false
  zero      | "0"        | false
}

test "tidying keeps each word as it was, with one space between them" (pieces: List<Piece>) {
  typed = pieces.map(piece => piece.text).join("")
  words = pieces
    .split_where(piece => piece.is_space)
    .filter(word => not word.is_empty())
    .map(word => word.map(piece => piece.text).join(""))
  expect tidy(typed) == words.join(" ")
  expect is_blank(typed) == words.is_empty()
}

// A record is filed under its tidied text, and looked up by what's typed or what's in the file.
test "tidied text is found by what was typed, and is read back unchanged" (typed: Text) {
  expect tidy(tidy(typed)) == tidy(typed)
  expect key(tidy(typed)) == key(typed)
  expect is_blank(tidy(typed)) == is_blank(typed)
}

test "a key ignores case in any alphabet, and how an accent was typed" {
  expect key("ISOËTES") == key("Isoëtes")
  expect key("Isoe\u{308}tes") == key("Isoëtes")
}

test "a key keeps punctuation, leading zeros and the breaks between words" {
  expect key("Aster novae-angliae") != key(each("Aster novaeangliae", "Aster novae angliae"))
  expect key("H001") != key(each("H1", "H 001"))
}
