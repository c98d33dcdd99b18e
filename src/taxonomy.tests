test "a name is found whatever its case and spacing" {
  var taxonomy = Taxonomy.new()
  aster = taxonomy.add(" Aster  amellus ")
  expect taxonomy.spelling(aster) == "Aster amellus"
  expect taxonomy.find("aster AMELLUS") == aster and taxonomy.find("Aster") is none
}

test "a name can't be blank or added twice" {
  var taxonomy = Taxonomy.new()
  _ = taxonomy.add("Aster amellus")
  expect taxonomy.add("aster amellus") fails Refusal.name_exists("aster amellus")
  expect taxonomy.add("  ") fails Refusal.blank("name")
}

// Builds a taxonomy from links such as "A>B B>C", and says what `start` resolves to.
fn current_name(links: Str, start: Str) -> Text {
  var taxonomy = Taxonomy.new()
  for spelling in ["A", "B", "C", "D"] { _ = taxonomy.add(spelling) }
  for link in links.words() {
    taxonomy.sink(taxonomy.look_up(link[..1]), taxonomy.look_up(link[2..]))
  }

  taxonomy.describe(taxonomy.resolve(taxonomy.look_up(start)))
}

expect current_name("", "A") == "A"
expect current_name("A>B B>C", "A") == "C"
expect current_name("A>B A>D", "A") == "D"
expect current_name("A>A", "A") == "LOOP: A → A"
expect current_name("A>B B>C C>A", "B") == "LOOP: B → C → A → B"
expect current_name("A>B B>C C>D D>C", "A") == "LOOP: C → D → C"
expect current_name("B>C C>B", "A") == "A"
