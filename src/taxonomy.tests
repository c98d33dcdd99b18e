test "a name is found whatever its case and spacing" {
  var taxonomy = Taxonomy.new()
  aster = taxonomy.add(" Aster  amellus ")
  expect taxonomy.spelling(aster) == "Aster amellus"
  expect taxonomy.find("aster AMELLUS") == aster and taxonomy.find("Aster") is none
}

test "a name can't be blank or added twice" {
  var taxonomy = Taxonomy.new()
  _ = taxonomy.add("Aster amellus")
  expect taxonomy.add("aster amellus") fails Refusal.name_exists("aster amellus", "Aster amellus")
  expect taxonomy.add("  ") fails Refusal.blank("name")
}

// Builds a taxonomy from links such as "A>B B>C".
fn linked(links: Str) -> Taxonomy {
  var taxonomy = Taxonomy.new()
  for spelling in ["A", "B", "C", "D"] { _ = taxonomy.add(spelling) }
  for link in links.words() {
    taxonomy.sink(taxonomy.look_up(link[..1]), taxonomy.look_up(link[2..]))
  }

  taxonomy
}

fn current_name(links: Str, start: Str) -> Text {
  taxonomy = linked(links)
  taxonomy.describe(taxonomy.resolve(taxonomy.look_up(start)))
}

expect current_name("", "A") == "A"
expect current_name("A>B B>C", "A") == "C"
expect current_name("A>B A>D", "A") == "D"
expect current_name("A>A", "A") == "LOOP: A → A"
expect current_name("A>B B>C C>A", "B") == "LOOP: B → C → A → B"
expect current_name("A>B B>C C>D D>C", "A") == "LOOP: C → D → C"
expect current_name("B>C C>B", "A") == "A"

fn names_under(links: Str, name: Str) -> Text {
  taxonomy = linked(links)
  taxonomy.with_synonyms(taxonomy.look_up(name)).map(id => taxonomy.spelling(id)).sorted().join(" ")
}

expect names_under("A>B", "A") == "A"
expect names_under("A>B B>C D>C", "C") == "A B C D"
expect names_under("A>A B>A", "A") == "A B"
expect names_under("A>B B>C C>D D>C", "D") == "A B C D"
expect names_under("A>B B>C C>D D>C", "B") == "A B"
