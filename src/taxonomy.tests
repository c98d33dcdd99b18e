test "a name is found whatever its case and spacing" {
  var taxonomy = Taxonomy.new()
  aster = taxonomy.add(" Aster  amellus ")
  expect taxonomy.spelling(aster) == "Aster amellus"
  expect taxonomy.find("aster AMELLUS") == aster and taxonomy.find("Aster") is none
}

test "a name can't be blank or added twice" {
  var taxonomy = Taxonomy.new()
  _ = taxonomy.add("Aster amellus")
  expect taxonomy.add("aster amellus") fails Refusal.name_exists("aster amellus")
  expect taxonomy.add("  ") fails Refusal.blank("name")
}
