fn date(text: Str) -> SlipDate { SlipDate.parse(text) else panic("a test's dates are valid") }

fn sheet(barcode: Str) -> Specimen { Specimen { barcode, collector: "", locality: "" } }

fn with_names() -> Collection {
  var names = Taxonomy.new()
  for spelling in ["A", "B", "C"] { _ = names.add(spelling) }
  Collection.new(names)
}

// Enters determinations such as "A:2001-01-01" in order, and lists the history's names.
fn history_after(entered: Str) -> Text {
  var collection = with_names()
  specimen = collection.add_specimen(sheet("H1"))
  for word in entered.words() {
    _ = collection.determine(
      specimen,
      collection.taxonomy.look_up(word[..1]),
      "Ng",
      date(word[2..]),
    )
  }

  history = collection.history(specimen)
  expect collection.latest(specimen) == history.first()
  history.map(id => collection.taxonomy.spelling(collection.name_on(id))).join(" ")
}

expect history_after("") == ""
expect history_after("A:2001-01-01 B:1999-12-31 C:2000-06-15") == "A C B"
expect history_after("B:2001-01-01 C:2001-01-01 A:2001-01-01") == "A C B"
expect history_after("A:2001-01-01 B:2001-01-01 C:1850-01-01") == "B A C"
expect history_after("A:9999-12-31 B:0000-01-01 C:2027-01-01") == "A C B"

// A year or a month comes after all that ended before it, and before all that began after it.
expect history_after("A:1985-01-01 B:1984 C:1983-12-31") == "A B C"
expect history_after("A:1984-10-01 B:1984-09 C:1984-08-31") == "A B C"
expect history_after("A:9999 B:0000 C:2027-01") == "A C B"

test "a date that falls within another is the later one, in any order of entry" {
  (a, b, c) = ("A:1984-03-15", "B:1984-03", "C:1984")
  entered = each([a, b, c], [a, c, b], [b, a, c], [b, c, a], [c, a, b], [c, b, a])
  expect history_after(entered.join(" ")) == "A B C"
}

test "dates that begin on the same day tie, and the one entered last wins" {
  same_start = ["1984", "1984-01", "1984-01-01"]
  expect history_after("A:{each(same_start)} B:{each(same_start)} C:{each(same_start)}") == "C B A"
}

test "duplicates and determinations stay with their own specimen" {
  var collection = with_names()
  first = collection.add_specimen(sheet("H1"))
  second = collection.add_specimen(sheet("H2"))
  duplicate = collection.add_duplicate(first, Duplicate { institution: "K", barcode: "" })
  name = collection.taxonomy.look_up("A")
  determination = collection.determine(second, name, "Ng", date("2001-01-01"))

  expect collection.duplicates_of(first) == [duplicate] and collection.duplicates_of(second) == []
  expect collection.history(first) == [] and collection.history(second) == [determination]
  expect collection.current_name(first) is none
  expect collection.current_name(second) == :accepted(name)
}

test "a record needs the field that identifies it" {
  var collection = with_names()
  specimen = collection.add_specimen(sheet("H1"))
  name = collection.taxonomy.look_up("A")
  nowhere = Duplicate { institution: "", barcode: "K1" }

  expect collection.add_specimen(sheet(" h1")) fails Refusal.specimen_exists("h1", "H1")
  expect collection.add_specimen(sheet(" ")) fails Refusal.blank("barcode")
  expect collection.add_duplicate(specimen, nowhere) fails Refusal.blank("institution")
  expect collection.determine(specimen, name, "", date("2001-01-01")) fails Refusal.blank(
    "determiner"
  )
}

test "a determination that's added after some are withdrawn still wins a tie" {
  var collection = with_names()
  specimen = collection.add_specimen(sheet("H1"))
  name = collection.taxonomy.look_up("A")
  ids = ["Ng", "Ode", "Pym", "Roy"].map(
    who => collection.determine(specimen, name, who, date("2001-01-01"))
  )
  signature = Signature {
    date: Date { year: 2027, month: 1, day: 7 },
    corrected_by: "Ng",
    reason: "",
  }

  for id in ids[..2] { collection.correct(:determination(id), none, signature) }

  added = collection.determine(specimen, name, "Sen", date("2001-01-01"))
  expect collection.history(specimen) == [added, ids[3], ids[2]]
  expect collection.determinations_of(specimen) == [ids[2], ids[3], added]
  expect collection.correct(:gathering(specimen), none, signature) fails Refusal.not_correctable
}
