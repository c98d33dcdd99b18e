import system { FakeDisk }
import tasks

with Fs, Disk, FileInfo, FileControl = FakeDisk.new()

const compact = `{"names":[{"name":"A","synonym_of":"B"},{"name":"B"},{"name":"C"}],"specimens":[`
  + `{"barcode":"H1","collector":"Ng 12","locality":"Kent",`
  + `"duplicates":[{"institution":"K","barcode":"K1"},{"institution":"NY","barcode":""}],`
  + `"determinations":[{"name":"C","determiner":"Ng","date":"2001-01-01"},`
  + `{"name":"A","determiner":"Ode","date":"2001-01-01"},`
  + `{"name":"C","determiner":"Pym","date":"1990-01-01"}]}]}`

test "what's read is written back the same" {
  expect encode(decode(compact)) == json.pretty(compact) + "\n"
}

// Its notes quote a name that's gone, and a sheet that's still recorded.
const corrected = compact.trim_suffix("}]}")
  + `,"corrections":[{"date":"2027-01-07","corrected_by":"A. Ng","reason":"misread",`
  + `"was":{"determination":{"name":"Gone","determiner":"Pim","date":"2019-05-05"}},`
  + `"became":{"determination":{"name":"C","determiner":"Pym","date":"1990-01-01"}}},`
  + `{"date":"2026-12-31","corrected_by":"Bo","reason":"",`
  + `"was":{"duplicate":{"institution":"K","barcode":"K1"}}},`
  + `{"date":"2027-01-08","corrected_by":"Bo","reason":"",`
  + `"was":{"gathering":{"collector":"","locality":"Kant"}},`
  + `"became":{"gathering":{"collector":"Ng 12","locality":"Kent"}}}]}]}`

test "notes are written back the same and in the same order, with their spaces tidied" {
  written = json.pretty(corrected) + "\n"
  expect encode(decode(corrected)) == written
  word = each("A. Ng", "misread", "Gone", "Pim", "Pym", "Kant", "Ng 12", "K1")
  expect encode(decode(corrected.replace(word, "  {word} "))) == written
}

expect complaint(corrected.replace("A. Ng", " "))
  == `In specimen "H1": The name in "Corrected by" can't be blank.`

test "an unknown field in a note is refused, and named" {
  known = each(`"reason":`, `"name":"Gone"`, `"locality":"Kant"`, `"duplicate":`, `"gathering":`)
  reason = complaint(corrected.replace(known, `"page":"3",` + known))
  expect reason.contains("specimens[0].corrections[") and reason.contains("page")
}

test "a note with a field that's written twice is refused" {
  (extra, known) = each(
    (`"corrections":[],`, `"corrections":`),
    (`"reason":"",`, `"reason":`),
    (`"was":{"gathering":{}},`, `"was":`),
    (`"gathering":{},`, `"gathering":`),
    (`"gathering":{},`, `"duplicate":`),
  )

  expect complaint(corrected.replace(known, extra + known)) != "accepted"
}

// Each date that's a determination's, and where it is in `corrected`.
const determination_dates = [
  (`"Ode","date":"2001-01-01"`, "specimens[0].determinations[1].date"),
  (`"Pim","date":"2019-05-05"`, "specimens[0].corrections[0].was.determination.date"),
  (`"Pym","date":"1990-01-01"}}`, "specimens[0].corrections[0].became.determination.date"),
]

fn with_date(known: Str, value: Str) -> Text {
  at = known.find_bytes(`"date":`) else panic("it has a date")
  corrected.replace(known, known.replace(known[at..at + 19], "\"date\":{value}"))
}

test "a year or a month is written back as it was, in a determination or a note's quotation" {
  edited =
    with_date(each(determination_dates).0, each(`"1984"`, `"0984"`, `"1984-01"`, `"1911-09"`))
  expect edited != corrected and encode(decode(edited)) == json.pretty(edited) + "\n"
}

test "a date in any other form is refused, with its place" {
  (known, place) = each(determination_dates)
  text = each("", "84", "19845", " 1984", "1984-", "1979-8", "1979-13", "1984-09-00", "Sept 1984")
  expect complaint(with_date(known, "\"{text}\""))
    == "\"{place}\": must be a real date, written as YYYY, YYYY-MM or YYYY-MM-DD"
}

test "a date that isn't text is refused, with its place" {
  (known, place) = each(determination_dates)
  expect complaint(with_date(known, each("1984", "null", `{"year":1984}`))).contains(place)
}

test "a note's own date has to be a whole one" {
  expect complaint(corrected.replace("2026-12-31", each("2026", "2026-12")))
    .contains("specimens[0].corrections[1].date")
}

test "a tie goes to the determination that's listed later" {
  loaded = decode(compact)
  specimen = loaded.find_specimen("H1") else panic("it's in the file")
  expect loaded.current_name(specimen) == :accepted(loaded.taxonomy.look_up("B"))
}

fn complaint(contents: Str) -> Text {
  _ = decode(contents) catch damaged { return damaged.reason }
  "accepted"
}

test "a file whose records don't fit together is refused, with the place" {
  expect complaint(`{"names": [{"name": "A", "synonym_of": "B"}]}`)
    == "In the names: There's no name B."
  expect complaint(`{"names": [{"name": "A"}, {"name": "a"}]}`)
    == "In the names: There's already a name a."
  expect complaint(compact.replace(`,{"name":"C"}`, "")) == `In specimen "H1": There's no name C.`
  expect complaint(`{"specimens": [{"barcode": "H1"}, {"barcode": "h1"}]}`)
    == `In specimen "h1": There's already a specimen h1.`
  expect complaint(compact.replace("1990-01-01", "1990-02-30")).contains("determinations[2].date")
}

test "the message for a repeat spells out the invisible characters in either half" {
  template = each(
    `{"names": [{"name": "FIRST"}, {"name": "SECOND"}]}`,
    `{"specimens": [{"barcode": "FIRST"}, {"barcode": "SECOND"}]}`,
    `{"specimens": [{"barcode": "H1", "duplicates": [{"institution": "FIRST", "barcode": "1"}, `
      + `{"institution": "SECOND", "barcode": "1"}]}]}`,
  )

  (first, second) = each(("A\u{ad}B", "AB"), ("AB", "\u{feff}AB"), ("A\u{ad}B", "\u{feff}AB"))
  reason = complaint(template.replace("FIRST", first).replace("SECOND", second))
  expect reason.contains("A<U+00AD>B") == (first != "AB")
  expect reason.contains("<U+FEFF>AB") == (second != "AB")
  expect not labels.has_invisible(reason)
}

test "a file is refused if a field that's needed has only invisible characters" {
  (known, field) =
    each((`"C"`, "name"), (`"H1"`, "barcode"), (`"NY"`, "institution"), (`"Ode"`, "determiner"))

  blank = "\"\u{200b} \u{2060}\""
  expect complaint(compact.replace(known, blank)).ends_with("The {field} can't be blank.")
}

// Saving would erase a field that this version doesn't know.
expect complaint(`{"names": [{"name": "A", "family": "Poaceae"}]}`).contains("isn't known")

test "an unknown field is refused in any kind of record" {
  known = each(`"specimens":`, `"collector":`, `"institution":`, `"determiner":`)
  expect complaint(compact.replace(known, `"note":"on loan",` + known)).contains("isn't known")
}

test "an unknown field is named as it's written, in any kind of record" {
  known = each(`"specimens":`, `"synonym_of":`, `"collector":`, `"institution":`, `"determiner":`)
  field = each("note", "Name", "det. by", "récolteur", `r\u00e9colteur`, `the \"type\"`, "草*")
  value = each("null", `"on loan"`, `{"to": ["K"]}`)
  expect complaint(compact.replace(known, "\"{field}\":{value},{known}"))
    .contains("{field}\": isn't known")
}

expect complaint("\{\"names\u{200b}\": []}").starts_with(`"names<U+200B>": isn't known`)

// Saving would keep only one of the two.
test "a field that's written twice is refused" {
  list = each(`"names":`, `"specimens":`, `"duplicates":`, `"determinations":`)
  expect complaint(compact.replace(list, "{list}[],{list}")) != "accepted"
}

test "a file that has been cut short isn't taken for a smaller collection" {
  for size in 0..compact.size { expect complaint(compact[..size]) != "accepted" }
}

test "any file is either read or refused" (contents: List<u8>) {
  _ = decode(contents) catch _ { return }
}

// Everything that a collection records, gathered without the code that saves it.
data Contents {
  links: Map<Text, Text?> = Map(),
  specimens: List<Specimen> = [],
  duplicates: Map<Text, List<Duplicate>> = Map(),
  histories: Map<Text, List<(Text, Text, SlipDate)>> = Map(),
  notes: Map<Text, List<Note>> = Map(),
}

fn contents_of(records: Collection) -> Contents {
  names = records.taxonomy
  var found = Contents { specimens: records.specimens.by_id.values }
  for name in names.names.by_id.ids() {
    found.links[names.spelling(name)] = names.sunk_into(name).map(id => copy names.spelling(id))
  }

  for specimen in records.specimens.by_id.ids() {
    barcode = records.specimens.at(specimen).barcode
    found.duplicates[barcode] =
      records.specimen_duplicates.members_of(specimen).map(id => copy records.duplicates.at(id))
    found.histories[barcode] = records.history(specimen).map(id => {
      record = records.determinations.at(id)
      (copy names.spelling(records.name_on(id)), copy record.determiner, record.date)
    })

    found.notes[barcode] =
      records.specimen_notes.members_of(specimen).map(id => copy records.notes.at(id))
  }

  found
}

fn expect_read_back(records: Collection) {
  expect contents_of(decode(encode(records))) == contents_of(records)
}

// Each number picks one of the records that there are so far.
type Addition =
  | name(Text)
  | link(u8, u8)
  | specimen(Specimen)
  | duplicate(u8, Duplicate)
  | determination(u8, u8, Text, SlipDate)
  | note(u8, Note)

fn add(edit records: Collection, addition: Addition) {
  names = records.taxonomy.names.by_id.ids()
  specimens = records.specimens.by_id.ids()
  match addition {
    :name(spelling) => _ = records.add_name(spelling)
    :link(synonym, target) => records.sink(names[synonym % names.size], names[target % names.size])
    :specimen(typed) => _ = records.add_specimen(typed)
    :duplicate(specimen, typed) =>
      _ = records.add_duplicate(specimens[specimen % specimens.size], typed)
    :determination(specimen, name, determiner, date) => _ = records.determine(
      specimens[specimen % specimens.size],
      names[name % names.size],
      determiner,
      date,
    )
    :note(specimen, typed) => records.add_note(specimens[specimen % specimens.size], Note {
      signature: typed.signature,
      was: typed.was.tidied(),
      became: typed.became.map(became => became.tidied()),
    })
  }
}

// Each save rewrites every record, so one that didn't read back would be lost or lock everyone out.
test "any text and any date are read back as they were saved" (additions: List<Addition>) {
  var records = decode(compact)
  for addition in additions {
    add(edit records, addition) catch Refusal(_) {}
  }

  expect_read_back(records)
}

test "long text, many duplicates and a long history of ties are read back whole" {
  var records = decode(compact)
  long = `"Loch" \ Núñez 草 `.repeat(500)
  add(edit records, :name(long))
  add(edit records, :specimen(Specimen { barcode: long, collector: long, locality: long }))
  for at in 0..300 {
    date = SlipDate.day(Date { year: 2000 + at % 3, month: 12, day: 31 })
    add(edit records, :duplicate(0, Duplicate { institution: "K", barcode: "X{at}" }))
    add(edit records, :determination(0, u8(at % 4), "Ng {at}", date))
  }

  expect_read_back(records)
}

test "a file is decoded again only if it isn't what was last read or saved" {
  var known = load("plants.json").version
  expect load_if_changed("plants.json", edit known) is none

  // The second save is refused.
  for _ in 0..2 {
    known = save("plants.json", :add_name("A"), may_create: true).version
    expect load_if_changed("plants.json", edit known) is none
  }

  _ = save("plants.json", :add_name("B"))
  expect load_if_changed("plants.json", edit known)?.taxonomy.find("B") is not none
  expect load_if_changed("plants.json", edit known) is none
}

test "a file that's damaged or gone is reported each time, until it's back" {
  Fs.write_file("plants.json", compact)
  var known = load("plants.json").version
  Fs.write_file("plants.json", "shopping list")
  for _ in 0..2 {
    expect load_if_changed("plants.json", edit known) fails Damaged { .. }
  }

  io.remove("plants.json")
  for _ in 0..2 {
    expect load_if_changed("plants.json", edit known) fails Vanished {}
  }

  Fs.write_file("plants.json", compact)
  expect load_if_changed("plants.json", edit known) is not none
}

test "a file that has been left alone for a while isn't even read" {
  Fs.write_file("plants.json", compact)
  var known = save("plants.json", :add_name("D")).version
  _ = tasks.sleep(time_to_settle + 1s)
  expect load_if_changed("plants.json", edit known) is none

  // Only the fake disk can change a file with no trace, and only a read would find this.
  Fs.files["plants.json"] = Fs.files["plants.json"].replace("H1", "H2")
  expect load_if_changed("plants.json", edit known) is none
}

test "a change that keeps the file's size and modification time is found, however soon it comes" {
  Fs.write_file("plants.json", compact)
  pause = each(0s, 1s, 1h)
  _ = tasks.sleep(pause)
  var known = load("plants.json").version

  modified = io.open("plants.json").stat().modified
  io.open_to_write("plants.json").write_at(0, compact.replace("H1", "H2"))
  file_details.set_times("plants.json", modified, modified)
  _ = tasks.sleep(each(0s, 1h))
  expect load_if_changed("plants.json", edit known)?.find_specimen("H2") is not none
}

test "a file that's replaced by a pipe is reported, and isn't waited for" {
  Fs.write_file("plants.json", compact)
  var known = load("plants.json").version
  io.remove("plants.json")
  file_details.make_pipe("plants.json", 0o600)
  expect load_if_changed("plants.json", edit known) fails io.Error { reason: :not_file, .. }
}

// The file used to have a Date there.
test "any whole date is read and written just as it used to be" (date: Date) {
  expect json.decode<SlipDate>(json.encode(date)) == :day(date)
  expect json.encode(SlipDate.day(date)) == json.encode(date)
}
