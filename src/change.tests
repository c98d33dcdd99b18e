// Compares the collection with a plain model of SPEC.md, after each of a series of changes.
import json
import system { FakeDisk }
import time { Date }
import ./entries { Determination, Gathering }
import ./finder
import ./page { Page }
import ./storage

with Fs, Disk, FileInfo, FileControl = FakeDisk.new()

// With so few values, random steps often make chains, loops, ties and refusals.
type Taxon = a | b | c | d
type Sheet = h1 | h2

// A date as it's written. One with a higher `rank` begins later, and those with the same one tie.
table Dated   | written: Str | rank: Int {
  year_before | "2000"       | 0
  eve         | "2000-12-31" | 1
  year        | "2001"       | 2
  january     | "2001-01"    | 2
  new_year    | "2001-01-01" | 2
  next_day    | "2001-01-02" | 3
  february    | "2001-02"    | 4
}

fn Dated.parsed(self) -> SlipDate { SlipDate.parse(@written) else panic("it's a date") }

// What may be typed for a duplicate's institution or barcode, and how it's then recorded. Those
// with the same `meaning` differ only in case, spacing or invisible characters, and 0 is blank.
table Wording | typed: Str  | recorded: Str | meaning: Int {
  empty       | ""          | ""            | 0
  spaces      | " \u{a0}"   | ""            | 0
  plain       | "K 1"       | "K 1"         | 1
  untidy      | " k \t 1 "  | "k 1"         | 1
  unseen      | " \u{200b}" | "\u{200b}"    | 0
  pasted      | "K\u{ad} 1" | "K\u{ad} 1"   | 1
  run_on      | "K1"        | "K1"          | 2
  letter      | "K"         | "K"           | 3
  doubled     | "KK"        | "KK"          | 4
  digit       | "1"         | "1"           | 5
  ours        | "h1"        | "h1"          | 6
}

data Sent { sheet: Sheet, institution: Wording, barcode: Wording }

type Step =
  | add_name(Taxon)
  | delete_name(Taxon)
  | sink(Taxon, Taxon)
  | reinstate(Taxon)
  | add_specimen(Sheet)
  | add_duplicate(Sent)
  | determine(Sheet, Taxon, Dated)
  | correct_gathering(Sheet, collector: Wording, locality: Wording)
  // Each number picks one of the records that there are so far, whichever specimen has it.
  | correct_determination(u8, Taxon, Dated, keeps_determiner: Bool)
  | correct_duplicate(u8, institution: Wording, barcode: Wording)
  | withdraw_determination(u8)
  | withdraw_duplicate(u8)

// A step's position in the series serves as its determiner, or as who corrected an entry.
data ModelDetermination { sheet: Sheet, taxon: Taxon, date: Dated, step: Int, determiner: Int }

fn ModelDetermination.text(self) -> Text { "{@taxon.name} {@date.written} {@determiner}" }
fn Sent.text(self) -> Text { "{@institution.recorded}/{@barcode.recorded}" }

type Model {
  names: List<Taxon> = [],
  links: Map<Taxon, Taxon> = Map(),
  sheets: List<Sheet> = [],
  duplicates: List<Sent> = [],
  determinations: List<ModelDetermination> = [],
  gatherings: Map<Sheet, Text> = Map(),
  notes: List<(Sheet, Text)> = [],
}

fn Model.gathering(self, sheet: Sheet) -> Text { @gatherings.get(sheet) else "/" }

// Returns the specimen that a step corrects, and the entry's position among that specimen's.
fn Model.target(self, step: Step) -> (Sheet, Size)? {
  match step {
    :correct_gathering(sheet, _, _) if @sheets.has(sheet) => (sheet, 0)
    :correct_determination(pick, _, _, _) | :withdraw_determination(pick)
        if not @determinations.is_empty() => {
      at = pick % @determinations.size
      sheet = @determinations[at].sheet
      (sheet, 1 + @determinations[..at].count(each => each.sheet == sheet))
    }
    :correct_duplicate(pick, _, _) | :withdraw_duplicate(pick) if not @duplicates.is_empty() => {
      at = pick % @duplicates.size
      sheet = @duplicates[at].sheet
      (sheet, 1 + @history(sheet).size + @duplicates[..at].count(each => each.sheet == sheet))
    }
    else => none
  }
}

// Returns the earlier record of the same sheet, if there is one.
fn Model.earlier_record(self, sent: Sent) -> Sent? {
  if sent.barcode.meaning == 0 { return none }
  @duplicates.first_where(earlier => {
    earlier.institution.meaning == sent.institution.meaning
      and earlier.barcode.meaning == sent.barcode.meaning
  })
}

fn Model.allows(self, step: Step) -> Bool {
  match step {
    :add_name(taxon) => not @names.has(taxon)
    :delete_name(taxon) => @names.has(taxon)
      and not @links.values().has(taxon)
      and not @determinations.any(each => each.taxon == taxon)
    :sink(synonym, target) => @names.has(synonym) and @names.has(target)
    :reinstate(taxon) => @names.has(taxon)
    :add_specimen(sheet) => not @sheets.has(sheet)
    :add_duplicate(sent) =>
      @sheets.has(sent.sheet) and sent.institution.meaning != 0 and @earlier_record(sent) is none
    :determine(sheet, taxon, _) => @sheets.has(sheet) and @names.has(taxon)
    :correct_gathering(sheet, collector, locality) =>
      @gathering(sheet) != "{collector.recorded}/{locality.recorded}"
    :correct_determination(pick, taxon, date, keeps_determiner) => {
      was = @determinations[pick % @determinations.size]
      @names.has(taxon) and not (keeps_determiner and was.taxon == taxon and was.date == date)
    }
    :correct_duplicate(pick, institution, barcode) => {
      var others = copy self
      was = others.duplicates.remove(pick % @duplicates.size)
      sent = Sent { ..was, institution, barcode }
      others.allows(:add_duplicate(sent)) and sent.text() != was.text()
    }
    :withdraw_determination(_) | :withdraw_duplicate(_) => true
  }
}

fn Model.perform(edit self, step: Step, position: Int) {
  match step {
    :add_name(taxon) => @names.push(taxon)
    :delete_name(taxon) => {
      @names.retain(each => each != taxon)
      _ = @links.swap_remove(taxon)
    }
    :sink(synonym, target) => @links[synonym] = target
    :reinstate(taxon) => _ = @links.swap_remove(taxon)
    :add_specimen(sheet) => @sheets.push(sheet)
    :add_duplicate(sent) => @duplicates.push(sent)
    :determine(sheet, taxon, date) => @determinations.push(ModelDetermination {
      sheet,
      taxon,
      date,
      step: position,
      determiner: position,
    })
    :correct_gathering(sheet, collector, locality) => {
      became = "{collector.recorded}/{locality.recorded}"
      @notes.push((sheet, "{position}: {@gathering(sheet)} > {became}"))
      @gatherings[sheet] = became
    }
    :correct_determination(pick, taxon, date, keeps_determiner) => {
      at = pick % @determinations.size
      was = @determinations[at]
      determiner = if keeps_determiner { was.determiner } else { position }
      @determinations[at] = ModelDetermination { ..was, taxon, date, determiner }
      @notes.push((was.sheet, "{position}: {was.text()} > {@determinations[at].text()}"))
    }
    :correct_duplicate(pick, institution, barcode) => {
      at = pick % @duplicates.size
      was = @duplicates[at]
      @duplicates[at] = Sent { ..was, institution, barcode }
      @notes.push((was.sheet, "{position}: {was.text()} > {@duplicates[at].text()}"))
    }
    :withdraw_determination(pick) => {
      was = @determinations.remove(pick % @determinations.size)
      @notes.push((was.sheet, "{position}: {was.text()} > withdrawn"))
    }
    :withdraw_duplicate(pick) => {
      was = @duplicates.remove(pick % @duplicates.size)
      @notes.push((was.sheet, "{position}: {was.text()} > withdrawn"))
    }
  }
}

// Follows enough links to go round any loop twice.
fn Model.walk(self, start: Taxon) -> List<Taxon> {
  var walked: List<Taxon> = [start]
  while walked.size < 10 and @links.get(walked[walked.size - 1]) is some(next) { walked.push(next) }
  walked
}

fn Model.current_name(self, start: Taxon) -> Text {
  walked = @walk(start)
  if walked.size < 10 { return walked[walked.size - 1].name }
  var in_loop = List<Str>()
  for taxon in walked {
    if walked.count(each => each == taxon) > 1 { in_loop.push_unique(taxon.name) }
  }

  "LOOP: {in_loop.join(" → ")} → {in_loop[0]}"
}

fn Model.history(self, sheet: Sheet) -> List<ModelDetermination> {
  @determinations
    .filter(each => each.sheet == sheet)
    .sorted_by(each => (-each.date.rank, -each.step))
}

fn Model.seen(self, taxon: Taxon) -> SeenName {
  SeenName { spelling: taxon.name, synonym_of: @links.get(taxon).map(target => copy target.name) }
}

const today = Date { year: 2027, month: 1, day: 1 }

// Returns none if the step corrects an entry, and there isn't one to choose.
fn Model.as_change(self, step: Step, position: Int, shown: Collection) -> Change? {
  signature = Signature { date: today, corrected_by: " {position}", reason: "" }
  seen = @target(step).map(((sheet, at)) => {
    SeenEntry {
      dossier: shown.dossier(shown.find_specimen(sheet.name) else panic("it's there")),
      at,
    }
  })

  match step {
    :add_name(taxon) => :add_name(taxon.name)
    :delete_name(taxon) => :delete_name(@seen(taxon))
    :sink(synonym, target) => :sink(@seen(synonym), target.name)
    :reinstate(taxon) => :reinstate(@seen(taxon))
    :add_specimen(sheet) =>
      :add_specimen(Specimen { barcode: sheet.name, collector: "", locality: "" })
    :add_duplicate(sent) => :add_duplicate(sent.sheet.name, Duplicate {
      institution: sent.institution.typed,
      barcode: sent.barcode.typed,
    })
    :determine(sheet, taxon, date) =>
      :determine(sheet.name, taxon.name, "{position}", date.parsed())
    :correct_gathering(_, collector, locality) => {
      typed = Gathering { collector: collector.typed, locality: locality.typed }
      :correct(try seen, :gathering(typed), signature)
    }
    :correct_determination(pick, taxon, date, keeps_determiner) => {
      chosen = try seen
      was = @determinations[pick % @determinations.size]
      determiner = "{if keeps_determiner { was.determiner } else { position }} "
      name = taxon.name.upper_ascii()
      typed = Determination { name, determiner, date: date.parsed() }
      :correct(chosen, :determination(typed), signature)
    }
    :correct_duplicate(_, institution, barcode) => {
      typed = Duplicate { institution: institution.typed, barcode: barcode.typed }
      :correct(try seen, :duplicate(typed), signature)
    }
    :withdraw_determination(_) | :withdraw_duplicate(_) => :correct(try seen, none, signature)
  }
}

fn quoted(entry: Entry?) -> Text {
  match entry {
    some(:gathering(gathering)) => "{gathering.collector}/{gathering.locality}"
    some(:determination(determination)) =>
      "{determination.name} {determination.date} {determination.determiner}"
    some(:duplicate(sheet)) => "{sheet.institution}/{sheet.barcode}"
    none => "withdrawn"
  }
}

fn expect_same_names(records: Collection, model: Model) {
  names = records.taxonomy
  expect names.alphabetical().map(name => names.spelling(name))
    == model.names.map(taxon => taxon.name).sorted()
  for taxon in model.names {
    name = names.look_up(taxon.name)
    expect names.describe(names.resolve(name)) == model.current_name(taxon)

    listed = Page.new(records, name).rows
      .map(row => (records.specimens.at(row.specimen).barcode[..], row.is_former))
    expect listed == Sheet.all.filter_map(sheet => {
      is_under = model.history(sheet).map(each => model.walk(each.taxon).has(taxon))
      if is_under.has(true) { (sheet.name, not is_under[0]) } else { none }
    })
  }
}

fn expect_same_specimens(records: Collection, model: Model) {
  expect records.specimens.by_id.size() == model.sheets.size
  for sheet in model.sheets {
    specimen = records.look_up_specimen(sheet.name)
    duplicates = records.duplicates_of(specimen).map(id => records.duplicates.at(id))
    expect duplicates
      == model.duplicates.filter(sent => sent.sheet == sheet).map(sent => Duplicate {
        institution: sent.institution.recorded,
        barcode: sent.barcode.recorded,
      })

    history = records.history(specimen).map(id => {
      record = records.determinations.at(id)
      "{records.taxonomy.spelling(records.name_on(id))} {record.date} {record.determiner}"
    })

    expected = model.history(sheet)
    expect history == expected.map(each => each.text())

    current = records.current_name(specimen).map(found => records.taxonomy.describe(found))
    expect current == expected.first().map(latest => model.current_name(latest.taxon))

    recorded = records.specimens.at(specimen)
    expect "{recorded.collector}/{recorded.locality}" == model.gathering(sheet)
    notes = records.notes_on(specimen)
      .map(note => "{note.signature.corrected_by}: {quoted(note.was)} > {quoted(note.became)}")
    expect notes == model.notes.filter(note => note.0 == sheet).map(note => note.1)
  }
}

fn expect_same_finds(records: Collection, model: Model) {
  for wanted in Wording.all {
    own = model.sheets.filter(sheet => sheet.name == wanted.recorded)
    others = Sheet.all.filter(sheet => {
      wanted.meaning != 0
        and not own.has(sheet)
        and model.duplicates.any(
          sent => sent.sheet == sheet and sent.barcode.meaning == wanted.meaning
        )
    })

    found = finder.find(records, wanted.typed).map(id => records.specimens.at(id).barcode[..])
    expect found == (own + others).map(sheet => sheet.name)
  }
}

const first_steps: List<Step> = [:add_name(:c), :add_name(:a), :add_name(:b), :add_specimen(:h2)]

test "the collection and its file agree with the model" (steps: List<Step>) {
  check_series(first_steps + steps)
}

// Random steps seldom give one specimen enough entries for their order to matter.
test "they also agree when there are ties and duplicates to correct" (steps: List<Step>) {
  var full = first_steps + [:add_specimen(:h1)]
  for (taxon, date) in [(Taxon.a, Dated.new_year), (:b, :year), (:c, :new_year), (:a, :january)] {
    full.push(:determine(:h2, taxon, date))
  }

  for barcode in [Wording.plain, :empty, :ours, :digit] {
    full.push(:add_duplicate(Sent { sheet: :h2, institution: :letter, barcode }))
  }

  check_series(full + steps)
}

fn check_series(steps: [Step]) {
  var model = Model {}, shown = Collection.new()
  for position, step in steps {
    wanted = model.as_change(step, position, shown) else continue
    outcome = storage.save("plants.json", wanted, may_create: position == 0)
    expect (outcome.refusal is none) == model.allows(step)
    if model.allows(step) { model.perform(step, position) }
    expect_same_names(outcome.current, model)
    expect_same_specimens(outcome.current, model)
    expect_same_finds(outcome.current, model)
    shown = outcome.current
  }

  reloaded = storage.load("plants.json").current
  expect_same_names(reloaded, model)
  expect_same_specimens(reloaded, model)
}

// Writes the file as a person might, with each duplicate just as it was typed.
fn file_with(duplicates: [Sent]) -> Text {
  specimens = Sheet.all.map(sheet => {
    listed = duplicates.filter(sent => sent.sheet == sheet).map(sent => {
      institution = json.encode(sent.institution.typed)
      "\{\"institution\": {institution}, \"barcode\": {json.encode(sent.barcode.typed)}}"
    })

    "\{\"barcode\": \"{sheet.name}\", \"duplicates\": [{listed.join(", ")}]}"
  })

  "\{\"specimens\": [{specimens.join(", ")}]}"
}

// Random steps seldom name one sheet twice, so this tries every pair.
test "a second duplicate, typed or in the file, is refused just when it's the same sheet" {
  named = Wording.all.filter(wording => wording.meaning != 0)
  first = Sent { sheet: :h1, institution: each(named), barcode: each(Wording.all) }
  for sheet in Sheet.all {
    for institution in named {
      for barcode in Wording.all { check_pair(first, Sent { sheet, institution, barcode }) }
    }
  }
}

fn check_pair(first: Sent, second: Sent) {
  Fs.files["typed.json"] = file_with([first]).into_bytes()
  Fs.files["edited.json"] = file_with([first, second]).into_bytes()
  var model = Model { sheets: Sheet.all, duplicates: [first] }
  wanted = model.as_change(:add_duplicate(second), 0, Collection.new()) else panic("it only adds")
  outcome = storage.save("typed.json", wanted)

  if model.earlier_record(second) is none {
    model.perform(:add_duplicate(second), 0)
    expect outcome.refusal is none
    expect_same_specimens(storage.load("edited.json").current, model)
  } else {
    reason = "{first.institution.recorded} ({first.barcode.recorded}) is already a duplicate of h1."
    expect outcome.refusal.map(refusal => "{refusal}") == reason
    again = "{second.institution.recorded} ({second.barcode.recorded})"
    hint = if again.contains("\u{ad}") { " It's also written as {again}." } else { "" }
    spelled_out = "{reason}{hint}".replace("\u{ad}", "<U+00AD>")
    expect storage.load("edited.json") fails storage.Damaged {
      reason: "In specimen \"{second.sheet.name}\": {spelled_out}",
    }
  }

  expect_same_specimens(storage.load("typed.json").current, model)
}
