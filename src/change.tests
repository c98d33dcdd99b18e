// Compares the collection with a plain model of SPEC.md, after each of a series of changes.
import system { FakeDisk }
import ./page { Page }
import ./storage

// With so few values, random steps often make chains, loops, ties and refusals.
type Taxon = a | b | c | d
type Sheet = h1 | h2
type Year = Int where 2000 <= it <= 2002

type Step =
  | add_name(Taxon)
  | delete_name(Taxon)
  | sink(Taxon, Taxon)
  | reinstate(Taxon)
  | add_specimen(Sheet)
  | add_duplicate(Sheet)
  | determine(Sheet, Taxon, Year)

// A step's position in the series serves as its determiner or institution.
data Determination { sheet: Sheet, taxon: Taxon, year: Year, step: Int }

type Model {
  names: List<Taxon> = [],
  links: Map<Taxon, Taxon> = Map(),
  sheets: List<Sheet> = [],
  duplicates: List<(Sheet, Int)> = [],
  determinations: List<Determination> = [],
}

fn Model.allows(self, step: Step) -> Bool {
  match step {
    :add_name(taxon) => not @names.has(taxon)
    :delete_name(taxon) => @names.has(taxon)
      and not @links.values().has(taxon)
      and not @determinations.any(each => each.taxon == taxon)
    :sink(synonym, target) => @names.has(synonym) and @names.has(target)
    :reinstate(taxon) => @names.has(taxon)
    :add_specimen(sheet) => not @sheets.has(sheet)
    :add_duplicate(sheet) => @sheets.has(sheet)
    :determine(sheet, taxon, _) => @sheets.has(sheet) and @names.has(taxon)
  }
}

fn Model.perform(edit self, step: Step, position: Int) {
  match step {
    :add_name(taxon) => @names.push(taxon)
    :delete_name(taxon) => {
      @names.retain(each => each != taxon)
      _ = @links.swap_remove(taxon)
    }
    :sink(synonym, target) => @links[synonym] = target
    :reinstate(taxon) => _ = @links.swap_remove(taxon)
    :add_specimen(sheet) => @sheets.push(sheet)
    :add_duplicate(sheet) => @duplicates.push((sheet, position))
    :determine(sheet, taxon, year) =>
      @determinations.push(Determination { sheet, taxon, year, step: position })
  }
}

// Follows enough links to go round any loop twice.
fn Model.walk(self, start: Taxon) -> List<Taxon> {
  var walked: List<Taxon> = [start]
  while walked.size < 10 and @links.get(walked[walked.size - 1]) is some(next) { walked.push(next) }
  walked
}

fn Model.current_name(self, start: Taxon) -> Text {
  walked = @walk(start)
  if walked.size < 10 { return walked[walked.size - 1].name }
  var in_loop = List<Str>()
  for taxon in walked {
    if walked.count(each => each == taxon) > 1 { in_loop.push_unique(taxon.name) }
  }

  "LOOP: {in_loop.join(" → ")} → {in_loop[0]}"
}

fn Model.history(self, sheet: Sheet) -> List<Determination> {
  @determinations.filter(each => each.sheet == sheet).sorted_by(each => (-each.year, -each.step))
}

fn as_change(step: Step, position: Int) -> Change {
  match step {
    :add_name(taxon) => :add_name(taxon.name)
    :delete_name(taxon) => :delete_name(taxon.name)
    :sink(synonym, target) => :sink(synonym.name, target.name)
    :reinstate(taxon) => :reinstate(taxon.name)
    :add_specimen(sheet) =>
      :add_specimen(Specimen { barcode: sheet.name, collector: "", locality: "" })
    :add_duplicate(sheet) =>
      :add_duplicate(sheet.name, Duplicate { institution: "{position}", barcode: "" })
    :determine(sheet, taxon, year) =>
      :determine(sheet.name, taxon.name, "{position}", Date { year, month: 1, day: 1 })
  }
}

fn expect_same_names(records: Collection, model: Model) {
  names = records.taxonomy
  expect names.alphabetical().map(name => names.spelling(name))
    == model.names.map(taxon => taxon.name).sorted()
  for taxon in model.names {
    name = names.look_up(taxon.name)
    expect names.describe(names.resolve(name)) == model.current_name(taxon)

    listed = Page.new(records, name).rows
      .map(row => (records.specimens.at(row.specimen).barcode[..], row.is_former))
    expect listed == Sheet.all.filter_map(sheet => {
      is_under = model.history(sheet).map(each => model.walk(each.taxon).has(taxon))
      if is_under.has(true) { (sheet.name, not is_under[0]) } else { none }
    })
  }
}

fn expect_same_specimens(records: Collection, model: Model) {
  expect records.specimens.by_id.size() == model.sheets.size
  for sheet in model.sheets {
    specimen = records.look_up_specimen(sheet.name)
    sent_to = records.duplicates_of(specimen).map(id => records.duplicates.at(id).institution)
    expect sent_to == model.duplicates.filter(each => each.0 == sheet).map(each => "{each.1}")

    history = records.history(specimen).map(id => {
      slip = records.annotations.at(id)
      "{records.taxonomy.spelling(records.name_on(id))} {slip.date} {slip.determiner}"
    })

    expected = model.history(sheet)
    expect history == expected.map(each => "{each.taxon.name} {each.year}-01-01 {each.step}")

    current = records.current_name(specimen).map(found => records.taxonomy.describe(found))
    expect current == expected.first().map(latest => model.current_name(latest.taxon))
  }
}

const first_steps: List<Step> = [:add_name(:c), :add_name(:a), :add_name(:b), :add_specimen(:h2)]

test "the collection and its file agree with the model" (steps: List<Step>)
    with Fs, Disk, FileInfo, FileControl = FakeDisk.new() {
  var model = Model {}
  for position, step in first_steps + steps {
    outcome = storage.save("plants.json", as_change(step, position))
    expect (outcome.refusal is none) == model.allows(step)
    if model.allows(step) { model.perform(step, position) }
    expect_same_names(outcome.current, model)
    expect_same_specimens(outcome.current, model)
  }

  reloaded = storage.load("plants.json")
  expect_same_names(reloaded, model)
  expect_same_specimens(reloaded, model)
}
