// The list of specimens that the user is moving through.
import ./collection { Collection, SpecimenId }
import ./taxonomy { NameId }

// `is_former` means that the specimen's latest determination is no longer under the page's name.
pub data Row { specimen: SpecimenId, is_former: Bool = false }

// A page with no name has every specimen.
pub data Page { name: NameId?, rows: Frozen<List<Row>>, selected: Size = 0 }

pub fn Page.new(records: Collection, name: NameId?) -> Page {
  var rows = match name {
    some(chosen) => rows_under(records, chosen)
    none => records.specimens.by_id.ids().map(specimen => Row { specimen })
  }

  rows.sort_by(row => records.specimens.name_of(row.specimen)[..])
  Page { name, rows: Frozen.of(rows) }
}

fn rows_under(records: Collection, name: NameId) -> List<Row> {
  names = records.taxonomy.with_synonyms(name)
  name_set = Set.of(names)
  records.determined_as(names).map(specimen => {
    latest = records.latest(specimen) else panic("it was found by one of its determinations")
    Row { specimen, is_former: not name_set.has(records.name_on(latest)) }
  })
}

// Returns the same page, with the same specimen selected, in a later reading of the collection.
// Returns none if its name has been deleted.
pub fn Page.carried_over(self, before: Collection, now: Collection) -> Page? {
  var carried = match @name {
    some(name) => Page.new(now, try now.taxonomy.find(before.taxonomy.spelling(name)))
    none => Page.new(now, none)
  }

  if @specimen() is some(specimen) { carried.select(now, before.specimens.at(specimen).barcode) }
  carried
}

// Moves to the specimen with this barcode, if it's on the page.
pub fn Page.select(edit self, records: Collection, barcode: Str) {
  wanted = records.find_specimen(barcode)
  if @rows.find_where(row => row.specimen == wanted) is some(at) { @selected = at }
}

pub fn Page.specimen(self) -> SpecimenId? { @rows.get(@selected)?.specimen }

pub fn Page.move(edit self, step: Int) {
  if 0 <= @selected + step < @rows.size { @selected += step }
}
