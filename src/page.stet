// The list of specimens that the user is moving through.
import ./collection { DeterminationId, Collection, SpecimenId }
import ./taxonomy { NameId }

// `is_former` means that the specimen's latest determination is no longer under the page's name.
pub data Row { specimen: SpecimenId, is_former: Bool = false }

// A page with no name has every specimen.
pub data Page { name: NameId?, rows: Frozen<List<Row>>, selected: Size = 0 }

pub fn Page.new(records: Collection, name: NameId?) -> Page {
  require if name is some(chosen) { records.taxonomy.has(chosen) }
  claim terminates
  claim never panics
  claim result.name == name
  claim result.rows.all_distinct(row => row.specimen)
  claim every specimen: SpecimenId {
    result.rows.any(row => row.specimen == specimen) == belongs_on_page(records, specimen, name)
  }

  claim every row in result.rows {
    row.is_former == is_redetermined(records, row.specimen, name)
  }

  var rows = match name {
    some(chosen) => rows_under(records, chosen)
    none => records.specimens.by_id.ids().map(specimen => Row { specimen })
  }

  rows.sort_by(row => records.specimens.name_of(row.specimen)[..])
  Page { name, rows: Frozen.of(rows) }
}

// Whether the determination's name is this one, or a synonym whose chain passes through it.
spec fn is_under(records: Collection, determination: DeterminationId, name: NameId) -> Bool {
  records.name_determinations.owner_of(determination) is some(written)
    and records.taxonomy.leads_to(written, name)
}

spec fn belongs_on_page(records: Collection, specimen: SpecimenId, name: NameId?) -> Bool {
  chosen = name else return records.specimens.has(specimen)
  any determination: DeterminationId {
    records.specimen_determinations.owner_of(determination) == specimen
      and is_under(records, determination, chosen)
  }
}

spec fn is_redetermined(records: Collection, specimen: SpecimenId, name: NameId?) -> Bool {
  name is some(chosen)
    and records.latest(specimen) is some(latest)
    and not is_under(records, latest, chosen)
}

fn rows_under(records: Collection, name: NameId) -> List<Row> {
  require records.taxonomy.has(name)
  claim terminates
  claim never panics
  claim result.all_distinct(row => row.specimen)
  claim every specimen: SpecimenId {
    result.any(row => row.specimen == specimen) == belongs_on_page(records, specimen, name)
  }

  claim every row in result {
    row.is_former == is_redetermined(records, row.specimen, name)
  }

  names = records.taxonomy.with_synonyms(name)
  name_set = Set.of(names)
  records.determined_as(names).map(specimen => {
    latest = records.latest(specimen) else panic("it was found by one of its determinations")
    Row { specimen, is_former: not name_set.has(records.name_on(latest)) }
  })
}

// Returns the same page, with the same specimen selected, in a later reading of the collection.
// Returns none if its name has been deleted.
pub fn Page.carried_over(self, before: Collection, now: Collection) -> Page? {
  var carried = match @name {
    some(name) => Page.new(now, try now.taxonomy.find(before.taxonomy.spelling(name)))
    none => Page.new(now, none)
  }

  if @specimen() is some(specimen) { carried.select(now, before.specimens.at(specimen).barcode) }
  carried
}

// Moves to the specimen with this barcode, if it's on the page.
pub fn Page.select(edit self, records: Collection, barcode: Str) {
  wanted = records.find_specimen(barcode)
  if @rows.find_where(row => row.specimen == wanted) is some(at) { @selected = at }
}

pub fn Page.specimen(self) -> SpecimenId? { @rows.get(@selected)?.specimen }

pub fn Page.move(edit self, step: Int) {
  if 0 <= @selected + step < @rows.size { @selected += step }
}
