// Finds specimens by the barcode on one of their sheets, whether that's ours or a duplicate.
import ./collection { Collection, SpecimenId }
import ./labels

// A specimen's own barcode, and which of its sheets have the one that was looked for.
pub data Match { barcode: Text, sheets: Text }

// Lists the specimen whose own barcode this is, and then the others in their usual order.
pub fn find(records: Collection, barcode: Str) -> List<SpecimenId> {
  claim result.all_distinct(specimen => specimen)
  claim every specimen: SpecimenId {
    result.has(specimen)
      == (not labels.is_blank(barcode)
        and (records.find_specimen(barcode) == specimen
          or records.has_duplicate_with_barcode(specimen, barcode)))
  }

  claim if not result.is_empty() and records.find_specimen(barcode) is some(own) {
    result[0] == own
  }

  if labels.is_blank(barcode) { return [] }
  var others = records.with_duplicate_barcode(barcode)
  others.sort_by(specimen => records.specimens.name_of(specimen)[..])
  own = records.find_specimen(barcode) else return others
  [own] + others.filter(specimen => specimen != own)
}

pub fn Match.new(records: Collection, specimen: SpecimenId, barcode: Str) -> Match {
  var sheets = List<Text>()
  if records.find_specimen(barcode) == specimen { sheets.push("our own sheet") }
  for id in records.duplicates_of(specimen) {
    sheet = records.duplicates.at(id)
    if labels.key(sheet.barcode) == labels.key(barcode) { sheets.push(sheet.label()) }
  }

  Match { barcode: records.specimens.at(specimen).barcode, sheets: sheets.join(", ") }
}
