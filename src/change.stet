// What a user can do to the collection. A change is applied to the file as it is at that moment,
// which someone else may have changed, so it names records by spelling or barcode and not by id.
import time { Date }
import ./collection { Collection, Duplicate, Specimen }
import ./labels

pub type Change =
  | add_name(Text)
  | delete_name(Text)
  | sink(synonym: Text, target: Text)
  | reinstate(Text)
  | add_specimen(Specimen)
  | add_duplicate(of_barcode: Text, Duplicate)
  | determine(barcode: Text, name: Text, determiner: Text, date: Date)

pub fn apply(edit records: Collection, change: Change) {
  claim terminates
  claim never panics
  claim succeeds == is_allowed(old records, change)

  // A change that's refused leaves no trace.
  claim if fails { identical(records, old records) }

  match change {
    :add_name(spelling) => _ = records.add_name(spelling)
    :delete_name(spelling) => records.delete_name(records.taxonomy.look_up(spelling))
    :sink(synonym, target) =>
      records.sink(records.taxonomy.look_up(synonym), records.taxonomy.look_up(target))
    :reinstate(spelling) => records.reinstate(records.taxonomy.look_up(spelling))
    :add_specimen(specimen) => _ = records.add_specimen(specimen)
    :add_duplicate(barcode, sheet) =>
      _ = records.add_duplicate(records.look_up_specimen(barcode), sheet)
    :determine(barcode, name, determiner, date) => {
      specimen = records.look_up_specimen(barcode)
      _ = records.determine(specimen, records.taxonomy.look_up(name), determiner, date)
    }
  }
}

spec fn is_allowed(records: Collection, change: Change) -> Bool {
  names = records.taxonomy
  match change {
    :add_name(spelling) =>
      not labels.is_blank(spelling) and names.find(labels.tidy(spelling)) is none
    :delete_name(spelling) => names.find(spelling) is some(name) and not records.is_pointed_at(name)
    :sink(synonym, target) => names.find(synonym) is not none and names.find(target) is not none
    :reinstate(spelling) => names.find(spelling) is not none
    :add_specimen(typed) => not labels.is_blank(typed.barcode)
      and records.find_specimen(labels.tidy(typed.barcode)) is none
    :add_duplicate(barcode, typed) => records.find_specimen(barcode) is not none
      and not labels.is_blank(typed.institution)
      and not records.has_sheet(typed.tidied())
    :determine(barcode, name, determiner, _) => records.find_specimen(barcode) is not none
      and names.find(name) is not none
      and not labels.is_blank(determiner)
  }
}
