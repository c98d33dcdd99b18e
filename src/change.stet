// What a user can do to the collection. A change is applied to the file as it is at that moment,
// which someone else may have changed, so it names records by spelling or barcode and not by id.
import ./collection { DeterminationId, Collection, DuplicateId, EntryId, Specimen, SpecimenId }
import ./dates { SlipDate }
import ./entries { Dossier, Duplicate, Entry, Signature }
import ./labels
import ./refusal { Refusal }
import ./taxonomy { NameId, Taxonomy }

pub type Change =
  | add_name(Text)
  | delete_name(SeenName)
  | sink(synonym: SeenName, target: Text)
  | reinstate(SeenName)
  | add_specimen(Specimen)
  | add_duplicate(of_barcode: Text, Duplicate)
  | determine(barcode: Text, name: Text, determiner: Text, date: SlipDate)
  // With no new entry, this withdraws the chosen one.
  | correct(SeenEntry, Entry?, Signature)

// The entry that the user chose, by its position in the specimen's record as they saw that. Two
// entries may say the same, so a change to one is refused unless the whole record is as it was.
pub data SeenEntry { dossier: Dossier, at: Size } where at < dossier.entries.size

pub fn SeenEntry.entry(self) -> Entry { @dossier.entries[@at] }

// A name and its link, as the user saw them. Links have no history, so a change that replaces or
// drops one is refused if that's no longer the one in the file.
pub data SeenName { spelling: Text, synonym_of: Text? = none }

pub fn SeenName.new(names: Taxonomy, name: NameId) -> SeenName {
  require names.has(name)

  SeenName {
    spelling: names.spelling(name),
    synonym_of: names.sunk_into(name).map(target => copy names.spelling(target)),
  }
}

pub fn apply(edit records: Collection, change: Change) {
  claim terminates
  claim never panics
  claim succeeds == is_allowed(old records, change)

  // A change that's refused leaves no trace.
  claim if fails { identical(records, old records) }

  // One that succeeds does what it asks for, and nothing else, to each kind of record.
  claim if succeeds {
    names_are_right((old records).taxonomy, records.taxonomy, change)
  }

  claim if succeeds {
    links_are_right((old records).taxonomy, records.taxonomy, change)
  }

  claim if succeeds and change is :correct(_, _, _) {
    correction_is_right(old records, records, change)
  }

  // Only a correction alters an entry or makes a note.
  spec is_other = change is not :correct(_, _, _)
  claim if succeeds and is_other { specimens_are_right(old records, records, change) }
  claim if succeeds and is_other { duplicates_are_right(old records, records, change) }
  claim if succeeds and is_other { determinations_are_right(old records, records, change) }
  claim if succeeds and is_other {
    identical(records.notes, (old records).notes)
      and identical(records.specimen_notes, (old records).specimen_notes)
  }

  match change {
    :add_name(spelling) => _ = records.add_name(spelling)
    :delete_name(seen) => records.delete_name(look_up_unchanged(records.taxonomy, seen))
    :sink(seen, target) =>
      records.sink(look_up_unchanged(records.taxonomy, seen), records.taxonomy.look_up(target))
    :reinstate(seen) => records.reinstate(look_up_unchanged(records.taxonomy, seen))
    :add_specimen(specimen) => _ = records.add_specimen(specimen)
    :add_duplicate(barcode, sheet) =>
      _ = records.add_duplicate(records.look_up_specimen(barcode), sheet)
    :determine(barcode, name, determiner, date) => {
      specimen = records.look_up_specimen(barcode)
      _ = records.determine(specimen, records.taxonomy.look_up(name), determiner, date)
      prove determinations_are_right(old records, records, change)
    }
    :correct(seen, typed, signature) =>
      records.correct(look_up_entry(records, seen), typed, signature)
  }
}

fn look_up_entry(records: Collection, seen: SeenEntry) -> EntryId {
  claim succeeds == (chosen_entry(records, seen) is not none)
  claim if succeeds {
    chosen_entry(records, seen) == result
      and records.specimen_of(result) is some(specimen)
      and records.find_specimen(seen.dossier.barcode) == specimen
      and records.quote(result) == seen.entry()
  }

  specimen = records.look_up_specimen(seen.dossier.barcode)
  now = records.dossier(specimen)
  if now != seen.dossier { fail Refusal.specimen_changed(now.barcode) }
  records.entries_of(specimen)[seen.at]
}

// The entry that the user chose, or none if its specimen is no longer just as they saw it.
spec fn chosen_entry(records: Collection, seen: SeenEntry) -> EntryId? {
  opaque
  specimen = try records.find_specimen(seen.dossier.barcode)
  if records.dossier(specimen) != seen.dossier { return none }
  records.entries_of(specimen).get(seen.at)
}

fn look_up_unchanged(names: Taxonomy, seen: SeenName) -> NameId {
  claim succeeds == is_as_seen(names, seen)
  claim if succeeds { names.find(seen.spelling) == result and names.has(result) }

  name = names.look_up(seen.spelling)
  now = SeenName.new(names, name)
  is_unchanged = now.synonym_of.map(target => labels.key(target))
    == seen.synonym_of.map(target => labels.key(target))
  if not is_unchanged { fail Refusal.link_changed(now.spelling, now.synonym_of) }
  name
}

spec fn is_as_seen(names: Taxonomy, seen: SeenName) -> Bool {
  name = names.find(seen.spelling) else return false
  match seen.synonym_of {
    some(spelling) => names.find(spelling) is some(target) and names.sunk_into(name) == target
    none => names.sunk_into(name) is none
  }
}

spec fn is_allowed(records: Collection, change: Change) -> Bool {
  names = records.taxonomy
  match change {
    :add_name(spelling) =>
      not labels.is_blank(spelling) and names.find(labels.tidy(spelling)) is none
    :delete_name(seen) => is_as_seen(names, seen)
      and names.find(seen.spelling) is some(name)
      and not records.is_pointed_at(name)
    :sink(seen, target) => is_as_seen(names, seen) and names.find(target) is not none
    :reinstate(seen) => is_as_seen(names, seen)
    :add_specimen(typed) => not labels.is_blank(typed.barcode)
      and records.find_specimen(labels.tidy(typed.barcode)) is none
    :add_duplicate(barcode, typed) => records.find_specimen(barcode) is not none
      and not labels.is_blank(typed.institution)
      and not records.has_sheet(typed.tidied(), besides: none)
    :determine(barcode, name, determiner, _) => records.find_specimen(barcode) is not none
      and names.find(name) is not none
      and not labels.is_blank(determiner)
    :correct(seen, typed, signature) => chosen_entry(records, seen) is some(entry)
      and records.allows_correction(entry, typed, signature)
  }
}

// The entry that was corrected is the one that the user saw and chose.
spec fn correction_is_right(was: Collection, now: Collection, change: Change) -> Bool {
  :correct(seen, typed, signature) = change else return false
  chosen_entry(was, seen) is some(entry)
    and was.specimen_of(entry) == was.find_specimen(seen.dossier.barcode)
    and was.quote(entry) == seen.entry()
    and now.is_corrected_from(was, entry, typed, signature)
}

// Each of these compares one kind of record before and after a change. Any change that it doesn't
// mention has to leave those records alone.

spec fn names_are_right(was: Taxonomy, now: Taxonomy, change: Change) -> Bool {
  match change {
    :add_name(spelling) => now.find(labels.tidy(spelling)) is some(added)
      and not was.has(added)
      and now.spelling(added) == labels.tidy(spelling)
      and every id: NameId { id == added or now.names.get(id) == was.names.get(id) }
    :delete_name(seen) => every id: NameId {
      now.names.get(id) == if id == was.find(seen.spelling) { none } else { was.names.get(id) }
    }
    else => identical(now.names, was.names)
  }
}

spec fn links_are_right(was: Taxonomy, now: Taxonomy, change: Change) -> Bool {
  every id: NameId {
    now.synonyms.owner_of(id) == match change {
      :sink(seen, target) if id == was.find(seen.spelling) => was.find(target)
      :reinstate(seen) | :delete_name(seen) if id == was.find(seen.spelling) => none
      else => was.synonyms.owner_of(id)
    }
  }
}

spec fn specimens_are_right(was: Collection, now: Collection, change: Change) -> Bool {
  :add_specimen(typed) = change else return identical(now.specimens, was.specimens)
  any added: SpecimenId {
    not was.specimens.has(added)
      and now.specimens.get(added) is some(specimen)
      and specimen.barcode == labels.tidy(typed.barcode)
      and specimen.collector == labels.tidy(typed.collector)
      and specimen.locality == labels.tidy(typed.locality)
      and every id: SpecimenId {
        id == added or now.specimens.get(id) == was.specimens.get(id)
      }
  }
}

spec fn duplicates_are_right(was: Collection, now: Collection, change: Change) -> Bool {
  :add_duplicate(barcode, typed) = change
    else return identical(now.duplicates, was.duplicates)
      and identical(now.specimen_duplicates, was.specimen_duplicates)

  any added: DuplicateId {
    not was.duplicates.has(added)
      and now.duplicates.get(added) is some(sheet)
      and sheet.institution == labels.tidy(typed.institution)
      and sheet.barcode == labels.tidy(typed.barcode)
      and now.specimen_duplicates.owner_of(added) == was.find_specimen(barcode)
      and every id: DuplicateId { id == added or now.has_same_duplicate(was, id) }
  }
}

spec fn determinations_are_right(was: Collection, now: Collection, change: Change) -> Bool {
  :determine(barcode, name, determiner, date) = change
    else return identical(now.determinations, was.determinations)
      and identical(now.specimen_determinations, was.specimen_determinations)
      and identical(now.name_determinations, was.name_determinations)

  any added: DeterminationId {
    not was.determinations.has(added)
      and now.determinations.get(added) is some(record)
      and record.determiner == labels.tidy(determiner)
      and record.date == date
      and now.specimen_determinations.owner_of(added) == was.find_specimen(barcode)
      and now.name_determinations.owner_of(added) == was.taxonomy.find(name)
      and (every id: DeterminationId { id == added or now.has_same_determination(was, id) })
      // It counts as entered last.
      and every id: DeterminationId {
        if was.determinations.get(id) is some(earlier) { earlier.serial < record.serial }
      }
  }
}
