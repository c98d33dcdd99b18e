// The specimens, with their duplicates, determinations and notes, and the links between them.
part corrections

import idmap { Groups, Id, IdMap, NamedIdMap }
import time { Date }
import ./dates { SlipDate }
import ./entries { Determination, Dossier, Duplicate, Entry, Gathering, Note, Signature }
import ./labels
import ./refusal { Refusal }
import ./taxonomy { Name, NameId, Resolution, Taxonomy }

pub data Specimen { barcode: Text, collector: Text, locality: Text }

// What identifies a sheet, however it was typed.
data SheetKey { institution: Text, barcode: Text }

fn key_of(sheet: Duplicate) -> SheetKey {
  SheetKey { institution: labels.key(sheet.institution), barcode: labels.key(sheet.barcode) }
}

// A determination as the collection keeps it, with links to its specimen and its name. Of two, the
// one that was entered later has the higher `serial`. An entries.Determination is what one says.
pub data DeterminationRecord { determiner: Text, date: SlipDate, serial: Size }

pub type SpecimenId = Id<Specimen>
pub type DuplicateId = Id<Duplicate>
pub type DeterminationId = Id<DeterminationRecord>
pub type NoteId = Id<Note>

pub type Collection {
  pub readonly taxonomy: Taxonomy = Taxonomy.new(),
  pub readonly specimens: NamedIdMap<Text, Specimen> = NamedIdMap.new(),
  pub readonly duplicates: IdMap<Duplicate> = IdMap.new(),
  pub readonly determinations: IdMap<DeterminationRecord> = IdMap.new(),
  pub readonly notes: IdMap<Note> = IdMap.new(),
  pub readonly specimen_duplicates: Groups<Specimen, Duplicate> = Groups.new(),
  pub readonly specimen_determinations: Groups<Specimen, DeterminationRecord> = Groups.new(),
  pub readonly specimen_notes: Groups<Specimen, Note> = Groups.new(),
  pub readonly name_determinations: Groups<Name, DeterminationRecord> = Groups.new(),
  duplicates_by_key: Map<SheetKey, DuplicateId> = Map(),
}
  // Every link finds the records at both of its ends.
  claim @specimen_duplicates.joins(@specimens.by_id, @duplicates)
  claim @specimen_determinations.joins(@specimens.by_id, @determinations)
  claim @specimen_notes.joins(@specimens.by_id, @notes)
  claim @name_determinations.joins(@taxonomy.names.by_id, @determinations)

  // Each specimen is filed under its own barcode and no other, so no two have the same one.
  claim every key: Text, id: SpecimenId {
    (@specimens.find(key) == id)
      == (@specimens.get(id) is some(specimen) and labels.key(specimen.barcode) == key)
  }

  // A member of a group has at most one owner, so these make it exactly one.
  claim every id: DuplicateId {
    if @duplicates.has(id) { @specimen_duplicates.owner_of(id) is not none }
  }
  claim every id: DeterminationId {
    if @determinations.has(id) {
      @specimen_determinations.owner_of(id) is not none
        and @name_determinations.owner_of(id) is not none
    }
  }
  claim every id: NoteId {
    if @notes.has(id) { @specimen_notes.owner_of(id) is not none }
  }

  // No sheet is recorded twice, so each real sheet has exactly one specimen too.
  claim every a: DuplicateId, b: DuplicateId {
    if @duplicates.has(a) and @duplicates.has(b) and a != b {
      not is_same_sheet(@duplicates.at(a), @duplicates.at(b))
    }
  }

  // The index has each duplicate that has a barcode, and nothing else.
  claim every id: DuplicateId {
    if @duplicates.has(id) and @duplicates.at(id).has_barcode() {
      @duplicates_by_key.get(key_of(@duplicates.at(id))) == id
    }
  }
  claim every key, id in @duplicates_by_key {
    @duplicates.get(id) is some(sheet)
      and not labels.is_blank(sheet.barcode)
      and labels.key(sheet.institution) == key.institution
      and labels.key(sheet.barcode) == key.barcode
  }

  // The next serial number is higher than any that's in use.
  claim every id: DeterminationId {
    if @determinations.get(id) is some(determination) {
      determination.serial < @determinations.size() + @notes.size()
    }
  }

  // No two determinations have the same serial number, so every tie of dates is settled.
  claim every a: DeterminationId, b: DeterminationId {
    if @determinations.has(a) and @determinations.has(b) and a != b {
      @determinations.at(a).serial != @determinations.at(b).serial
    }
  }

  // The file has no serial numbers. It lists a specimen's determinations in this order instead.
  claim every specimen: SpecimenId {
    listed = @specimen_determinations.members_of(specimen)
    every j in 0..listed.size {
      every i in 0..j {
        @determinations.at(listed[i]).serial < @determinations.at(listed[j]).serial
      }
    }
  }

  // History is never rewritten without a trace: a determination keeps its contents and its name,
  // unless a new note quotes it. Even then, it keeps its specimen and its place in the order.
  claim every method {
    every id: DeterminationId {
      if (old self).determinations.has(id) {
        @has_same_determination(old self, id) or @has_note_since(old self, :determination(id))
      }
    }
  }
  claim every method {
    every id: DeterminationId {
      if (old self).determinations.has(id) and @determinations.has(id) {
        @specimen_determinations.owner_of(id) == (old self).specimen_determinations.owner_of(id)
          and @determinations.at(id).serial == (old self).determinations.at(id).serial
      }
    }
  }

  // Likewise a duplicate stays as it was recorded unless a new note quotes it, and never moves.
  claim every method {
    every id: DuplicateId {
      if (old self).duplicates.has(id) {
        @has_same_duplicate(old self, id) or @has_note_since(old self, :duplicate(id))
      }
    }
  }
  claim every method {
    every id: DuplicateId {
      if (old self).duplicates.has(id) and @duplicates.has(id) {
        @specimen_duplicates.owner_of(id) == (old self).specimen_duplicates.owner_of(id)
      }
    }
  }

  // So do a specimen's collector and locality.
  claim every method {
    every id: SpecimenId {
      if (old self).specimens.has(id) {
        @specimens.get(id) == (old self).specimens.get(id)
          or @has_note_since(old self, :gathering(id))
      }
    }
  }

  // A note is never changed, moved or removed.
  claim every method {
    every id: NoteId {
      if (old self).notes.has(id) { @has_same_note(old self, id) }
    }
  }

  // Those links are by id, so each id has to go on meaning the same specimen or spelling.
  claim every method {
    every id: SpecimenId {
      if (old self).specimens.has(id) {
        @specimens.has(id) and @specimens.at(id).barcode == (old self).specimens.at(id).barcode
      }
    }
  }
  claim every method {
    every id: NameId {
      if (old self).taxonomy.has(id) and @taxonomy.has(id) {
        @taxonomy.spelling(id) == (old self).taxonomy.spelling(id)
      }
    }
  }

pub spec fn Collection.has_same_determination(
  self,
  other: Collection,
  id: DeterminationId,
) -> Bool {
  @determinations.get(id) == other.determinations.get(id)
    and @specimen_determinations.owner_of(id) == other.specimen_determinations.owner_of(id)
    and @name_determinations.owner_of(id) == other.name_determinations.owner_of(id)
}

pub spec fn Collection.has_same_duplicate(self, other: Collection, id: DuplicateId) -> Bool {
  @duplicates.get(id) == other.duplicates.get(id)
    and @specimen_duplicates.owner_of(id) == other.specimen_duplicates.owner_of(id)
}

pub spec fn Collection.has_same_note(self, other: Collection, id: NoteId) -> Bool {
  @notes.get(id) == other.notes.get(id)
    and @specimen_notes.owner_of(id) == other.specimen_notes.owner_of(id)
}

// Duplicates without a barcode can't be told apart, so they never count as the same sheet.
spec fn is_same_sheet(a: Duplicate, b: Duplicate) -> Bool {
  not labels.is_blank(a.barcode)
    and not labels.is_blank(b.barcode)
    and labels.key(a.institution) == labels.key(b.institution)
    and labels.key(a.barcode) == labels.key(b.barcode)
}

pub fn Collection.new(take taxonomy: Taxonomy = Taxonomy.new()) -> Collection {
  Collection { taxonomy }
}

pub fn Collection.is_empty(self) -> Bool {
  @taxonomy.names.by_id.size() == 0 and @specimens.by_id.size() == 0
}

pub fn Collection.find_specimen(self, barcode: Str) -> SpecimenId? {
  claim every id: SpecimenId {
    (result == id)
      == (@specimens.has(id) and labels.key(@specimens.at(id).barcode) == labels.key(barcode))
  }

  @specimens.find(labels.key(barcode))
}

pub fn Collection.look_up_specimen(self, barcode: Str) -> SpecimenId {
  @find_specimen(barcode) else fail Refusal.no_such_specimen(barcode)
}

pub fn Collection.duplicates_of(self, specimen: SpecimenId) -> [DuplicateId] {
  @specimen_duplicates.members_of(specimen)
}

// Returns the specimens that have a duplicate with this barcode, at any institution.
pub fn Collection.with_duplicate_barcode(self, barcode: Str) -> List<SpecimenId> {
  claim result.all_distinct(specimen => specimen)
  claim every specimen: SpecimenId {
    result.has(specimen) == @has_duplicate_with_barcode(specimen, barcode)
  }

  wanted = labels.key(barcode)
  var found = Set<SpecimenId>()
  for key, id in @duplicates_by_key {
    invariant every specimen in found { @has_duplicate_with_barcode(specimen, barcode) }
    invariant every done, sheet in @duplicates_by_key {
      if not _rest.has(done) and done.barcode == wanted {
        @specimen_duplicates.owner_of(sheet) is some(owner) and found.has(owner)
      }
    }

    if key.barcode == wanted {
      found.add(@specimen_duplicates.owner_of(id) else panic("every duplicate has a specimen"))
    }
  }

  found.keys()
}

pub spec fn Collection.has_duplicate_with_barcode(
  self,
  specimen: SpecimenId,
  barcode: Str,
) -> Bool {
  any id: DuplicateId {
    @specimen_duplicates.owner_of(id) == specimen
      and @duplicates.get(id) is some(sheet)
      and not labels.is_blank(sheet.barcode)
      and labels.key(sheet.barcode) == labels.key(barcode)
  }
}

// Returns a specimen's determinations in the order that they were entered.
pub fn Collection.determinations_of(self, specimen: SpecimenId) -> [DeterminationId] {
  claim every id: DeterminationId {
    result.has(id) == (@specimen_determinations.owner_of(id) == specimen)
  }

  claim every id in result { @determinations.has(id) }

  @specimen_determinations.members_of(specimen)
}

// Returns a specimen's notes in the order that they were made.
pub fn Collection.notes_on(self, specimen: SpecimenId) -> List<Note> {
  @specimen_notes.members_of(specimen).map(id => copy @notes.at(id))
}

// Returns the name that the determiner wrote, which may since have been sunk.
pub fn Collection.name_on(self, determination: DeterminationId) -> NameId {
  @name_determinations.owner_of(determination) else panic("every determination has a name")
}

// Returns the specimens that have ever been determined as one of these names.
pub fn Collection.determined_as(self, names: [NameId]) -> List<SpecimenId> {
  claim terminates
  claim never panics
  claim result.all_distinct(specimen => specimen)
  claim every specimen: SpecimenId { result.has(specimen) == @was_determined_as(specimen, names) }

  var found = Set<SpecimenId>()
  for names_done, name in names {
    invariant every specimen: SpecimenId {
      found.has(specimen) == @was_determined_as(specimen, names[..names_done])
    }

    determinations = @name_determinations.members_of(name)
    for done, determination in determinations {
      invariant every specimen: SpecimenId {
        found.has(specimen)
          == (@was_determined_as(specimen, names[..names_done])
            or determinations[..done].any(
              each => @specimen_determinations.owner_of(each) == specimen
            ))
      }

      owner = @specimen_determinations.owner_of(determination)
      found.add(owner else panic("every determination has a specimen"))
    }
  }

  found.keys()
}

spec fn Collection.was_determined_as(self, specimen: SpecimenId, names: [NameId]) -> Bool {
  any determination: DeterminationId {
    @specimen_determinations.owner_of(determination) == specimen
      and @name_determinations.owner_of(determination) is some(name)
      and names.has(name)
  }
}

// A year or a month is put in order by when it begins.
spec fn is_no_later(a: DeterminationRecord, b: DeterminationRecord) -> Bool {
  (a_begins, b_begins) = (a.date.first_day(), b.date.first_day())
  a_begins < b_begins or (a_begins == b_begins and a.serial <= b.serial)
}

spec fn is_surely_older(a: DeterminationRecord, b: DeterminationRecord) -> Bool {
  every a_day: Date, b_day: Date {
    if a.date.includes(a_day) and b.date.includes(b_day) { a_day < b_day }
  }
}

spec fn Collection.is_latest(self, specimen: SpecimenId, latest: DeterminationId) -> Bool {
  @specimen_determinations.owner_of(latest) == specimen and every other: DeterminationId {
    if @specimen_determinations.owner_of(other) == specimen {
      is_no_later(@determinations.at(other), @determinations.at(latest))
    }
  }
}

fn Collection.recency(self, id: DeterminationId) -> (Date, Size) {
  require @determinations.has(id)

  determination = @determinations.at(id)
  (determination.date.first_day(), determination.serial)
}

// Returns a specimen's determinations, with the latest first.
pub fn Collection.history(self, specimen: SpecimenId) -> List<DeterminationId> {
  claim terminates
  claim never panics

  // It has each of the specimen's determinations, and no others.
  claim every id: DeterminationId {
    result.has(id) == (@specimen_determinations.owner_of(id) == specimen)
  }

  // Each is later than all that follow it, so none is listed twice.
  claim every j in 0..result.size {
    every i in 0..j {
      not is_no_later(@determinations.at(result[i]), @determinations.at(result[j]))
    }
  }

  // The one at the top is the one that sets the current name.
  claim result.first() == @latest(specimen)

  entered = @determinations_of(specimen)
  prove every i in 0..entered.size { @determinations.has(entered[i]) }
  oldest_first = entered.sorted_by(id => @recency(id))
  prove is_permutation(oldest_first, entered)
  prove every id: DeterminationId { oldest_first.has(id) == entered.has(id) }
  prove every id in oldest_first { @determinations.has(id) }
  oldest_first.reversed()
}

pub fn Collection.latest(self, specimen: SpecimenId) -> DeterminationId? {
  claim (result is none) == @determinations_of(specimen).is_empty()
  claim if result is some(latest) { @is_latest(specimen, latest) }

  // However little its date says, a determination that's surely older than another never sets the
  // name.
  claim if result is some(latest) {
    every other in @determinations_of(specimen) {
      not is_surely_older(@determinations.at(latest), @determinations.at(other))
    }
  }

  @determinations_of(specimen).max_by(id => @recency(id))
}

// Returns where the latest determination's name leads, or none if the specimen is undetermined.
pub fn Collection.current_name(self, specimen: SpecimenId) -> Resolution? {
  claim terminates
  claim never panics
  claim (result is none) == @determinations_of(specimen).is_empty()
  claim if result is some(current) {
    @latest(specimen) is some(latest)
      and @name_determinations.owner_of(latest) is some(written)
      and @taxonomy.resolves_to(written, current)
  }

  @taxonomy.resolve(@name_on(try @latest(specimen)))
}

pub fn Collection.add_name(edit self, spelling: Str) -> NameId { @taxonomy.add(spelling) }

pub fn Collection.sink(edit self, synonym: NameId, target: NameId) {
  @taxonomy.sink(synonym, target)
}

pub fn Collection.reinstate(edit self, name: NameId) { @taxonomy.reinstate(name) }

pub fn Collection.delete_name(edit self, name: NameId) {
  require @taxonomy.has(name)
  claim fails == (old self).is_pointed_at(name)
  claim if fails { identical(self, old self) } else { not @taxonomy.has(name) }

  count = @name_determinations.members_of(name).size
  if count > 0 { fail Refusal.name_has_determinations(count) }
  @taxonomy.delete(name)
}

pub spec fn Collection.is_pointed_at(self, name: NameId) -> Bool {
  (any determination: DeterminationId { @name_determinations.owner_of(determination) == name })
    or any synonym: NameId { @taxonomy.synonyms.owner_of(synonym) == name }
}

pub fn Collection.add_specimen(edit self, typed: Specimen) -> SpecimenId {
  claim succeeds
    == (not labels.is_blank(typed.barcode)
      and (old self).find_specimen(labels.tidy(typed.barcode)) is none)

  if labels.is_blank(typed.barcode) { fail Refusal.blank("barcode") }
  specimen = Specimen {
    barcode: labels.tidy(typed.barcode),
    collector: labels.tidy(typed.collector),
    locality: labels.tidy(typed.locality),
  }

  key = labels.key(specimen.barcode)
  if @specimens.find(key) is some(recorded) {
    fail Refusal.specimen_exists(specimen.barcode, @specimens.at(recorded).barcode)
  }

  @specimens.add(key, specimen) else panic("no specimen has this key")
}

pub fn Collection.add_duplicate(edit self, specimen: SpecimenId, typed: Duplicate) -> DuplicateId {
  require @specimens.has(specimen)
  claim fails
    == (labels.is_blank(typed.institution) or (old self).has_sheet(typed.tidied(), besides: none))
  claim if succeeds {
    @specimen_duplicates.owner_of(result) == specimen and @duplicates.at(result) == typed.tidied()
  }

  (sheet, sheet_key) = @checked_duplicate(typed, replacing: none)
  id = @duplicates.add(sheet)
  if sheet_key is some(key) { @duplicates_by_key[key] = id }
  @specimen_duplicates.put(specimen, id)
  id
}

// Returns a duplicate as it would be recorded, and its key if it has a barcode.
fn Collection.checked_duplicate(
  self,
  typed: Duplicate,
  replacing: DuplicateId?,
) -> (Duplicate, SheetKey?) {
  claim fails == (labels.is_blank(typed.institution) or @has_sheet(typed.tidied(), replacing))
  claim if succeeds {
    result.0 == typed.tidied() and (result.1 is none) == labels.is_blank(result.0.barcode)
  }

  claim if succeeds and result.1 is some(key) {
    key.institution == labels.key(result.0.institution)
      and key.barcode == labels.key(result.0.barcode)
      and (if @duplicates_by_key.get(key) is some(id) { id == replacing })
  }

  if labels.is_blank(typed.institution) { fail Refusal.blank("institution") }
  sheet = typed.tidied()
  if not sheet.has_barcode() { return (sheet, none) }

  key = key_of(sheet)
  if @duplicates_by_key.get(key) is some(recorded) and recorded != replacing {
    owner = @specimen_duplicates.owner_of(recorded) else panic("every duplicate has a specimen")
    barcode = @specimens.at(owner).barcode
    fail Refusal.duplicate_exists(@duplicates.at(recorded).label(), barcode, sheet.label())
  }

  (sheet, key)
}

pub spec fn Collection.has_sheet(self, sheet: Duplicate, besides: DuplicateId?) -> Bool {
  any id: DuplicateId {
    id != besides and @duplicates.has(id) and is_same_sheet(@duplicates.at(id), sheet)
  }
}

pub fn Collection.determine(
  edit self,
  specimen: SpecimenId,
  name: NameId,
  determiner: Str,
  date: SlipDate,
) -> DeterminationId {
  require @specimens.has(specimen) and @taxonomy.has(name)
  claim fails == labels.is_blank(determiner)
  claim if succeeds {
    not (old self).determinations.has(result)
      and @specimen_determinations.owner_of(result) == specimen
      and @name_determinations.owner_of(result) == name
      and @determinations.at(result).determiner == labels.tidy(determiner)
      and @determinations.at(result).date == date
      and every id: DeterminationId { id == result or @has_same_determination(old self, id) }
  }

  // It counts as entered after every other determination.
  claim if succeeds {
    every other: DeterminationId {
      if other != result and @determinations.get(other) is some(earlier) {
        earlier.serial < @determinations.at(result).serial
      }
    }
  }

  if labels.is_blank(determiner) { fail Refusal.blank("determiner") }

  // This sum never goes down, since a determination that's withdrawn leaves a note.
  serial = @determinations.size() + @notes.size()
  determination = DeterminationRecord { determiner: labels.tidy(determiner), date, serial }
  id = @determinations.add(determination)
  @specimen_determinations.put(specimen, id)
  @name_determinations.put(name, id)

  // It goes at the end of its specimen's list, and the other lists stay as they were.
  prove every each: SpecimenId {
    earlier = (old self).specimen_determinations.members_of(each)
    @specimen_determinations.members_of(each)
      == if each == specimen { earlier + [id] } else { earlier }
  }

  id
}

pub fn Collection.add_note(edit self, specimen: SpecimenId, note: Note) {
  require @specimens.has(specimen)

  if labels.is_blank(note.signature.corrected_by) { fail Refusal.blank("name in \"Corrected by\"") }
  id = @notes.add(Note { ..note, signature: note.signature.tidied() })
  @specimen_notes.put(specimen, id)
}
