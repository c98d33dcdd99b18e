// Correcting and withdrawing entries. Each such change makes its note first, since that's the last
// step that can be refused.
part of collection

pub type EntryId = gathering(SpecimenId) | annotation(AnnotationId) | duplicate(DuplicateId)

// Lists a specimen's gathering, its annotations in the order of entry, and its duplicates.
pub fn Collection.entries_of(self, specimen: SpecimenId) -> List<EntryId> {
  [EntryId.gathering(specimen)]
    + @annotations_of(specimen).map(id => EntryId.annotation(id))
    + @duplicates_of(specimen).map(id => EntryId.duplicate(id))
}

pub fn Collection.specimen_of(self, entry: EntryId) -> SpecimenId? {
  match entry {
    :gathering(id) => if @specimens.has(id) { id } else { none }
    :annotation(id) => @specimen_annotations.owner_of(id)
    :duplicate(id) => @specimen_duplicates.owner_of(id)
  }
}

// Returns what an entry says, or none if it has been withdrawn.
pub fn Collection.quote(self, entry: EntryId) -> Entry? {
  match entry {
    :gathering(id) => {
      specimen = try @specimens.get(id)
      :gathering(Gathering { collector: specimen.collector, locality: specimen.locality })
    }
    :annotation(id) => {
      slip = try @annotations.get(id)
      name = @taxonomy.spelling(@name_on(id))
      :determination(Determination { name, determiner: slip.determiner, date: slip.date })
    }
    :duplicate(id) => :duplicate(try @duplicates.get(id))
  }
}

pub fn Collection.dossier(self, specimen: SpecimenId) -> Dossier {
  require @specimens.has(specimen)

  Dossier {
    barcode: @specimens.at(specimen).barcode,
    entries: @entries_of(specimen).map(entry => @quote(entry) else panic("it's listed")),
    notes: @notes_on(specimen),
  }
}

// Whether a note that `earlier` didn't have gives this entry as it was then, and as it is now.
pub spec fn Collection.has_note_since(self, earlier: Collection, entry: EntryId) -> Bool {
  any id: NoteId {
    not earlier.notes.has(id)
      and @specimen_notes.owner_of(id) == earlier.specimen_of(entry)
      and @notes.get(id) is some(note)
      and note.was == earlier.quote(entry)
      and note.became == @quote(entry)
  }
}

// Replaces an entry with what was typed, or withdraws it if that's none.
pub fn Collection.correct(edit self, entry: EntryId, typed: Entry?, signature: Signature) {
  require @specimen_of(entry) is not none

  match (entry, typed) {
    (:gathering(id), some(:gathering(gathering))) => @correct_gathering(id, gathering, signature)
    (:annotation(id), some(:determination(slip))) => @correct_annotation(id, slip, signature)
    (:annotation(id), none) => @withdraw_annotation(id, signature)
    (:duplicate(id), some(:duplicate(sheet))) => @correct_duplicate(id, sheet, signature)
    (:duplicate(id), none) => @withdraw_duplicate(id, signature)
    else => fail Refusal.not_correctable
  }
}

fn Collection.note_change(edit self, entry: EntryId, became: Entry?, signature: Signature) {
  specimen = @specimen_of(entry) else panic("only an entry that's there is changed")
  was = @quote(entry) else panic("it has a specimen")
  if became == was { fail Refusal.nothing_changed }
  @add_note(specimen, Note { signature, was, became })
}

fn Collection.correct_gathering(edit self, id: SpecimenId, typed: Gathering, signature: Signature) {
  require @specimens.has(id)

  gathering = typed.tidied()
  @note_change(:gathering(id), :gathering(gathering), signature)
  edit specimen = @specimens.at(id)
  specimen.collector = gathering.collector
  specimen.locality = gathering.locality
}

fn Collection.correct_annotation(
  edit self,
  id: AnnotationId,
  typed: Determination,
  signature: Signature,
) {
  require @annotations.has(id)

  name = @taxonomy.look_up(typed.name)
  if labels.is_blank(typed.determiner) { fail Refusal.blank("determiner") }
  determiner = labels.tidy(typed.determiner)
  became = Determination { name: @taxonomy.spelling(name), determiner, date: typed.date }
  @note_change(:annotation(id), :determination(became), signature)

  edit slip = @annotations.at(id)
  slip.determiner = determiner
  slip.date = typed.date
  @name_annotations.put(name, id)
}

fn Collection.correct_duplicate(
  edit self,
  id: DuplicateId,
  typed: Duplicate,
  signature: Signature,
) {
  require @duplicates.has(id)

  (sheet, sheet_key) = @checked_duplicate(typed, replacing: id)
  @note_change(:duplicate(id), :duplicate(sheet), signature)

  replaced = replace(edit @duplicates.at(id), sheet)
  if replaced.has_barcode() { _ = @duplicates_by_key.swap_remove(replaced.key()) }
  if sheet_key is some(key) { @duplicates_by_key[key] = id }
}

fn Collection.withdraw_annotation(edit self, id: AnnotationId, signature: Signature) {
  require @annotations.has(id)

  @note_change(:annotation(id), none, signature)
  remove_in_order(edit @specimen_annotations, id)
  _ = @name_annotations.remove_member(id)
  _ = @annotations.remove(id)
}

fn Collection.withdraw_duplicate(edit self, id: DuplicateId, signature: Signature) {
  require @duplicates.has(id)

  @note_change(:duplicate(id), none, signature)
  remove_in_order(edit @specimen_duplicates, id)
  withdrawn = @duplicates.remove(id) else panic("it's there")
  if withdrawn.has_barcode() { _ = @duplicates_by_key.swap_remove(withdrawn.key()) }
}

// `remove_member` alone would move the last member into the gap, and the file keeps this order.
fn remove_in_order<T>(edit groups: Groups<Specimen, T>, removed: Id<T>) {
  specimen = groups.owner_of(removed) else return
  for member in groups.remove_owner(specimen) {
    if member != removed { groups.put(specimen, member) }
  }
}
