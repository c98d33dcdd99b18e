// Correcting and withdrawing entries. Each such change makes its note first, since that's the last
// step that can be refused.
part of collection

pub type EntryId = gathering(SpecimenId) | determination(DeterminationId) | duplicate(DuplicateId)

// Lists a specimen's gathering, its determinations in the order of entry, and its duplicates.
pub fn Collection.entries_of(self, specimen: SpecimenId) -> List<EntryId> {
  require @specimens.has(specimen)
  claim every entry: EntryId { result.has(entry) == (@specimen_of(entry) == specimen) }

  [EntryId.gathering(specimen)]
    + @determinations_of(specimen).map(id => EntryId.determination(id))
    + @duplicates_of(specimen).map(id => EntryId.duplicate(id))
}

pub fn Collection.specimen_of(self, entry: EntryId) -> SpecimenId? {
  match entry {
    :gathering(id) => if @specimens.has(id) { id } else { none }
    :determination(id) => @specimen_determinations.owner_of(id)
    :duplicate(id) => @specimen_duplicates.owner_of(id)
  }
}

// Returns what an entry says, or none if it has been withdrawn.
pub fn Collection.quote(self, entry: EntryId) -> Entry? {
  match entry {
    :gathering(id) => {
      specimen = try @specimens.get(id)
      :gathering(Gathering { collector: specimen.collector, locality: specimen.locality })
    }
    :determination(id) => {
      record = try @determinations.get(id)
      name = @taxonomy.spelling(@name_on(id))
      :determination(Determination { name, determiner: record.determiner, date: record.date })
    }
    :duplicate(id) => :duplicate(try @duplicates.get(id))
  }
}

pub fn Collection.dossier(self, specimen: SpecimenId) -> Dossier {
  require @specimens.has(specimen)
  claim result.entries.size == @entries_of(specimen).size
  claim every at, entry in @entries_of(specimen) { @quote(entry) == result.entries[at] }

  Dossier {
    barcode: @specimens.at(specimen).barcode,
    entries: @entries_of(specimen).map(entry => @quote(entry) else panic("it's listed")),
    notes: @notes_on(specimen),
  }
}

// Whether a note that `earlier` didn't have gives this entry as it was then, and as it is now.
pub spec fn Collection.has_note_since(self, earlier: Collection, entry: EntryId) -> Bool {
  any id: NoteId {
    not earlier.notes.has(id)
      and @specimen_notes.owner_of(id) == earlier.specimen_of(entry)
      and @notes.get(id) is some(note)
      and note.was == earlier.quote(entry)
      and note.became == @quote(entry)
  }
}

// Replaces an entry with what was typed, or withdraws it if that's none.
pub fn Collection.correct(edit self, entry: EntryId, typed: Entry?, signature: Signature) {
  require @specimen_of(entry) is not none
  claim succeeds == (old self).allows_correction(entry, typed, signature)
  claim if fails { identical(self, old self) }
  claim if succeeds { identical(@taxonomy, old @taxonomy) }
  claim if succeeds { @is_corrected_from(old self, entry, typed, signature) }

  match (entry, typed) {
    (:gathering(id), some(:gathering(gathering))) => @correct_gathering(id, gathering, signature)
    (:determination(id), some(:determination(determination))) =>
      @correct_determination(id, determination, signature)
    (:determination(id), none) => @withdraw_determination(id, signature)
    (:duplicate(id), some(:duplicate(sheet))) => @correct_duplicate(id, sheet, signature)
    (:duplicate(id), none) => @withdraw_duplicate(id, signature)
    else => fail Refusal.not_correctable
  }
}

pub spec fn Collection.allows_correction(
  self,
  entry: EntryId,
  typed: Entry?,
  signature: Signature,
) -> Bool {
  opaque
  @is_valid_for(entry, typed)
    and @as_recorded(typed) != @quote(entry)
    and not labels.is_blank(signature.corrected_by)
}

spec fn Collection.is_valid_for(self, entry: EntryId, typed: Entry?) -> Bool {
  match (entry, typed) {
    (:gathering(_), some(:gathering(_))) | (:determination(_) | :duplicate(_), none) => true
    (:determination(_), some(:determination(determination))) => @taxonomy.find(determination.name)
        is not none
      and not labels.is_blank(determination.determiner)
    (:duplicate(id), some(:duplicate(sheet))) =>
      not labels.is_blank(sheet.institution) and not @has_sheet(sheet.tidied(), besides: id)
    else => false
  }
}

// What was typed, with its spaces tidied and its name spelled as the list of names has it.
spec fn Collection.as_recorded(self, typed: Entry?) -> Entry? {
  entry = try typed
  :determination(determination) = entry else return entry.tidied()
  :determination(Determination {
    name: @taxonomy.spelling(try @taxonomy.find(determination.name)),
    determiner: labels.tidy(determination.determiner),
    date: determination.date,
  })
}

// The entry says what was typed, or is gone. There's one more note, and nothing else has changed.
pub spec fn Collection.is_corrected_from(
  self,
  was: Collection,
  entry: EntryId,
  typed: Entry?,
  signature: Signature,
) -> Bool {
  opaque
  @quote(entry) == was.as_recorded(typed)
    and @has_same_entries(was, besides: entry)
    and @has_one_more_note(was, entry, @quote(entry), signature)
}

spec fn Collection.has_same_entries(self, was: Collection, besides: EntryId) -> Bool {
  (every id: SpecimenId {
    besides == :gathering(id) or @specimens.get(id) == was.specimens.get(id)
  })
    and (every id: DeterminationId {
      besides == :determination(id) or @has_same_determination(was, id)
    })
    and every id: DuplicateId { besides == :duplicate(id) or @has_same_duplicate(was, id) }
}

spec fn Collection.has_one_more_note(
  self,
  was: Collection,
  entry: EntryId,
  became: Entry?,
  signature: Signature,
) -> Bool {
  any added: NoteId {
    not was.notes.has(added)
      and @notes.get(added) is some(note)
      and note.signature == signature.tidied()
      and note.was == was.quote(entry)
      and note.became == became
      and @specimen_notes.owner_of(added) == was.specimen_of(entry)
      and every id: NoteId { id == added or @has_same_note(was, id) }
  }
}

fn Collection.note_change(edit self, entry: EntryId, became: Entry?, signature: Signature) {
  require @specimen_of(entry) is not none
  claim fails == (became == (old self).quote(entry) or labels.is_blank(signature.corrected_by))
  claim if fails { identical(self, old self) }
  claim if succeeds { @has_one_more_note(old self, entry, became, signature) }

  specimen = @specimen_of(entry) else panic("only an entry that's there is changed")
  was = @quote(entry) else panic("it has a specimen")
  if became == was { fail Refusal.nothing_changed }
  @add_note(specimen, Note { signature, was, became })
}

fn Collection.correct_gathering(edit self, id: SpecimenId, typed: Gathering, signature: Signature) {
  require @specimens.has(id)
  claim succeeds == (old self).allows_correction(:gathering(id), Entry.gathering(typed), signature)
  claim if fails { identical(self, old self) }
  claim if succeeds {
    @is_corrected_from(old self, :gathering(id), Entry.gathering(typed), signature)
  }

  gathering = typed.tidied()
  @note_change(:gathering(id), :gathering(gathering), signature)
  edit specimen = @specimens.at(id)
  specimen.collector = gathering.collector
  specimen.locality = gathering.locality
}

fn Collection.correct_determination(
  edit self,
  id: DeterminationId,
  typed: Determination,
  signature: Signature,
) {
  require @determinations.has(id)
  claim succeeds
    == (old self).allows_correction(:determination(id), Entry.determination(typed), signature)
  claim if fails { identical(self, old self) }
  claim if succeeds {
    @is_corrected_from(old self, :determination(id), Entry.determination(typed), signature)
  }

  name = @taxonomy.look_up(typed.name)
  if labels.is_blank(typed.determiner) { fail Refusal.blank("determiner") }
  determiner = labels.tidy(typed.determiner)
  became = Determination { name: @taxonomy.spelling(name), determiner, date: typed.date }
  @note_change(:determination(id), :determination(became), signature)

  edit record = @determinations.at(id)
  record.determiner = determiner
  record.date = typed.date
  @name_determinations.put(name, id)
}

fn Collection.correct_duplicate(
  edit self,
  id: DuplicateId,
  typed: Duplicate,
  signature: Signature,
) {
  require @duplicates.has(id)
  claim succeeds == (old self).allows_correction(:duplicate(id), Entry.duplicate(typed), signature)
  claim if fails { identical(self, old self) }
  claim if succeeds {
    @is_corrected_from(old self, :duplicate(id), Entry.duplicate(typed), signature)
  }

  (sheet, sheet_key) = @checked_duplicate(typed, replacing: id)
  @note_change(:duplicate(id), :duplicate(sheet), signature)

  replaced = @duplicates.at(id)
  if replaced.has_barcode() { _ = @duplicates_by_key.swap_remove(key_of(replaced)) }
  prove every _, other in @duplicates_by_key { other != id }
  @duplicates.at(id) = sheet
  if sheet_key is some(key) { @duplicates_by_key[key] = id }
}

fn Collection.withdraw_determination(edit self, id: DeterminationId, signature: Signature) {
  require @determinations.has(id)
  claim succeeds == (old self).allows_correction(:determination(id), none, signature)
  claim if fails { identical(self, old self) }
  claim if succeeds {
    @is_corrected_from(old self, :determination(id), none, signature)
  }

  @note_change(:determination(id), none, signature)
  remove_in_order(edit @specimen_determinations, id)
  _ = @name_determinations.remove_member(id)
  _ = @determinations.remove(id)
}

fn Collection.withdraw_duplicate(edit self, id: DuplicateId, signature: Signature) {
  require @duplicates.has(id)
  claim succeeds == (old self).allows_correction(:duplicate(id), none, signature)
  claim if fails { identical(self, old self) }
  claim if succeeds {
    @is_corrected_from(old self, :duplicate(id), none, signature)
  }

  @note_change(:duplicate(id), none, signature)
  remove_in_order(edit @specimen_duplicates, id)
  withdrawn = @duplicates.remove(id) else panic("it's there")
  if withdrawn.has_barcode() { _ = @duplicates_by_key.swap_remove(key_of(withdrawn)) }
}

// `remove_member` alone would move the last member into the gap, and the file keeps this order.
fn remove_in_order<T>(edit groups: Groups<Specimen, T>, removed: Id<T>) {
  claim every id: Id<T> {
    groups.owner_of(id) == if id == removed { none } else { (old groups).owner_of(id) }
  }

  claim every each: SpecimenId {
    groups.members_of(each) == (old groups).members_of(each).filter(id => id != removed)
  }

  specimen = groups.owner_of(removed) else return
  members = groups.remove_owner(specimen)
  for done, member in members {
    invariant every id: Id<T> {
      groups.owner_of(id)
        == if id == removed or members[done..].has(id) { none } else { (old groups).owner_of(id) }
    }

    invariant groups.members_of(specimen) == members[..done].filter(id => id != removed)
    invariant every each: SpecimenId {
      each == specimen or groups.members_of(each) == (old groups).members_of(each)
    }

    if member != removed { groups.put(specimen, member) }
  }
}
