// The collection's file. It's JSON that people can read and edit, so records refer to a name by its
// spelling, and whatever is read goes through the same checks as what's typed.
import file_details
import io
import json { Json }
import system { FileTime }
import time { Date }
import xxh
import ./change { Change }
import ./collection { Collection, Specimen, SpecimenId }
import ./dates { SlipDate }
import ./entries { Determination, Duplicate, Entry, Gathering, Note, Signature }
import ./labels
import ./refusal { Refusal }
import ./taxonomy { NameId, Taxonomy }

data SavedCollection { names: List<SavedName> = [], specimens: List<SavedSpecimen> = [] }
data SavedName { name: Text, synonym_of: Text? = none }

data SavedSpecimen {
  barcode: Text,
  collector: Text = "",
  locality: Text = "",
  duplicates: List<SavedDuplicate> = [],
  // These are in the order that they were entered, which is what settles a tie.
  determinations: List<SavedDetermination> = [],
  // These are in the order that they were made. Most specimens have none, and leave the field out.
  corrections: List<SavedNote>? = none,
}

data SavedDuplicate { institution: Text, barcode: Text = "" }
data SavedDetermination { name: Text, determiner: Text, date: SlipDate }
data SavedGathering { collector: Text = "", locality: Text = "" }

// An entry that was withdrawn has no `became`.
data SavedNote {
  date: Date,
  corrected_by: Text,
  reason: Text = "",
  was: SavedEntry,
  became: SavedEntry? = none,
}

type SavedEntry =
  | gathering(SavedGathering)
  | determination(SavedDetermination)
  | duplicate(SavedDuplicate)

SavedCollection is Json { is_saved = true }

// The file isn't a valid collection.
pub data Damaged { reason: Text }

pub Damaged is Shown {
  fn text(self) -> Text { "The file isn't a valid collection. {@reason}" }
}

// The file was there when it was last read.
pub data Vanished {}

pub Vanished is Shown {
  fn text(self) -> Text {
    "The file has been moved or deleted. Put it back, and try again."
  }
}

// What the file held when it was last read or saved. It has no checksum until there is a file.
pub type Version { checksum: u64? = none, damage: Damaged? = none, stamp: Stamp? = none }

fn Version.new(contents: [u8]) -> Version { Version { checksum: xxh.xxh64(contents) } }

// While this stays the same, so does the file, which then needn't be read. An editor or `cp -p` can
// keep a file's size and its modification time, but not the time when it `changed`.
data Stamp { device: Int, inode: Int, size: Int, modified: FileTime, changed: FileTime }

// A disk's clock may tick as seldom as every 2 seconds, and changes in one tick get the same time.
const time_to_settle = 3s

// Returns none if the file changed so lately that the next change might not show in its stamp.
fn Stamp.of(file: io.File) -> Stamp? {
  settled = FileTime.of(Clock.now() - time_to_settle)
  now = file_details.metadata_of(file)
  if now.changed > settled { return none }
  Stamp {
    device: now.device,
    inode: now.inode,
    size: now.size,
    modified: now.modified,
    changed: now.changed,
  }
}

// `current` is what the file now holds, with any changes that others have made.
pub data Outcome { current: Collection, version: Version, refusal: Refusal? = none }

// A file that doesn't exist yet is an empty collection.
pub fn load(path: Path) -> Outcome {
  var version = Version {}
  current = load_if_changed(path, edit version) else Collection.new()
  Outcome { current, version }
}

// Returns none if the file is as `known` says, and otherwise brings that up to date. A save
// replaces the file whole, so this needn't wait for one.
pub fn load_if_changed(path: Path, edit known: Version) -> Collection? {
  claim never uses files except [files.read]

  // A pipe can be read only once, and a second read would hang.
  is_first = known.checksum is none
  file = (if is_first {
    io.open(path)
  } else {
    file_details.open_regular_file(path)
  }) catch io.Error { reason: :missing, .. } {
    if is_first { return none }
    fail Vanished {}
  }

  // The stamp is taken before the read, so that a change in between is found the next time.
  stamp = Stamp.of(file)
  var changed: Collection? = none
  if stamp is none or stamp != known.stamp {
    contents = file.read_all()
    found = Version.new(contents)
    if found.checksum != known.checksum {
      known = found
      changed = decode(contents) catch damage {
        known.damage = damage
        none
      }
    }

    known.stamp = stamp
  }

  if known.damage is some(damage) { fail damage }
  changed
}

// How long to wait while someone else saves. The screen is frozen meanwhile.
const longest_wait = 30s

// Applies a change to the file. Programs that share it take turns, so none undoes another's work.
// A missing file counts as an empty collection only if `may_create` is true.
pub fn save(path: Path, wanted: Change, may_create: Bool = false) -> Outcome {
  // Any other way of reading or writing could undo someone's change, or be torn by a power failure.
  claim never uses files except [io.update]

  // Unless it may create the file, it never starts from nothing.
  claim before change.apply(_, _) { may_create or decode returned _ }

  // The collection is encoded for writing only once the change has been accepted.
  claim before encode(_) {
    last change.apply(_, applied) returned _ and applied == wanted
  }

  // It reports success only when the write has finished.
  claim if succeeds { (result.refusal is none) == (io.update returned _) }

  var current = Collection.new(), version = Version {}
  io.update(path, wait: longest_wait, contents => {
    version = contents.map(saved => Version.new(saved)) else Version {}
    current = match contents {
      some(saved) => decode(saved)
      none if may_create => Collection.new()
      none => fail Vanished {}
    }

    change.apply(edit current, wanted)
    written = encode(current).into_bytes()
    version = Version.new(written)
    written
  }) catch Refusal(refusal) {
    return Outcome { current, version, refusal }
  }

  Outcome { current, version }
}

fn decode(contents: [u8]) -> Collection {
  saved = json.decode_saved<SavedCollection>(contents) catch e { fail json_damage(e) }
  names = restore_names(saved.names) catch e { fail record_damage("In the names", e) }

  var restored = Collection.new(names)
  for specimen in saved.specimens {
    restore_specimen(edit restored, specimen) catch e {
      fail record_damage("In specimen \"{specimen.barcode}\"", e)
    }
  }

  restored
}

// Only `path` has a field's name as it's written, to search for. The error's own text hides an
// unknown name, and `public_message` escapes it.
fn json_damage(error: json.Error) -> Damaged {
  if error.path.is_empty() { return Damaged { reason: "{error}" } }
  Damaged { reason: "\"{labels.spell_out(error.path)}\": {error.reason}" }
}

// Whoever mends the file can't see an invisible character, which may be in either half of a repeat.
fn record_damage(place: Str, refusal: Refusal) -> Damaged {
  var reason = "{place}: {refusal}"
  if refusal.twin() is some(twin) and labels.has_invisible(twin) {
    reason.add(" It's also written as {twin}.")
  }

  Damaged { reason: labels.spell_out(reason) }
}

fn restore_names(saved: [SavedName]) -> Taxonomy {
  var restored = Taxonomy.new()
  for listed in saved { _ = restored.add(listed.name) }
  for listed in saved {
    target = listed.synonym_of else continue
    restored.sink(restored.look_up(listed.name), restored.look_up(target))
  }

  restored
}

fn restore_specimen(edit restored: Collection, saved: SavedSpecimen) {
  specimen = restored.add_specimen(Specimen {
    barcode: saved.barcode,
    collector: saved.collector,
    locality: saved.locality,
  })

  for sent in saved.duplicates {
    duplicate = Duplicate { institution: sent.institution, barcode: sent.barcode }
    _ = restored.add_duplicate(specimen, duplicate)
  }

  for listed in saved.determinations {
    name = restored.taxonomy.look_up(listed.name)
    _ = restored.determine(specimen, name, listed.determiner, listed.date)
  }

  if saved.corrections is some(notes) {
    for note in notes { restored.add_note(specimen, restore_note(note)) }
  }
}

fn restore_note(saved: SavedNote) -> Note {
  Note {
    signature: Signature {
      date: saved.date,
      corrected_by: saved.corrected_by,
      reason: saved.reason,
    },
    was: restore_entry(saved.was).tidied(),
    became: saved.became.map(entry => restore_entry(entry).tidied()),
  }
}

fn restore_entry(saved: SavedEntry) -> Entry {
  match saved {
    :gathering(SavedGathering { collector, locality }) =>
      :gathering(Gathering { collector, locality })
    :determination(SavedDetermination { name, determiner, date }) =>
      :determination(Determination { name, determiner, date })
    :duplicate(SavedDuplicate { institution, barcode }) =>
      :duplicate(Duplicate { institution, barcode })
  }
}

fn encode(current: Collection) -> Text {
  saved = SavedCollection {
    names: current.taxonomy.alphabetical().map(name => saved_name(current.taxonomy, name)),
    specimens: current.specimens.by_id.ids().map(specimen => saved_specimen(current, specimen)),
  }

  json.pretty(json.encode(saved)) + "\n"
}

fn saved_name(names: Taxonomy, name: NameId) -> SavedName {
  SavedName {
    name: names.spelling(name),
    synonym_of: names.sunk_into(name).map(target => copy names.spelling(target)),
  }
}

fn saved_specimen(current: Collection, id: SpecimenId) -> SavedSpecimen {
  specimen = current.specimens.at(id)
  duplicates = current.duplicates_of(id).map(duplicate => {
    sent = current.duplicates.at(duplicate)
    SavedDuplicate { institution: sent.institution, barcode: sent.barcode }
  })

  determinations = current.determinations_of(id).map(determination => {
    record = current.determinations.at(determination)
    name = current.taxonomy.spelling(current.name_on(determination))
    SavedDetermination { name, determiner: record.determiner, date: record.date }
  })

  notes = current.notes_on(id)
  SavedSpecimen {
    barcode: specimen.barcode,
    collector: specimen.collector,
    locality: specimen.locality,
    duplicates,
    determinations,
    corrections: if notes.is_empty() { none } else { notes.map(saved_note) },
  }
}

fn saved_note(note: Note) -> SavedNote {
  SavedNote {
    date: note.signature.date,
    corrected_by: note.signature.corrected_by,
    reason: note.signature.reason,
    was: saved_entry(note.was),
    became: note.became.map(saved_entry),
  }
}

fn saved_entry(entry: Entry) -> SavedEntry {
  match entry {
    :gathering(Gathering { collector, locality }) =>
      :gathering(SavedGathering { collector, locality })
    :determination(Determination { name, determiner, date }) =>
      :determination(SavedDetermination { name, determiner, date })
    :duplicate(Duplicate { institution, barcode }) =>
      :duplicate(SavedDuplicate { institution, barcode })
  }
}
