// Reads records, in the file or in memory, as plain values to compare.
import /src/collection { Collection }
import /src/entries
import /src/storage

// Gives each name's link, as "accepted" or the name that it's sunk into.
pub fn links_in(records: Collection) -> Map<Text, Text> {
  names = records.taxonomy
  Map.of(names.alphabetical(), name => {
    link = names.sunk_into(name).map(target => names.spelling(target)) else "accepted"
    (copy names.spelling(name), copy link)
  })
}

pub fn saved_dossier(barcode: Str) -> entries.Dossier {
  records = storage.load("plants.json").current
  records.dossier(records.look_up_specimen(barcode))
}

pub fn saved_entries(barcode: Str) -> List<Text> {
  saved_dossier(barcode).entries.map(entry => entry.label())
}
