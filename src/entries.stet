// What a specimen's record says, as plain values that link to nothing, and the notes that quote it.
import time { Date }
import ./dates { SlipDate }
import ./labels

pub data Gathering { collector: Text, locality: Text }
pub data Determination { name: Text, determiner: Text, date: SlipDate }

// A sheet that was sent to another institution, and the barcode that it has there, if that's known.
pub data Duplicate { institution: Text, barcode: Text }

// A part of a specimen's record that can be corrected.
pub type Entry = gathering(Gathering) | determination(Determination) | duplicate(Duplicate)

pub data Signature { date: Date, corrected_by: Text, reason: Text }

// The lasting record of a correction. An entry that was withdrawn `became` none.
pub data Note { signature: Signature, was: Entry, became: Entry? }

// Everything that's recorded for one specimen.
pub data Dossier { barcode: Text, entries: List<Entry>, notes: List<Note> }

// Returns "K (K000101)", or just the institution if there's no barcode.
pub fn Duplicate.label(self) -> Text {
  if @has_barcode() { "{@institution} ({@barcode})" } else { @institution }
}

pub fn Duplicate.has_barcode(self) -> Bool { not labels.is_blank(@barcode) }

pub fn Duplicate.tidied(self) -> Duplicate {
  Duplicate { institution: labels.tidy(@institution), barcode: labels.tidy(@barcode) }
}

pub fn Gathering.tidied(self) -> Gathering {
  Gathering { collector: labels.tidy(@collector), locality: labels.tidy(@locality) }
}

pub fn Entry.tidied(self) -> Entry {
  match self {
    :gathering(typed) => :gathering(typed.tidied())
    :determination(typed) => :determination(Determination {
      name: labels.tidy(typed.name),
      determiner: labels.tidy(typed.determiner),
      date: typed.date,
    })
    :duplicate(typed) => :duplicate(typed.tidied())
  }
}

pub fn Signature.tidied(self) -> Signature {
  Signature { date: @date, corrected_by: labels.tidy(@corrected_by), reason: labels.tidy(@reason) }
}

// Gives the whole entry, with what kind it is.
pub fn Entry.label(self) -> Text {
  match self {
    :gathering(gathering) =>
      "Collector: {or_none(gathering.collector)}. Locality: {or_none(gathering.locality)}"
    :determination(determination) =>
      "Determination: {determination.name}, by {determination.determiner}, {determination.date}"
    :duplicate(sheet) => "Duplicate: {sheet.label()}"
  }
}

pub fn or_none(value: Str) -> Str {
  if labels.is_blank(value) { "none" } else { value }
}
