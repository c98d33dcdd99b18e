// The forms that add records: what's typed into each, and how it's drawn.
import time { Date }
import extra/term_ui as ui
import ./collection { Duplicate, Specimen }
import ./styles

pub type Form = determination(Slip) | specimen(Specimen) | duplicate(of_barcode: Text, Duplicate)

// A determination as it's being typed.
pub data Slip {
  barcode: Text,
  name: Text,
  determiner: Text,
  date: Text,
  // The future date that the user has been warned about, and may now go ahead with.
  queried_date: Date? = none,
}

pub fn Form.new_specimen() -> Form {
  :specimen(Specimen { barcode: "", collector: "", locality: "" })
}

pub fn Form.new_duplicate(barcode: Str) -> Form {
  :duplicate(barcode, Duplicate { institution: "", barcode: "" })
}

pub fn Form.title(self) -> Text {
  match self {
    :determination(slip) => "Determine {slip.barcode} as {slip.name}"
    :specimen(_) => "New specimen"
    :duplicate(barcode, _) => "New duplicate of {barcode}"
  }
}

// Draws the fields, and returns true when Enter is pressed in the last one.
pub fn Form.show(edit self) -> Bool {
  match edit self {
    :determination(slip) => {
      if field("Determiner", edit slip.determiner) { ui.focus("Date") }
      field("Date", edit slip.date, hint: "YYYY-MM-DD")
    }
    :specimen(specimen) => {
      if field("Barcode", edit specimen.barcode) { ui.focus("Collector") }
      if field("Collector", edit specimen.collector, hint: "optional") { ui.focus("Locality") }
      field("Locality", edit specimen.locality, hint: "optional")
    }
    :duplicate(_, sheet) => {
      if field("Institution", edit sheet.institution) { ui.focus("Barcode there") }
      field("Barcode there", edit sheet.barcode, hint: "optional")
    }
  }
}

pub fn field(title: Str, edit value: Text, hint: Str = "") -> Bool {
  var is_entered = false
  ui.row(() => {
    ui.label(title, style: styles.muted, width: :fixed(14))
    is_entered = ui.text_input(title, edit value, placeholder: hint)
  })

  is_entered
}
