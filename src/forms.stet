// The forms that add or correct records: what's typed into each, and how it's drawn.
import extra/term_ui as ui
import ./change { SeenEntry }
import ./collection { Duplicate, Specimen }
import ./dates { SlipDate }
import ./details
import ./entries { Gathering }
import ./styles

pub type Form =
  | determination(Slip)
  | specimen(Specimen)
  | duplicate(of_barcode: Text, Duplicate)
  | correction(Correction)

// A determination as it's being typed.
pub data Slip {
  barcode: Text,
  name: Text,
  determiner: Text,
  date: Text,
  // The future date that the user has been warned about, and may now go ahead with.
  queried_date: SlipDate? = none,
}

pub data Correction { seen: SeenEntry, draft: Draft, corrected_by: Text, reason: Text = "" }

// What an entry is to become.
pub type Draft = gathering(Gathering) | determination(Slip) | duplicate(Duplicate) | withdrawn

pub fn Form.new_specimen() -> Form {
  :specimen(Specimen { barcode: "", collector: "", locality: "" })
}

pub fn Form.new_duplicate(barcode: Str) -> Form {
  :duplicate(barcode, Duplicate { institution: "", barcode: "" })
}

pub fn Form.title(self) -> Text {
  match self {
    :determination(slip) => "Determine {slip.barcode} as {slip.name}"
    :specimen(_) => "New specimen"
    :duplicate(barcode, _) => "New duplicate of {barcode}"
    :correction(correction) => {
      action = if correction.draft is :withdrawn { "Withdraw" } else { "Correct" }
      "{action} this entry of {correction.seen.dossier.barcode}"
    }
  }
}

// Draws the fields, and returns true when Enter is pressed in the last one.
pub fn Form.show(edit self) -> Bool {
  match edit self {
    :determination(slip) => slip_fields(edit slip)
    :specimen(specimen) => {
      if field("Barcode", edit specimen.barcode) { ui.focus("Collector") }
      gathering_fields(edit specimen.collector, edit specimen.locality)
    }
    :duplicate(_, sheet) => duplicate_fields(edit sheet)
    :correction(correction) => correction.show()
  }
}

fn Correction.show(edit self) -> Bool {
  is_entered = match edit @draft {
    :gathering(gathering) => gathering_fields(edit gathering.collector, edit gathering.locality)
    :determination(slip) => slip_fields(edit slip)
    :duplicate(sheet) => duplicate_fields(edit sheet)
    :withdrawn => {
      ui.text(@seen.entry().label())
      false
    }
  }

  if is_entered { ui.focus("Corrected by") }
  if field("Corrected by", edit @corrected_by) { ui.focus("Reason") }
  field("Reason", edit @reason, hint: "optional")
}

fn slip_fields(edit slip: Slip) -> Bool {
  details.field("Name", slip.name)
  if field("Determiner", edit slip.determiner) { ui.focus("Date") }
  field("Date", edit slip.date, hint: dates.formats)
}

fn gathering_fields(edit collector: Text, edit locality: Text) -> Bool {
  if field("Collector", edit collector, hint: "optional") { ui.focus("Locality") }
  field("Locality", edit locality, hint: "optional")
}

fn duplicate_fields(edit sheet: Duplicate) -> Bool {
  if field("Institution", edit sheet.institution) { ui.focus("Barcode there") }
  field("Barcode there", edit sheet.barcode, hint: "optional")
}

pub fn field(title: Str, edit value: Text, hint: Str = "") -> Bool {
  var is_entered = false
  ui.row(() => {
    ui.label(title, style: styles.muted, width: :fixed(14))
    is_entered = ui.text_input(title, edit value, placeholder: hint)
  })

  is_entered
}
