// The forms that add or correct records, and how each is drawn.
import time { Date }
import extra/term_ui as ui
import ./change { SeenEntry }
import ./collection { Specimen }
import ./dates
import ./details
import ./drafts { Correction, DeterminationDraft }
import ./entries { Determination, Duplicate, Entry, Signature }
import ./styles

pub type Form =
  | determination(of_barcode: Text, DeterminationDraft)
  | specimen(Specimen)
  | duplicate(of_barcode: Text, Duplicate)
  | correction(Correction)

// What a form asks for, once it has passed its own checks. A withdrawal has no new entry.
pub type Submission =
  | determination(of_barcode: Text, Determination)
  | specimen(Specimen)
  | duplicate(of_barcode: Text, Duplicate)
  | correction(SeenEntry, Entry?, Signature)

pub fn Form.new_specimen() -> Form {
  :specimen(Specimen { barcode: "", collector: "", locality: "" })
}

pub fn Form.new_duplicate(barcode: Str) -> Form {
  :duplicate(barcode, Duplicate { institution: "", barcode: "" })
}

pub fn Form.title(self) -> Text {
  match self {
    :determination(barcode, draft) => "Determine {barcode} as {draft.name}"
    :specimen(_) => "New specimen"
    :duplicate(barcode, _) => "New duplicate of {barcode}"
    :correction(correction) => {
      action = if correction.draft is :withdrawn { "Withdraw" } else { "Correct" }
      "{action} this entry of {correction.seen.dossier.barcode}"
    }
  }
}

// Fails with a drafts.Objection. The form remembers a date that it has queried.
pub fn Form.check(edit self, today: Date) -> Submission {
  match edit self {
    :determination(barcode, draft) => :determination(barcode, draft.check(today))
    :specimen(specimen) => :specimen(specimen)
    :duplicate(barcode, sheet) => :duplicate(barcode, sheet)
    :correction(correction) => {
      typed = correction.check(today)
      :correction(correction.seen, typed, correction.signature(today))
    }
  }
}

// Draws the fields, and returns true when Enter is pressed in the last one.
pub fn Form.show(edit self) -> Bool {
  match edit self {
    :determination(_, draft) => determination_fields(edit draft)
    :specimen(specimen) => {
      if field("Barcode", edit specimen.barcode) { ui.focus("Collector") }
      gathering_fields(edit specimen.collector, edit specimen.locality)
    }
    :duplicate(_, sheet) => duplicate_fields(edit sheet)
    :correction(correction) => correction_fields(edit correction)
  }
}

fn correction_fields(edit correction: Correction) -> Bool {
  is_entered = match edit correction.draft {
    :gathering(gathering) => gathering_fields(edit gathering.collector, edit gathering.locality)
    :determination(draft) => determination_fields(edit draft)
    :duplicate(sheet) => duplicate_fields(edit sheet)
    :withdrawn => {
      ui.text(correction.seen.entry().label())
      false
    }
  }

  if is_entered { ui.focus("Corrected by") }
  if field("Corrected by", edit correction.corrected_by) { ui.focus("Reason") }
  field("Reason", edit correction.reason, hint: "optional")
}

fn determination_fields(edit draft: DeterminationDraft) -> Bool {
  details.titled_value("Name", draft.name)
  if field("Determiner", edit draft.determiner) { ui.focus("Date") }
  field("Date", edit draft.date, hint: dates.formats)
}

fn gathering_fields(edit collector: Text, edit locality: Text) -> Bool {
  if field("Collector", edit collector, hint: "optional") { ui.focus("Locality") }
  field("Locality", edit locality, hint: "optional")
}

fn duplicate_fields(edit sheet: Duplicate) -> Bool {
  if field("Institution", edit sheet.institution) { ui.focus("Barcode there") }
  field("Barcode there", edit sheet.barcode, hint: "optional")
}

// Draws a value that can be edited, after its title. Returns true at Enter.
pub fn field(title: Str, edit value: Text, hint: Str = "") -> Bool {
  var is_entered = false
  ui.row(() => {
    ui.label(title, style: styles.muted, width: :fixed(details.title_columns))
    is_entered = ui.text_input(title, edit value, placeholder: hint)
  })

  is_entered
}
