// The field in which a barcode is typed or scanned, and what it says if no sheet has that.
import ./forms
import ./labels
import ./notices { Notice }

// The prompt has a notice of its own, which doesn't end at the next key as others do. It lasts
// until the next barcode begins, or until the prompt closes.
pub type BarcodePrompt { pub readonly typed: Text = "", pub readonly notice: Notice? = none }

pub fn BarcodePrompt.new() -> BarcodePrompt { BarcodePrompt {} }

// The field is empty, ready for the next scan.
pub fn BarcodePrompt.after_no_match(barcode: Str) -> BarcodePrompt {
  BarcodePrompt { notice: :problem("No sheet has the barcode {labels.tidy(barcode)}.") }
}

// Draws the field, and returns its barcode at Enter, unless that's blank.
pub fn BarcodePrompt.show(edit self) -> Text? {
  is_entered = forms.field("Barcode", edit @typed)
  if labels.is_blank(@typed) { return none }
  @notice = none
  if is_entered { @typed } else { none }
}
