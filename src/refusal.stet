// Why a change to the collection, or a record in its file, can't be accepted.

pub type Refusal =
  | blank(field: Text)
  | name_exists(spelling: Text, twin: Text)
  | no_such_name(Text)
  | link_changed(spelling: Text, synonym_of: Text?)
  | specimen_exists(barcode: Text, twin: Text)
  | no_such_specimen(Text)
  | duplicate_exists(sheet: Text, of_barcode: Text, twin: Text)
  | name_has_determinations(count: Size)
  | name_has_synonyms(count: Size)
  | specimen_changed(barcode: Text)
  | not_correctable
  | nothing_changed

// A repeat is written twice, and its message quotes one of the two. This returns the other.
pub fn Refusal.twin(self) -> Str? {
  match self {
    :name_exists(_, twin) | :specimen_exists(_, twin) | :duplicate_exists(_, _, twin) => twin[..]
    else => none
  }
}

pub Refusal is Shown {
  fn text(self) -> Text {
    match self {
      :blank(field) => "The {field} can't be blank."
      :name_exists(spelling, _) => "There's already a name {spelling}."
      :no_such_name(spelling) => "There's no name {spelling}."
      :link_changed(spelling, some(target)) =>
        "Not changed: {spelling} has meanwhile been made a synonym of {target}."
      :link_changed(spelling, none) =>
        "Not changed: {spelling} has meanwhile been made an accepted name."
      :specimen_exists(barcode, _) => "There's already a specimen {barcode}."
      :no_such_specimen(barcode) => "There's no specimen {barcode}."
      :duplicate_exists(sheet, barcode, _) => "{sheet} is already a duplicate of {barcode}."
      :name_has_determinations(count) =>
        "Not deleted: the name is used in {count.with_noun("determination", "determinations")}."
      :name_has_synonyms(count) =>
        "Not deleted: the name has {count.with_noun("synonym", "synonyms")}."
      :specimen_changed(barcode) =>
        "Not saved: {barcode} has meanwhile been changed. These are its entries now."
      :not_correctable => "That entry can't be changed in that way."
      :nothing_changed => "Nothing was changed."
    }
  }
}
