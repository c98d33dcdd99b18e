// Going from the search to a page of specimens, and back.
part of app

// Goes back to the last search, with the same name highlighted if it's still there.
pub fn App.resume_search(edit self) {
  @page = none
  @refresh()
}

pub fn App.start_search(edit self) {
  @page = none
  @refresh()
  @search = Picker.new(@catalog)
}

// Opens the name that was chosen in the search. One that's typed as new is highlighted, even if
// someone else has added it first.
pub fn App.finish_search(edit self, choice: Choice) {
  name = @settle(choice)
  if choice is :new(spelling) { @search.highlight(@catalog, spelling) }
  @open(name else return)
}

// Shows a name's specimens as the file now has them. If the name has gone, the search stays.
fn App.open(edit self, name: NameId) {
  claim App.refresh called

  // It never opens another name, and it refuses only if this one isn't there.
  claim match @catalog.collection.taxonomy.find((old @catalog).collection.taxonomy.spelling(name)) {
    some(same) => @page is some(shown) and shown.name == same
    none => @page is none and @notice is some(:problem(_))
  }

  spelling = copy @catalog.collection.taxonomy.spelling(name)
  @resume_search()
  match @catalog.collection.taxonomy.find(spelling) {
    some(found) => @page = Page.new(@catalog.collection, found)
    none => @notice = :problem("{Refusal.no_such_name(spelling)}")
  }
}

pub fn App.open_all(edit self) {
  claim App.refresh called

  @resume_search()
  @page = Page.new(@catalog.collection, none)
}

// Looks for a barcode in the file as it now is. If nothing matches, the prompt stays open.
pub fn App.find_sheet(edit self, typed: Str) {
  claim App.refresh called

  @refresh()
  records = @catalog.collection
  matches = finder.find(records, typed).map(specimen => Match.new(records, specimen, typed))
  match matches {
    [] => @dialog = :find(BarcodePrompt.after_no_match(typed))
    [only] => @open_all_at(only.barcode)
    else => @dialog = :choose_match(Frozen.of(matches), 0)
  }
}

pub fn App.open_all_at(edit self, barcode: Str) {
  @dialog = none
  @open_all()
  @select(barcode)
  if @catalog.collection.find_specimen(barcode) is none {
    @notice = :problem("{Refusal.no_such_specimen(barcode)}")
  }
}

fn App.select(edit self, barcode: Str) {
  if edit @page is some(shown) { shown.select(@catalog.collection, barcode) }
}
