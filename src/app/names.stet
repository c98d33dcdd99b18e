// Choosing a name, and adding, sinking, unsinking or deleting one.
part of app

pub fn App.choose_name(edit self, take purpose: Purpose, typed: Str = "") {
  @dialog = :choose_name(purpose, Picker.new(@catalog, typed))
}

// If a new name isn't added, the list stays open at its best match. That's the name itself, if
// someone else has added it first.
pub fn App.finish_choosing(edit self, purpose: Purpose, choice: Choice, today: Date) {
  name = @settle(choice) else {
    if edit @dialog is some(:choose_name(_, picker)) { picker.highlight_best() }
    return
  }

  // Adding the name has finished with the list, whatever comes of the rest.
  if choice is :new(_) { @dialog = none }

  chosen = copy @catalog.collection.taxonomy.spelling(name)
  match purpose {
    :to_sink(synonym) => @sink(synonym, chosen)
    :to_determine(barcode) => @start_determination(barcode, chosen, today)
    :to_correct(seen, was) => @start_correction(seen, :determination(DeterminationDraft {
      name: chosen,
      determiner: was.determiner,
      date: "{was.date}",
    }))
  }
}

// Returns the name that was chosen in a picker, after adding it if it's new.
fn App.settle(edit self, choice: Choice) -> NameId? {
  match choice {
    :listed(name) => name
    :new(spelling) => {
      if @save(:add_name(spelling), "Added the name.") is not :saved { return none }
      @catalog.collection.taxonomy.find(spelling)
    }
  }
}

fn App.sink(edit self, seen: SeenName, target: Str) {
  synonym = seen.spelling
  if labels.key(synonym) == labels.key(target) {
    @notice = :problem("A name can't be a synonym of itself.")
    return
  }

  outcome = @save(:sink(seen, target), "{synonym} is now a synonym of {target}.")
  if outcome.is_final() { @dialog = none }
  if outcome is not :saved { return }

  names = @catalog.collection.taxonomy
  current = names.resolve(names.find(synonym) else panic("it has just been sunk"))
  if current is :looped(_) {
    @notice = :problem("Saved, but its chain has no end. {names.describe(current)}")
  }
}

pub fn App.ask_to_reinstate(edit self, name: SeenName) {
  @dialog = :confirm(
    "Make {name.spelling} an accepted name again?",
    :reinstate(name),
    "{name.spelling} is accepted again.",
  )
}

pub fn App.ask_to_delete(edit self, name: SeenName) {
  @dialog =
    :confirm("Delete the name {name.spelling}?", :delete_name(name), "Deleted {name.spelling}.")
}

pub fn App.confirm(edit self, wanted: Change, success: Str) {
  if @save(wanted, success).is_final() { @dialog = none }
}
