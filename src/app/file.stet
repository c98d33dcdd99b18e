// Keeping the screen in step with the file: reading it, and saving a change to it.
part of app

type SaveOutcome =
  | saved             // The change is known to be on the disk.
  | refused(Refusal)  // The collection, as the file now has it, can't take the change.
  | held_up           // Some keys are in doubt, so nothing was tried.
  | failed            // The file couldn't be read or written.

// Whether the collection has given its answer, so that asking again in the same way is no use.
fn SaveOutcome.is_final(self) -> Bool { self is :saved | :refused(_) }

pub fn App.load(file: Path) -> App {
  loaded = storage.load(file)
  catalog = Frozen.of(Catalog.new(take loaded.current))
  App { file, version: loaded.version, catalog, search: Picker.new(catalog) }
}

// Takes up what the file now holds. If that can't be read, the records stay, with a warning.
pub fn App.refresh(edit self) {
  claim never uses files except [files.read]
  claim (@warning is none) == any storage.load_if_changed(path, _) returned _ { path == old @file }

  changed = storage.load_if_changed(@file, edit @version) catch e {
    @warning = "What's shown may be out of date. {e}"
    return
  }

  @warning = none
  @adopt(changed else return)
}

// Tries a change, and leaves a notice of what came of it. The screen doesn't show the change until
// it's saved. Any dialog stays open, and it's up to the caller to close it.
fn App.save(edit self, wanted: Change, success: Str) -> SaveOutcome {
  claim storage.save.calls.size == if old @is_in_doubt { 0 } else { 1 }
  claim (result is :saved) == any storage.save(path, saved, _) returned outcome {
    path == old @file and saved == wanted and outcome.refusal is none
  }

  claim (result is :saved) == (@notice is some(:done(_)))

  if @is_in_doubt {
    @notice = :problem(keyboard.held_up_message)
    return :held_up
  }

  // Starting a new file would drop any records that are on the screen.
  outcome = storage.save(@file, wanted, may_create: @catalog.collection.is_empty()) catch e {
    @notice = :problem(match e {
      // This is the one failure that can come after the file has been replaced.
      io.Error { reason: :other, .. } =>
        "This may or may not have been saved. Restart and check before you enter it again. {e}"
      else => "Couldn't save: {e}"
    })

    return :failed
  }

  @adopt(outcome.current)
  @version = outcome.version
  @warning = none
  if outcome.refusal is some(reason) {
    @notice = :problem("{reason}")
    return :refused(reason)
  }

  @notice = :done(success)
  :saved
}

// Switches to a newly read collection. Ids don't carry over from one reading to the next, so this
// has to replace every id that the interface holds.
fn App.adopt(edit self, take current: Collection) {
  if @page is some(shown) { @page = shown.carried_over(@catalog.collection, current) }
  catalog = Frozen.of(Catalog.new(current))
  @search = @search.carried_over(@catalog, catalog)
  if @dialog.take() is some(open) { @dialog = open.carried_over(@catalog, catalog) }
  @catalog = catalog
}

// Returns the same dialog in a later reading of the collection, or none if what it shows has gone.
fn Dialog.carried_over(take self, before: Catalog, now: Catalog) -> Dialog? {
  (was, records) = (before.collection, now.collection)
  match self {
    :history(specimen) => :history(try records.find_specimen(was.specimens.at(specimen).barcode))
    :chain(name) => :chain(try records.taxonomy.find(was.taxonomy.spelling(name)))
    :choose_name(purpose, picker) => :choose_name(purpose, picker.carried_over(before, now))

    // These hold no ids.
    :find(_) | :choose_match(_, _) | :entries(_, _) | :form(_) | :confirm(_, _, _) => self
  }
}
