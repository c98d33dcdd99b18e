// The state of the interface, and what the user can do to it.
import io
import time { Date }
import ./barcode_prompt { BarcodePrompt }
import ./catalog { Catalog }
import ./change { Change, SeenEntry, SeenName }
import ./collection { Collection, Duplicate, Specimen, SpecimenId }
import ./drafts { Correction, DeterminationDraft, EntryDraft }
import ./entries { Determination, Dossier, Entry, Signature }
import ./finder { Match }
import ./forms { Form }
import ./labels
import ./notices { Notice }
import ./page { Page }
import ./picker { Choice, Picker }
import ./refusal { Refusal }
import ./storage
import ./taxonomy { NameId }

pub type Dialog =
  | history(SpecimenId)
  | chain(NameId)
  | choose_name(Purpose, Picker)
  | find(BarcodePrompt)
  | choose_match(Frozen<List<Match>>, selected: Size)
  | entries(Dossier, selected: Size)
  | form(Form)
  | confirm(question: Text, wanted: Change, success: Text)

// Returns the same dialog in a later reading of the collection, or none if what it shows has gone.
fn Dialog.carried_over(take self, before: Catalog, now: Catalog) -> Dialog? {
  (was, records) = (before.collection, now.collection)
  match self {
    :history(specimen) => :history(try records.find_specimen(was.specimens.at(specimen).barcode))
    :chain(name) => :chain(try records.taxonomy.find(was.taxonomy.spelling(name)))
    :choose_name(purpose, picker) => :choose_name(purpose, picker.carried_over(before, now))

    // These hold no ids.
    :find(_) | :choose_match(_, _) | :entries(_, _) | :form(_) | :confirm(_, _, _) => self
  }
}

// What a name is being chosen for.
pub type Purpose =
  | to_sink(synonym: SeenName)
  | to_determine(barcode: Text)
  | to_correct(SeenEntry, Determination)

pub data App {
  file: Path,
  version: storage.Version,
  catalog: Frozen<Catalog>,
  search: Picker,
  // The specimens that are on the screen, in place of the search.
  page: Page? = none,
  dialog: Dialog? = none,
  notice: Notice? = none,
  // Says why the records may be out of date. Unlike a notice, it lasts until they no longer are.
  warning: Text? = none,
  // Some keys may have been misread, so the user may not be where they think they are.
  is_in_doubt: Bool = false,
  // One person usually determines many sheets in a row.
  last_determiner: Text = "",
  last_corrector: Text = "",
}

pub fn App.load(file: Path) -> App {
  loaded = storage.load(file)
  catalog = Frozen.of(Catalog.new(take loaded.current))
  App { file, version: loaded.version, catalog, search: Picker.new(catalog) }
}

// Takes up what the file now holds. If that can't be read, the records stay, with a warning.
pub fn App.refresh(edit self) {
  claim never uses files except [files.read]
  claim (@warning is none) == any storage.load_if_changed(path, _) returned _ { path == old @file }

  changed = storage.load_if_changed(@file, edit @version) catch e {
    @warning = "What's shown may be out of date. {e}"
    return
  }

  @warning = none
  @adopt(changed else return)
}

// Goes back to the last search, with the same name highlighted if it's still there.
pub fn App.resume_search(edit self) {
  @page = none
  @refresh()
}

pub fn App.start_search(edit self) {
  @page = none
  @refresh()
  @search = Picker.new(@catalog)
}

// Opens the name that was chosen in the search. One that's typed as new is highlighted, even if
// someone else has added it first.
pub fn App.finish_search(edit self, choice: Choice) {
  name = @settle(choice)
  if choice is :new(spelling) { @search.highlight(@catalog, spelling) }
  @open(name else return)
}

// Shows a name's specimens as the file now has them. If the name has gone, the search stays.
fn App.open(edit self, name: NameId) {
  claim App.refresh called

  // It never opens another name, and it refuses only if this one isn't there.
  claim match @catalog.collection.taxonomy.find((old @catalog).collection.taxonomy.spelling(name)) {
    some(same) => @page is some(shown) and shown.name == same
    none => @page is none and @notice is some(:problem(_))
  }

  spelling = copy @catalog.collection.taxonomy.spelling(name)
  @resume_search()
  match @catalog.collection.taxonomy.find(spelling) {
    some(found) => @page = Page.new(@catalog.collection, found)
    none => @notice = :problem("{Refusal.no_such_name(spelling)}")
  }
}

pub fn App.open_all(edit self) {
  claim App.refresh called

  @resume_search()
  @page = Page.new(@catalog.collection, none)
}

// Looks for a barcode in the file as it now is. If nothing matches, the prompt stays open.
pub fn App.find_sheet(edit self, typed: Str) {
  claim App.refresh called

  @refresh()
  records = @catalog.collection
  matches = finder.find(records, typed).map(specimen => Match.new(records, specimen, typed))
  match matches {
    [] => @dialog = :find(BarcodePrompt.after_no_match(typed))
    [only] => @open_all_at(only.barcode)
    else => @dialog = :choose_match(Frozen.of(matches), 0)
  }
}

pub fn App.open_all_at(edit self, barcode: Str) {
  @dialog = none
  @open_all()
  @select(barcode)
  if @catalog.collection.find_specimen(barcode) is none {
    @notice = :problem("{Refusal.no_such_specimen(barcode)}")
  }
}

// Returns the name that was chosen in a picker, after adding it if it's new.
fn App.settle(edit self, choice: Choice) -> NameId? {
  match choice {
    :listed(name) => name
    :new(spelling) => {
      if @save(:add_name(spelling), "Added the name.") is not :saved { return none }
      @catalog.collection.taxonomy.find(spelling)
    }
  }
}

pub fn App.choose_name(edit self, take purpose: Purpose, typed: Str = "") {
  @dialog = :choose_name(purpose, Picker.new(@catalog, typed))
}

// If a new name isn't added, the list stays open at its best match. That's the name itself, if
// someone else has added it first.
pub fn App.finish_choosing(edit self, purpose: Purpose, choice: Choice, today: Date) {
  name = @settle(choice) else {
    if edit @dialog is some(:choose_name(_, picker)) { picker.highlight_best() }
    return
  }

  // Adding the name has finished with the list, whatever comes of the rest.
  if choice is :new(_) { @dialog = none }

  chosen = copy @catalog.collection.taxonomy.spelling(name)
  match purpose {
    :to_sink(synonym) => @sink(synonym, chosen)
    :to_determine(barcode) => @start_determination(barcode, chosen, today)
    :to_correct(seen, was) => @start_correction(seen, :determination(DeterminationDraft {
      name: chosen,
      determiner: was.determiner,
      date: "{was.date}",
    }))
  }
}

fn App.start_determination(edit self, barcode: Str, name: Str, today: Date) {
  draft = DeterminationDraft { name, determiner: @last_determiner, date: "{today}" }
  @dialog = :form(:determination(barcode, draft))
}

fn App.sink(edit self, seen: SeenName, target: Str) {
  synonym = seen.spelling
  if labels.key(synonym) == labels.key(target) {
    @notice = :problem("A name can't be a synonym of itself.")
    return
  }

  outcome = @save(:sink(seen, target), "{synonym} is now a synonym of {target}.")
  if outcome.is_final() { @dialog = none }
  if outcome is not :saved { return }

  names = @catalog.collection.taxonomy
  current = names.resolve(names.find(synonym) else panic("it has just been sunk"))
  if current is :looped(_) {
    @notice = :problem("Saved, but its chain has no end. {names.describe(current)}")
  }
}

// Checks the open form, and saves it. A form that isn't saved stays open, with what was typed.
pub fn App.submit_form(edit self, today: Date) {
  edit open = @dialog else panic("only an open form is submitted")
  :form(form) = edit open else panic("only an open form is submitted")
  if form is :correction(correction) and not labels.is_blank(correction.corrected_by) {
    @last_corrector = correction.corrected_by
  }

  submission = form.check(today) catch objection {
    @notice = :problem("{objection}")
    return
  }

  match submission {
    :determination(barcode, typed) => @determine(barcode, typed)
    :specimen(specimen) => @add_specimen(specimen, today)
    :duplicate(barcode, sheet) => @add_duplicate(barcode, sheet)
    :correction(seen, typed, signature) => @correct(seen, typed, signature)
  }
}

// A new specimen has no name yet, so on a name's page this goes on to determine it as that name.
fn App.add_specimen(edit self, specimen: Specimen, today: Date) {
  barcode = labels.tidy(specimen.barcode)
  success = "Added {barcode} to the list of all specimens."
  if @save(:add_specimen(specimen), success) is not :saved { return }

  @dialog = none
  @select(barcode)
  if @page?.name is some(name) {
    @start_determination(barcode, copy @catalog.collection.taxonomy.spelling(name), today)
  }
}

fn App.add_duplicate(edit self, barcode: Str, sheet: Duplicate) {
  if @save(:add_duplicate(barcode, sheet), "Added the duplicate.") is :saved { @dialog = none }
}

fn App.select(edit self, barcode: Str) {
  if edit @page is some(shown) { shown.select(@catalog.collection, barcode) }
}

fn App.determine(edit self, barcode: Str, typed: Determination) {
  wanted = Change.determine(barcode, typed.name, typed.determiner, typed.date)
  if @save(wanted, "Added the determination.") is not :saved { return }

  @dialog = none
  @last_determiner = typed.determiner
  @select(barcode)

  records = @catalog.collection
  specimen = records.find_specimen(barcode) else panic("it has just been determined")
  if records.latest(specimen) != records.annotations_of(specimen).last() {
    @notice = :done("Added to the history. A later determination still sets the current name.")
  }
}

// Lists a specimen's entries as the file now has them.
pub fn App.open_entries(edit self, barcode: Str) {
  @refresh()
  @list_entries(barcode)
}

fn App.list_entries(edit self, barcode: Str) {
  records = @catalog.collection
  match records.find_specimen(barcode) {
    some(specimen) => @dialog = :entries(records.dossier(specimen), 0)
    none => @notice = :problem("{Refusal.no_such_specimen(barcode)}")
  }
}

pub fn App.choose_entry(edit self, seen: SeenEntry) {
  match seen.entry() {
    :gathering(was) => @start_correction(seen, :gathering(was))
    :determination(was) => @choose_name(:to_correct(seen, was), was.name)
    :duplicate(was) => @start_correction(seen, :duplicate(was))
  }
}

pub fn App.start_correction(edit self, seen: SeenEntry, take draft: EntryDraft) {
  @dialog = :form(:correction(Correction { seen, draft, corrected_by: @last_corrector }))
}

fn App.correct(edit self, seen: SeenEntry, typed: Entry?, signature: Signature) {
  success = if typed is none { "Withdrew the entry." } else { "Corrected the entry." }
  outcome = @save(:correct(seen, typed, signature), success)

  // This form could never be saved, so it gives way to the entries as they now are.
  if outcome is :refused(:specimen_changed(changed)) { @list_entries(changed) }
  if outcome is not :saved { return }

  @dialog = none
  barcode = seen.dossier.barcode
  @select(barcode)
  if @page?.specimen() != @catalog.collection.find_specimen(barcode) {
    @notice = :done("{success} {barcode} has left the list.")
  }
}

pub fn App.ask_to_reinstate(edit self, name: SeenName) {
  @dialog = :confirm(
    "Make {name.spelling} an accepted name again?",
    :reinstate(name),
    "{name.spelling} is accepted again.",
  )
}

pub fn App.ask_to_delete(edit self, name: SeenName) {
  @dialog =
    :confirm("Delete the name {name.spelling}?", :delete_name(name), "Deleted {name.spelling}.")
}

pub fn App.confirm(edit self, wanted: Change, success: Str) {
  if @save(wanted, success).is_final() { @dialog = none }
}

type SaveOutcome =
  | saved             // The change is known to be on the disk.
  | refused(Refusal)  // The collection, as the file now has it, can't take the change.
  | held_up           // Some keys are in doubt, so nothing was tried.
  | failed            // The file couldn't be read or written.

// Whether the collection has given its answer, so that asking again in the same way is no use.
fn SaveOutcome.is_final(self) -> Bool { self is :saved | :refused(_) }

// Tries a change, and leaves a notice of what came of it. The screen doesn't show the change until
// it's saved. Any dialog stays open, and it's up to the caller to close it.
fn App.save(edit self, wanted: Change, success: Str) -> SaveOutcome {
  claim storage.save.calls.size == if old @is_in_doubt { 0 } else { 1 }
  claim (result is :saved) == any storage.save(path, saved, _) returned outcome {
    path == old @file and saved == wanted and outcome.refusal is none
  }

  claim (result is :saved) == (@notice is some(:done(_)))

  if @is_in_doubt {
    @notice =
      :problem("Not saved: some keys ran together. If this is right, press Ctrl-G and try again.")
    return :held_up
  }

  // Starting a new file would drop any records that are on the screen.
  outcome = storage.save(@file, wanted, may_create: @catalog.collection.is_empty()) catch e {
    @notice = :problem(match e {
      // This is the one failure that can come after the file has been replaced.
      io.Error { reason: :other, .. } =>
        "This may or may not have been saved. Restart and check before you enter it again. {e}"
      else => "Couldn't save: {e}"
    })

    return :failed
  }

  @adopt(outcome.current)
  @version = outcome.version
  @warning = none
  if outcome.refusal is some(reason) {
    @notice = :problem("{reason}")
    return :refused(reason)
  }

  @notice = :done(success)
  :saved
}

// Switches to a newly read collection. Ids don't carry over from one reading to the next, so this
// has to replace every id that the interface holds.
fn App.adopt(edit self, take current: Collection) {
  if @page is some(shown) { @page = shown.carried_over(@catalog.collection, current) }
  catalog = Frozen.of(Catalog.new(current))
  @search = @search.carried_over(@catalog, catalog)
  if @dialog.take() is some(open) { @dialog = open.carried_over(@catalog, catalog) }
  @catalog = catalog
}
