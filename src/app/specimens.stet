// Adding to a specimen's record, and correcting it: opening each form, and saving what it asks for.
part of app

fn App.start_determination(edit self, barcode: Str, name: Str, today: Date) {
  draft = DeterminationDraft { name, determiner: @last_determiner, date: "{today}" }
  @dialog = :form(:determination(barcode, draft))
}

// Lists a specimen's entries as the file now has them.
pub fn App.open_entries(edit self, barcode: Str) {
  @refresh()
  @list_entries(barcode)
}

fn App.list_entries(edit self, barcode: Str) {
  records = @catalog.collection
  match records.find_specimen(barcode) {
    some(specimen) => @dialog = :entries(records.dossier(specimen), 0)
    none => @notice = :problem("{Refusal.no_such_specimen(barcode)}")
  }
}

pub fn App.choose_entry(edit self, seen: SeenEntry) {
  match seen.entry() {
    :gathering(was) => @start_correction(seen, :gathering(was))
    :determination(was) => @choose_name(:to_correct(seen, was), was.name)
    :duplicate(was) => @start_correction(seen, :duplicate(was))
  }
}

pub fn App.start_correction(edit self, seen: SeenEntry, take draft: EntryDraft) {
  @dialog = :form(:correction(Correction { seen, draft, corrected_by: @last_corrector }))
}

// Checks the open form, and saves it. A form that isn't saved stays open, with what was typed.
pub fn App.submit_form(edit self, today: Date) {
  some(:form(form)) = edit @dialog else panic("only an open form is submitted")
  if form is :correction(correction) and not labels.is_blank(correction.corrected_by) {
    @last_corrector = correction.corrected_by
  }

  submission = form.check(today) catch objection {
    @notice = :problem("{objection}")
    return
  }

  match submission {
    :determination(barcode, typed) => @determine(barcode, typed)
    :specimen(specimen) => @add_specimen(specimen, today)
    :duplicate(barcode, sheet) => @add_duplicate(barcode, sheet)
    :correction(seen, typed, signature) => @correct(seen, typed, signature)
  }
}

fn App.determine(edit self, barcode: Str, typed: Determination) {
  wanted = Change.determine(barcode, typed.name, typed.determiner, typed.date)
  if @save(wanted, "Added the determination.") is not :saved { return }

  @dialog = none
  @last_determiner = typed.determiner
  @select(barcode)

  records = @catalog.collection
  specimen = records.find_specimen(barcode) else panic("it has just been determined")
  if records.latest(specimen) != records.determinations_of(specimen).last() {
    @notice = :done("Added to the history. A later determination still sets the current name.")
  }
}

// A new specimen has no name yet, so on a name's page this goes on to determine it as that name.
fn App.add_specimen(edit self, specimen: Specimen, today: Date) {
  barcode = labels.tidy(specimen.barcode)
  success = "Added {barcode} to the list of all specimens."
  if @save(:add_specimen(specimen), success) is not :saved { return }

  @dialog = none
  @select(barcode)
  if @page?.name is some(name) {
    @start_determination(barcode, copy @catalog.collection.taxonomy.spelling(name), today)
  }
}

fn App.add_duplicate(edit self, barcode: Str, sheet: Duplicate) {
  if @save(:add_duplicate(barcode, sheet), "Added the duplicate.") is :saved { @dialog = none }
}

fn App.correct(edit self, seen: SeenEntry, typed: Entry?, signature: Signature) {
  success = if typed is none { "Withdrew the entry." } else { "Corrected the entry." }
  outcome = @save(:correct(seen, typed, signature), success)

  // This form could never be saved, so it gives way to the entries as they now are.
  if outcome is :refused(:specimen_changed(changed)) { @list_entries(changed) }
  if outcome is not :saved { return }

  @dialog = none
  barcode = seen.dossier.barcode
  @select(barcode)
  if @page?.specimen() != @catalog.collection.find_specimen(barcode) {
    @notice = :done("{success} {barcode} has left the list.")
  }
}
