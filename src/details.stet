// Draws records. Nothing here handles a key or changes the state.
import extra/term_ui as ui
import extra/tui { Style }
import ./change { SeenName }
import ./collection { DeterminationId, Collection, SpecimenId }
import ./entries { Note }
import ./labels
import ./page { Row }
import ./styles
import ./taxonomy { NameId, Resolution, Taxonomy }

// Values line up after their titles, here and in the forms.
pub const title_columns = 14
const note_title_columns = 7

// A year or a month takes a whole date's width, so that the names after it line up.
const date_columns = 10

pub const specimen_columns = [
  ui.TableColumn { title: "Barcode", width: :at_most(20) },
  ui.TableColumn { title: "Current name", width: :weighted(2) },
  ui.TableColumn { title: "Collector" },
]

pub fn specimen_cell(records: Collection, row: Row, column: Size) {
  specimen = records.specimens.at(row.specimen)
  style = Style { dim: row.is_former }
  match column {
    0 => ui.label(specimen.barcode, style: style)
    1 => {
      (current, color) = current_name(records, row.specimen)
      ui.label(current, style: Style { ..color, dim: row.is_former })
    }
    else => ui.label(specimen.collector, style: style)
  }
}

fn current_name(records: Collection, specimen: SpecimenId) -> (Text, Style) {
  current = records.current_name(specimen) else return ("(undetermined)", Style {})
  (records.taxonomy.describe(current), style_of(current))
}

pub fn style_of(current: Resolution) -> Style {
  if current is :looped(_) { styles.problem } else { Style {} }
}

// The link that a change would replace or drop. A page's heading gives only the end of the chain,
// which can stay the same when someone else changes the link.
pub fn link_line(name: SeenName) -> Text {
  name.synonym_of.map(target => "At present it's a synonym of {target}.") else ""
}

pub fn specimen_summary(records: Collection, id: SpecimenId) {
  specimen = records.specimens.at(id)
  (current, style) = current_name(records, id)
  titled_value("Current name", current, style: Style { ..style, bold: true })
  if records.latest(id) is some(latest) {
    record = records.determinations.at(latest)
    written = records.taxonomy.spelling(records.name_on(latest))
    titled_value("Latest det.", "{written}, by {record.determiner}, {record.date}")
  }

  titled_value("Collector", specimen.collector)
  titled_value("Locality", specimen.locality)
  titled_value("Duplicates", duplicate_list(records, id))
}

pub fn titled_value(title: Str, value: Str, style: Style = Style {}, width: u8 = title_columns) {
  ui.row(() => {
    ui.label(title, style: styles.muted, width: :fixed(width))
    ui.text(entries.or_none(value), style: style, width: :fill)
  })
}

fn duplicate_list(records: Collection, specimen: SpecimenId) -> Text {
  records.duplicates_of(specimen).map(id => records.duplicates.at(id).label()).join(", ")
}

// Everything about a specimen, including what didn't fit in the panel below the list.
pub fn history(records: Collection, specimen: SpecimenId) {
  determinations = records.history(specimen)
  if determinations.is_empty() { ui.label("No determinations yet.", style: styles.muted) }
  for at, id in determinations { determination_lines(records, id, is_latest: at == 0) }
  ui.separator()
  specimen_summary(records, specimen)

  notes = records.notes_on(specimen)
  if notes.is_empty() { return }
  ui.separator()
  ui.label("Corrections", style: styles.heading)
  for _, note in reverse notes { note_lines(note) }
}

fn note_lines(note: Note) {
  signature = note.signature
  action = if note.became is none { "Withdrawn" } else { "Corrected" }
  reason = if labels.is_blank(signature.reason) { "" } else { ": {signature.reason}" }
  ui.row(gap: 2, () => {
    ui.label("{signature.date}")
    ui.column(width: :fill, () => {
      ui.text("{action} by {signature.corrected_by}{reason}")
      titled_value("Was", note.was.label(), width: note_title_columns)
      if note.became is some(entry) {
        titled_value("Became", entry.label(), width: note_title_columns)
      }
    })
  })
}

fn determination_lines(records: Collection, id: DeterminationId, is_latest: Bool) {
  record = records.determinations.at(id)
  written = records.name_on(id)
  ui.row(gap: 2, () => {
    ui.label("{record.date}", style: Style { bold: is_latest }, width: :fixed(date_columns))
    ui.column(width: :fill, () => {
      ui.text(records.taxonomy.spelling(written), style: Style { bold: is_latest })
      ui.text("det. {record.determiner}", style: styles.muted)
      current = records.taxonomy.resolve(written)
      if current != :accepted(written) {
        ui.text("= {records.taxonomy.describe(current)}", style: style_of(current))
      }
    })
  })
}

// Each link from a name to its chain's end, and then the names that are sunk directly into it.
pub fn chain(names: Taxonomy, name: NameId) {
  path = names.chain(name)
  lines = path.map(link => names.spelling(link)).join("\n→ ")
  if names.sunk_into(path[path.size - 1]) is some(repeated) {
    ui.text(lines)
    ui.text("→ {names.spelling(repeated)} (again, so this is a loop)", style: styles.problem)
  } else {
    ui.text("{lines} (accepted)")
  }

  synonyms = names.synonyms.members_of(name)
    .map(synonym => names.spelling(synonym))
    .sorted_by(spelling => labels.visible(spelling))
  ui.separator()
  titled_value("Its synonyms", synonyms.join("\n"))
}
