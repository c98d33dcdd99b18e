// The state of the interface. Its parts say what the user can do to it.
part app/browsing, app/file, app/names, app/specimens

import io
import time { Date }
import ./barcode_prompt { BarcodePrompt }
import ./catalog { Catalog }
import ./change { Change, SeenEntry, SeenName }
import ./collection { Collection, Specimen, SpecimenId }
import ./drafts { Correction, DeterminationDraft, EntryDraft }
import ./entries { Determination, Dossier, Duplicate, Entry, Signature }
import ./finder { Match }
import ./forms { Form }
import ./keyboard
import ./labels
import ./notices { Notice }
import ./page { Page }
import ./picker { Choice, Picker }
import ./refusal { Refusal }
import ./storage
import ./taxonomy { NameId }

pub type Dialog =
  | history(SpecimenId)
  | chain(NameId)
  | choose_name(Purpose, Picker)
  | find(BarcodePrompt)
  | choose_match(Frozen<List<Match>>, selected: Size)
  | entries(Dossier, selected: Size)
  | form(Form)
  | confirm(question: Text, wanted: Change, success: Text)

// What a name is being chosen for.
pub type Purpose =
  | to_sink(synonym: SeenName)
  | to_determine(barcode: Text)
  | to_correct(SeenEntry, Determination)

pub data App {
  file: Path,
  version: storage.Version,
  catalog: Frozen<Catalog>,
  search: Picker,
  // The specimens that are on the screen, in place of the search.
  page: Page? = none,
  // Only what answers a key opens or closes this. Reading or saving the file leaves it open.
  dialog: Dialog? = none,
  notice: Notice? = none,
  // Says why the records may be out of date. Unlike a notice, it lasts until they no longer are.
  warning: Text? = none,
  // Some keys may have been misread, so saves are held up. keyboard.stet says when and why.
  is_in_doubt: Bool = false,
  // One person usually determines many sheets in a row.
  last_determiner: Text = "",
  last_corrector: Text = "",
}
