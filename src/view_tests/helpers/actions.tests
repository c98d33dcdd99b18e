// What users do, and what befalls their file, for tests that try each kind or draw a series.
import /test/keystrokes { add_as_new, clear_field, find, list_all }
import /test/samples { sample }
import ./users { disk_with_sample }

// This only says which kind of fake `Fs` is here. A mishap happens on the calling test's disk.
with Fs, Disk, FileInfo, FileControl = disk_with_sample()

// Fills in "Corrected by", leaves the reason blank, and saves.
pub const sign = "{clear_field}A. Ng\r\r"

// Each kind of change. From the sample's first screen, the `opening` goes to a page where it works,
// or types a new name. The `keys` get it ready, and the `last_key` saves it.
pub table Edit  | opening: Str  | keys: Str             | last_key: Str | success: Str {
  add_name      | "Carex nigra" | ""                    | add_as_new    | "Added the name."
  delete_name   | "poa anua\r"  | "x"                   | "y"           | "Deleted Poa anua."
  sink          | "poa anua\r"  | "spoa annua"          | "\r"          | "is now a synonym"
  reinstate     | "virgulus\r"  | "u"                   | "y"           | "is accepted again."
  add_specimen  | list_all      | "nH0007\r\r"          | "\r"          | "Added H0007"
  add_duplicate | list_all      | "aNY\r"               | "\r"          | "Added the duplicate."
  determine     | "isoetes\r"   | "dpoa annua\rA. Ng\r" | "\r"          | "Added the determination."
  correct       | list_all      | "e\rX\r\rA. Ng\r"     | "\r"          | "Corrected the entry."
  withdraw      | list_all      | "ejwA. Ng\r"          | "\r"          | "Withdrew the entry."
}

pub fn Edit.all_but_last_key(self) -> Text { "{@opening}{@keys}" }
pub fn Edit.all_keys(self) -> Text { "{@opening}{@keys}{@last_key}" }

// What can be tried on whichever page is open: each edit, and what takes two saves or none. It may
// be refused there, or need a specimen that isn't there.
pub type Errand =
  | attempt(Edit)
  | add_and_determine
  | determine_as_new
  | repeat_sheet
  | find_sheet
  | find_no_sheet

pub fn every_errand() -> List<Errand> {
  Edit.all.map(made => Errand.attempt(made))
    + [:add_and_determine, :determine_as_new, :repeat_sheet, :find_sheet, :find_no_sheet]
}

pub fn Errand.keys(self) -> Text {
  match self {
    :attempt(made) => "{made.keys}{made.last_key}"
    :add_and_determine => "{Errand.attempt(:add_specimen).keys()}A. Ng\r\r"
    :determine_as_new => "dAa nova{add_as_new}\rA. Ng\r\r"
    :repeat_sheet => "aK\rK000101\r"
    :find_sheet => "{find}H0004\r"
    :find_no_sheet => "{find}H9\r"
  }
}

pub type Mishap = removed | emptied | cut_short | forbidden

pub fn Mishap.happen(self) {
  match self {
    :removed => _ = Fs.files.swap_remove("plants.json")
    :emptied => Fs.write_file("plants.json", "")
    :cut_short => Fs.write_file("plants.json", sample[..sample.size / 2])
    :forbidden => Fs.denied.push("plants.json")
  }
}
