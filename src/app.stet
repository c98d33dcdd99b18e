// The state of the interface.
import ./catalog { Catalog }
import ./collection { Collection, SpecimenId }
import ./page { Page }
import ./picker { Picker }
import ./taxonomy { NameId }

pub type Dialog = history(SpecimenId) | chain(NameId)

pub data App {
  catalog: Frozen<Catalog>,
  search: Picker,
  // The specimens that are on the screen, in place of the search.
  page: Page? = none,
  dialog: Dialog? = none,
}

pub fn App.new(take opened: Collection) -> App {
  catalog = Frozen.of(Catalog.new(opened))
  App { catalog, search: Picker.new(catalog) }
}

// Shows a name's specimens, or all of them if `name` is none.
pub fn App.open(edit self, name: NameId?) { @page = Page.new(@catalog.collection, name) }

pub fn App.start_search(edit self) {
  @page = none
  @search = Picker.new(@catalog)
}
