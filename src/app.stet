// The state of the interface.
import ./catalog { Catalog }
import ./collection { Collection }
import ./picker { Picker }

pub data App { catalog: Frozen<Catalog>, search: Picker }

pub fn App.new(take opened: Collection) -> App {
  catalog = Frozen.of(Catalog.new(opened))
  App { catalog, search: Picker.new(catalog) }
}
