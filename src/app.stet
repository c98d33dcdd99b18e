// The state of the interface.
import ./collection { Collection }

pub data App { names: List<Text>, selected: Size = 0 }

pub fn App.new(opened: Collection) -> App {
  App { names: opened.taxonomy.alphabetical().map(name => copy opened.taxonomy.spelling(name)) }
}
