// The state of the interface.
import ./taxonomy { Taxonomy }

pub data App { names: List<Text>, selected: Size = 0 }

pub fn App.new(opened: Taxonomy) -> App {
  App { names: opened.alphabetical().map(name => copy opened.spelling(name)) }
}
