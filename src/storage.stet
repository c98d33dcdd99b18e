// The collection's file. It's JSON that people can read and edit, so records refer to a name by its
// spelling, and whatever is read goes through the same checks as what's typed.
import io
import json { Json }
import ./taxonomy { Taxonomy }

data SavedCollection { names: List<SavedName> = [] }
data SavedName { name: Text, synonym_of: Text? = none }

SavedCollection is Json { is_saved = true }

// The file isn't a valid collection.
pub data Damaged { reason: Text }

pub Damaged is Shown {
  fn text(self) -> Text { "The file isn't a valid collection. {@reason}" }
}

// A file that doesn't exist yet is an empty collection.
pub fn load(path: Path) -> Taxonomy {
  contents = io.read(path) catch io.Error { reason: :missing, .. } { return Taxonomy.new() }
  decode(contents)
}

pub fn decode(contents: [u8]) -> Taxonomy {
  restore(json.decode_saved<SavedCollection>(contents)) catch e { fail Damaged { reason: "{e}" } }
}

fn restore(saved: SavedCollection) -> Taxonomy {
  var restored = Taxonomy.new()
  for entry in saved.names { _ = restored.add(entry.name) }
  for entry in saved.names {
    target = entry.synonym_of else continue
    restored.sink(restored.look_up(entry.name), restored.look_up(target))
  }

  restored
}
