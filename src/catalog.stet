// The collection as it was last read or saved, with its names in order for searching.
import unicode
import extra/fuzzy
import ./collection { Collection }
import ./labels
import ./taxonomy { NameId }

// `spellings[i]` is the visible spelling of `names[i]`.
pub type Catalog { pub readonly collection: Collection, names: List<NameId>, spellings: List<Text> }

pub fn Catalog.new(take collection: Collection) -> Catalog {
  names = collection.taxonomy.alphabetical()
  spellings = names.map(name => labels.visible(collection.taxonomy.spelling(name)))
  Catalog { collection, names, spellings }
}

// A capital letter would make the search case-sensitive, which names aren't.
pub fn query(typed: Str) -> fuzzy.Query { fuzzy.query(unicode.lower(labels.visible(typed))) }

// Returns the names that have the typed letters in order, with the best match first. A name that's
// typed in full always comes first.
pub fn Catalog.search(self, typed: Str) -> List<NameId> {
  matches = query(typed).best_match_indexes(@spellings, @spellings.size).map(at => @names[at])
  exact = @collection.taxonomy.find(typed) else return matches
  [exact] + matches.filter(name => name != exact)
}
