// The plant names.
import idmap { Id, NamedIdMap }
import ./labels
import ./refusal { Refusal }

pub data Name { spelling: Text }
pub type NameId = Id<Name>

pub type Taxonomy { pub readonly names: NamedIdMap<Text, Name> = NamedIdMap.new() }

pub fn Taxonomy.new() -> Taxonomy { Taxonomy {} }

pub fn Taxonomy.find(self, spelling: Str) -> NameId? { @names.find(labels.key(spelling)) }

pub fn Taxonomy.spelling(self, name: NameId) -> Str { @names.at(name).spelling }

pub fn Taxonomy.alphabetical(self) -> List<NameId> {
  @names.by_id.ids().sorted_by(name => @names.name_of(name)[..])
}

pub fn Taxonomy.add(edit self, spelling: Str) -> NameId {
  if labels.is_blank(spelling) { fail Refusal.blank("name") }
  name = Name { spelling: labels.tidy(spelling) }
  @names.add(labels.key(spelling), name) else fail Refusal.name_exists(name.spelling)
}
