// Lemmas about synonym chains.
part of taxonomy

spec fn Taxonomy.leads_within(self, start: NameId, name: NameId, most_links: Int) -> Bool {
  any links in 0..=most_links { @follow(start, links) == name }
}

proof fn synonym_leads_there_too(
  names: Taxonomy,
  synonym: NameId,
  target: NameId,
  name: NameId,
  most_links: Int,
) {
  require names.sunk_into(synonym) == target and names.leads_within(target, name, most_links)
  claim names.leads_within(synonym, name, most_links + 1)

  prove every links in 0..=most_links {
    names.follow(synonym, links + 1) == names.follow(target, links)
  }
}

// A list that has the synonyms of each of its names has every name that leads into it.
proof fn none_is_missed(names: Taxonomy, found: [NameId], start: NameId, links: Int) {
  require every other: NameId {
    if names.sunk_into(other) is some(next) and found.has(next) { found.has(other) }
  }

  claim if names.follow(start, links) is some(end) and found.has(end) { found.has(start) }
}
