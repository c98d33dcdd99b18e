// The plant names, and the links that sink one name into another as its synonym.
part proofs/taxonomy

import idmap { Groups, Id, NamedIdMap }
import ./labels
import ./refusal { Refusal }

pub data Name { spelling: Text }
pub type NameId = Id<Name>

// Where a name's synonym chain leads. A loop lists its names in the order of their links, without
// the names that only lead into it.
pub type Resolution = accepted(NameId) | looped(List<NameId>)

pub type Taxonomy {
  pub readonly names: NamedIdMap<Text, Name> = NamedIdMap.new(),
  // Each name owns the names that are sunk directly into it.
  pub readonly synonyms: Groups<Name, Name> = Groups.new(),
}
  // Both ends of every synonym link are names that exist.
  claim @synonyms.joins(@names.by_id, @names.by_id)

  // Each name is filed under its own spelling and no other, so no two have the same one.
  claim every key: Text, id: NameId {
    (@names.find(key) == id) == (@names.get(id) is some(name) and labels.key(name.spelling) == key)
  }

pub fn Taxonomy.new() -> Taxonomy { Taxonomy {} }

pub fn Taxonomy.has(self, name: NameId) -> Bool { @names.has(name) }

pub fn Taxonomy.find(self, spelling: Str) -> NameId? {
  claim every id: NameId {
    (result == id) == (@has(id) and labels.key(@spelling(id)) == labels.key(spelling))
  }

  @names.find(labels.key(spelling))
}

pub fn Taxonomy.look_up(self, spelling: Str) -> NameId {
  claim succeeds == (@find(spelling) is not none)
  claim if succeeds { @find(spelling) == result and @has(result) }

  @find(spelling) else fail Refusal.no_such_name(spelling)
}

pub fn Taxonomy.spelling(self, name: NameId) -> Str { @names.at(name).spelling }

pub fn Taxonomy.alphabetical(self) -> List<NameId> {
  @names.by_id.ids().sorted_by(name => @names.name_of(name)[..])
}

// Returns the name that this one is directly a synonym of.
pub fn Taxonomy.sunk_into(self, name: NameId) -> NameId? { @synonyms.owner_of(name) }

pub fn Taxonomy.add(edit self, spelling: Str) -> NameId {
  if labels.is_blank(spelling) { fail Refusal.blank("name") }
  name = Name { spelling: labels.tidy(spelling) }
  key = labels.key(name.spelling)
  if @names.find(key) is some(recorded) {
    fail Refusal.name_exists(name.spelling, @spelling(recorded))
  }

  @names.add(key, name) else panic("no name has this key")
}

// Makes `synonym` a synonym of `target`, in place of any link that it had. This may close a loop.
pub fn Taxonomy.sink(edit self, synonym: NameId, target: NameId) {
  require @has(synonym) and @has(target)
  claim @sunk_into(synonym) == target
  claim every other: NameId {
    other == synonym or @sunk_into(other) == (old self).sunk_into(other)
  }

  @synonyms.put(target, synonym)
}

// Makes a name accepted again, if it was a synonym.
pub fn Taxonomy.reinstate(edit self, name: NameId) {
  claim @sunk_into(name) is none
  claim every other: NameId {
    other == name or @sunk_into(other) == (old self).sunk_into(other)
  }

  _ = @synonyms.remove_member(name)
}

// If the name is itself a synonym, its own link goes with it.
pub fn Taxonomy.delete(edit self, name: NameId) {
  require @has(name)
  claim fails == any other: NameId { (old self).sunk_into(other) == name }
  claim if fails { identical(self, old self) } else { not @has(name) }
  claim every other: NameId {
    other == name
      or (@has(other) == (old self).has(other) and @sunk_into(other) == (old self).sunk_into(other))
  }

  count = @synonyms.members_of(name).size
  if count > 0 { fail Refusal.name_has_synonyms(count) }
  _ = @synonyms.remove_member(name)
  _ = @names.remove(name)
}

// The name that's so many links along the chain from `start`, or none if the chain ends before it.
pub spec fn Taxonomy.follow(self, start: NameId, links: Int) -> NameId? {
  if links <= 0 { return start }
  @synonyms.owner_of(try @follow(start, links - 1))
}

pub spec fn Taxonomy.leads_to(self, start: NameId, name: NameId) -> Bool {
  any links: Int { @follow(start, links) == name }
}

// Whether each name is a synonym of the next, the last is one of the first, and none is repeated.
pub spec fn Taxonomy.is_loop(self, names: [NameId]) -> Bool {
  names.size > 0
    and names.all_distinct(name => name)
    and (every i in 1..names.size { @synonyms.owner_of(names[i - 1]) == names[i] })
    and @synonyms.owner_of(names[names.size - 1]) == names[0]
}

pub spec fn Taxonomy.resolves_to(self, start: NameId, resolution: Resolution) -> Bool {
  match resolution {
    :accepted(end) => @leads_to(start, end) and @synonyms.owner_of(end) is none
    :looped(names) => @is_loop(names) and @leads_to(start, names[0])
  }
}

// Lists `start` and the names that it leads to, up to the chain's end or until one would repeat.
pub fn Taxonomy.chain(self, start: NameId) -> List<NameId> {
  require @has(start)
  claim terminates
  claim result.size > 0 and result.all_distinct(name => name)
  claim every i in 0..result.size { @follow(start, i) == result[i] and @has(result[i]) }
  claim if @sunk_into(result[result.size - 1]) is some(next) { result.has(next) }

  var chain: List<NameId> = [start], seen = Set.of([start])
  while @sunk_into(chain[chain.size - 1]) is some(next) and not seen.has(next) {
    invariant chain.size > 0 and chain.all_distinct(name => name)
    invariant every i in 0..chain.size { @follow(start, i) == chain[i] and @has(chain[i]) }
    invariant every name: NameId { seen.has(name) == chain.has(name) }
    decreases @names.by_id.size() - chain.size

    chain.push(next)
    _ = seen.add(next)

    // No name is visited twice, so the chain can't outgrow the list of names.
    proof pigeonhole_in_range(chain, name => @names.by_id.position_of(name), 0, @names.by_id.size())
  }

  chain
}

pub fn Taxonomy.resolve(self, start: NameId) -> Resolution {
  require @has(start)
  claim terminates
  claim @resolves_to(start, result)

  // Nobody is shown a name as accepted that has been sunk or deleted.
  claim if result is :accepted(end) { @has(end) and @sunk_into(end) is none }

  chain = @chain(start)
  last = chain[chain.size - 1]
  repeated = @sunk_into(last) else return :accepted(last)
  loop_start = chain.find(repeated) else panic("a chain stops early only at a name that it has")
  :looped(chain[loop_start..])
}

// Lists `name`, and each other name whose chain passes through it.
pub fn Taxonomy.with_synonyms(self, name: NameId) -> List<NameId> {
  require @has(name)
  claim terminates
  claim never panics
  claim result.all_distinct(each => each)
  claim every other: NameId { result.has(other) == @leads_to(other, name) }

  var found: List<NameId> = [name], visited = 0
  while found.get(visited) is some(target) {
    invariant 0 <= visited <= found.size <= @names.by_id.size()
    invariant found.all_distinct(each => each) and every each in found { @has(each) }
    invariant every other: NameId {
      found.has(other)
        == (other == name or (@sunk_into(other) is some(next) and found[..visited].has(next)))
    }

    invariant every each in found { @leads_within(each, name, visited) }
    decreases @names.by_id.size() - visited

    prove every synonym in @synonyms.members_of(target) {
      @leads_within(synonym, name, visited + 1)
    } by {
      synonym_leads_there_too(self, synonym, target, name, visited)
    }

    // A name has only one link, so `name` is the only one that could be found twice.
    found.append(@synonyms.members_of(target).filter(synonym => synonym != name))
    visited += 1

    // No name is found twice, so the list can't outgrow the list of names.
    prove found.all_distinct(each => each)
    prove every each in found { @has(each) }
    proof pigeonhole_in_range(found, each => @names.by_id.position_of(each), 0, @names.by_id.size())
  }

  prove every other: NameId, links: Int {
    if @follow(other, links) == name { found.has(other) }
  } by {
    none_is_missed(self, found, other, links)
  }

  found
}

// Says what a name's current name is, as in "Poa annua" or "LOOP: A → B → A".
pub fn Taxonomy.describe(self, resolution: Resolution) -> Text {
  match resolution {
    :accepted(name) => @spelling(name)
    :looped(names) => "LOOP: {@describe_path(names)} → {@spelling(names[0])}"
  }
}

pub fn Taxonomy.describe_path(self, names: [NameId]) -> Text {
  names.map(name => @spelling(name)).join(" → ")
}
