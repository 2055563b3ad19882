// A text attribute's families, such as kinds of defect. A span refers to a family by an id, so that
// its texts are kept once however many blocks have it. An id never comes to mean other texts.
import bytes { Bytes }

// The family of each text that isn't listed.
pub const other = "other"

// Gives the family's name for each text that's listed.
pub type FamilyList = Map<Text, Text>

pub fn family_of(text: Str, list: FamilyList) -> Text { list.get(text) else other }

pub type FamilyId = Size

// A family as one list had it. `other` has all texts but the `listed` ones, and any other family
// has just those. `example` is one of its texts.
pub data Family { name: Text, listed: Set<Text>, example: Text }
  where listed.has(example) != (name == other)

fn Family.new(name: Str, take listed: Set<Text>) -> Family {
  claim result.name == name and identical(result.listed, old listed)

  if name != other { return Family { name, example: listed.key_at(0), listed } }

  var example = ""
  while listed.has(example) { example.add("+") }
  Family { name, listed, example }
}

pub fn Family.is_other(self) -> Bool { @name == other }

pub fn Family.has(self, text: [u8]) -> Bool {
  (text.utf8() is some(valid) and @listed.has(valid)) != @is_other()
}

pub fn Family.overlaps(self, second: Family) -> Bool {
  claim result == any text: List<u8> { @has(text) and second.has(text) }

  // In the proof, a byte that isn't UTF-8 stands for the texts that no list has.
  prove @has([255]) == @is_other() and second.has([255]) == second.is_other()
  if @is_other() and second.is_other() { return true }

  // Of those that list their own texts, the shorter is tried.
  if @is_other() or (not second.is_other() and second.listed.size < @listed.size) {
    second.listed.any(text => @has(text.bytes))
  } else {
    @listed.any(text => second.has(text.bytes))
  }
}

// `ids` has the latest list's families by name, and is empty until there's a list. `bucketed` has
// those that a block has had as its bucket since a regrouping last finished. They outlast their
// list.
pub type Families {
  pub readonly list: FamilyList = Map(),
  pub readonly ids: Map<Text, FamilyId> = Map(),
  pub readonly by_id: Map<FamilyId, Family> = Map(),
  pub readonly bucketed: Set<FamilyId> = Set(),
  next_id: FamilyId = 1,
}
  claim every id, _ in @by_id { id < @next_id }
  claim @ids.is_empty() or @ids.has(other)
  // Each of the latest families lists only the texts that it should, and it lists all of those.
  claim every name, id in @ids {
    @by_id.get(id) is some(family)
      and family.is_other() == (name == other)
      and every text in family.listed { is_listed_in(name, text, @list) }
  }
  claim every text, name in @list {
    name == other or (lists(@ids, @by_id, name, text) and lists(@ids, @by_id, other, text))
  }

// Whether the family with this name has the text among its `listed` ones.
fn is_listed_in(name: Str, text: Str, list: FamilyList) -> Bool {
  (family_of(text, list) == name) != (name == other)
}

fn lists(ids: Map<Text, FamilyId>, by_id: Map<FamilyId, Family>, name: Str, text: Str) -> Bool {
  ids.get(name) is some(id) and by_id.get(id) is some(family) and family.listed.has(text)
}

pub Families is Bytes

pub const no_families = Families {}

pub fn Families.has_list(self) -> Bool { not @ids.is_empty() }

pub fn Families.replace(edit self, take list: FamilyList) {
  claim identical(@list, old list) and identical(@bucketed, old @bucketed)
  claim every name: Text {
    @ids.has(name) == (name == other or (old list).values().has(name))
  }

  // A bucket keeps its texts, and no id is used again for others.
  claim every id in @bucketed {
    if (old @by_id).has(id) { identical(@by_id.get(id), (old @by_id).get(id)) }
  }

  claim every id, family in @by_id {
    id >= old @next_id or identical((old @by_id).get(id), some(family))
  }

  bucketed = @bucketed
  @by_id.retain((id, _) => bucketed.has(id))
  @ids.clear()

  // A family that has the same texts as a bucket is that bucket, whatever it's called now.
  listed = listed_by_family(list)
  for id, kept in @by_id {
    invariant are_as_listed(@ids, @by_id, listed)

    name = family_of(kept.example, list)
    if kept.is_other() == (name == other) and kept.listed == listed[name] { @ids[name] = id }
  }

  spec kept_families = @by_id
  for name, texts in listed {
    invariant are_as_listed(@ids, @by_id, listed)
    invariant every done, _ in listed { _rest.has(done) or @ids.has(done) }
    invariant @next_id >= old @next_id and every id, _ in @by_id { id < @next_id }
    invariant every id: FamilyId {
      id >= old @next_id or identical(@by_id.get(id), kept_families.get(id))
    }

    if @ids.has(name) { continue }
    @ids[name] = @next_id
    @by_id[@next_id] = Family(name, texts)
    @next_id += 1
  }

  @list = list
}

spec fn are_as_listed(
  ids: Map<Text, FamilyId>,
  by_id: Map<FamilyId, Family>,
  listed: Map<Text, Set<Text>>,
) -> Bool {
  every name, id in ids {
    by_id.get(id) is some(family)
      and family.is_other() == (name == other)
      and listed.get(name) is some(texts)
      and family.listed == texts
  }
}

pub fn Families.note_bucket(edit self, id: FamilyId) { @bucketed.add(id) }

pub fn Families.forget_buckets(edit self) { @bucketed.clear() }

// Names a bucket, as in "edge@3". The id alone tells it from the others, so the name is cut down to
// what a command line can always hold.
pub fn Families.bucket_label(self, id: FamilyId) -> Text {
  "{@by_id[id].name.cut('\0').0.first_bytes(40)}@{id}"
}

// Only a bucket that outlasts its list can be named, so a new list changes no answer.
pub fn Families.bucket_named(self, label: Str) -> FamilyId? {
  id = try FamilyId.of(try (try label.cut_last('@').1).to_int())
  if @bucketed.has(id) and @bucket_label(id) == label { id } else { none }
}

fn listed_by_family(list: FamilyList) -> Map<Text, Set<Text>> {
  claim every name: Text {
    result.has(name) == (name == other or list.values().has(name))
  }

  claim every name, listed in result {
    every text: Text { listed.has(text) == is_listed_in(name, text, list) }
  }

  var listed = Map<Text, Set<Text>>()
  listed[other] = Set()
  for text, name in list {
    invariant listed.has(other)
    invariant every family: Text, value: Text {
      (listed.get(family) is some(texts) and texts.has(value))
        == (not _rest.has(value) and is_listed_in(family, value, list))
    }

    if name == other { continue }
    listed.get_or_insert(name, Set()).add(text)
    listed[other].add(text)
  }

  listed
}
