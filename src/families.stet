// A text attribute's families, such as kinds of defect. A span refers to a family by an id, so that
// its texts are kept once however many blocks have it. An id never comes to mean other texts.
import bytes { Bytes }

// The family of each text that isn't listed.
pub const other = "other"

// Gives the family's name for each text that's listed.
pub type FamilyList = Map<Text, Text>

pub fn family_of(text: Str, list: FamilyList) -> Text { list.get(text) else other }

pub type FamilyId = Size

// A family as one list had it. `other` has all texts but the `listed` ones, and any other family
// has just those. `example` is one of its texts.
pub data Family { name: Text, listed: Set<Text>, example: Text }

fn Family.new(name: Str, take listed: Set<Text>) -> Family {
  last = listed.keys().max() else ""
  Family { name, example: if name == other { "{last}+" } else { last }, listed }
}

pub fn Family.is_other(self) -> Bool { @name == other }

pub fn Family.has(self, text: [u8]) -> Bool {
  (text.utf8() is some(valid) and @listed.has(valid)) != @is_other()
}

pub fn Family.overlaps(self, second: Family) -> Bool {
  if @is_other() and second.is_other() { return true }

  // Of those that list their own texts, the shorter is tried.
  if @is_other() or (not second.is_other() and second.listed.size < @listed.size) {
    second.listed.any(text => @has(text.bytes))
  } else {
    @listed.any(text => second.has(text.bytes))
  }
}

// `ids` has the latest list's families by name, and is empty until there's a list. `bucketed` has
// those that a block has had as its bucket since a regrouping last finished. They outlast their
// list.
pub type Families {
  pub readonly list: FamilyList = Map(),
  pub readonly ids: Map<Text, FamilyId> = Map(),
  pub readonly by_id: Map<FamilyId, Family> = Map(),
  pub readonly bucketed: Set<FamilyId> = Set(),
  next_id: FamilyId = 1,
}

pub Families is Bytes

pub const no_families = Families {}

pub fn Families.has_list(self) -> Bool { not @ids.is_empty() }

pub fn Families.replace(edit self, take list: FamilyList) {
  bucketed = @bucketed
  @by_id.retain((id, _) => bucketed.has(id))
  @ids.clear()

  // A family that has the same texts as a bucket is that bucket, whatever it's called now.
  listed = listed_by_family(list)
  for id, kept in @by_id {
    name = family_of(kept.example, list)
    if kept.is_other() == (name == other) and kept.listed == listed[name] { @ids[name] = id }
  }

  for name, texts in listed {
    if @ids.has(name) { continue }
    @ids[name] = @next_id
    @by_id[@next_id] = Family(name, texts)
    @next_id += 1
  }

  @list = list
}

pub fn Families.note_bucket(edit self, id: FamilyId) { @bucketed.add(id) }

pub fn Families.forget_buckets(edit self) { @bucketed.clear() }

// Names a bucket, as in "edge@3". The id alone tells it from the others, so the name is cut down to
// what a command line can always hold.
pub fn Families.bucket_label(self, id: FamilyId) -> Text {
  "{@by_id[id].name.cut('\0').0.first_bytes(40)}@{id}"
}

// Only a bucket that outlasts its list can be named, so a new list changes no answer.
pub fn Families.bucket_named(self, label: Str) -> FamilyId? {
  id = try FamilyId.of(try (try label.cut_last('@').1).to_int())
  if @bucketed.has(id) and @bucket_label(id) == label { id } else { none }
}

fn listed_by_family(list: FamilyList) -> Map<Text, Set<Text>> {
  var listed = Map<Text, Set<Text>>()
  listed[other] = Set()
  for text, name in list {
    if name == other { continue }
    listed.get_or_insert(name, Set()).add(text)
    listed[other].add(text)
  }

  listed
}
