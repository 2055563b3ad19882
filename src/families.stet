// A text attribute's families, such as kinds of defect.
import bytes { Bytes }

// The family of each text that isn't listed.
pub const other = "other"

// Gives the family's name for each text that's listed.
pub type FamilyList = Map<Text, Text>

pub type Families { pub readonly list: FamilyList = Map(), pub readonly has_list: Bool = false }

pub Families is Bytes

pub const no_families = Families {}

pub fn Families.count(self) -> Size { Set.of(@list.values() + [other]).size }

pub fn Families.replace(edit self, take list: FamilyList) {
  @list = list
  @has_list = true
}
