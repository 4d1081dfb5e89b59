// The members who are present, none of whom is counted twice under other capitals.
import unicode
import ./record { Member }

pub type Roll {
  members: Set<Member> = Set(),
  by_key: Map<Text, Set<Member>> = Map(),  // This saves comparing a newcomer with every member.
}

fn key(name: Str) -> Text { unicode.name_key(unicode.upper(name)) }

// Whether the names differ only in capitals. The key alone would join "Weiß" with "Weiss", and
// "Sıla" with "Sila", which only become alike when one of them is written all in capitals.
fn is_same_name(one: Str, other: Str) -> Bool {
  key(one) == key(other)
    and (unicode.equals_no_case(unicode.nfd(one), unicode.nfd(other))
      or one == unicode.upper(one)
      or other == unicode.upper(other))
}

pub fn Roll.new() -> Roll { Roll {} }

pub fn Roll.count(self) -> Size { @members.size }

pub fn Roll.has(self, member: Str) -> Bool { @members.has(member) }

// The member who's present under this name, or under the same in other capitals.
pub fn Roll.find(self, name: Str) -> Member? {
  if @members.has(name) { return name }
  for member in try @by_key.get(key(name)) {
    if is_same_name(member, name) { return member }
  }

  none
}

pub fn Roll.add(edit self, member: Str) {
  proved require @find(member) is none

  @members.add(member)
  @by_key.get_or_insert(key(member), Set()).add(member)
}

pub fn Roll.remove(edit self, member: Str) {
  require @has(member)

  _ = @members.swap_remove(member)
  _ = @by_key[key(member)].swap_remove(member)
}
