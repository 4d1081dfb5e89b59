// Files the positions of votes under the likenesses that they bar.
import ./repeats { Likeness }

pub type LikenessIndex { filed: Map<Likeness, List<Size>> = Map() }
  claim every _, positions in @filed { positions.is_sorted() }

pub fn LikenessIndex.new() -> LikenessIndex { LikenessIndex {} }

pub spec fn LikenessIndex.has(self, likeness: Likeness, at: Int) -> Bool {
  @filed.get(likeness) is some(positions) and any each in positions { each == at }
}

fn LikenessIndex.add_one(edit self, likeness: Likeness, position: Size) {
  proved require every at: Int { not @has(likeness, at) or at <= position }
  claim every other: Likeness, at: Int {
    @has(other, at) == ((old self).has(other, at) or (other == likeness and at == position))
  }

  prove if @filed.get(likeness) is some(positions) {
    every at in positions { @has(likeness, at) and at <= position }
  }

  @filed.get_or_insert(likeness, []).push(position)
}

pub fn LikenessIndex.add(edit self, likenesses: [Likeness], position: Size) {
  proved require every other: Likeness, at: Int { not @has(other, at) or at <= position }
  claim every other: Likeness, at: Int {
    @has(other, at) == ((old self).has(other, at) or (likenesses.has(other) and at == position))
  }

  for likeness in likenesses { @add_one(likeness, position) }
}

fn LikenessIndex.remove_one(edit self, likeness: Likeness, position: Size) {
  claim every other: Likeness, at: Int {
    @has(other, at) == ((old self).has(other, at) and not (other == likeness and at == position))
  }

  @filed[likeness].retain(each => each != position)
}

pub fn LikenessIndex.remove(edit self, likenesses: [Likeness], position: Size) {
  claim every other: Likeness, at: Int {
    @has(other, at)
      == ((old self).has(other, at) and not (likenesses.has(other) and at == position))
  }

  for likeness in likenesses { @remove_one(likeness, position) }
}

pub fn LikenessIndex.latest(self, likeness: Likeness) -> Size? {
  claim if result is some(at) { @has(likeness, at) }
  claim every at: Int {
    not @has(likeness, at) or (result is some(latest) and at <= latest)
  }

  (try @filed.get(likeness)).last()
}
