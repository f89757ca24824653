// Keeps the reads that stay where they are, so that a later read can find one to start with.

// The positions rise, and their ends never fall. A read is dropped if a later one ended first,
// since whatever could start with it could start with that one too.
pub type Anchors { pub readonly positions: List<Size> }

pub fn Anchors.new() -> Anchors { Anchors { positions: [] } }

// Reads have to be added in the order that they started.
pub fn Anchors.add(edit self, ends: [Size], position: Size) {
  claim every at in @positions { at == position or (old @positions).has(at) }

  while @positions.last() is some(last) and ends[position] < ends[last] { _ = @positions.pop() }
  @positions.push(position)
}

// Of the reads that started at `from` or later and had ended by `to`, returns the first to end.
pub fn Anchors.first_between(self, ends: [Size], from: Size, to: Size) -> Size? {
  claim if result is some(at) { @positions.has(at) and from <= at }

  at = try @positions.get(@positions.partition_point(position => position < from))
  if ends[at] <= to { at } else { none }
}
