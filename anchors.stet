// Keeps the reads that stay where they are, so that later reads can find one to start with.

// Some reads can only be started with those at their own depth, and the others with any.
pub type Anchors { for_any_depth: Candidates, by_depth: Map<Size, Candidates> }

pub fn Anchors.new() -> Anchors {
  claim every at: Size {
    every depth: Size? { not result.has(at, depth) }
  }

  Anchors { for_any_depth: Candidates {}, by_depth: Map() }
}

// Reads have to be added in the order that they started.
pub fn Anchors.add(edit self, ends: [Size], position: Size, only_depth: Size?) {
  claim every at: Size {
    every depth: Size? {
      if @has(at, depth) {
        (old self).has(at, depth) or (at == position and depth == only_depth)
      }
    }
  }

  match only_depth {
    some(depth) => @by_depth.get_or_insert(depth, Candidates {}).add(ends, position)
    none => @for_any_depth.add(ends, position)
  }
}

// Finds a read that started at `from` or later and had ended by `to`. The depth is that of the
// reads that would start with it, if they share one.
pub fn Anchors.find(self, ends: [Size], from: Size, to: Size, depth: Size?) -> Size? {
  claim if result is some(at) {
    (@has(at, none) or @has(at, depth)) and from <= at < ends.size and ends[at] <= to
  }

  @for_any_depth.first_to_end(ends, from, to)
    else (try @by_depth.get(try depth)).first_to_end(ends, from, to)
}

pub spec fn Anchors.has(self, at: Size, only_depth: Size?) -> Bool {
  match only_depth {
    some(depth) => @by_depth.get(depth) is some(reads) and reads.positions.has(at)
    none => @for_any_depth.positions.has(at)
  }
}

// The positions rise, and their ends never fall. A read is dropped if a later one ended first,
// since whatever could start with it could start with that one too.
type Candidates { positions: List<Size> = [] }

fn Candidates.add(edit self, ends: [Size], position: Size) {
  claim every at in @positions { at == position or (old @positions).has(at) }

  while @positions.last() is some(last) and ends[position] < ends[last] { _ = @positions.pop() }
  @positions.push(position)
}

fn Candidates.first_to_end(self, ends: [Size], from: Size, to: Size) -> Size? {
  at = try @positions.get(@positions.partition_point(position => position < from))
  if ends[at] <= to { at } else { none }
}
