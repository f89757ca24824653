// Keeps the reads that stay where they are, so that later reads can find one to start with.

// Some reads can only be started with those in their own round, and the others with any.
pub type Anchors { for_any_round: Candidates, by_round: Map<Size, Candidates> }

pub fn Anchors.new() -> Anchors {
  claim every at: Size {
    every round: Size? { not result.has(at, round) }
  }

  Anchors { for_any_round: Candidates {}, by_round: Map() }
}

// Reads have to be added in the order that they started.
pub fn Anchors.add(edit self, ends: [Size], position: Size, only_round: Size?) {
  claim every at: Size {
    every round: Size? {
      if @has(at, round) {
        (old self).has(at, round) or (at == position and round == only_round)
      }
    }
  }

  match only_round {
    some(round) => @by_round.get_or_insert(round, Candidates {}).add(ends, position)
    none => @for_any_round.add(ends, position)
  }
}

// Finds a read that started at `from` or later and had ended by `to`. The round is that of the
// reads that would start with it, if they share one.
pub fn Anchors.find(self, ends: [Size], from: Size, to: Size, round: Size?) -> Size? {
  claim if result is some(at) {
    (@has(at, none) or @has(at, round)) and from <= at < ends.size and ends[at] <= to
  }

  @for_any_round.first_to_end(ends, from, to)
    else (try @by_round.get(try round)).first_to_end(ends, from, to)
}

pub spec fn Anchors.has(self, at: Size, only_round: Size?) -> Bool {
  match only_round {
    some(round) => @by_round.get(round) is some(reads) and reads.positions.has(at)
    none => @for_any_round.positions.has(at)
  }
}

// The positions rise, and their ends never fall. A read is dropped if a later one ended first,
// since whatever could start with it could start with that one too.
type Candidates { positions: List<Size> = [] }

fn Candidates.add(edit self, ends: [Size], position: Size) {
  claim every at in @positions { at == position or (old @positions).has(at) }

  while @positions.last() is some(last) and ends[position] < ends[last] { _ = @positions.pop() }
  @positions.push(position)
}

fn Candidates.first_to_end(self, ends: [Size], from: Size, to: Size) -> Size? {
  at = try @positions.get(@positions.partition_point(position => position < from))
  if ends[at] <= to { at } else { none }
}
