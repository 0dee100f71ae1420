// A set of positions in a list. Unlike a Set, it needs no hashing, and it's emptied at once.

pub type Marks {
  // The marked positions, oldest first.
  pub readonly marked: List<Size> = [],
  // Where each position is in `marked`. For one that isn't there, this may be anything.
  slots: List<Size>,
}
  claim every at, position in @marked { position < @slots.size and @slots[position] == at }

pub fn Marks.new(size: Size) -> Marks {
  claim result.room() == size

  Marks { slots: List.filled(size, Size(0)) }
}

// The positions are below this.
pub spec fn Marks.room(self) -> Int { @slots.size }

pub fn Marks.clear(edit self) {
  claim @marked.is_empty() and @room() == (old self).room()

  @marked.clear()
}

// Returns whether the position is new.
pub inline fn Marks.add(edit self, position: Size) -> Bool {
  proved require position < @room()
  claim never panics
  claim result == not (old @marked).has(position)
  claim @marked == if result { old @marked + [position] } else { old @marked }
  claim @room() == (old self).room()

  if @marked.get(@slots[position]) == position { return false }

  @slots[position] = @marked.size
  @marked.push(position)
  true
}

pub inline fn Marks.add_all(edit self, positions: [Size]) {
  proved require every position in positions { position < @room() }
  claim never panics
  claim (old @marked).is_prefix_of(@marked) and @room() == (old self).room()
  claim every position: Size {
    @marked.has(position) == ((old @marked).has(position) or positions.has(position))
  }

  for position in positions { _ = @add(position) }
}
