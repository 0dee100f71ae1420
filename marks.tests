test "marks keep what a set does, however often they're cleared" (rounds: List<List<u8>>) {
  var marks = Marks.new(256)
  for round in rounds {
    var set = Set<Size>()
    marks.clear()
    for position in round { expect marks.add(position) == set.add(position) }
    expect marks.marked == set.keys()
  }
}
