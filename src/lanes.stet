// Stacks things that would otherwise be printed on top of each other.

pub data Span { left: Int, right: Int }

// Gives each span the first lane that has room for it, counting from 0. The spans have to be in
// order of their left ends.
pub fn assign(spans: [Span]) -> List<Int> {
  var lanes = List<Int>(), filled_to = List<Int>()
  for span in spans {
    lane = filled_to.find_where(right => right < span.left) else filled_to.size
    if lane == filled_to.size { filled_to.push(span.right) } else { filled_to[lane] = span.right }
    lanes.push(lane)
  }

  lanes
}

// How many lanes are in use.
pub fn count(lanes: [Int]) -> Int {
  if lanes.max() is some(last) { last + 1 } else { 0 }
}

test "a lane is used again once it's free" {
  lanes = assign([(0, 10), (5, 30), (11, 12)].map(((left, right)) => Span { left, right }))
  expect lanes == [0, 1, 0] and count(lanes) == 2
}

test "spans in one lane never touch" (drawn: List<(u8, u8)>) {
  spans = drawn.sorted().map(((left, width)) => Span { left, right: Int(left) + width })
  lanes = assign(spans)
  for later in 0..spans.size {
    for earlier in 0..later {
      expect lanes[earlier] != lanes[later] or spans[earlier].right < spans[later].left
    }
  }
}
