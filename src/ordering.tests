test "an order that already works is kept" {
  expect playing_order([[2, 3], [2, 3], [], []]) == [0, 1, 2, 3]
  expect playing_order([]) == []
}

test "a match waits for those that feed it" { expect playing_order([[], [0, 0], [1]]) == [2, 1, 0] }

test "a loop is named without the matches before and after it" {
  expect playing_order([[], [2], [3], [4, 0], [2]]) fails Loop { steps: [4, 2, 3] }
  expect playing_order([[0]]) fails Loop { steps: [0] }
}

type Position = Int where 0 <= it < 6

test "any links get either an order that they all follow, or a real loop" (
  links: List<(Position, Position)>,
) {
  var onward = List.filled(6, List<Size>())
  for (from, to) in links { onward[from].push(to) }

  order = playing_order(onward) catch e {
    expect not e.steps.is_empty() and Set.of(e.steps).size == e.steps.size
    for index, at in e.steps { expect onward[at].has(e.steps[(index + 1) % e.steps.size]) }
    return
  }

  expect order.sorted() == [0, 1, 2, 3, 4, 5]
  for (from, to) in links {
    expect order.find(from) is some(first) and order[first + 1..].has(to)
  }
}
