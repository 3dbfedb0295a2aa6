// Puts matches in an order in which they can be played, or finds the loop that prevents it.

// Each step leads to the next, and the last to the first.
pub data Loop { steps: List<Size> }

// `onward[at]` lists the matches that the match `at` feeds. Of those that could come next, the one
// that's listed first does, so an order that already works is kept.
pub fn playing_order(onward: [List<Size>]) -> List<Size> {
  // No match is left out or repeated.
  claim if succeeds {
    every at: Size {
      result.count_of(at) == if at < onward.size { 1 } else { 0 }
    }
  }

  var links_awaited = List.filled(onward.size, 0)
  for targets in onward {
    for next in targets { links_awaited[next] += 1 }
  }

  var ready = Heap<Size>(), order = List<Size>()
  for at, count in links_awaited {
    invariant every each: Size {
      ready.items().count_of(each) == if each < at and links_awaited[each] == 0 { 1 } else { 0 }
    }

    if count == 0 { ready.push(at, is_before) }
  }

  while ready.pop(is_before) is some(at) {
    invariant has_each_free_once(order + ready.items(), links_awaited)

    order.push(at)
    for next in onward[at] {
      links_awaited[next] -= 1
      if links_awaited[next] == 0 { ready.push(next, is_before) }
    }
  }

  stuck = links_awaited.find_where(count => count > 0) else return order
  fail loop_behind(stuck, onward, links_awaited)
}

spec fn has_each_free_once(listed: [Size], links_awaited: [Int]) -> Bool {
  every at: Size {
    listed.count_of(at) == if at < links_awaited.size and links_awaited[at] <= 0 { 1 } else { 0 }
  }
}

fn is_before(first: Size, second: Size) -> Bool { first < second }

// A stuck match is always fed by another stuck one, so walking backward has to come around.
fn loop_behind(stuck: Size, onward: [List<Size>], links_awaited: [Int]) -> Loop {
  var feeders = Map<Size, Size>()
  for at, targets in onward {
    if links_awaited[at] == 0 { continue }
    for next in targets { feeders[next] = at }
  }

  var walked = Set<Size>(), here = stuck
  while walked.add(here) {
    here = feeders.get(here) else panic("a stuck match has a stuck feeder")
  }

  var steps = walked.keys().reversed()
  steps.truncate((steps.find(here) else panic("the walk came back to this match")) + 1)
  Loop { steps }
}
