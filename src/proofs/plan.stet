// Lemmas for the claims in plan.stet.
part of plan

spec fn has_distinct_codes(matches: [PlannedMatch]) -> Bool {
  every at in 0..matches.size {
    every other in 0..at { matches[other].code != matches[at].code }
  }
}

spec fn is_fed_a_bye(feeds: Map<SlotName, List<Source>>, slot: SlotName) -> Bool {
  feeds.get(slot) is some(sources) and sources.has(:bye)
}

proof fn has_no_repeats(order: [Size]) {
  require every at: Size { order.count_of(at) <= 1 }
  claim every later in 0..order.size {
    every earlier in 0..later { order[earlier] != order[later] }
  }

  if not order.is_empty() { has_no_repeats(order[..order.size - 1]) }
}

spec fn position_in(playable: Bracket, planned: PlannedMatch) -> Int {
  playable.matches.find_where(each => is_as_planned(playable, each, planned)) else -1
}

proof fn path_leads_forward(drawn: Plan, playable: Bracket, path: [PlannedMatch], end: Size) {
  require has_matches(playable, drawn.matches), drawn.has_path(path), end < path.size
  claim position_in(playable, path[0]) + end <= position_in(playable, path[end])

  if end > 0 { path_leads_forward(drawn, playable, path, end - 1) }
}
