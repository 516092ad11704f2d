// The product owner's order, as a list of item ids.

// Puts `ids` in the order of `ranking`. Any that it doesn't have go last, as they were.
pub fn in_order(ids: [Text], ranking: [Text]) -> List<Text> {
  claim is_permutation(result, ids)

  ids.sorted_by(id => ranking.find(id) else ranking.size)
}

// Moves `id` to just before `before`, or to the end if that's none. Returns none if either is
// missing.
pub fn moved(ids: [Text], id: Text, before: Text?) -> List<Text>? {
  // A move never loses or repeats an item, and leaves the others in their order.
  claim if result is some(order) { is_permutation(order, ids) }
  claim if result is some(order) { order.filter(it => it != id) == ids.filter(it => it != id) }

  from = try ids.find(id)
  others: List<Text> = ids[..from] + ids[from + 1..]
  place = if before is some(next) { try others.find(next) } else { others.size }
  prove ids == ids[..from] + [id] + ids[from + 1..]
  prove others == others[..place] + others[place..]
  prove others.filter(it => it != id) == ids.filter(it => it != id)
  others[..place] + [id] + others[place..]
}
