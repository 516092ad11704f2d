// The product owner's order, as a list of item ids.

// Puts `ids` in the order of `ranking`. Any that it doesn't have go last, as they were.
pub fn in_order(ids: [Text], ranking: [Text]) -> List<Text> {
  claim is_permutation(result, ids)

  // All that's ahead of a ranked item was ranked ahead of it.
  claim every later in 0..result.size {
    every earlier in 0..later {
      if ranking.find(result[later]) is some(rank) {
        ranking.find(result[earlier]) is some(higher) and higher <= rank
      }
    }
  }

  // Those that haven't been ranked stay in the order that they had.
  claim every later in 0..result.size {
    every earlier in 0..later {
      ranking.has(result[earlier]) or appears_before(ids, result[earlier], result[later])
    }
  }

  ids.sorted_by(id => ranking.find(id) else ranking.size)
}

// Moves `id` to just before `before`, or to the end if that's none. Returns none if either is
// missing.
pub fn moved(ids: [Text], id: Text, before: Text?) -> List<Text>? {
  claim (result is not none)
    == (ids.has(id) and match before {
      some(next) => if next == id { ids.count_of(id) > 1 } else { ids.has(next) }
      none => true
    })

  // The item lands where it was put.
  claim if result is some(order) {
    match before {
      some(next) => order.find(next) is some(at) and (next == id or order.get(at - 1) == id)
      none => order.last() == id
    }
  }

  // A move never loses or repeats an item, and leaves the others in their order.
  claim if result is some(order) { is_permutation(order, ids) }
  claim if result is some(order) { order.filter(it => it != id) == ids.filter(it => it != id) }

  from = try ids.find(id)
  others: List<Text> = ids[..from] + ids[from + 1..]
  prove ids == ids[..from] + [id] + ids[from + 1..]
  place = if before is some(next) { try others.find(next) } else { others.size }
  prove others == others[..place] + others[place..]
  prove others.filter(it => it != id) == ids.filter(it => it != id)
  others[..place] + [id] + others[place..]
}

// Once a move has been saved, the list is shown in just that order.
pub proof fn a_saved_order_reads_back(ids: [Text], order: [Text]) {
  require is_permutation(order, ids) and ids.all_distinct(id => id)
  claim in_order(ids, order) == order

  prove order.all_distinct(id => id)
  prove every i, id in order { order.find(id) == i }

  permutation_sorted(
    in_order(ids, order),
    order,
    (a, b) => (order.find(a) else order.size) < (order.find(b) else order.size),
  )
}
