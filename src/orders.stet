// The order in which a Set or a Map keeps its keys.

// The keys once each of these has been added in turn.
internal spec fn after_adding<T: Key + Copy>(keys: [T], added: [T]) -> [T] {
  claim every key: T { result.has(key) == (keys.has(key) or added.has(key)) }
  claim keys.is_prefix_of(result)

  last = added.last() else return keys
  earlier = after_adding(keys, added[..added.size - 1])
  if earlier.has(last) { earlier } else { earlier + [last] }
}

// The last key moves into the gap.
internal spec fn after_removing<T: Key + Copy>(keys: [T], removed: T) -> [T] {
  at = keys.find(removed) else return keys
  keys.with_item_at(at, keys[keys.size - 1])[..keys.size - 1]
}

internal proof fn picking_in_order_is_filtering<T: Key + Copy>(
  keys: [T],
  positions: [Int],
  is_picked: fn(T) -> Bool,
) {
  require every i, at in positions {
    0 <= at < keys.size and every j in 0..i { positions[j] < at }
  }

  require every at in 0..keys.size { positions.has(at) == is_picked(keys[at]) }
  decreases keys.size
  claim positions.size == keys.filter(is_picked).size
  claim every i, at in positions { keys.filter(is_picked)[i] == keys[at] }

  last = keys.last() else return
  earlier = if is_picked(last) { positions[..positions.size - 1] } else { positions }
  prove if is_picked(last) { positions.last() == keys.size - 1 }
  picking_in_order_is_filtering(keys[..keys.size - 1], earlier, is_picked)
}
