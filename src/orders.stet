// Specs and lemmas for the order in which a Set or a Map keeps its keys.

// The keys once each of these has been added in turn.
internal spec fn after_adding<T: Key + Copy>(keys: [T], added: [T]) -> [T] {
  claim every key: T { result.has(key) == (keys.has(key) or added.has(key)) }
  claim keys.is_prefix_of(result)

  last = added.last() else return keys
  earlier = after_adding(keys, added[..added.size - 1])
  if earlier.has(last) { earlier } else { earlier + [last] }
}

// The last key moves into the gap.
internal spec fn after_removing<T: Key + Copy>(keys: [T], removed: T) -> [T] {
  at = keys.find(removed) else return keys
  keys.with_item_at(at, keys[keys.size - 1])[..keys.size - 1]
}

internal proof fn adding_commutes_with_filtering<T: Key + Copy>(
  keys: [T],
  added: [T],
  is_kept: fn(T) -> Bool,
) {
  decreases added.size
  claim after_adding(keys, added).filter(is_kept)
    == after_adding(keys.filter(is_kept), added.filter(is_kept))

  if added.size > 0 {
    adding_commutes_with_filtering(keys, added[..added.size - 1], is_kept)
  }
}

internal proof fn adding_one_more<T: Key + Copy>(keys: [T], added: [T], key: T) {
  spec earlier = after_adding(keys, added)

  claim after_adding(keys, added + [key])
    == if earlier.has(key) { earlier } else { earlier + [key] }
}

internal proof fn a_narrower_filter_prevails<T: Key + Copy>(
  keys: [T],
  wide: fn(T) -> Bool,
  narrow: fn(T) -> Bool,
) {
  require every key in keys {
    if narrow(key) { wide(key) }
  }

  decreases keys.size
  claim keys.filter(wide).filter(narrow) == keys.filter(narrow)

  if keys.size > 0 {
    a_narrower_filter_prevails(keys[..keys.size - 1], wide, narrow)
  }
}

internal proof fn picking_in_order_is_filtering<T: Key + Copy>(
  keys: [T],
  positions: [Int],
  is_picked: fn(T) -> Bool,
) {
  require every i, at in positions {
    0 <= at < keys.size and every j in 0..i { positions[j] < at }
  }

  require every at in 0..keys.size { positions.has(at) == is_picked(keys[at]) }
  decreases keys.size
  claim positions.size == keys.filter(is_picked).size
  claim every i, at in positions { keys.filter(is_picked)[i] == keys[at] }

  last = keys.last() else return
  earlier = if is_picked(last) { positions[..positions.size - 1] } else { positions }
  picking_in_order_is_filtering(keys[..keys.size - 1], earlier, is_picked)
}

internal proof fn one_more_key_is_filtered<T: Key + Copy>(
  keys: [T],
  key: T,
  is_kept: fn(T) -> Bool,
) {
  claim keys.filter(is_kept).has(key) == (keys.has(key) and is_kept(key))
  claim (keys + [key]).filter(is_kept)
    == keys.filter(is_kept) + if is_kept(key) { [key] } else { [] }
}
