// Lemmas that compare how many items of a list pass a test.

// If each of some things is matched by an item with its own key, there are at least as many items.
pub proof fn count_matches<A: Exact, B: Exact, K: Exact>(
  things: [A],
  is_counted: fn(A) -> Bool,
  key: fn(A) -> K,
  items: [B],
  is_match: fn(B) -> Bool,
  item_key: fn(B) -> K,
) {
  require things.all_distinct(key)
  require every thing in things {
    if is_counted(thing) {
      any item in items { is_match(item) and item_key(item) == key(thing) }
    }
  }

  claim things.count(is_counted) <= items.count(is_match)

  pigeonhole(things.filter(is_counted), key, items.filter(is_match).map(item_key))
}

// A count is at most the sum of a limit for each key that the items have.
pub proof fn count_by_key<T: Exact>(
  items: [T],
  is_counted: fn(T) -> Bool,
  key: fn(T) -> Int,
  keys: [Int],
  most: fn(Int) -> Int,
) {
  require every item in items {
    if is_counted(item) { keys.has(key(item)) }
  }

  require every each in keys {
    items.count(item => is_counted(item) and key(item) == each) <= most(each)
  }

  claim items.count(is_counted) <= keys.sum(most)

  prove every done in 0..=keys.size {
    items.count(item => is_counted(item) and keys[..done].has(key(item))) <= keys[..done].sum(most)
  }
}
