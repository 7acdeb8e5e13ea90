// Turns one of the dossier's lists into a map, to look its entries up by name.

// Returns the latest item for each key, and the first of any that tie. One with no key is skipped.
pub inline fn latest_by<T: Copy + Equal, K: Key + Copy>(
  items: [T],
  key_of: pure fn(T) -> K?,
  supersedes: pure fn(T, T) -> Bool,
) -> Map<K, T> {
  claim every key, item in result { items.has(item) and key_of(item) == key }
  claim every item in items {
    if key_of(item) is some(key) { result.get(key) is some(last) and not supersedes(item, last) }
  }

  var latest = Map<K, T>()
  for item in items {
    key = key_of(item) else continue
    if latest.get(key) is some(known) and not supersedes(item, known) { continue }
    latest[key] = item
  }

  latest
}

// Like `group_by`, but it keeps just one value from each item, since copying whole items is slower.
pub inline fn values_by<T, K: Key + Copy, V: Copy + Equal + Owned>(
  items: [T],
  key_of: pure fn(T) -> K,
  value_of: pure fn(T) -> V,
) -> Map<K, List<V>> {
  claim every key, values in result {
    every value in values {
      any item in items { key_of(item) == key and value_of(item) == value }
    }
  }

  claim every item in items {
    result.get(key_of(item)) is some(values) and values.has(value_of(item))
  }

  var groups = Map<K, List<V>>()
  for item in items { groups.get_or_insert(key_of(item), []).push(value_of(item)) }
  groups
}
