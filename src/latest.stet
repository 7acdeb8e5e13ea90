// Picks the latest change, run or review of each thing.

// Returns the latest item for each key, and the first of any that tie. One with no key is skipped.
pub inline fn latest_by<T: Copy + Equal, K: Key + Copy>(
  items: [T],
  key_of: pure fn(T) -> K?,
  supersedes: pure fn(T, T) -> Bool,
) -> Map<K, T> {
  claim every key, item in result { items.has(item) and key_of(item) == key }
  claim every item in items {
    if key_of(item) is some(key) { result.get(key) is some(last) and not supersedes(item, last) }
  }

  var latest = Map<K, T>()
  for item in items {
    key = key_of(item) else continue
    if latest.get(key) is some(known) and not supersedes(item, known) { continue }
    latest[key] = item
  }

  latest
}
