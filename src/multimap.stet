// A map that holds a list of values for each key.

pub type Multimap<K: Key + Plain, V: Equal + Plain> { lists: Map<K, List<V>> = Map() }

pub fn Multimap.new<K: Key + Plain, V: Equal + Plain>() -> Multimap<K, V> {
  claim every key: K { result.get(key).is_empty() }

  Multimap {}
}

pub fn Multimap.of<K: Key + Plain, V: Equal + Plain>(pairs: [(K, V)]) -> Multimap<K, V> {
  claim every key: K {
    every value: V { result.get(key).has(value) == pairs.has((key, value)) }
  }

  var map = Multimap<K, V>()
  for (key, value) in pairs { map.add(key, value) }
  map
}

pub fn Multimap.get(self, key: K) -> [V] {
  list = @lists.get(key) else return []
  list
}

pub fn Multimap.add(edit self, key: K, value: V) {
  claim @get(key) == (old self).get(key) + [value]
  claim every other: K { other == key or @get(other) == (old self).get(other) }

  @lists.get_or_insert(key, []).push(value)
}

test "values are kept in order under their own key" {
  map = Multimap.of([(1, 3), (0, 4), (1, 1)])
  expect map.get(1) == [3, 1] and map.get(0) == [4] and map.get(2).is_empty()
}
