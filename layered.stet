// A map that only grows, and that's cheap to copy even while it does.
//
// Its type doesn't need keys that can be hashed, as a Map's does. Only adding to it needs them. So
// a solver can hold an empty one for constants of any type.

// Each layer is over this many times the size of the next, which leaves few layers to search.
const growth = 8

// Copies share their layers, so a layer never changes. Small ones are merged into new ones.
pub type LayeredMap<K: Owned, V: Owned> { layers: List<Layer<K, V>> }

// The Map of positions is stored inside a function, which keeps it out of this type.
type Layer<K: Owned, V: Owned> { entries: Frozen<List<(K, V)>>, position_of: fn(K) -> Size? }

fn Layer.of<K: Key + Copy + Owned, V: Owned>(take entries: List<(K, V)>) -> Layer<K, V> {
  var positions = Map<K, Size>()
  for at, entry in entries { positions[entry.0] = at }

  Layer { entries: Frozen.of(entries), position_of: position_in(Frozen.of(positions), _) }
}

fn position_in<K: Key + Owned>(positions: Frozen<Map<K, Size>>, key: K) -> Size? {
  positions.get(key)
}

pub fn LayeredMap.new() -> LayeredMap<K, V> { LayeredMap { layers: [] } }

pub fn LayeredMap.is_empty(self) -> Bool { @layers.is_empty() }

pub fn LayeredMap.get(self, key: K) -> read V? {
  for layer in @layers {
    if layer.position_of(key) is some(at) { return layer.entries[at].1 }
  }

  none
}

// Adds an entry, unless the key has one already.
pub fn LayeredMap.add<K: Key + Copy + Owned, V: Copy + Owned>(edit self, key: K, value: V) {
  if @get(key) is not none { return }
  var entries: List<(K, V)> = [(key, value)]
  while @layers.last() is some(last) and last.entries.size <= growth * entries.size {
    entries.extend(last.entries)
    _ = @layers.pop()
  }

  @layers.push(Layer.of(entries))
}
