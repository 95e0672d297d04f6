// A map that only grows, and that's cheap to copy even while it does.
//
// Its type doesn't need keys that can be hashed, as a Map's does. Only adding to it needs them. So
// a solver can hold an empty one for constants of any type.

// Each layer is over this many times the size of the next, which leaves few layers to search.
const growth = 8

// Copies share their layers, so a layer never changes. Small ones are merged into new ones.
pub type LayeredMap<K: Owned, V: Owned> { layers: List<Layer<K, V>> }
  // A key has one value.
  claim every key: K {
    every one: V {
      every other: V {
        if @has(key, one) and @has(key, other) { identical(one, other) }
      }
    }
  }

spec fn LayeredMap.has(self, key: K, value: V) -> Bool { is_in_layers(@layers, key, value) }

// This is what `get` returns, for claims to use.
pub spec fn LayeredMap.value_of(self, key: K) -> V? {
  opaque

  claim if result is some(value) { @has(key, value) }
  claim every value: V {
    if @has(key, value) { identical(result, some(value)) }
  }

  layer = try @layers.first_where(layer => layer.entries.any(entry => identical(entry.0, key)))
  (try layer.entries.first_where(entry => identical(entry.0, key))).1
}

spec fn is_in_layers<K: Owned, V: Owned>(layers: [Layer<K, V>], key: K, value: V) -> Bool {
  any layer in layers { is_among(layer.entries, key, value) }
}

spec fn is_among<K: Owned, V: Owned>(entries: [(K, V)], key: K, value: V) -> Bool {
  any entry in entries { identical(entry, (key, value)) }
}

// The Map of positions is stored inside a function, which keeps it out of this type.
type Layer<K: Owned, V: Owned> { entries: Frozen<List<(K, V)>>, position_of: fn(K) -> Size? }
  claim every key: K { finds(@entries, key, @position_of(key)) }

fn nowhere<K: Owned>(_key: K) -> Size? { none }

spec fn finds<K: Owned, V: Owned>(entries: [(K, V)], key: K, position: Size?) -> Bool {
  match position {
    some(at) => at < entries.size and identical(entries[at].0, key)
    none => every entry in entries { not identical(entry.0, key) }
  }
}

fn Layer.of<K: Key + Copy + Owned, V: Owned>(take entries: List<(K, V)>) -> Layer<K, V> {
  var positions = Map<K, Size>()
  for at, entry in entries { positions[entry.0] = at }

  Layer { entries: Frozen.of(entries), position_of: position_in(Frozen.of(positions), _) }
}

fn position_in<K: Key + Owned>(positions: Frozen<Map<K, Size>>, key: K) -> Size? {
  positions.get(key)
}

pub fn LayeredMap.new() -> LayeredMap<K, V> {
  // The prover can't check the claim on a Layer unless the program stores some function of that
  // type, and one that adds nothing wouldn't. It also checks the claim for keys of type Int.
  _for_these_keys: fn(K) -> Size? = nowhere
  _for_ints: fn(Int) -> Size? = nowhere

  LayeredMap { layers: [] }
}

pub fn LayeredMap.is_empty(self) -> Bool { @layers.is_empty() }

pub fn LayeredMap.get(self, key: K) -> read V? {
  claim identical(result, @value_of(key))

  // The package proves without these steps, but an importer that defines nothing may not.
  for done, layer in @layers {
    invariant every earlier in @layers[..done] { finds(earlier.entries, key, none) }

    if layer.position_of(key) is some(at) {
      prove @has(key, layer.entries[at].1)
      return layer.entries[at].1
    }
  }

  none
}

// Adds an entry, unless the key has one already.
pub fn LayeredMap.add<K: Key + Copy + Owned, V: Copy + Owned>(edit self, key: K, value: V) {
  claim not @is_empty()
  claim every other: K {
    identical(
      @value_of(other),
      if other == key {
        some((old self).value_of(key) else value)
      } else {
        (old self).value_of(other)
      },
    )
  }

  if @get(key) is not none { return }
  var entries: List<(K, V)> = [(key, value)]
  while @layers.last() is some(last) and last.entries.size <= growth * entries.size {
    invariant every k: K {
      every v: V {
        (is_in_layers(@layers, k, v) or is_among(entries, k, v))
          == ((old self).has(k, v) or identical((k, v), (key, value)))
      }
    }

    entries.extend(last.entries)
    _ = @layers.pop()
  }

  @layers.push(Layer.of(entries))
}
