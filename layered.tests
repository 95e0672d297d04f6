test "every copy has the first value of each key that was added before it" (keys: List<u8>) {
  var layered = LayeredMap<u8, Int>.new(), plain = Map<u8, Int>()
  var copies: List<(LayeredMap<u8, Int>, Map<u8, Int>)> = [(layered, plain)]
  for at, key in keys {
    layered.add(key, at)
    _ = plain.get_or_insert(key, at)
    copies.push((layered, plain))
  }

  for (actual, expected) in copies {
    expect actual.is_empty() == expected.is_empty()
    for key in keys { expect actual.get(key) == expected.get(key) }
  }
}

test "a large map has few layers" {
  var map = LayeredMap<Int, Int>.new()
  for key in 0..10_000 {
    map.add(key, -key)
    expect map.layers.size <= 5
  }

  for key in 0..10_000 { expect map.get(key) == -key }
}
