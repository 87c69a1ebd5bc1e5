import sim

fn counting_to(size: Int) -> ShrinkingMap<Int, Int> {
  var map = ShrinkingMap<Int, Int>.new()
  for key in 0..size { map.set(key, key) }
  map
}

// The order decides that of a call's stops and notices.
test "it keeps the order that a Map would" (removals: List<u8>) {
  var map = counting_to(256), plain = copy map.entries
  for key in removals.map(key => Int(key)) + plain.keys() {
    map.remove(key)
    plain.swap_remove(key)
    expect map.keys() == plain.keys()
  }
}

test "an entry that keeps coming and going doesn't keep resizing it, at any size" {
  var map = counting_to(1_100)
  for key in reverse 0..1_100 {
    var resizes = 0
    for _ in 0..10 {
      allocated = sim.bytes_allocated(() => {
        map.set(key, key)
        map.remove(key)
      })

      if allocated > 0 { resizes += 1 }
    }

    expect resizes <= 2
  }
}
