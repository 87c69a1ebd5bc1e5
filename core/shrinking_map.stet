// A map whose room is in proportion to the entries that it has now.
//
// A Map keeps its room as it empties. If each task or peer had one, a node would keep room for the
// sum of all their busiest moments.

pub type ShrinkingMap<K: Key + Copy + Owned, V: Owned> {
  entries: Map<K, V> = Map(),
  // The most entries that `remove` has found, since it last gave room back.
  peak_size: Int = 0,
}

pub fn ShrinkingMap.new() -> ShrinkingMap<K, V> { ShrinkingMap {} }

pub fn ShrinkingMap.size(self) -> Size { @entries.size }

pub fn ShrinkingMap.is_empty(self) -> Bool { @entries.is_empty() }

pub fn ShrinkingMap.has(self, key: K) -> Bool { @entries.has(key) }

pub fn ShrinkingMap.get(self, key: K) -> edit V? { @entries.get(key) }

pub fn ShrinkingMap.keys(self) -> List<K> { @entries.keys() }

pub fn ShrinkingMap.set(edit self, key: K, take value: V) { @entries[key] = value }

pub fn ShrinkingMap.get_or_insert(edit self, key: K, take value: V) -> edit V {
  @entries.get_or_insert(key, value)
}

// Removes an entry, and moves the last one into its place.
pub fn ShrinkingMap.remove(edit self, key: K) {
  @peak_size = max(@peak_size, @size())
  _ = @entries.swap_remove(key)

  // This visits each entry that's left, but by now at least three have been removed for each.
  if @size() < @peak_size / 4 {
    @entries.shrink_to_fit()
    @peak_size = @size()
  }
}
