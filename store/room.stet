// A List, a Map or a Set keeps the room of the most items that it has held. This says when to give
// that back.

// A Peak stands for a collection's room. Shrinking copies the items that are left, so it waits
// until the collection is sparse, which is when only one in `ratio` is left. Room for no more than
// `spare_items` is likely to be used again, and isn't worth shrinking for.
pub type Peak<spare_items, ratio> { pub readonly most: Size = 0 }

pub const spare_rows = 16

// The first is for a table's rows, which come and go in every frame. The second is for the rest.
pub type RowPeak = Peak<spare_rows, 4>
pub type ListPeak = Peak<64, 2>

pub fn Peak.new() -> Peak<spare_items, ratio> { Peak {} }

pub inline fn Peak.record(edit self, size: Size) { @most = max(@most, size) }

// Call this when the collection has shrunk to fit.
pub inline fn Peak.reset(edit self, size: Size) { @most = size }

pub inline fn Peak.is_sparse(self, left: Size) -> Bool { left <= @most / ratio }

// Call this after each removal, with the number of items that are left, and shrink if it says so.
pub inline fn Peak.should_shrink(edit self, left: Size) -> Bool {
  @record(left)
  if @most <= spare_items or not @is_sparse(left) { return false }
  @reset(left)
  true
}

// A Map that gives back its room as entries go. Add to `items` directly, but call `remove`.
pub type ShrinkingMap<K: Key, V: Owned> {
  pub items: Map<K, V> = Map(),
  peak: ListPeak = ListPeak.new(),
}

pub fn ShrinkingMap.new() -> ShrinkingMap<K, V> { ShrinkingMap {} }

pub fn ShrinkingMap.has(self, key: K) -> Bool { @items.has(key) }

pub fn ShrinkingMap.get(self, key: K) -> edit V? { @items.get(key) }

pub fn ShrinkingMap.is_empty(self) -> Bool { @items.is_empty() }

// Returns false if there was no such entry.
pub inline fn ShrinkingMap.remove(edit self, key: K) -> Bool {
  if @items.swap_remove(key) is none { return false }
  if @peak.should_shrink(@items.size) { @items.shrink_to_fit() }
  true
}
