// How a world gives back memory.
//
// A List, a Map or a Set keeps the room of the most items that it has held, and a table outlasts
// its entities. Giving those back takes time, and they may soon be wanted again, so it's done in
// three stages.
// 1. A collection shrinks by itself once most of its items have gone, as its `Peak` decides.
// 2. That leaves empty tables, and room for a few rows in each table, though a row can be huge. So
//    after each change or queue, `tidy` trims and drops tables until the limits below are met.
// 3. A long queue can't wait for that, so it calls `sweep` whenever enough has piled up.
// The last two are in storage/tidying.stet.
//
// There are three words for what's held and isn't used.
// - Spare is what may always be kept: the `spare_` constants say how much.
// - Excess is the bytes that one table has no use for, beyond its `spare_bytes`.
// - Clutter is all of the tables' excess, and `spare_bytes` for each empty one. It times sweeps.

// A table with room for no more than this many rows doesn't shrink until it's trimmed.
const spare_rows = 16

pub const spare_bytes = 2048

// An empty table saves work if its layout comes back, but there's no end of layouts. So empty
// tables may outnumber the others by this many, which is a megabyte or two.
pub const spare_tables = 1024

// A world's tables may have this much excess among them.
pub const max_excess = 4 << 20

// A table that's this large is over the limit by itself, so there's no need to count any further.
pub const byte_cap = 2 * max_excess

pub type CappedBytes = Int where 0 <= it <= byte_cap

// These are about what a column takes before it has any rows, and what a stamp takes.
const column_bytes = 128
pub const stamp_bytes = 8

// Estimates the excess of a table that has this many rows and columns. Until it's sparse, its room
// counts as in use.
pub inline fn excess_of(
  peak: RowPeak,
  rows: Size,
  row_bytes: CappedBytes,
  columns: Size,
) -> CappedBytes {
  // A table shrinks before it's measured, so a sparse one has room for at most `spare_rows`.
  proved require not peak.is_worth_shrinking(rows)

  if not peak.is_sparse(rows) { return 0 }

  for_rows = (peak.most - rows) * row_bytes
  for_columns = if rows == 0 { columns * column_bytes } else { 0 }
  (for_rows + for_columns - spare_bytes).clamp(0, byte_cap)
}

// A Peak stands for a collection's room. Shrinking copies the items that are left, so it waits
// until the collection is sparse, which is when only one in `ratio` is left. Room for no more than
// `spare_items` is likely to be used again, and isn't worth shrinking for.
pub type Peak<spare_items, ratio> { pub readonly most: Size = 0 }

// The first is for a table's rows, which come and go in every frame. The second is for the rest.
pub type RowPeak = Peak<spare_rows, 4>
pub type ListPeak = Peak<64, 2>

pub fn Peak.new() -> Peak<spare_items, ratio> { Peak {} }

pub inline fn Peak.record(edit self, size: Size) { @most = max(@most, size) }

// Call this when the collection has shrunk to fit.
pub inline fn Peak.reset(edit self, size: Size) { @most = size }

pub inline fn Peak.is_sparse(self, left: Size) -> Bool { left <= @most / ratio }

pub inline fn Peak.is_worth_shrinking(self, left: Size) -> Bool {
  @most > spare_items and @is_sparse(left)
}

// Call this after each removal, with the number of items that are left, and shrink if it says so.
pub inline fn Peak.should_shrink(edit self, left: Size) -> Bool {
  @record(left)
  if not @is_worth_shrinking(left) { return false }
  @reset(left)
  true
}

// A Map that gives back its room as entries go. Add to `items` directly, but call `remove`.
pub type ShrinkingMap<K: Key, V: Owned> {
  pub items: Map<K, V> = Map(),
  peak: ListPeak = ListPeak.new(),
}

pub fn ShrinkingMap.new() -> ShrinkingMap<K, V> { ShrinkingMap {} }

pub fn ShrinkingMap.has(self, key: K) -> Bool { @items.has(key) }

pub fn ShrinkingMap.get(self, key: K) -> edit V? { @items.get(key) }

pub fn ShrinkingMap.is_empty(self) -> Bool { @items.is_empty() }

// Returns false if there was no such entry.
pub inline fn ShrinkingMap.remove(edit self, key: K) -> Bool {
  if @items.swap_remove(key) is none { return false }
  if @peak.should_shrink(@items.size) { @items.shrink_to_fit() }
  true
}
