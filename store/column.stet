// One component's values for all the rows of a table, packed end to end.

pub type Column { pub readonly width: Size, pub readonly rows: Size = 0, bytes: List<u8> = [] }

// The width is the size of one value in bytes. It's 0 for a marker.
pub fn Column.new(width: Size) -> Column { Column { width } }

pub fn Column.value(self, row: Size) -> [u8] {
  require row < @rows

  @bytes[row * @width..(row + 1) * @width]
}

pub fn Column.push(edit self, value: [u8]) {
  require value.size == @width

  @bytes.extend(value)
  @rows += 1
}

pub fn Column.write(edit self, row: Size, value: [u8]) {
  require row < @rows, value.size == @width

  @bytes[row * @width..(row + 1) * @width].copy_from(value)
}

// Removes a row, and moves the last row into the gap.
pub fn Column.swap_remove(edit self, row: Size) {
  require row < @rows

  last = @rows - 1
  @bytes.copy_items(last * @width, row * @width, @width)
  @bytes.truncate(last * @width)
  @rows = last
}
