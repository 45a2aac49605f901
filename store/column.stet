// One component's values for all the rows of a table, packed end to end.

// A row's stamp says when its value was added or last written. `bytes` goes on past the last row if
// some have been removed, so that `push_copy` has somewhere to write without clearing it first.
pub type Column {
  pub readonly width: Size,
  pub readonly stamps: List<Int> = [],
  bytes: List<u8> = [],
}
  claim @bytes.size >= @stamps.size * @width

// A list can't be extended from itself, so new room is cleared and then copied into. That costs
// little if it's done this much at a time, while it's still in the processor's nearest cache.
const piece_size = 8192

// One of the values that are packed end to end, counting from 0.
pub spec fn nth_value(values: [u8], n: Int, width: Int) -> [u8] {
  opaque
  values.slice(n * width, (n + 1) * width) else []
}

// A row's bytes, for claims.
pub spec fn Column.cell(self, row: Int) -> [u8] {
  opaque
  nth_value(@bytes, row, @width)
}

// The width is the size of one value in bytes. It's 0 for a marker.
pub fn Column.new(width: Size) -> Column { Column { width } }

pub fn Column.value(self, row: Size) -> [u8] {
  proved require row < @stamps.size
  claim result == @cell(row) and result.size == @width

  @values(row, row + 1)
}

// Returns the values of the rows from `start` up to `end`.
pub fn Column.values(self, start: Size, end: Size) -> [u8] {
  require start <= end <= @stamps.size
  claim result.size == (end - start) * @width
  claim every row in start..end { @cell(row) == nth_value(result, row - start, @width) }

  @bytes[start * @width..end * @width]
}

pub fn Column.push(edit self, value: [u8], stamp: Int) {
  require value.size == @width
  claim @width == old @width and @stamps == old @stamps + [stamp]
  claim @cell(old @stamps.size) == value
  claim every row in 0..old @stamps.size { @cell(row) == (old self).cell(row) }

  start = @stamps.size * @width
  if @bytes.size - start >= @width {
    @bytes[start..start + @width].copy_from(value)
  } else {
    @bytes.truncate(start)
    @bytes.extend(value)
  }

  @stamps.push(stamp)
}

// Adds a row with the same value as one that's here.
pub fn Column.push_copy(edit self, original: Size, stamp: Int) {
  require original < @stamps.size
  claim @width == old @width and @stamps == old @stamps + [stamp]
  claim @cell(old @stamps.size) == (old self).cell(original)
  claim every row in 0..old @stamps.size { @cell(row) == (old self).cell(row) }

  from = original * @width
  to = @stamps.size * @width
  var done: Size = 0
  while done < @width {
    invariant done <= @width and @bytes.size >= to + done and @bytes[..to] == (old @bytes)[..to]
    invariant @bytes[to..to + done] == (old @bytes)[from..from + done]

    end = min(@width, max(@bytes.size - to, done + piece_size))
    @bytes.grow_to(to + end, 0)
    @bytes.copy_items(from + done, to + done, end - done)
    done = end
  }

  @stamps.push(stamp)
}

pub fn Column.write(edit self, start: Size, end: Size, values: [u8], stamp: Int) {
  require start <= end <= @stamps.size, values.size == (end - start) * @width
  claim @width == old @width and @stamps.size == old @stamps.size
  claim every row in 0..@stamps.size {
    if start <= row < end {
      @stamps[row] == stamp and @cell(row) == nth_value(values, row - start, @width)
    } else {
      @stamps[row] == (old @stamps)[row] and @cell(row) == (old self).cell(row)
    }
  }

  claim if end == start + 1 { @cell(start) == values }

  @bytes[start * @width..end * @width].copy_from(values)
  @stamps[start..end].fill(stamp)
}

pub fn Column.shrink_to_fit(edit self) {
  claim @width == old @width and @stamps == old @stamps
  claim every row in 0..@stamps.size { @cell(row) == (old self).cell(row) }

  @bytes.truncate(@stamps.size * @width)
  @bytes.shrink_to_fit()
  @stamps.shrink_to_fit()
}

// Removes a row, and moves the last row into the gap.
pub fn Column.swap_remove(edit self, row: Size) {
  require row < @stamps.size
  claim @width == old @width and @stamps.size == old @stamps.size - 1
  claim every kept in 0..@stamps.size {
    was = if kept == row { @stamps.size } else { kept }
    @cell(kept) == (old self).cell(was) and @stamps[kept] == (old @stamps)[was]
  }

  last = @stamps.size - 1
  @bytes.copy_items(last * @width, row * @width, @width)
  @stamps.swap_remove(row)
}
