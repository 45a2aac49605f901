// A List, a Map or a Set keeps the room of the most items that it has held. A Peak stands for that
// room, and says when to give it back.

// Room for this few items isn't worth giving back.
const spare_items = 64

pub type Peak { most: Size = 0 }

pub fn Peak.new() -> Peak { Peak {} }

// Call this after each removal, with the number of items that are left, and shrink if it says so.
// Shrinking copies those items, so it waits until as many have gone.
pub fn Peak.should_shrink(edit self, left: Size) -> Bool {
  @most = max(@most, left)
  if @most <= spare_items or left > @most / 2 { return false }
  @most = left
  true
}
