// Tells whether a world is in the hands of the copy of this library that made it.
//
// A program and its plugin may each link a copy. Each copy hashes with its own random seed, so it
// misreads every Map and Set that another has filled. Stet doesn't show the seed, so a seal is a
// Set whose only job is to be misread first.

// A Set with only a few keys is searched without hashing.
const key_count = 64

pub type Seal { keys: Set<u32> }

pub fn Seal.new() -> Seal {
  claim result.is_ours()

  var keys = Set<u32>()
  for key in 1..key_count { keys.add(u32(key)) }
  keys.add(0)
  Seal { keys }
}

pub inline fn Seal.is_ours(self) -> Bool { @keys.has(0) }
