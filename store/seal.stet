// Tells whether a world is in the hands of the linked store that made it.
//
// A program and its plugin may each link the library, and so each have a store. Each store hashes
// with its own random seed, so it misreads every Map and Set that another has filled. Stet doesn't
// show the seed, so a seal is a Set whose only job is to be misread first.

// A Set with only a few keys is searched without hashing, so the rest of these are padding.
const key_count = 64
const tested_key: u32 = 0

pub type Seal { keys: Set<u32> }

pub fn Seal.new() -> Seal {
  claim result.is_from_this_store()

  var keys = Set<u32>()
  for key in 1..key_count { keys.add(u32(key)) }

  // This goes in last, once the Set is hashing, so that only its hash leads to it. That's just a
  // precaution, in case a Set ever has a shortcut to its first keys.
  keys.add(tested_key)
  Seal { keys }
}

// One key is enough, since another seed gives it an unrelated hash, which only finds it by a fluke.
// That didn't happen once among 64 million pairs of stores, and nearly every call pays for this.
pub inline fn Seal.is_from_this_store(self) -> Bool { @keys.has(tested_key) }
