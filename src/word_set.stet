// A set of words that remembers the order in which they came, so it's a breadth-first search's
// queue as well as its record of what's been seen.

// How many words ahead a slot is fetched. A large table isn't in the cache.
const lookahead = 12

// The slots are a linear-probing table, whose size is a power of two. A slot with 0 is vacant, so
// the word 0 is kept track of by itself.
pub type WordSet { pub readonly words: List<u64>, slots: List<u64>, has_zero: Bool }

pub fn WordSet.new() -> WordSet {
  WordSet { words: [], slots: List.filled(8, u64(0)), has_zero: false }
}

// The table uses the low bits of this, which leaves the high ones for choosing among several sets.
pub inline fn hash(word: u64) -> u64 {
  mixed = (word ^ (word >> 29)) *% 0xbf58_476d_1ce4_e5b9
  mixed ^ (mixed >> 32)
}

// Appends those that are new to `words`.
pub fn WordSet.add_all(edit self, arrivals: [u64]) {
  for index, word in arrivals {
    if index + lookahead < arrivals.size {
      @slots.prefetch(first_slot(@slots, arrivals[index + lookahead]))
    }

    is_new = if word == 0 { not replace(edit @has_zero, true) } else { insert(edit @slots, word) }
    if not is_new { continue }
    @words.push(word)
    if 2 * @words.size > @slots.size { @double() }
  }
}

fn WordSet.double(edit self) {
  var slots = List.filled(2 * @slots.size, u64(0))
  for word in @slots {
    if word != 0 { _ = insert(edit slots, word) }
  }

  @slots = slots
}

// Returns false if the word was there already.
inline fn insert(edit slots: [u64], word: u64) -> Bool {
  var slot = first_slot(slots, word)
  while slots[slot] != word {
    if slots[slot] == 0 {
      slots[slot] = word
      return true
    }

    slot = (slot + 1) & (slots.size - 1)
  }

  false
}

inline fn first_slot(slots: [u64], word: u64) -> Int { Int(hash(word) & u64(slots.size - 1)) }
