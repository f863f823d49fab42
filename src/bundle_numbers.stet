// Gives each different bundle a number, since most machines are made of the same few thousand.
import ./fleet { Bundle }
import ./hashing { golden_step, mix }

// Merging usually adds a few bundles to a machine, so its list has room for this many more.
const spare = 4

// A slot is free if it has no bits.
data Slot { bits: u64 = 0, word: u32 = 0, number: u32 = 0 }

// A hash table that's at most half full. Unlike a Map, it can fetch many slots at once.
pub type BundleNumbers {
  key: u64,
  slots: List<Slot> = List.filled(64, Slot {}),
  pub readonly uses: List<u32> = [],  // how many times each bundle was numbered
}

pub fn BundleNumbers.new(key: u64) -> BundleNumbers { BundleNumbers { key } }

inline fn BundleNumbers.home(self, bundle: Bundle) -> Size {
  hash = mix(bundle.bits ^ @key, (u64(bundle.word) << 32) ^ golden_step)
  Int(hash >> 24) & (@slots.size - 1)
}

inline fn BundleNumbers.find(self, bundle: Bundle) -> Size {
  var at = @home(bundle)
  while ((@slots[at].bits != bundle.bits) | (@slots[at].word != bundle.word))
      and @slots[at].bits != 0 {
    at = (at + 1) & (@slots.size - 1)
  }

  at
}

// Returns the numbers of bundles that aren't empty.
pub simd fn BundleNumbers.number(edit self, bundles: [Bundle]) -> List<u32> {
  while 2 * (@uses.size + bundles.size) > @slots.size { @grow() }
  for bundle in bundles { @slots.prefetch(@home(bundle)) }

  var numbers = List<u32>()
  numbers.reserve_exact(bundles.size + spare)
  for bundle in bundles {
    at = @find(bundle)
    if @slots[at].bits == 0 {
      @slots[at] = Slot { bits: bundle.bits, word: bundle.word, number: u32(@uses.size) }
      @uses.push(0)
    }

    numbers.push(@slots[at].number)
  }

  for number in numbers { @uses[number] += 1 }
  numbers
}

fn BundleNumbers.grow(edit self) {
  for slot in replace(edit @slots, List.filled(2 * @slots.size, Slot {})) {
    if slot.bits == 0 { continue }
    at = @find(Bundle { word: slot.word, bits: slot.bits })
    @slots[at] = slot
  }
}

// Returns the bundles in the order of their numbers.
pub fn BundleNumbers.all(self) -> List<Bundle> {
  var bundles = List.filled(@uses.size, Bundle { word: 0, bits: 0 })
  for slot in @slots {
    if slot.bits != 0 {
      bundles[slot.number] = Bundle { word: slot.word, bits: slot.bits }
    }
  }

  bundles
}

test "it numbers bundles as a Map does" (lists: List<List<(Bool, u8)>>, key: u64) {
  var numbers = BundleNumbers.new(key), plain = Map<Bundle, Int>()
  for list in lists {
    bundles = list.map(((word, bits)) => Bundle { word: u32(Int(word)), bits: u64(bits) + 1 })
    for bundle in bundles { plain.increment(bundle) }
    expect numbers.number(bundles).map(number => plain.key_at(number)) == bundles
  }

  expect numbers.all() == plain.keys() and numbers.uses.map(uses => Int(uses)) == plain.values()
}
