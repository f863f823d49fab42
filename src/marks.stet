// A set of numbers that's quick to go through and to empty, however large they are.
import ./fleet { Bundle }

// The first `count` of `touched` are the words that were added to. It has one spare item.
pub type Marks { words: List<u64> = [], touched: List<u32> = [0], count: Size = 0 }

pub fn Marks.new() -> Marks { Marks {} }

// A number can only be added after this has been called with it, or with a larger one.
pub inline fn Marks.make_room(edit self, number: u32) {
  if number / 64 >= @words.size {
    @words.grow_to(Int(number) / 64 + 1, 0)
    @touched.grow_to(@words.size + 1, 0)
  }
}

// Adds some numbers, and returns those of them that were already there.
pub inline fn Marks.add(edit self, bundle: Bundle) -> ignorable u64 {
  earlier = @words[bundle.word]
  @words[bundle.word] = earlier | bundle.bits
  @touched[@count] = bundle.word
  @count += Int(earlier == 0)
  earlier & bundle.bits
}

// Removes some numbers, and returns those of them that weren't there. Nothing more may be added
// until the set has been drained.
pub inline fn Marks.remove(edit self, bundle: Bundle) -> u64 {
  earlier = @words[bundle.word]
  @words[bundle.word] = earlier & ~bundle.bits
  bundle.bits & ~earlier
}

pub inline fn Marks.overlap(self, bundle: Bundle) -> u64 { @words[bundle.word] & bundle.bits }

// Visits the set's words, and empties it.
pub inline fn Marks.drain(edit self, visit: fn(Bundle)) {
  for word in @touched[..@count] { visit(Bundle { word, bits: replace(edit @words[word], 0) }) }
  @count = 0
}

test "it holds what a Set does" (numbers: [u8], removed: [u8]) {
  var marks = Marks.new(), plain = Set<Int>(), drained = List<Int>()
  for number in numbers {
    marks.make_room(number)
    expect (marks.add(Bundle.of_line(number)) != 0) == plain.has(number)
    plain.add(number)
  }

  for number in removed {
    marks.make_room(number)
    expect (marks.remove(Bundle.of_line(number)) == 0) == plain.has(number)
    _ = plain.swap_remove(number)
  }

  marks.drain(bundle => fleet.each_line(bundle.word, bundle.bits, line => drained.push(line)))
  expect drained.sorted() == plain.keys().sorted() and marks.words.all(word => word == 0)
}
