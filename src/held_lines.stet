// One of a fleet's lines for each setting, as a set that's quick to compare with a machine's.
// Changes can be undone.
import ./fleet { Bundle, Fleet }

type LineSet { words: List<u64>, used_words: Int }
  claim @used_words == @words.count(word => word != 0)

spec fn LineSet.has(self, line: Size) -> Bool {
  line / 64 < @words.size and has_bit(@words[line / 64], line % 64)
}

inline fn LineSet.add(edit self, bundle: Bundle) {
  claim every line: Size { @has(line) == ((old self).has(line) or bundle.has(line)) }

  before = @words[bundle.word]
  after = before | bundle.bits
  @words[bundle.word] = after
  @used_words += Int(after != 0) - Int(before != 0)
}

inline fn LineSet.remove(edit self, bundle: Bundle) {
  claim every line: Size {
    @has(line) == ((old self).has(line) and not bundle.has(line))
  }

  before = @words[bundle.word]
  after = before & ~bundle.bits
  @words[bundle.word] = after
  @used_words += Int(after != 0) - Int(before != 0)
}

inline fn LineSet.has_all(self, bundle: Bundle) -> Bool {
  claim every line: Size {
    if result and bundle.has(line) { @has(line) }
  }

  word = @words[bundle.word]
  prove every k in 0..64 {
    if bundle.bits & ~word == 0 and has_bit(bundle.bits, k) { has_bit(word, k) }
  }

  bundle.bits & ~word == 0
}

// Whether the set is just these bundles. They're taken out, to see what's left, and then put back.
inline fn LineSet.matches(edit self, bundles: [u32], fleet: Fleet) -> Bool {
  claim every line: Size { @has(line) == (old self).has(line) }
  claim every line: Size {
    if result { @has(line) == fleet.has_line(bundles, line) }
  }

  var taken = 0
  while taken < bundles.size and @has_all(fleet.bundles[bundles[taken]]) {
    invariant taken <= bundles.size and every line: Size {
      (old self).has(line) == (@has(line) or fleet.has_line(bundles[..taken], line))
    }

    @remove(fleet.bundles[bundles[taken]])
    taken += 1
  }

  spec left = self
  is_exact = taken == bundles.size and @used_words == 0
  prove every line: Size {
    if is_exact { not left.has(line) }
  }

  for done in 0..taken {
    invariant every line: Size {
      @has(line) == (left.has(line) or fleet.has_line(bundles[..done], line))
    }

    @add(fleet.bundles[bundles[done]])
  }

  is_exact
}

// A setting's line before it was changed.
data Replaced { setting: u32, line: u32 }

pub type HeldLines {
  pub readonly fleet: read Fleet,
  current: List<u32>,  // each setting's line
  set: LineSet,        // the same lines
  replaced: List<Replaced>,
}
  claim @current.size == @fleet.dictionary.size
  claim every setting, line in @current { @fleet.is_line_of(line, setting) }
  claim every change in @replaced {
    change.setting < @current.size and @fleet.is_line_of(change.line, change.setting)
  }
  claim is_set_of(@set, @current, @fleet)

spec fn is_set_of(set: LineSet, current: [u32], fleet: Fleet) -> Bool {
  every line: Size {
    set.has(line)
      == (line < fleet.lines.size
        and current.get(fleet.lines[line].setting) is some(held)
        and held == line)
  }
}

// At first, no setting has a line.
pub fn HeldLines.new(fleet: Fleet) -> HeldLines {
  claim identical(result.fleet, fleet) and result.change_count() == 0
  claim every setting in 0..fleet.dictionary.size { result.line(setting) == fleet.lines.size }

  HeldLines {
    fleet,
    current: List.filled(fleet.dictionary.size, fleet.no_line()),
    set: LineSet { words: fleet.empty_set(), used_words: 0 },
    replaced: [],
  }
}

pub inline fn HeldLines.change_count(self) -> Size { @replaced.size }

// The line that a setting had after the first `count` changes.
pub spec fn HeldLines.line_after(self, count: Int, setting: Int) -> u32 {
  first_replaced(@replaced, count, setting) else @line(setting)
}

pub spec fn HeldLines.line(self, setting: Int) -> u32 { @current.get(setting) else 0 }

spec fn first_replaced(replaced: [Replaced], from: Int, setting: Int) -> u32? {
  if replaced.size <= max(from, 0) { return none }
  last = replaced[replaced.size - 1]
  if first_replaced(replaced[..replaced.size - 1], from, setting) is some(line) { return line }
  if last.setting == setting { last.line } else { none }
}

// Whether this has all the changes that an earlier state had, up to a count.
pub spec fn HeldLines.keeps(self, earlier: HeldLines, kept: Int) -> Bool {
  identical(@fleet, earlier.fleet) and kept <= @change_count() and every count in 0..=kept {
    every setting: u32 {
      @line_after(count, setting) == earlier.line_after(count, setting)
    }
  }
}

pub inline fn HeldLines.change(edit self, setting: u32, line: u32) {
  proved require @fleet.is_line_of(line, setting)
  claim @keeps(old self, (old self).change_count())
  claim every other: u32 {
    @line(other) == if other == setting { line } else { (old self).line(other) }
  }

  earlier = @current[setting]
  if line == earlier { return }
  @replaced.push(Replaced { setting, line: earlier })
  put(edit @current, edit @set, setting, line, @fleet)
}

// Undoes all but the first `count` changes.
pub fn HeldLines.undo_to(edit self, count: Size) {
  require count <= @change_count()
  claim @keeps(old self, count) and @change_count() == count

  while @replaced.size > count { @undo() }
}

inline fn HeldLines.undo(edit self) {
  claim @keeps(old self, @change_count()) and @change_count() == (old self).change_count() - 1

  last = @replaced.pop() else panic("there's a change to undo")
  put(edit @current, edit @set, last.setting, last.line, @fleet)
}

inline fn put(edit current: [u32], edit set: LineSet, setting: u32, line: u32, fleet: Fleet) {
  proved require is_set_of(set, current, fleet), setting < current.size
  proved require fleet.is_line_of(line, setting), fleet.is_line_of(current[setting], setting)
  claim current == (old current).with_item_at(setting, line) and is_set_of(set, current, fleet)

  set.remove(bundle_of(replace(edit current[setting], line), fleet))
  set.add(bundle_of(line, fleet))
}

inline fn bundle_of(line: u32, fleet: Fleet) -> Bundle {
  claim every other: Size {
    result.has(other) == (other == line and line < fleet.lines.size)
  }

  bits = u64(Int(line < fleet.lines.size)) << (line % 64)
  Bundle { word: line / 64, bits }
}

// Whether the lines are just those in a machine's bundles.
pub simd fn HeldLines.are_just(edit self, bundles: [u32]) -> Bool {
  claim @keeps(old self, (old self).change_count()) and @change_count() == (old self).change_count()
  claim if result {
    every line, entry in @fleet.lines {
      @fleet.has_line(bundles, line)
        == (entry.setting < @fleet.dictionary.size and @line(entry.setting) == line)
    }
  }

  @set.matches(bundles, @fleet)
}
