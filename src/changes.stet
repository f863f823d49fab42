// How one machine's settings differ between two nights.

pub data Line { name: [u8], value: [u8] }

// A side is none if the setting is absent there.
pub data Change { name: [u8], before: [u8]?, after: [u8]? }

// A setting's value, which may be empty. It's none if the setting is absent.
pub spec fn value_of(lines: [Line], name: [u8]) -> List<u8>? {
  claim (result is none) == every line in lines { line.name != name }
  claim if result is some(value) {
    any line in lines { line.name == name and line.value == value }
  }

  last = lines.last() else return none
  if last.name == name { last.value } else { value_of(lines[..lines.size - 1], name) }
}

// No name is there twice, either.
pub spec fn are_sorted(lines: [Line]) -> Bool {
  every j in 0..lines.size {
    every i in 0..j { lines[i].name.less(lines[j].name) }
  }
}

pub spec fn are_in_order(changes: [Change]) -> Bool {
  every j in 0..changes.size {
    every i in 0..j { changes[i].name.less(changes[j].name) }
  }
}

spec fn mentions(changes: [Change], name: [u8]) -> Bool {
  any change in changes { change.name == name }
}

spec fn is_real(change: Change, earlier: [Line], later: [Line]) -> Bool {
  change.before == value_of(earlier, change.name)
    and change.after == value_of(later, change.name)
    and change.before != change.after
}

// Takes one machine's text, as a listing gives it.
pub simd fn lines_of(text: [u8]) -> List<Line> {
  var lines = List<Line>(), rest = text[text.find_or_end('\n') + 1..]
  while not rest.is_empty() {
    (middle, end) = (rest.find_or_end('='), rest.find_or_end('\n'))
    lines.push(Line { name: rest[..middle], value: rest[middle + 1..end] })
    rest = rest[end + 1..]
  }

  lines
}

pub fn between(earlier: [Line], later: [Line]) -> List<Change> {
  spec is_sorted = are_sorted(earlier) and are_sorted(later)

  // It has every difference, once, and nothing else.
  claim every name: List<u8> {
    if is_sorted and value_of(earlier, name) != value_of(later, name) { mentions(result, name) }
  }

  claim if is_sorted { are_in_order(result) }
  claim every change in result {
    if is_sorted { is_real(change, earlier, later) }
  }

  var changes = List<Change>(), i = 0, j = 0
  while i < earlier.size or j < later.size {
    // A name that has been passed on one side can't be among those left on the other.
    invariant if is_sorted {
      (every a in earlier[..i] {
        every b in later[j..] { a.name.less(b.name) }
      })
        and every b in later[..j] {
          every a in earlier[i..] { b.name.less(a.name) }
        }
    }

    invariant every change in changes {
      if is_sorted {
        is_real(change, earlier, later)
          and (every a in earlier[i..] { change.name.less(a.name) })
          and every b in later[j..] { change.name.less(b.name) }
      }
    }

    invariant every line in earlier[..i] {
      if is_sorted and value_of(later, line.name) != line.value { mentions(changes, line.name) }
    }

    invariant every line in later[..j] {
      if is_sorted and value_of(earlier, line.name) != line.value { mentions(changes, line.name) }
    }

    if i < earlier.size and j < later.size and earlier[i].name == later[j].name {
      if earlier[i].value != later[j].value {
        changes.push(Change {
          name: later[j].name,
          before: earlier[i].value,
          after: later[j].value,
        })
      }

      i += 1
      j += 1
    } else if j == later.size or (i < earlier.size and earlier[i].name.less(later[j].name)) {
      changes.push(Change { name: earlier[i].name, before: earlier[i].value, after: none })
      i += 1
    } else {
      changes.push(Change { name: later[j].name, before: none, after: later[j].value })
      j += 1
    }
  }

  changes
}

// Returns the lines with each change's new value in place.
pub fn applied(lines: [Line], changes: [Change]) -> List<Line> {
  spec is_sorted = are_sorted(lines) and are_in_order(changes)
  claim if is_sorted { are_sorted(result) }
  claim if is_sorted { is_patched(result, lines, changes) }

  var patched = List<Line>(), rest = lines
  patched.reserve(lines.size + changes.size)
  for done, change in changes {
    invariant rest.size <= lines.size and rest == lines[lines.size - rest.size..]
    invariant if is_sorted {
      are_sorted(patched) and is_patched(patched, lines[..lines.size - rest.size], changes[..done])
    }

    invariant if is_sorted and done > 0 {
      (every line in patched { not changes[done - 1].name.less(line.name) })
        and (every line in lines[..lines.size - rest.size] {
          not changes[done - 1].name.less(line.name)
        })
        and every line in rest { changes[done - 1].name.less(line.name) }
    }

    invariant done > 0 or (patched.is_empty() and rest.size == lines.size)

    count = rest.partition_point(line => line.name.less(change.name))
    patched.extend(rest[..count])
    rest = rest[count..]
    if rest.first() is some(line) and line.name == change.name { rest = rest[1..] }
    if change.after is some(value) { patched.push(Line { name: change.name, value }) }
  }

  patched.extend(rest)
  patched
}

// Whether it has just the changes' new values, and the lines that no change mentions.
spec fn is_patched(patched: [Line], lines: [Line], changes: [Change]) -> Bool {
  (every line in lines { patched.has(line) or mentions(changes, line.name) })
    and (every change in changes {
      if change.after is some(value) {
        any line in patched { line.name == change.name and line.value == value }
      }
    })
    and every line in patched {
      (lines.has(line) and not mentions(changes, line.name))
        or any change in changes { change.name == line.name and change.after == line.value }
    }
}

pub proof fn changes_lead_to_later(earlier: [Line], later: [Line], name: [u8]) {
  require are_sorted(earlier), are_sorted(later)
  claim value_of(applied(earlier, between(earlier, later)), name) == value_of(later, name)
}
