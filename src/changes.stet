// How one machine's settings differ between two nights.

pub data Line { name: [u8], value: [u8] }

// A side is none if the setting is absent there.
pub data Change { name: [u8], before: [u8]?, after: [u8]? }

// Takes one machine's text, as a listing gives it.
pub simd fn lines_of(text: [u8]) -> List<Line> {
  var lines = List<Line>(), rest = text[text.find_or_end('\n') + 1..]
  while not rest.is_empty() {
    (middle, end) = (rest.find_or_end('='), rest.find_or_end('\n'))
    lines.push(Line { name: rest[..middle], value: rest[middle + 1..end] })
    rest = rest[end + 1..]
  }

  lines
}

// Returns a change for each setting that differs, in order of name. The lines have to be sorted.
pub fn between(earlier: [Line], later: [Line]) -> List<Change> {
  var changes = List<Change>(), i = 0, j = 0
  while i < earlier.size or j < later.size {
    if i < earlier.size and j < later.size and earlier[i].name == later[j].name {
      if earlier[i].value != later[j].value {
        changes.push(Change {
          name: later[j].name,
          before: earlier[i].value,
          after: later[j].value,
        })
      }

      i += 1
      j += 1
    } else if j == later.size or (i < earlier.size and earlier[i].name.less(later[j].name)) {
      changes.push(Change { name: earlier[i].name, before: earlier[i].value, after: none })
      i += 1
    } else {
      changes.push(Change { name: later[j].name, before: none, after: later[j].value })
      j += 1
    }
  }

  changes
}

// Returns the lines with each change's new value in place. Both lists have to be sorted.
pub fn applied(lines: [Line], changes: [Change]) -> List<Line> {
  var patched = List<Line>(), rest = lines
  patched.reserve(lines.size + changes.size)
  for change in changes {
    count = rest.partition_point(line => line.name.less(change.name))
    patched.extend(rest[..count])
    rest = rest[count..]
    if rest.first() is some(line) and line.name == change.name { rest = rest[1..] }
    if change.after is some(value) { patched.push(Line { name: change.name, value }) }
  }

  patched.extend(rest)
  patched
}
