// An archive's `name=value` lines, ready to be copied out. Those that were placed one after another
// are side by side, so a sorted list of settings is usually a few long runs of them.
import ./archive { Archive }
import ./blockfile { Damage }
import ./family { in_order }
import ./fleet { Entry }
import ./format
import ./snapshot { max_numbered }

// A few lines are copied as a piece of this size, which is quicker than copying just their bytes.
pub const piece_size = 64

// The lines at these positions, whose settings are in order and end with `last_setting`.
pub data Run { from: u32, to: u32, last_setting: u32 }

pub type Lines {
  pub readonly archive: read Archive,
  text: List<u8>,  // with room at the end for a whole piece
  starts: List<Size>,  // where each line starts, and then where the last one ends
  pub readonly settings: List<u32>,  // each line's setting
  positions: List<List<u32?>>,  // by setting and value
  pub readonly entries: ProofOnly<List<Entry>>,  // what each line says
}
  claim @starts.size == @entries.size + 1 and @settings.size == @entries.size
  claim every at, entry in @entries { @settings[at] == entry.setting }
  claim every start in @starts { start + piece_size <= @text.size }
  claim @starts[@entries.size] + piece_size == @text.size
  claim every at, entry in @entries {
    @starts[at] <= @starts[at + 1]
      and @text[@starts[at]..@starts[at + 1]] == line_of(@archive.file(), entry)
  }
  claim @positions.size == @archive.dictionary.size
  claim every setting, row in @positions { row.size == @archive.dictionary[setting].values.size }
  claim @entries.size <= max_numbered
  claim every setting, row in @positions {
    every index, position in row {
      if position is some(at) {
        at < @entries.size and @entries[at].setting == setting and @entries[at].value == index + 1
      }
    }
  }

pub fn Lines.new(archive: Archive) -> Lines {
  claim identical(result.archive, archive)

  Lines {
    archive,
    text: List.filled(piece_size, u8(0)),
    starts: [0],
    settings: [],
    positions: archive.dictionary.map(setting => List<u32?>.filled(setting.values.size, none)),
    entries: proof_only([]),
  }
}

// Adds an entry's line, if it's new.
pub inline fn Lines.place(edit self, entry: Entry) {
  claim identical(@archive, old @archive)
  claim if succeeds { @has(entry.setting, entry.value) }
  claim every setting: u32 {
    every value: u32 {
      if (old self).has(setting, value) { @has(setting, value) }
    }
  }

  if @positions[entry.setting][entry.value - 1] is not none { return }
  if @settings.size == max_numbered { fail Damage.corrupt }

  archive = @archive
  setting = archive.dictionary[entry.setting]
  @text.truncate(@text.size - piece_size)
  snapshot.write_setting(setting.name, setting.values[entry.value - 1], edit @text)
  @starts.push(@text.size)
  @text.grow_by(piece_size, 0)
  @positions[entry.setting][entry.value - 1] = u32(@settings.size)
  @settings.push(entry.setting)
  @entries = proof_only(@entries + [entry])
}

pub inline fn Lines.position(self, entry: Entry) -> u32 {
  claim result < @entries.size and @entries[result] == entry

  @positions[entry.setting][entry.value - 1] else panic("every line has been placed")
}

pub fn Lines.runs(self, entries: [Entry]) -> List<Run> {
  proved require in_order(entries)
  claim @are_runs(result) and @listed(result) == entries

  var runs = List<Run>()
  for done, entry in entries {
    invariant @are_runs(runs) and @listed(runs) == entries[..done]
    invariant if runs.last() is some(run) {
      done > 0 and run.last_setting == entries[done - 1].setting
    }

    position = @position(entry)
    var run = Run { from: position, to: position + 1, last_setting: entry.setting }
    spec before = runs
    if runs.last() is some(last) and last.to == position {
      run.from = last.from
      runs.pop()
      prove before == runs + [last]
      prove @listed(before) == @listed(runs) + @between(last.from, last.to)
      prove @between(run.from, run.to) == @between(last.from, last.to) + [entry]
    }

    prove @listed(runs + [run]) == @listed(runs) + @between(run.from, run.to)
    runs.push(run)
  }

  runs.shrink_to_fit()
  runs
}

// Returns the first position in a run whose setting isn't before this one. Overrides often come
// together, so it's usually the run's first.
pub inline fn Lines.first_from(self, setting: u32, from: u32, to: u32) -> u32 {
  proved require from < to <= @entries.size, in_order(@between(from, to))
  proved require setting <= @settings[to - 1]
  claim from <= result < to and @settings[result] >= setting
  claim every at in from..result { @settings[at] < setting }

  if @settings[from] >= setting { return from }
  from + u32(@settings[from..to].partition_point(other => other < setting))
}

pub inline fn Lines.write(self, from: u32, to: u32, edit out: List<u8>) {
  proved require from <= to <= @entries.size
  claim out == old out + text_of(@archive.file(), @between(from, to))

  proof side_by_side(self, from, to)
  (start, end) = (@starts[from], @starts[to])
  if end - start > piece_size {
    out.extend(@text[start..end])
  } else {
    size = out.size + end - start
    out.extend(@text[start..start + piece_size])
    out.truncate(size)
  }
}

// The line for a value in the dictionary.
pub spec fn line_of(file: [u8], entry: Entry) -> [u8] {
  opaque

  value = format.value(file, format.column(file, entry.setting), entry.value)
  format.setting_name(file, entry.setting) + ['='] + value + ['\n']
}

pub spec fn text_of(file: [u8], entries: [Entry]) -> [u8] {
  entries.flat_map(entry => line_of(file, entry))
}

pub spec fn Lines.has(self, setting: Int, value: Int) -> Bool {
  0 <= setting < @positions.size
    and 0 < value <= @positions[setting].size
    and @positions[setting][value - 1] is not none
}

// Whether every value of the first `count` settings has been placed.
pub spec fn Lines.has_all(self, count: Int) -> Bool {
  count <= @archive.dictionary.size and every setting in 0..count {
    every value in 1..=@archive.dictionary[setting].values.size { @has(setting, value) }
  }
}

pub spec fn Lines.between(self, from: Int, to: Int) -> [Entry] {
  if 0 <= from <= to <= @entries.size { @entries[from..to] } else { [] }
}

pub spec fn Lines.listed(self, runs: [Run]) -> [Entry] {
  runs.flat_map(run => @between(run.from, run.to))
}

pub spec fn Lines.are_runs(self, runs: [Run]) -> Bool {
  every run in runs {
    run.from < run.to <= @entries.size
      and in_order(@between(run.from, run.to))
      and run.last_setting == @entries[run.to - 1].setting
  }
}

proof fn side_by_side(lines: Lines, from: Int, to: Int) {
  require 0 <= from <= to <= lines.entries.size
  decreases to
  claim lines.starts[from] <= lines.starts[to]
  claim lines.text[lines.starts[from]..lines.starts[to]]
    == text_of(lines.archive.file(), lines.between(from, to))

  if from < to {
    side_by_side(lines, from, to - 1)
    prove lines.between(from, to) == lines.between(from, to - 1) + [lines.entries[to - 1]]
  }
}
