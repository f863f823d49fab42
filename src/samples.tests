// Generated fleets for the tests, and the snapshots that a plain writer makes of them.
import random
import ./archive { Archive }
import ./blockfile
import ./change_file { ChangeFile }
import ./compress
import ./deltas
import ./family { Family, Node, overlay_into, resolve }
import ./fleet { Entry, Fleet, Setting, absent, each_line, own }
import ./known_lines { Hasher, slack }
import ./listing { Listing }
import ./merging
import ./own_values { OwnValue }
import ./replay
import ./scanner { LineNumbers, Piece, Scanner, Tables }
import ./shape { Merge, Shape }
import ./snapshot

// There are few values, so that machines often agree. They include the ones that are easy to mix
// up.
pub table Value | text: Str? {
  missing       | none
  empty         | ""
  one           | "1"
  awkward       | " [x]=\r"
}

// One machine's values for the settings in `setting_names`.
pub type Row = [Value; 4]

pub const setting_names: List<Text> = ["a", "a.b", "ab", "z"]

pub fn chosen_names(is_chosen: [Bool; 4]) -> List<Text> {
  List.filled_by(4, at => at).filter(at => is_chosen[at]).map(at => setting_names[at])
}

pub fn machine_name(number: Int) -> Text { "m{number.zero_pad(4)}" }

pub fn settings_text(row: Row) -> Text {
  var text = ""
  for at, value in row {
    if value.text is some(shown) { text.add("{setting_names[at]}={shown}\n") }
  }

  text
}

// Returns a snapshot whose machines and settings are already sorted.
pub fn snapshot_text(rows: [Row]) -> Text {
  var text = ""
  for number, row in rows { text.add("[{machine_name(number)}]\n{settings_text(row)}") }
  text
}

// What becomes of one machine overnight.
pub type Turn = stays | changes(Row) | leaves | arrives

// Returns the snapshots of two nights. Their names don't sort as their `[machine]` lines do.
pub fn two_nights(machines: [(Row, Turn)]) -> (Text, Text) {
  var earlier = "", later = ""
  for at, (row, turn) in machines {
    header = "[m{at}]\n"
    if turn != :arrives { earlier.add(header + settings_text(row)) }
    match turn {
      :stays | :arrives => later.add(header + settings_text(row))
      :changes(next) => later.add(header + settings_text(next))
      :leaves => {}
    }
  }

  (earlier, later)
}

// The ways in which machines can differ, with some settings whose names start alike.
type Layer = by_values | by_a_missing_pack | by_missing_lines | by_patches | by_a_rare_pack

// Returns the settings of each kind of machine. A kind that's listed twice is twice as common.
fn Layer.kinds(self, prefix: Str, edit rng: random.Rng) -> List<Text> {
  (count, size) = (rng.below(30) + 4, rng.below(6) + 2)
  match self {
    :by_values => List.filled_by(count / 2, kind => lines_where(prefix, 3 * size, kind, _ => true))
    :by_a_missing_pack =>
      List.filled_by(count, kind => lines_where(prefix, count * size, 1, at => at / size != kind))
    :by_missing_lines =>
      List.filled_by(count, _ => lines_where(prefix, 20 * size, 1, _ => rng.below(20) > 0))
    :by_patches => List.filled_by(4 * count, kind => lines_where(prefix, kind, 1, _ => true))
    :by_a_rare_pack => List.filled(300, "") + [lines_where(prefix, 200 * size, 1, _ => true)]
  }
}

fn lines_where(prefix: Str, count: Int, value: Int, is_there: fn(Int) -> Bool) -> Text {
  var text = ""
  for at in 0..count {
    if is_there(at) { text.add("{prefix}{at}={value}\n") }
  }

  text
}

// Returns the settings of machines that differ in two ways, of any sort.
pub fn varied_settings(seed: Int, count: Int) -> List<Text> {
  var rng = random.new(u32(seed))
  layers = ["a", "b"].map(prefix => Layer.all[rng.below(Layer.all.size)].kinds(prefix, edit rng))
  List.filled_by(count, _ => layers.map(kinds => kinds[rng.below(kinds.size)]).join(""))
}

pub fn named_machines(settings: [Text]) -> List<Text> {
  List.filled_by(settings.size, at => "[{machine_name(at)}]\n{settings[at]}")
}

// The scanner is given a line at a time, so that it numbers each as soon as it can.
pub fn parse(text: [u8]) -> Fleet { parse_in_turns(text, 1, 1, Int.max_value()) }

// Reads a snapshot as several cores would. A scanner is given this many lines between chances to
// learn, and the next one takes over at the first machine after `lines_per_turn`.
pub fn parse_in_turns(
  text: [u8],
  scanner_count: Int,
  lines_per_scan: Int,
  lines_per_turn: Int,
) -> Fleet {
  hasher = Hasher.new(u64(text.size))
  var scanners = List.filled_by(scanner_count, number => Scanner.new(number, hasher))
  var numbers = LineNumbers.new(), pieces = List<Piece>(), turns: List<List<[u8]>> = [[]]
  for line in text.split('\n') {
    if line.starts_with("[") and turns[turns.size - 1].size >= lines_per_turn { turns.push([]) }
    turns[turns.size - 1].push(line)
  }

  for at, turn in turns {
    edit scanner = scanners[at % scanner_count]
    for lines in turn.chunks(lines_per_scan) {
      var padded = lines.flat_map(line => concat([line, "\n"]))
      padded.grow_by(slack, '\n')
      scanner.scan(padded, padded.size - slack)
      scanner.learn(repeated => numbers.number(repeated))
      if scanner.has_problem() { break }
    }

    scanner.end_machine()
    pieces.push(scanner.take_piece())
  }

  var tables = List<Tables>()
  for scanner in take scanners { tables.push(scanner.into_tables()) }
  merging.merge(merging.Scanned { pieces, tables, numbered: numbers.all(), hasher })
}

// Returns a machine's entries, with one that stands for each of its own values.
pub fn all_entries(fleet: Fleet, machine: Int) -> List<Entry> {
  var entries = List<Entry>(), merged = List<Entry>()
  for number in fleet.machines[machine].bundles {
    each_line(
      fleet.bundles[number].word,
      fleet.bundles[number].bits,
      line => entries.push(fleet.lines[line]),
    )
  }

  overlay_into(
    entries.sorted_by(entry => entry.setting),
    own_values.entries(own_values.copies(fleet.machines[machine].own)),
    edit merged,
  )
  merged
}

// Returns a machine's settings, by a plain walk.
pub fn restore(groups: [Node], leaf: Node) -> List<Entry> {
  var path: List<[Entry]> = [leaf.overrides], above = leaf.parent
  while above is some(group) {
    path.push(groups[group].overrides)
    above = groups[group].parent
  }

  resolve(path)
}

// Returns each machine's value of a setting, where an own value has a number that no other has.
pub fn column(fleet: Fleet, setting: Int) -> List<u32> {
  var last = u32(fleet.dictionary[setting].values.size)
  List.filled_by(fleet.machines.size, machine => {
    value =
      all_entries(fleet, machine).first_where(entry => entry.setting == setting)?.value else absent
    if value == own { last += 1 }
    if value == own { last } else { value }
  })
}

// Returns the machine's lines, given entries for all of them and the list of its own values.
pub fn lines_of(entries: [Entry], own_list: [OwnValue], dictionary: [Setting]) -> List<u8> {
  var text = List<u8>()
  for entry in entries {
    setting = dictionary[entry.setting]
    found = own_list.first_where(value => value.setting == entry.setting)
    value = if found is some(its) { its.bytes[..] } else { setting.values[entry.value - 1][..] }
    expect (found is not none) == (entry.value == own)
    snapshot.write_setting(setting.name, value, edit text)
  }

  text
}

// Returns the fleet as a sorted snapshot.
pub fn written(fleet: Fleet) -> List<u8> {
  var out = List<u8>()
  for at, machine in fleet.machines {
    snapshot.write_header(machine.name, edit out)
    out.extend(lines_of(all_entries(fleet, at), own_values.copies(machine.own), fleet.dictionary))
  }

  out
}

// Makes any tree over the machines, by letting the picks choose which two clusters merge next.
pub fn merges_from(picks: [u8], machine_count: Int) -> List<Merge> {
  var clusters = List.filled_by(machine_count, machine => u32(machine)), merges = List<Merge>()
  while clusters.size > 1 {
    left = clusters.remove(Int(picks.get(2 * merges.size) else 0) % clusters.size)
    right = clusters.remove(Int(picks.get(2 * merges.size + 1) else 0) % clusters.size)
    clusters.push(u32(machine_count + merges.size))
    merges.push(Merge { left, right })
  }

  merges
}

pub fn family_from(fleet: Fleet, picks: [u8]) -> Family {
  if fleet.machines.is_empty() { return Family { groups: [], leaves: [] } }
  Family.of(fleet, Shape.of(merges_from(picks, fleet.machines.size)))
}

// Returns a snapshot's archive, with whatever tree the picks choose.
pub fn archive_of(text: Str, picks: [u8]) -> List<u8> {
  fleet = parse(text)
  compress.encode(fleet, family_from(fleet, picks))
}

// Opens some archives, and passes on their listings.
pub fn with_listings<T: Owned, E>(files: [List<u8>], use: fn([Listing]) -> T fails E) -> T {
  archives = files.map(file => Archive.open(file))
  use(archives.map(archive => Listing.of(archive)))
}

// Passes on the listing of a snapshot's archive, with whatever tree the picks choose.
pub fn with_listing<T: Owned, E>(text: Str, picks: [u8] = [], use: fn(Listing) -> T fails E) -> T {
  with_listings([archive_of(text, picks)], listings => use(listings[0]))
}

pub fn changes_of(earlier: Str, later: Str) -> ChangeFile {
  with_listing(earlier, from => with_listing(later, to => replay.changes_between(from, to)))
}

pub fn as_deltas(records: [List<u8>]) -> List<u8> {
  var out = List<u8>(), encoder = deltas.Encoder {}
  for record in records { encoder = encoder.put(record, edit out) }
  out
}

// Returns a file of version 2 with these blocks.
pub fn file_of(blocks: [List<u8>]) -> List<u8> {
  var file = blockfile.Writer.new(blocks.size)
  for block in blocks { file.add(block) }
  file.finish(2, blocks.size)
}

pub fn blocks_of(file: [u8]) -> List<List<u8>> {
  header = blockfile.Header.parse(file, file.size)
  List.filled_by(header.count, number => copy header.block(file, number))
}
