// A fleet's machines and their settings, with every name and value replaced by a number.

// The value number of a setting that isn't there. An empty value has a number like any other.
pub const absent: u32 = 0

// The value number that stands for any value that only one machine has (see own_values.stet).
pub const own: u32 = u32.max_value()

// A setting's name, and the values of it that machines share, sorted. Value number n is
// `values[n - 1]`.
pub data Setting { name: List<u8>, values: List<List<u8>> }

// A setting's position in the dictionary, and the number of one of its values.
pub data Entry { setting: u32, value: u32 }

// The entries are sorted by setting, with at most one for each, and none is absent. An own value
// only has an entry if its setting has shared values too.
pub data Machine { name: List<u8>, own: List<u8>, entries: List<Entry> }

// Settings and machines are sorted by name, so a fleet doesn't depend on the order of its snapshot.
// `holders` has how many machines have each value of each setting, starting with `absent`.
pub data Fleet {
  dictionary: List<Setting>,
  machines: List<Machine>,
  holders: List<List<Int>>,
  own_count: Int,
}

// Returns the number of `name=value` lines in the snapshot.
pub fn Fleet.line_count(self) -> Int { @own_count + @holders.sum(counts => counts[1..].sum()) }
