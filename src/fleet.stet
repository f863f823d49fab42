// A fleet's machines and their settings, with every name and value replaced by a number.

// The value number of a setting that isn't there. An empty value has a number like any other.
pub const absent: u32 = 0

// A setting's name, and all the values that it has in the fleet, sorted. Value number n is
// `values[n - 1]`.
pub data Setting { name: List<u8>, values: List<List<u8>> }

// A setting's position in the dictionary, and the number of one of its values.
pub data Entry { setting: u32, value: u32 }

// The entries are sorted by setting, with at most one for each, and none is absent.
pub data Machine { name: List<u8>, entries: List<Entry> }

// Settings and machines are sorted by name, so a fleet doesn't depend on the order of its snapshot.
// `holders` has how many machines have each value of each setting, starting with `absent`.
pub data Fleet { dictionary: List<Setting>, machines: List<Machine>, holders: List<List<Int>> }
