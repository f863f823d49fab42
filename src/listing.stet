// An archive's machines, by name and as `unpack` prints them. That's the same whatever the
// archive's tree or format, so it's what archives are compared by.
import parallel
import ./archive { Archive }
import ./blockfile { Damage }
import ./meaning
import ./snapshot { is_machine_name, is_setting_name, is_value }
import ./unpacking { Printer }

// A machine's number is its position in `names`, which are sorted.
pub type Listing { pub readonly names: List<List<u8>>, printer: Printer }
  claim are_sorted(@names)

pub spec fn are_sorted(names: [List<u8>]) -> Bool {
  every j in 0..names.size {
    every i in 0..j { names[i].less(names[j]) }
  }
}

// Checks the whole archive, and that what it prints is a sorted snapshot of just its machines.
pub fn Listing.of(archive: Archive) -> Listing {
  claim never panics
  claim if succeeds { result.printer.file() == archive.file() }

  for at, setting in archive.dictionary {
    is_in_order = at == 0 or archive.dictionary[at - 1].name.less(setting.name)
    if not (is_in_order and is_setting_name(setting.name) and setting.values.all(is_value)) {
      fail Damage.corrupt
    }
  }

  names =
    parallel.filled_by(archive.batch_count(), number => checked_names(archive, number)).flatten()
  for at in 1..names.size {
    if not names[at - 1].less(names[at]) { fail Damage.corrupt }
  }

  Listing { names, printer: Printer.of(archive) }
}

fn checked_names(archive: Archive, batch: Size) -> List<List<u8>> {
  archive.batch(batch).map(leaf => {
    if not (is_machine_name(leaf.name) and leaf.own.all(value => is_value(value.bytes))) {
      fail Damage.corrupt
    }

    copy leaf.name
  })
}

// Returns each machine's `[machine]` line and settings. It's quickest if they're in order.
pub fn Listing.texts(self, machines: [u32]) -> List<List<u8>> {
  claim result.size == machines.size
    and every at, text in result { text == meaning.machine_text(@printer.file(), machines[at]) }

  @printer.machine_texts(machines) catch _ { panic("every batch has been read before") }
}
