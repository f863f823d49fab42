import sim

fn read_back(bytes: [u8], machine_count: Size, setting_count: u32) -> List<List<u8>> {
  read_batch(bytes, machine_count, setting_count, 0, machine_count).map(values => {
    var list = List<u8>()
    for value in values { put(edit list, value.setting, value.bytes) }
    list
  })
}

test "a list gives back what was put in it" {
  setting = u32(each(0, 127, 128, 16_383, 16_384, 1 << 30))
  bytes = List.filled(each(0, 1, 127, 128, 16_384), u8(200))
  var list = List<u8>()
  for _ in 0..2 { put(edit list, setting, bytes) }
  expect values(list).list() == [Value { setting, bytes }, Value { setting, bytes }]
}

test "the format, worked by hand" {
  lists: List<List<u8>> = [[1, 2, 'a', 'b'], [], [1, 2, 'a', 'c', 4, 0]]
  var out = List<u8>()
  put_batch(lists.map(list => Machine { name: [], own: list, bundles: [] }), edit out)
  expect out == [2, 0b101, 1, 2, 'a', 'b', 4, 'c', 5, 2, 0]
  expect read_back(out, 3, 5) == lists
  expect read_back(out, 2, 5) fails :corrupt
  expect read_back(out, 3, 4) fails :corrupt
  expect read_back([1, 32, 0], 32, 1) fails :corrupt
}

test "a batch is read back as it was written" (size: u8) {
  lists = List.filled_by(Int(size) % 33, _ => {
    var list = List<u8>()
    for setting in [0, 1, 200, 70_000] {
      if Sim.below(3) > 0 {
        put(edit list, u32(setting), sim.one_of(["", "a.net", "bb.net"]))
      }
    }

    list
  })

  var out = List<u8>()
  put_batch(lists.map(list => Machine { name: [], own: list, bundles: [] }), edit out)
  expect read_back(out, lists.size, 70_001) == lists
}
