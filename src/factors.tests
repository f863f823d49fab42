import ./samples { machine_name, named_machines, parse, varied_settings }

test "a pack is one factor, even on a machine that has lost one of its lines" {
  var text = ""
  for at in 0..600 {
    text.add("[{machine_name(at)}]\nos=linux\nsite={at % 2}\n")
    for option in 0..5 {
      if at != 7 * option { text.add("role.{option}={at % 3}\n") }
    }
  }

  // Linux is a default, so it's no factor. The roles are heavier than the sites, so they're first.
  found = try traits_of(parse(text))
  expect found.weights == [5, 5, 5, 1, 1]
  for at, profile in found.profiles {
    expect profile == found.profiles[at % 6] and profile.size == 2
  }

  expect Set.of(found.profiles).size == 6
}

test "a pack that most machines have is a factor, if the others just lack it" {
  var text = ""
  for at in 0..100 {
    text.add("[{machine_name(at)}]\n{if at % 10 > 0 { "a=1\nb=1\n" } else { "" }}")
  }

  expect traits_of(parse(text))?.weights == [2]
}

test "a fleet whose settings vary independently has no factors" {
  var text = ""
  for at in 0..256 {
    text.add("[{machine_name(at)}]\n")
    for bit in 0..8 { text.add("flag{bit}={(at >> bit) & 1}\n") }
  }

  expect traits_of(parse(text)) is none
}

// What only one machine has can't bring two together, so each of these has a copy.
test "machines have the same profile just if they have the same settings" (seed: u32, size: u8) {
  settings = varied_settings(seed, Int(size) + 1).repeat(2)
  found = traits_of(parse(named_machines(settings).join(""))) else return
  pairs = Set.of(List.filled_by(settings.size, at => (settings[at], found.profiles[at])))
  expect Set.of(found.profiles).size == pairs.size and Set.of(settings).size == pairs.size
}
