import ./samples { parse }

test "a trait is shared, and isn't its setting's commonest value" {
  fleet = parse("[a]\nx=1\ny=1\n[b]\nx=1\ny=2\n[c]\nx=1\ny=2\n[d]\nz=1\n[e]\nz=1\ny=2\n")

  // The traits are that x is absent, and that z is 1.
  expect traits_of(fleet) == Traits { profiles: [[], [], [], [0, 2], [0, 2]], weights: [1, 1] }
}

test combine {
  [0], [0]          => [0]
  [0], [1]          => [0]
  [1], [1]          => [1]
  [0], []           => [1]
  [], [1]           => []
  [2, 4], [0, 4, 7] => [1, 3, 4]
}
