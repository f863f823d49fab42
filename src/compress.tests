import ./samples { parse }

test "the check refuses an archive of any other fleet" {
  fleet = parse("[a]\nx=1\ny=\n[b]\nx=1\n")
  expect restores_exactly(pack(fleet).bytes, fleet)
  expect not restores_exactly("junk", fleet)

  other = each(
    "[a]\nx=1\ny=\n[b]\nx=1\ny=\n",
    "[a]\nx=1\n[b]\nx=1\ny=\n",
    "[a]\nx=2\ny=\n[b]\nx=2\n",
    "[a]\nx=1\ny=1\n[b]\nx=1\n",
    "[a]\nx=1\ny=\n[c]\nx=1\n",
    "[a]\nx=1\ny=\n",
    "[a]\nx=1\ny=\n[b]\nx=1\n[c]\n",
  )

  expect not restores_exactly(pack(parse(other)).bytes, fleet)
}
