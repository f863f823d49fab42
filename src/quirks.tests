import ./samples { parse }

test "a default is a quirk only where its setting is absent" {
  fleet = parse(
    "[a]\nrole=db\n[b]\nos=own\nrole=db\n[c]\nos=bsd\n[d]\nos=bsd\nrole=own\n"
      + List.filled_by(13, at => "[m{at}]\nos=linux\n").join("")
  )
  quirks = Quirks.of(fleet)
  var covered = fleet.empty_set()
  found = List.filled_by(5, machine => {
    var texts = List<Text>()
    quirks.each(machine, edit covered, bundle => each_line(bundle.word, bundle.bits, line => {
      value = fleet.dictionary[fleet.lines[line].setting].values[fleet.lines[line].value - 1]
      texts.push("{value.utf8_lossy()} on {quirks.holders(line)}")
    }))

    texts.sorted().join(", ")
  })

  expect found == ["db on 2, linux on 1", "db on 2", "bsd on 2", "bsd on 2", ""]
}
