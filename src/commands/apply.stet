// The command `apply`.
part of main

fn apply(from: Input, changes: [Input], to: Path) {
  require not changes.is_empty()

  // Nothing is saved unless every change file was read and found whole, and they all fit.
  claim before io.save(_, bytes, _) {
    Input.read_changes never failed
      and ChangeFile.decode never failed
      and any Chain.restore(chain) returned fleet {
        chain.links.size == changes.size and meaning.restores(bytes, fleet)
      }
  }

  claim if fails { io.save never returned _ } else { io.save(to) returned _ }
  claim before tasks.Exit.quit(code) { code == 0 and io.save(to) returned _ }

  refuse_to_replace([from] + changes, to)
  fleet = from.with_listing(earlier => {
    var chain = Chain.of(earlier)
    for file in changes { chain.add(file.read_changes().0) }
    chain.restore()
  }) catch Refused(refused) {
    match refused {
      :made_from_others(at) => fail Refusal.misfit(changes[at].name)
      :unsound(at) => fail changes[at].bad_changes(:damaged)
    }
  }

  pack_and_quit(fleet, to)
}
