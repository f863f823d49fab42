// Leaves some settings out of a diff's text.
import bytes { Bytes }
import ./diff_text { Block }

// The names of the settings whose changes aren't shown.
pub data Ignored { names: Set<List<u8>> = Set() }

pub Ignored is Bytes { is_saved = true }

// Returns the diff as it would be if no machine had these settings, or none if the text can't be
// parsed. Blocks are formed and ordered by their machines alone, so those that are left stay put.
pub fn Ignored.hide_in(self, take text: List<u8>) -> List<u8>? {
  claim if @names.is_empty() { result == old text }

  if @names.is_empty() { return text }

  var shown = List<u8>()
  shown.reserve(text.size)
  for block in @shown_blocks(try diff_text.parse(text)) { block.write(edit shown) }
  shown
}

fn Ignored.shown_blocks(self, take blocks: List<Block>) -> List<Block> {
  // Each block loses just its ignored changes, and the blocks that are left keep their order.
  claim result == (old blocks)
    .map(block => @stripped(block))
    .filter(block => { block.heading != :changed or not block.changes.is_empty() })

  // No change to an ignored setting gets through.
  claim every block in result {
    every change in block.changes { not @names.has(change.name) }
  }

  // No other change is hidden, on any machine, and nor is a removed or added machine.
  claim every block in old blocks {
    every change in block.changes {
      @names.has(change.name) or any shown in result {
        shown.machines == block.machines and shown.changes.has(change)
      }
    }
  }

  claim every block in old blocks {
    block.heading == :changed or any shown in result {
      shown.heading == block.heading and shown.machines == block.machines
    }
  }

  for at, edit block in blocks {
    invariant blocks[..at] == (old blocks)[..at].map(each_block => @stripped(each_block))

    block.changes.retain(change => not @names.has(change.name))
  }

  blocks.retain(block => block.heading != :changed or not block.changes.is_empty())
  blocks
}

spec fn Ignored.stripped(self, block: Block) -> Block {
  Block { ..block, changes: block.changes.filter(change => not @names.has(change.name)) }
}
