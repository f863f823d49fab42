// Leaves some settings out of a diff's text.
import bytes { Bytes }
import ./diff_text { Block }

// The names of the settings whose changes aren't shown.
pub data Ignored { names: Set<List<u8>> = Set() }

pub Ignored is Bytes { is_saved = true }

// Returns the diff as it would be if no machine had these settings, or none if the text can't be
// parsed. Blocks are formed and ordered by their machines alone, so those that are left stay put.
pub fn Ignored.hide_in(self, take text: List<u8>) -> List<u8>? {
  if @names.is_empty() { return text }

  var shown = List<u8>()
  shown.reserve(text.size)
  for block in @shown_blocks(try diff_text.parse(text)) { block.write(edit shown) }
  shown
}

fn Ignored.shown_blocks(self, take blocks: List<Block>) -> List<Block> {
  for edit block in blocks { block.changes.retain(change => not @names.has(change.name)) }
  blocks.retain(block => block.heading != :changed or not block.changes.is_empty())
  blocks
}
