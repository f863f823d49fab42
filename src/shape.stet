// The shape of a binary tree over the machines, before any settings are placed in it.

// Two clusters that became one. The machines are clusters 0 to n - 1, and each merge makes the
// next number.
pub data Merge { left: u32, right: u32 }

// A node, and the positions of the leaves below it, from `from` up to but not including `to`.
pub data Span { node: Int, from: Int, to: Int }

pub fn Span.is_leaf(self) -> Bool { @to - @from == 1 }

// Nodes are numbered in preorder, so a node's children follow from where its leaves are divided.
pub type Shape {
  pub readonly leaves: List<u32>,  // the machines, from left to right
  pub readonly height: Int,        // the most merges above any leaf
  middles: List<u32>,              // for each node, the first leaf of its right child
}

// Lays out the tree that the merges make. They have to end with a single cluster.
pub fn Shape.of(merges: [Merge]) -> Shape {
  machine_count = merges.size + 1
  var sizes = List.filled(machine_count, u32(1)), heights = List.filled(machine_count, u32(0))
  for merge in merges {
    sizes.push(sizes[merge.left] + sizes[merge.right])
    heights.push(max(heights[merge.left], heights[merge.right]) + 1)
  }

  var leaves = List<u32>(), middles = List<u32>()
  var pending: List<u32> = [u32(sizes.size - 1)]
  while pending.pop() is some(cluster) {
    if cluster < machine_count {
      middles.push(0)
      leaves.push(cluster)
    } else {
      merge = merges[cluster - machine_count]
      middles.push(u32(leaves.size) + sizes[merge.left])
      pending.extend([merge.right, merge.left])
    }
  }

  Shape { leaves, height: heights[heights.size - 1], middles }
}

pub fn Shape.node_count(self) -> Int { @middles.size }

pub fn Shape.root(self) -> Span { Span { node: 0, from: 0, to: @leaves.size } }

pub fn Shape.children(self, span: Span) -> (Span, Span) {
  require not span.is_leaf()

  middle = Int(@middles[span.node])
  left = Span { node: span.node + 1, from: span.from, to: middle }
  (left, Span { node: span.node + 2 * (middle - span.from), from: middle, to: span.to })
}

test "nodes are numbered in preorder" {
  shape = Shape.of([Merge { left: 2, right: 0 }, Merge { left: 3, right: 1 }])
  expect shape.leaves == [2, 0, 1] and shape.node_count() == 5 and shape.height == 2

  (left, right) = shape.children(shape.root())
  expect left == Span { node: 1, from: 0, to: 2 } and right == Span { node: 4, from: 2, to: 3 }
  expect shape.children(left)
    == (Span { node: 2, from: 0, to: 1 }, Span { node: 3, from: 1, to: 2 })
}
