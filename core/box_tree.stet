// Finds the boxes that a line passes, without looking at all of them.

import ./geometry { Point }

pub data Bounds { low: Point, high: Point }

pub fn Bounds.around(a: Point, b: Point) -> Bounds { Bounds { low: a.min(b), high: a.max(b) } }

fn Bounds.center(self) -> Point { (@low + @high) / 2.0 }

fn Bounds.with_room_for(self, other: Bounds) -> Bounds {
  Bounds { low: @low.min(other.low), high: @high.max(other.high) }
}

// Whether the line from a to b touches the box, once that has grown by the margin on every side.
fn Bounds.is_near(self, a: Point, b: Point, margin: F64) -> Bool {
  half = (@high - @low) / 2.0 + Point { x: margin, y: margin }
  along = (b - a) / 2.0
  offset = @center() - (a + along)
  offset.x.abs() <= half.x + along.x.abs()
    and offset.y.abs() <= half.y + along.y.abs()
    and along.cross(offset).abs() <= half.x * along.y.abs() + half.y * along.x.abs()
}

data Item { bounds: Bounds, index: Int }

// A node's descendants come right after it, and `next` is the first node that isn't one. Only a
// leaf has items.
data Node { bounds: Bounds, first_item: Int, item_count: Int, next: Int }

pub type BoxTree { items: List<Item>, nodes: List<Node> }

const leaf_size = 8

pub fn BoxTree.of(boxes: [Bounds]) -> BoxTree {
  var tree = BoxTree {
    items: List.filled_by(boxes.size, index => Item { bounds: boxes[index], index }),
    nodes: [],
  }

  if not boxes.is_empty() { tree.add_node(0, boxes.size) }
  tree
}

fn BoxTree.add_node(edit self, from: Int, to: Int) {
  claim terminates
  decreases to - from

  var bounds = @items[from].bounds
  for item in @items[from..to] { bounds = bounds.with_room_for(item.bounds) }

  at = @nodes.size
  is_leaf = to - from <= leaf_size
  @nodes.push(Node {
    bounds,
    first_item: from,
    item_count: if is_leaf { to - from } else { 0 },
    next: 0,
  })

  if not is_leaf {
    middle = from + partition(edit @items[from..to])

    // allow(deep-input): each level halves the spread of the centers, or else the number of items.
    @add_node(from, middle)
    @add_node(middle, to)
  }

  @nodes[at].next = @nodes.size
}

// Splits the items across the middle of their wider side, and returns the size of the first part.
fn partition(edit items: [Item]) -> Int {
  claim items.size < 2 or 0 < result < items.size

  var centers = Bounds.around(items[0].bounds.center(), items[0].bounds.center())
  for item in items {
    centers = centers.with_room_for(Bounds.around(item.bounds.center(), item.bounds.center()))
  }

  axis = (centers.high - centers.low).dominant_axis()
  middle = centers.center().component(axis)
  var count = 0
  for i in 0..items.size {
    if items[i].bounds.center().component(axis) < middle {
      items.swap(count, i)
      count += 1
    }
  }

  if 0 < count < items.size { count } else { items.size / 2 }
}

// Visits the index of each box that the line from a to b comes within the margin of, along each
// axis.
pub fn BoxTree.each_near(self, a: Point, b: Point, margin: F64, visit: fn(Int)) {
  var at = 0
  while at < @nodes.size {
    node = @nodes[at]
    if not node.bounds.is_near(a, b, margin) {
      at = node.next
      continue
    }

    for item in @items[node.first_item..node.first_item + node.item_count] {
      if item.bounds.is_near(a, b, margin) { visit(item.index) }
    }

    at += 1
  }
}
