// Spreads items along a line, in order and without overlap.

// An item reaches `left` and `right` of its position, and `pull` is how much its wish counts.
pub data Item { wish: F64, pull: F64 = 1.0, left: F64, right: F64 }

// Neighbors that touch, and so move as one. `origin` is where the whole line would have to begin
// for them to be where they are, if it had no gaps.
data Run { size: Int, origin: F64, pull: F64 }

// Returns the positions that are nearest to the wishes, by weighted least squares.
pub fn spread(items: [Item]) -> List<F64> {
  var positions = List<F64>(), runs = List<Run>(), used = 0.0
  for item in items {
    positions.push(used + item.left)
    var run = Run { size: 1, origin: item.wish - used - item.left, pull: item.pull }
    used += item.left + item.right
    while runs.last() is some(before) and before.origin > run.origin {
      pull = before.pull + run.pull
      origin = (before.origin * before.pull + run.origin * run.pull) / pull
      run = Run { size: before.size + run.size, origin, pull }
      runs.pop()
    }

    runs.push(run)
  }

  var at = 0
  for run in runs {
    for edit position in positions[at..at + run.size] { position += run.origin }
    at += run.size
  }

  positions
}

// Like `spread`, but keeps the items between `low` and `high`, where they must have room.
pub fn spread_within(items: [Item], low: F64, high: F64) -> List<F64> {
  var positions = spread(items), floor = low, ceiling = high
  for at, item in items {
    positions[at] = max(positions[at], floor + item.left)
    floor = positions[at] + item.right
  }

  for at, item in reverse items {
    positions[at] = min(positions[at], ceiling - item.right)
    ceiling = positions[at] - item.left
  }

  positions
}

fn small(wish: F64, pull: F64) -> Item { Item { wish, pull, left: 2.0, right: 2.0 } }

expect spread([small(0.0, 1.0), small(9.0, 1.0)]) == [0.0, 9.0]
expect spread([small(5.0, 1.0), small(5.0, 1.0), small(5.0, 1.0)]) == [1.0, 5.0, 9.0]
expect spread([small(0.0, 3.0), small(0.0, 1.0)]) == [-1.0, 3.0]

expect spread_within([small(-9.0, 1.0), small(1.0, 1.0), small(99.0, 1.0)], 0.0, 20.0)
  == [2.0, 6.0, 18.0]

test "items never overlap" (drawn: List<(i8, u8, u8, u8)>) {
  items = drawn.map(((wish, pull, left, right)) => Item {
    wish: F64(wish),
    pull: F64(pull) + 1.0,
    left: F64(left),
    right: F64(right),
  })

  positions = spread(items)
  for at in 1..items.size {
    expect positions[at] - positions[at - 1] > items[at - 1].right + items[at].left - 0.001
  }
}
