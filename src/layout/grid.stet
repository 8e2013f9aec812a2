// Rows of cells, with threads between neighboring rows. This orders each row so that few threads
// cross, and then slides the cells so that heavy threads run straight down.
import ./spacing

const ordering_sweeps = 12
const sliding_sweeps = 120
const straightening_passes = 4

data Thread { cell: Size, weight: F64 }

// A cell reaches `left` and `right` of `x`, and `column` is its position in its row.
pub type Cell {
  pub readonly left: F64,
  pub readonly right: F64,
  pub readonly x: F64 = 0.0,
  row: Size,
  column: Size,
  up: List<Thread> = [],
  down: List<Thread> = [],
}

pub type Grid { pub readonly cells: List<Cell>, rows: List<List<Size>> }

pub fn Grid.new(row_count: Size) -> Grid {
  Grid { cells: [], rows: List.filled(row_count, List<Size>()) }
}

// Returns the new cell's number.
pub fn Grid.add(edit self, row: Size, left: F64, right: F64) -> Size {
  @cells.push(Cell { left, right, row, column: @rows[row].size })
  @rows[row].push(@cells.size - 1)
  @cells.size - 1
}

// `lower` has to be in the row after that of `upper`.
pub fn Grid.tie(edit self, upper: Size, lower: Size, weight: F64) {
  @cells[upper].down.push(Thread { cell: lower, weight })
  @cells[lower].up.push(Thread { cell: upper, weight })
}

// Gives each cell its `x`, with the leftmost edge at 0. The cells of each of `lines` go down the
// rows, and are put above one another where there's room.
pub fn Grid.arrange(edit self, lines: [List<Size>] = []) {
  @untangle()
  for sweep in 0..sliding_sweeps {
    for row in @rows_in_turn(is_downward: sweep % 2 == 0) {
      @slide_row(row, is_straightening: sweep >= sliding_sweeps / 2)
    }
  }

  // Straightening one line can make room for another.
  for _ in 0..straightening_passes {
    for line in lines { @straighten(line) }
  }

  edge = @cells.map(cell => cell.x - cell.left).min_by(x => x) else return
  for edit cell in @cells { cell.x -= edge }
}

fn Grid.rows_in_turn(self, is_downward: Bool) -> List<Int> {
  List.filled_by(@rows.size, at => if is_downward { at } else { @rows.size - 1 - at })
}

// A sweep can make things worse, so this keeps the best order that it sees.
fn Grid.untangle(edit self) {
  var best = copy @rows, fewest = @crossings()
  for sweep in 0..ordering_sweeps {
    is_downward = sweep % 2 == 0
    for row in @rows_in_turn(is_downward) {
      @set_row(row, @rows[row].sorted_by(cell => @mean_column(cell, is_downward)))
    }

    for row in @rows_in_turn(is_downward) { @swap_neighbors(row) }
    crossings = @crossings()
    if crossings < fewest { (best, fewest) = (@rows, crossings) }
  }

  for row, cells in best { @set_row(row, cells) }
}

fn Grid.set_row(edit self, row: Size, take cells: List<Size>) {
  for column, cell in cells { @cells[cell].column = column }
  @rows[row] = cells
}

// Where a cell's threads to the row above or below pull it.
fn Grid.mean_column(self, cell: Size, looks_up: Bool) -> F64 {
  threads = if looks_up { @cells[cell].up[..] } else { @cells[cell].down[..] }
  if threads.is_empty() { return F64(@cells[cell].column) }
  threads.sum(thread => thread.weight * F64(@cells[thread.cell].column))
    / threads.sum(thread => thread.weight)
}

fn Grid.swap_neighbors(edit self, row: Size) {
  for column in 1..@rows[row].size {
    (a, b) = (@rows[row][column - 1], @rows[row][column])
    if @crossings_between(b, a) < @crossings_between(a, b) {
      @rows[row].swap(column - 1, column)
      (@cells[b].column, @cells[a].column) = (column - 1, column)
    }
  }
}

// The weight of the crossings among two cells' threads, if they stand in this order.
fn Grid.crossings_between(self, left: Size, right: Size) -> F64 {
  @crossed(@cells[left].up, @cells[right].up) + @crossed(@cells[left].down, @cells[right].down)
}

fn Grid.crossed(self, from_left: [Thread], from_right: [Thread]) -> F64 {
  var total = 0.0
  for a in from_left {
    for b in from_right {
      if @cells[a.cell].column > @cells[b.cell].column { total += a.weight * b.weight }
    }
  }

  total
}

// The weight of all the crossings. Two threads that cross count as the product of their weights.
fn Grid.crossings(self) -> F64 {
  var total = 0.0
  for row in 1..@rows.size {
    var landed = Totals { sums: List.filled(@rows[row].size + 1, 0.0) }
    for cell in reverse @rows[row - 1] {
      threads = @cells[cell].down
      for thread in threads {
        total += thread.weight * landed.before(@cells[thread.cell].column)
      }

      for thread in threads { landed.add(@cells[thread.cell].column, thread.weight) }
    }
  }

  total
}

// A Fenwick tree of the weight in each column.
type Totals { sums: List<F64> }

fn Totals.add(edit self, column: Int, weight: F64) {
  var at = column + 1
  while at < @sums.size {
    @sums[at] += weight
    at += at & -at
  }
}

fn Totals.before(self, column: Int) -> F64 {
  var at = column, total = 0.0
  while at > 0 {
    total += @sums[at]
    at -= at & -at
  }

  total
}

// Moves a row's cells toward their neighbors. While straightening, a thread pulls harder the
// straighter it already is, so that a cell lines up with one neighbor and doesn't settle between
// two.
fn Grid.slide_row(edit self, row: Size, is_straightening: Bool) {
  items = @rows[row].map(number => {
    cell = @cells[number]
    var pull = 0.001, moment = cell.x * pull  // A cell with no threads stays where it is.
    for threads in [cell.up[..], cell.down[..]] {
      for thread in threads {
        x = @cells[thread.cell].x
        strength = if is_straightening {
          thread.weight / ((x - cell.x).abs() + 0.5)
        } else {
          thread.weight
        }

        pull += strength
        moment += strength * x
      }
    }

    spacing.Item { wish: moment / pull, pull, left: cell.left, right: cell.right }
  })

  for column, x in spacing.spread(items) { @cells[@rows[row][column]].x = x }
}

// Splits a line into the longest runs that can each be upright, and moves only that line's cells.
fn Grid.straighten(edit self, line: [Size]) {
  var first = 0
  while first < line.size {
    var room = @room_for(line[first]), end = first + 1
    while end < line.size {
      (low, high) = @room_for(line[end])
      if max(room.0, low) > min(room.1, high) { break }
      room = (max(room.0, low), min(room.1, high))
      end += 1
    }

    x = min(max(@cells[line[(first + end) / 2]].x, room.0), room.1)
    for cell in line[first..end] { @cells[cell].x = x }
    first = end
  }
}

// The lowest and highest x that a cell can have while its neighbors stay where they are.
fn Grid.room_for(self, number: Size) -> (F64, F64) {
  cell = @cells[number]
  before = @rows[cell.row].get(cell.column - 1).map(other => @cells[other].x + @cells[other].right)
  after = @rows[cell.row].get(cell.column + 1).map(other => @cells[other].x - @cells[other].left)
  ((before else -F64.infinity()) + cell.left, (after else F64.infinity()) - cell.right)
}
