// Lays out blocks from top to bottom, and finds a course for each link between them.
//
// The grid's even rows hold the blocks. A link gets a cell of its own in each row that it crosses,
// so it runs through nothing, and its label goes in one of the odd rows.
import ./grid { Grid }
import ./spacing

pub const label_height = 18.0
const block_gap = 28.0
const link_gap = 10.0
const port_gap = 16.0  // This leaves room for arrowheads.
const row_gap = 16.0
const stub = 14.0  // A link runs straight for this far beside a block, to bend clear of any head.

// The top `level` is 0. `left` and `right` are the room to keep free beside a block. It's made
// wider if its links need that.
pub data Block { level: Size, width: F64, height: F64, left: F64 = 0.0, right: F64 = 0.0 }
pub data Link { from: Size, to: Size, thickness: F64, label_width: F64 }

pub data Point { x: F64, y: F64 }
pub data Frame { center: Point, width: F64, height: F64 }

// The points go from the edge of one block to that of the other. A link is upright at each of them.
pub data Course { points: List<Point>, label: Point }

pub data Layout { width: F64, height: F64, frames: List<Frame>, courses: List<Course> }

// A link's cells from top to bottom, including those of its blocks. Block n has cell n.
data Strand { cells: List<Size>, top_row: Size, label_at: Size }

pub fn arrange(blocks: [Block], links: [Link]) -> Layout {
  require links.all(link => blocks[link.from].level != blocks[link.to].level)

  rows = blocks.map(block => Size(2 * block.level))
  widths = block_widths(blocks, links, rows)
  row_count = (rows.max() else 0) + 1

  var cells = Grid.new(row_count), heights = List.filled(row_count, label_height)
  for at, block in blocks {
    reach = (widths[at] + block_gap) / 2.0
    _ = cells.add(rows[at], reach + block.left, reach + block.right)
    heights[rows[at]] = max(heights[rows[at]], block.height + 2.0 * stub)
  }

  var strands = List<Strand>()
  for link in links { strands.push(add_strand(edit cells, link, rows)) }
  cells.arrange(lines: strands.map(strand => copy strand.cells[1..strand.cells.size - 1]))

  xs = cells.cells.map(cell => cell.x)
  ys = row_centers(heights, strands, xs)
  frames = List.filled_by(blocks.size, at => Frame {
    center: Point { x: xs[at], y: ys[rows[at]] },
    width: widths[at],
    height: blocks[at].height,
  })

  top_ports =
    find_ports(frames, links, strands.map(strand => (strand.cells[0], xs[strand.cells[1]])))
  bottom_ports = find_ports(frames, links, strands.map(strand => {
    (strand.cells[strand.cells.size - 1], xs[strand.cells[strand.cells.size - 2]])
  }))

  var courses = List<Course>()
  for at, strand in strands {
    var along = strand.cells.map(cell => xs[cell])
    (along[0], along[along.size - 1]) = (top_ports[at], bottom_ports[at])
    var course = follow(strand, along, frames, ys, heights)
    if links[at].from != strand.cells[0] { course.points.reverse() }
    courses.push(course)
  }

  Layout {
    width: cells.cells.map(cell => cell.x + cell.right).max_by(x => x) else 0.0,
    height: ys[row_count - 1] + heights[row_count - 1] / 2.0,
    frames,
    courses,
  }
}

fn upper_and_lower(link: Link, rows: [Size]) -> (Size, Size) {
  if rows[link.from] < rows[link.to] { (link.from, link.to) } else { (link.to, link.from) }
}

fn block_widths(blocks: [Block], links: [Link], rows: [Size]) -> List<F64> {
  var top_edges = List.filled(blocks.size, port_gap)
  var bottom_edges = List.filled(blocks.size, port_gap)
  for link in links {
    (upper, lower) = upper_and_lower(link, rows)
    bottom_edges[upper] += link.thickness + port_gap
    top_edges[lower] += link.thickness + port_gap
  }

  List.filled_by(blocks.size, at => max(blocks[at].width, max(top_edges[at], bottom_edges[at])))
}

fn add_strand(edit cells: Grid, link: Link, rows: [Size]) -> Strand {
  (upper, lower) = upper_and_lower(link, rows)

  // The label goes next to the block that the link leaves.
  label_row = if upper == link.from { rows[upper] + 1 } else { rows[lower] - 1 }
  var chain: List<Size> = [upper]
  for row in rows[upper] + 1..rows[lower] {
    width = if row == label_row { max(link.label_width, link.thickness) } else { link.thickness }
    chain.push(cells.add(row, (width + link_gap) / 2.0, (width + link_gap) / 2.0))
  }

  chain.push(lower)
  for at in 1..chain.size {
    // A bend looks worse in the middle of a link than at its ends.
    stiffness = if 1 < at < chain.size - 1 { 3.0 } else { 1.0 }
    cells.tie(chain[at - 1], chain[at], stiffness * link.thickness * link.thickness)
  }

  Strand { cells: chain, top_row: rows[upper], label_at: label_row - rows[upper] }
}

// Rows stand further apart where links travel far sideways, so that those can still be told apart.
fn row_centers(heights: [F64], strands: [Strand], xs: [F64]) -> List<F64> {
  var travel = List.filled(heights.size, 0.0)
  for strand in strands {
    for at in 1..strand.cells.size {
      edit furthest = travel[strand.top_row + at - 1]
      furthest = max(furthest, (xs[strand.cells[at]] - xs[strand.cells[at - 1]]).abs())
    }
  }

  var centers = List<F64>(), top = 0.0
  for row, height in heights {
    centers.push(top + height / 2.0)
    top += height + max(row_gap, travel[row].sqrt() * 3.0)
  }

  centers
}

// Returns where each link meets a block's edge. `ends` has its block, and the x that it comes from.
fn find_ports(frames: [Frame], links: [Link], ends: [(Size, F64)]) -> List<F64> {
  var ports = List.filled(links.size, 0.0)
  for sharing in List
      .filled_by(links.size, at => at)
      .sorted_by(at => ends[at])
      .chunks_by(at => ends[at].0) {
    frame = frames[ends[sharing[0]].0]
    low = frame.center.x - (frame.width - port_gap) / 2.0
    high = frame.center.x + (frame.width - port_gap) / 2.0
    items = sharing.map(at => {
      reach = (links[at].thickness + port_gap) / 2.0
      spacing.Item {
        wish: ends[at].1,
        pull: links[at].thickness.powi(4),
        left: reach,
        right: reach,
      }
    })

    for column, x in spacing.spread_within(items, low, high) { ports[sharing[column]] = x }
  }

  ports
}

// Returns a strand's course from top to bottom. `along` has its x in each of its rows.
fn follow(strand: Strand, along: [F64], frames: [Frame], ys: [F64], heights: [F64]) -> Course {
  var points = List<Point>()
  for at, x in along {
    y = ys[strand.top_row + at]
    half_row = heights[strand.top_row + at] / 2.0
    top = if at == 0 { y + frames[strand.cells[at]].height / 2.0 } else { y - half_row }
    bottom = if at == along.size - 1 {
      y - frames[strand.cells[at]].height / 2.0
    } else {
      y + half_row
    }

    points.push(Point { x, y: top })
    if bottom > top { points.push(Point { x, y: bottom }) }
  }

  Course {
    points,
    label: Point { x: along[strand.label_at], y: ys[strand.top_row + strand.label_at] },
  }
}
