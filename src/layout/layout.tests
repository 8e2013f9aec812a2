import ./levels

type Node = Int where 0 <= it <= 6

const slack = 0.001
const tree: List<(Size, Size)> = [(0, 1), (0, 2), (1, 3), (1, 4), (2, 5), (5, 6)]

fn blocks_of(sizes: [u8; 7], links: [Link]) -> List<Block> {
  level_of = levels.assign(7, tree + links.map(link => (link.from, link.to)))
  List.filled_by(7, at => Block {
    level: level_of[at],
    width: 40.0 + F64(sizes[at]),
    height: 20.0 + F64(sizes[at] % 50),
    left: F64(sizes[at] % 3) * 30.0,
    right: F64(sizes[at] % 5) * 30.0,
  })
}

fn links_of(drawn: [(Node, Node, u8)]) -> List<Link> {
  drawn.filter(((from, to, _)) => from != to).map(((from, to, size)) => Link {
    from,
    to,
    thickness: 1.0 + F64(size % 10),
    label_width: 20.0 + F64(size % 40),
  })
}

fn overlap(a: Frame, b: Frame) -> Bool {
  (a.center.x - b.center.x).abs() < (a.width + b.width) / 2.0 - slack
    and (a.center.y - b.center.y).abs() < (a.height + b.height) / 2.0 - slack
}

// A block, with the room beside it.
fn footprint(frame: Frame, block: Block) -> Frame {
  center = Point { x: frame.center.x + (block.right - block.left) / 2.0, y: frame.center.y }
  Frame { center, width: frame.width + block.left + block.right, height: frame.height }
}

fn is_on_edge(point: Point, frame: Frame) -> Bool {
  (point.x - frame.center.x).abs() < frame.width / 2.0
    and ((point.y - frame.center.y).abs() - frame.height / 2.0).abs() < slack
}

test "a chain is laid out straight down" {
  blocks = List.filled_by(3, at => Block { level: at, width: 80.0, height: 40.0 })
  placed = arrange(blocks, links_of([(0, 1, 5), (1, 2, 5)]))
  expect placed.frames.map(frame => frame.center.y) == [34.0, 152.0, 270.0]
  for course in placed.courses {
    expect course.points.all(point => (point.x - placed.width / 2.0).abs() < 0.1)
  }
}

test "blocks and labels are inside the picture, and never overlap" (
  sizes: [u8; 7],
  drawn: List<(Node, Node, u8)>,
) {
  links = links_of(drawn)
  blocks = blocks_of(sizes, links)
  placed = arrange(blocks, links)
  var frames = List.filled_by(7, at => footprint(placed.frames[at], blocks[at]))
  for at, course in placed.courses {
    frames.push(Frame { center: course.label, width: links[at].label_width, height: label_height })
  }

  for at, frame in frames {
    expect frame.width / 2.0 - slack <= frame.center.x <= placed.width - frame.width / 2.0 + slack
    expect frame.height / 2.0 - slack
      <= frame.center.y
      <= placed.height - frame.height / 2.0 + slack
    expect not frames[..at].any(other => overlap(frame, other))
  }
}

test "a link joins its own blocks, and runs through none" (
  sizes: [u8; 7],
  drawn: List<(Node, Node, u8)>,
) {
  links = links_of(drawn)
  blocks = blocks_of(sizes, links)
  placed = arrange(blocks, links)
  for number, course in placed.courses {
    points = course.points
    expect is_on_edge(points[0], placed.frames[links[number].from])
    expect is_on_edge(points[points.size - 1], placed.frames[links[number].to])
    for at in 1..points.size {
      (a, b) = (points[at - 1], points[at])
      stretch = Frame {
        center: Point { x: (a.x + b.x) / 2.0, y: (a.y + b.y) / 2.0 },
        width: (a.x - b.x).abs() + links[number].thickness,
        height: (a.y - b.y).abs(),
      }

      for block, frame in placed.frames {
        expect not overlap(stretch, footprint(frame, blocks[block]))
      }
    }
  }
}

test "a link that passes several blocks runs straight" {
  blocks = List.filled_by(4, at => Block { level: at, width: 80.0 * F64(at + 1), height: 40.0 })

  points = arrange(blocks, links_of([(0, 1, 9), (1, 2, 9), (2, 3, 9), (0, 3, 0)])).courses[3].points
  expect points[2..points.size - 2].all(point => point.x == points[2].x)
}
