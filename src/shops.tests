// Made-up shops for generated tests. A shop says what its shoppers did, so the right answers can be
// counted from it plainly, with none of the program's code.
import ./samples { Few }

type Steps = List<Few> where 1 <= it.size <= 8
type Shoppers = Int where 1 <= it <= 12

// Several shoppers go the same way, so that arrows differ in weight.
pub data Journey { steps: Steps, shoppers: Shoppers }
pub type Journeys = List<Journey> where 1 <= it.size <= 8

// A count for --min, in the range of these shops' arrows.
pub type Least = Int where 1 <= it <= 30

// Each session has the names of its places, from "(start)" to "(end)".
pub data Shop { sessions: List<List<Text>> }

pub fn Shop.new(journeys: [Journey]) -> Shop {
  Shop.of(journeys.map(journey => {
    (Int(journey.shoppers), journey.steps.map(step => "s{step}").join(" "))
  }))
}

// Takes how many shoppers went each way, as in `[(3, "cart pay")]`.
pub fn Shop.of(ways: [(Int, Text)]) -> Shop {
  var sessions = List<List<Text>>()
  for (shoppers, steps) in ways {
    sessions.grow_by(shoppers, "(start) {steps} (end)".words().map(name => Text(name)))
  }

  Shop { sessions }
}

// The shoppers who begin at this step each come from a page of their own, so no busy route leads
// in.
pub fn Shop.with_landing_pages(self, step: Str) -> Shop {
  var sessions = copy @sessions
  for id in 0..sessions.size {
    if sessions[id][1] == step { sessions[id].insert(1, "page{id}") }
  }

  Shop { sessions }
}

// The sessions are interleaved, with the latest events first.
pub fn Shop.csv(self) -> Text {
  var rows = List<(Int, Text)>()
  for id, names in @sessions {
    for time in 1..names.size - 1 { rows.push((-time, "u{id},{names[time]},{time}\n")) }
  }

  "session,step,time\n" + rows.sorted().map(row => copy row.1).join("")
}

// The names of the steps, in order.
pub fn Shop.steps(self) -> List<Text> {
  Set.of(@sessions.flat_map(names => copy names[1..names.size - 1])).keys().sorted()
}

pub fn Shop.visits(self, step: Str) -> Int {
  @sessions.sum(names => names.count(name => name == step))
}

pub fn Shop.reaching(self, step: Str) -> Int {
  @sessions.count(names => names.any(name => name == step))
}

// Of the sessions whose last step this is, those that reached the goal and those that didn't.
pub fn Shop.endings(self, step: Str, goal: Str) -> (Int, Int) {
  ended = Shop { sessions: @sessions.filter(names => names[names.size - 2] == step) }
  (ended.reaching(goal), ended.sessions.size - ended.reaching(goal))
}

pub fn Shop.moves(self) -> Map<(Text, Text), Int> {
  var moves = Map<(Text, Text), Int>()
  for names in @sessions {
    for at in 1..names.size { moves.increment((names[at - 1], names[at])) }
  }

  moves
}

// The sessions that first reach `second` straight from `first`.
pub fn Shop.in_order(self, first: Str, second: Str) -> Int {
  @sessions.count(
    names => names.find_where(name => name == second) is some(at)
      and at > 0
      and names[at - 1] == first
  )
}

// Whether more than half of the sessions that reach both steps first reach them in this order.
pub fn Shop.is_usual_order(self, first: Str, second: Str) -> Bool {
  orders = @sessions.filter_map(names => {
    (try names.find_where(name => name == first)) < (try names.find_where(name => name == second))
  })

  2 * orders.count(is_in_order => is_in_order) > orders.size
}

// Whether the move isn't in the usual order, and mostly returns to a step that was reached before.
pub fn Shop.is_retry(self, from: Str, to: Str) -> Bool {
  var returns = 0, others = 0
  for names in @sessions {
    for at in 1..names.size {
      if names[at - 1] != from or names[at] != to { continue }
      if names[..at].has(names[at]) { returns += 1 } else { others += 1 }
    }
  }

  returns > others and not @is_usual_order(from, to)
}

pub fn Shop.has_either_order(self, a: Str, b: Str) -> Bool {
  (one_way, other_way) = (@in_order(a, b), @in_order(b, a))
  one_way > 0 and other_way > 0 and 10 * min(one_way, other_way) >= one_way + other_way
}

// The pairs of these steps that happen in either order, busiest first, each in its commoner order.
pub fn Shop.pairs(self, steps: [Text]) -> List<(Text, Text)> {
  var pairs = List<(Text, Text)>()
  for at, b in steps {
    for a in steps[..at] {
      if not @has_either_order(a, b) { continue }
      (first, second) = (min(a, b), max(a, b))
      is_usual = @in_order(first, second) >= @in_order(second, first)
      pairs.push(if is_usual { (first, second) } else { (second, first) })
    }
  }

  pairs.sorted().sorted_by(((a, b)) => -(@in_order(a, b) + @in_order(b, a)))
}

// The names that `root` leads to.
pub fn reached(root: Str, links: [(Text, Text)]) -> List<Text> {
  var names: List<Text> = [root]
  while links.first_where(((from, to)) => names.has(from) and not names.has(to)) is some(link) {
    names.push(link.1)
  }

  names.sorted()
}
