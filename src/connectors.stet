// Finds which of the steps that were added to connect the wanted ones are really needed.
import graph { Dominators, Graph }
import random
import ./flows { Traffic }
import ./places { ending, start }

// The kept places connect the wanted ones to the start and the ending. This drops others, the rarer
// ones by preference, until dropping any more would strand a wanted one.
//
// Each round searches the whole map, so it has to drop many places. It keeps just one path in and
// one path out for each wanted place, and all of those avoid the same places where they can. None
// goes through the spare place that ranks last, so the rounds come to an end.
pub fn without_spares(
  traffic: [Traffic],
  is_wanted: [Bool],
  take is_kept: List<Bool>,
) -> List<Bool> {
  var moves = Graph.of_lists(traffic.map(here => here.next.map((to, _) => Int(to))))
  var rng = random.new(1)
  loop {
    moves = moves.filter_edges((from, move) => is_kept[from] and is_kept[move.target])
    backward = moves.reversed()
    is_needed = either(
      unavoidable(moves.dominators(start), is_wanted),
      unavoidable(backward.dominators(ending), is_wanted),
    )

    var spares = List<Int>()
    for place in 0..traffic.size {
      if is_kept[place] and not is_needed[place] { spares.push(place) }
    }

    if spares.is_empty() { return is_kept }

    // Dropping a place can settle the next. In order of their names, each could take its own round.
    rng.shuffle(edit spares)
    spares.sort_by_int(place => -traffic[place].visits)
    var ranks = List.filled(traffic.size, 0)
    for at, place in spares { ranks[place] = at + 1 }

    is_kept = either(
      on_best_paths(moves, start, ranks, is_wanted),
      on_best_paths(backward, ending, ranks, is_wanted),
    )
  }
}

fn either(these: [Bool], those: [Bool]) -> List<Bool> {
  List.filled_by(these.size, place => these[place] or those[place])
}

// Flags the places on one path between the root and each wanted place. The search always goes on
// from the place with the lowest rank.
fn on_best_paths(moves: Graph, root: Int, ranks: [Int], is_wanted: [Bool]) -> List<Bool> {
  var via = List<Int?>.filled(ranks.size, none), pending = Heap<(Int, Int)>()
  pending.push((ranks[root], root), (a, b) => a < b)
  while pending.pop((a, b) => a < b) is some((_, here)) {
    for next in moves.successors(here) {
      if via[next] is not none { continue }
      via[next] = here
      pending.push((ranks[next], Int(next)), (a, b) => a < b)
    }
  }

  with_ancestors(is_wanted, place => via[place])
}

// Flags the wanted places, and any other that's on every path between the root and one of them.
fn unavoidable(tree: Dominators, is_wanted: [Bool]) -> List<Bool> {
  with_ancestors(is_wanted, place => tree.immediate_dominator(place))
}

// Flags the wanted places, and all that are above them in a tree.
fn with_ancestors(is_wanted: [Bool], parent: fn(Int) -> Int?) -> List<Bool> {
  var is_flagged: List<Bool> = copy is_wanted
  for wanted in 0..is_wanted.size {
    if not is_wanted[wanted] { continue }
    var place = wanted
    while parent(place) is some(before) and not is_flagged[before] {
      is_flagged[before] = true
      place = before
    }
  }

  is_flagged
}
