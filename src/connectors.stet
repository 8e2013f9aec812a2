// Finds which of the steps that were added to connect the wanted ones are really needed.
import graph { Dominators, Graph }
import ./flows { Traffic }
import ./sessions { Place, ending, start }

// The kept places connect the wanted ones to the start and the ending. This drops the others,
// rarest first, until dropping any more would strand a wanted one.
pub fn without_spares(
  traffic: [Traffic],
  is_wanted: [Bool],
  take is_kept: List<Bool>,
) -> List<Bool> {
  var moves = Graph.of_lists(traffic.map(here => here.next.map((to, _) => Int(to))))
  loop {
    moves = moves.filter_edges((from, move) => is_kept[from] and is_kept[move.target])
    (from_start, to_ending) = (moves.dominators(start), moves.reversed().dominators(ending))
    (is_only_way_in, is_only_way_out) =
      (unavoidable(from_start, is_wanted), unavoidable(to_ending, is_wanted))

    var spares = List<Place>()
    for place in reverse 0..traffic.size {
      // Dropping a step can strand others that only served it.
      is_kept[place] = from_start.dominates(start, place) and to_ending.dominates(ending, place)
      if is_kept[place] and not is_only_way_in[place] and not is_only_way_out[place] {
        spares.push(place)
      }
    }

    rarest = spares.min_by(step => traffic[step].visits) else return is_kept
    is_kept[rarest] = false
  }
}

// Flags the wanted places, and any other that's on every path between the root and one of them.
fn unavoidable(tree: Dominators, is_wanted: [Bool]) -> List<Bool> {
  var is_flagged: List<Bool> = copy is_wanted
  for wanted in 0..is_wanted.size {
    if not is_wanted[wanted] { continue }
    var place = wanted
    while tree.immediate_dominator(place) is some(before) and not is_flagged[before] {
      is_flagged[before] = true
      place = before
    }
  }

  is_flagged
}
