// The level of detail that was asked for, and the count that it cuts the arrows off at.
part proofs/cutoffs

pub type Percent = Int where 0 <= it <= 100
pub type Count = Int where it >= 1
type Minimum = Int where it >= 2  // Every arrow reaches 1, so that's the share of 100.

// Which arrows to draw: the busiest, up to a share of the moves, or all that reach a count.
pub type Detail = share(Percent) | at_least(Minimum)

pub fn Detail.of_min(least: Count) -> Detail {
  claim if least == 1 {
    result is :share(100)
  } else {
    result is :at_least(given) and given == least
  }

  if least == 1 { :share(100) } else { :at_least(least) }
}

// A level of detail as it applies to one map. `count` is the lowest count at which an arrow is
// drawn without being protected, if there is one.
pub data Cutoff { detail: Detail, count: Int? }

// The moves that are carried by the arrows whose counts are at least `least`.
spec fn carried_from(counts: [Int], least: Int) -> Int {
  counts.sum(count => if count >= least { count } else { 0 })
}

// The arrows from this count up carry `detail` percent of the moves, and those above it don't.
pub spec fn is_cutoff(cutoff: Int?, counts: [Int], detail: Int) -> Bool {
  wanted = counts.sum() * detail
  least = cutoff else return wanted <= 0
  carried_from(counts, least + 1) * 100 < wanted <= carried_from(counts, least) * 100
}

// Returns the highest count for which the arrows with at least that count carry `detail` percent of
// the total. Cutting by count treats equal arrows alike.
pub fn find_cutoff(counts: [Int], detail: Percent) -> Int? {
  claim if detail == 100 and every count in counts { count > 0 } {
    every count in counts { result is some(least) and least <= count }
  }

  claim if every count in counts { count > 0 } { is_cutoff(result, counts, detail) }

  total = counts.sum()
  rising = counts.sorted()
  var carried = 0, cutoff: Int? = none
  spec var taken_from = rising.size
  for at, count in reverse rising {
    invariant taken_from == at and carried == rising[at..].sum() and cutoff == rising.get(at)
    invariant at == rising.size or rising[at + 1..].sum() * 100 < total * detail

    if carried * 100 >= total * detail { break }
    carried += count
    cutoff = count
    spec taken_from = at
  }

  prove if every count in counts { count > 0 } { is_cutoff(cutoff, counts, detail) } by {
    prove every count in rising { count > 0 }
    prove rising.sum() == total
    prove carried * 100 >= total * detail
    if cutoff is some(least) {
      carried_by_sorted(rising, taken_from)
      prove carried_from(rising, least) == carried_from(counts, least)
      prove carried_from(rising, least + 1) == carried_from(counts, least + 1)
    }
  }

  cutoff
}

expect find_cutoff([5, 5, 1, 1], 1) == 5
expect find_cutoff([], 100) is none
