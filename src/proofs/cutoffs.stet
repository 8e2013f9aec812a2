// Shows what the arrows above a cutoff carry, and that more detail never raises the cutoff.
part of detail

proof fn carried_by_sorted(rising: [Int], at: Int) {
  require 0 <= at < rising.size, every count in rising { count > 0 }
  require every j in 0..rising.size {
    every i in 0..j { rising[i] <= rising[j] }
  }

  claim carried_from(rising, rising[at]) >= rising[at..].sum()
  claim carried_from(rising, rising[at] + 1) <= rising[at + 1..].sum()
}

pub proof fn cutoff_never_rises(counts: [Int], less: Int, more: Int, before: Int?, after: Int?) {
  require less <= more, every count in counts { count > 0 }
  require is_cutoff(before, counts, less), is_cutoff(after, counts, more)
  claim if before is some(high) { after is some(low) and low <= high }
}
