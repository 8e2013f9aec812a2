// Shows that a list of busier, visible steps sets a lower bound on a step's visible rivals.
part of thinning

proof fn are_rivals(busiest: [Place], stops: [Stop], step: Int) {
  require 0 <= step < stops.size, busiest.all_distinct(other => other)
  require every other in busiest {
    first_step <= other < stops.size
      and stops[other].is_visible
      and stops[other].visits >= stops[step].visits
  }

  claim visible_rivals(stops, step) >= busiest.size

  steps = range_list(first_step, stops.size)
  rivals =
    steps.filter(other => stops[other].is_visible and stops[other].visits >= stops[step].visits)
  prove every other in busiest { rivals.has(other) } by { prove steps[other - first_step] == other }

  pigeonhole(busiest, other => Int(other), rivals)
}
